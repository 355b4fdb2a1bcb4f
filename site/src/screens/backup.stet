// Saves the club to a file, and reads one back.
import browser
import icons { Icon }
import json
import locale
import storage
import time { Date }
import uploads
import widgets/toasts
import ../rules/backup { for_backup, is_sound }
import ../rules/club { Club }
import ../rules/reminder { is_backup_due }
import ../state/calendar
import ../state/store

// If the day can't be saved, the worst that follows is an early reminder.
live last_download = storage.slot<Date?>("last-backup", none, shows_notice: false)

pub live is_due =
  not store.is_sample and is_backup_due(store.club, @last_download.value, calendar.today)

fn download() {
  calendar.refresh()
  text = json.encode(for_backup(store.own_club))
  Files.download(File([text], "goal-kicking-{calendar.today}.json"))
  @last_download.set(calendar.today)
}

action restore(file: File) {
  queue if running

  text = (await Files.read_text(file)) else ""
  if json.try_decode<Club>(text) is some(whole) and is_sound(whole.without_strays()) {
    add_from(whole)
  } else {
    toasts.show("That file isn't a backup of this diary. Nothing was changed.", kind: :error)
  }
}

fn add_from(whole: Club) {
  backup = whole.without_strays()
  (added, names) = store.restore(backup)
  var report = "Added {added.kickers.size.with_noun("kicker", "kickers")} and {kick_count(added.entries.size)}."
  if names > 0 {
    report += " Brought back {names.with_noun("name", "names")}."
  }

  toasts.show(report, kind: :success)

  strays = whole.entries.size - backup.entries.size
  if strays > 0 {
    toasts.show(
      "Passed over {kick_count(strays)} whose kicker isn't in the backup.",
      kind: :warning,
      duration: 0s,
    )
  }
}

fn kick_count(count: Int) -> Text { count.with_noun("kick", "kicks") }

pub view Backup() {
  <section>
    <h2>"Backup"</h2>
    <p class="muted">
      "The diary lives only in this browser. Keep a backup, or use one to bring in kicks from another phone. Restoring adds what's missing, and removes nothing."
    </p>
    <p>
      if @last_download.value is some(day) {
        "A backup was last downloaded in this browser on {locale.date(day)}."
      } else {
        "No backup has been downloaded in this browser."
      }
    </p>
    <div class="row">
      <button disabled={store.is_sample} on.click={download()}>
        <Icon name={icons.download}/>"Download a backup"
      </button>
      <uploads.FileButton
        accept=".json,application/json"
        multiple={false}
        on.files={for file in value { restore(file) }}
      >
        <Icon name={icons.upload}/>
        "Restore a backup"
      </uploads.FileButton>
    </div>
  </section>
}

pub view Reminder() {
  <strong>"Time for a backup."</strong>
  <button class="small" on.click={download()}>
    <Icon name={icons.download}/>"Download a backup"
  </button>
}
