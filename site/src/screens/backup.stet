// Saves the club to a file, and reads one back.
import browser
import icons { Icon }
import json
import uploads
import widgets/toasts
import ../diary
import ../rules/club { Club }

fn download() {
  text = json.encode(diary.own_club.for_backup())
  Files.download(File([text], "goal-kicking-{diary.today}.json"))
}

action restore(file: File) {
  queue if running

  text = (await Files.read_text(file)) else ""
  if json.try_decode<Club>(text) is some(whole) and whole.without_strays().is_sound() {
    add_from(whole)
  } else {
    toasts.show("That file isn't a backup of this diary. Nothing was changed.", kind: :error)
  }
}

fn add_from(whole: Club) {
  backup = whole.without_strays()
  (added, names) = diary.restore(backup)
  var report = "Added {added.kickers.size.with_noun("kicker", "kickers")} and {kick_count(added.entries.size)}."
  if names > 0 {
    report += " Brought back {names.with_noun("name", "names")}."
  }

  toasts.show(report, kind: :success)

  strays = whole.entries.size - backup.entries.size
  if strays > 0 {
    toasts.show(
      "Passed over {kick_count(strays)} whose kicker isn't in the backup.",
      kind: :warning,
      duration: 0s,
    )
  }
}

fn kick_count(count: Int) -> Text { count.with_noun("kick", "kicks") }

pub view Backup() {
  <section>
    <h2>"Backup"</h2>
    <p class="muted">
      "The diary lives only in this browser. Keep a backup, or use one to bring in kicks from another phone. Restoring adds what's missing, and removes nothing."
    </p>
    <div class="row">
      <button disabled={diary.is_sample} on.click={download()}>
        <Icon name={icons.download}/>"Download a backup"
      </button>
      <uploads.FileButton
        accept=".json,application/json"
        multiple={false}
        on.files={for file in value { restore(file) }}
      >
        <Icon name={icons.upload}/>
        "Restore a backup"
      </uploads.FileButton>
    </div>
  </section>
}
