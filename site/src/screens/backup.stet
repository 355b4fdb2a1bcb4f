// Saves the club to a file, and reads one back.
import browser
import icons { Icon }
import json
import uploads
import widgets/toasts
import ../diary
import ../rules/club { Club }

fn download() {
  Files.download(File([json.encode(diary.own_club)], "goal-kicking-{diary.today}.json"))
}

action restore(file: File) {
  queue if running

  text = (await Files.read_text(file)) else ""
  decoded = json.try_decode<Club>(text).map(club => club.without_strays())
  if decoded is some(backup) and backup.is_sound() {
    added = diary.restore(backup)
    kickers = added.kickers.size.with_noun("kicker", "kickers")
    toasts.show(
      "Added {kickers} and {added.entries.size.with_noun("kick", "kicks")}.",
      kind: :success,
    )
  } else {
    toasts.show("That file isn't a backup of this diary. Nothing was changed.", kind: :error)
  }
}

pub view Backup() {
  <section>
    <h2>"Backup"</h2>
    <p class="muted">
      "The diary lives only in this browser. Keep a backup, or use one to bring in kicks from another phone. Restoring adds what's missing, and removes nothing."
    </p>
    <div class="row">
      <button disabled={diary.is_sample} on.click={download()}>
        <Icon name={icons.download}/>"Download a backup"
      </button>
      <uploads.FileButton
        accept=".json,application/json"
        multiple={false}
        on.files={for file in value { restore(file) }}
      >
        <Icon name={icons.upload}/>
        "Restore a backup"
      </uploads.FileButton>
    </div>
  </section>
}
