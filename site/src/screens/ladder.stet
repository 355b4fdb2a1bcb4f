// The whole club in one table, where kickers are also added, renamed and removed.
import icons { Icon }
import extra/data_table { actions_column, column }
import widgets/dialog
import widgets/menus
import ../drawings/oval { Thumbnail }
import ../drawings/overlays { ZoneShape }
import ../layout { Layout }
import ../naming
import ../rules/aim { kicks_remembered }
import ../rules/ground { in_metres }
import ../rules/ladder { Standing, fewest_to_rank }
import ../rules/pairing { widest_gap }
import ../rules/progress { sessions_in_form }
import ../rules/territory { Zone }
import ../state/diary
import ../state/store
import ../words
import ./backup { Backup }

pub view LadderScreen() at "/club" in Layout {
  live standings = store.club.kickers.map(kicker => Standing.of(store.club, kicker))
  live columns = [
    column("kicker.name", "Kicker"),
    column("main.kind", "Main kind"),
    column("accuracy", "Accuracy"),
    column("form", "Form"),
    column("main.territory", "Territory"),
    column("main.profile.range.metres", "Range"),
    column("main.profile.aim.spread", "Spread"),
    column("main.profile.aim.drift", "Drift"),
    column("kicks", "Kicks"),
    column("score.total", "Score"),
    actions_column("Changes"),
  ]
  live table = data_table.table(@standings, it => it.kicker.id, @columns, default_sort: "-accuracy")

  <title>"Club · Goal Kicking Diary"</title>
  <header>
    <hgroup>
      <h1>"Club"</h1><p>"Everyone's territory, and a ladder whose form is judged like for like."</p>
    </hgroup>
    <button on.click={naming.ask_for_new_kicker()}>
      <Icon name={icons.plus}/>"Add kicker"
    </button>
  </header>
  <div class="gallery">
    for standing in @standings key standing.kicker.id { <TerritoryTile standing={standing}/> }
  </div>
  <div class="card ladder">
    <data_table.Table table={@table} label="Ladder">
      view cell(standing, field) { <Cell standing={standing} field={field}/> }
    </data_table.Table>
    if @table.page_count > 1 { <data_table.Footer table={@table}/> }
  </div>
  <p class="muted">
    "Accuracy, territory, range, spread and drift are for each kicker's main kind, which is the commonest in their last {kicks_remembered} marked kicks. Form, kicks and score cover all kinds."
  </p>
  <p class="muted">
    "Accuracy is a mark out of 100 for how straight the kicks were, once {fewest_to_rank} have been marked. It and form cover each kicker's last {sessions_in_form} sessions, though accuracy skips any in which no kick of that kind made the distance. Walking in can raise accuracy, and so a place on the ladder. Form compares only shots of the same kind and difficulty, within {in_metres(widest_gap)} m in distance."
  </p>
  <Backup/>
}

view TerritoryTile(standing: Standing) {
  <a class="frame" href="/territory" on.click={diary.choose(standing.kicker.id)}>
    <Thumbnail>
      for zone in Zone.all { <ZoneShape profile={standing.main.profile} zone={zone}/> }
    </Thumbnail>
    <span>
      <strong>{standing.kicker.name}</strong>
      <small>"{standing.main.territory.with_commas()} m²"</small>
    </span>
  </a>
}

view Cell(standing: Standing, field: Str) {
  live aim = standing.main.profile.aim

  match field {
    "kicker.name" => <a href="/territory" on.click={diary.choose(standing.kicker.id)}>
      {standing.kicker.name}
    </a>
    "actions" => if not store.is_sample { <Changes standing={standing}/> }
    "main.kind" => "{standing.main.kind.label}"
    "kicks" => "{standing.kicks.with_commas()}"
    "score.total" => "{standing.score.written()}"
    "accuracy" => <strong>{words.accuracy(standing.accuracy)}</strong>
    "form" => <span class="badge {words.tone(standing.form)}">{words.verdict(standing.form)}</span>
    "main.territory" if standing.kicks > 0 => "{standing.main.territory.with_commas()} m²"
    "main.profile.range.metres"
      if standing.kicks > 0 => "{words.range(standing.main.profile.range)}"
    "main.profile.aim.spread" => "{words.spread(@aim)}"
    "main.profile.aim.drift" => "{words.drift(@aim)}"
    else => "–"
  }
}

view Changes(standing: Standing) {
  <menus.Menu class="ghost icon small" aria-label="Change {standing.kicker.name}">
    view label() { <Icon name={icons.ellipsis}/> }
    <menus.MenuItem on.click={naming.ask_to_rename(standing.kicker)}>"Rename"</menus.MenuItem>
    <menus.MenuItem on.click={ask_to_remove(standing)}>"Remove"</menus.MenuItem>
  </menus.Menu>
}

action ask_to_remove(standing: Standing) {
  skip if running

  is_sure = await dialog.confirm(
    "Remove {standing.kicker.name}?",
    detail: "Their diary of {standing.kicks.with_noun("kick", "kicks")} goes too, and can't be put back.",
    accept: "Remove kicker",
    is_destructive: true,
  )

  if is_sure { store.remove_kicker(standing.kicker.id) }
}
