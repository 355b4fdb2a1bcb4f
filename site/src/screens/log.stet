// One kicker's session: the pad to tap kicks in on, the score, and the kicks so far.
import icons { Icon }
import time { Date }
import widgets/dialog
import widgets/menus
import widgets/toasts
import ../drawings/overlays { OutcomeIcon }
import ../kind_select { KindSelect }
import ../layout { Heading, Layout }
import ../rules/club { Entry }
import ../rules/difficulty { Difficulty }
import ../rules/ground { Spot }
import ../rules/kind { Kind }
import ../rules/profile { credit, par }
import ../rules/repertoire { best_from }
import ../rules/score { Score }
import ../rules/session { Session }
import ../state/calendar
import ../state/diary
import ../state/store
import ../words
import ./backup { Reminder }
import ./kick_pad { KickPad, KindChoice }

pub view LogScreen(edit day: Date? = none) at "/" in Layout {
  live shown_day = @day else calendar.today
  live session = diary.sessions.first_where(it => it.day == @shown_day)
    else Session { day: @shown_day, entries: [] }

  <Heading title="Log">
    <span class="subtitle" role="status" tabindex="-1">
      if backup.is_due { <Reminder/> } else { "Two taps a kick: where from, and where to." }
    </span>
  </Heading>
  <div class="spread">
    <KindChoice/>
    <KickPad chosen_day={@day} entries={@session.entries}/>
    <div class="stack">
      <Scoreboard session={@session}>
        <input
          type="date"
          aria-label="Day"
          max="{calendar.today}"
          value={@shown_day}
          on.change={@day = if value == calendar.today { none } else { value }}
        />
      </Scoreboard>
      <Shot from={kick_pad.spot_in_view}/>
      <Kicks entries={@session.entries}/>
      <Unrecorded/>
    </div>
  </div>
}

view Scoreboard(session: Session, children: view()) {
  live score = Score.of(session.kicks())

  <div class="scoreboard dark">
    <header><h2>{diary.kicker.name}</h2>children()</header>
    <dl>
      <div><dt>"Goals"</dt><dd>"{@score.goals}"</dd></div>
      <div><dt>"Behinds"</dt><dd>"{@score.behinds}"</dd></div>
      <div class="total"><dt>"Points"</dt><dd>"{@score.total}"</dd></div>
    </dl>
    <p>
      "{session.entries.size.with_noun("kick", "kicks")}, {words.credit(credit(session.kicks()))} against par"
    </p>
  </div>
}

view Shot(from: Spot?) {
  <div class="card shot">
    if from is some(spot) {
      <header>
        <h2>{words.spot(spot)}</h2>
        <span class="badge">{Difficulty.of(spot).label}</span>
      </header>
      <dl>
        <div><dt>"Goal face"</dt><dd>"{spot.goal_face().to_fixed(1)}°"</dd></div>
        <div><dt>"Par"</dt><dd>"{par(spot).to_fixed(1)} points"</dd></div>
        <div><dt>"Your chance"</dt><dd>{words.chance(kick_pad.profile, spot)}</dd></div>
      </dl>
      if best_from(diary.skills, spot) is some(best) {
        <p class="best">
          "Best from here, at {best.percent}%: "
          <strong>{best.kinds.map(kind => kind.label).join(" or ")}</strong>
        </p>
      }
    } else {
      <p class="muted">
        "Pick a spot to see its par: what a typical club kicker averages from there. A goal from the pocket earns more than one from the square. The yellow ring, once you have one, is your dependable territory with the chosen kind."
      </p>
    }
  </div>
}

action remove(entry: Entry) {
  overlap if running

  store.remove_entry(entry.id)
  if await toasts.show_with_button("Kick removed.", "Put it back") { store.put_entry(entry) }
}

view Kicks(entries: [Entry]) {
  if entries.is_empty() {
    <p class="empty">"No kicks logged on this day."</p>
  } else {
    <ol class="card kicks" aria-label="Kicks, latest first" tabindex="-1">
      for i, entry in reverse entries {
        kick = entry.kick
        <li>
          <OutcomeIcon outcome={kick.outcome()}/>
          <div>
            <strong>{kick.outcome().label}</strong>
            " from {words.spot(kick.from)} "
            <small>{words.ending(kick)}</small>
          </div>
          <KindSelect
            aria-label="Kind of kick {i + 1}"
            kind={kick.kind}
            on.pick={store.correct_kind(entry.id, value)}
          />
          <span class="number">{words.credit(credit([kick]))}</span>
          <button
            class="ghost icon small"
            aria-label="Remove kick {i + 1}"
            on.click={remove(entry)}
          >
            <Icon name={icons.x}/>
          </button>
        </li>
      }
    </ol>
  }
}

live unrecorded = diary.skills.first_where(it => it.kind == :unrecorded)?.kicks else 0

fn unrecorded_count() -> Text {
  @unrecorded.with_noun("“Not recorded” kick", "“Not recorded” kicks")
}

view Unrecorded() {
  if @unrecorded > 0 {
    <div class="row unrecorded">
      <span class="muted">"{diary.kicker.name} has {unrecorded_count()} in all."</span>
      <menus.Menu class="small">
        view label() { "Give them a kind" }
        for kind in Kind.all.filter(it => it != :unrecorded) {
          <menus.MenuItem on.click={ask_to_fill_in(kind)}>{kind.label}</menus.MenuItem>
        }
      </menus.Menu>
    </div>
  }
}

action ask_to_fill_in(kind: Kind) {
  skip if running

  theirs = diary.sessions.flat_map(session => session.entries)
  counted = Set.of(theirs.filter(it => it.kick.kind == :unrecorded).map(it => it.id))
  is_sure = await dialog.confirm(
    "Change {diary.kicker.name}'s {unrecorded_count()} to “{kind.label}”?",
    detail: "This covers every day of their diary, and can only be undone one kick at a time.",
    accept: "Change kind",
  )

  if is_sure { store.fill_in_kinds(counted, kind) }
}
