// Whether the chosen kicker is getting better, and the sessions that say so.
import ../drawings/chart { Chart }
import ../kind_select { KindFilter, kind_picker }
import ../layout { Heading, Layout, NoKicksYet }
import ../rules/comparison { comparisons }
import ../rules/ground { in_metres }
import ../rules/pairing { widest_gap }
import ../rules/progress { Progress, fewest_for_a_verdict, halves, progress_over, sessions_in_form }
import ../rules/session { Session, kicks_in, narrowed_to }
import ../rules/summary { Summary, summarise }
import ../state/diary
import ../words
import ./progress_tables { LikeForLike, SessionTable }

// Shots have to move in by this many metres before the page remarks on it.
const noticeably_closer = 3

pub view ProgressScreen() at "/progress" in Layout {
  var shows_all = false

  live picker = kind_picker(diary.kinds)
  live only = @picker.kind
  live sessions = if @only is some(kind) {
    narrowed_to(diary.sessions, kind)
  } else {
    diary.sessions
  }

  live range_kind = @only else diary.main_kind
  live summaries = summarise(@sessions, @range_kind)
  live span = if @shows_all { @sessions.size } else { sessions_in_form }

  <Heading title="Progress">
    "The verdict is like for like, though walking in or changing kinds can raise accuracy."
  </Heading>
  if @sessions.is_empty() {
    <NoKicksYet/>
  } else {
    <KindFilter only={@only} on.pick={@picker.pick(value)}/>
    <div class="spread">
      <div class="card stack">
        <header>
          <h2>"Session by session"</h2>
          if @sessions.size > sessions_in_form {
            <div class="segmented" role="group" aria-label="Sessions to judge">
              <button aria-pressed={not @shows_all} on.click={@shows_all = false}>
                "Last {sessions_in_form}"
              </button>
              <button aria-pressed={@shows_all} on.click={@shows_all = true}>"All"</button>
            </div>
          }
        </header>
        <div><Chart sessions={@summaries.last_items(@span)}/></div>
        <p class="muted">
          "Accuracy replays each kick at the same angle from 30 m in front. Dead straight is 100, and every 10 cm off line costs a mark."
        </p>
      </div>
      <Judgement sessions={@sessions.last_items(@span)}/>
    </div>
    <div class="card sessions"><SessionTable sessions={@summaries}/></div>
    if @only is none and diary.kinds.size > 1 {
      <p class="muted">
        "Range is for the main kind: {@range_kind.label}. The other figures cover all kinds."
      </p>
    }
  }
}

view Judgement(sessions: [Session]) {
  live progress = progress_over(sessions)
  live before = kicks_in(halves(sessions).0)
  live after = kicks_in(halves(sessions).1)

  <div class="card stack judgement">
    <h2 class={words.tone(@progress.verdict)}>{words.verdict(@progress.verdict)}</h2>
    if @after.is_empty() {
      <p>"There's only one session so far. Come back after the next."</p>
    } else {
      <p>"{compared_sessions(sessions)} {explain(@progress)}"</p>
      if flattery(@progress, Summary.of(@before), Summary.of(@after)) is some(remark) {
        <p class="alert warning">{remark}</p>
      }
      <LikeForLike comparisons={comparisons(@before, @after)}/>
    }
  </div>
}

fn compared_sessions(sessions: [Session]) -> Text {
  (before, after) = halves(sessions)
  "This sets the latest {after.size.with_noun("session", "sessions")} against the {before.size} before."
}

fn explain(progress: Progress) -> Text {
  direction = if progress.change < 0 { "down" } else { "up" }
  finding = "Over {progress.compared} matched shots, accuracy is {direction} {progress.change.abs().with_noun("mark", "marks")}"
  match progress.verdict {
    :unknown => "It takes {fewest_for_a_verdict} shots in each that match in kind, in difficulty and to within {in_metres(widest_gap)} m in distance, and there are {progress.compared}."
    :steady if progress.change == 0 =>
      "Over {progress.compared} matched shots, accuracy is unchanged."
    :steady => "{finding}, which could be luck."
    :improving | :slipping => "{finding}, which is more than luck usually gives."
  }
}

// Explains why more goals haven't earned a better verdict.
fn flattery(progress: Progress, before: Summary, after: Summary) -> Text? {
  closer = before.average_metres - after.average_metres
  if progress.verdict == :improving or closer < noticeably_closer { return none }
  if after.goal_percent <= before.goal_percent { return none }
  "Goals rose from {before.goal_percent}% to {after.goal_percent}%, but the shots were {closer} metres closer."
}
