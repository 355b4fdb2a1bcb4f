// The club's kickers, side by side.
import fields
import time { Date }
import ./club { Club, Entry, Kicker }
import ./kick { Kick, of_kind }
import ./kind { Kind }
import ./marks { Marks }
import ./profile { Profile }
import ./progress { Verdict, progress_over, sessions_in_form }
import ./repertoire { Skill, main_kind }
import ./score { Score }
import ./session { Session, kicks_in, narrowed_to, sessions_of }

part proofs/ladder

// It takes this many marked kicks to have an accuracy, so that one lucky kick can't top the ladder.
pub const fewest_to_rank = 10

// `main` and `accuracy` are for the main kind, and the rest cover all kinds. Accuracy and form are
// over the latest sessions.
pub data Standing {
  kicker: Kicker,
  main: Skill,
  accuracy: Int?,
  form: Verdict,
  kicks: Int,
  score: Score,
}

pub Standing is fields.Fields

pub fn Standing.of(club: Club, kicker: Kicker) -> Standing {
  spec theirs = sessions_of(club, kicker.id)
  claim result.form == progress_over(theirs[max(theirs.size - 8, 0)..]).verdict
  claim result.main.kind == main_kind(kicks_in(theirs))
  claim result.accuracy == accuracy_of(result.main.kind, theirs)
  claim result.score.total == kicks_in(theirs).sum(kick => kick.outcome().points)

  // The ladder learns from every kick of that kind, as the other screens do.
  claim result.main.profile == Profile.learn(of_kind(kicks_in(theirs), result.main.kind))

  sessions = sessions_of(club, kicker.id)
  kicks = kicks_in(sessions)
  kind = main_kind(kicks)
  Standing {
    kicker,
    main: Skill.of(kicks, kind),
    accuracy: accuracy_of(kind, sessions),
    form: progress_over(sessions.last_items(sessions_in_form)).verdict,
    kicks: kicks.size,
    score: Score.of(kicks),
  }
}

fn accuracy_of(kind: Kind, sessions: [Session]) -> Int? {
  counted = without_short_kicks(narrowed_to(sessions, kind))
  marks = Marks.of(counted.last_items(sessions_in_form).flat_map(kicks => kicks))
  if marks.count >= fewest_to_rank { marks.accuracy() } else { none }
}

// A session of nothing but short kicks says nothing about aim, so it mustn't push an older one out.
fn without_short_kicks(sessions: [Session]) -> List<List<Kick>> {
  sessions
    .map(session => session.kicks().filter(kick => kick.outcome() != :short))
    .filter(kicks => not kicks.is_empty())
}

// Neither a short kick nor one of another kind changes a kind's accuracy, wherever it comes in a
// session, and even if it makes a session of its own.
pub proof fn only_its_own_kicks_change_a_kinds_accuracy(
  earlier: [Session],
  later: [Session],
  day: Date,
  before: [Entry],
  extra: Entry,
  after: [Entry],
  kind: Kind,
) {
  require extra.kick.kind != kind or extra.kick.outcome() == :short
  require earlier.size + later.size < Size.max_items(), before.size + after.size < Size.max_items()

  spec with_it = earlier + [Session { day, entries: before + [extra] + after }] + later
  spec without_it = earlier + [Session { day, entries: before + after }] + later
  claim accuracy_of(kind, with_it) == accuracy_of(kind, without_it)
  claim if before.is_empty() and after.is_empty() {
    accuracy_of(kind, with_it) == accuracy_of(kind, earlier + later)
  }

  (one, other) =
    (Session { day, entries: before + [extra] + after }, Session { day, entries: before + after })
  sessions_join(earlier, [one], later, kind)
  sessions_join(earlier, [other], later, kind)
  sessions_join(earlier, [], later, kind)
  one_session(one, kind)
  one_session(other, kind)
  full_kicks_join(before, [extra], after, kind)
  full_kicks_join(before, [], after, kind)
  prove identical(full_kicks(one.entries, kind), full_kicks(other.entries, kind))
  prove identical(
    without_short_kicks(narrowed_to([one], kind)),
    without_short_kicks(narrowed_to([other], kind)),
  )
  if before.is_empty() and after.is_empty() { prove narrowed_to([other], kind).is_empty() }
}
