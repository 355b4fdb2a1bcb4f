// The club's kickers, side by side.
import fields
import time { Date }
import ./club { Club, Entry, Kicker, Session, kicks_in, latest, progress_over, sessions_in_form }
import ./kick { Kick }
import ./profile { Profile }
import ./progress { Marks, Verdict, fewest_compared }
import ./score { Score }
import ./territory { area }

// Accuracy and form are over the latest sessions, and the score is over all of them.
pub data Standing {
  kicker: Kicker,
  kicks: Int,
  points: Int,
  score: Text,
  accuracy: Int?,
  profile: Profile,
  territory: Int,
  form: Verdict,
}

pub Standing is fields.Fields

pub fn Standing.of(club: Club, kicker: Kicker) -> Standing {
  spec theirs = club.sessions_of(kicker.id)
  claim result.form == progress_over(theirs[max(theirs.size - 8, 0)..]).verdict
  claim result.accuracy == accuracy_over(theirs)
  claim result.points == kicks_in(theirs).sum(kick => kick.outcome().points)

  // The ladder learns from the whole diary, as the other screens do.
  claim result.profile == Profile.learn(kicks_in(theirs))

  sessions = club.sessions_of(kicker.id)
  kicks = kicks_in(sessions)
  (profile, score) = (Profile.learn(kicks), Score.of(kicks))
  Standing {
    kicker,
    kicks: kicks.size,
    points: score.total,
    score: score.written(),
    accuracy: accuracy_over(sessions),
    profile,
    territory: area(profile, :dependable),
    form: progress_over(latest(sessions, sessions_in_form)).verdict,
  }
}

fn accuracy_over(sessions: [Session]) -> Int? {
  nights = without_short_kicks(sessions)
  marks = Marks.of(nights[max(nights.size - sessions_in_form, 0)..].flat_map(kicks => kicks))

  // One lucky kick shouldn't top the ladder.
  if marks.count >= fewest_compared { marks.accuracy() } else { none }
}

// A night of nothing but short kicks says nothing about aim, so it mustn't push an older one out.
fn without_short_kicks(sessions: [Session]) -> List<List<Kick>> {
  sessions
    .map(session => session.kicks().filter(kick => kick.outcome() != :short))
    .filter(kicks => not kicks.is_empty())
}

// A short kick leaves the ladder's accuracy alone, wherever it comes in a session, and even if it
// makes a session of its own.
pub proof fn short_kicks_leave_accuracy_alone(
  earlier: [Session],
  later: [Session],
  day: Date,
  before: [Entry],
  short: Entry,
  after: [Entry],
) {
  require short.kick.outcome() == :short
  require earlier.size + later.size < Size.max_items(), before.size + after.size < Size.max_items()

  spec with_it = earlier + [Session { day, entries: before + [short] + after }] + later
  spec without_it = earlier + [Session { day, entries: before + after }] + later
  claim accuracy_over(with_it) == accuracy_over(without_it)
  claim if before.is_empty() and after.is_empty() {
    accuracy_over(with_it) == accuracy_over(earlier + later)
  }

  prove without_short_kicks(with_it) == without_short_kicks(without_it)
  if before.is_empty() and after.is_empty() {
    prove without_short_kicks(without_it) == without_short_kicks(earlier + later)
  }
}
