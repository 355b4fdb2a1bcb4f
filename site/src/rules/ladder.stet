// The club's kickers, side by side.
import fields
import ./club { Club, Kicker, kicks_in, latest, progress_over, sessions_in_form }
import ./profile { Profile }
import ./progress { Marks, Verdict, fewest_compared }
import ./score { Score }
import ./territory { area }

// Accuracy and form are over the latest sessions, and the score is over all of them.
pub data Standing {
  kicker: Kicker,
  kicks: Int,
  points: Int,
  score: Text,
  accuracy: Int?,
  profile: Profile,
  territory: Int,
  form: Verdict,
}

pub Standing is fields.Fields

pub fn Standing.of(club: Club, kicker: Kicker) -> Standing {
  spec theirs = club.sessions_of(kicker.id)
  claim result.form == progress_over(theirs[max(theirs.size - 8, 0)..]).verdict
  claim result.points == kicks_in(theirs).sum(kick => kick.outcome().points)

  // The ladder learns from the whole diary, as the other screens do.
  claim result.profile == Profile.learn(kicks_in(theirs))

  sessions = club.sessions_of(kicker.id)
  recent = latest(sessions, sessions_in_form)
  kicks = kicks_in(sessions)
  (profile, score) = (Profile.learn(kicks), Score.of(kicks))
  marks = Marks.of(kicks_in(recent))
  Standing {
    kicker,
    kicks: kicks.size,
    points: score.total,
    score: score.written(),
    // One lucky kick shouldn't top the ladder.
    accuracy: if marks.count >= fewest_compared { marks.accuracy() } else { none },
    profile,
    territory: area(profile, :dependable),
    form: progress_over(recent).verdict,
  }
}
