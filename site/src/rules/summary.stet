// The plain figures for a run of kicks, and for each session of a diary.
import fields
import time { Date }
import ./ground { in_metres }
import ./kick { Kick, of_kind }
import ./kind { Kind }
import ./marks { Marks }
import ./range { Range }
import ./score { Score }
import ./session { Session }

// Points against par are left out. Someone who is below par gets nearer to it just by walking in,
// so they would make a false trend.
pub data Summary {
  kicks: Int,
  score: Score,
  goal_percent: Int,
  accuracy: Int?,
  average_metres: Int,
}

pub fn Summary.of(kicks: [Kick]) -> Summary {
  require not kicks.is_empty()

  score = Score.of(kicks)
  Summary {
    kicks: kicks.size,
    score,
    goal_percent: (200 * score.goals + kicks.size) / (2 * kicks.size),
    accuracy: Marks.of(kicks).accuracy(),
    average_metres: in_metres(kicks.sum(kick => kick.from.distance()) / kicks.size),
  }
}

// Kinds don't share a range. So `range` is one kind's, as it stood at the end of that day, and is
// none until that kind has been used.
pub data SessionSummary { key day: Date, summary: Summary, range: Range? }
pub SessionSummary is fields.Fields

pub fn summarise(sessions: [Session], range_of: Kind) -> List<SessionSummary> {
  var summaries = List<SessionSummary>(), so_far = List<Kick>()
  for session in sessions {
    kicks = session.kicks()
    so_far += of_kind(kicks, range_of)
    summaries.push(SessionSummary {
      day: session.day,
      summary: Summary.of(kicks),
      range: if so_far.is_empty() { none } else { Range.learn(so_far) },
    })
  }

  summaries
}
