// Whether someone is kicking better than they were.
//
// Goals can't tell, since anyone kicks more of them from closer in. Two things keep this fair. A
// kick is marked on its angle alone, and it's compared only with a kick of the same kind and
// difficulty from about the same distance. Those are in marks.stet and matching.stet, and this file
// gives the verdict.
import ./comparison { Comparison, by_difficulty }
import ./ground { Spot }
import ./kick { Kick, of_kind }
import ./kind { Kind }
import ./luck { Gains, beats_any_luck, squares_keep_order }
import ./matching {
  count_from, gains_in, is_straighter_in_some_kind, is_unchanged_in_every_kind, match_up,
}
import ./session { Session, kicks_in }

part proofs/progress

// A kicker's form is judged over this many of their latest sessions.
pub const sessions_in_form = 8

// With fewer like-for-like kicks than this on each side, there's no verdict.
pub const fewest_for_a_verdict = 10

// A typical kicker's marks have a standard deviation of about 20. So over n kicks a side, a change
// is two standard errors from nothing when n times its square reaches 2² × 2 × 20². A few kicks can
// bunch by chance, so nobody is allowed less luck than this.
const typical_luck = 3200

pub type Verdict = unknown | slipping | steady | improving

// `change` is in marks, and `compared` is how many kicks on each side it rests on.
pub data Progress { verdict: Verdict, change: Int, compared: Int }

// The earlier half of some sessions and the later half. An odd one goes with the earlier.
pub fn halves(sessions: [Session]) -> ([Session], [Session]) {
  claim result.0 + result.1 == sessions and result.1.size == sessions.size / 2

  middle = sessions.size.ceil_div(2)
  (sessions[..middle], sessions[middle..])
}

pub fn progress_over(sessions: [Session]) -> Progress {
  // The newest half of the sessions are set against all of those before them.
  spec middle_session = sessions.size - sessions.size / 2
  claim result
    == Progress.between(kicks_in(sessions[..middle_session]), kicks_in(sessions[middle_session..]))

  (before, after) = halves(sessions)
  Progress.between(kicks_in(before), kicks_in(after))
}

pub fn Progress.between(before: [Kick], after: [Kick]) -> Progress {
  spec all = match_up(before, after)
  spec whole_gain = all.sum(it => it.gain())

  // "Can't tell yet" means just that fewer than ten kicks were matched.
  claim result.compared == all.size
  claim (result.verdict == :unknown) == (all.size < 10)
  claim every kind: Kind {
    every spot: Spot {
      if count_from(of_kind(before, kind), spot) >= 10
          and count_from(of_kind(after, kind), spot) >= 10 {
        result.verdict != :unknown
      }
    }
  }

  // The change is the average over all of the matched kicks, but for rounding.
  claim all.size == 0 or (result.change * all.size - whole_gain).abs() < 2 * all.size

  // A verdict goes the way that they do, taken together, and by more than luck.
  claim if result.verdict == :improving {
    whole_gain > 0 and result.change > 0 and gains_in(all).total > 0
  }

  claim if result.verdict == :slipping {
    whole_gain < 0 and result.change < 0 and gains_in(all).total < 0
  }

  claim if result.verdict is :improving | :slipping {
    result.change * result.change * all.size >= 3200 and gains_in(all).is_beyond_luck()
  }

  // A clear change is never missed: 45 marks over 10 kicks, for instance, or 16 over 100.
  claim every marks in 3..=100 {
    if is_clear(marks, all.size) {
      (if whole_gain >= marks * all.size { result.verdict == :improving })
        and (if whole_gain <= -marks * all.size { result.verdict == :slipping })
    }
  }

  // However the mix of shots has changed, nobody improves without being straighter from some spot
  // than they were with that kind from one like it. Nor does anyone slip just by taking on longer
  // or harder shots, or their other foot.
  claim if result.verdict == :improving { is_straighter_in_some_kind(after, before) }
  claim if result.verdict == :slipping { is_straighter_in_some_kind(before, after) }

  // Someone who's just as straight as before with each kind from each spot hasn't changed at all.
  claim if is_unchanged_in_every_kind(before, after) {
    result.change == 0 and result.verdict is :steady | :unknown
  }

  matches = match_up(before, after)
  change = average_change(by_difficulty(matches))
  gains = gains_in(matches)
  verdict = verdict_on(change, gains)
  prove every marks in 3..=100 {
    if is_clear(marks, all.size) {
      (if whole_gain >= marks * all.size { verdict == :improving })
        and (if whole_gain <= -marks * all.size { verdict == :slipping })
    }
  } by {
    clear_changes_get_a_verdict(marks, whole_gain, change, gains)
  }

  Progress { verdict, change, compared: matches.size }
}

// The average of the rows' changes, with each counted once for each of its pairs.
fn average_change(rows: [Comparison]) -> Int {
  proved require every row in rows {
    row.after.count == row.before.count
      and (if row.before.count == 0 { row.after.total == row.before.total })
  }

  spec pairs = rows.sum(row => row.before.count)
  spec whole_gain = rows.sum(row => row.after.total - row.before.total)
  claim if pairs > 0 { (result * pairs - whole_gain).abs() < 2 * pairs } else { result == 0 }
  claim (if result > 0 { whole_gain > 0 }) and (if result < 0 { whole_gain < 0 })

  var compared = 0, gained = 0
  for at, row in rows {
    invariant compared == rows[..at].sum(it => it.before.count) and compared >= 0
    invariant (gained - rows[..at].sum(it => it.after.total - it.before.total)).abs()
      < max(compared, 1)

    gain = row.change() else continue
    compared += row.before.count
    gained += gain * row.before.count
  }

  if compared == 0 { 0 } else { gained / compared }
}

// `change` is from the rounded figures that the page shows, and `gains` has to bear it out.
fn verdict_on(change: Int, gains: Gains) -> Verdict {
  if gains.count < fewest_for_a_verdict { return :unknown }
  if change * change * gains.count < typical_luck or not gains.is_beyond_luck() { return :steady }
  if change > 0 and gains.total > 0 { return :improving }
  if change < 0 and gains.total < 0 { :slipping } else { :steady }
}

// Whether an average change of this many marks is more than even the wildest kicker's luck, with
// two marks to spare for rounding.
spec fn is_clear(marks: Int, pairs: Int) -> Bool {
  pairs >= 10 and beats_any_luck(marks - 2, pairs)
}
