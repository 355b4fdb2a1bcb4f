// What the proofs about progress need, and its claims to callers don't name.
part of progress

// Whether a row has all the matches of its difficulty, and no others.
spec fn adds_up(row: Comparison, matches: [Match]) -> Bool {
  row.before.count == count_in(matches, row.difficulty)
    and row.after.count == row.before.count
    and row.after.total - row.before.total == gain_in(matches, row.difficulty)
}

spec fn count_in(matches: [Match], difficulty: Difficulty) -> Int {
  matches.count(it => Difficulty.of(it.pair.earlier) == difficulty)
}

spec fn gain_in(matches: [Match], difficulty: Difficulty) -> Int {
  matches.sum(it => if Difficulty.of(it.pair.earlier) == difficulty { it.gain() } else { 0 })
}

proof fn clear_changes_get_a_verdict(marks: Int, whole_gain: Int, change: Int, gains: Gains) {
  require 3 <= marks <= 100, is_clear(marks, gains.count)
  require (change * gains.count - whole_gain).abs() < 2 * gains.count
  require (gains.total - 100 * whole_gain).abs() <= 100 * gains.count
  claim if verdict_on(change, gains) returns verdict {
    (if whole_gain >= marks * gains.count { verdict == :improving })
      and (if whole_gain <= -marks * gains.count { verdict == :slipping })
  }

  if whole_gain.abs() >= marks * gains.count { squares_keep_order(marks - 2, change, gains.count) }
}
