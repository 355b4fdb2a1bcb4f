// What the proofs about progress need, and its claims to callers don't name.
part of progress

proof fn clear_changes_get_a_verdict(marks: Int, whole_gain: Int, change: Int, gains: Gains) {
  require 3 <= marks <= 100, is_clear(marks, gains.count)
  require (change * gains.count - whole_gain).abs() < 2 * gains.count
  require (gains.total - 100 * whole_gain).abs() <= 100 * gains.count
  claim if verdict_on(change, gains) returns verdict {
    (if whole_gain >= marks * gains.count { verdict == :improving })
      and (if whole_gain <= -marks * gains.count { verdict == :slipping })
  }

  if whole_gain.abs() >= marks * gains.count { squares_keep_order(marks - 2, change, gains.count) }
}
