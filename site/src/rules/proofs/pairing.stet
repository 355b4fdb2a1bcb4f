// The terms in which the steps of pairing are described, and two lemmas about them.
//
// Every kick is either in a pair or counted in a leftover, and leftovers only ever shrink.
part of pairing

spec fn are_counts(counts: Map<Spot, Int>) -> Bool {
  every _, count in counts { count >= 0 }
}

spec fn count_at(counts: Map<Spot, Int>, spot: Spot) -> Int { counts.get(spot) else 0 }

spec fn Leftover.count_from(self, spot: Spot) -> Int {
  if @spot == spot { @count } else { 0 }
}

spec fn left_at(all: [Leftover], spot: Spot) -> Int {
  claim result >= 0
  claim if result > 0 {
    any one in all { one.spot == spot and one.count > 0 }
  }

  all.sum(one => one.count_from(spot))
}

spec fn group_at(groups: Groups, distance: Int) -> [Leftover] { groups.get(distance) else [] }

spec fn spare_at(groups: Groups, spot: Spot) -> Int {
  left_at(group_at(groups, spot.distance()), spot)
}

spec fn is_by_distance(groups: Groups) -> Bool {
  every distance, group in groups {
    every leftover in group { leftover.spot.distance() == distance }
  }
}

spec fn are_shared(all: [Leftover]) -> Bool {
  every leftover in all { leftover.is_shared }
}

// Whether there's nothing more to be paired between these.
spec fn is_spent(one: Leftover, others: [Leftover]) -> Bool {
  opaque
  every other in others {
    one.count == 0
      or other.count == 0
      or one.difficulty != other.difficulty
      or (one.is_shared and other.is_shared)
  }
}

spec fn is_spent_within(gap: Int, one: Leftover, spare: Groups) -> Bool {
  opaque
  every distance: Int {
    if (one.spot.distance() - distance).abs() < gap { is_spent(one, group_at(spare, distance)) }
  }
}

spec fn has_shrunk(now: Leftover, was: Leftover) -> Bool {
  now.spot == was.spot and now.is_shared == was.is_shared and now.count <= was.count
}

spec fn have_shrunk(now: [Leftover], was: [Leftover]) -> Bool {
  now.size == was.size and every i in 0..now.size { has_shrunk(now[i], was[i]) }
}

spec fn groups_have_shrunk(now: Groups, was: Groups) -> Bool {
  every distance: Int {
    have_shrunk(group_at(now, distance), group_at(was, distance))
  }
}

proof fn shrinking_stays_spent(one: Leftover, others: [Leftover], was: Leftover, were: [Leftover]) {
  about is_spent(one, others), is_spent(was, were)
  claim if is_spent(was, were) and has_shrunk(one, was) and have_shrunk(others, were) {
    is_spent(one, others)
  }
}

proof fn shrinking_stays_spent_within(
  gap: Int,
  one: Leftover,
  spare: Groups,
  was: Leftover,
  were: Groups,
) {
  about is_spent_within(gap, one, spare), is_spent_within(gap, was, were)
  claim if is_spent_within(gap, was, were)
      and has_shrunk(one, was)
      and groups_have_shrunk(spare, were) {
    is_spent_within(gap, one, spare)
  }
}
