// Which earlier and later kicks are set against each other.
//
// Only their spots are known here, so how well a kick went can't sway whether it's picked.
import ./difficulty { Difficulty }
import ./ground { Spot, metre }

part proofs/pairing

// Like-for-like kicks differ by no more than this in their distance to goal.
pub const widest_gap = 3 * metre

// This has its own number for the 3 m, so that it checks the code's.
pub spec fn are_like_for_like(one: Spot, other: Spot) -> Bool {
  Difficulty.of(one) == Difficulty.of(other) and (one.distance() - other.distance()).abs() <= 30
}

// The spots of one earlier kick and one later one.
pub type Pair { pub readonly earlier: Spot, pub readonly later: Spot }
  claim are_like_for_like(@earlier, @later)

pub spec fn kicks_from(spots: [Spot], spot: Spot) -> Int { spots.count(it => it == spot) }

pub spec fn earlier_uses(pairs: [Pair], spot: Spot) -> Int { pairs.count(it => it.earlier == spot) }

pub spec fn later_uses(pairs: [Pair], spot: Spot) -> Int { pairs.count(it => it.later == spot) }

pub spec fn own_uses(pairs: [Pair], spot: Spot) -> Int {
  pairs.count(it => it.earlier == spot and it.later == spot)
}

// Kicks that found no partner at their own spot. It's shared if it was used both times.
type Leftover { spot: Spot, difficulty: Difficulty, is_shared: Bool, count: Int }
  claim @difficulty == Difficulty.of(@spot) and @count >= 0

// Leftovers, by their distance to goal.
type Groups = Map<Int, List<Leftover>>

// Each list has a spot for every kick, and no kick is used twice. The nearest matches are made
// first, since a kicker who has walked in would otherwise gain up to 3 m on every pair.
pub fn pair_up(before: [Spot], after: [Spot]) -> List<Pair> {
  // No kick is made up, or used twice.
  claim every spot: Spot {
    earlier_uses(result, spot) <= kicks_from(before, spot)
      and later_uses(result, spot) <= kicks_from(after, spot)
  }

  // A spot is set against itself as often as it can be.
  claim every spot: Spot {
    own_uses(result, spot) == min(kicks_from(before, spot), kicks_from(after, spot))
  }

  // Two like-for-like kicks are both left out only if both of their spots were used both times.
  claim every one: Spot {
    every other: Spot {
      if are_like_for_like(one, other)
          and earlier_uses(result, one) < kicks_from(before, one)
          and later_uses(result, other) < kicks_from(after, other) {
        after.has(one) and before.has(other)
      }
    }
  }

  // Someone who only changes how often they use each spot has each set against itself alone.
  spec has_same_spots = every spot: Spot { before.has(spot) == after.has(spot) }
  claim if has_same_spots {
    every pair in result { pair.earlier == pair.later }
  }

  (earlier, later) = (tally(before), tally(after))
  var pairs = same_spot_pairs(earlier, later)
  var waiting = leftovers(earlier, later), spare = by_distance(leftovers(later, earlier))
  spec first_pairs = pairs
  for gap in 0..widest_gap + 1 {
    invariant is_by_distance(spare)
    invariant every spot: Spot {
      earlier_uses(pairs, spot) + left_at(waiting, spot) == kicks_from(before, spot)
    }

    invariant every spot: Spot {
      later_uses(pairs, spot) + spare_at(spare, spot) == kicks_from(after, spot)
    }

    invariant every spot: Spot { own_uses(pairs, spot) >= own_uses(first_pairs, spot) }
    invariant every one in waiting {
      one.is_shared == after.has(one.spot) and before.has(one.spot)
    }

    invariant every distance: Int {
      every other in group_at(spare, distance) {
        other.is_shared == before.has(other.spot) and after.has(other.spot)
      }
    }

    invariant every one in waiting { is_spent_within(gap, one, spare) }
    invariant if has_same_spots { pairs == first_pairs }

    pair_at_gap(gap, edit waiting, edit spare, edit pairs)
    drop_the_paired(edit waiting)
  }

  prove every spot: Spot {
    own_uses(pairs, spot) <= min(earlier_uses(pairs, spot), later_uses(pairs, spot))
  }

  prove every one in waiting {
    every other: Spot {
      if are_like_for_like(one.spot, other) and one.count > 0 and spare_at(spare, other) > 0 {
        after.has(one.spot) and before.has(other)
      }
    }
  } by {
    prove is_spent(one, group_at(spare, other.distance()))
  }

  pairs
}

fn same_spot_pairs(earlier: Map<Spot, Int>, later: Map<Spot, Int>) -> List<Pair> {
  proved require are_counts(earlier), are_counts(later)
  claim every pair in result { pair.earlier == pair.later }
  claim every spot: Spot {
    both = min(count_at(earlier, spot), count_at(later, spot))
    own_uses(result, spot) == both
      and earlier_uses(result, spot) == both
      and later_uses(result, spot) == both
  }

  var pairs = List<Pair>()
  for spot, count in earlier {
    pair_repeatedly(spot, spot, min(count, later.get(spot) else 0), edit pairs)
  }

  pairs
}

fn pair_repeatedly(earlier: Spot, later: Spot, times: Int, edit pairs: List<Pair>) {
  proved require are_like_for_like(earlier, later), times >= 0
  claim if times == 0 { pairs == old pairs }
  claim if earlier == later and every pair in old pairs { pair.earlier == pair.later } {
    every pair in pairs { pair.earlier == pair.later }
  }

  claim every spot: Spot {
    earlier_uses(pairs, spot)
      == earlier_uses(old pairs, spot) + (if spot == earlier { times } else { 0 })
  }

  claim every spot: Spot {
    later_uses(pairs, spot) == later_uses(old pairs, spot) + (if spot == later { times } else { 0 })
  }

  claim every spot: Spot {
    own_uses(pairs, spot)
      == own_uses(old pairs, spot) + (if spot == earlier and spot == later { times } else { 0 })
  }

  for _ in 0..times { pairs.push(Pair { earlier, later }) }
}

// Makes every pair whose distances to goal differ by just this much.
fn pair_at_gap(gap: Int, edit waiting: List<Leftover>, edit spare: Groups, edit pairs: List<Pair>) {
  proved require 0 <= gap <= widest_gap, is_by_distance(spare)
  proved require every one in waiting { is_spent_within(gap, one, spare) }
  claim is_by_distance(spare)
    and have_shrunk(waiting, old waiting)
    and groups_have_shrunk(spare, old spare)
  claim every spot: Spot {
    earlier_uses(pairs, spot) + left_at(waiting, spot)
      == earlier_uses(old pairs, spot) + left_at(old waiting, spot)
  }

  claim every spot: Spot {
    later_uses(pairs, spot) + spare_at(spare, spot)
      == later_uses(old pairs, spot) + spare_at(old spare, spot)
  }

  claim every spot: Spot { own_uses(pairs, spot) >= own_uses(old pairs, spot) }
  claim every one in waiting { is_spent_within(gap + 1, one, spare) }
  claim if are_shared(old waiting)
      and every distance: Int { are_shared(group_at(old spare, distance)) } {
    pairs == old pairs
  }

  for at, edit one in waiting {
    invariant groups_have_shrunk(spare, old spare)
    invariant every i in 0..at { is_spent_within(gap + 1, waiting[i], spare) }
    invariant if are_shared(old waiting)
        and every distance: Int { are_shared(group_at(old spare, distance)) } {
      pairs == old pairs
    }

    prove is_spent_within(gap, one, spare)
    distance = one.spot.distance()
    pair_at_distance(distance - gap, edit one, edit spare, edit pairs)
    prove is_spent_within(gap, one, spare)
    pair_at_distance(distance + gap, edit one, edit spare, edit pairs)
    prove is_spent_within(gap, one, spare)
    prove is_spent(one, group_at(spare, distance - gap))
    prove is_spent_within(gap + 1, one, spare)
  }
}

fn drop_the_paired(edit waiting: List<Leftover>) {
  claim every one in waiting { (old waiting).has(one) }
  claim every spot: Spot { left_at(waiting, spot) == left_at(old waiting, spot) }

  waiting.retain(one => one.count > 0)
}

fn pair_at_distance(distance: Int, edit one: Leftover, edit spare: Groups, edit pairs: List<Pair>) {
  proved require (one.spot.distance() - distance).abs() <= widest_gap, is_by_distance(spare)
  claim is_by_distance(spare) and has_shrunk(one, old one) and groups_have_shrunk(spare, old spare)
  claim every spot: Spot {
    earlier_uses(pairs, spot) + one.count_from(spot)
      == earlier_uses(old pairs, spot) + (old one).count_from(spot)
  }

  claim every spot: Spot {
    later_uses(pairs, spot) + spare_at(spare, spot)
      == later_uses(old pairs, spot) + spare_at(old spare, spot)
  }

  claim every spot: Spot { own_uses(pairs, spot) >= own_uses(old pairs, spot) }
  claim is_spent(one, group_at(spare, distance))
  claim if old one.is_shared and are_shared(group_at(old spare, distance)) { pairs == old pairs }

  if edit spare.get(distance) is some(others) { pair_off(edit one, edit others, edit pairs) }
}

fn pair_off(edit one: Leftover, edit others: List<Leftover>, edit pairs: List<Pair>) {
  proved require every other in others {
    (one.spot.distance() - other.spot.distance()).abs() <= widest_gap
  }

  claim has_shrunk(one, old one) and have_shrunk(others, old others)
  claim every spot: Spot {
    earlier_uses(pairs, spot) + one.count_from(spot)
      == earlier_uses(old pairs, spot) + (old one).count_from(spot)
  }

  claim every spot: Spot {
    later_uses(pairs, spot) + left_at(others, spot)
      == later_uses(old pairs, spot) + left_at(old others, spot)
  }

  claim every spot: Spot { own_uses(pairs, spot) >= own_uses(old pairs, spot) }
  claim is_spent(one, others)
  claim if old one.is_shared and are_shared(old others) { pairs == old pairs }

  for edit other in others {
    // Two shared spots have each been set against themselves. Setting one against the other would
    // only add the difference between the spots.
    if other.difficulty != one.difficulty or (one.is_shared and other.is_shared) { continue }
    times = min(one.count, other.count)
    pair_repeatedly(one.spot, other.spot, times, edit pairs)
    one.count -= times
    other.count -= times
  }
}

fn tally(spots: [Spot]) -> Map<Spot, Int> {
  claim every spot: Spot { result.has(spot) == spots.has(spot) }
  claim every spot: Spot { count_at(result, spot) == kicks_from(spots, spot) }
  claim are_counts(result)

  var counts = Map<Spot, Int>()
  for spot in spots { counts.increment(spot) }
  counts
}

fn leftovers(these: Map<Spot, Int>, those: Map<Spot, Int>) -> List<Leftover> {
  proved require are_counts(these), are_counts(those)
  claim every one in result { these.has(one.spot) and one.is_shared == those.has(one.spot) }
  claim every spot: Spot {
    left_at(result, spot) == max(count_at(these, spot) - count_at(those, spot), 0)
  }

  var all = List<Leftover>()
  for spot, kicks in these {
    count = kicks - (those.get(spot) else 0)
    if count > 0 {
      all.push(Leftover {
        spot,
        difficulty: Difficulty.of(spot),
        is_shared: those.has(spot),
        count,
      })
    }
  }

  all
}

fn by_distance(all: [Leftover]) -> Groups {
  claim is_by_distance(result)
  claim every spot: Spot { spare_at(result, spot) == left_at(all, spot) }
  claim every distance: Int {
    every one in group_at(result, distance) { all.has(one) }
  }

  var groups = Map<Int, List<Leftover>>()
  for leftover in all {
    groups.get_or_insert(leftover.spot.distance(), []).push(leftover)
  }

  groups
}
