// Which earlier and later kicks are set against each other.
//
// Only their spots are known here, so how well a kick went can't sway whether it's picked.
import ./ground { Spot, metre }
import ./progress { Difficulty }

// Like-for-like kicks differ by no more than this in their distance to goal.
pub const widest_gap = 3 * metre

// This has its own number for the 3 m, so that it checks the code's.
pub spec fn are_like_for_like(one: Spot, other: Spot) -> Bool {
  Difficulty.of(one) == Difficulty.of(other) and (one.distance() - other.distance()).abs() <= 30
}

// The spots of one earlier kick and one later one.
pub type Pair { pub readonly earlier: Spot, pub readonly later: Spot }
  claim are_like_for_like(@earlier, @later)

// Kicks that found no partner at their own spot. It's shared if it was used both times.
type Leftover { spot: Spot, difficulty: Difficulty, is_shared: Bool, count: Int }
  claim @difficulty == Difficulty.of(@spot)

// Each list has a spot for every kick, and no kick is used twice. The nearest matches are made
// first, since a kicker who has walked in would otherwise gain up to 3 m on every pair.
pub fn pair_up(before: [Spot], after: [Spot]) -> List<Pair> {
  // Someone who only changes how often they use each spot has each set against itself alone.
  spec has_same_spots = every spot: Spot { before.has(spot) == after.has(spot) }
  claim if has_same_spots {
    every pair in result { pair.earlier == pair.later }
  }

  (earlier, later) = (tally(before), tally(after))
  var pairs = List<Pair>()
  for spot, count in earlier {
    for _ in 0..min(count, later.get(spot) else 0) {
      pairs.push(Pair { earlier: spot, later: spot })
    }
  }

  var waiting = leftovers(earlier, later), spare = by_distance(leftovers(later, earlier))
  spec same_spot_pairs = pairs
  prove every pair in pairs { pair.earlier == pair.later }
  for gap in 0..=widest_gap {
    invariant is_by_distance(spare)
    invariant if has_same_spots {
      pairs == same_spot_pairs
        and are_shared(waiting)
        and every _, group in spare { are_shared(group) }
    }

    for edit one in waiting {
      invariant is_by_distance(spare)
      invariant if has_same_spots {
        pairs == same_spot_pairs
          and are_shared(waiting)
          and every _, group in spare { are_shared(group) }
      }

      distance = one.spot.distance()
      if edit spare.get(distance - gap) is some(nearer) {
        pair_off(edit one, edit nearer, edit pairs)
      }

      if edit spare.get(distance + gap) is some(farther) {
        pair_off(edit one, edit farther, edit pairs)
      }
    }

    waiting.retain(one => one.count > 0)
  }

  pairs
}

fn pair_off(edit one: Leftover, edit others: List<Leftover>, edit pairs: List<Pair>) {
  proved require every other in others {
    (one.spot.distance() - other.spot.distance()).abs() <= widest_gap
  }

  claim one.spot == old one.spot and others.size == old others.size
  claim every i in 0..others.size { others[i].spot == (old others)[i].spot }
  claim if old one.is_shared and are_shared(old others) {
    one.is_shared and are_shared(others) and pairs == old pairs
  }

  for edit other in others {
    // Two shared spots have each been set against themselves. Setting one against the other would
    // only add the difference between the spots.
    if other.difficulty != one.difficulty or (one.is_shared and other.is_shared) { continue }
    while one.count > 0 and other.count > 0 {
      pairs.push(Pair { earlier: one.spot, later: other.spot })
      one.count -= 1
      other.count -= 1
    }
  }
}

spec fn are_shared(all: [Leftover]) -> Bool {
  every leftover in all { leftover.is_shared }
}

fn tally(spots: [Spot]) -> Map<Spot, Int> {
  claim every spot: Spot { result.has(spot) == spots.has(spot) }

  var counts = Map<Spot, Int>()
  for spot in spots { counts.increment(spot) }
  counts
}

fn leftovers(these: Map<Spot, Int>, those: Map<Spot, Int>) -> List<Leftover> {
  these
    .map((spot, count) => Leftover {
      spot,
      difficulty: Difficulty.of(spot),
      is_shared: those.has(spot),
      count: count - (those.get(spot) else 0),
    })
    .filter(leftover => leftover.count > 0)
}

spec fn is_by_distance(groups: Map<Int, List<Leftover>>) -> Bool {
  every distance, group in groups {
    every leftover in group { leftover.spot.distance() == distance }
  }
}

fn by_distance(all: [Leftover]) -> Map<Int, List<Leftover>> {
  claim is_by_distance(result)
  claim if are_shared(all) {
    every _, group in result { are_shared(group) }
  }

  var groups = Map<Int, List<Leftover>>()
  for leftover in all {
    groups.get_or_insert(leftover.spot.distance(), []).push(leftover)
  }

  groups
}
