// Which earlier and later kicks are set against each other.
//
// Only their spots are known here, so how well a kick went can't sway whether it's picked.
import ./ground { Spot, metre }
import ./progress { Difficulty }

// Like-for-like kicks differ by no more than this in their distance to goal.
pub const widest_gap = 3 * metre

// The spots of one earlier kick and one later one.
pub data Pair { earlier: Spot, later: Spot }

// Kicks that found no partner at their own spot. It's shared if it was used both times.
data Leftover { spot: Spot, difficulty: Difficulty, is_shared: Bool, count: Int }

// Each list has a spot for every kick, and no kick is used twice. The nearest matches are made
// first, since a kicker who has walked in would otherwise gain up to 3 m on every pair.
pub fn pair_up(before: [Spot], after: [Spot]) -> List<Pair> {
  (earlier, later) = (tally(before), tally(after))
  var pairs = List<Pair>()
  for spot, count in earlier {
    for _ in 0..min(count, later.get(spot) else 0) {
      pairs.push(Pair { earlier: spot, later: spot })
    }
  }

  var waiting = leftovers(earlier, later), spare = by_distance(leftovers(later, earlier))
  for gap in 0..=widest_gap {
    for edit one in waiting {
      distance = one.spot.distance()
      if edit spare.get(distance - gap) is some(nearer) {
        pair_off(edit one, edit nearer, edit pairs)
      }

      if edit spare.get(distance + gap) is some(farther) {
        pair_off(edit one, edit farther, edit pairs)
      }
    }

    waiting.retain(one => one.count > 0)
  }

  pairs
}

fn pair_off(edit one: Leftover, edit others: List<Leftover>, edit pairs: List<Pair>) {
  for edit other in others {
    // Two shared spots have each been set against themselves. Setting one against the other would
    // only add the difference between the spots.
    if other.difficulty != one.difficulty or (one.is_shared and other.is_shared) { continue }
    while one.count > 0 and other.count > 0 {
      pairs.push(Pair { earlier: one.spot, later: other.spot })
      one.count -= 1
      other.count -= 1
    }
  }
}

fn tally(spots: [Spot]) -> Map<Spot, Int> {
  var counts = Map<Spot, Int>()
  for spot in spots { counts.increment(spot) }
  counts
}

fn leftovers(these: Map<Spot, Int>, those: Map<Spot, Int>) -> List<Leftover> {
  these
    .map((spot, count) => Leftover {
      spot,
      difficulty: Difficulty.of(spot),
      is_shared: those.has(spot),
      count: count - (those.get(spot) else 0),
    })
    .filter(leftover => leftover.count > 0)
}

fn by_distance(all: [Leftover]) -> Map<Int, List<Leftover>> {
  var groups = Map<Int, List<Leftover>>()
  for leftover in all {
    groups.get_or_insert(leftover.spot.distance(), []).push(leftover)
  }

  groups
}
