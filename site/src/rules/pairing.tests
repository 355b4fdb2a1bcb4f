import ./helpers { spot }

fn in_front(decimetres: [Int]) -> List<Spot> { decimetres.map(out => Spot { across: 0, out }) }

// Takes and gives distances in front, in decimetres.
fn paired(before: [Int], after: [Int]) -> List<(Int, Int)> {
  pair_up(in_front(before), in_front(after)).map(pair => (pair.earlier.out, pair.later.out))
}

test "kicks are paired up to 3 m apart, either way, and only within a grade" {
  expect paired([400], [370]) == [(400, 370)] and paired([400], [430]) == [(400, 430)]
  expect paired([400], [369, 431]) == []
  expect paired([440], [450]) == []
  expect paired([], [400]) == [] and paired([400], []) == []
}

test "it's the distance to goal that counts, and not how far out a spot is or what it plays like" {
  // Both are 30 m from goal, and the one on the angle plays like 38 m.
  expect pair_up([spot(0, 30)], [spot(-18, 24)]).size == 1
  expect pair_up([spot(0, 38)], [spot(-18, 24)]).size == 0
}

test "the nearest match is made first, even if that leaves fewer pairs" {
  expect paired([440, 410], [409, 380]) == [(410, 409)]
  expect paired([380, 409], [410, 440]) == [(409, 410)]
}

test "a spot is paired with itself before another at the same distance" {
  (left, right) = (spot(-10, 35), spot(10, 35))
  expect pair_up([left, right], [right]) == [Pair { earlier: right, later: right }]
}

test "left-over kicks can pair with a new spot, but not with one that was used both times" {
  expect paired([400, 400], [400, 410]) == [(400, 400), (400, 410)]
  expect paired([400, 400, 410], [400, 410, 410]) == [(400, 400), (410, 410)]
}

// Spots that are close enough to compete for partners, on both sides of a change of grade.
type Sideways = Int where -1 <= it <= 1
type Depth = Int where 40 <= it <= 47

fn are_alike(one: Spot, other: Spot) -> Bool {
  Difficulty.of(one) == Difficulty.of(other) and (one.distance() - other.distance()).abs() <= 30
}

test "no kick is used twice, and no two that could be paired are left over" (
  first: List<(Sideways, Depth)>,
  second: List<(Sideways, Depth)>,
) {
  before = first.map(((across, out)) => spot(8 * across, out))
  after = second.map(((across, out)) => spot(8 * across, out))
  var waiting = copy before, spare = copy after
  for pair in pair_up(before, after) {
    expect are_alike(pair.earlier, pair.later)
    waiting.remove(waiting.find(pair.earlier) else panic("an earlier kick was used twice"))
    spare.remove(spare.find(pair.later) else panic("a later kick was used twice"))
  }

  for one in waiting {
    for other in spare.filter(it => are_alike(one, it)) {
      expect one != other and after.has(one) and before.has(other)
    }
  }
}

// Each kick's spot, with how far its partner's distance is from its own. One with no partner is
// counted as 100 m off.
fn with_gaps(spots: [Spot], pairs: [Pair], side: fn(Pair) -> Spot) -> List<(Spot, Int)> {
  var alone: List<Spot> = copy spots
  for pair in pairs {
    alone.remove(alone.find(side(pair)) else panic("a kick was used twice"))
  }

  pairs.map(pair => (side(pair), (pair.earlier.distance() - pair.later.distance()).abs()))
    + alone.map(it => (it, 1000))
}

test "no two kicks that could be paired are nearer each other than both are to their partners" (
  first: List<(Sideways, Depth)>,
  second: List<(Sideways, Depth)>,
) {
  before = first.map(((across, out)) => spot(8 * across, out))
  after = second.map(((across, out)) => spot(8 * across, out))
  pairs = pair_up(before, after)
  for (one, its_gap) in with_gaps(before, pairs, pair => pair.earlier) {
    for (other, other_gap) in with_gaps(after, pairs, pair => pair.later) {
      if not are_alike(one, other) or (after.has(one) and before.has(other)) { continue }
      expect (one.distance() - other.distance()).abs() >= min(its_gap, other_gap)
    }
  }
}
