import random { Rng }
import ./difficulty { Difficulty }
import ./ground { Spot }
import ./helpers { crossing, date, falling, shots, spot, taken_as }
import ./marks { Marks }
import ./pairing { pair_up }
import ./simulate { Boot }

// Where a kick from this far out in front crosses the line, if its replay is to miss by this much.
fn to_miss_by(miss: F64, out: Int) -> F64 { miss * F64(out) / 30.0 }

test "halves share out every session" {
  sessions = List.filled(each(0..6), Session { day: date("2027-02-02"), entries: [] })
  (before, after) = halves(sessions)
  expect before.size + after.size == sessions.size and before.size - after.size is 0 | 1
}

test "straighter kicking is improvement, and the reverse is a slip" {
  (loose, tight) = (shots(20, 30, [4.0]), shots(25, 30, [-2.0]))
  expect Progress.between(loose, tight)
    == Progress { verdict: :improving, change: 20, compared: 20 }
  expect Progress.between(tight, loose)
    == Progress { verdict: :slipping, change: -20, compared: 20 }
}

test "a small change needs many kicks" {
  expect Progress.between(shots(49, 30, [3.0]), shots(49, 30, [2.2])).verdict == :steady
  expect Progress.between(shots(50, 30, [3.0]), shots(50, 30, [2.2])).verdict == :improving
  expect Progress.between(shots(9, 30, [9.0]), shots(50, 30)).verdict == :unknown
  expect Progress.between([], []).verdict == :unknown
}

test "walking in turns behinds into goals, and isn't improvement" {
  (far, near) = (shots(40, 28, [4.2]), shots(40, 20, [3.0]))
  expect far[0].outcome() == :behind and near[0].outcome() == :goal
  expect Progress.between(far, near) == Progress { verdict: :unknown, change: 0, compared: 0 }
  expect Progress.between(shots(40, 23, [to_miss_by(4.5, 23)]), near)
    == Progress { verdict: :steady, change: 0, compared: 40 }
}

test "it doesn't matter which of a spot's kicks came first" {
  (loose, tight) = (shots(20, 30, [6.0]), shots(20, 30))
  for before in [loose + tight, tight + loose] {
    expect Progress.between(before, shots(20, 30, [3.0]))
      == Progress { verdict: :steady, change: 0, compared: 20 }
  }
}

test "short and point-blank kicks are never matched" {
  unmarked = List.filled(10, falling(spot(0, 30), spot(0, 10))) + shots(10, 9)
  expect Progress.between(unmarked + shots(4, 30, [5.0]), shots(10, 30) + shots(10, 11))
    == Progress { verdict: :unknown, change: 50, compared: 4 }
}

test "someone who's always been straighter from close in gains nothing by staying there" {
  before = shots(10, 15, [0.5]) + shots(40, 45, [9.0])
  after = shots(40, 15, [0.5]) + shots(10, 45, [9.0])
  expect Marks.of(before).accuracy() == 50 and Marks.of(after).accuracy() == 80
  expect Progress.between(before, after) == Progress { verdict: :steady, change: 0, compared: 20 }
  expect Progress.between(shots(40, 45, [9.0]), shots(40, 15, [0.5])).verdict == :unknown
}

type Metres = Int where 26 <= it <= 50
type Tries = Int where 1 <= it <= 200
type Looseness = Int where 0 <= it <= 6

// By how many metres someone's replays miss from one spot, and how often they kick from it in the
// earlier sessions and the later.
data Habit { miss: Looseness, before: Tries, after: Tries }

test "no mix of a kicker's spots changes their form" (habits: Map<Metres, Habit>) {
  var before = List<Kick>(), after = List<Kick>()
  for metres, habit in habits {
    before += shots(habit.before, metres, [to_miss_by(F64(habit.miss), metres)])
    after += shots(habit.after, metres, [to_miss_by(F64(habit.miss), metres)])
  }

  progress = Progress.between(before, after)
  expect progress.change == 0
  expect progress.verdict == if progress.compared < 10 { :unknown } else { :steady }
}

test "no mix of a kicker's kinds changes their form" (habits: Map<(Kind, Metres), Habit>) {
  var before = List<Kick>(), after = List<Kick>()
  for shot, habit in habits {
    (kind, metres) = shot
    before += taken_as(kind, shots(habit.before, metres, [to_miss_by(F64(habit.miss), metres)]))
    after += taken_as(kind, shots(habit.after, metres, [to_miss_by(F64(habit.miss), metres)]))
  }

  progress = Progress.between(before, after)
  expect progress.change == 0
  expect progress.verdict == if progress.compared < 10 { :unknown } else { :steady }
}

test "no mix of a kicker's spots hides straighter kicking" (habits: Map<Metres, Habit>) {
  var before = shots(10, 15, [1.5]), after = shots(10, 15)
  for metres, habit in habits {
    before += shots(habit.before, metres, [to_miss_by(F64(habit.miss) + 3.0, metres)])
    after += shots(habit.after, metres, [to_miss_by(F64(habit.miss), metres)])
  }

  // A crossing is kept to the nearest 10 cm, which can add or cost a mark.
  progress = Progress.between(before, after)
  expect progress.verdict == :improving and 29 <= progress.change <= 31
}

test "a move of more than 3 m earns no verdict" (far: Metres, near: Metres, miss: Looseness) {
  if far - near <= 3 { return }
  (long, close) = (shots(40, far, [to_miss_by(F64(miss) + 3.0, far)]), shots(40, near))
  expect Progress.between(long, close) == Progress { verdict: :unknown, change: 0, compared: 0 }
  expect Progress.between(close, long) == Progress { verdict: :unknown, change: 0, compared: 0 }
}

fn month(boot: Boot, nearest: Int, farthest: Int, edit rng: Rng) -> List<Kick> {
  var taken = List<Kick>()
  for _ in 0..80 {
    from = Spot.at(rng.between(-40, 40), 10 * rng.between(nearest, farthest))
    taken.push(boot.kick(from, edit rng))
  }

  taken
}

test "of 200 simulated kickers, luck flatters few and real gains are seen in most" {
  var rng = random.new(7), flattered = 0, recognised = 0
  (same, better) =
    (Boot { drift: 1.0, spread: 3.8, carry: 42.0 }, Boot { drift: 0.0, spread: 2.2, carry: 42.0 })
  for _ in 0..200 {
    before = month(same, 20, 45, edit rng)
    if Progress.between(before, month(same, 12, 28, edit rng)).verdict == :improving {
      flattered += 1
    }

    if Progress.between(before, month(better, 20, 45, edit rng)).verdict == :improving {
      recognised += 1
    }
  }

  expect flattered <= 10 and recognised >= 180
}

// Forty scattered kicks, by someone whose spread grows by 30 cm for each metre that they go back.
fn straining(spread_at_30: F64, long_shots: Int, edit rng: Rng) -> List<Kick> {
  var taken = List<Kick>()
  for i in 0..40 {
    distance = if i < long_shots { rng.between(370, 440) } else { rng.between(300, 370) }
    spread = spread_at_30 + 0.03 * F64(distance - 300)
    boot = Boot { drift: 0.0, spread, carry: 60.0 }
    taken.push(boot.kick(Spot.at(rng.between(-8, 8), distance), edit rng))
  }

  taken
}

test "of 200 who spray their long shots, few get a verdict for moving within a grade" {
  var rng = random.new(7), flattered = 0, blamed = 0, recognised = 0
  for _ in 0..200 {
    (long, close) = (straining(1.0, 35, edit rng), straining(1.0, 5, edit rng))
    if Progress.between(long, close).verdict == :improving { flattered += 1 }
    if Progress.between(close, long).verdict == :slipping { blamed += 1 }
    if Progress.between(straining(4.0, 35, edit rng), long).verdict == :improving {
      recognised += 1
    }
  }

  // These kickers start out wild, so forty kicks are only just enough to tell a gain from luck.
  expect flattered <= 10 and blamed <= 10 and recognised >= 170
}

test "of 200 wild kickers who straighten up, nearly all are noticed after eighty kicks" {
  var rng = random.new(7), recognised = 0
  for _ in 0..200 {
    before = straining(4.0, 35, edit rng) + straining(4.0, 35, edit rng)
    after = straining(1.0, 35, edit rng) + straining(1.0, 35, edit rng)
    if Progress.between(before, after).verdict == :improving { recognised += 1 }
  }

  expect recognised >= 195
}

// Makes up both halves of a diary for 2,000 kickers who don't change. No more than 1 in 20 may be
// told that they're improving, and no more than 1 in 20 that they're slipping.
fn expect_little_luck(one_half: fn(edit Rng) -> List<Kick>) {
  var rng = random.new(7), flattered = 0, blamed = 0, steady = 0
  for _ in 0..2000 {
    (before, after) = (one_half(edit rng), one_half(edit rng))
    match Progress.between(before, after).verdict {
      :improving => flattered += 1
      :slipping => blamed += 1
      :steady => steady += 1
      :unknown => {}
    }
  }

  expect flattered <= 100 and blamed <= 100

  // "Can't tell yet" for everyone would show nothing.
  expect steady >= 1500
}

fn unchanging(spread: F64) -> Boot { Boot { drift: 0.0, spread, carry: 60.0 } }

test "luck earns few verdicts from scattered spots, however wild the kicker" {
  (boot, count) = (unchanging(each(3.4, 5.0, 6.0, 7.0, 15.0)), each(20, 80))
  expect_little_luck(
    (edit rng) => List.filled_by(count, _ => boot.kick(Spot.at(0, rng.between(200, 420)), edit rng))
  )
}

test "luck earns few verdicts from set spots, whose averages hide the scatter" {
  boot = unchanging(each(3.4, 7.0, 15.0))
  (count, spots) = each((11, 1), (12, 6), (60, 5))
  expect_little_luck(
    (edit rng) => List.filled_by(count, i => boot.kick(spot(0, 20 + 4 * (i % spots)), edit rng))
  )
}

test "luck earns few verdicts for someone who's either dead straight or 15 m wide" {
  (wild_in_20, count, spots) = (each(1, 3, 6, 10), each(10, 30), each(1, 30))
  expect_little_luck((edit rng) => List.filled_by(count, i => {
    from = Spot { across: 0, out: 300 + i % spots }
    crossing(from, if rng.below(20) < wild_in_20 { 15.0 } else { 0.0 })
  }))
}

// Forty kicks from scattered spots, of which this many are with a weak left foot.
fn with_both_feet(on_the_left: Int, edit rng: Rng) -> List<Kick> {
  List.filled_by(40, i => {
    (kind, spread) = if i < on_the_left { (Kind.left_snap, 8.0) } else { (Kind.right_snap, 2.0) }
    Kick { ..unchanging(spread).kick(Spot.at(0, rng.between(250, 350)), edit rng), kind }
  })
}

test "of 1,000 who drop a weak foot or take it up, no more than luck get a verdict" {
  still_on_the_left = each(0, 5)
  var rng = random.new(7), flattered = 0, blamed = 0, steady = 0
  for _ in 0..1000 {
    (both, mostly_right) =
      (with_both_feet(20, edit rng), with_both_feet(still_on_the_left, edit rng))
    dropped = Progress.between(both, mostly_right).verdict
    if dropped == :improving { flattered += 1 }
    if dropped == :steady { steady += 1 }
    if Progress.between(mostly_right, both).verdict == :slipping { blamed += 1 }
  }

  expect flattered <= 50 and blamed <= 50 and steady >= 750
}

test "luck earns few verdicts over a long diary" {
  set_time_limit(120s)
  expect_little_luck(
    (edit rng) => List.filled_by(800, _ => unchanging(3.4).kick(spot(0, 30), edit rng))
  )
}

test "a gain that's only rounding is no verdict, over any number of kicks" {
  // The averages are 80.49 and 80.5.
  before = shots(1632, 30, [2.0]) + shots(1568, 30, [1.9])
  after = shots(1600, 30, [2.0]) + shots(1600, 30, [1.9])
  expect Progress.between(before, after) == Progress { verdict: :steady, change: 1, compared: 3200 }
}

test "the same gain takes a wild kicker more kicks than a steady one" {
  expect Progress.between(shots(10, 30, [6.0]), shots(10, 30, [4.0])).verdict == :improving

  // These go from 40 to 60 too. Of a wild kicker's pairs, 52 in 100 differ by 100 marks, so the
  // variance is held to 5,000, and 20² × n reaches 1.9² × 5,000 at 45.1 pairs.
  (fives, verdict) = each((9, Verdict.steady), (10, Verdict.improving))
  before = shots(2 * fives, 30) + shots(3 * fives, 30, [10.0])
  after = shots(3 * fives, 30) + shots(2 * fives, 30, [10.0])
  expect Progress.between(before, after) == Progress { verdict, change: 20, compared: 5 * fives }
}

// The rule for a verdict as README.md gives it, in floats, for kicks that cross the line from in
// front. It's none if the gain is within a hair of 1.9 standard errors.
fn plain_progress(before: [Kick], after: [Kick]) -> Progress? {
  pairs = Kind.all.flat_map(
    kind => pair_up(plain_spots(before, kind), plain_spots(after, kind)).map(pair => (kind, pair))
  )

  var gain = 0.0, squares = 0.0, shown = [(0.0, 0.0, 0.0); 4]
  for (kind, pair) in pairs {
    (were, are) = (plain_marks(before, kind, pair.earlier), plain_marks(after, kind, pair.later))
    gain += mean(are) - mean(were)
    squares += mean(were.flat_map(was => are.map(now => (now - was) * (now - was))))
    edit row = shown[Int(Difficulty.of(pair.earlier))]
    row = (row.0 + 1.0, row.1 + mean(were).round(), row.2 + mean(are).round())
  }

  (compared, count) = (pairs.size, F64(pairs.size))
  gained = shown
    .filter(row => row.0 > 0.0)
    .sum(((size, was, now)) => size * ((now / size).round() - (was / size).round()))
  change = if compared == 0 { 0 } else { (gained / count).trunc().to_int_clamped() }
  if compared < 10 { return Progress { verdict: :unknown, change, compared } }

  own_luck = 1.9 * (min(squares / count, 5000.0) / count).sqrt()
  if ((gain / count).abs() - own_luck).abs() < 0.1 { return none }
  is_real = (gain / count).abs() > own_luck
    and F64(change.abs()) >= 2.0 * 20.0 * (2.0 / count).sqrt() - 1e-9
  verdict: Verdict = if not is_real { :steady } else if gain > 0.0 { :improving } else { :slipping }
  Progress { verdict, change, compared }
}

fn plain_spots(all: [Kick], kind: Kind) -> List<Spot> {
  all.filter(kick => kick.kind == kind).map(kick => kick.from)
}

fn plain_marks(all: [Kick], kind: Kind, from: Spot) -> List<F64> {
  all.filter(kick => kick.kind == kind and kick.from == from).map(kick => {
    :crossed(across) = kick.ending else panic("the kick didn't cross the line")
    max(100.0 - (F64(across.abs()) * 300.0 / F64(from.out)).floor(), 0.0)
  })
}

fn mean(numbers: [F64]) -> F64 { numbers.sum() / F64(numbers.size) }

// Up to forty kicks from a few spots in two grades, by someone who's anything from neat to wild.
fn any_half(kinds: [Kind], edit rng: Rng) -> List<Kick> {
  (count, looseness) = (rng.between(5, 40), rng.between(20, 200))
  List.filled_by(count, _ => Kick {
    from: spot(0, rng.between(27, 33)),
    ending: :crossed(rng.between(-looseness, looseness)),
    kind: kinds[rng.below(kinds.size)],
  })
}

test "verdicts agree with a plain working of the rule" {
  kinds = each(Kind.all[..1], Kind.all[6..], Kind.all[..2], Kind.all[3..]).list()
  var rng = random.new(3), seen = List<Verdict>()
  for _ in 0..2000 {
    (before, after) = (any_half(kinds, edit rng), any_half(kinds, edit rng))
    expected = plain_progress(before, after) else continue
    expect Progress.between(before, after) == expected
    seen.push(expected.verdict)
  }

  expect Verdict.all.all(verdict => seen.count(it => it == verdict) >= 200)
}
