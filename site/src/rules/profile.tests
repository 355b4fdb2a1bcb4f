import random
import ./helpers { crossing, falling, shot, shots, spot }
import ./simulate { Boot }

const hooker = Boot { drift: -2.0, spread: 2.5, carry: 40.0 }

const hooker_profile = Profile {
  aim: Aim { drift: -20, spread: 25, kicks_judged: 60 },
  range: Range { metres: 40, beyond: :mostly_short },
}

test "a known kicker is learned from a season's kicks" {
  var rng = random.new(each(0..20))
  var kicks = List<Kick>()
  for _ in 0..150 {
    from = Spot.at(rng.between(-45, 45), rng.between(150, 500))
    kicks.push(hooker.kick(from, edit rng))
  }

  learned = Profile.learn(kicks)
  expect -30 <= learned.aim.drift <= -10 and 18 <= learned.aim.spread <= 33
  expect 36 <= learned.range.metres <= 44 and learned.range.is_limit()
}

test "the chances match what a simulated kicker scores" {
  from = each(spot(0, 20), spot(0, 38), spot(-20, 20), spot(20, 20), spot(12, 4), spot(-12, 4))
  var rng = random.new(1)
  var goals = 0, points = 0
  for _ in 0..10_000 {
    outcome = hooker.kick(from, edit rng).outcome()
    if outcome == :goal { goals += 1 }
    points += outcome.points
  }

  expect hooker_profile.chance_of_goal(from).is_near(F64(goals) / 10_000.0, 0.025)
  expect hooker_profile.expected_points(from).is_near(F64(points) / 10_000.0, 0.12)
}

test "par is between nothing and a goal, and is the same on both sides" (from: Spot) {
  expect 0.0 <= par(from) <= 6.0
  expect par(from).is_near(par(Spot { ..from, across: -from.across }), 1e-9)
}

test "a goal earns more from a sharper angle, and from farther out" {
  credits = [(0, 150), (0, 300), (30, 300), (60, 300), (60, 400)].map(
    ((degrees, distance)) => credit([crossing(Spot.at(degrees, distance), 0.0)])
  )

  for i in 1..credits.size { expect credits[i] > credits[i - 1] }
}

test "credit is points less par" {
  // From 30 m the goal is 3.1 / 3.4 of a spread each way, which is 63.8%, and 99.5% score.
  expect par(spot(0, 30)).is_near(4.185, 0.005)
  kicks = [shot(30), falling(spot(0, 30), spot(0, 5))]
  expect credit(kicks).is_near(6.0 - 2.0 * 4.185, 0.01)
}

// In decimetres, from 30 m in front.
type Line = Int where -30 <= it <= 30
type Wobble = Int where -15 <= it <= 15
type Shank = Int where 120 <= it.abs() <= 520

test "an occasional shank leaves spread and drift alone, and costs about one miss" (
  line: Line,
  wobbles: List<Wobble>,
  shanks: List<(Shank, u8)>,
) {
  usual = wobbles[..min(wobbles.size, 48)].map(wobble => shot(30, F64(line + wobble) / 10.0))
  var kicks = copy usual
  for (across, place) in shanks[..min(shanks.size, usual.size / 4)] {
    kicks.insert(Int(place) % (kicks.size + 1), shot(30, F64(across) / 10.0))
  }

  (without, learned) = (Profile.learn(usual), Profile.learn(kicks))
  expect (learned.aim.spread, learned.aim.drift) == (without.aim.spread, without.aim.drift)

  // A few typical kicks are blended in, so a miss costs a little less than its plain share.
  if usual.is_empty() { return }
  kept = learned.chance_of_goal(spot(0, 30)) / without.chance_of_goal(spot(0, 30))
  expect F64(usual.size) / F64(kicks.size) <= kept <= F64(usual.size + 5) / F64(kicks.size + 5)
}

test "a shank costs nothing from so close in that it would be a goal" {
  // A miss of 7.5 m from 30 m is one of 3 m from 12 m, and it's a behind from farther out.
  learned = Profile.learn(shots(59, 30) + [shot(30, 7.5)])
  expect learned.chance_between(spot(0, 12), 31).is_near(1.0, 1e-6)
  expect learned.chance_between(spot(0, 13), 31).is_near(63.0 / 64.0, 1e-6)
  expect learned.expected_points(spot(0, 13)).is_near(1.0 + 5.0 * 63.0 / 64.0, 1e-6)
}

test "someone who sprays them all has a wide spread, and about the chance that they really have" {
  // Goals from 30 m are within 3.1 m, which is 0.52 and 0.34 of these spreads.
  (spread, chance) = each((6.0, 0.395), (9.0, 0.27))
  sprayer = Boot { drift: 0.0, spread, carry: 60.0 }
  var rng = random.new(each(0..20))
  learned = Profile.learn(List.filled_by(60, _ => sprayer.kick(spot(0, 30), edit rng)))
  expect F64(learned.aim.spread) >= 7.0 * spread
  expect learned.chance_of_goal(spot(0, 30)).is_near(chance, 0.1)
}

type Metres = Int where 12 <= it <= 55
type Shortfall = Int where 0 <= it <= 9
type Streak = Int where 1 <= it <= 12

// Kicks from in front, which are dead straight, and drop this many metres short.
fn straight_kicks(tries: [(Metres, Shortfall)]) -> List<Kick> {
  tries.map(((metres, shortfall)) => {
    from = spot(0, metres)
    if shortfall == 0 { crossing(from, 0.0) } else { falling(from, spot(0, shortfall)) }
  })
}

test "no chance is better than the kicker's record of carrying that far, with one kick added" (
  tries: List<(Metres, Shortfall)>,
) {
  learned = Profile.learn(straight_kicks(tries))
  for metres in 1..=60 {
    tried = tries.filter(it => it.0 >= metres)
    latest = tried[max(tried.size - 10, 0)..]
    carried = latest.count(((from, shortfall)) => from - shortfall >= metres)
    expect learned.chance_of_goal(spot(0, metres)) <= F64(carried + 1) / F64(latest.size + 1)
  }
}

test "no chance of carrying is worse than that record with one short added, up to the limit" (
  runs: List<(Metres, Shortfall, Streak)>,
) {
  tries = runs.flat_map(((from, shortfall, streak)) => List.filled(streak, (from, shortfall)))
  learned = Profile.learn(straight_kicks(tries))
  var limit = 1.0
  for metres in 1..=60 {
    tried = tries.filter(it => it.0 >= metres)
    latest = tried[max(tried.size - 10, 0)..]
    carried = latest.count(((from, shortfall)) => from - shortfall >= metres)

    // The limit is kept in whole thousandths, and holds at every longer distance too.
    limit = min(limit, F64(1000 * (carried + 1) / (latest.size + 1)) / 1000.0)
    chance = learned.chance_to_carry(spot(0, metres))
    expect min(F64(carried) / F64(latest.size + 1), limit) <= chance <= limit
  }
}

test "a chance never rises as a kicker backs away, which finding a zone's edge relies on" (
  tries: List<(Metres, Shortfall)>,
) {
  learned = Profile.learn(straight_kicks(tries))
  for metres in 1..60 {
    expect learned.chance_of_goal(spot(0, metres + 1)) <= learned.chance_of_goal(spot(0, metres))
  }
}
