import random
import ./aim { Aim }
import ./profile { typical }
import ./range { Range }
import ./simulate { Boot }

type Bearing = Int where -87 <= it <= 87

test "a typical kicker is dependable to 28 m in front, and less on an angle" {
  // Two kicks in three are within 0.967 of a spread, and 30 × 3.1 / (0.967 × 3.4) is 28.27.
  expect reach(typical, :dependable, 0) == 282
  expect 135 <= reach(typical, :dependable, 60) <= 150
}

test "the territory is close to the circle through both goal posts" {
  // Every spot on such a circle sees the same goal face. One that's 28.6 m across covers 643 m².
  expect 630 <= area(typical, :dependable) <= 650
}

test "the zones nest" (degrees: Bearing) {
  expect reach(typical, :certain, degrees) <= reach(typical, :dependable, degrees)
  expect reach(typical, :dependable, degrees) <= reach(typical, :even, degrees)
}

test "each zone is drawn where its odds hold, even for a kicker who's better on one side" {
  (zone, odds) = each((Zone.even, 0.5), (Zone.dependable, 2.0 / 3.0), (Zone.certain, 0.9))
  drifter = Profile { ..typical, aim: Aim { ..typical.aim, drift: 25 } }

  edge = outline(drifter, zone)
  expect edge.size == 59
  for i, spot in edge {
    expect drifter.chance_of_goal(spot) >= odds
    expect drifter.chance_of_goal(Spot.at(3 * i - 87, spot.distance() + 10)) < odds
  }
}

test "a drift costs territory, and so does a short leg" {
  drifter = Profile { ..typical, aim: Aim { ..typical.aim, drift: 25 } }
  junior = Profile { ..typical, range: Range { metres: 18, beyond: :untried } }
  expect reach(drifter, :dependable, 0) < 240
  expect reach(junior, :dependable, 0) == 180
}

expect area(Profile.learn([]), :even) == 0

test "simulated kickers get nine goals in ten from the edge of that zone, or near it" {
  // A junior at the end of their range, and a senior who mis-hits three kicks in ten. Ten kicks
  // sometimes hide how often that happens, so the senior's zone is less sure.
  (carry, farthest, mis_hits_in_10, percent) = each((30.0, 300, 0, 88), (45.0, 400, 3, 80))
  (sound, duffed) =
    (Boot { drift: 0.0, spread: 1.5, carry }, Boot { drift: 0.0, spread: 1.5, carry: 18.0 })
  var rng = random.new(1), goals = 0, edges = 0
  for _ in 0..100 {
    kicks = List.filled_by(60, _ => {
      boot = if rng.below(10) < mis_hits_in_10 { duffed } else { sound }
      boot.kick(Spot.at(rng.between(-20, 20), rng.between(farthest - 100, farthest)), edit rng)
    })

    edge = reach(Profile.learn(kicks), :certain, 0)
    edges += edge
    for _ in 0..100 {
      boot = if rng.below(10) < mis_hits_in_10 { duffed } else { sound }
      if boot.kick(Spot.at(0, edge), edit rng).outcome() == :goal { goals += 1 }
    }
  }

  // An edge that hugged the goal line would be safe, and no use.
  expect goals / 100 >= percent and edges / 100 >= 15 * metre
}
