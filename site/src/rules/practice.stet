// Picks the spots for a kicker's next practice.
import ./aim { point_blank }
import ./ground { Spot, metre }
import ./kick { Kick }
import ./profile { Profile, typical }
import ./territory { Zone, reach }

pub const kicks_a_drill = 6

const kicks_considered = 40
const least_apart = 3 * metre
const nearest = 12 * metre
const farthest = 60 * metre
const angles = [35, 50, 20]

pub type Purpose = groove | left_edge | right_edge | stretch | rematch

pub data Drill { key purpose: Purpose, spot: Spot }

pub fn plan(kicks: [Kick]) -> List<Drill> {
  // Every spot can be stood on, and no two are as good as the same.
  claim every drill in result { drill.spot.is_inside_fence() }
  claim every later in 0..result.size {
    every earlier in 0..later { are_apart(result[earlier].spot, result[later].spot) }
  }

  var drills = List<Drill>()
  for candidate in candidates(kicks) {
    is_new =
      drills.all(it => it.purpose != candidate.purpose and are_apart(it.spot, candidate.spot))
    if is_new and candidate.spot.is_inside_fence() { drills.push(candidate) }
  }

  drills
}

fn are_apart(one: Spot, other: Spot) -> Bool { one.distance_to(other) >= least_apart }

// In order of preference, with several to fall back on for the rematch.
fn candidates(kicks: [Kick]) -> List<Drill> {
  learned = Profile.learn(kicks)
  profile = if kicks.is_empty() { typical } else { learned }
  recent = kicks[max(kicks.size - kicks_considered, 0)..]
  set_drills = [
    Drill { purpose: :groove, spot: on_edge(profile, :dependable, 0) },
    Drill { purpose: :left_edge, spot: on_edge(profile, :even, least_practised(recent, -1)) },
    Drill { purpose: :right_edge, spot: on_edge(profile, :even, least_practised(recent, 1)) },
    Drill { purpose: :stretch, spot: Spot.at(0, stretch_distance(profile)) },
  ]

  set_drills + easy_misses(recent, profile).map(spot => Drill { purpose: :rematch, spot })
}

fn on_edge(profile: Profile, zone: Zone, degrees: Int) -> Spot {
  Spot.at(degrees, reach(profile, zone, degrees).clamp(nearest, farthest - 2 * least_apart))
}

// The angle on one side of the ground that has had the fewest kicks near it.
fn least_practised(recent: [Kick], side: Int) -> Int {
  bearings = angles.map(angle => side * angle)
  bearings.min_by(bearing => recent.count(kick => (kick.from.degrees() - bearing).abs() <= 7))
    else panic("there are always angles")
}

// A known limit is edged past, and an unknown one is looked for in longer strides.
fn stretch_distance(profile: Profile) -> Int {
  metres = if profile.range.is_limit {
    profile.range.metres + 3
  } else {
    max(profile.range.metres + 5, 25)
  }

  (metres * metre).clamp(nearest + least_apart, farthest)
}

// Where the kicker missed when they'd usually score, with the easiest first.
fn easy_misses(recent: [Kick], profile: Profile) -> List<Spot> {
  var spots = recent.filter(kick => kick.outcome() != :goal).map(kick => kick.from)
  spots.retain(spot => point_blank <= spot.distance() <= profile.range.metres * metre)
  spots.retain(spot => profile.chance_of_goal(spot) >= 0.5)
  spots.sort_with((one, other) => profile.chance_of_goal(one) > profile.chance_of_goal(other))
  spots
}
