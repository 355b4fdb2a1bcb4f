// Picks the spots for a kicker's next practice.
import ./aim { point_blank }
import ./ground { Spot, metre }
import ./kick { Kick }
import ./profile { Profile, typical }
import ./range { Range }
import ./territory { Zone, reach }

pub const kicks_a_drill = 6

const kicks_considered = 40
const least_apart = 3 * metre
const nearest = 12 * metre
const farthest = 60 * metre
const farthest_edge = farthest - 2 * least_apart

const billion = 1_000_000_000

// The angles that edges are set on, in order of preference. Their sines and cosines are in
// billionths, since whole numbers can be proved to keep a spot on the ground.
table Angle | degrees: Int | sine: Int   | cosine: Int {
  flank     | 35           | 573_576_436 | 819_152_044
  pocket    | 50           | 766_044_443 | 642_787_610
  slight    | 20           | 342_020_143 | 939_692_621
}

pub type Purpose = groove | left_edge | right_edge | stretch | rematch

pub data Drill { key purpose: Purpose, spot: Spot }

pub fn plan(kicks: [Kick]) -> List<Drill> {
  // Any diary gets the four set drills, and at most one more.
  claim 4 <= result.size <= 5 and suit_their_purposes(result, kicks)

  // Every spot can be stood on, and no two are as good as the same.
  claim every drill in result { drill.spot.is_inside_fence() }
  claim every later in 0..result.size {
    every earlier in 0..later { are_apart(result[earlier].spot, result[later].spot) }
  }

  all = candidates(kicks)
  var drills = List<Drill>()
  for at, candidate in all {
    invariant drills.size >= min(at, 4) and drills.size <= min(at, 5)
    invariant every i in 0..min(at, 4) { drills[i] == all[i] }
    invariant if drills.size == 5 { all[4..].has(drills[4]) }

    is_new =
      drills.all(it => it.purpose != candidate.purpose and are_apart(it.spot, candidate.spot))
    if is_new and candidate.spot.is_inside_fence() { drills.push(candidate) }
  }

  drills
}

// The groove is in front, and there's an edge on each side. The stretch is beyond the kicker's
// range, or else 60 m out, and a rematch is from where they've missed.
spec fn suit_their_purposes(drills: [Drill], kicks: [Kick]) -> Bool {
  every i, drill in drills {
    Int(drill.purpose) == min(i, 4) and match drill.purpose {
      :groove => drill.spot.across == 0
      :left_edge => drill.spot.across < 0
      :right_edge => drill.spot.across > 0
      :stretch => drill.spot.across == 0
        and (drill.spot.out > 10 * Range.learn(kicks).metres or drill.spot.out == 600)
      :rematch => any kick in kicks { kick.from == drill.spot and kick.outcome() != :goal }
    }
  }
}

pub fn are_apart(one: Spot, other: Spot) -> Bool {
  spec across = one.across - other.across
  spec out = one.out - other.out
  claim result == (across * across + out * out >= 30 * 30)
  claim if across.abs() >= 30 or out.abs() >= 30 { result }

  one.distance_to(other) >= least_apart
}

// In order of preference, with several to fall back on for the rematch.
fn candidates(kicks: [Kick]) -> List<Drill> {
  claim result.size >= 4 and suit_their_purposes(result, kicks)
  claim every later in 0..4 {
    result[later].spot.is_inside_fence()
      and every earlier in 0..later { are_apart(result[earlier].spot, result[later].spot) }
  }

  learned = Profile.learn(kicks)
  profile = if kicks.is_empty() { typical } else { learned }
  recent = kicks.last_items(kicks_considered)
  set_drills = [
    Drill {
      purpose: :groove,
      spot: Spot { across: 0, out: edge_distance(profile, :dependable, 0) },
    },
    Drill { purpose: :left_edge, spot: on_edge(profile, recent, -1) },
    Drill { purpose: :right_edge, spot: on_edge(profile, recent, 1) },
    Drill { purpose: :stretch, spot: Spot { across: 0, out: stretch_distance(profile) } },
  ]

  set_drills + easy_misses(recent, profile).map(spot => Drill { purpose: :rematch, spot })
}

// To the kicker's left or right.
type Side = Int where it.abs() == 1

fn on_edge(profile: Profile, recent: [Kick], side: Side) -> Spot {
  angle = least_practised(recent, side)
  on_angle(angle, side, edge_distance(profile, :even, side * angle.degrees))
}

fn on_angle(angle: Angle, side: Side, distance: Int) -> Spot {
  require nearest <= distance <= farthest_edge
  claim result.is_inside_fence() and side * result.across >= least_apart

  across = (distance * angle.sine + billion / 2) / billion
  Spot { across: side * across, out: (distance * angle.cosine + billion / 2) / billion }
}

fn edge_distance(profile: Profile, zone: Zone, degrees: Int) -> Int {
  reach(profile, zone, degrees).clamp(nearest, farthest_edge)
}

// The angle on one side of the ground that has had the fewest kicks near it.
fn least_practised(recent: [Kick], side: Side) -> Angle {
  Angle.all.min_by(
    angle => recent.count(kick => (kick.from.degrees() - side * angle.degrees).abs() <= 7)
  ) else panic("there are always angles")
}

// A known limit is edged past, and an unknown one is looked for in longer strides.
fn stretch_distance(profile: Profile) -> Int {
  metres = if profile.range.is_limit() {
    profile.range.metres + 3
  } else {
    max(profile.range.metres + 5, 25)
  }

  (metres * metre).clamp(nearest + least_apart, farthest)
}

// Where the kicker missed when they'd usually score, with the easiest first.
fn easy_misses(recent: [Kick], profile: Profile) -> List<Spot> {
  claim every spot in result {
    any kick in recent { kick.from == spot and kick.outcome() != :goal }
  }

  var spots = recent.filter(kick => kick.outcome() != :goal).map(kick => kick.from)
  spots.retain(spot => point_blank <= spot.distance() <= profile.range.metres * metre)
  spots.retain(spot => profile.chance_of_goal(spot) >= 0.5)
  spots.sort_with((one, other) => profile.chance_of_goal(one) > profile.chance_of_goal(other))
  spots
}
