// The part of the ground from which a kicker can be relied on.
import math { pi }
import ./ground { Spot, metre, whole }
import ./profile { Profile }

// From the outside in, which is the order to paint them.
pub table Zone | label: Str   | odds: Str | chance: F64 {
  even         | "Even money" | "1 in 2"  | 0.5
  dependable   | "Dependable" | "2 in 3"  | 2.0 / 3.0
  certain      | "Bank on it" | "9 in 10" | 0.9
}

const degrees_apart = 3
const widest_degrees = 87

// How far out a zone stretches on one bearing. Chances only fall as a kicker backs away along a
// line, so the edge can be found by halving.
pub fn reach(profile: Profile, zone: Zone, degrees: Int) -> Int {
  require profile.range.metres >= 0

  // A straight kicker's territory still stops where their leg does.
  claim 0 <= result <= profile.range.metres * metre

  // Its edge has the odds that it's named for, and 10 cm farther back hasn't.
  claim result == 0 or profile.chance_of_goal(Spot.at(degrees, result)) >= zone.chance
  claim result == profile.range.metres * metre
    or not (profile.chance_of_goal(Spot.at(degrees, result + 1)) >= zone.chance)

  var inside = 0, outside = profile.range.metres * metre + 1
  while outside - inside > 1 {
    middle = (inside + outside) / 2
    if profile.chance_of_goal(Spot.at(degrees, middle)) >= zone.chance {
      inside = middle
    } else {
      outside = middle
    }
  }

  inside
}

// The zone's edge, from the left of the goals round to the right.
pub fn outline(profile: Profile, zone: Zone) -> List<Spot> {
  bearings().map(degrees => Spot.at(degrees, reach(profile, zone, degrees)))
}

// The sum of a thin wedge on each bearing, to the nearest 10 m², since it's no surer than that.
pub fn area(profile: Profile, zone: Zone) -> Int {
  squares = bearings().sum(degrees => reach(profile, zone, degrees).pow(2))
  square_metres = pi * F64(squares * degrees_apart) / 360.0 / F64(metre * metre)
  10 * whole(square_metres / 10.0)
}

fn bearings() -> List<Int> {
  List.filled_by(2 * widest_degrees / degrees_apart + 1, i => i * degrees_apart - widest_degrees)
}
