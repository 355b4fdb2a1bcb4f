// The end of the ground, as a kicker who faces the goals sees it. Lengths are whole decimetres,
// measured from the middle of the goal line, so that nothing about a score depends on rounding.
import json { Json }

pub const metre = 10

// The four posts stand 6.4 m apart.
pub const goal_post = 32
pub const behind_post = 96

// The part of the ground that the diary covers.
pub const widest = 520
pub const deepest = 620

// To the right of the middle, or to the left if it's negative.
pub type Across = Int where -widest <= it <= widest

// In front of the goal line.
pub type Out = Int where 1 <= it <= deepest

pub data Spot { across: Across, out: Out }
pub Spot is Json

// The spot that's nearest to a point, which may be off the edge of the diary's ground.
pub fn Spot.nearest(across: Int, out: Int) -> Spot {
  Spot { across: across.clamp(-widest, widest), out: out.clamp(1, deepest) }
}

// How far it is to a point on the goal line, rounded down.
pub fn Spot.distance_to_line(self, across: Across) -> Int { length(@across - across, @out) }

pub fn Spot.distance_to(self, other: Spot) -> Int {
  length(@across - other.across, @out - other.out)
}

// How far it is to the middle of the goal.
pub fn Spot.distance(self) -> Int { @distance_to_line(0) }

// A length to the nearest metre.
pub fn in_metres(decimetres: Int) -> Int { (decimetres + metre / 2) / metre }

fn length(across: Int, out: Int) -> Int { (across * across + out * out).isqrt() }

expect Spot { across: -300, out: 400 }.distance() == 500
expect Spot { across: 62, out: 40 }.distance_to_line(goal_post) == 50
expect Spot { across: 10, out: 10 }.distance_to(Spot { across: 60, out: 130 }) == 130
expect Spot.nearest(-900, -5) == Spot { across: -widest, out: 1 }
