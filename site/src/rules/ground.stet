// The end of the ground, as a kicker who faces the goals sees it. Lengths are whole decimetres,
// measured from the middle of the goal line, so that nothing about a score depends on rounding.
import json { Json }

pub const metre = 10

// The four posts stand 6.4 m apart.
pub const goal_post = 32
pub const behind_post = 96

// The part of the ground that the diary covers.
pub const widest = 520
pub const deepest = 620

// The oval is 130 m by 160 m, and the goal line cuts a sliver off its end.
pub const half_width = 650
pub const half_length = 800
pub const centre_out = 791
pub const room_to_fence = 40

// To the right of the middle, or to the left if it's negative.
pub type Across = Int where -widest <= it <= widest

// In front of the goal line.
pub type Out = Int where 1 <= it <= deepest

pub data Spot { across: Across, out: Out }
pub Spot is Json

// The spot that's nearest to a point, which may be off the edge of the diary's ground.
pub fn Spot.nearest(across: Int, out: Int) -> Spot {
  Spot { across: across.clamp(-widest, widest), out: out.clamp(1, deepest) }
}

// The spot that's this far from the middle of the goal, and this many degrees right of straight
// out.
pub fn Spot.at(degrees: Int, distance: Int) -> Spot {
  angle = F64(degrees).to_radians()
  Spot.nearest(whole(F64(distance) * angle.sin()), whole(F64(distance) * angle.cos()))
}

// How many degrees right of straight out the spot is.
pub fn Spot.degrees(self) -> Int { whole(F64(@across).atan2(F64(@out)).to_degrees()) }

// How many radians right of the middle of the goal a point on the goal line looks from here.
pub fn Spot.angle_to(self, across: Int) -> F64 {
  F64(across - @across).atan2(F64(@out)) - F64(-@across).atan2(F64(@out))
}

// How many degrees wide the gap between the goal posts looks from here.
pub fn Spot.goal_face(self) -> F64 { (@angle_to(goal_post) - @angle_to(-goal_post)).to_degrees() }

// How far it is to a point on the goal line, rounded down.
pub fn Spot.distance_to_line(self, across: Across) -> Int { length(@across - across, @out) }

pub fn Spot.distance_to(self, other: Spot) -> Int {
  length(@across - other.across, @out - other.out)
}

// How far it is to the middle of the goal.
pub fn Spot.distance(self) -> Int {
  claim is_length_of(result, @across, @out)

  @distance_to_line(0)
}

// A shot may be taken from outside the boundary line, but not from among the cars.
pub fn Spot.is_inside_fence(self) -> Bool {
  // The fence is an oval of 138 m by 168 m, whose centre is 79.1 m out.
  spec along_ground = @out - 791
  claim result
    == (@across * @across * 840 * 840 + along_ground * along_ground * 690 * 690
      <= 690 * 690 * 840 * 840)

  // That leaves plenty of room in front of the goals.
  claim if @out >= 70 and @across.abs() <= min(2 * @out, 420) { result }

  (width, reach) = (half_width + room_to_fence, half_length + room_to_fence)
  (across, along) = (@across * reach, (@out - centre_out) * width)
  across * across + along * along <= (width * reach) * (width * reach)
}

// A length to the nearest metre.
pub fn in_metres(decimetres: Int) -> Int {
  claim if decimetres >= 0 { -5 <= decimetres - 10 * result < 5 }

  (decimetres + metre / 2) / metre
}

pub fn whole(number: F64) -> Int { number.round().to_int() else panic("not a finite number") }

// Pythagoras, rounded down.
pub spec fn is_length_of(side: Int, across: Int, out: Int) -> Bool {
  side >= 0 and side * side <= across * across + out * out < (side + 1) * (side + 1)
}

fn length(across: Int, out: Int) -> Int {
  claim is_length_of(result, across, out)

  (across * across + out * out).isqrt()
}

expect Spot { across: -300, out: 400 }.distance() == 500
expect Spot { across: 62, out: 40 }.distance_to_line(goal_post) == 50
expect Spot { across: 10, out: 10 }.distance_to(Spot { across: 60, out: 130 }) == 130
expect Spot.nearest(-900, -5) == Spot { across: -widest, out: 1 }
expect Spot.at(-30, 400) == Spot { across: -200, out: 346 }
expect Spot { across: -200, out: 200 }.degrees() == -45
expect Spot { across: 0, out: 32 }.goal_face().is_near(90.0, 1e-9)
expect Spot { across: 400, out: 120 }.is_inside_fence()
expect not Spot { across: -500, out: 120 }.is_inside_fence()

// The fence crosses the goal line 23.4 m from the middle.
expect Spot { across: -234, out: 1 }.is_inside_fence()
expect not Spot { across: 235, out: 1 }.is_inside_fence()
