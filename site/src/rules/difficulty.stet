// The four grades of shot, which go by how narrow the goals look from a spot.
import ./ground { Spot, in_metres }

pub table Difficulty | label: Str   | plays_like: Str {
  simple             | "Simple"     | "under 20 m"
  regulation         | "Regulation" | "20 to 29 m"
  testing            | "Testing"    | "30 to 44 m"
  tough              | "Tough"      | "45 m or more"
}

// The distance in front, in metres, from which the goals look as narrow as they do from here.
pub fn plays_like(from: Spot) -> Int {
  in_metres((from.across * from.across + from.out * from.out) / from.out)
}

pub fn Difficulty.of(from: Spot) -> Difficulty {
  // Each grade is a circle that touches the middle of the goal line, 19.5, 29.5 or 44.5 m across.
  spec square = from.across * from.across + from.out * from.out
  claim Int(result) == [195, 295, 445].count(diameter => square >= diameter * from.out)

  match plays_like(from) {
    0..=19 => :simple
    20..=29 => :regulation
    30..=44 => :testing
    else => :tough
  }
}
