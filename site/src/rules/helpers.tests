// Short ways for tests to write kicks, in metres.
import time { Date }
import ./ground { Spot, metre }
import ./kick { Kick }
import ./kind { Kind }

pub fn spot(across: Int, out: Int) -> Spot { Spot { across: across * metre, out: out * metre } }

pub fn crossing(from: Spot, metres_right: F64) -> Kick {
  Kick { from, ending: :crossed((metres_right * 10.0).round().to_int_clamped()) }
}

pub fn falling(from: Spot, landing: Spot) -> Kick { Kick { from, ending: :fell(landing) } }

pub fn date(text: Str) -> Date { Date.parse(text) else panic("not a date") }

// Kicks from 30 m in front that make a drift of 1.8 m left and a spread of 1.4 m. The sums are in
// aim.tests.
pub const hooked =
  List.filled_by(36, i => crossing(spot(0, 30), if i % 2 == 0 { -1.0 } else { -3.0 }))

// Kicks from in front, which cross this far to the left and right of the middle in turn.
pub fn shots(count: Size, metres_out: Int, metres_off: F64) -> List<Kick> {
  List.filled_by(
    count,
    i => crossing(spot(0, metres_out), if i % 2 == 0 { -metres_off } else { metres_off }),
  )
}

pub fn taken_as(kind: Kind, kicks: [Kick]) -> List<Kick> {
  kicks.map(kick => Kick { ..kick, kind })
}

// Twenty right-foot set shots from 30 m that drift left, and then twenty left-foot ones that drift
// right.
pub const two_footed = leaning(:right_set_shot, -1.0) + leaning(:left_set_shot, 1.0)

fn leaning(kind: Kind, side: F64) -> List<Kick> {
  taken_as(
    kind,
    List.filled_by(20, i => crossing(spot(0, 30), side * if i % 2 == 0 { 2.0 } else { 4.0 })),
  )
}

// Ten right-foot goals from 45 m, and then twelve left-foot kicks from 30 m that land 8 m out.
pub const weak_left = taken_as(:right_set_shot, shots(10, 45, 0.0))
  + taken_as(:left_set_shot, List.filled(12, falling(spot(0, 30), spot(0, 8))))
