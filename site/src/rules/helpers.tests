// Short ways for tests to write kicks, in metres.
import time { Date }
import ./ground { Spot, metre }
import ./kick { Kick }
import ./kind { Kind }

pub fn spot(across: Int, out: Int) -> Spot { Spot { across: across * metre, out: out * metre } }

pub fn crossing(from: Spot, metres_right: F64) -> Kick {
  Kick { from, ending: :crossed((metres_right * 10.0).round().to_int_clamped()) }
}

pub fn falling(from: Spot, landing: Spot) -> Kick { Kick { from, ending: :fell(landing) } }

pub fn date(text: Str) -> Date { Date.parse(text) else panic("not a date") }

// Kicks from 30 m in front that make a drift of 1.8 m left and a spread of 1.4 m. The sums are in
// aim.tests.
pub const hooked =
  List.filled_by(36, i => crossing(spot(0, 30), if i % 2 == 0 { -1.0 } else { -3.0 }))

// Kicks from in front, which cross this far to the left and right of the middle in turn.
pub fn shots(count: Size, metres_out: Int, metres_off: F64) -> List<Kick> {
  List.filled_by(
    count,
    i => crossing(spot(0, metres_out), if i % 2 == 0 { -metres_off } else { metres_off }),
  )
}

pub fn taken_as(kind: Kind, kicks: [Kick]) -> List<Kick> {
  kicks.map(kick => Kick { ..kick, kind })
}
