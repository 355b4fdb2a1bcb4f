// Short ways for tests to write kicks. Every length is in metres.
import time { Date }
import ./club { Club, Entry, Kicker }
import ./ground { Spot, metre }
import ./kick { Kick }
import ./kind { Kind }

pub fn spot(across: Int, out: Int) -> Spot { Spot { across: across * metre, out: out * metre } }

pub fn crossing(from: Spot, metres_right: F64) -> Kick {
  Kick { from, ending: :crossed((metres_right * 10.0).round().to_int_clamped()) }
}

pub fn falling(from: Spot, landing: Spot) -> Kick { Kick { from, ending: :fell(landing) } }

// A kick from in front, which crosses the line this far right of the middle.
pub fn shot(out: Int, right: F64 = 0.0) -> Kick { crossing(spot(0, out), right) }

// Kicks from in front, which cross the line at these places by turns.
pub fn shots(count: Size, out: Int, rights: [F64] = [0.0]) -> List<Kick> {
  List.filled_by(count, i => shot(out, rights[i % rights.size]))
}

pub fn taken_as(kind: Kind, kicks: [Kick]) -> List<Kick> {
  kicks.map(kick => Kick { ..kick, kind })
}

pub fn date(text: Str) -> Date { Date.parse(text) else panic("not a date") }

pub const al = Kicker { id: "al", name: "Al" }
pub const jo = Kicker { id: "jo", name: "Jo" }

// A kick as the diary has it. The usual day is the one on which a page's tests start.
pub fn entry(
  id: Str,
  kick: Kick = shot(30),
  kicker_id: Str = "jo",
  day: Str = "2027-03-01",
  turn: Int = 0,
) -> Entry {
  Entry { id, kicker_id, day: date(day), turn, kick }
}

// Kicks from 30 m in front that make a drift of 1.8 m left and a spread of 1.4 m. The sums are in
// aim.tests.
pub const hooked = shots(36, 30, [-1.0, -3.0])

// Twenty right-foot set shots from 30 m that drift left, and then twenty left-foot ones that drift
// right.
pub const two_footed = taken_as(:right_set_shot, shots(20, 30, [-2.0, -4.0]))
  + taken_as(:left_set_shot, shots(20, 30, [2.0, 4.0]))

// Ten right-foot goals from 45 m, and then twelve left-foot kicks from 30 m that land 8 m out.
pub const weak_left = taken_as(:right_set_shot, shots(10, 45))
  + taken_as(:left_set_shot, List.filled(12, falling(spot(0, 30), spot(0, 8))))

// Two kickers whose kicks are stored out of order.
pub const two_kickers = Club {
  kickers: [Kicker { id: "t", name: "Tash" }, Kicker { id: "m", name: "Mick" }],
  entries: [
    entry("c", kicker_id: "t", day: "2027-02-09", turn: 3),
    entry("x", kicker_id: "m", day: "2027-02-09", turn: 2),
    entry("a", kicker_id: "t", day: "2027-02-02", turn: 7),
    entry("b", kicker_id: "t", day: "2027-02-09", turn: 1),
  ],
}
