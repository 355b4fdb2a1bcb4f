import random
import ./club { Entry }
import ./ground { Spot }
import ./helpers { crossing, date, falling, spot }
import ./kick { Kick }

fn entry(day: Int, turn: Int, kick: Kick) -> Entry {
  on = date("2027-02-01").plus_days(day) else panic("not a date")
  Entry { id: "{turn}", kicker_id: "jo", day: on, turn, kick }
}

test "on any day, a ball that drops short of the far goal post changes no figure for aim" (
  seed: Int,
  from: Spot,
  landing: Spot,
) {
  if from.distance_to(landing) > max(from.distance_to_line(-32), from.distance_to_line(32)) {
    return
  }

  var rng = random.new(seed)
  var club = Club { kickers: [Kicker { id: "jo", name: "Jo" }], entries: [] }
  for turn in 0..rng.below(80) {
    club.entries.push(entry(rng.below(24), turn, crossing(spot(0, 30), 4.0 * rng.normal())))
  }

  before = Standing.of(club, club.kickers[0])
  club.entries.push(entry(rng.below(28), rng.below(80), falling(from, landing)))
  after = Standing.of(club, club.kickers[0])
  expect after.accuracy == before.accuracy and after.profile.aim == before.profile.aim
}
