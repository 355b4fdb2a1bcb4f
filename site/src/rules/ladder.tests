import random { Rng }
import ./club { Entry }
import ./ground { Spot }
import ./helpers { entry, falling, jo, shot }
import ./kick { Kick }
import ./simulate { Boot }

// One of the first so many days of February.
fn any_day(days: Int, edit rng: Rng) -> Text { "2027-02-{(rng.below(days) + 1).zero_pad(2)}" }

test "on any day, a ball that drops short of the far goal post changes no figure for aim" (
  seed: Int,
  from: Spot,
  landing: Spot,
  kind: Kind,
) {
  if from.distance_to(landing) > max(from.distance_to_line(-32), from.distance_to_line(32)) {
    return
  }

  var rng = random.new(seed)
  var club = Club { kickers: [jo], entries: [] }
  for turn in 0..rng.below(80) {
    kick = Kick { ..shot(30, 4.0 * rng.normal()), kind: Kind.all[rng.below(2)] }
    club.entries.push(entry("{turn}", kick, day: any_day(24, edit rng), turn: turn))
  }

  before = Standing.of(club, club.kickers[0])
  (short, day, turn) =
    (Kick { ..falling(from, landing), kind }, any_day(28, edit rng), rng.below(80))
  club.entries.push(entry("{turn}", short, day: day, turn: turn))
  after = Standing.of(club, club.kickers[0])
  expect after.accuracy == before.accuracy and after.main.profile.aim == before.main.profile.aim
}

test "the ladder's figures are those of a diary that has only the main kind, whatever it's called" (
  seed: Int,
) {
  var rng = random.new(seed)
  var mixed = Club { kickers: [jo], entries: [] }
  for turn in 0..rng.below(200) {
    kind = Kind.all[rng.below(3)]
    boot = Boot { drift: F64(Int(kind)), spread: 3.0, carry: 45.0 - 10.0 * F64(Int(kind)) }
    kick = boot.kick(Spot.at(rng.between(-40, 40), rng.between(50, 500)), edit rng)
    mixed.entries.push(
      entry("{turn}", Kick { ..kick, kind }, day: any_day(24, edit rng), turn: turn)
    )
  }

  whole = Standing.of(mixed, mixed.kickers[0])
  renamed = Kind.all[rng.below(Kind.all.size)]
  entries = mixed.entries
    .filter(it => it.kick.kind == whole.main.kind)
    .map(it => Entry { ..it, kick: Kick { ..it.kick, kind: renamed } })
  alone = Standing.of(Club { ..mixed, entries }, mixed.kickers[0])
  expect (whole.accuracy, whole.main.profile, whole.main.territory)
    == (alone.accuracy, alone.main.profile, alone.main.territory)
  expect whole.kicks == mixed.entries.size
}
