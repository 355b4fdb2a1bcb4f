import random
import ./club { Club }
import ./helpers { entry, two_kickers }
import ./kind { Kind }
import ./session { sessions_of }

expect next_turn(two_kickers.entries) == 8

test "a new kick has the clock's time, or else the latest time that's been seen and a later turn" {
  seen = Stamp { logged_at: 500, turn: 20 }
  expect next_stamp(two_kickers.entries, seen, 501) == Stamp { logged_at: 501, turn: 8 }
  expect next_stamp(two_kickers.entries, seen, each(-1, 499, 500))
    == Stamp { logged_at: 500, turn: 21 }
}

type Few = Int where 0 <= it <= 1

test "the same kicks give the same sessions and last kick, in whatever order they're stored" (
  drawn: List<(Few, Few, Few, Kind)>,
  seed: u8,
) {
  entries = List.filled_by(drawn.size, i => {
    (day, logged_at, turn, kind) = drawn[i]
    Entry {
      ..entry("{i}", kicker_id: "t", day: "2027-02-0{day + 1}", turn: turn),
      logged_at,
    }.with_kind(kind)
  })

  var shuffled = copy entries, rng = random.new(seed)
  rng.shuffle(edit shuffled)
  expect sessions_of(Club { ..two_kickers, entries: shuffled }, "t")
    == sessions_of(Club { ..two_kickers, entries }, "t")
  expect last_logged(shuffled, "t") == last_logged(entries, "t")
}
