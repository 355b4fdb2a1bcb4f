import json
import random
import ./helpers { date, entry }

const club = Club {
  kickers: [Kicker { id: "t", name: "Tash" }, Kicker { id: "m", name: "Mick" }],
  entries: [
    entry("c", kicker_id: "t", day: "2027-02-09", turn: 3),
    entry("x", kicker_id: "m", day: "2027-02-09", turn: 2),
    entry("a", kicker_id: "t", day: "2027-02-02", turn: 7),
    entry("b", kicker_id: "t", day: "2027-02-09", turn: 1),
  ],
}

test "a kicker's sessions are in date order, even if one was logged late" {
  sessions = club.sessions_of("t")
  expect sessions.map(session => "{session.day}") == ["2027-02-02", "2027-02-09"]
  expect sessions.map(session => session.entries.map(it => it.id).join("")) == ["a", "bc"]
  expect club.sessions_of("nobody").is_empty()
  expect club.next_turn() == 8
}

test "a new kick has the clock's time, or else the latest time that's been seen and a later turn" {
  seen = Stamp { logged_at: 500, turn: 20 }
  expect club.next_stamp(seen, 501) == Stamp { logged_at: 501, turn: 8 }
  expect club.next_stamp(seen, each(-1, 499, 500)) == Stamp { logged_at: 500, turn: 21 }
}

type Few = Int where 0 <= it <= 1

test "the same kicks give the same sessions and last kind, in whatever order they're stored" (
  drawn: List<(Few, Few, Few, Kind)>,
  seed: u8,
) {
  entries = List.filled_by(drawn.size, i => {
    (day, logged_at, turn, kind) = drawn[i]
    Entry {
      ..entry("{i}", kicker_id: "t", day: "2027-02-0{day + 1}", turn: turn),
      logged_at,
    }.with_kind(kind)
  })

  var shuffled = Club { ..club, entries }, rng = random.new(seed)
  rng.shuffle(edit shuffled.entries)
  expect shuffled.sessions_of("t") == Club { ..club, entries }.sessions_of("t")
  expect shuffled.last_logged_kind("t") == Club { ..club, entries }.last_logged_kind("t")
}

test "halves share out every session" {
  sessions = List.filled(each(0..6), Session { day: date("2027-02-02"), entries: [] })
  (before, after) = halves(sessions)
  expect before.size + after.size == sessions.size and before.size - after.size is 0 | 1
}

test "a name is trimmed, and has to be the only one of its kind" {
  expect club.check_name("  Zoë ", "new") == "Zoë"
  expect club.check_name("TASH", "t") == "TASH"
  expect club.check_name("tash", "new") fails NameProblem.taken
  expect club.check_name("\u{a0} ", "new") fails NameProblem.blank
  expect club.check_name("é".repeat(30), "new") == "é".repeat(30)
  expect club.check_name("e".repeat(31), "new") fails NameProblem.too_long
}

test "a backup adds only what's missing" {
  late = entry("d", kicker_id: "z", day: "2027-02-16", turn: 1)
  zoe = Kicker { id: "z", name: "Zoe" }
  backup = Club {
    kickers: [Kicker { id: "t", name: "Old name" }, zoe],
    entries: [club.entries[0], late],
  }

  expect club.missing_from(backup) == Club { kickers: [zoe], entries: [late] }
  expect club.missing_from(club) == Club { kickers: [], entries: [] }
}

test "a club is unsound with a repeated id or a kick that's nobody's" {
  expect club.is_sound()
  expect not Club { ..club, kickers: club.kickers + club.kickers }.is_sound()
  expect not Club { ..club, entries: club.entries + club.entries }.is_sound()
  expect not Club { ..club, kickers: [club.kickers[0]] }.is_sound()
}

test "any club's backup reads back just as it was written" (any_club: Club) {
  backup = any_club.for_backup()
  expect json.try_decode<Club>(json.encode(backup)) == backup
}

expect club.free_name(Kicker { id: "z", name: "tash" }) == "tash (2)"
expect club.free_name(Kicker { id: "z", name: "Zoe" }) == "Zoe"
