import json
import ./helpers { entry, two_kickers }

test "a name is trimmed, and has to be the only one of its kind" {
  expect two_kickers.check_name("  Zoë ", "new") == "Zoë"
  expect two_kickers.check_name("TASH", "t") == "TASH"
  expect two_kickers.check_name("tash", "new") fails NameProblem.taken
  expect two_kickers.check_name("\u{a0} ", "new") fails NameProblem.blank
  expect two_kickers.check_name("é".repeat(30), "new") == "é".repeat(30)
  expect two_kickers.check_name("e".repeat(31), "new") fails NameProblem.too_long
}

test "a backup adds only what's missing" {
  late = entry("d", kicker_id: "z", day: "2027-02-16", turn: 1)
  zoe = Kicker { id: "z", name: "Zoe" }
  backup = Club {
    kickers: [Kicker { id: "t", name: "Old name" }, zoe],
    entries: [two_kickers.entries[0], late],
  }

  expect two_kickers.missing_from(backup) == Club { kickers: [zoe], entries: [late] }
  expect two_kickers.missing_from(two_kickers) == Club { kickers: [], entries: [] }
}

test "a club is unsound with a repeated id or a kick that's nobody's" {
  expect two_kickers.is_sound()
  expect not Club { ..two_kickers, kickers: two_kickers.kickers + two_kickers.kickers }.is_sound()
  expect not Club { ..two_kickers, entries: two_kickers.entries + two_kickers.entries }.is_sound()
  expect not Club { ..two_kickers, kickers: [two_kickers.kickers[0]] }.is_sound()
}

test "any club's backup reads back just as it was written" (any_club: Club) {
  backup = any_club.for_backup()
  expect json.try_decode<Club>(json.encode(backup)) == backup
}

expect two_kickers.free_name(Kicker { id: "z", name: "tash" }) == "tash (2)"
expect two_kickers.free_name(Kicker { id: "z", name: "Zoe" }) == "Zoe"
