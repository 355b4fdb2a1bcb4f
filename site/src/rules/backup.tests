import json
import ./club { Kicker }
import ./helpers { entry, two_kickers }

test "a backup adds only what's missing" {
  late = entry("d", kicker_id: "z", day: "2027-02-16", turn: 1)
  zoe = Kicker { id: "z", name: "Zoe" }
  backup = Club {
    kickers: [Kicker { id: "t", name: "Old name" }, zoe],
    entries: [two_kickers.entries[0], late],
  }

  expect missing_from(two_kickers, backup) == Club { kickers: [zoe], entries: [late] }
  expect missing_from(two_kickers, two_kickers) == Club { kickers: [], entries: [] }
}

test "a club is unsound with a repeated id or a kick that's nobody's" {
  expect is_sound(two_kickers)
  expect not is_sound(Club { ..two_kickers, kickers: two_kickers.kickers + two_kickers.kickers })
  expect not is_sound(Club { ..two_kickers, entries: two_kickers.entries + two_kickers.entries })
  expect not is_sound(Club { ..two_kickers, kickers: [two_kickers.kickers[0]] })
}

test "any club's backup reads back just as it was written" (any_club: Club) {
  backup = for_backup(any_club)
  expect json.try_decode<Club>(json.encode(backup)) == backup
}
