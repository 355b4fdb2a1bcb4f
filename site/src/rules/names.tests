import ./helpers { two_kickers }

test "a name is trimmed, and has to be the only one of its kind" {
  expect check_name(two_kickers.kickers, "  Zoë ", "new") == "Zoë"
  expect check_name(two_kickers.kickers, "TASH", "t") == "TASH"
  expect check_name(two_kickers.kickers, "tash", "new") fails NameProblem.taken
  expect check_name(two_kickers.kickers, "\u{a0} ", "new") fails NameProblem.blank
  expect check_name(two_kickers.kickers, "é".repeat(30), "new") == "é".repeat(30)
  expect check_name(two_kickers.kickers, "e".repeat(31), "new") fails NameProblem.too_long
}

expect free_name(two_kickers.kickers, Kicker { id: "z", name: "tash" }) == "tash (2)"
expect free_name(two_kickers.kickers, Kicker { id: "z", name: "Zoe" }) == "Zoe"
