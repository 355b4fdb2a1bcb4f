import test_tabs { BrowserTab, css, open_tab }
import ../rules/helpers { crossing, falling, shot, shots, spot, taken_as, two_footed, weak_left }
import ../steps { enter_kicker, open_diary, outcomes, remove, rename, scoreboard }

with test_tabs

test "a kicker's row has their figures, and one with no kicks has none" {
  // The marks are 90 and 50. The misses add up to 280 over 12 + 4 kicks: a drift of 1.7 m.
  from = spot(0, 30)
  kicks = List.filled(8, crossing(from, 1.0)) + List.filled(4, crossing(from, 5.0))
  tab = open_diary("/club", [("2027-02-01", kicks + [falling(spot(0, 45), spot(0, 10))])])
  enter_kicker(tab, "Al")
  cells = tab.texts(css("tbody tr td:not(:last-child)"))

  // Counting the 10 cm squares that have a two in three chance gives 725.05 m².
  expect cells[..5] == ["Jo", "Not recorded", "77", "Can't tell yet", "730 m²"]
  expect tab.texts(css(".gallery a")) == ["Al 0 m²", "Jo 730 m²"]
  expect cells[5..10] == ["35 m", "±2.4 m", "1.7 m right", "13", "8.4 (52)"]
  expect cells[10..]
    == ["Al", "Not recorded", "–", "Can't tell yet", "–", "–", "–", "–", "0", "0.0 (0)"]
}

test "accuracy and form forget all but the last eight sessions" {
  sessions =
    List.filled_by(10, i => ("2027-02-{10 + i}", shots(5, 30, [if i < 2 { 9.0 } else { 2.0 }])))
  expect open_diary("/club", sessions).texts(css("tbody td"))[..4]
    == ["Jo", "Not recorded", "80", "Steady"]
}

test "a session with only a short kick doesn't change accuracy" {
  // The oldest of the eight sessions has marks of 20, and the rest have 100.
  sessions =
    List.filled_by(8, i => ("2027-02-{10 + i}", shots(2, 30, [if i == 0 { 8.0 } else { 0.0 }])))

  tab = open_diary("/club", sessions + [("2027-03-01", [falling(spot(0, 45), spot(0, 8))])])
  expect tab.texts(css("tbody td"))[..3] == ["Jo", "Not recorded", "90"]
}

test "a snap across the face is a sideways miss, once it outflies the far goal post" {
  from = spot(12, 9)
  (snaps, landing, outcome, accuracy) = each(
    (6, spot(-9, 3), "Wide", "63"),
    (1, spot(-4, 2), "Short", "100"),
    (1, spot(-5, 2), "Wide", "93"),
  )

  kicks = List.filled(10, crossing(from, 0.0)) + List.filled(snaps, falling(from, landing))
  tab = open_diary("/", [("2027-03-01", kicks)])
  expect outcomes(tab) == List<Text>.filled(snaps, outcome) + List<Text>.filled(10, "Goal")
  tab.click("Club")
  cells = tab.texts(css("tbody td"))
  expect [cells[2], cells[5], cells[9]] == [accuracy, "15+ m", "10.0 (60)"]
  if snaps == 6 { expect cells[6..8] == ["±5.2 m", "3.4 m left"] }
}

fn square_metres(cell: Str) -> Int {
  cell.replace(",", "").replace(" m²", "").to_int() else panic("not an area")
}

test "walking in can raise accuracy and territory, and the ladder owns up to it" {
  (long, close) = (shot(44, 4.4), shot(30, 1.0))
  var tab = open_diary("/club", [("2027-02-01", List.filled(30, long) + List.filled(10, close))])
  before = tab.texts(css("tbody td"))
  tab = open_diary("/club", [("2027-02-01", List.filled(10, long) + List.filled(30, close))])
  after = tab.texts(css("tbody td"))
  expect before[2] == "75" and after[2] == "85"
  expect square_metres(after[4]) > square_metres(before[4])
  expect tab.texts(css("hgroup p"))
    == ["Everyone's territory, and a ladder whose form is judged like for like."]
  expect tab.has_text(css("main"), "Walking in can raise accuracy, and so a place on the ladder.")
}

test "removing one kicker leaves another's kicks" {
  tab = open_diary("/club", [("2027-02-01", [shot(30)])])
  enter_kicker(tab, "Al")
  remove(tab, "Al")
  expect tab.texts(css("tbody a")) == ["Jo"] and tab.has_text(css("tbody"), "1.0 (6)")
}

test "nine perfect kicks aren't enough to be ranked" {
  tab = open_diary("/club", [("2027-02-01", shots(9, 30))])
  expect tab.texts(css("tbody td"))[..3] == ["Jo", "Not recorded", "–"]
}

test "ten kicks are enough to be ranked" {
  tab = open_diary("/club", [("2027-02-01", shots(10, 30))])
  expect tab.texts(css("tbody td"))[..3] == ["Jo", "Not recorded", "100"]
}

test "the ladder is led by the straightest, and a name opens their territory" {
  tab = open_tab("/club")
  expect tab.texts(css("tbody a"))[0] == "Priya Nair"
  tab.click(css("tbody a", text: "Col Bourke"))
  expect tab.name_of(css("#ground")) == "Col Bourke's territory"
}

test "a kicker is renamed, and is removed with their kicks only after a yes" {
  tab = open_diary("/club", [("2027-02-01", [shot(30)])])
  enter_kicker(tab, "Al")
  rename(tab, "Jo", "Joey")
  for answer in ["Cancel", "Remove kicker"] {
    expect tab.texts(css("tbody a")) == ["Al", "Joey"]
    expect tab.stored_file("kicks/2027-02-01-0") is not none
    tab.click("Change Joey")
    tab.click("Remove")
    expect tab.is_visible("Their diary of 1 kick goes too, and can't be put back.")
    tab.click(answer)
  }

  expect tab.texts(css("tbody a")) == ["Al"] and tab.stored_file("kicks/2027-02-01-0") is none
}

fn jos_row(tab: BrowserTab) -> Text { tab.texts(css("tbody td:not(:last-child)")).join(" | ") }

test "two feet that drift opposite ways aren't lumped, and a correction can change the main kind" {
  tab = open_diary("/club", [("2027-03-01", two_footed)])
  expect jos_row(tab)
    == "Jo | Left-foot set shot | 70 | Can't tell yet | 640 m² | 30+ m | ±1.7 m | 2.5 m right | 40 | 20.20 (140)"

  tab.click("Log")
  tab.type("Kind of kick 40", "Right-foot set shot")
  expect tab.texts(css(".kicks li"))[0]
    == "Behind from 30 m, in front 4.0 m right Right-foot set shot −3.2"
  expect scoreboard(tab) == ["20", "20", "140"]
  tab.click("Club")
  expect jos_row(tab)
    == "Jo | Right-foot set shot | 70 | Can't tell yet | 670 m² | 30+ m | ±2.1 m | 2.2 m left | 40 | 20.20 (140)"
}

test "short kicks with a weak foot don't cut the main kind's range" {
  tab = open_diary("/club", [("2027-03-01", weak_left)])
  expect jos_row(tab)
    == "Jo | Right-foot set shot | 100 | Can't tell yet | 1,920 m² | 45+ m | ±1.8 m | None | 22 | 10.0 (60)"
  expect tab.texts(css(".gallery a")) == ["Jo 1,920 m²"]
}

test "sessions of another kind don't push the main kind's sessions out of its accuracy" {
  snaps = List.filled_by(8, i => ("2027-02-{11 + i}", taken_as(:left_snap, shots(1, 30))))
  tab = open_diary(
    "/club",
    [("2027-02-01", taken_as(:right_set_shot, shots(10, 30, [-2.0, 2.0])))] + snaps,
  )
  expect tab.texts(css("tbody td"))[1..3] == ["Right-foot set shot", "80"]
}
