import test_tabs { css, open_tab }
import ../rules/helpers { crossing, falling, spot }
import ../steps { enter_kicker, open_diary }

with test_tabs

test "a kicker's row has their figures, and one with no kicks has none" {
  // The marks are 90 and 50. The misses add up to 280 over 12 + 4 kicks: a drift of 1.7 m.
  from = spot(0, 30)
  kicks = List.filled(8, crossing(from, 1.0)) + List.filled(4, crossing(from, 5.0))
  tab = open_diary("/club", [("2027-02-01", kicks + [falling(spot(0, 45), spot(0, 10))])])
  enter_kicker(tab, "Al")
  cells = tab.texts(css("tbody tr td:not(:last-child)"))

  // Counting the 10 cm squares that have a two in three chance gives 725.05 m².
  expect cells[..4] == ["Jo", "77", "Can't tell yet", "730 m²"]
  expect tab.texts(css(".gallery a")) == ["Al 0 m²", "Jo 730 m²"]
  expect cells[4..9] == ["35 m", "±2.4 m", "1.7 m right", "13", "8.4 (52)"]
  expect cells[9..] == ["Al", "–", "Can't tell yet", "–", "–", "–", "–", "0", "0.0 (0)"]
}

test "accuracy and form forget all but the last eight sessions" {
  sessions = List.filled_by(
    10,
    i => ("2027-02-{10 + i}", List.filled(5, crossing(spot(0, 30), if i < 2 { 9.0 } else { 2.0 }))),
  )
  expect open_diary("/club", sessions).texts(css("tbody td"))[..3] == ["Jo", "80", "Steady"]
}

test "a night with only a short kick doesn't change accuracy" {
  // The oldest of the eight sessions has marks of 20, and the rest have 100.
  sessions = List.filled_by(
    8,
    i => (
      "2027-02-{10 + i}",
      List.filled(2, crossing(spot(0, 30), if i == 0 { 8.0 } else { 0.0 })),
    ),
  )

  tab = open_diary("/club", sessions + [("2027-03-01", [falling(spot(0, 45), spot(0, 8))])])
  expect tab.texts(css("tbody td"))[..2] == ["Jo", "90"]
}

test "a snap across the face is a sideways miss, once it outflies the far goal post" {
  from = spot(12, 9)
  (snaps, landing, outcome, accuracy) = each(
    (6, spot(-9, 3), "Wide", "63"),
    (1, spot(-4, 2), "Short", "100"),
    (1, spot(-5, 2), "Wide", "93"),
  )

  kicks = List.filled(10, crossing(from, 0.0)) + List.filled(snaps, falling(from, landing))
  tab = open_diary("/", [("2027-03-01", kicks)])
  expect tab.texts(css(".kicks strong"))
    == List<Text>.filled(snaps, outcome) + List<Text>.filled(10, "Goal")
  tab.click("Club")
  cells = tab.texts(css("tbody td"))
  expect [cells[1], cells[4], cells[8]] == [accuracy, "15+ m", "10.0 (60)"]
  if snaps == 6 { expect cells[5..7] == ["±5.2 m", "3.4 m left"] }
}

fn square_metres(cell: Str) -> Int {
  cell.replace(",", "").replace(" m²", "").to_int() else panic("not an area")
}

test "walking in can raise accuracy and territory, and the ladder owns up to it" {
  (long, close) = (crossing(spot(0, 44), 4.4), crossing(spot(0, 30), 1.0))
  var tab = open_diary("/club", [("2027-02-01", List.filled(30, long) + List.filled(10, close))])
  before = tab.texts(css("tbody td"))
  tab = open_diary("/club", [("2027-02-01", List.filled(10, long) + List.filled(30, close))])
  after = tab.texts(css("tbody td"))
  expect before[1] == "75" and after[1] == "85"
  expect square_metres(after[3]) > square_metres(before[3])
  expect tab.texts(css("hgroup p"))
    == ["Everyone's territory, and a ladder whose form is judged like for like."]
  expect tab.has_text(css("main"), "Walking in can raise accuracy, and so a place on the ladder.")
}

test "removing one kicker leaves another's kicks" {
  tab = open_diary("/club", [("2027-02-01", [crossing(spot(0, 30), 0.0)])])
  enter_kicker(tab, "Al")
  for step in ["Change Al", "Remove", "Remove kicker"] { tab.click(step) }
  expect tab.texts(css("tbody a")) == ["Jo"] and tab.has_text(css("tbody"), "1.0 (6)")
}

test "nine perfect kicks aren't enough to be ranked" {
  tab = open_diary("/club", [("2027-02-01", List.filled(9, crossing(spot(0, 30), 0.0)))])
  expect tab.texts(css("tbody td"))[..2] == ["Jo", "–"]
}

test "ten kicks are enough to be ranked" {
  tab = open_diary("/club", [("2027-02-01", List.filled(10, crossing(spot(0, 30), 0.0)))])
  expect tab.texts(css("tbody td"))[..2] == ["Jo", "100"]
}

test "the ladder is led by the straightest, and a name opens their territory" {
  tab = open_tab("/club")
  expect tab.texts(css("tbody a"))[0] == "Priya Nair"
  tab.click(css("tbody a", text: "Col Bourke"))
  expect tab.name_of(css("#ground")) == "Col Bourke's territory"
}

test "a kicker is renamed, and is removed with their kicks only after a yes" {
  tab = open_diary("/club", [("2027-02-01", [crossing(spot(0, 30), 0.0)])])
  enter_kicker(tab, "Al")
  tab.click("Change Jo")
  tab.click("Rename")
  tab.type("Name", "Joey")
  tab.click("Save")
  for answer in ["Cancel", "Remove kicker"] {
    expect tab.texts(css("tbody a")) == ["Al", "Joey"]
    expect tab.stored_file("kicks/2027-02-01-0") is not none
    tab.click("Change Joey")
    tab.click("Remove")
    expect tab.is_visible("Their diary of 1 kick goes too, and can't be put back.")
    tab.click(answer)
  }

  expect tab.texts(css("tbody a")) == ["Al"] and tab.stored_file("kicks/2027-02-01-0") is none
}
