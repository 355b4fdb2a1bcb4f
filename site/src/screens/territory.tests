import test_tabs { BrowserTab, css }
import ../rules/helpers { crossing, falling, hooked, spot }
import ../steps { open_diary }

with test_tabs

// The corner of an outline that's straight in front of goal.
fn front_of(tab: BrowserTab, shape: Str) -> Text {
  corners = (tab.attribute(css("#ground {shape}"), "points") else "").split(' ').list()
  corners[corners.size / 2]
}

test "the figures and the drawings are those of the kicker's diary" {
  tab = open_diary("/territory", [("2027-02-22", hooked)])
  expect tab.texts(css(".value"))[1..] == ["30+ m", "±1.4 m", "1.8 m left"]
  expect tab.is_visible("A real lean. From 30 m, aim 1.8 m right of the middle.")
  expect tab.is_visible("Kicks two goals in three from up to 30 m in front.")

  // Nine in ten needs 1.28 spreads of room inside the left post: 30 × 3.1 / (1.8 + 1.79) is 25.9 m.
  // The odd kick that drops short takes another 30 cm off that.
  expect front_of(tab, "[data-zone=certain]") == "0,256"
  expect front_of(tab, "[data-zone=dependable]") == "0,300"
  expect (tab.attribute(css(".scatter"), "points") else "").contains(" -18,10.0 ")
  expect tab.count(css("#replays .mark")) == 36 and tab.count(css(".earlier")) == 0
  expect tab.attribute(css("#replays :nth-child(2 of .mark)"), "transform")
    == "translate(-30 35) scale(0.3)"
}

test "a crooked short kick sets the range, and leaves the spread and drift alone" {
  shank = falling(spot(-9, 44), spot(12, 16))
  tab = open_diary("/territory", [("2027-02-22", hooked), ("2027-03-01", [shank])])
  expect tab.texts(css(".value"))[1..] == ["35 m", "±1.4 m", "1.8 m left"]
  expect tab.count(css("#replays .mark")) == 36 and tab.count(css("#ground .mark")) == 37
  expect tab.attribute(css("#ground [data-outcome=short]"), "transform")
    == "translate(-90 440) scale(0.8)"
  expect tab.is_visible("Dependable 1 session ago") and front_of(tab, ".earlier") == "0,300"
  expect front_of(tab, "[data-zone=dependable]") != "0,300"
}

test "a new kicker is told that there's little to go on" {
  var tab = open_diary("/territory", [])
  expect tab.is_visible("Jo hasn't logged a kick yet.")
  tab = open_diary("/territory", [("2027-02-22", [crossing(spot(0, 20), 1.0)])])
  expect tab.has_text(css(".alert"), "Still learning. After only 1 full kick,")

  // Counting the 10 cm squares that have a two in three chance, within 20 m, gives 454.65 m².
  expect tab.texts(css(".value")) == ["450 m²", "20+ m", "±3.0 m", "0.3 m right"]
}

test "a spot from which half of the kicks drop short isn't dependable, however straight the rest" {
  (goal, short) = (crossing(spot(0, 30), 0.5), falling(spot(0, 30), spot(0, 4)))
  kicks = List.filled_by(40, i => if i % 2 == 0 { goal } else { short })

  // One lucky kick from farther out makes no difference.
  lucky = List.filled(each(0, 1), crossing(spot(0, 36), 0.5))
  tab = open_diary("/territory", [("2027-02-22", kicks + lucky)])
  expect tab.is_visible("Kicks two goals in three from up to 26 m in front.")
  expect front_of(tab, "[data-zone=certain]") == "0,264"

  // Six in eleven carry, counting one for the benefit of the doubt, and 98% of those are straight.
  tab.click("Log")
  tab.press_in(css("#pad"), "enter")
  expect tab.texts(css(".shot dd"))[2] == "53%"
}
