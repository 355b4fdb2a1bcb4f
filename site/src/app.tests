import test_tabs { css, open_tab }
import ./rules/helpers { al, crossing, entry, hooked, shot, shots, spot, taken_as }
import ./rules/kick { Kick }
import ./steps { choose_kind, listed_kicks, open_diary, rename, restore_club, scoreboard }

with test_tabs

test "README.md's example gives the figures that it says" {
  tab = open_tab("/")
  tab.click("Start your own")
  tab.type("Name", "Jo")
  tab.click("Save")
  tab.focus("Kind of kick")
  choose_kind(tab, :right_set_shot)
  tab.press("tab")
  for keys in [
    "enter enter",
    "enter shift+right enter",
    "enter left enter",
    "shift+down shift+down shift+down enter shift+down shift+down enter",
  ] {
    for key in keys.words() { tab.press(key) }
  }

  expect listed_kicks(tab).reversed() == [
    "Goal from 30 m, in front dead centre",
    "Behind from 30 m, in front 5.0 m right",
    "Goal from 30 m, in front 1.0 m left",
    "Short from 45 m, in front carried 35 m",
  ]
  expect scoreboard(tab) == ["2", "1", "13"] and tab.is_visible("4 kicks, −1.2 against par")
  tab.click("Territory")
  expect tab.texts(css(".value")) == ["690 m²", "35 m", "±3.1 m", "0.5 m right"]
  tab.click("Practice")
  spots = tab.texts(css(".drills strong"))
  expect spots.size == 4 and spots[0] == "28 m, in front"
  tab.click("Progress")
  expect tab.texts(css(".judgement h2")) == ["Can't tell yet"]
}

test "a wrong address leads back to the ground" {
  tab = open_tab("/nowhere")
  expect tab.is_visible("Out of bounds") and tab.is_visible("Go back to the ground.")
}

test "every screen fits a small phone, even with a long name" {
  kicks = [shot(30, 1.0), crossing(spot(20, 20), -6.0)] + taken_as(:right_on_the_run, hooked)
  tab = open_diary("/club", [("2027-02-22", kicks), ("2027-03-01", kicks)])
  rename(tab, "Jo", "Bartholomew Featherstonehaugh")
  tab.resize(340, 700)
  for screen in ["Log", "Territory", "Progress", "Practice", "Club"] {
    tab.click(css("nav a", text: screen))
    expect tab.texts(css("h1")) == [screen] and not tab.overflows_horizontally(css("html"))
  }
}

test "nothing that a wandering finger does breaks the page" {
  set_time_limit(120s)
  address = each("/", "/practice", "/club")
  open_tab(address).run_random_steps(30)
  open_diary(address, [("2027-03-01", [shot(30, 1.0)])]).run_random_steps(30)
}

test "every table sorts its scores by their points, and not by how they're written" {
  (address, score_cells) = each(
    ("/territory", "#kinds td:nth-child(3)"),
    ("/progress", "#sessions td:nth-child(3)"),
    ("/club", "tbody td:nth-last-child(2)"),
  )

  // The goal is of another kind and on another day, and on the ladder it's another kicker's.
  (behinds, goal) = (shots(7, 30, [5.0]), taken_as(:left_snap, [shot(30)]))
  sessions: List<(Text, List<Kick>)> = [("2027-02-01", behinds), ("2027-02-08", goal)]
  tab = open_diary(address, if address == "/club" { sessions[..1] } else { sessions })
  if address == "/club" { restore_club(tab, [al], [entry("1", kicker_id: "al")]) }
  tab.click(css("th button", text: "Score"))
  expect tab.texts(css(score_cells)) == ["1.0 (6)", "0.7 (7)"]
}
