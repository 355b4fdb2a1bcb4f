import test_tabs { css, open_tab }
import ./rules/helpers { al, crossing, entry, hooked, shot, shots, spot, taken_as }
import ./rules/kick { Kick }
import ./steps { open_diary, rename, restore_club }

with test_tabs

test "a wrong address leads back to the ground" {
  tab = open_tab("/nowhere")
  expect tab.is_visible("Out of bounds") and tab.is_visible("Go back to the ground.")
}

test "every screen fits a small phone, even with a long name" {
  kicks = [shot(30, 1.0), crossing(spot(20, 20), -6.0)] + taken_as(:right_on_the_run, hooked)
  tab = open_diary("/club", [("2027-02-22", kicks), ("2027-03-01", kicks)])
  rename(tab, "Jo", "Bartholomew Featherstonehaugh")
  tab.resize(340, 700)
  for screen in ["Log", "Territory", "Progress", "Practice", "Club"] {
    tab.click(css("nav a", text: screen))
    expect tab.texts(css("h1")) == [screen] and not tab.overflows_horizontally(css("html"))
  }
}

test "nothing that a wandering finger does breaks the page" {
  set_time_limit(120s)
  address = each("/", "/practice", "/club")
  open_tab(address).run_random_steps(30)
  open_diary(address, [("2027-03-01", [shot(30, 1.0)])]).run_random_steps(30)
}

test "every table sorts its scores by their points, and not by how they're written" {
  (address, score_cells) = each(
    ("/territory", "#kinds td:nth-child(3)"),
    ("/progress", "#sessions td:nth-child(3)"),
    ("/club", "tbody td:nth-last-child(2)"),
  )

  // The goal is of another kind and on another day, and on the ladder it's another kicker's.
  (behinds, goal) = (shots(7, 30, [5.0]), taken_as(:left_snap, [shot(30)]))
  sessions: List<(Text, List<Kick>)> = [("2027-02-01", behinds), ("2027-02-08", goal)]
  tab = open_diary(address, if address == "/club" { sessions[..1] } else { sessions })
  if address == "/club" { restore_club(tab, [al], [entry("1", kicker_id: "al")]) }
  tab.click(css("th button", text: "Score"))
  expect tab.texts(css(score_cells)) == ["1.0 (6)", "0.7 (7)"]
}
