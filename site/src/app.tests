import test_tabs { css, open_tab }
import ./rules/helpers { crossing, hooked, shot, spot, taken_as }
import ./steps { open_diary, rename }

with test_tabs

test "the chosen kicker's territory is shown, and they stay chosen after a reload" {
  tab = open_tab("/territory")
  tab.type("Kicker", "Priya Nair")
  tab.reload()
  expect tab.name_of(css("#ground")) == "Priya Nair's territory"
  expect tab.count(css("#ground .zone")) == 3 and tab.count(css("#ground .mark")) == 60
}

test "a wrong address leads back to the ground" {
  tab = open_tab("/nowhere")
  expect tab.is_visible("Out of bounds") and tab.is_visible("Go back to the ground.")
}

test "every screen fits a small phone, even with a long name" {
  kicks = [shot(30, 1.0), crossing(spot(20, 20), -6.0)] + taken_as(:right_on_the_run, hooked)
  tab = open_diary("/club", [("2027-02-22", kicks), ("2027-03-01", kicks)])
  rename(tab, "Jo", "Bartholomew Featherstonehaugh")
  tab.resize(340, 700)
  for screen in ["Log", "Territory", "Progress", "Practice", "Club"] {
    tab.click(css("nav a", text: screen))
    expect tab.texts(css("h1")) == [screen] and not tab.overflows_horizontally(css("html"))
  }
}

test "nothing that a wandering finger does breaks the page" {
  set_time_limit(120s)
  address = each("/", "/practice", "/club")
  open_tab(address).run_random_steps(30)
  open_diary(address, [("2027-03-01", [shot(30, 1.0)])]).run_random_steps(30)
}

test "a kind that was picked for one kicker isn't carried over to the next" {
  (address, opening) =
    each(("/territory", "right_set_shot"), ("/practice", "right_set_shot"), ("/progress", "all"))

  // Both of them take left-foot set shots.
  tab = open_tab(address)
  tab.type("Kicker", "Col Bourke")
  tab.type("Showing", "Left-foot set shot")
  tab.type("Kicker", "Mick Russo")
  expect tab.value("Showing") == opening
}
