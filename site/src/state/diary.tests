import test_tabs { css, open_tab }
import ../steps { enter_kicker, open_diary, scoreboard, tap_ground, tap_posts }

with test_tabs

test "the chosen kicker's territory is shown, and they stay chosen after a reload" {
  tab = open_tab("/territory")
  tab.type("Kicker", "Priya Nair")
  tab.reload()
  expect tab.name_of(css("#ground")) == "Priya Nair's territory"
  expect tab.count(css("#ground .zone")) == 3 and tab.count(css("#ground .symbol")) == 60
}

test "two tabs log in turn, each for its own kicker, and lose nothing" {
  first = open_diary("/", [])
  tap_ground(first, 0.0, 30.0)
  second = open_tab("/")
  enter_kicker(second, "Al")
  tap_ground(second, 0.0, 30.0)
  for _ in 0..2 {
    tap_posts(first, 0.0)
    tap_posts(second, 6.0)
  }

  expect scoreboard(first) == ["2", "0", "12"] and scoreboard(second) == ["0", "2", "2"]
  first.type("Kicker", "Al")
  expect scoreboard(first) == ["0", "2", "2"]
}
