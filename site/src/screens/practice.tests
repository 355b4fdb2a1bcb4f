import test_tabs { css }
import ../rules/helpers { crossing, falling, hooked, spot }
import ../steps { open_diary, scoreboard, tap_posts }

with test_tabs

test "a newcomer gets a plan, with no targets that would be guesses" {
  tab = open_diary("/practice", [])
  expect tab.texts(css(".drills h2"))
    == ["Find your line", "Push out left", "Push out right", "Stretch the leg"]
  expect tab.texts(css(".drills p"))[0]
    == "Settle into your routine from straight in front. See how many you get."
}

test "the plan answers a kicker's drift, range and misses, and a spot opens ready to log" {
  tab = open_diary("/practice", [
    ("2027-02-22", hooked + [falling(spot(0, 50), spot(0, 14)), falling(spot(5, 15), spot(2, 5))]),
  ])
  reasons = tab.texts(css(".drills p"))
  expect reasons[0] == "You drift left, so aim 1.9 m right of the middle. Try for 5 goals."
  expect reasons[3] == "Your kicks start to drop short at 36 m. Try to make the distance 3 times."
  expect tab.texts(css(".drills strong"))[3..] == ["39 m, in front", "16 m, 18° right"]
  expect tab.attribute(css(".cone", text: "5"), "transform") == "translate(50 150)"

  tab.click("Log from spot 4")
  tap_posts(tab, 0.0)
  expect scoreboard(tab) == ["1", "0", "6"]
    and tab.has_text(css(".kicks"), "Goal from 39 m, in front")
}

test "a plan stays put while it's being logged, until a new one is asked for" {
  tab = open_diary("/practice", [("2027-02-22", [crossing(spot(0, 30), 0.0)])])
  started = tab.texts(css(".drills strong"))
  expect started[3] == "35 m, in front" and not tab.is_visible("Plan the next practice")
  tab.click("Log from spot 4")
  tap_posts(tab, 0.0)
  tab.click("Practice")
  expect tab.texts(css(".drills strong")) == started
  tab.click("Plan the next practice")
  expect tab.texts(css(".drills strong"))[3] == "40 m, in front"
}
