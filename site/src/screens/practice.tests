import test_tabs { BrowserTab, css }
import ../rules/helpers { crossing, falling, hooked, spot, taken_as, weak_left }
import ../steps { chosen_kind, open_diary, scoreboard, tap_posts }

with test_tabs

test "a newcomer gets a plan, with no targets that would be guesses" {
  tab = open_diary("/practice", [])
  expect tab.texts(css(".drills h2"))
    == ["Find your line", "Push out left", "Push out right", "Stretch the leg"]
  expect tab.texts(css(".drills p"))[0]
    == "Settle into your routine from straight in front. See how many you get."
}

test "the plan answers a kicker's drift, range and misses, and a spot opens ready to log" {
  tab = open_diary("/practice", [
    ("2027-02-22", hooked + [falling(spot(0, 50), spot(0, 14)), falling(spot(5, 15), spot(2, 5))]),
  ])
  reasons = tab.texts(css(".drills p"))
  expect reasons[0] == "You drift left, so aim 1.9 m right of the middle. Try for 5 goals."
  expect reasons[3] == "Your kicks start to drop short at 36 m. Try to make the distance 3 times."
  expect tab.texts(css(".drills strong"))[3..] == ["39 m, in front", "16 m, 18° right"]
  expect tab.attribute(css(".cone", text: "5"), "transform") == "translate(50 150)"

  tab.click("Log from spot 4")
  tap_posts(tab, 0.0)
  expect scoreboard(tab) == ["1", "0", "6"]
    and tab.has_text(css(".kicks"), "Goal from 39 m, in front")
}

test "a plan stays put while it's being logged, until a new one is asked for" {
  tab = open_diary("/practice", [("2027-02-22", [crossing(spot(0, 30), 0.0)])])
  started = tab.texts(css(".drills strong"))
  expect started[3] == "35 m, in front" and not tab.is_visible("Plan the next practice")
  tab.click("Log from spot 4")
  tap_posts(tab, 0.0)
  tab.click("Practice")
  expect tab.texts(css(".drills strong")) == started
  tab.click("Plan the next practice")
  expect tab.texts(css(".drills strong"))[3] == "40 m, in front"
}

fn stretch(tab: BrowserTab) -> Text { tab.texts(css(".drills strong"))[3] }

fn look_at(tab: BrowserTab, kind: Str) {
  tab.click("Practice")
  tab.type("Showing", kind)
}

test "each kind has its own plan, and only logging from one chooses its kind on Log" {
  tab = open_diary("/practice", [("2027-03-01", weak_left)])
  expect tab.value("Showing") == "right_set_shot" and stretch(tab) == "50 m, in front"
  tab.type("Showing", "Left-foot set shot")
  expect stretch(tab) == "25 m, in front"
  tab.type("Showing", "Right-foot set shot")
  tab.click("Log")
  expect chosen_kind(tab) == :left_set_shot

  tab.click("Practice")
  tab.click("Log from spot 4")
  expect chosen_kind(tab) == :right_set_shot
  tap_posts(tab, 0.0)
  expect tab.texts(css(".kicks li"))[0]
    .starts_with("Goal from 50 m, in front dead centre Right-foot set shot")
}

test "each kind's plan stays put separately" {
  tab = open_diary("/", [("2027-03-01", weak_left)])
  for kind in ["Right-foot set shot", "Left-foot set shot"] {
    look_at(tab, kind)
    expect not tab.is_visible("Plan the next practice")
    tab.click("Log from spot 4")
    for _ in 0..5 { tap_posts(tab, 0.0) }
  }

  look_at(tab, "Right-foot set shot")
  expect stretch(tab) == "50 m, in front"
  tab.click("Plan the next practice")
  expect stretch(tab) == "55 m, in front"
  tab.type("Showing", "Left-foot set shot")
  expect stretch(tab) == "25 m, in front"
  tab.click("Plan the next practice")
  expect stretch(tab) == "28 m, in front"
}

test "a diary of one kind gets the same plan, whichever kind it is" {
  set_time_limit(120s)
  kicks = hooked + [falling(spot(0, 50), spot(0, 14)), falling(spot(5, 15), spot(2, 5))]
  expected = open_diary("/practice", [("2027-02-22", kicks)]).texts(css(".drills li"))
  tab = open_diary("/practice", [("2027-02-22", taken_as(:left_snap, kicks))])
  expect tab.value("Showing") == "left_snap" and tab.texts(css(".drills li")) == expected
}
