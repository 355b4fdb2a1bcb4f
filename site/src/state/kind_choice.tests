import test_tabs { css, open_tab }
import ../rules/helpers { shots, taken_as }
import ../steps {
  backed_up, backup_of, choose_file, choose_kind, chosen_kind, enter_kicker, log_goal, open_diary,
  tap_ground, tap_posts,
}

with test_tabs

test "each kicker has their own choice of kind, which is their last kick's after a reload" {
  tab = open_diary("/", [])
  enter_kicker(tab, "Al")
  expect chosen_kind(tab) == :unrecorded
  tab.type("Kicker", "Jo")
  expect chosen_kind(tab) == :unrecorded
  tap_ground(tab, 0.0, 30.0)
  choose_kind(tab, :left_snap)
  tap_posts(tab, 0.0)

  tab.type("Kicker", "Al")
  expect chosen_kind(tab) == :unrecorded and tab.texts(css(".shot h2")) == ["30 m, in front"]
  choose_kind(tab, :right_on_the_run)
  tap_posts(tab, 6.0)
  tab.type("Kicker", "Jo")
  tap_posts(tab, 0.0)

  // A choice that's never used is forgotten.
  choose_kind(tab, :right_snap)
  tab.reload()
  expect chosen_kind(tab) == :left_snap
  tab.type("Kicker", "Al")
  expect chosen_kind(tab) == :right_on_the_run
  expect backed_up(tab) == [
    "Jo: Goal, Left-foot snap",
    "Al: Behind, Right foot, on the run",
    "Jo: Goal, Left-foot snap",
  ]
}

test "the keys choose each kind and keep the spot, and a backup carries the kinds to another phone" {
  tab = open_diary("/", [])
  tab.press_in(css("#pad"), "enter")
  for digit in ["1", "2", "3", "4", "5", "6", "0"] {
    for key in [digit, "7", "ctrl+2", "enter"] { tab.press(key) }
    tab.click("Same spot")
    tab.focus(css("#pad"))
  }

  phone = open_tab("/club", browser: "phone")
  tab.click("Club")
  choose_file(phone, backup_of(tab))
  expect backed_up(phone)
    == [
      "Left-foot set shot", "Left-foot snap", "Left foot, on the run", "Right-foot set shot",
      "Right-foot snap", "Right foot, on the run", "Not recorded",
    ].map(label => "Jo: Goal, {label}")
}

test "the choice starts from the last kick to be logged, even if that was for an earlier day" {
  tab = open_diary("/?day=2027-02-01", [
    ("2027-03-01", taken_as(:left_snap, shots(2, 30, [-1.0, 1.0]))),
  ])
  expect chosen_kind(tab) == :left_snap
  choose_kind(tab, :right_snap)
  log_goal(tab)
  tab.visit("/")
  expect chosen_kind(tab) == :right_snap
}

test "the choice stays when the last kick is removed, or another tab logs a different kind" {
  kicks = shots(1, 30, [-1.0, 1.0]) + taken_as(:left_snap, shots(1, 30, [-1.0, 1.0]))
  first = open_diary("/", [("2027-03-01", kicks)])
  first.click("Remove kick 2")
  second = open_tab("/")
  choose_kind(second, :right_snap)
  for tab in [second, first] { log_goal(tab) }

  expect chosen_kind(first) == :left_snap and chosen_kind(second) == :right_snap
  expect backed_up(first)
    == ["Jo: Goal, Not recorded", "Jo: Goal, Right-foot snap", "Jo: Goal, Left-foot snap"]
}
