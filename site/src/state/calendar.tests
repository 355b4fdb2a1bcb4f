import test_tabs { css, open_blank_tab, wait }
import ../steps { log_goal, nearly_midnight, open_diary, scoreboard }

with test_tabs

test "today is the kicker's own day, and not the day in UTC" {
  tab = open_blank_tab()
  tab.set_time_zone("Pacific/Honolulu")
  tab.visit("/")
  expect tab.value("Day") == "2027-02-28"
}

test "a kick that's logged as soon as the date has changed goes on the new day"
    with Clock = nearly_midnight() {
  tab = open_diary("/", [])
  expect tab.value("Day") == "2027-03-01"
  wait(40s)
  log_goal(tab)
  tab.click("Progress")
  expect tab.texts(css("#sessions tbody a")) == ["Mar 2, 2027"]
}

test "whenever a kick is logged, it goes on the day that was chosen, or else on that moment's"
    with Clock = nearly_midnight() {
  (delay, date_then) = each((20s, "Mar 1"), (35s, "Mar 2"), (55s, "Mar 2"), (90s, "Mar 2"))
  (address, day) = each(("/", date_then), ("/?day=2027-02-22", "Feb 22"))
  tab = open_diary(address, [])

  // The spot is still chosen from before, so the very next press logs a kick.
  tab.press_in(css("#pad"), "enter")
  wait(delay)
  tab.press("enter")
  expect scoreboard(tab) == ["1", "0", "6"]
  tab.click("Progress")
  expect tab.texts(css("#sessions tbody a")) == ["{day}, 2027"]
}

test "a page that's brought back shows the new day at once" with Clock = nearly_midnight() {
  tab = open_diary("/", [])
  tab.hide()
  wait(40s)
  tab.show()
  expect tab.value("Day") == "2027-03-02"
}
