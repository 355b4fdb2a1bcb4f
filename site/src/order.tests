// The order of kicks, across phones, reloads and clocks.
import test_tabs { BrowserTab, css, open_tab, wait }
import ./rules/kind { Kind }
import ./steps {
  backup_of, choose_file, choose_kind, chosen_kind, enter_kicker, open_diary, tap_ground, tap_posts,
}

with test_tabs

// The day's list, latest first.
fn outcomes(tab: BrowserTab) -> List<Text> {
  tab.click("Log")
  tab.texts(css(".kicks strong"))
}

fn copy_diary(from: BrowserTab, to: BrowserTab) {
  for tab in [from, to] { tab.click("Club") }
  choose_file(to, backup_of(from))
  for tab in [from, to] { tab.click("Log") }
}

fn two_phones_with_jo() -> (BrowserTab, BrowserTab) {
  (first, second) = (open_tab("/", browser: "first"), open_tab("/", browser: "second"))
  enter_kicker(first, "Jo")
  copy_diary(first, second)
  (first, second)
}

fn log_goals(tab: BrowserTab, kind: Kind, count: Int) {
  choose_kind(tab, kind)
  for _ in 0..2 * count { tab.press_in(css("#pad"), "enter") }
}

fn expect_goals_above_short_kicks(tab: BrowserTab) {
  expect outcomes(tab) == List<Text>.filled(9, "Goal") + List<Text>.filled(10, "Short")
  tab.click("Territory")
  expect tab.texts(css(".value"))[1] == "45+ m"
}

test "two phones' kicks keep the order in which they were logged, on every phone" {
  set_time_limit(120s)
  (first, second) = two_phones_with_jo()
  for _ in 0..10 {
    for out in [45.0, 10.0] { tap_ground(first, 0.0, out) }
  }

  wait(1m)
  tap_ground(second, 0.0, 45.0)
  for _ in 0..9 { tap_posts(second, 0.0) }
  copy_diary(second, first)
  expect_goals_above_short_kicks(first)
  first.reload()
  expect_goals_above_short_kicks(first)

  third = open_tab("/", browser: "third")
  copy_diary(first, third)
  expect_goals_above_short_kicks(third)
}

test "Log starts on the kind of the kick that was logged last, on whichever phone" {
  set_time_limit(120s)
  (first, second) = two_phones_with_jo()
  first.visit("/?day=2027-02-25")
  log_goals(first, :right_set_shot, 5)
  wait(1m)
  log_goals(second, :left_snap, 3)
  copy_diary(second, first)
  first.reload()
  expect chosen_kind(first) == :left_snap
}

test "the latest kick is put back below one that was logged while it was gone" {
  is_sample = each(false, true)
  tab = if is_sample { open_tab("/?day=2027-02-28") } else { open_diary("/", []) }
  log_goals(tab, :unrecorded, 1)
  tab.click("Remove kick 1")
  for key in ["enter", "shift+right", "enter"] { tab.press_in(css("#pad"), key) }
  tab.click("Put it back")
  expect tab.texts(css(".kicks strong")) == ["Behind", "Goal"]
  if is_sample { return }
  tab.reload()
  expect outcomes(tab) == ["Behind", "Goal"]
}
