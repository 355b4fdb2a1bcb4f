// The order of kicks, across phones, reloads and clocks.
import clock { FakeClock }
import random
import test_tabs { BrowserTab, css, open_tab, wait }
import ../rules/kind { Kind }
import ../steps {
  backup_of, choose_file, choose_kind, chosen_kind, copy_diary, enter_kicker, log_goal, log_number,
  numbers, open_diary, outcomes, tap_ground, tap_posts,
}

with test_tabs

fn two_phones_with_jo() -> (BrowserTab, BrowserTab) {
  (first, second) = (open_tab("/", browser: "first"), open_tab("/", browser: "second"))
  enter_kicker(first, "Jo")
  copy_diary(first, second)
  (first, second)
}

fn log_goals(tab: BrowserTab, kind: Kind, count: Int) {
  choose_kind(tab, kind)
  for _ in 0..count { log_goal(tab) }
}

fn expect_goals_above_short_kicks(tab: BrowserTab) {
  tab.click("Log")
  expect outcomes(tab) == List<Text>.filled(9, "Goal") + List<Text>.filled(10, "Short")
  tab.click("Territory")
  expect tab.texts(css(".value"))[1] == "45+ m"
}

test "two phones' kicks keep the order in which they were logged, on every phone" {
  set_time_limit(120s)
  (first, second) = two_phones_with_jo()
  for _ in 0..10 {
    for out in [45.0, 10.0] { tap_ground(first, 0.0, out) }
  }

  wait(1m)
  tap_ground(second, 0.0, 45.0)
  for _ in 0..9 { tap_posts(second, 0.0) }
  copy_diary(second, first)
  expect_goals_above_short_kicks(first)
  first.reload()
  expect_goals_above_short_kicks(first)

  third = open_tab("/", browser: "third")
  copy_diary(first, third)
  expect_goals_above_short_kicks(third)
}

test "Log starts on the kind of the kick that was logged last, on whichever phone" {
  set_time_limit(120s)
  (first, second) = two_phones_with_jo()
  first.visit("/?day=2027-02-25")
  log_goals(first, :right_set_shot, 5)
  wait(1m)
  log_goals(second, :left_snap, 3)
  copy_diary(second, first)
  first.reload()
  expect chosen_kind(first) == :left_snap
}

test "the latest kick is put back below one that was logged while it was gone" {
  is_sample = each(false, true)
  tab = if is_sample { open_tab("/?day=2027-02-28") } else { open_diary("/", []) }
  log_goals(tab, :unrecorded, 1)
  tab.click("Remove kick 1")
  for key in ["enter", "shift+right", "enter"] { tab.press_in(css("#pad"), key) }
  tab.click("Put it back")
  expect outcomes(tab) == ["Behind", "Goal"]
  if is_sample { return }
  tab.reload()
  expect outcomes(tab) == ["Behind", "Goal"]
}

test "however three phones log and share kicks, each has its own in the order they were logged" {
  set_time_limit(120s)
  var rng = random.new(each(0..3))
  (first, second) = two_phones_with_jo()
  phones = [first, second, open_tab("/", browser: "third")]
  copy_diary(first, phones[2])
  var held = List.filled(3, List<Int>())
  for number in 1..=12 {
    (at, other) = (rng.below(3), rng.below(3))
    wait(1s)
    log_number(phones[at], number)
    held[at].push(number)
    if other == at {
      phones[at].reload()
    } else if rng.below(2) == 0 {
      copy_diary(phones[at], phones[other])
      held[other] = Set.of(held[other] + held[at]).keys().sorted()
    }

    for i, phone in phones { expect numbers(phone) == held[i] }
  }
}

// Each second, it's set forward or back by up to an hour, or else left alone.
fn wayward_clock() -> FakeClock {
  var clock = FakeClock(), rng = random.new(1)
  for second in 1..100 { clock.jump_after(1s * second, 20m * rng.between(-3, 3) / 2) }
  clock
}

test "on one phone a later kick comes later, whatever the clock does and whatever is put back"
    with Clock = wayward_clock() {
  set_time_limit(120s)
  var rng = random.new(each(0..3))
  tabs = [open_diary("/", []), open_tab("/")]
  var logged = List<Int>()
  for number in 1..=12 {
    (one, other) = (tabs[rng.below(2)], tabs[rng.below(2)])
    how = if logged.is_empty() { 0 } else { rng.below(3) }

    // The latest kick may be away meanwhile, and come back by its button or from a backup.
    one.click("Club")
    backup = backup_of(one)
    one.click("Log")
    if how > 0 { one.click("Remove kick {logged.size}") }
    if how == 2 { one.reload() }
    wait(1s)
    log_number(other, number)
    logged.push(number)
    if how == 1 { one.click("Put it back") }
    one.click("Club")
    choose_file(one, backup)
    one.click("Log")
    for tab in tabs { expect numbers(tab) == logged }
  }
}
