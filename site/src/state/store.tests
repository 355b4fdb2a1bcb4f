import test_tabs { BrowserTab, css, open_tab }
import ../rules/helpers { shot }
import ../steps {
  enter_kicker, log_goal, open_diary, remove, rename, scoreboard, tap_ground, tap_posts,
}

with test_tabs

test "the sample saves nothing, and the first kicker replaces it for good" {
  tab = open_tab("/?day=2027-02-28")
  tap_ground(tab, 0.0, 30.0)
  tap_posts(tab, 0.0)
  tab.reload()
  expect scoreboard(tab) == ["0", "0", "0"]

  tab.click("Start your own")
  tab.type("Name", "Jo")
  tab.press("enter")
  tap_ground(tab, 0.0, 30.0)
  tap_posts(tab, 6.0)
  tab.reload()
  expect tab.texts(css(".scoreboard h2")) == ["Jo"] and scoreboard(tab) == ["0", "1", "1"]
  expect tab.count(css(".heading option")) == 1 and not tab.is_visible("Start your own")
}

test "a sample kick can't be put back into a real club" {
  tab = open_tab("/")
  tab.click("Remove kick 18")
  enter_kicker(tab, "Jo")
  tab.click("Put it back")
  expect tab.stored_file("kicks/sample-kick-143") is none
}

test "a damaged record is reported, and the rest still count" {
  tab = open_diary("/", [("2027-03-01", [shot(30)])])
  tab.store_file("kicks/bad", "\{".bytes)
  tab.reload()
  expect tab.is_visible("The figures leave out 1 saved record that couldn't be read.")
  expect scoreboard(tab) == ["1", "0", "6"]
}

const not_saved = "Your latest changes aren't saved. Free some space, or download a backup before you close this page."

test "kicks that can't be saved are still warned of after the first notice is dismissed" {
  tab = open_diary("/", [])
  tab.set_storage_full(true)
  log_goal(tab)
  tab.click("Dismiss")
  log_goal(tab)
  expect scoreboard(tab) == ["2", "0", "12"] and tab.is_visible(not_saved)
}

type Change = log_kick | remove_kick | add_kicker | rename_kicker | remove_kicker

fn make(tab: BrowserTab, change: Change) {
  match change {
    :log_kick => log_goal(tab)
    :remove_kick => tab.click("Remove kick 1")
    :add_kicker => enter_kicker(tab, "Al")
    :rename_kicker => {
      tab.click("Club")
      rename(tab, "Jo", "Joey")
    }
    :remove_kicker => {
      tab.click("Club")
      remove(tab, "Jo")
    }
  }
}

// Every kicker's row of the ladder.
fn whole_club(tab: BrowserTab) -> List<Text> {
  tab.click("Club")
  tab.texts(css("tbody tr"))
}

test "on a full device, the page warns just while it shows something that isn't saved" {
  set_time_limit(120s)
  tab = open_diary("/", [("2027-03-01", [shot(30)])])
  expect not tab.is_visible(not_saved)
  tab.set_storage_full(true)
  make(tab, each(Change.all))
  expect (whole_club(tab) != whole_club(open_tab("/"))) == tab.is_visible(not_saved)

  // Once there's room, the next kicker and the next kick take the earlier change with them.
  tab.set_storage_full(false)
  enter_kicker(tab, "Bo")
  tab.click("Log")
  log_goal(tab)
  expect whole_club(tab) == whole_club(open_tab("/")) and not tab.is_visible(not_saved)
}
