import test_tabs { BrowserTab, css, open_tab, wait }
import ../rules/helpers { shot }
import ../steps {
  enter_kicker, log_goal, open_diary, remove, rename, restore_club, scoreboard, scores, tap_ground,
  tap_posts,
}

with test_tabs

test "the sample saves nothing, and the first kicker replaces it for good" {
  tab = open_tab("/?day=2027-02-28")
  tap_ground(tab, 0.0, 30.0)
  tap_posts(tab, 0.0)
  tab.reload()
  expect scoreboard(tab) == ["0", "0", "0"]

  tab.click("Start your own")
  tab.type("Name", "Jo")
  tab.press("enter")
  tap_ground(tab, 0.0, 30.0)
  tap_posts(tab, 6.0)
  tab.reload()
  expect tab.texts(css(".scoreboard h2")) == ["Jo"] and scoreboard(tab) == ["0", "1", "1"]
  expect tab.count(css(".heading option")) == 1 and not tab.is_visible("Start your own")
}

test "a sample kick can't be put back into a real club" {
  tab = open_tab("/")
  tab.click("Remove kick 18")
  enter_kicker(tab, "Jo")
  tab.click("Put it back")
  expect tab.stored_file("kicks/sample-kick-143") is none
}

test "a name has to be given, short and new" {
  tab = open_diary("/", [])
  enter_kicker(tab, "  ")
  expect tab.is_visible("Give the kicker a name.")
  tab.type("Name", "x".repeat(31))
  tab.click("Save")
  expect tab.is_visible("A name can have up to 30 characters.")
  tab.type("Name", " JO")
  tab.click("Save")
  expect tab.is_visible("The club already has a kicker with that name.")
  tab.click("Cancel")
  tab.click("Add kicker")
  expect tab.value("Name") == "" and tab.count(css(".heading option")) == 1
}

test "two tabs log in turn, each for its own kicker, and lose nothing" {
  first = open_diary("/", [])
  tap_ground(first, 0.0, 30.0)
  second = open_tab("/")
  enter_kicker(second, "Al")
  tap_ground(second, 0.0, 30.0)
  for _ in 0..2 {
    tap_posts(first, 0.0)
    tap_posts(second, 6.0)
  }

  expect scoreboard(first) == ["2", "0", "12"] and scoreboard(second) == ["0", "2", "2"]
  first.type("Kicker", "Al")
  expect scoreboard(first) == ["0", "2", "2"]
}

fn notices(tab: BrowserTab) -> List<Text> { tab.texts(css("[data-kind=warning]")) }

test "a spot goes with its kicker when another tab removes them" {
  first = open_diary("/", [])
  tap_ground(first, 0.0, 30.0)
  second = open_tab("/")
  enter_kicker(second, "Al")
  second.click("Club")
  remove(second, "Jo")

  // The first tab may not be looked at for a while.
  wait(10m)
  expect first.is_visible("Jo was removed in another tab, so this one moved to Al.")
  expect first.is_visible("Where did you kick from?")
  tap_posts(first, 0.0)
  expect first.texts(css(".scoreboard h2")) == ["Al"] and first.count(css(".kicks li")) == 0
}

test "a tab says so when another replaces the sample" {
  (first, second) = (open_tab("/"), open_tab("/"))
  second.click("Start your own")
  second.type("Name", "Jo")
  second.click("Save")
  expect notices(first).size == 1 and notices(second).is_empty()
  expect first.is_visible("The sample was replaced in another tab, so this one moved to Jo.")
}

test "a tab doesn't blame another for a kicker whom it removed itself" {
  tab = open_diary("/club", [])
  enter_kicker(open_tab("/"), "Al")
  remove(tab, "Jo")
  expect scores(tab) == ["Al 0.0 (0)"] and notices(tab).is_empty()
}

// Something that can change who's in the club, or whose diary is open.
type Shuffle = choose(Str) | add(Str) | rename(Str) | remove(Str) | restore(Str)

fn shuffle(tab: BrowserTab, how: Shuffle) {
  match how {
    :choose(name) => tab.type("Kicker", name)
    :add(name) => enter_kicker(tab, name)
    :rename(name) => rename(tab, name, "Zed")
    :remove(name) => remove(tab, name)
    :restore(name) => restore_club(tab, [Kicker { id: name, name }], [])
  }

  tab.click("Log")
}

test "a tab keeps its spot just while the open kicker is there, or the next was chosen in it" {
  set_time_limit(120s)

  // The last kicker to be added is the open one. With none, it's the sample's first.
  (names, how, loses_kicker) = each(
    ("Al Jo", Shuffle.choose("Al"), false),
    ("Al Jo", Shuffle.add("Bo"), false),
    ("Al Jo", Shuffle.rename("Jo"), false),
    ("Al Jo", Shuffle.remove("Al"), false),
    ("Al Jo", Shuffle.restore("Abe"), false),
    ("Al Jo", Shuffle.remove("Jo"), true),
    ("Jo", Shuffle.remove("Jo"), true),
    ("", Shuffle.add("Bo"), true),
    ("", Shuffle.restore("Bo"), true),
  )

  (has_kicked, is_elsewhere) = each((false, false), (true, true))
  tab = open_tab("/")
  for name in names.words() { enter_kicker(tab, name) }
  tab.press_in(css("#pad"), "enter")
  if has_kicked { tab.press("enter") }
  actor = if is_elsewhere { open_tab("/") } else { tab }
  if how is not :choose(_) { actor.click("Club") }
  shuffle(actor, how)

  was_chosen_here = how is :add(_) and not is_elsewhere
  expect tab.is_visible("Tap the spot on the ground.") == (loses_kicker and not was_chosen_here)
  expect notices(tab).size == if loses_kicker and is_elsewhere { 1 } else { 0 }
}

test "a damaged record is reported, and the rest still count" {
  tab = open_diary("/", [("2027-03-01", [shot(30)])])
  tab.store_file("kicks/bad", "\{".bytes)
  tab.reload()
  expect tab.is_visible("The figures leave out 1 saved record that couldn't be read.")
  expect scoreboard(tab) == ["1", "0", "6"]
}

const not_saved = "Your latest changes aren't saved. Free some space, or download a backup before you close this page."

test "kicks that can't be saved are still warned of after the first notice is dismissed" {
  tab = open_diary("/", [])
  tab.set_storage_full(true)
  log_goal(tab)
  tab.click("Dismiss")
  log_goal(tab)
  expect scoreboard(tab) == ["2", "0", "12"] and tab.is_visible(not_saved)
}

type Change = log_kick | remove_kick | add_kicker | rename_kicker | remove_kicker

fn make(tab: BrowserTab, change: Change) {
  match change {
    :log_kick => log_goal(tab)
    :remove_kick => tab.click("Remove kick 1")
    :add_kicker => enter_kicker(tab, "Al")
    :rename_kicker => {
      tab.click("Club")
      rename(tab, "Jo", "Joey")
    }
    :remove_kicker => {
      tab.click("Club")
      remove(tab, "Jo")
    }
  }
}

// Every kicker's row of the ladder.
fn whole_club(tab: BrowserTab) -> List<Text> {
  tab.click("Club")
  tab.texts(css("tbody tr"))
}

test "on a full device, the page warns just while it shows something that isn't saved" {
  set_time_limit(120s)
  tab = open_diary("/", [("2027-03-01", [shot(30)])])
  expect not tab.is_visible(not_saved)
  tab.set_storage_full(true)
  make(tab, each(Change.all))
  expect (whole_club(tab) != whole_club(open_tab("/"))) == tab.is_visible(not_saved)

  // Once there's room, the next kicker and the next kick take the earlier change with them.
  tab.set_storage_full(false)
  enter_kicker(tab, "Bo")
  tab.click("Log")
  log_goal(tab)
  expect whole_club(tab) == whole_club(open_tab("/")) and not tab.is_visible(not_saved)
}
