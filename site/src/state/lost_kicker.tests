import test_tabs { BrowserTab, css, open_tab, wait }
import ../steps {
  enter_kicker, open_diary, remove, rename, restore_club, scores, tap_ground, tap_posts,
}

with test_tabs

fn notices(tab: BrowserTab) -> List<Text> { tab.texts(css("[data-kind=warning]")) }

test "a spot goes with its kicker when another tab removes them" {
  first = open_diary("/", [])
  tap_ground(first, 0.0, 30.0)
  second = open_tab("/")
  enter_kicker(second, "Al")
  second.click("Club")
  remove(second, "Jo")

  // The first tab may not be looked at for a while.
  wait(10m)
  expect first.is_visible("Jo was removed in another tab, so this one moved to Al.")
  expect first.is_visible("Where did you kick from?")
  tap_posts(first, 0.0)
  expect first.texts(css(".scoreboard h2")) == ["Al"] and first.count(css(".kicks li")) == 0
}

test "a tab says so when another replaces the sample" {
  (first, second) = (open_tab("/"), open_tab("/"))
  second.click("Start your own")
  second.type("Name", "Jo")
  second.click("Save")
  expect notices(first).size == 1 and notices(second).is_empty()
  expect first.is_visible("The sample was replaced in another tab, so this one moved to Jo.")
}

test "a tab doesn't blame another for a kicker whom it removed itself" {
  tab = open_diary("/club", [])
  enter_kicker(open_tab("/"), "Al")
  remove(tab, "Jo")
  expect scores(tab) == ["Al 0.0 (0)"] and notices(tab).is_empty()
}

// Something that can change who's in the club, or whose diary is open.
type Shuffle = choose(Str) | add(Str) | rename(Str) | remove(Str) | restore(Str)

fn shuffle(tab: BrowserTab, how: Shuffle) {
  match how {
    :choose(name) => tab.type("Kicker", name)
    :add(name) => enter_kicker(tab, name)
    :rename(name) => rename(tab, name, "Zed")
    :remove(name) => remove(tab, name)
    :restore(name) => restore_club(tab, [Kicker { id: name, name }], [])
  }

  tab.click("Log")
}

test "a tab keeps its spot just while the open kicker is there, or the next was chosen in it" {
  set_time_limit(120s)

  // The last kicker to be added is the open one. With none, it's the sample's first.
  (names, how, loses_kicker) = each(
    ("Al Jo", Shuffle.choose("Al"), false),
    ("Al Jo", Shuffle.add("Bo"), false),
    ("Al Jo", Shuffle.rename("Jo"), false),
    ("Al Jo", Shuffle.remove("Al"), false),
    ("Al Jo", Shuffle.restore("Abe"), false),
    ("Al Jo", Shuffle.remove("Jo"), true),
    ("Jo", Shuffle.remove("Jo"), true),
    ("", Shuffle.add("Bo"), true),
    ("", Shuffle.restore("Bo"), true),
  )

  (has_kicked, is_elsewhere) = each((false, false), (true, true))
  tab = open_tab("/")
  for name in names.words() { enter_kicker(tab, name) }
  tab.press_in(css("#pad"), "enter")
  if has_kicked { tab.press("enter") }
  actor = if is_elsewhere { open_tab("/") } else { tab }
  if how is not :choose(_) { actor.click("Club") }
  shuffle(actor, how)

  was_chosen_here = how is :add(_) and not is_elsewhere
  expect tab.is_visible("Tap the spot on the ground.") == (loses_kicker and not was_chosen_here)
  expect notices(tab).size == if loses_kicker and is_elsewhere { 1 } else { 0 }
}
