// What Log has around the pad: the figures for a spot, the day's list, and correcting a kind.
import test_tabs { BrowserTab, css, open_tab }
import ../rules/helpers { hooked, shots, taken_as }
import ../rules/kind { Kind }
import ../steps {
  ask_to_fill_in, backup_of, choose_file, choose_kind, chosen_kind, enter_kicker, listed_kicks,
  log_goal, open_diary, outcomes, quiet_day, scoreboard, tap_ground, tap_posts,
}

with test_tabs

test "a spot on an angle is sized up for the kicker, and one beyond their experience isn't" {
  tab = open_diary("/", [("2027-02-22", hooked)])
  expect tab.attribute(css("#ground .zone"), "data-zone") == "dependable"
  tab.press_in(css("#pad"), "shift+down")
  expect tab.texts(css(".shot dd"))[2] == "Untried"

  for key in ["shift+up", "shift+right"] {
    for _ in 0..3 { tab.press(key) }
  }

  expect tab.texts(css(".shot header")) == ["25 m, 37° right Testing"]
  expect tab.texts(css(".shot dd")) == ["11.8°", "4.1 points", "75%"]
  log_goal(tab)
  expect tab.attribute(css("#ground .symbol"), "transform") == "translate(150 200) scale(1)"
}

test "a removed kick can be put back in its place" {
  tab = open_tab(quiet_day)
  tap_ground(tab, 0.0, 30.0)
  for across in [0.0, 6.0, 14.0] { tap_posts(tab, across) }
  tab.click("Remove kick 2")
  expect outcomes(tab) == ["Wide", "Goal"] and scoreboard(tab) == ["1", "0", "6"]
  tab.click("Put it back")
  expect outcomes(tab) == ["Wide", "Behind", "Goal"]
}

// The kinds in the day's list, oldest first.
fn kinds(tab: BrowserTab) -> List<Kind> {
  List.filled_by(tab.count(css(".kicks li")), i => {
    Kind.from_name(tab.value("Kind of kick {i + 1}")) else panic("not a kind")
  })
}

test "a kick's kind is corrected in its place, and is kept when it's put back" {
  tab = open_diary("/", [
    ("2027-03-01", taken_as(:left_snap, shots(2, 30, [-1.0, 1.0]) + shots(1, 25, [-5.0, 5.0]))),
  ])
  (listed, board) = (listed_kicks(tab), tab.texts(css(".scoreboard :is(dd, p)")))
  tab.type("Kind of kick 1", "Not recorded")
  tab.type("Kind of kick 3", "Right-foot set shot")
  expect chosen_kind(tab) == :left_snap
  for step in ["Remove kick 3", "Put it back"] { tab.click(step) }
  tab.reload()
  expect kinds(tab) == [:unrecorded, :left_snap, :right_set_shot]
  expect listed_kicks(tab) == listed and tab.texts(css(".scoreboard :is(dd, p)")) == board
}

test "a sample kick's kind can be corrected, and isn't saved" {
  tab = open_tab("/")
  before = kinds(tab)
  tab.type("Kind of kick 18", "Left foot, on the run")
  expect kinds(tab) == before[..17] + [Kind.left_on_the_run]
  tab.reload()
  expect kinds(tab) == before and before[17] != :left_on_the_run
}

test "one kicker's unrecorded kicks get a kind after a yes, and a restore doesn't take it back" {
  tab = open_diary("/", [
    ("2027-02-22", shots(2, 30, [-1.0, 1.0])),
    ("2027-03-01", shots(1, 30, [-1.0, 1.0]) + taken_as(:left_snap, shots(1, 30, [-1.0, 1.0]))),
  ])
  enter_kicker(tab, "Al")
  expect not tab.is_visible("Give them a kind")
  log_goal(tab)
  tab.click("Club")
  earlier_backup = backup_of(tab)
  tab.click("Log")
  tab.type("Kicker", "Jo")
  for answer in ["Cancel", "Change kind"] {
    expect kinds(tab) == [:unrecorded, :left_snap]
    ask_to_fill_in(tab, :right_snap)
    expect tab.is_visible("Change Jo's 3 “Not recorded” kicks to “Right-foot snap”?")
    tab.click(answer)
  }

  tab.click("Club")
  choose_file(tab, earlier_backup)
  tab.visit("/?day=2027-02-22")
  expect kinds(tab) == [:right_snap, :right_snap] and not tab.is_visible("Give them a kind")
  tab.visit("/")
  expect kinds(tab) == [:right_snap, :left_snap]
  tab.type("Kicker", "Al")
  expect kinds(tab) == [:unrecorded] and tab.is_visible("Al has 1 “Not recorded” kick in all.")
}

test "a yes leaves alone what another tab corrected, removed or logged while the question was open" {
  first = open_diary("/", [("2027-03-01", shots(3, 30, [-1.0, 1.0]))])
  second = open_tab("/")
  ask_to_fill_in(first, :right_snap)
  second.type("Kind of kick 1", "Left-foot snap")
  second.click("Remove kick 2")
  log_goal(second)
  first.click("Change kind")
  for tab in [first, second] { expect kinds(tab) == [:left_snap, :right_snap, :unrecorded] }
}

// The chosen kind's chance from in front, and then the best kind, if one is named.
fn chances_at(tab: BrowserTab, metres: F64) -> List<Text> {
  tab.press_in(css("#pad"), "escape")
  tap_ground(tab, 0.0, metres)
  tab.texts(css(".shot dd"))[2..] + tab.texts(css(".best"))
}

fn open_with_snaps(count: Size) -> BrowserTab {
  kicks =
    taken_as(:right_set_shot, shots(20, 40, [-4.0, 4.0])) + taken_as(:right_snap, shots(count, 25))
  tab = open_diary("/", [("2027-02-22", kicks)])
  choose_kind(tab, :right_set_shot)
  tab
}

test "your chance is the chosen kind's, and the best of those that have been tried is named" {
  tab = open_with_snaps(10)
  expect chances_at(tab, 20.0) == ["88%", "Best from here, at 99%: Right-foot snap"]
  expect chances_at(tab, 38.0) == ["57%", "Best from here, at 57%: Right-foot set shot"]
  expect chances_at(tab, 50.0) == ["Untried"]
  expect chances_at(tab, 5.0)
    == ["100%", "Best from here, at 100%: Right-foot set shot or Right-foot snap"]
  choose_kind(tab, :right_snap)
  expect chances_at(tab, 38.0) == ["Untried", "Best from here, at 57%: Right-foot set shot"]
}

test "with only nine snaps, no best is named" {
  tab = open_with_snaps(9)
  expect chances_at(tab, 20.0) == ["88%"] and chances_at(tab, 38.0) == ["57%"]
}

test "on a laptop, the choice is beside the pad and the whole ground shows" {
  tab = open_diary("/", [])
  tab.resize(1280, 800)
  (choice, ground) = (tab.bounding_box(css(".choice")), tab.bounding_box(css("#ground")))
  expect ground.y + ground.height <= 800.0
  expect choice.x >= ground.x + ground.width and choice.y + choice.height <= ground.y
}

test "the choice, the posts and the ground fit on a phone together" {
  tab = if each(false, true) { open_tab("/") } else { open_diary("/", []) }
  tab.resize(390, 800)
  boxes = tab.bounding_boxes(css(".choice select, #posts, #ground"))
  (top, bottom) = (tab.bounding_box(css("h1")).y, tab.bounding_box(css("nav")).y)
  expect boxes.size == 3 and top >= 0.0 and bottom < 800.0
  for box in boxes {
    expect top <= box.y and box.y + box.height <= bottom
    expect 0.0 <= box.x and box.x + box.width <= 390.0
  }
}
