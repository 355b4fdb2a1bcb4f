// Tapping kicks in, with a mouse, a finger or the keys, and what the pad draws.
import random
import test_tabs { BrowserTab, css, open_blank_tab, open_tab, wait }
import ../rules/helpers { taken_as, two_footed }
import ../steps {
  choose_kind, enter_kicker, listed_kicks, open_diary, outcomes, quiet_day, scoreboard, tap_ground,
  tap_posts,
}

with test_tabs

fn prompt(tab: BrowserTab) -> Text { tab.texts(css(".prompt strong")).join("") }

test "a kick of each outcome is tapped in, and the board adds them up" {
  tab = open_tab(quiet_day)
  expect scoreboard(tab) == ["0", "0", "0"] and tab.is_visible("No kicks logged on this day.")
  tap_ground(tab, 0.0, 30.0)
  for across in [1.0, -2.0, 3.2, -6.0, 7.0, 13.0] { tap_posts(tab, across) }
  tap_ground(tab, -20.0, 45.0)
  tap_ground(tab, -5.0, 9.0)
  expect outcomes(tab) == ["Short", "Wide", "Behind", "Behind", "Poster", "Goal", "Goal"]
  expect scoreboard(tab) == ["2", "3", "15"]
  expect listed_kicks(tab)[0] == "Short from 49 m, 24° left carried 39 m"
  expect tab.count(css("#ground .symbol")) == 7 and tab.count(css("#posts .symbol")) == 6
}

test "the keys log a kick, and its figures and drawing are exact" {
  tab = open_tab(quiet_day)
  tab.press_in(css("#pad"), "enter")
  expect tab.texts(css(".shot h2")) == ["30 m, in front"]
  expect tab.texts(css(".shot dd"))[..2] == ["12.2°", "4.2 points"]
  tab.press("shift+left")
  expect tab.texts(css("#pending")) == ["Behind, 5.0 m left"]
  for key in ["right", "right", "right", "enter"] { tab.press(key) }
  expect prompt(tab) == "Goal, +1.8 against par."
  expect tab.texts(css(".kicks li"))
    == ["Goal from 30 m, in front 2.0 m left Right-foot set shot +1.8"]
  expect ["x1", "y1", "x2", "y2"].map(name => tab.attribute(css(".latest"), name) else "")
    == ["0", "300", "-20", "0"]
  expect tab.count(css(".flag")) == 2

  for key in ["enter", "shift+right", "enter"] { tab.press(key) }
  expect tab.texts(css(".scoreboard p")) == ["2 kicks, −1.4 against par"]
  expect tab.count(css(".flag")) == 1
}

test "the small posts on the ground take a tap too" {
  tab = open_tab(quiet_day)
  tap_ground(tab, 25.0, 20.0)
  tap_ground(tab, 0.0, -2.0)
  expect scoreboard(tab) == ["1", "0", "6"]
}

test "taps that make no kick log nothing, and say why" {
  tab = open_tab(quiet_day)
  tap_posts(tab, 0.0)
  expect tab.is_visible("First tap the ground where the kick was taken.")
  tap_ground(tab, -48.0, 5.0)
  expect tab.is_visible("That's over the fence. Tap a spot on the ground.")
  tap_ground(tab, 0.0, 30.0)
  tap_ground(tab, 0.0, 40.0)
  expect tab.texts(css(".shot h2")) == ["40 m, in front"]
  tab.click("Change spot")
  tap_ground(tab, 0.0, 20.0)
  expect prompt(tab) == "Where did it go from 20 m, in front?"
  tab.press("escape")
  expect prompt(tab) == "Where did you kick from?" and outcomes(tab).is_empty()
}

test "a double click is one kick" {
  tab = open_tab(quiet_day)
  tap_ground(tab, 0.0, 30.0)
  tab.double_click(css("#posts"))
  expect outcomes(tab) == ["Goal"]
}

test "a finger logs a kick, and an interrupted touch doesn't" {
  tab = open_blank_tab()
  tab.add_touch_screen()
  tab.resize(390, 800)
  tab.visit(quiet_day)
  tab.finger_down(css("#ground"), 100.0, 350.0)
  tab.finger_up()
  tab.finger_down(css("#posts"), 60.0, 30.0)
  tab.cancel_touch()
  expect outcomes(tab).is_empty()
  tab.tap(css("#posts"))
  expect outcomes(tab) == ["Goal"]
}

test "Undo takes back the last kick and keeps its spot" {
  tab = open_tab(quiet_day)
  tap_ground(tab, 0.0, 30.0)
  for across in [0.0, 6.0] { tap_posts(tab, across) }
  tab.click("Undo")
  expect outcomes(tab) == ["Goal"] and prompt(tab) == "Where did it go from 30 m, in front?"
  tap_ground(tab, 0.0, 5.0)
  expect outcomes(tab) == ["Short", "Goal"]
}

test "kickers can take turns from one spot, and can't undo each other's kicks" {
  tab = open_tab(quiet_day)
  tap_ground(tab, 0.0, 30.0)
  tap_posts(tab, 0.0)
  tab.type("Kicker", "Mick Russo")
  expect outcomes(tab).is_empty() and not tab.is_visible("Undo")
  tap_posts(tab, 6.0)
  expect outcomes(tab) == ["Behind"] and tab.is_visible("Undo")
  tab.type("Kicker", "Tash Kelly")
  expect outcomes(tab) == ["Goal"]
}

test "nothing is logged on a day that hasn't come, until it does" {
  tab = open_tab("/")
  tab.type("Day", "2027-03-02")
  tap_ground(tab, 0.0, 30.0)
  tap_posts(tab, 0.0)
  expect prompt(tab) == "That day hasn't come yet." and outcomes(tab).is_empty()
  wait(16h)
  expect prompt(tab) == "Where did you kick from?"
}

test "Space taps the pad, as Enter does" {
  tab = open_diary("/", [])
  for _ in 0..2 { tab.press_in(css("#pad"), "space") }
  expect listed_kicks(tab) == ["Goal from 30 m, in front dead centre"]
}

test "a ball that lands beyond the far goal post is listed as across the face" {
  tab = open_diary("/", [])
  choose_kind(tab, :right_set_shot)
  tap_ground(tab, 12.0, 9.0)
  tap_ground(tab, -9.0, 3.0)
  expect listed_kicks(tab) == ["Wide from 15 m, 53° right across the face"]
}

test "the keys can log a poster" {
  tab = open_tab(quiet_day)
  tab.press_in(css("#pad"), "enter")
  for key in ["right", "right", "right", "alt+right", "alt+right", "enter"] { tab.press(key) }
  expect listed_kicks(tab) == ["Poster from 30 m, in front 3.2 m right"]
}

// Moves the cursor by this many decimetres, with the longest steps that fit.
fn steer(tab: BrowserTab, decimetres: Int, less: Str, more: Str) {
  var left = decimetres.abs()
  for (held, step) in [("shift+", 50), ("", 10), ("alt+", 1)] {
    for _ in 0..left / step {
      tab.press("{held}{if decimetres < 0 { less } else { more }}")
    }

    left %= step
  }
}

test "the keys reach every place that a pointer can, to the nearest 10 cm" {
  var rng = random.new(each(0..8))
  (across, out) = (rng.between(-200, 200), rng.between(100, 500))
  (end_across, end_out) = (rng.between(-160, 160), each(0, rng.between(1, 30)))
  tab = open_diary("/", [])
  tab.focus(css("#pad"))
  steer(tab, across, "left", "right")
  steer(tab, out - 300, "up", "down")
  tab.press("enter")
  steer(tab, end_across, "left", "right")
  steer(tab, end_out, "up", "down")
  tab.press("enter")
  expect ["x1", "y1", "x2", "y2"].map(name => tab.attribute(css(".latest"), name)?.to_int())
    == [across, out, end_across, end_out].map(it => some(it))
}

fn expect_three_short_from_45(tab: BrowserTab) {
  expect listed_kicks(tab) == [40, 35, 37].map(it => "Short from 45 m, in front carried {it} m")
  tab.click("Club")
  expect tab.texts(css("tbody td"))[4..6] == ["620 m²", "37 m"]
}

test "three short kicks from one spot are logged as just those" {
  tab = open_diary("/", [])
  for out in [45.0, 8.0] { tap_ground(tab, 0.0, out) }
  for out in [10.0, 5.0] {
    expect tab.has_text(css(".prompt p"), "Same spot")
    tab.click("Same spot")
    tap_ground(tab, 0.0, out)
  }

  expect_three_short_from_45(tab)
}

test "the keys alone log three short kicks from one spot" {
  tab = open_diary("/", [])
  tab.focus(css("#pad"))
  steer(tab, 150, "up", "down")
  tab.press("enter")
  for out in [80, 100, 50] {
    if out != 80 {
      for _ in 0..2 { tab.press("shift+tab") }
      expect tab.is_focused("Same spot")
      tab.press("enter")
    }

    steer(tab, out, "up", "down")
    tab.press("enter")
  }

  expect_three_short_from_45(tab)
}

test "a landing that's tapped without Same spot is a new spot, and the prompt says so" {
  tab = open_diary("/", [])
  for out in [45.0, 8.0, 10.0] { tap_ground(tab, 0.0, out) }
  expect listed_kicks(tab) == ["Short from 45 m, in front carried 37 m"]
  expect prompt(tab) == "Where did it go from 10 m, in front?"
}

test "whoever follows the prompt logs just the kicks that were taken, wherever they ended" {
  set_time_limit(120s)
  var rng = random.new(each(0..4))
  tab = open_diary("/", [])
  enter_kicker(tab, "Al")
  var kicker = "Al", taken = Map<Text, List<Text>>(), metres = 0
  for turn in 0..10 {
    if rng.below(3) == 0 {
      kicker = if kicker == "Al" { "Jo" } else { "Al" }
      tab.type("Kicker", kicker)
    }

    (is_new_spot, lands_in_play) = (turn == 0 or rng.below(3) == 0, rng.below(3) > 0)
    if is_new_spot {
      metres = rng.between(25, 55)
      tap_ground(tab, 0.0, F64(metres))
    } else if lands_in_play {
      tab.click("Same spot")
    }

    from = "from {metres} m, in front"
    if is_new_spot or lands_in_play { expect prompt(tab) == "Where did it go {from}?" }
    carried = rng.between(5, metres - 2)
    if lands_in_play { tap_ground(tab, 0.0, F64(metres - carried)) } else { tap_posts(tab, 6.0) }
    taken.get_or_insert(kicker, []).push(
      if lands_in_play { "Short {from} carried {carried} m" } else { "Behind {from} 6.0 m right" }
    )
  }

  for name, theirs in taken {
    tab.type("Kicker", name)
    expect listed_kicks(tab) == theirs.reversed()
  }
}

fn expect_prompt_to_fit(tab: BrowserTab) {
  frame = tab.bounding_box(css(".prompt"))
  for part in tab.bounding_boxes(css(".prompt :is(strong, span, button)")) {
    expect frame.y <= part.y and part.y + part.height <= frame.y + frame.height
    expect frame.x <= part.x and part.x + part.width <= frame.x + frame.width
  }
}

test "the prompt fits its frame, and Same spot doesn't move the posts" {
  tab = open_diary("/", [])
  tab.resize(each(340, 520, 900, 1130), 800)
  tap_ground(tab, 30.0, 30.0)
  tap_posts(tab, 6.0)
  posts = tab.bounding_box(css("#posts"))
  expect_prompt_to_fit(tab)
  tab.click("Same spot")
  expect_prompt_to_fit(tab)
  expect tab.bounding_box(css("#posts")) == posts
}

test "a double click on Same spot leaves the spot lined up, with or without Undo beside it" {
  tab = open_diary("/", [])
  tab.resize(each(340, 1130), 800)
  tap_ground(tab, 0.0, 30.0)
  for across in [6.0, 0.0] { tap_posts(tab, across) }
  if each(false, true) { tab.click("Remove kick 2") }
  tab.double_click("Same spot")
  expect prompt(tab) == "Where did it go from 30 m, in front?"
}

fn ring_and_curve(tab: BrowserTab) -> List<Text?> {
  ["#ground .zone", ".scatter"].map(shape => tab.attribute(css(shape), "points"))
}

test "the ring and the curve are those of a diary that has only the chosen kind" {
  set_time_limit(120s)
  (kind, count) = each((Kind.right_set_shot, 20), (Kind.left_snap, 0))
  alone = open_diary("/", [("2027-02-22", taken_as(:unrecorded, two_footed[..count]))])
  alone.press_in(css("#pad"), "enter")
  expected = ring_and_curve(alone)

  tab = open_diary("/", [("2027-02-22", two_footed)])
  tab.press_in(css("#pad"), "enter")
  expect ring_and_curve(tab)[0] != expected[0] and ring_and_curve(tab)[1] != expected[1]
  choose_kind(tab, kind)
  expect ring_and_curve(tab) == expected
}
