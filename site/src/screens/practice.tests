import test_tabs { BrowserTab, css, open_tab, wait }
import ../rules/helpers { falling, hooked, shot, shots, spot, taken_as, two_footed, weak_left }
import ../rules/kind { Kind }
import ../steps {
  backup_of, choose_kind, chosen_kind, enter_kicker, nearly_midnight, open_diary, scoreboard,
  tap_posts,
}

with test_tabs

test "a newcomer gets a plan, with no targets that would be guesses" {
  tab = open_diary("/practice", [])
  expect tab.texts(css(".drills h2"))
    == ["Find your line", "Push out left", "Push out right", "Stretch the leg"]
  expect tab.texts(css(".drills p"))[0]
    == "Settle into your routine from straight in front. See how many you get."
}

test "the plan answers a kicker's drift, range and misses, and a spot opens ready to log" {
  tab = open_diary("/practice", [
    ("2027-02-22", hooked + [falling(spot(0, 50), spot(0, 14)), falling(spot(5, 15), spot(2, 5))]),
  ])
  reasons = tab.texts(css(".drills p"))
  expect reasons[0] == "You drift left, so aim 1.9 m right of the middle. Try for 5 goals."
  expect reasons[3] == "Your kicks start to drop short at 36 m. Try to make the distance 3 times."
  expect tab.texts(css(".drills strong"))[3..] == ["39 m, in front", "16 m, 18° right"]
  expect tab.attribute(css(".cone", text: "5"), "transform") == "translate(50 150)"

  tab.click("Log from spot 4")
  tap_posts(tab, 0.0)
  expect scoreboard(tab) == ["1", "0", "6"]
    and tab.has_text(css(".kicks"), "Goal from 39 m, in front")
}

test "the stretch goes no farther than 60 m, even for someone who has kicked a longer goal" {
  tab = open_diary("/practice", [("2027-02-22", taken_as(:right_set_shot, [shot(61)]))])
  expect tab.texts(css(".drills h2"))[3] == "Stretch the leg" and stretch(tab) == "60 m, in front"
  expect advice(tab, 4) == "You haven't found your limit yet. Try to make the distance 3 times."
}

test "the fifth spot is where an easy shot was missed" {
  kicks = taken_as(:right_set_shot, [shot(20, 4.0)] + shots(10, 45))
  tab = open_diary("/practice", [("2027-02-22", kicks)])
  expect tab.texts(css(".drills h2"))[4] == "Unfinished business"
  expect places(tab)[4] == "20 m, in front"
  expect advice(tab, 5)
    == "You missed from here lately, and would usually kick it. Try for 6 goals."
}

test "a plan stays put while it's being logged, until a new one is asked for" {
  tab = open_diary("/practice", [("2027-02-22", [shot(30)])])
  started = tab.texts(css(".drills strong"))
  expect started[3] == "35 m, in front" and not tab.is_visible("Plan the next practice")
  tab.click("Log from spot 4")
  tap_posts(tab, 0.0)
  tab.click("Practice")
  expect tab.texts(css(".drills strong")) == started
  tab.click("Plan the next practice")
  expect tab.texts(css(".drills strong"))[3] == "40 m, in front"
}

fn stretch(tab: BrowserTab) -> Text { tab.texts(css(".drills strong"))[3] }

fn look_at(tab: BrowserTab, kind: Str) {
  tab.click("Practice")
  tab.type("Showing", kind)
}

test "each kind has its own plan, and only logging from one chooses its kind on Log" {
  tab = open_diary("/practice", [("2027-03-01", weak_left)])
  expect tab.value("Showing") == "right_set_shot" and stretch(tab) == "50 m, in front"
  tab.type("Showing", "Left-foot set shot")
  expect stretch(tab) == "25 m, in front"
  tab.type("Showing", "Right-foot set shot")
  tab.click("Log")
  expect chosen_kind(tab) == :left_set_shot

  tab.click("Practice")
  tab.click("Log from spot 4")
  expect chosen_kind(tab) == :right_set_shot
  tap_posts(tab, 0.0)
  expect tab.texts(css(".kicks li"))[0]
    .starts_with("Goal from 50 m, in front dead centre Right-foot set shot")
}

test "each kind's plan stays put separately" {
  tab = open_diary("/", [("2027-03-01", weak_left)])
  for kind in ["Right-foot set shot", "Left-foot set shot"] {
    look_at(tab, kind)
    expect not tab.is_visible("Plan the next practice")
    tab.click("Log from spot 4")
    for _ in 0..5 { tap_posts(tab, 0.0) }
  }

  look_at(tab, "Right-foot set shot")
  expect stretch(tab) == "50 m, in front"
  tab.click("Plan the next practice")
  expect stretch(tab) == "55 m, in front"
  tab.type("Showing", "Left-foot set shot")
  expect stretch(tab) == "25 m, in front"
  tab.click("Plan the next practice")
  expect stretch(tab) == "28 m, in front"
}

test "a diary of one kind gets the same plan, whichever kind it is" {
  set_time_limit(120s)
  kicks = hooked + [falling(spot(0, 50), spot(0, 14)), falling(spot(5, 15), spot(2, 5))]
  expected = open_diary("/practice", [("2027-02-22", kicks)]).texts(css(".drills li"))
  tab = open_diary("/practice", [("2027-02-22", taken_as(:left_snap, kicks))])
  expect tab.value("Showing") == "left_snap" and tab.texts(css(".drills li")) == expected
}

// Twenty right-foot set shots from 30 m in front, which crossed 2 m and 4 m right by turns.
fn open_drifters_plan() -> BrowserTab {
  open_diary("/practice", [("2027-02-22", taken_as(:right_set_shot, two_footed[20..]))])
}

const as_planned: List<Text> = [
  "28 m, in front", "28 m, 35° left", "30 m, 35° right", "35 m, in front",
]

fn places(tab: BrowserTab) -> List<Text> { tab.texts(css(".drills strong")) }

fn advice(tab: BrowserTab, number: Int) -> Text { tab.texts(css(".drills p"))[number - 1] }

fn cone(tab: BrowserTab, number: Int) -> Text? {
  tab.attribute(css(".cone", text: "{number}"), "transform")
}

test "a spot's distance, advice and target follow it, and a move can be taken back" {
  tab = open_drifters_plan()
  (first_words, titles) = (tab.texts(css(".drills li")), tab.texts(css(".drills h2")))
  first_cones = [1, 2, 3, 4].map(number => cone(tab, number))
  expect places(tab) == as_planned
  expect advice(tab, 1) == "You drift right, so aim 2.3 m left of the middle. Try for 5 goals."

  tab.click("Closer, spot 1")
  expect places(tab)[0] == "23 m, in front" and places(tab)[1..] == as_planned[1..]
  expect advice(tab, 1) == "You drift right, so aim 1.9 m left of the middle. Try for 6 goals."
  expect tab.texts(css(".drills h2")) == titles
  expect cone(tab, 1) != first_cones[0]
  expect [2, 3, 4].map(number => cone(tab, number)) == first_cones[1..]

  tab.click("Farther, spot 1")
  expect tab.texts(css(".drills li")) == first_words and cone(tab, 1) == first_cones[0]
  expect tab.is_visible("Plan the next practice")
}

test "only the first three spots can be moved" {
  tab = open_diary("/practice", [("2027-02-22", hooked + [falling(spot(5, 15), spot(2, 5))])])
  expect places(tab).size == 5
  for number in 1..=5 {
    buttons = tab.texts(css(".drills li:nth-child({number}) button"))
    expect if number <= 3 { buttons == ["Closer", "Farther"] } else { buttons.is_empty() }
  }
}

test "a spot goes no closer once it's at 15 m" {
  tab = open_drifters_plan()
  for metres in [25, 20, 15] {
    tab.click("Closer, spot 3")
    expect places(tab)[2] == "{metres} m, 35° right"
  }

  expect tab.is_disabled("Closer, spot 3") and not tab.is_disabled("Farther, spot 3")
}

test "a spot goes no farther once it's at 55 m, and has no target where it's untried" {
  tab = open_drifters_plan()
  for metres in [35, 40, 45, 50, 55] {
    tab.click("Farther, spot 3")
    expect places(tab)[2] == "{metres} m, 35° right"
    expect advice(tab, 3)
      == "This is your least practised angle on that side. See how many you get."
  }

  expect tab.is_disabled("Farther, spot 3") and not tab.is_disabled("Closer, spot 3")
}

test "a spot can't be moved on top of another, and the card says which" {
  tab = open_diary("/practice", [("2027-02-22", [shot(35, 4.0)] + shots(30, 45))])
  expect tab.is_disabled("Farther, spot 1")
  expect tab.texts(css(".moves small")) == ["Any farther would crowd spot 4."]
  tab.click("Closer, spot 1")
  expect tab.is_disabled("Closer, spot 1") and not tab.is_disabled("Farther, spot 1")
  expect tab.texts(css(".moves small")) == ["Any closer would crowd spot 5."]
}

test "Log lines up where the map and the card have a moved spot, and it stays there" {
  tab = open_drifters_plan()
  expect advice(tab, 2).ends_with("Try for 4 goals.")
  tab.click("Closer, spot 2")
  (moved, on_the_map) = (places(tab), cone(tab, 2))
  expect moved == [as_planned[0], "23 m, 35° left", as_planned[2], as_planned[3]]
  expect advice(tab, 2).ends_with("Try for 5 goals.")

  tab.click("Log from spot 2")
  expect tab.attribute(css("#ground .ball"), "transform") == on_the_map
  tap_posts(tab, 0.0)
  expect tab.has_text(css(".kicks"), "Goal from 23 m, 35° left")
  tab.click("Practice")
  expect places(tab) == moved and cone(tab, 2) == on_the_map
}

test "moves change nothing in the diary, and last until the next plan, a reload or the next day"
    with Clock = nearly_midnight() {
  ending = each("next plan", "reload", "next day")
  tab = open_drifters_plan()
  expect not tab.is_visible("Plan the next practice")
  tab.click("Club")
  (row, backup) = (tab.texts(css("tbody td")), backup_of(tab))
  for step in ["Practice", "Closer, spot 1", "Closer, spot 2", "Club"] { tab.click(step) }
  expect tab.texts(css("tbody td")) == row and backup_of(tab) == backup
  tab.click("Practice")
  expect places(tab)[..2] == ["23 m, in front", "23 m, 35° left"]

  match ending {
    "next plan" => tab.click("Plan the next practice")
    "reload" => tab.reload()
    else => wait(2m)
  }

  expect places(tab) == as_planned and not tab.is_visible("Plan the next practice")
}

test "a move is held for just that kind, and leaves Log's choice alone" {
  tab = open_diary("/practice", [("2027-02-22", weak_left)])
  expect tab.value("Showing") == "right_set_shot"
  expect places(tab)[0] == "45 m, in front" and advice(tab, 1).ends_with("Try for 5 goals.")
  tab.click("Closer, spot 1")
  expect places(tab)[0] == "40 m, in front" and advice(tab, 1).ends_with("Try for 6 goals.")
  tab.type("Showing", "Left-foot set shot")
  expect places(tab)[0] == "22 m, in front" and not tab.is_visible("Plan the next practice")
  tab.click("Log")
  expect chosen_kind(tab) == :left_set_shot
  tab.click("Practice")
  expect tab.value("Showing") == "right_set_shot" and places(tab)[0] == "40 m, in front"
}

test "the printed card has the moved spots, without the buttons" {
  tab = open_drifters_plan()
  tab.click("Closer, spot 1")
  buttons = ["Closer, spot 1", "Farther, spot 3", "Plan the next practice"]
  expect buttons.all(label => tab.is_visible(label))
  tab.set_printing(true)
  expect tab.is_visible("23 m, in front") and not buttons.any(label => tab.is_visible(label))
}

fn reopen(tab: BrowserTab) -> Text {
  for screen in ["Club", "Practice"] { tab.click(screen) }
  tab.value("Showing")
}

test "Practice comes back to the plan that's being logged, until the next is asked for" {
  set_time_limit(120s)
  tab = open_diary("/practice", [("2027-02-22", weak_left)])
  tab.type("Showing", "Left-foot set shot")
  tab.click("Log from spot 1")
  tap_posts(tab, 0.0)
  tab.click("Practice")
  expect tab.value("Showing") == "left_set_shot"
  tab.click("Log from spot 2")
  expect chosen_kind(tab) == :left_set_shot
  expect tab.texts(css(".shot h2")) == ["22 m, 35° left"]

  tab.click("Territory")
  expect tab.value("Showing") == "right_set_shot"

  tab.click("Practice")
  enter_kicker(tab, "Al")
  expect tab.is_visible("4 spots for Al, with 6 kicks from each.")
  tab.type("Kicker", "Jo")
  expect tab.value("Showing") == "left_set_shot"
  tab.click("Plan the next practice")
  expect tab.value("Showing") == "left_set_shot"
  expect reopen(tab) == "right_set_shot"
}

test "the plan in use is the last that was used, and not the last looked at or an earlier one" {
  tab = open_diary("/practice", [("2027-02-22", weak_left + taken_as(:left_snap, shots(2, 30)))])
  for kind in ["Left-foot snap", "Left-foot set shot"] {
    tab.type("Showing", kind)
    tab.click("Closer, spot 1")
  }

  tab.type("Showing", "Left-foot snap")
  expect reopen(tab) == "left_set_shot"
  tab.click("Plan the next practice")
  expect reopen(tab) == "right_set_shot"
  tab.type("Showing", "Left-foot snap")
  expect tab.is_visible("Plan the next practice")
}

test "yesterday's plan is no longer in use" with Clock = nearly_midnight() {
  tab = open_diary("/practice", [("2027-02-22", weak_left)])
  tab.type("Showing", "Left-foot set shot")
  tab.click("Closer, spot 1")
  expect reopen(tab) == "left_set_shot"
  wait(2m)
  expect reopen(tab) == "right_set_shot"
}

test "each kicker has their own moves, and their own plan in use" {
  // Both of them take left-foot set shots.
  tab = open_tab("/practice")
  tab.type("Kicker", "Col Bourke")
  tab.type("Showing", "Left-foot set shot")
  tab.click("Closer, spot 1")
  moved = places(tab)

  tab.type("Kicker", "Mick Russo")
  expect tab.value("Showing") == "right_set_shot"
  tab.type("Showing", "Left-foot set shot")
  expect not tab.is_visible("Plan the next practice")
  tab.type("Showing", "Right-foot set shot")
  tab.click("Closer, spot 1")

  tab.type("Kicker", "Col Bourke")
  expect tab.value("Showing") == "left_set_shot" and places(tab) == moved
}

test "a newcomer's plan stays in use, though their first kick is of another kind" {
  tab = open_diary("/practice", [])
  for step in ["Closer, spot 1", "Log from spot 1"] { tab.click(step) }
  choose_kind(tab, :left_snap)
  tap_posts(tab, 0.0)
  expect reopen(tab) == "unrecorded" and places(tab)[0] == "23 m, in front"
  expect tab.texts(css(".kind-bar option")) == ["Not recorded", "Left-foot snap"]
  tab.click("Plan the next practice")
  expect tab.texts(css(".kind-bar option")) == ["Left-foot snap"]
  expect tab.value("Showing") == "left_snap"
}

test "a newcomer's choice of kind lasts from one spot of their plan to the next" {
  tab = open_diary("/practice", [])
  tab.click("Log from spot 1")
  choose_kind(tab, :left_snap)
  tap_posts(tab, 0.0)
  for step in ["Practice", "Log from spot 2"] { tab.click(step) }
  tap_posts(tab, 0.0)
  expect [1, 2].all(number => tab.value("Kind of kick {number}") == "left_snap")
}

test "whatever is chosen on Log, a plan's kick has the plan's kind if it has one, or else that" {
  set_time_limit(120s)
  planned = each(Kind.all)
  tab = open_diary("/", [("2027-02-22", taken_as(planned, shots(1, 30)))])
  for i, chosen in Kind.all {
    choose_kind(tab, chosen)
    for step in ["Practice", "Log from spot {i % 4 + 1}"] { tab.click(step) }
    tab.press_in(css("#pad"), "enter")
    expected = if planned == :unrecorded { chosen } else { planned }
    expect tab.value("Kind of kick {i + 1}") == expected.name
  }
}
