import test_tabs { BrowserTab, css, open_tab }
import ../rules/club { Kicker }
import ../rules/ground { Spot }
import ../rules/helpers {
  crossing, entry, falling, hooked, shot, shots, spot, taken_as, two_footed, weak_left,
}
import ../rules/kick { Kick }
import ../steps { chance_from, open_diary, restore_club, warnings }

with test_tabs

// The corner of an outline that's straight in front of goal.
fn front_of(tab: BrowserTab, shape: Str) -> Text {
  corners = (tab.attribute(css("#ground {shape}"), "points") else "").split(' ').list()
  corners[corners.size / 2]
}

test "the figures and the drawings are those of the kicker's diary" {
  tab = open_diary("/territory", [("2027-02-22", hooked)])
  expect tab.texts(css(".value"))[1..] == ["30+ m", "±1.4 m", "1.8 m left"]
  expect tab.is_visible("From 30 m, two kicks in three stay this close to their usual line.")
  expect tab.is_visible("A real lean. From 30 m, aim 1.8 m right of the middle.")
  expect tab.is_visible("Kicks two goals in three from up to 30 m in front.")

  // Nine in ten needs 1.28 spreads of room inside the left post: 30 × 3.1 / (1.8 + 1.79) is 25.9 m.
  // The odd kick that drops short takes another 30 cm off that.
  expect front_of(tab, "[data-zone=certain]") == "0,256"
  expect front_of(tab, "[data-zone=dependable]") == "0,300"
  expect (tab.attribute(css(".scatter"), "points") else "").contains(" -18,10.0 ")
  expect tab.count(css("#replays .symbol")) == 36 and tab.count(css(".earlier")) == 0
  expect tab.attribute(css("#replays :nth-child(2 of .symbol)"), "transform")
    == "translate(-30 35) scale(0.3)"
}

test "a crooked short kick sets the range, and leaves the spread and drift alone" {
  short = falling(spot(-9, 44), spot(12, 16))
  tab = open_diary("/territory", [("2027-02-22", hooked), ("2027-03-01", [short])])
  expect tab.texts(css(".value"))[1..] == ["35 m", "±1.4 m", "1.8 m left"]
  expect tab.count(css("#replays .symbol")) == 36 and tab.count(css("#ground .symbol")) == 37
  expect tab.attribute(css("#ground [data-outcome=short]"), "transform")
    == "translate(-90 440) scale(0.8)"
  expect tab.is_visible("Dependable 1 session ago") and front_of(tab, ".earlier") == "0,300"
  expect front_of(tab, "[data-zone=dependable]") != "0,300"
}

test "a new kicker is told that there's little to go on" {
  var tab = open_diary("/territory", [])
  expect tab.is_visible("Jo hasn't logged a kick yet.")
  tab = open_diary("/territory", [("2027-02-22", [shot(20, 1.0)])])
  expect tab.has_text(css(".alert"), "Still learning. After only 1 full kick,")

  // Counting the 10 cm squares that have a two in three chance, within 20 m, gives 454.65 m².
  expect tab.texts(css(".value")) == ["450 m²", "20+ m", "±3.0 m", "0.3 m right"]
}

fn open_set_shots(kicks: [Kick]) -> BrowserTab {
  open_diary("/territory", [("2027-02-22", taken_as(:right_set_shot, kicks))])
}

fn range_shown(tab: BrowserTab) -> Text { tab.texts(css(".value"))[1] }

test "the page is still learning until the fifteenth full kick" {
  expect warnings(open_set_shots(shots(14, 30)))
    == ["Still learning. After only 14 full kicks, spread and drift lean on what's typical."]
  expect warnings(open_set_shots(shots(15, 30))).is_empty()
}

test "short kicks alone give a range, and nothing to go on for spread and drift" {
  tab = open_set_shots(List.filled(3, falling(spot(0, 40), spot(0, 10))))
  expect tab.texts(css(".value"))[1..] == ["30 m", "–", "–"]
  expect tab.texts(css(".figures dd.muted"))[3] == "Nothing to go on yet."
  expect warnings(tab)
    == ["Spread and drift need a kick that makes the distance from 10 m or more."]
}

test "a spot from which half of the kicks drop short isn't dependable, however straight the rest" {
  (goal, short) = (shot(30, 0.5), falling(spot(0, 30), spot(0, 4)))
  kicks = List.filled_by(40, i => if i % 2 == 0 { goal } else { short })

  // One lucky kick from farther out makes no difference.
  lucky = shots(each(0, 1), 36, [0.5])
  tab = open_diary("/territory", [("2027-02-22", kicks + lucky)])
  expect tab.is_visible("Kicks two goals in three from up to 26 m in front.")
  expect front_of(tab, "[data-zone=certain]") == "0,264"

  // Six in eleven carry, counting one for the benefit of the doubt, and 98% of those are straight.
  tab.click("Log")
  tab.press_in(css("#pad"), "enter")
  expect tab.texts(css(".shot dd"))[2] == "53%"
}

test "one short kick from farther out doesn't halve the chance of a shot that's never missed" {
  tab = open_set_shots(shots(60, 30) + [falling(spot(0, 35), spot(0, 15))])
  expect range_shown(tab) == "30 m"
  expect tab.is_visible("Beyond this, most kicks drop short, going by the latest tries.")
  expect tab.is_visible("Kicks two goals in three from up to 30 m in front.")

  // Nine of the last ten carried 30 m, which makes 9 in 11. From 35 m, there's no record to help.
  expect chance_from(tab, 0.0, 30.0) == "82%" and chance_from(tab, 0.0, 35.0) == "11%"
}

test "goals bring a chance back after a short kick" {
  tab = open_set_shots([falling(spot(0, 50), spot(0, 30))] + shots(60, 45))
  expect tab.is_visible("Kicks two goals in three from up to 45 m in front.")

  // Ten in eleven carry, and 99% of those are straight.
  expect chance_from(tab, 0.0, 45.0) == "90%"
}

test "five short in ten still hold a chance to six in eleven" {
  (goal, short) = (shot(45), falling(spot(0, 45), spot(0, 10)))
  tab = open_set_shots(List.filled_by(20, i => if i % 2 == 0 { goal } else { short }))

  // Ten kicks leave a spread of 1.8 m, so 75% of those that carry are straight.
  expect chance_from(tab, 0.0, 45.0) == "41%"
}

// Sixty kicks from 30 m in front. The usual ones cross 1 m right and 1 m left by turns, and the
// shanks cross at these places in turn.
fn with_shanks(one_in: Int, shanks: [F64]) -> List<Kick> {
  List.filled_by(60, i => {
    shanked = i / one_in
    usual = if (i - shanked) % 2 == 0 { 1.0 } else { -1.0 }
    shot(30, if (i + 1) % one_in == 0 { shanks[shanked % shanks.size] } else { usual })
  })
}

fn percent_from(tab: BrowserTab, across: F64, out: F64) -> Int {
  chance_from(tab, across, out).strip_suffix("%")?.to_int() else panic("not a percentage")
}

test "one shank in twenty doesn't halve a territory" {
  tab = open_set_shots(with_shanks(20, [15.0]))
  expect tab.is_visible("Kicks two goals in three from up to 30 m in front.")
  expect tab.texts(css(".value"))[1..] == ["30+ m", "±1.3 m", "None"]
  expect tab.is_visible(
    "From 30 m, two kicks in three stay this close to their usual line, not counting 3 shanks."
  )
  expect tab.has_text(css("#kinds tbody"), "57.0 (342)")
    and tab.count(css("#replays .symbol")) == 60

  // 93% carry, 61 in 64 of those are usual, and 98% of those are straight.
  expect percent_from(tab, 0.0, 30.0) == 87
}

test "a shank is left out of spread and drift, but not out of accuracy" {
  tab = open_set_shots(shots(19, 30, [1.0, -1.0]) + [shot(30, 15.0)])
  expect tab.texts(css(".value"))[2..] == ["±1.6 m", "None"]
  expect tab.texts(css(".figures dd.muted"))[2..] == [
    "From 30 m, two kicks in three stay this close to their usual line, not counting 1 shank.",
    "No more than luck would explain.",
  ]

  // That's nineteen marks of 90, and one of 0.
  tab.click("Club")
  expect tab.texts(css("tbody td"))[2] == "86"
}

test "one shank in five costs about a fifth of the chance" {
  tab = open_set_shots(with_shanks(5, [15.0, -15.0]))
  expect percent_from(tab, 0.0, 30.0) == 75
}

fn about_the_range(tab: BrowserTab) -> Text { tab.texts(css(".figures dd.muted"))[1] }

test "a goal on an angle carries the whole distance that it was kicked from" {
  // These are from 50 m at 45°, and cross the line after 48 m.
  from = Spot { across: 354, out: 354 }
  goal = crossing(from, 2.5)
  last = each(goal, falling(from, Spot { across: 99, out: 99 }))
  tab = open_set_shots(List.filled(9, goal) + [last])
  expect range_shown(tab) == "50+ m"
    and about_the_range(tab) == "Hasn't tried from any farther yet."
  expect percent_from(tab, 35.4, 35.4) >= 35
}

// This is from 30 m at 60°, and crosses the line after 24 m.
const pocket_behind = crossing(spot(26, 15), 7.0)

test "a behind on an angle counts only as far as it flew, but its spot has been tried" {
  tab = open_set_shots(List.filled(10, pocket_behind))
  expect range_shown(tab) == "24+ m"
  expect about_the_range(tab)
    == "Has kicked from as far as 30 m. On an angle, a miss counts only as far as it flew."
  expect chance_from(tab, 26.0, 15.0).ends_with("%") and chance_from(tab, 0.0, 31.0) == "Untried"
}

test "one short kick in ten isn't most of them" {
  short = falling(spot(26, 15), Spot { across: 87, out: 50 })
  tab = open_set_shots(List.filled(9, pocket_behind) + [short])
  expect range_shown(tab) == "24 m"
  expect about_the_range(tab)
    == "Has kicked from as far as 30 m. On an angle, a miss counts only as far as it flew."
  tab.click("Practice")
  expect tab.texts(css(".drills p"))[3]
    == "Your range is 24 m so far. Try to make the distance 3 times."
}

type Streak = Int where 1 <= it <= 12

test "whatever is said about a range is true of the kicks, and of where they were taken from" (
  runs: List<(Kick, Streak)>,
) {
  kicks = runs.flat_map(((kick, streak)) => List.filled(streak, kick))
  learned = Profile.learn(kicks)
  said = about_range(learned.range)
  farther = kicks.filter(kick => in_metres(kick.from.distance()) > learned.range.metres)
  latest = farther[max(farther.size - 10, 0)..]
  expect said.contains("Hasn't tried") == farther.is_empty()
  if said.contains("most kicks drop short") {
    expect 2 * latest.count(kick => kick.outcome() == :short) > latest.size
  } else if farther.map(kick => kick.from.distance()).max() is some(farthest) {
    expect said.contains("from as far as {in_metres(farthest)} m. On an angle, a miss")
    expect latest.any(
      kick => kick.outcome() != :goal
        and kick.ending is :crossed(_)
        and kick.from.across != 0
        and in_metres(kick.flight()) <= learned.range.metres
    )
  }
}

fn rows(tab: BrowserTab) -> List<Text> { tab.texts(css("#kinds tbody tr")) }

test "each foot has its own figures, and the main kind's come first" {
  tab = open_diary("/territory", [("2027-03-01", two_footed)])
  expect rows(tab) == [
    "Left-foot set shot 20 10.10 (70) 30+ m ±1.7 m 2.5 m right 640 m²",
    "Right-foot set shot 20 10.10 (70) 30+ m ±1.7 m 2.5 m left 640 m²",
  ]
  expect tab.value("Showing") == "left_set_shot" and tab.count(css(".kind-bar option")) == 2
  expect tab.texts(css(".value")) == ["640 m²", "30+ m", "±1.7 m", "2.5 m right"]
  tab.type("Showing", "Right-foot set shot")
  expect tab.texts(css(".value")) == ["640 m²", "30+ m", "±1.7 m", "2.5 m left"]

  tab.click("Log")
  expect tab.value("Kind of kick") == "left_set_shot"
  tab.type("Kind of kick 40", "Right-foot set shot")
  tab.click("Territory")
  expect tab.value("Showing") == "right_set_shot"
  expect rows(tab) == [
    "Left-foot set shot 19 10.9 (69) 30+ m ±1.7 m 2.4 m right 680 m²",
    "Right-foot set shot 21 10.11 (71) 30+ m ±2.1 m 2.2 m left 670 m²",
  ]
}

test "a kind with no marked kicks has a range, and dashes for spread and drift" {
  tab = open_diary("/territory", [("2027-03-01", weak_left)])
  expect rows(tab) == [
    "Left-foot set shot 12 0.0 (0) 22 m – – 460 m²",
    "Right-foot set shot 10 10.0 (60) 45+ m ±1.8 m None 1,920 m²",
  ]
  tab.type("Showing", "Left-foot set shot")
  expect tab.texts(css(".value"))[1..] == ["22 m", "–", "–"]
}

// All that the screen says and draws about the kind that it's showing.
fn picture(tab: BrowserTab) -> List<Text> {
  shapes = [
    "#ground [data-zone=certain]",
    "#ground [data-zone=even]",
    "#ground .earlier",
    ".scatter",
  ]
  tab.texts(css(".spread"))
    + shapes.map(shape => tab.attribute(css(shape), "points") else "")
    + ["#ground .symbol", "#replays .symbol"].map(symbols => "{tab.count(css(symbols))}")
}

test "a kind is drawn as if the diary held only its kicks, down to its earlier outline" {
  set_time_limit(120s)
  snaps = List.filled_by(
    3,
    i => ("2027-02-0{i + 1}", taken_as(:left_snap, shots(4, 20 + 5 * i, [-2.0, 2.0]))),
  )
  expected = picture(open_diary("/territory", snaps))
  others = List.filled_by(5, i => ("2027-02-1{i}", weak_left))
  tab = open_diary("/territory", others)
  expect picture(tab) != expected
  tab.type("Showing", "Left-foot snap")
  expect picture(tab) == expected and tab.is_visible("Dependable 1 session ago")
}

test "the main kind is shown again for another kicker, or once the picked kind has gone" {
  tab = open_diary("/club", [("2027-03-01", two_footed[19..].list())])
  als = two_footed[19..22].list()
  entries = List.filled_by(3, turn => entry("{turn}", als[turn], kicker_id: "al", turn: turn))
  restore_club(tab, [Kicker { id: "al", name: "Al" }], entries)
  tab.visit("/territory")
  tab.type("Showing", "Right-foot set shot")
  tab.type("Kicker", "Al")
  expect tab.value("Showing") == "left_set_shot"

  tab.type("Showing", "Right-foot set shot")
  other = open_tab("/")
  other.type("Kicker", "Al")
  other.click("Remove kick 1")
  expect tab.value("Showing") == "left_set_shot" and tab.count(css("#ground .symbol")) == 2
}
