import test_tabs { BrowserTab, css }
import ../rules/helpers { entry, falling, shots, spot, taken_as, weak_left }
import ../rules/kick { Kick }
import ../steps { open_diary, scoreboard, store_entry }

with test_tabs

fn heights(tab: BrowserTab, shapes: Str, attribute: Str) -> List<Text> {
  List.filled_by(tab.count(css(shapes)), i => {
    tab.attribute(css(":nth-child({i + 1} of {shapes})"), attribute) else ""
  })
}

test "walking in raises the goals, and the verdict says why that isn't improvement" {
  tab = open_diary("/progress", [
    ("2027-02-01", shots(10, 28, [4.2])),
    ("2027-02-08", shots(10, 20, [3.0])),
  ])
  expect tab.texts(css(".judgement > :is(h2, p)")) == [
    "Can't tell yet",
    "This sets the latest 1 session against the 1 before. It takes 10 shots in each that match in kind, in difficulty and to within 3 m in distance, and there are 0.",
    "Goals rose from 0% to 100%, but the shots were 8 metres closer.",
  ]
  expect heights(tab, ".accuracy circle", "cy") == ["45%", "45%"]
  expect heights(tab, ".goals circle", "cy") == ["100%", "0%"]
  expect heights(tab, "line.distance", "y2") == ["72%", "80%"]
}

test "a few steps in are still matched, and the goals that they bring are explained" {
  tab = open_two_sessions(shots(10, 23, [3.4]), shots(10, 20, [3.0]))
  expect tab.texts(css(".judgement > :is(h2, p)")) == [
    "Steady",
    "This sets the latest 1 session against the 1 before. Over 10 matched shots, accuracy is down 1 mark, which could be luck.",
    "Goals rose from 0% to 100%, but the shots were 3 metres closer.",
  ]
}

test "straighter kicking is improvement, and the tables have the figures" {
  short = falling(spot(0, 52), spot(15, 16))
  tab = open_diary("/progress", [
    ("2027-02-01", shots(10, 30, [-5.0])),
    ("2027-02-08", shots(10, 30, [1.0]) + [short]),
  ])
  expect tab.texts(css(".judgement h2")) == ["Improving"]
  expect tab.has_text(css(".judgement"), "Over 10 matched shots, accuracy is up 40 marks")
  expect tab.texts(css("#like-for-like tbody tr"))[1..3] == [
    "Regulation 20 to 29 m – 0 kicks – 0 kicks –",
    "Testing 30 to 44 m 50 10 kicks 90 10 kicks +40",
  ]

  expect tab.texts(css("#sessions tbody tr"))
    == ["Feb 8, 2027 11 10.0 (60) 91% 32 m 90 39 m", "Feb 1, 2027 10 0.10 (10) 0% 30 m 50 30+ m"]
  tab.click("Feb 1, 2027")
  expect scoreboard(tab) == ["0", "10", "10"]
}

test "the last eight sessions are judged, unless all are asked for" {
  sessions =
    List.filled_by(10, i => ("2027-02-{10 + i}", shots(10, 30, [if i < 2 { 9.0 } else { 2.0 }])))
  tab = open_diary("/progress", sessions)
  expect tab.texts(css(".judgement h2")) == ["Steady"] and tab.count(css(".accuracy circle")) == 8
  expect heights(tab, ".accuracy circle", "cy") == List.filled(8, "20%")
  tab.click("All")
  expect tab.texts(css(".judgement h2")) == ["Improving"]
    and tab.count(css(".accuracy circle")) == 10
}

test "the verdict and its table split the same sessions, and an odd one counts as earlier" {
  // The sessions' marks are 10, 20 and so on up to 90, and they were logged newest first.
  tab = open_diary(
    "/progress",
    List.filled_by(9, i => ("2027-02-{20 - i}", shots(10, 30, [F64(i + 1)]))),
  )
  expect tab.has_text(
    css(".judgement"),
    "This sets the latest 4 sessions against the 4 before. Over 40 matched shots, accuracy is up 40 marks",
  )
  expect tab.texts(css("#like-for-like tbody tr"))[2]
    == "Testing 30 to 44 m 35 40 kicks 75 40 kicks +40"

  tab.click("All")
  expect tab.has_text(
    css(".judgement"),
    "This sets the latest 4 sessions against the 5 before. Over 40 matched shots, accuracy is up 45 marks",
  )
  expect tab.texts(css("#like-for-like tbody tr"))[2]
    == "Testing 30 to 44 m 30 40 kicks 75 40 kicks +45"

  // The ladder's accuracy is the average of 20 to 90.
  tab.click("Club")
  expect tab.texts(css("tbody td"))[..4] == ["Jo", "Not recorded", "55", "Improving"]
}

test "a wild kicker's better session could be luck" {
  tab = open_two_sessions(shots(4, 30) + shots(6, 30, [12.0]), shots(7, 30) + shots(3, 30, [12.0]))
  expect tab.has_text(
    css(".judgement"),
    "Over 10 matched shots, accuracy is up 30 marks, which could be luck.",
  )
  expect verdict_and_form(tab) == ["Steady", "Steady"]
}

test "too little to go on gets no verdict" {
  var tab = open_diary("/progress", [])
  expect tab.is_visible("Jo hasn't logged a kick yet.")
  tab = open_diary("/progress", [("2027-02-01", shots(10, 5))])
  expect tab.is_visible("There's only one session so far. Come back after the next.")
  expect tab.count(css(".accuracy circle")) == 0
  tab = open_diary("/progress", [("2027-02-08", shots(10, 30))])
  expect tab.texts(css(".judgement h2")) == ["Can't tell yet"]
}

// Jo's marks are 70 from 44 m and 90 from 30 m, on both of these sessions.
const mostly_long = shots(30, 44, [-4.4, 4.4]) + shots(10, 30, [-1.0, 1.0])
const mostly_close = shots(10, 44, [-4.4, 4.4]) + shots(30, 30, [-1.0, 1.0])

fn open_two_sessions(first: List<Kick>, second: List<Kick>) -> BrowserTab {
  open_diary("/progress", [("2027-02-01", first), ("2027-02-08", second)])
}

// The verdict on this screen, and then the form on the ladder.
fn verdict_and_form(tab: BrowserTab) -> List<Text> {
  verdict = tab.texts(css(".judgement h2"))
  tab.click("Club")
  verdict + tab.texts(css(".ladder .badge"))
}

test "taking more of the close shots raises accuracy, but not the verdict or its table" {
  tab = open_two_sessions(mostly_long, mostly_close)
  expect tab.texts(css("#sessions tbody tr")) == [
    "Feb 8, 2027 40 30.10 (190) 75% 34 m 85 44+ m",
    "Feb 1, 2027 40 10.30 (90) 25% 41 m 75 44+ m",
  ]
  expect tab.has_text(css(".judgement"), "Over 20 matched shots, accuracy is unchanged.")
  expect tab.texts(css("#like-for-like tbody tr"))[2]
    == "Testing 30 to 44 m 80 20 kicks 80 20 kicks 0"
  expect tab.has_text(
    css(".judgement"),
    "those of the same kind and grade, and within 3 m in distance.",
  )
  expect tab.is_visible(
    "The verdict is like for like, though walking in or changing kinds can raise accuracy."
  )
  expect verdict_and_form(tab) == ["Steady", "Steady"]
}

test "each grade has its own row, of scattered shots that were matched" {
  // The kicks from 60 m and 52 m have no match, and nor do two of those from 26 m.
  tab = open_two_sessions(
    shots(4, 15, [-1.5, 1.5])
      + shots(6, 24, [-2.4, 2.4])
      + shots(5, 60, [-12.0, 12.0])
      + shots(2, 45, [-1.5, 1.5]),
    shots(4, 12, [-0.4, 0.4]) + shots(8, 26) + shots(5, 52) + shots(2, 48, [-3.2, 3.2]),
  )
  expect tab.texts(css("#like-for-like tbody tr")) == [
    "Simple under 20 m 70 4 kicks 90 4 kicks +20",
    "Regulation 20 to 29 m 70 6 kicks 100 6 kicks +30",
    "Testing 30 to 44 m – 0 kicks – 0 kicks –",
    "Tough 45 m or more 90 2 kicks 80 2 kicks −10",
  ]

  // That's (4 × 20 + 6 × 30 − 2 × 10) / 12.
  expect tab.has_text(css(".judgement"), "Over 12 matched shots, accuracy is up 20 marks")
}

test "taking more of the long shots isn't slipping" {
  expect verdict_and_form(open_two_sessions(mostly_close, mostly_long)) == ["Steady", "Steady"]
}

test "walking in among the toughest shots isn't improvement either" {
  tab = open_two_sessions(
    shots(30, 55, [-5.5, 5.5]) + shots(10, 45, [-1.5, 1.5]),
    shots(10, 55, [-5.5, 5.5]) + shots(30, 45, [-1.5, 1.5]),
  )
  expect verdict_and_form(tab) == ["Steady", "Steady"]
}

test "shots of one grade aren't matched if their distances are far apart" {
  (far, far_off, near, near_off) = each((44, 4.4, 30, 1.0), (40, 4.0, 36, 1.2))
  tab = open_two_sessions(
    shots(20, far, [-far_off, far_off]),
    shots(20, near, [-near_off, near_off]),
  )
  expect tab.texts(css("#like-for-like tbody tr"))[2] == "Testing 30 to 44 m – 0 kicks – 0 kicks –"
  expect tab.has_text(css(".judgement"), "there are 0.")
  expect verdict_and_form(tab) == ["Can't tell yet", "Can't tell yet"]
}

test "straighter kicking from the same spot is improvement" {
  tab = open_two_sessions(shots(20, 40, [-4.0, 4.0]), shots(20, 40, [-1.2, 1.2]))
  expect tab.has_text(css(".judgement"), "Over 20 matched shots, accuracy is up 21 marks")
  expect verdict_and_form(tab) == ["Improving", "Improving"]
}

test "wilder kicking is slipping, until a session of one short kick changes the halves" {
  tab = open_two_sessions(
    taken_as(:right_set_shot, shots(20, 30, [1.0, -1.0])),
    taken_as(:right_set_shot, shots(20, 30, [5.0, -5.0])),
  )
  expect tab.has_text(
    css(".judgement"),
    "Over 20 matched shots, accuracy is down 40 marks, which is more than luck usually gives.",
  )
  expect verdict_and_form(tab) == ["Slipping", "Slipping"]
  expect tab.texts(css("tbody td"))[2] == "70"

  short = Kick { ..falling(spot(0, 30), spot(0, 10)), kind: :right_set_shot }
  store_entry(tab, entry("short", short, day: "2027-02-15"))
  expect tab.texts(css("tbody td"))[2..4] == ["70", "Can't tell yet"]
}

test "walking in doesn't hide straighter kicking from both spots" {
  tab = open_two_sessions(mostly_long, shots(10, 44) + shots(30, 30))
  expect verdict_and_form(tab) == ["Improving", "Improving"]
}

fn set_shots(count: Size) -> List<Kick> { taken_as(:right_set_shot, shots(count, 30, [-1.0, 1.0])) }

fn snaps(count: Size, metres_off: F64) -> List<Kick> {
  taken_as(:left_snap, shots(count, 30, [-metres_off, metres_off]))
}

test "changing the mix of kinds is neither improving nor slipping" {
  (mostly_snaps, mostly_set) = (set_shots(10) + snaps(30, 5.0), set_shots(30) + snaps(10, 5.0))
  (first, second) = each((mostly_snaps, mostly_set), (mostly_set, mostly_snaps))
  tab = open_two_sessions(first, second)
  expect tab.has_text(css(".judgement"), "Over 20 matched shots, accuracy is unchanged.")
  expect tab.texts(css("#like-for-like tbody tr"))[2]
    == "Testing 30 to 44 m 70 20 kicks 70 20 kicks 0"
  expect verdict_and_form(tab) == ["Steady", "Steady"]
}

test "kicks of different kinds aren't matched" {
  tab = open_two_sessions(snaps(20, 5.0), set_shots(20))
  expect tab.has_text(css(".judgement"), "there are 0.")
  expect verdict_and_form(tab) == ["Can't tell yet", "Can't tell yet"]
}

test "the matches of every kind make one verdict, and the screen can be narrowed to one kind" {
  tab = open_two_sessions(set_shots(10) + snaps(10, 5.0), set_shots(10) + snaps(10, 1.0))
  expect tab.has_text(css(".judgement"), "Over 20 matched shots, accuracy is up 20 marks")
  expect tab.value("Showing") == "all" and tab.texts(css(".judgement h2")) == ["Improving"]
  tab.type("Showing", "Left-foot snap")
  expect tab.texts(css(".judgement h2")) == ["Improving"]
  expect tab.has_text(css(".judgement"), "Over 10 matched shots, accuracy is up 40 marks")
  tab.type("Showing", "Right-foot set shot")
  expect verdict_and_form(tab) == ["Steady", "Improving"]
  tab.click("Progress")
  expect tab.value("Showing") == "all"
}

fn figures_and_chart(tab: BrowserTab) -> List<Text> {
  tab.texts(css(".spread, #sessions")) + heights(tab, ".accuracy circle", "cy")
}

test "narrowed to one kind, the screen is as if the diary held only those kicks" {
  short = taken_as(:left_snap, [falling(spot(0, 45), spot(0, 12))])
  sessions: List<(Text, List<Kick>)> = [
    ("2027-02-01", snaps(10, 5.0)),
    ("2027-02-02", snaps(10, 1.0)),
    ("2027-02-03", short),
  ]
  expected = figures_and_chart(open_diary("/progress", sessions))
  tab = open_diary("/progress", List.filled_by(9, i => ("2027-02-1{i}", set_shots(3))))
  everything = figures_and_chart(tab)
  tab.type("Showing", "Left-foot snap")
  expect figures_and_chart(tab) == expected and expected != everything
  expect tab.has_text(css(".judgement"), "This sets the latest 1 session against the 2 before.")
  tab.type("Showing", "All kinds")
  expect figures_and_chart(tab) == everything
}

test "over all kinds, the sessions' range is the main kind's, which another's short kicks don't cut" {
  tab = open_diary("/progress", [
    ("2027-02-01", snaps(2, 1.0)),
    ("2027-02-08", weak_left[..10].list()),
    ("2027-02-15", weak_left[10..].list()),
  ])
  expect tab.texts(css("#sessions td:last-child")) == ["45+ m", "45+ m", "–"]
  expect tab.is_visible(
    "Range is for the main kind: Right-foot set shot. The other figures cover all kinds."
  )
  tab.click(css("th button", text: "Range"))
  expect tab.texts(css("#sessions td:last-child")).sorted() == ["45+ m", "45+ m", "–"]
  tab.type("Showing", "Left-foot set shot")
  expect tab.texts(css("#sessions td:last-child")) == ["22 m"]
}
