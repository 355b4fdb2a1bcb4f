// Downloading a backup, and restoring one.
import json
import test_tabs { BrowserTab, open_tab }
import ../rules/backup { highest_turn }
import ../rules/club { Club, Kicker }
import ../rules/helpers { al, crossing, entry, falling, jo, shot, spot }
import ../steps {
  backup_of, choose_file, enter_kicker, listed_kicks, log_goal, open_diary, restore_club,
  scoreboard, scores, store_entry, tap_ground, tap_posts,
}

with test_tabs

test "a backup carries a diary to another phone, once, beside a kicker of the same name" {
  kicks = [shot(30, 1.0), crossing(spot(9, 20), -5.0), falling(spot(0, 50), spot(0, 9))]
  home = open_diary("/club", [("2027-03-01", kicks)])
  home.click("Download a backup")
  [file] = home.downloads() else panic("there should be one download")
  expect file.name == "goal-kicking-2027-03-01.json"

  phone = open_tab("/", browser: "phone")
  enter_kicker(phone, "Jo")
  phone.click("Club")
  choose_file(phone, file.body)
  expect phone.is_visible("Added 1 kicker and 3 kicks.")
  choose_file(phone, file.body)
  expect phone.is_visible("Added 0 kickers and 0 kicks.")
  phone.visit("/")
  phone.type("Kicker", "Jo (2)")
  expect scoreboard(phone) == ["1", "1", "7"]
}

test "a file that isn't a sound backup changes nothing" {
  kicker = `{"id":"a","name":"Al"}`
  tab = open_tab("/club")
  choose_file(
    tab,
    each("not json", `{"kickers":[]}`, "\{\"kickers\":[{kicker},{kicker}],\"entries\":[]}").bytes,
  )
  expect tab.is_visible("That file isn't a backup of this diary. Nothing was changed.")
  expect tab.is_visible("Start your own") and tab.is_disabled("Download a backup")
}

test "restoring brings back what's gone, and changes nothing that's here" {
  tab = open_diary("/club", [("2027-03-01", [shot(30), shot(30, 5.0)])])

  // The backup has another name for Jo, a wide for her goal, no behind, and a goal that she's lost.
  restore_club(
    tab,
    [Kicker { id: "jo", name: "Joanne" }],
    [entry("2027-03-01-0", shot(30, 20.0)), entry("lost", shot(30, 1.0), turn: 5)],
  )
  expect tab.is_visible("Added 0 kickers and 1 kick.")
  tab.reload()
  expect scores(tab) == ["Jo 2.1 (13)"]
}

test "a backup has every kicker's kicks, and not just those of the one who's chosen" {
  kickers = [Kicker { id: "a", name: "Al" }, Kicker { id: "b", name: "Bo" }]
  entries = [
    entry("1", kicker_id: "a", turn: 1),
    entry("2", shot(30, 5.0), kicker_id: "b", day: "2019-06-01", turn: 2),
  ]
  tab = open_tab("/club")
  restore_club(tab, kickers, entries)
  tab.click("Download a backup")
  saved = json.decode<Club>(tab.downloads()[0].body.utf8_lossy())
  expect saved.kickers == kickers and saved.entries.sorted_by(it => it.turn) == entries
}

test "restored kickers don't take each other's names either" {
  tab = open_diary("/club", [])
  restore_club(
    tab,
    [Kicker { id: "a", name: "JO" }, Kicker { id: "b", name: "Jo (2)" }],
    [entry("1", kicker_id: "b", turn: 1)],
  )
  expect scores(tab) == ["JO (2) 0.0 (0)", "Jo (2) (2) 1.0 (6)", "Jo 0.0 (0)"]
}

test "two tabs that restore one backup add it once" {
  tabs = [open_diary("/club", []), open_tab("/club")]
  for tab in tabs {
    restore_club(tab, [Kicker { id: "a", name: "Al" }], [entry("1", kicker_id: "a", turn: 1)])
  }

  for tab in tabs { expect scores(tab) == ["Al 1.0 (6)", "Jo 0.0 (0)"] }
}

test "a backup can be restored even if the diary had a kick whose kicker has gone" {
  // One tab may log a kick just as another removes its kicker.
  home = open_diary("/club", [("2027-03-01", [shot(30)])])
  store_entry(home, entry("stray", kicker_id: "gone", turn: 9))
  home.reload()
  home.click("Download a backup")
  phone = open_tab("/club", browser: "phone")
  choose_file(phone, home.downloads()[0].body)
  expect phone.is_visible("Added 1 kicker and 1 kick.")
  expect phone.is_visible("Passed over 1 kick whose kicker isn't in the backup.")
}

test "a restore says how many kicks it passed over" {
  entries = [
    entry("a1", kicker_id: "al", turn: 1),
    entry("j1", turn: 2),
    entry("j2", shot(30, 1.0), turn: 3),
  ]
  tab = open_tab("/club")
  restore_club(tab, [al], entries)
  expect tab.is_visible("Added 1 kicker and 1 kick.") and scores(tab) == ["Al 1.0 (6)"]
  expect tab.is_visible("Passed over 2 kicks whose kicker isn't in the backup.")
}

test "a record survives a reload whatever its id in the backup was" {
  id = each("", "a/b", "..", "x".repeat(2000))
  tab = open_diary("/club", [])
  restore_club(tab, [Kicker { id, name: "Al" }], [entry(id, kicker_id: id, turn: 1)])
  tab.reload()
  expect scores(tab) == ["Al 1.0 (6)", "Jo 0.0 (0)"]
}

test "a backup that would leave no turn for the next kick is refused" {
  tab = open_diary("/club", [])
  restore_club(tab, [jo], [entry("1", turn: Int.max_value())])
  expect tab.is_visible("That file isn't a backup of this diary. Nothing was changed.")
  tab.visit("/")
  tap_ground(tab, 0.0, 30.0)
  tap_posts(tab, 5.0)
  expect scoreboard(tab) == ["0", "1", "1"]
}

test "a backup still restores after a kick is logged on top of a turn of 10¹⁵" {
  home = open_tab("/club")
  restore_club(home, [jo], [entry("1", turn: 1_000_000_000_000_000)])
  home.visit("/")
  log_goal(home)
  home.click("Club")
  phone = open_tab("/club", browser: "phone")
  choose_file(phone, backup_of(home))
  expect phone.is_visible("Added 1 kicker and 2 kicks.")
}

test "a backup that was downloaded with a turn just over 10¹⁵ restores" {
  tab = open_tab("/club")
  restore_club(tab, [jo], [entry("1", turn: 1_000_000_000_000_001)])
  expect scores(tab) == ["Jo 1.0 (6)"]
}

// Jo's kicks as Log lists them, and then everyone's score.
fn kicks_and_scores(tab: BrowserTab) -> List<Text> {
  tab.click("Log")
  listed = listed_kicks(tab)
  tab.click("Club")
  listed + scores(tab)
}

test "whatever its records hold, a club's backup restores with all that it showed, in order" {
  set_time_limit(120s)
  turn = each(Int.min_value(), 1_000_000_000_000_000, highest_turn - 1, Int.max_value() - 9)

  // A record that's damaged may still be readable, and then may have another's id.
  (kick_id, kicker_id) = each(("second", "zed"), ("first", "jo"))
  home = open_diary("/", [])
  store_entry(home, entry("first", shot(30, 1.0), turn: turn + 1))
  home.store_file("kicks/second", json.encode(entry(kick_id, shot(30, 5.0), turn: turn)).bytes)
  home.store_file("kickers/zed", json.encode(Kicker { id: kicker_id, name: "Zed" }).bytes)
  for _ in 0..2 { log_goal(home) }
  shown = kicks_and_scores(home)
  expect shown[2..] == [
    "Goal from 30 m, in front 1.0 m right", "Behind from 30 m, in front 5.0 m right",
    "Jo 3.1 (19)", "Zed 0.0 (0)",
  ]

  phone = open_tab("/club", browser: "phone")
  choose_file(phone, backup_of(home))
  expect phone.is_visible("Added 2 kickers and 4 kicks.") and kicks_and_scores(phone) == shown
}
