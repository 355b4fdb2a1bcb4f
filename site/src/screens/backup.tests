import json
import random
import test_tabs { BrowserTab, css, open_tab, wait }
import ../old_formats { first_jo, old_backup }
import ../rules/club { Club, Entry, Kicker, highest_turn }
import ../rules/helpers { crossing, entry, falling, shot, shots, spot }
import ../steps {
  backup_of, choose_file, enter_kicker, listed_kicks, log_goal, nearly_midnight, open_diary, remove,
  rename, restore_club, scoreboard, store_entry, tap_ground, tap_posts,
}

with test_tabs

test "a backup carries a diary to another phone, once, beside a kicker of the same name" {
  kicks = [shot(30, 1.0), crossing(spot(9, 20), -5.0), falling(spot(0, 50), spot(0, 9))]
  home = open_diary("/club", [("2027-03-01", kicks)])
  home.click("Download a backup")
  [file] = home.downloads() else panic("there should be one download")
  expect file.name == "goal-kicking-2027-03-01.json"

  phone = open_tab("/", browser: "phone")
  enter_kicker(phone, "Jo")
  phone.click("Club")
  choose_file(phone, file.body)
  expect phone.is_visible("Added 1 kicker and 3 kicks.")
  choose_file(phone, file.body)
  expect phone.is_visible("Added 0 kickers and 0 kicks.")
  phone.visit("/")
  phone.type("Kicker", "Jo (2)")
  expect scoreboard(phone) == ["1", "1", "7"]
}

test "a file that isn't a sound backup changes nothing" {
  kicker = `{"id":"a","name":"Al"}`
  tab = open_tab("/club")
  choose_file(
    tab,
    each("not json", `{"kickers":[]}`, "\{\"kickers\":[{kicker},{kicker}],\"entries\":[]}").bytes,
  )
  expect tab.is_visible("That file isn't a backup of this diary. Nothing was changed.")
  expect tab.is_visible("Start your own") and tab.is_disabled("Download a backup")
}

// Each kicker's name and score, from the ladder.
fn scores(tab: BrowserTab) -> List<Text> {
  (names, totals) = (tab.texts(css("tbody a")), tab.texts(css("tbody td:nth-last-child(2)")))
  List.filled_by(names.size, i => "{names[i]} {totals[i]}").sorted()
}

test "restoring brings back what's gone, and changes nothing that's here" {
  tab = open_diary("/club", [("2027-03-01", [shot(30), shot(30, 5.0)])])

  // The backup has another name for Jo, a wide for her goal, no behind, and a goal that she's lost.
  restore_club(
    tab,
    [Kicker { id: "jo", name: "Joanne" }],
    [entry("2027-03-01-0", shot(30, 20.0)), entry("lost", shot(30, 1.0), turn: 5)],
  )
  expect tab.is_visible("Added 0 kickers and 1 kick.")
  tab.reload()
  expect scores(tab) == ["Jo 2.1 (13)"]
}

test "a backup has every kicker's kicks, and not just those of the one who's chosen" {
  kickers = [Kicker { id: "a", name: "Al" }, Kicker { id: "b", name: "Bo" }]
  entries = [
    entry("1", kicker_id: "a", turn: 1),
    entry("2", shot(30, 5.0), kicker_id: "b", day: "2019-06-01", turn: 2),
  ]
  tab = open_tab("/club")
  restore_club(tab, kickers, entries)
  tab.click("Download a backup")
  saved = json.decode<Club>(tab.downloads()[0].body.utf8_lossy())
  expect saved.kickers == kickers and saved.entries.sorted_by(it => it.turn) == entries
}

test "restored kickers don't take each other's names either" {
  tab = open_diary("/club", [])
  restore_club(
    tab,
    [Kicker { id: "a", name: "JO" }, Kicker { id: "b", name: "Jo (2)" }],
    [entry("1", kicker_id: "b", turn: 1)],
  )
  expect scores(tab) == ["JO (2) 0.0 (0)", "Jo (2) (2) 1.0 (6)", "Jo 0.0 (0)"]
}

test "two tabs that restore one backup add it once" {
  tabs = [open_diary("/club", []), open_tab("/club")]
  for tab in tabs {
    restore_club(tab, [Kicker { id: "a", name: "Al" }], [entry("1", kicker_id: "a", turn: 1)])
  }

  for tab in tabs { expect scores(tab) == ["Al 1.0 (6)", "Jo 0.0 (0)"] }
}

test "a backup can be restored even if the diary had a kick whose kicker has gone" {
  // One tab may log a kick just as another removes its kicker.
  home = open_diary("/club", [("2027-03-01", [shot(30)])])
  store_entry(home, entry("stray", kicker_id: "gone", turn: 9))
  home.reload()
  home.click("Download a backup")
  phone = open_tab("/club", browser: "phone")
  choose_file(phone, home.downloads()[0].body)
  expect phone.is_visible("Added 1 kicker and 1 kick.")
  expect phone.is_visible("Passed over 1 kick whose kicker isn't in the backup.")
}

test "a record survives a reload whatever its id in the backup was" {
  id = each("", "a/b", "..", "x".repeat(2000))
  tab = open_diary("/club", [])
  restore_club(tab, [Kicker { id, name: "Al" }], [entry(id, kicker_id: id, turn: 1)])
  tab.reload()
  expect scores(tab) == ["Al 1.0 (6)", "Jo 0.0 (0)"]
}

test "a backup that would leave no turn for the next kick is refused" {
  tab = open_diary("/club", [])
  restore_club(tab, [Kicker { id: "jo", name: "Jo" }], [entry("1", turn: Int.max_value())])
  expect tab.is_visible("That file isn't a backup of this diary. Nothing was changed.")
  tab.visit("/")
  tap_ground(tab, 0.0, 30.0)
  tap_posts(tab, 5.0)
  expect scoreboard(tab) == ["0", "1", "1"]
}

test "a backup still restores after a kick is logged on top of a turn of 10¹⁵" {
  home = open_tab("/club")
  restore_club(home, [jo], [entry("1", turn: 1_000_000_000_000_000)])
  home.visit("/")
  log_goal(home)
  home.click("Club")
  phone = open_tab("/club", browser: "phone")
  choose_file(phone, backup_of(home))
  expect phone.is_visible("Added 1 kicker and 2 kicks.")
}

test "a backup that was downloaded with a turn just over 10¹⁵ restores" {
  tab = open_tab("/club")
  restore_club(tab, [jo], [entry("1", turn: 1_000_000_000_000_001)])
  expect scores(tab) == ["Jo 1.0 (6)"]
}

// Jo's kicks as Log lists them, and then everyone's score.
fn kicks_and_scores(tab: BrowserTab) -> List<Text> {
  tab.click("Log")
  listed = listed_kicks(tab)
  tab.click("Club")
  listed + scores(tab)
}

test "whatever its records hold, a club's backup restores with all that it showed, in order" {
  set_time_limit(120s)
  turn = each(Int.min_value(), 1_000_000_000_000_000, highest_turn - 1, Int.max_value() - 9)

  // A record that's damaged may still be readable, and then may have another's id.
  (kick_id, kicker_id) = each(("second", "zed"), ("first", "jo"))
  home = open_diary("/", [])
  store_entry(home, entry("first", shot(30, 1.0), turn: turn + 1))
  home.store_file("kicks/second", json.encode(entry(kick_id, shot(30, 5.0), turn: turn)).bytes)
  home.store_file("kickers/zed", json.encode(Kicker { id: kicker_id, name: "Zed" }).bytes)
  for _ in 0..2 { log_goal(home) }
  shown = kicks_and_scores(home)
  expect shown[2..] == [
    "Goal from 30 m, in front 1.0 m right", "Behind from 30 m, in front 5.0 m right",
    "Jo 3.1 (19)", "Zed 0.0 (0)",
  ]

  phone = open_tab("/club", browser: "phone")
  choose_file(phone, backup_of(home))
  expect phone.is_visible("Added 2 kickers and 4 kicks.") and kicks_and_scores(phone) == shown
}

const al = Kicker { id: "al", name: "Al" }
const jo = Kicker { id: "jo", name: "Jo" }
const als_goal = entry("a1", kicker_id: "al", turn: 1)

const jos_kicks: List<Entry> = [
  entry("j1", turn: 2),
  entry("j2", shot(30, 1.0), turn: 3),
  entry("j3", shot(30, 5.0), turn: 4),
]

// Opens Club with Al and Jo, and then damages Jo's record.
fn open_without_jos_name() -> BrowserTab {
  tab = open_tab("/club")
  restore_club(tab, [al, jo], [als_goal] + jos_kicks)
  tab.store_file("kickers/jo", "\{".bytes)
  tab.reload()
  tab
}

fn warnings(tab: BrowserTab) -> List<Text> { tab.texts(css("main .alert")) }

test "a kicker whose record is damaged keeps their kicks, here and on another phone" {
  tab = open_without_jos_name()
  expect scores(tab) == ["Al 1.0 (6)", "Unknown kicker 2.1 (13)"]
  expect warnings(tab) == [
    "“Unknown kicker” stands in for 1 kicker whose record couldn't be read. Their kicks still count. Rename them on Club, or restore an earlier backup.",
  ]

  phone = open_tab("/club", browser: "phone")
  choose_file(phone, backup_of(tab))
  expect phone.is_visible("Added 2 kickers and 4 kicks.") and scores(phone) == scores(tab)

  rename(tab, "Unknown kicker", "Jo")
  tab.reload()
  expect scores(tab) == ["Al 1.0 (6)", "Jo 2.1 (13)"] and warnings(tab).is_empty()
}

test "an unknown kicker alone is a club, and can be logged for" {
  tab = open_without_jos_name()
  remove(tab, "Al")
  tab.visit("/")
  log_goal(tab)
  tab.visit("/club")
  expect scores(tab) == ["Unknown kicker 3.1 (19)"] and not tab.is_visible("Start your own")
}

test "an earlier backup brings back an unknown kicker's name" {
  tab = open_without_jos_name()
  restore_club(tab, [jo], [])
  expect tab.is_visible("Added 0 kickers and 0 kicks. Brought back 1 name.")
  tab.reload()
  expect scores(tab) == ["Al 1.0 (6)", "Jo 2.1 (13)"] and warnings(tab).is_empty()
}

test "a stand-in is numbered if the name is taken, whatever their id" {
  id = each("b", "", "a/b", "..", "x".repeat(2000))
  tab = open_tab("/club")
  restore_club(
    tab,
    [Kicker { id: "a", name: "unknown KICKER" }, Kicker { id, name: "Bo" }],
    [entry("1", kicker_id: id, turn: 1)],
  )
  tab.store_file("kickers/{id}", "".bytes)
  tab.reload()
  expect scores(tab) == ["Unknown kicker (2) 1.0 (6)", "unknown KICKER 0.0 (0)"]
}

test "a name comes back on another phone too, unless it was chosen there" {
  phone = open_tab("/club", browser: "phone")
  choose_file(phone, backup_of(open_without_jos_name()))
  chosen = each(none, some("Joey"), some("Unknown kicker"))
  if chosen is some(name) { rename(phone, "Unknown kicker", name) }
  restore_club(phone, [jo], [])
  expect scores(phone) == ["Al 1.0 (6)", "{chosen else "Jo"} 2.1 (13)"]
}

test "a stand-in's spot is cleared too when another tab removes them" {
  tab = open_without_jos_name()
  tab.click("Log")
  tab.type("Kicker", "Unknown kicker")
  tab.press_in(css("#pad"), "enter")
  remove(open_tab("/club"), "Unknown kicker")
  expect tab.is_visible("Unknown kicker was removed in another tab, so this one moved to Al.")
  expect tab.is_visible("Tap the spot on the ground.") and warnings(tab).is_empty()
}

test "renaming doesn't bring back someone whom another tab has just removed" {
  tab = open_without_jos_name()
  for step in ["Change Unknown kicker", "Rename"] { tab.click(step) }
  remove(open_tab("/club"), "Unknown kicker")
  tab.type("Name", "Jo")
  tab.click("Save")
  tab.reload()
  expect scores(tab) == ["Al 1.0 (6)"] and warnings(tab).is_empty()
}

test "records and backups from before there were stand-ins still open" {
  tab = open_tab("/club")
  tab.store_file("kickers/al", `{"id":"al","name":"Al"}`.bytes)
  choose_file(tab, old_backup(first_jo, []))
  tab.reload()
  expect scores(tab) == ["Al 0.0 (0)", "Jo 0.0 (0)"] and warnings(tab).is_empty()
}

test "a restore says how many kicks it passed over" {
  tab = open_tab("/club")
  restore_club(tab, [al], [als_goal] + jos_kicks[..2])
  expect tab.is_visible("Added 1 kicker and 1 kick.") and scores(tab) == ["Al 1.0 (6)"]
  expect tab.is_visible("Passed over 2 kicks whose kicker isn't in the backup.")
}

// Each has a number of goals of their own, by which their row is known whatever it's called.
table Player | goals: Int {
  al         | 1
  jo         | 2
  bo         | 3
}

type Mishap = damage(Player) | rename(Player) | remove(Player) | back_up | restore(u8) | new_phone

fn any_mishap(edit rng: random.Rng) -> Mishap {
  player = Player.all[rng.below(Player.all.size)]
  match rng.below(10) {
    0..=2 => :damage(player)
    3 => :rename(player)
    4 => :remove(player)
    5 => :back_up
    6..=8 => :restore(u8(rng.below(256)))
    else => :new_phone
  }
}

fn Player.score(self) -> Text { "{@goals}.0 ({6 * @goals})" }

fn shown_name(tab: BrowserTab, player: Player) -> Text? {
  scores(tab).filter_map(row => row.strip_suffix(" {player.score()}").map(it => "{it}")).first()
}

// `names` has everyone who should be in the club, with none for a name that has been lost.
fn expect_club(tab: BrowserTab, names: Map<Player, Text?>) {
  expect tab.is_visible("Start your own") == names.is_empty()
  expect warnings(tab).is_empty() == names.all((_, name) => name is not none)
  if names.is_empty() { return }
  expect Set.of(tab.texts(css("tbody a"))).size == names.size and scores(tab).size == names.size
  for player, name in names {
    shown = shown_name(tab, player) else panic("{player.name}'s kicks are hidden")
    expect if name is some(real) { shown == real } else { shown.starts_with("Unknown kicker") }
  }
}

test "whatever is damaged, renamed, removed or restored, only a removal hides anyone's kicks" {
  set_time_limit(120s)
  var rng = random.new(each(0..8))
  var tab = open_tab("/club")
  restore_club(
    tab,
    Player.all.map(it => Kicker { id: it.name, name: it.name }),
    Player.all.flat_map(
      it => List.filled_by(it.goals, i => entry("{it.name}{i}", kicker_id: it.name, turn: i))
    ),
  )

  var names = Map.of(Player.all, it => (it, some("{it.name}")))
  var backups = [(backup_of(tab), names)].list()
  for step in 0..12 {
    match any_mishap(edit rng) {
      :damage(player) => if names.has(player) {
        tab.store_file("kickers/{player.name}", `{"name":""}`.bytes)
        names[player] = none
      }
      :rename(player) => if shown_name(tab, player) is some(shown) {
        rename(tab, shown, "Name {step}")
        names[player] = some("Name {step}")
      }
      :remove(player) => if shown_name(tab, player) is some(shown) {
        remove(tab, shown)
        names.retain((other, _) => other != player)

        // Another tab logs a last kick for them, which mustn't bring them back.
        store_entry(tab, entry("{player.name}0", kicker_id: player.name))
      }
      :back_up => if not names.is_empty() { backups.push((backup_of(tab), names)) }
      :restore(pick) => {
        (file, saved_names) = backups[Int(pick) % backups.size]
        choose_file(tab, file)
        for player, name in saved_names {
          if names.get(player) is not some(some(_)) { names[player] = name }
        }
      }
      :new_phone => if not names.is_empty() {
        file = backup_of(tab)
        tab = open_tab("/club", browser: "phone {step}")
        choose_file(tab, file)
      }
    }

    expect_club(tab, names)
  }

  tab.reload()
  expect_club(tab, names)
}

const nudge = "Time for a backup."
const no_backup_yet = "No backup has been downloaded in this browser."

// Opens Log with 49 kicks, shared between two kickers, and one more that's nobody's.
fn open_with_49_kicks() -> BrowserTab {
  tab = open_diary("/club", [("2027-02-22", shots(48, 30))])
  restore_club(tab, [al], [als_goal])
  store_entry(tab, entry("stray", kicker_id: "gone", turn: 9))
  tab.reload()
  expect tab.is_visible(no_backup_yet)
  tab.click("Log")
  tab
}

test "the 50th kick brings a reminder, which a download ends for 14 days" {
  set_time_limit(120s)
  tab = open_with_49_kicks()
  tab.press_in(css("#pad"), "enter")
  expect not tab.is_visible(nudge)
  tab.press("enter")
  expect tab.is_visible(nudge)

  other_tab = open_tab("/")
  if each(false, true) { tab.click("Club") }
  expect json.decode<Club>(backup_of(tab).utf8_lossy()).without_strays().entries.size == 50
  expect not tab.is_visible(nudge) and not other_tab.is_visible(nudge)
  tab.visit("/club")
  expect tab.is_visible("A backup was last downloaded in this browser on Mar 1, 2027.")

  tab.click("Log")
  other_tab.close()
  wait(24h * 13)
  tab.visit("/")
  expect tab.value("Day") == "2027-03-14" and not tab.is_visible(nudge)
  wait(24h)
  expect tab.value("Day") == "2027-03-15" and tab.is_visible(nudge)
}

fn pad_boxes(tab: BrowserTab) -> List<test_tabs.BoundingBox> {
  tab.bounding_boxes(css("#posts, #ground"))
}

test "the reminder comes and goes without moving the posts or the ground, or covering them" {
  set_time_limit(120s)
  tab = open_with_49_kicks()
  tab.resize(each(320, 390, 900, 1280), 800)
  tap_ground(tab, 0.0, 30.0)
  boxes = pad_boxes(tab)
  tap_posts(tab, 0.0)
  expect tab.is_visible(nudge) and pad_boxes(tab) == boxes
  expect not tab.bounding_box("Download a backup").overlaps(tab.bounding_box(css(".frame")))
  expect not tab.overflows_horizontally(css("html"))
  tab.click("Download a backup")
  expect not tab.is_visible(nudge) and pad_boxes(tab) == boxes
}

test "the sample has no reminder, and a restore isn't a backup" {
  tab = open_tab("/")
  expect not tab.is_visible(nudge)
  tab.click("Club")
  restore_club(tab, [jo], List.filled_by(50, i => entry("{i}", turn: i)))
  expect tab.is_visible(no_backup_yet)
  tab.click("Log")
  expect tab.is_visible(nudge)
}

test "a last backup that's unreadable, or far in the future, doesn't silence the reminder" {
  (saved, is_shown) = each(("\{", true), (`"2031-01-01"`, true), (`"2027-03-02"`, false))
  tab = open_diary("/", [("2027-02-22", shots(50, 30))])
  tab.store(:local, "last-backup", saved)
  expect tab.is_visible(nudge) == is_shown
}

test "a backup that's downloaded as soon as the date has changed has the new day"
    with Clock = nearly_midnight() {
  tab = open_diary("/club", [])
  wait(40s)
  tab.click("Download a backup")
  expect tab.is_visible("A backup was last downloaded in this browser on Mar 2, 2027.")
}
