// Things that a person does on the page, for its tests. Places are in metres.
import clock { FakeClock }
import json
import test_tabs { BrowserTab, css, open_tab, role }
import ./rules/club { Club, Entry, Kicker }
import ./rules/helpers { entry, jo }
import ./rules/kick { Kick }
import ./rules/kind { Kind }

// The sample club didn't train on this day.
pub const quiet_day = "/?day=2027-02-28"

// Opens the page with a saved kicker, Jo, who has a session on each of these days.
pub fn open_diary(address: Str, sessions: [(Text, List<Kick>)]) -> BrowserTab {
  tab = open_tab(address)
  tab.store_file("kickers/jo", json.encode(jo).bytes)
  for (day, kicks) in sessions {
    for turn, kick in kicks {
      store_entry(tab, entry("{day}-{turn}", kick, day: day, turn: turn))
    }
  }

  tab.reload()
  tab
}

// The page hears of it as if another tab had saved it.
pub fn store_entry(tab: BrowserTab, saved: Entry) {
  tab.store_file("kicks/{saved.id}", json.encode(saved).bytes)
}

// It's 23:59:30 on 1 March, so the date will change halfway through the page's first minute, with
// no timer to say so. That's also what a phone sees as it wakes, days later.
pub fn nearly_midnight() -> FakeClock { FakeClock { ms: 1_803_945_570_000 } }

pub fn enter_kicker(tab: BrowserTab, name: Str) {
  tab.click("Add kicker")
  tab.type("Name", name)
  tab.click("Save")
}

pub fn choose_file(tab: BrowserTab, contents: [u8]) {
  tab.add_file("backup.json", "application/json", contents)
  tab.type(css("input[type=file]"), "backup.json")
}

pub fn restore_club(tab: BrowserTab, kickers: List<Kicker>, entries: List<Entry>) {
  choose_file(tab, json.encode(Club { kickers, entries }).bytes)
}

pub fn rename(tab: BrowserTab, name: Str, new_name: Str) {
  for step in ["Change {name}", "Rename"] { tab.click(step) }
  tab.type("Name", new_name)
  tab.click("Save")
}

pub fn remove(tab: BrowserTab, name: Str) {
  for step in ["Change {name}", "Remove", "Remove kicker"] { tab.click(step) }
}

pub fn tap_ground(tab: BrowserTab, across: F64, out: F64) {
  tab.point_at(css("#ground"), across * 10.0, out * 10.0)
  press(tab)
}

pub fn tap_posts(tab: BrowserTab, across: F64) {
  tab.point_at(css("#posts"), across * 10.0, 30.0)
  press(tab)
}

fn press(tab: BrowserTab) {
  tab.pointer_down()
  tab.pointer_up()
}

// The first Enter picks the last spot again, or 30 m in front, and the second is dead centre.
pub fn log_goal(tab: BrowserTab) {
  for _ in 0..2 { tab.press_in(css("#pad"), "enter") }
}

// The day's list on Log, latest first.
pub fn listed_kicks(tab: BrowserTab) -> List<Text> { tab.texts(css(".kicks li div")) }

// The same list, with just the outcome of each kick.
pub fn outcomes(tab: BrowserTab) -> List<Text> { tab.texts(css(".kicks strong")) }

// Goals, behinds and points.
pub fn scoreboard(tab: BrowserTab) -> List<Text> { tab.texts(css(".scoreboard dd")) }

pub fn choose_kind(tab: BrowserTab, kind: Kind) { tab.type("Kind of kick", kind.label) }

pub fn chosen_kind(tab: BrowserTab) -> Kind? { Kind.from_name(tab.value("Kind of kick")) }

pub fn backup_of(tab: BrowserTab) -> List<u8> {
  tab.click("Download a backup")
  tab.downloads().last()?.body else panic("nothing was downloaded")
}

// Gives a kind to the open kicker's unrecorded kicks, up to the question.
pub fn ask_to_fill_in(tab: BrowserTab, kind: Kind) {
  tab.click("Give them a kind")
  tab.click(role(:menuitem, kind.label))
}

// Goes to Log, and reads "Your chance" from a spot.
pub fn chance_from(tab: BrowserTab, across: F64, out: F64) -> Text {
  tab.click("Log")
  tab.press_in(css("#pad"), "escape")
  tap_ground(tab, across, out)
  tab.texts(css(".shot dd"))[2]
}

// Every kick in the club's backup, in the order that they were logged.
pub fn backed_up(tab: BrowserTab) -> List<Text> {
  tab.click("Club")
  club = json.decode<Club>(backup_of(tab).utf8_lossy())
  club.entries.sorted_by(it => it.turn).map(entry => {
    name = club.kicker(entry.kicker_id)?.name else "Nobody"
    "{name}: {entry.kick.outcome().label}, {entry.kick.kind.label}"
  })
}

// Each kicker's name and score, from the ladder on Club.
pub fn scores(tab: BrowserTab) -> List<Text> {
  (names, totals) = (tab.texts(css("tbody a")), tab.texts(css("tbody td:nth-last-child(2)")))
  List.filled_by(names.size, i => "{names[i]} {totals[i]}").sorted()
}

// The page's own alerts, without its toasts.
pub fn warnings(tab: BrowserTab) -> List<Text> { tab.texts(css("main .alert")) }

// Each kick is known by its number, which is how many metres right it crossed.
pub fn log_number(tab: BrowserTab, number: Int) {
  tab.press_in(css("#pad"), "enter")
  for _ in 0..number / 5 { tab.press("shift+right") }
  for _ in 0..number % 5 { tab.press("right") }
  tab.press("enter")
}

// The numbers of the kicks in the day's list, oldest first.
pub fn numbers(tab: BrowserTab) -> List<Int> {
  tab.texts(css(".kicks li div small"))
    .reversed()
    .map(text => text.cut('.').0.to_int() else panic("not a numbered kick"))
}

// Restores one phone's backup on another, and leaves them both on Log.
pub fn copy_diary(from: BrowserTab, to: BrowserTab) {
  for tab in [from, to] { tab.click("Club") }
  choose_file(to, backup_of(from))
  for tab in [from, to] { tab.click("Log") }
}
