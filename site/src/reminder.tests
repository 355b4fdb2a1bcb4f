// The reminder to download a backup.
import json
import test_tabs { BrowserTab, css, open_tab, wait }
import ./rules/club { Club }
import ./rules/helpers { al, entry, jo, shots }
import ./steps {
  backup_of, nearly_midnight, open_diary, restore_club, store_entry, tap_ground, tap_posts,
}

with test_tabs

const nudge = "Time for a backup."
const no_backup_yet = "No backup has been downloaded in this browser."

// Opens Log with 49 kicks, shared between two kickers, and one more that's nobody's.
fn open_with_49_kicks() -> BrowserTab {
  tab = open_diary("/club", [("2027-02-22", shots(48, 30))])
  restore_club(tab, [al], [entry("a1", kicker_id: "al", turn: 1)])
  store_entry(tab, entry("stray", kicker_id: "gone", turn: 9))
  tab.reload()
  expect tab.is_visible(no_backup_yet)
  tab.click("Log")
  tab
}

test "the 50th kick brings a reminder, which a download ends for 14 days" {
  set_time_limit(120s)
  tab = open_with_49_kicks()
  tab.press_in(css("#pad"), "enter")
  expect not tab.is_visible(nudge)
  tab.press("enter")
  expect tab.is_visible(nudge)

  other_tab = open_tab("/")
  if each(false, true) { tab.click("Club") }
  expect json.decode<Club>(backup_of(tab).utf8_lossy()).without_strays().entries.size == 50
  expect not tab.is_visible(nudge) and not other_tab.is_visible(nudge)
  tab.visit("/club")
  expect tab.is_visible("A backup was last downloaded in this browser on Mar 1, 2027.")

  tab.click("Log")
  other_tab.close()
  wait(24h * 13)
  tab.visit("/")
  expect tab.value("Day") == "2027-03-14" and not tab.is_visible(nudge)
  wait(24h)
  expect tab.value("Day") == "2027-03-15" and tab.is_visible(nudge)
}

fn pad_boxes(tab: BrowserTab) -> List<test_tabs.BoundingBox> {
  tab.bounding_boxes(css("#posts, #ground"))
}

test "the reminder comes and goes without moving the posts or the ground, or covering them" {
  set_time_limit(120s)
  tab = open_with_49_kicks()
  tab.resize(each(320, 390, 900, 1280), 800)
  tap_ground(tab, 0.0, 30.0)
  boxes = pad_boxes(tab)
  tap_posts(tab, 0.0)
  expect tab.is_visible(nudge) and pad_boxes(tab) == boxes
  expect not tab.bounding_box("Download a backup").overlaps(tab.bounding_box(css(".frame")))
  expect not tab.overflows_horizontally(css("html"))
  tab.click("Download a backup")
  expect not tab.is_visible(nudge) and pad_boxes(tab) == boxes
}

test "the sample has no reminder, and a restore isn't a backup" {
  tab = open_tab("/")
  expect not tab.is_visible(nudge)
  tab.click("Club")
  restore_club(tab, [jo], List.filled_by(50, i => entry("{i}", turn: i)))
  expect tab.is_visible(no_backup_yet)
  tab.click("Log")
  expect tab.is_visible(nudge)
}

test "a last backup that's unreadable, or far in the future, doesn't silence the reminder" {
  (saved, is_shown) = each(("\{", true), (`"2031-01-01"`, true), (`"2027-03-02"`, false))
  tab = open_diary("/", [("2027-02-22", shots(50, 30))])
  tab.store(:local, "last-backup", saved)
  expect tab.is_visible(nudge) == is_shown
}

test "a backup that's downloaded as soon as the date has changed has the new day"
    with Clock = nearly_midnight() {
  tab = open_diary("/club", [])
  wait(40s)
  tab.click("Download a backup")
  expect tab.is_visible("A backup was last downloaded in this browser on Mar 2, 2027.")
}
