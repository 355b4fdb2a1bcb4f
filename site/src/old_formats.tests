// Records and backups as earlier versions of the page wrote them. They're spelled out here, so that
// they can't change along with the program's types.
import json
import test_tabs { BrowserTab, css, open_tab, wait }
import ./steps {
  ask_to_fill_in, backed_up, backup_of, choose_file, choose_kind, copy_diary, log_number, numbers,
  open_diary, scores, tap_ground, tap_posts, warnings,
}

with test_tabs

// One of Jo's kicks from 30 m in front, from before kicks had times or kinds.
fn old_record(id: Str, turn: Int, metres_right: Int, day: Str = "2027-03-01") -> Text {
  json.fill(
    `{"id":?,"kicker_id":"jo","day":?,"turn":?,"kick":{"from":{"across":0,"out":300},"ending":{"crossed":?}}}`,
    id,
    day,
    turn,
    10 * metres_right,
  )
}

// Jo's own record, from before there were stand-ins and from after.
const first_jo = `{"id":"jo","name":"Jo"}`
const later_jo = `{"id":"jo","name":"Jo","is_stand_in":false}`

fn old_backup(kicker: Str, records: [Text]) -> List<u8> {
  concat([`{"kickers":[`, kicker, `],"entries":[`, records.join(","), "]}"])
}

test "a kick that was saved before there were kinds is Not recorded" {
  tab = open_diary("/", [])
  tab.store_file("kicks/old", old_record("old", 1, 5).bytes)
  tab.reload()
  expect backed_up(tab) == ["Jo: Behind, Not recorded"]
}

test "records and backups from before there were stand-ins still open" {
  tab = open_tab("/club")
  tab.store_file("kickers/al", `{"id":"al","name":"Al"}`.bytes)
  choose_file(tab, old_backup(first_jo, []))
  tab.reload()
  expect scores(tab) == ["Al 0.0 (0)", "Jo 0.0 (0)"] and warnings(tab).is_empty()
}

test "kicks that were already saved keep their order, and come before any that's logged now" {
  set_time_limit(120s)

  // The middle three are tied, as a restore could leave them.
  last_turn = each(3, 1_000_000_000_000_001)
  old = [("z", 1, 1), ("c", 2, 4), ("a", 2, 2), ("b", 2, 3), ("d", last_turn, 5)]
  first = open_diary("/", [])
  for (id, turn, number) in old {
    first.store_file("kicks/{id}", old_record(id, turn, number).bytes)
  }

  first.reload()
  expect numbers(first) == [1, 2, 3, 4, 5]

  second = open_tab("/club", browser: "second")
  records = old.map(((id, turn, number)) => old_record(id, turn, number))
  choose_file(second, old_backup(first_jo, records))
  second.click("Log")
  for number in [6, 7] { log_number(first, number) }
  wait(1s)
  log_number(second, 8)
  copy_diary(first, second)
  expect numbers(second) == [1, 2, 3, 4, 5, 6, 7, 8]
}

// Each row of Territory's table, as far as its count of kicks.
fn kinds_and_counts(tab: BrowserTab) -> List<Text> {
  tab.visit("/territory")
  tab.texts(css("#kinds td:nth-child(-n + 2)"))
}

test "an old backup's kicks are matched once they're given a kind, which then stays" {
  set_time_limit(120s)

  // These are twelve kicks from 30 m, 5 m off.
  backup = old_backup(later_jo, List.filled_by(12, turn => {
    old_record("old-{turn}", turn, if turn % 2 == 0 { -5 } else { 5 }, day: "2027-02-01")
  }))

  tab = open_tab("/club")
  choose_file(tab, backup)
  expect kinds_and_counts(tab) == ["Not recorded", "12"]
  tab.click("Log")
  choose_kind(tab, :right_set_shot)
  tap_ground(tab, 0.0, 30.0)
  for turn in 0..12 {
    tap_posts(tab, if turn % 2 == 0 { -1.0 } else { 1.0 })
  }

  for (answer, verdict) in [("Cancel", "Can't tell yet"), ("Change kind", "Improving")] {
    tab.click("Log")
    ask_to_fill_in(tab, :right_set_shot)
    expect tab.is_visible("Change Jo's 12 “Not recorded” kicks to “Right-foot set shot”?")
    tab.click(answer)
    tab.click("Progress")
    expect tab.texts(css(".judgement h2")) == [verdict]
  }

  expect tab.has_text(css(".judgement"), "Over 12 matched shots, accuracy is up 40 marks")
  tab.click("Club")
  choose_file(tab, backup)
  expect tab.is_visible("Added 0 kickers and 0 kicks.")
  phone = open_tab("/club", browser: "phone")
  choose_file(phone, backup_of(tab))
  for it in [tab, phone] { expect kinds_and_counts(it) == ["Right-foot set shot", "24"] }
}
