// Records and backups as earlier versions of the page wrote them. They're spelled out here, so that
// they can't change along with the program's types.
import json
import test_tabs
import ./steps { backed_up, open_diary }

with test_tabs

// One of Jo's kicks from 30 m in front, from before kicks had times or kinds.
pub fn old_record(id: Str, turn: Int, metres_right: Int, day: Str = "2027-03-01") -> Text {
  json.fill(
    `{"id":?,"kicker_id":"jo","day":?,"turn":?,"kick":{"from":{"across":0,"out":300},"ending":{"crossed":?}}}`,
    id,
    day,
    turn,
    10 * metres_right,
  )
}

// Jo's own record, from before there were stand-ins and from after.
pub const first_jo = `{"id":"jo","name":"Jo"}`
pub const later_jo = `{"id":"jo","name":"Jo","is_stand_in":false}`

pub fn old_backup(kicker: Str, records: [Text]) -> List<u8> {
  concat([`{"kickers":[`, kicker, `],"entries":[`, records.join(","), "]}"])
}

test "a kick that was saved before there were kinds is Not recorded" {
  tab = open_diary("/", [])
  tab.store_file("kicks/old", old_record("old", 1, 5).bytes)
  tab.reload()
  expect backed_up(tab) == ["Jo: Behind, Not recorded"]
}
