import ./helpers { two_kickers }

test "a kicker's sessions are in date order, even if one was logged late" {
  sessions = sessions_of(two_kickers, "t")
  expect sessions.map(session => "{session.day}") == ["2027-02-02", "2027-02-09"]
  expect sessions.map(session => session.entries.map(it => it.id).join("")) == ["a", "bc"]
  expect sessions_of(two_kickers, "nobody").is_empty()
}
