import test_tabs { open_tab }
import ./rules/helpers { shot, shots, taken_as }
import ./steps { open_diary }

with test_tabs

test "a kind that was picked for one kicker isn't carried over to the next" {
  (address, opening) =
    each(("/territory", "right_set_shot"), ("/practice", "right_set_shot"), ("/progress", "all"))

  // Both of them take left-foot set shots.
  tab = open_tab(address)
  tab.type("Kicker", "Col Bourke")
  tab.type("Showing", "Left-foot set shot")
  tab.type("Kicker", "Mick Russo")
  expect tab.value("Showing") == opening
}

test "a picked kind gives way while it has no kicks, and is shown again once it has" {
  (address, usual) =
    each(("/territory", "right_set_shot"), ("/practice", "right_set_shot"), ("/progress", "all"))
  kicks = taken_as(:left_snap, [shot(30)]) + taken_as(:right_set_shot, shots(2, 30))
  tab = open_diary(address, [("2027-03-01", kicks)])
  tab.type("Showing", "Left-foot snap")
  other = open_tab("/")
  other.click("Remove kick 1")
  expect tab.value("Showing") == usual
  other.click("Put it back")
  expect tab.value("Showing") == "left_snap"
}
