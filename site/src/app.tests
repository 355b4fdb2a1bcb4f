import test_tabs { css, open_tab }

with test_tabs

test "the chosen kicker's territory is shown, and they stay chosen after a reload" {
  tab = open_tab("/territory")
  tab.type("Kicker", "Priya Nair")
  tab.reload()
  expect tab.name_of(css("#ground")) == "Priya Nair's territory"
  expect tab.count(css("#ground .zone")) == 3 and tab.count(css("#ground .mark")) == 60
}

test "a wrong address leads back to the ground" {
  tab = open_tab("/nowhere")
  expect tab.is_visible("Out of bounds") and tab.is_visible("Go back to the ground.")
}
