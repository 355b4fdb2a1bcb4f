import test_tabs { css }
import ./steps { enter_kicker, open_diary }

with test_tabs

test "a name has to be given, short and new" {
  tab = open_diary("/", [])
  enter_kicker(tab, "  ")
  expect tab.is_visible("Give the kicker a name.")
  tab.type("Name", "x".repeat(31))
  tab.click("Save")
  expect tab.is_visible("A name can have up to 30 characters.")
  tab.type("Name", " JO")
  tab.click("Save")
  expect tab.is_visible("The club already has a kicker with that name.")
  tab.click("Cancel")
  tab.click("Add kicker")
  expect tab.value("Name") == "" and tab.count(css(".heading option")) == 1
}
