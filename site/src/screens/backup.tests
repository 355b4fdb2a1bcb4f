import test_tabs { BrowserTab, css, open_tab }
import ../rules/helpers { crossing, falling, spot }
import ../steps { enter_kicker, open_diary, scoreboard }

with test_tabs

fn choose_file(tab: BrowserTab, contents: [u8]) {
  tab.add_file("backup.json", "application/json", contents)
  tab.type(css("input[type=file]"), "backup.json")
}

test "a backup carries a diary to another phone, once, beside a kicker of the same name" {
  kicks = [
    crossing(spot(0, 30), 1.0), crossing(spot(9, 20), -5.0), falling(spot(0, 50), spot(0, 9)),
  ]
  home = open_diary("/club", [("2027-03-01", kicks)])
  home.click("Download a backup")
  [file] = home.downloads() else panic("there should be one download")
  expect file.name == "goal-kicking-2027-03-01.json"

  phone = open_tab("/", browser: "phone")
  enter_kicker(phone, "Jo")
  phone.click("Club")
  choose_file(phone, file.body)
  expect phone.is_visible("Added 1 kicker and 3 kicks.")
  choose_file(phone, file.body)
  expect phone.is_visible("Added 0 kickers and 0 kicks.")
  phone.visit("/")
  phone.type("Kicker", "Jo (2)")
  expect scoreboard(phone) == ["1", "1", "7"]
}

test "a file that isn't a sound backup changes nothing" {
  kicker = `{"id":"a","name":"Al"}`
  tab = open_tab("/club")
  choose_file(
    tab,
    each("not json", `{"kickers":[]}`, "\{\"kickers\":[{kicker},{kicker}],\"entries\":[]}").bytes,
  )
  expect tab.is_visible("That file isn't a backup of this diary. Nothing was changed.")
  expect tab.is_visible("Start your own") and tab.is_disabled("Download a backup")
}
