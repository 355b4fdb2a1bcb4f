// Things that a person does on the page, for its tests. Places are in metres.
import test_tabs { BrowserTab, css }

pub fn tap_ground(tab: BrowserTab, across: F64, out: F64) {
  tab.point_at(css("#ground"), across * 10.0, out * 10.0)
  press(tab)
}

pub fn tap_posts(tab: BrowserTab, across: F64) {
  tab.point_at(css("#posts"), across * 10.0, 30.0)
  press(tab)
}

fn press(tab: BrowserTab) {
  tab.pointer_down()
  tab.pointer_up()
}

// Goals, behinds and points.
pub fn scoreboard(tab: BrowserTab) -> List<Text> { tab.texts(css(".scoreboard dd")) }
