import test_tabs { css, open_tab }
import ./steps { enter_kicker, scoreboard }

type FakeKeeper {}

FakeKeeper is Keeper {
  fn ask_to_keep_storage(self) -> Keeper.ask_to_keep_storage { :agreed }
}

test "the browser is asked to keep a club's own diary, which works whatever it answers"
    with test_tabs, Keeper = FakeKeeper {} {
  Keeper.ask_to_keep_storage.answer_next(each(:agreed, :refused, :malformed))
  tab = open_tab("/")
  for _ in 0..2 { tab.press_in(css("#pad"), "enter") }
  expect Keeper.ask_to_keep_storage.calls.size == 0
  enter_kicker(tab, "Jo")
  for _ in 0..2 { tab.press_in(css("#pad"), "enter") }
  expect Keeper.ask_to_keep_storage.calls.size == 1
  tab.reload()
  expect Keeper.ask_to_keep_storage.calls.size == 2 and scoreboard(tab) == ["1", "0", "6"]
}
