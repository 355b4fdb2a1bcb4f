import test_tabs { open_tab }
import ./steps { enter_kicker, log_goal, scoreboard }

type FakeKeeper {}

FakeKeeper is Keeper {
  fn ask_to_keep_storage(self) -> Keeper.ask_to_keep_storage { :agreed }
}

test "the browser is asked to keep a club's own diary, which works whatever it answers"
    with test_tabs, Keeper = FakeKeeper {} {
  Keeper.ask_to_keep_storage.answer_next(each(:agreed, :refused, :malformed))
  tab = open_tab("/")
  log_goal(tab)
  expect Keeper.ask_to_keep_storage.calls.size == 0
  enter_kicker(tab, "Jo")
  log_goal(tab)
  expect Keeper.ask_to_keep_storage.calls.size == 1
  tab.reload()
  expect Keeper.ask_to_keep_storage.calls.size == 2 and scoreboard(tab) == ["1", "0", "6"]
}
