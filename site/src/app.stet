// A football club's log of shots at goal. Each screen has a file in screens/.
import calls { CallError }
import widgets/dialog
import ./keeping { BrowserKeeper, Keeper }
import ./layout { Layout }
import ./screens/ladder
import ./screens/log
import ./screens/practice
import ./screens/progress
import ./screens/territory
import ./state/store

with Keeper = BrowserKeeper {}

// Removing a kicker takes their whole diary with them.
claim before store.remove_kicker(_) { dialog.confirm returned true }

// Once they have a kind, a kicker's old kicks can only be changed back one at a time.
claim before store.fill_in_kinds(_, _) { dialog.confirm returned true }

view NotFound(error: CallError) at else in Layout {
  <title>"Not found · Goal Kicking Diary"</title>
  <h1>"Out of bounds"</h1>
  <p>"{error.message} " <a href="/">"Go back to the ground."</a></p>
}
