// Logs a new kick, with a stamp that puts it after every kick that this phone has had.
import page
import storage
import time { Date }
import ../rules/club { Entry }
import ../rules/kick { Kick }
import ../rules/order { Stamp, latest_stamp, next_stamp, no_stamp }
import ./diary
import ./store

// The latest stamp that this tab has seen, and that any in this browser has outside the sample.
var seen_in_tab = no_stamp
live seen_in_browser = storage.slot("latest-stamp", no_stamp, shows_notice: false)

live latest = latest_stamp(store.club.entries)

// A removed kick can come back, by "Put it back" or a restore. Whatever was logged meanwhile has to
// come after it, even if the clock has been set back.
task remember_the_latest_stamp {
  restart on @latest

  stamp = @latest
  @seen_in_tab = max(@seen_in_tab, stamp)
  if not store.is_sample and stamp > @seen_in_browser.value {
    @seen_in_browser.change(seen => seen = max(seen, stamp))
  }
}

pub fn log(day: Date, kick: Kick) -> Entry {
  Stamp { logged_at, turn } =
    next_stamp(store.club.entries, max(@seen_in_tab, @seen_in_browser.value), Clock.now().ms())
  entry = Entry { id: page.uuid(), kicker_id: diary.kicker.id, day, logged_at, turn, kick }
  store.put_entry(entry)
  entry
}
