// The club that the page shows, and whose diary is open.
import locale
import page
import storage
import time { Date }
import ./rules/club { Entry, Kicker, Session, kicks_in }
import ./rules/kick { Kick }
import ./rules/profile { Profile }
import ./rules/sample { sample_club }

pub var today = local_today()

var sample = sample_club(@today)

// Each tab has its own choice, so that one tab can't switch kickers under another's finger.
live chosen_id = storage.slot("kicker", "", area: :tab)

pub live club = @sample

pub live kicker: Kicker =
  @club.kickers.first_where(it => it.id == @chosen_id.value) else @club.kickers[0]

pub live sessions: List<Session> = @club.sessions_of(@kicker.id)
pub live profile = Profile.learn(kicks_in(@sessions))

fn local_today() -> Date {
  locale.local_date(Clock.now()) else panic("the device's clock is out of range")
}

// A phone may have the page open from one training night to the next.
task follow_the_calendar {
  loop {
    await sleep(1m)
    @today = local_today()
  }
}

pub fn choose(kicker_id: Str) { @chosen_id.set(kicker_id) }

pub fn log(day: Date, kick: Kick) -> Entry {
  entry = Entry { id: page.uuid(), kicker_id: @kicker.id, day, turn: @club.next_turn(), kick }
  put_entry(entry)
  entry
}

pub fn put_entry(entry: Entry) { @sample.entries.push(entry) }

pub fn remove_entry(id: Str) { @sample.entries.retain(entry => entry.id != id) }
