// The club that the page shows, and whose diary is open.
import locale
import storage
import time { Date }
import ./rules/club { Kicker, Session, kicks_in }
import ./rules/profile { Profile }
import ./rules/sample { sample_club }

pub var today = local_today()

var sample = sample_club(@today)

// Each tab has its own choice, so that one tab can't switch kickers under another's finger.
live chosen_id = storage.slot("kicker", "", area: :tab)

pub live club = @sample

pub live kicker: Kicker =
  @club.kickers.first_where(it => it.id == @chosen_id.value) else @club.kickers[0]

pub live sessions: List<Session> = @club.sessions_of(@kicker.id)
pub live profile = Profile.learn(kicks_in(@sessions))

fn local_today() -> Date {
  locale.local_date(Clock.now()) else panic("the device's clock is out of range")
}

pub fn choose(kicker_id: Str) { @chosen_id.set(kicker_id) }
