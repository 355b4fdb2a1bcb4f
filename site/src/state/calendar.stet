// What day it is, where the kicker is.
import locale
import time { Date }

pub var today = local_today()

fn local_today() -> Date {
  locale.local_date(Clock.now()) else panic("the device's clock is out of range")
}

pub fn refresh() { @today = local_today() }

task follow_the_clock {
  loop {
    await sleep(1m)
    refresh()
  }
}

// A phone may have the page open from one training night to the next, and its timers stand still
// while it's asleep.
task catch_up_on_waking {
  loop {
    await Window.wait_for(["visibilitychange"])
    refresh()
  }
}
