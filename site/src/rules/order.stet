// The order of kicks.
//
// Each kick is stamped as it's logged, and a later kick has a later stamp. A diary goes by day, and
// each day goes by stamp. Two phones can give out one stamp, and then the kicks' ids settle it, the
// same way on every phone.
import json { Json }
import time { Date }
import ./club { Entry }

// The time is in milliseconds, and orders different phones' kicks. It stands still while a phone's
// clock is behind it, and then the turn takes over. Kicks from before there were times have 0.
pub data Stamp { logged_at: Int, turn: Int }
pub Stamp is Json
pub Stamp is Ordered

pub const no_stamp = Stamp { logged_at: 0, turn: 0 }

pub fn Stamp.of(entry: Entry) -> Stamp { Stamp { logged_at: entry.logged_at, turn: entry.turn } }

// Where a kick comes in its kicker's diary.
pub fn place_of(entry: Entry) -> (Date, Int, Int, Str) {
  (entry.day, entry.logged_at, entry.turn, entry.id)
}

// This needn't be the last in their diary, since a kick can be logged for an earlier day.
pub fn last_logged(entries: [Entry], kicker_id: Str) -> Entry? {
  theirs = entries.filter(entry => entry.kicker_id == kicker_id)
  theirs.max_by(entry => (Stamp.of(entry), place_of(entry)))
}

fn next_turn(entries: [Entry]) -> Int {
  claim every entry in entries { entry.turn < result }

  (entries.map(entry => entry.turn).max() else 0) + 1
}

pub fn latest_stamp(entries: [Entry]) -> Stamp {
  claim every entry in entries { Stamp.of(entry) <= result }

  entries.map(Stamp.of).max() else no_stamp
}

// `seen` is the latest stamp that this phone has ever had. Its kick may be away, and come back.
pub fn next_stamp(entries: [Entry], seen: Stamp, now: Int) -> Stamp {
  // Whatever the clock says, a new kick comes after every other.
  claim seen < result and every entry in entries { Stamp.of(entry) < result }

  // It has the clock's time, unless some kick has had a later one.
  claim result.logged_at >= now
  claim if now >= 0
      and now >= seen.logged_at
      and every entry in entries { now >= entry.logged_at } {
    result.logged_at == now
  }

  last = max(seen, latest_stamp(entries))
  if now > last.logged_at { return Stamp { logged_at: now, turn: next_turn(entries) } }
  Stamp { logged_at: last.logged_at, turn: max(last.turn + 1, next_turn(entries)) }
}
