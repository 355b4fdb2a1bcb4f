// The club's kickers, and every kick that they've logged.
import json { Json }
import time { Date }
import unicode
import ./kick { Kick }
import ./progress { Progress }

pub const longest_name = 30

// A kicker's form is judged over this many of their latest sessions.
pub const sessions_in_form = 8

pub type Name = Text where 1 <= it.char_count() <= longest_name

pub data Kicker { key id: Text, name: Name }
pub Kicker is Json

// `turn` puts a day's kicks in the order that they were logged.
pub data Entry { key id: Text, kicker_id: Text, day: Date, turn: Int, kick: Kick }
pub Entry is Json

pub data Club { kickers: List<Kicker>, entries: List<Entry> }
pub Club is Json

// One kicker's kicks on one day.
pub data Session { key day: Date, entries: List<Entry> }

pub fn Session.kicks(self) -> List<Kick> { @entries.map(entry => entry.kick) }

pub fn kicks_in(sessions: [Session]) -> List<Kick> { sessions.flat_map(session => session.kicks()) }

// The oldest comes first, in whatever order they were logged.
pub fn Club.sessions_of(self, kicker_id: Str) -> List<Session> {
  var own = @entries.filter(entry => entry.kicker_id == kicker_id)
  own.sort_by(entry => (entry.day, entry.turn))
  var by_day = Map<Date, List<Entry>>()
  for entry in take own { by_day.get_or_insert(entry.day, []).push(entry) }
  by_day.map((day, entries) => Session { day, entries })
}

pub fn Club.kicker(self, id: Str) -> Kicker? { @kickers.first_where(it => it.id == id) }

pub fn Club.next_turn(self) -> Int { (@entries.map(entry => entry.turn).max() else 0) + 1 }

pub fn latest(sessions: [Session], count: Size) -> [Session] {
  sessions[max(sessions.size - count, 0)..]
}

// The earlier half of some sessions and the later half. An odd one goes with the earlier.
pub fn halves(sessions: [Session]) -> ([Session], [Session]) {
  middle = sessions.size.ceil_div(2)
  (sessions[..middle], sessions[middle..])
}

pub fn progress_over(sessions: [Session]) -> Progress {
  (before, after) = halves(sessions)
  Progress.between(kicks_in(before), kicks_in(after))
}

pub type NameProblem = blank | too_long | taken

// Tidies a name that's been typed for the kicker with this id, who may be new.
pub fn Club.check_name(self, typed: Str, kicker_id: Str) -> Name {
  trimmed = unicode.trim(typed)
  if trimmed.is_empty() { fail NameProblem.blank }
  name = Name.of(trimmed) else fail NameProblem.too_long
  others = @kickers.filter(kicker => kicker.id != kicker_id)
  if others.any(other => unicode.name_key(other.name) == unicode.name_key(name)) {
    fail NameProblem.taken
  }

  name
}
