// The club's kickers, and every kick that they've logged.
import json { Json }
import time { Date }
import unicode
import ./kick { Kick }
import ./kind { Kind }
import ./progress { Progress }

pub const longest_name = 30

// A kicker's form is judged over this many of their latest sessions.
pub const sessions_in_form = 8

// Turns go up by one a kick, so only a damaged backup has one beyond this. Earlier versions of the
// page wrote backups with turns a little over 10¹⁵, which have to restore.
pub const highest_turn = 2_000_000_000_000_000

pub type Name = Text where 1 <= it.char_count() <= longest_name

pub const stand_in_name = "Unknown kicker"

// A stand-in's name is made up, because their record was damaged. A backup says so, and the real
// name can then come back on any phone.
pub data Kicker { key id: Text, name: Name, is_stand_in: Bool = false }
pub Kicker is Json

// `logged_at` and `turn` are the kick's stamp. Kicks from before there were times have only a turn.
pub data Entry {
  key id: Text,
  kicker_id: Text,
  day: Date,
  logged_at: Int = 0,
  turn: Int,
  kick: Kick,
}

pub Entry is Json

// Puts kicks in the order that they were logged. The time is in milliseconds, and orders different
// phones' kicks. It stands still while a phone's clock is behind it, and then the turn takes over.
pub data Stamp { logged_at: Int, turn: Int }
pub Stamp is Json
pub Stamp is Ordered

pub const no_stamp = Stamp { logged_at: 0, turn: 0 }

pub fn Entry.stamp(self) -> Stamp { Stamp { logged_at: @logged_at, turn: @turn } }

// Editing the kind in place made every kick slower to log, by nearly double with 30,000 of them.
pub fn Entry.with_kind(self, kind: Kind) -> Entry { Entry { ..self, kick: Kick { ..@kick, kind } } }

pub data Club { kickers: List<Kicker>, entries: List<Entry> }
pub Club is Json

// One kicker's kicks on one day.
pub data Session { key day: Date, entries: List<Entry> }

pub fn Session.kicks(self) -> List<Kick> { @entries.map(entry => entry.kick) }

pub fn kicks_in(sessions: [Session]) -> List<Kick> {
  claim result == sessions.flat_map(session => session.entries.map(entry => entry.kick))

  sessions.flat_map(session => session.kicks())
}

// The sessions that there would be if the diary held only this kind of kick.
pub fn narrowed_to(sessions: [Session], kind: Kind) -> List<Session> {
  sessions.map(session => session.only(kind)).filter(session => not session.entries.is_empty())
}

fn Session.only(self, kind: Kind) -> Session {
  Session { day: @day, entries: @entries.filter(entry => entry.kick.kind == kind) }
}

// Where a kick comes in its kicker's diary. The id settles a tie the same way on every phone.
fn Entry.place(self) -> (Date, Int, Int, Str) { (@day, @logged_at, @turn, @id) }

// The oldest comes first, in whatever order they were logged.
pub fn Club.sessions_of(self, kicker_id: Str) -> List<Session> {
  claim every later in 0..result.size {
    every earlier in 0..later { result[earlier].day < result[later].day }
  }

  // A session has just that kicker's kicks on that day, each once.
  claim every session in result {
    session.entries.size > 0
      and is_permutation(
        session.entries,
        @entries.filter(it => it.kicker_id == kicker_id and it.day == session.day),
      )
  }

  // They go by time, then turn, and then id, which leaves nothing to the order of storage.
  claim every session in result {
    every i in 1..session.entries.size {
      (one, next) = (session.entries[i - 1], session.entries[i])
      (one.logged_at, one.turn, one.id[..]) <= (next.logged_at, next.turn, next.id[..])
    }
  }

  // No day of theirs is left out.
  claim every entry in @entries {
    if entry.kicker_id == kicker_id {
      any session in result { session.day == entry.day }
    }
  }

  var own = @entries.filter(entry => entry.kicker_id == kicker_id)
  own.sort_by(entry => entry.place())
  sessions = split_by_day(own)
  prove every session in sessions {
    is_permutation(
      session.entries,
      @entries.filter(it => it.kicker_id == kicker_id and it.day == session.day),
    )
  } by {
    permutation_filter(
      own,
      @entries.filter(entry => entry.kicker_id == kicker_id),
      it => it.day == session.day,
    )
  }

  sessions
}

fn split_by_day(entries: [Entry]) -> List<Session> {
  proved require every later in 0..entries.size {
    every earlier in 0..later { entries[earlier].place() <= entries[later].place() }
  }

  claim are_the_days_of(result, entries)

  var sessions = List<Session>()
  for at, entry in entries {
    invariant are_the_days_of(sessions, entries[..at])
    invariant every session in sessions { at > 0 and session.day <= entries[at - 1].day }

    if edit sessions.last() is some(session) and session.day == entry.day {
      session.entries.push(entry)
    } else {
      sessions.push(Session { day: entry.day, entries: [entry] })
    }
  }

  sessions
}

spec fn are_the_days_of(sessions: [Session], entries: [Entry]) -> Bool {
  (every later in 0..sessions.size {
    every earlier in 0..later { sessions[earlier].day < sessions[later].day }
  })
    and (every session in sessions {
      session.entries.size > 0
        and identical(session.entries, entries.filter(it => it.day == session.day))
    })
    and every entry in entries {
      any session in sessions { session.day == entry.day }
    }
}

pub fn Club.kicker(self, id: Str) -> Kicker? { @kickers.first_where(it => it.id == id) }

fn Club.next_turn(self) -> Int {
  claim every entry in @entries { entry.turn < result }

  (@entries.map(entry => entry.turn).max() else 0) + 1
}

pub fn Club.latest_stamp(self) -> Stamp {
  claim every entry in @entries { entry.stamp() <= result }

  @entries.map(entry => entry.stamp()).max() else no_stamp
}

// `seen` is the latest stamp that this phone has ever had. Its kick may be away, and come back.
pub fn Club.next_stamp(self, seen: Stamp, now: Int) -> Stamp {
  // Whatever the clock says, a new kick comes after every other.
  claim seen < result and every entry in @entries { entry.stamp() < result }

  // It has the clock's time, unless some kick has had a later one.
  claim result.logged_at >= now
  claim if now >= 0
      and now >= seen.logged_at
      and every entry in @entries { now >= entry.logged_at } {
    result.logged_at == now
  }

  last = max(seen, @latest_stamp())
  if now > last.logged_at { return Stamp { logged_at: now, turn: @next_turn() } }
  Stamp { logged_at: last.logged_at, turn: max(last.turn + 1, @next_turn()) }
}

// The last kick to be logged may have been for an earlier day.
pub fn Club.last_logged_kind(self, kicker_id: Str) -> Kind {
  theirs = @entries.filter(entry => entry.kicker_id == kicker_id)
  theirs.max_by(entry => (entry.stamp(), entry.place()))?.kick.kind else :unrecorded
}

// The earlier half of some sessions and the later half. An odd one goes with the earlier.
pub fn halves(sessions: [Session]) -> ([Session], [Session]) {
  claim result.0 + result.1 == sessions and result.1.size == sessions.size / 2

  middle = sessions.size.ceil_div(2)
  (sessions[..middle], sessions[middle..])
}

pub fn progress_over(sessions: [Session]) -> Progress {
  // The newest half of the sessions are set against all of those before them.
  spec middle_session = sessions.size - sessions.size / 2
  claim result
    == Progress.between(kicks_in(sessions[..middle_session]), kicks_in(sessions[middle_session..]))

  (before, after) = halves(sessions)
  Progress.between(kicks_in(before), kicks_in(after))
}

pub type NameProblem = blank | too_long | taken

// Tidies a name that's been typed for the kicker with this id, who may be new.
pub fn Club.check_name(self, typed: Str, kicker_id: Str) -> Name {
  trimmed = unicode.trim(typed)
  if trimmed.is_empty() { fail NameProblem.blank }
  name = Name.of(trimmed) else fail NameProblem.too_long
  if @is_taken(name, kicker_id) { fail NameProblem.taken }
  name
}

fn Club.is_taken(self, name: Str, kicker_id: Str) -> Bool {
  @kickers.any(
    other => other.id != kicker_id and unicode.name_key(other.name) == unicode.name_key(name)
  )
}

// Only a damaged record gets a stand-in. Someone who was removed has no record at all.
pub fn with_stand_ins(kickers: [Kicker], damaged_ids: [Text]) -> List<Kicker> {
  claim every kicker in kickers { result.has(kicker) }
  claim every id in damaged_ids { result.any(it => it.id == id) }
  claim every kicker in result {
    kickers.has(kicker) or (kicker.is_stand_in and damaged_ids.has(kicker.id))
  }

  var club = Club { kickers, entries: [] }
  for id in damaged_ids {
    stand_in = Kicker { id, name: stand_in_name, is_stand_in: true }
    club.kickers.push(Kicker { ..stand_in, name: club.free_name(stand_in) })
  }

  club.kickers
}

// The kickers in a backup who have a real name there, and only a stand-in's here.
pub fn Club.names_lost_since(self, backup: Club) -> List<Kicker> {
  backup.kickers.filter(
    kicker => not kicker.is_stand_in and @kickers.any(it => it.id == kicker.id and it.is_stand_in)
  )
}

// The part of a backup that this club lacks. Restoring only ever adds, so it can't lose a kick, and
// doing it twice changes nothing.
pub fn Club.missing_from(self, backup: Club) -> Club {
  claim every kicker in result.kickers { not @kickers.any(it => it.id == kicker.id) }
  claim every entry in result.entries { not @entries.any(it => it.id == entry.id) }

  // Everything else in the backup comes back just as it was, and nothing is made up.
  claim result.kickers
    == backup.kickers.filter(kicker => not @kickers.any(it => it.id == kicker.id))
  claim result.entries == backup.entries.filter(entry => not @entries.any(it => it.id == entry.id))

  known_entries = Set.of(@entries.map(entry => entry.id))
  Club {
    kickers: backup.kickers.filter(kicker => @kicker(kicker.id) is none),
    entries: backup.entries.filter(entry => not known_entries.has(entry.id)),
  }
}

// Once what's missing has been added, every kick in the backup is in the club, and restoring it
// again adds nothing.
pub proof fn restoring_twice_adds_nothing(club: Club, backup: Club, restored: Club) {
  require restored.kickers == club.kickers + club.missing_from(backup).kickers
  require restored.entries == club.entries + club.missing_from(backup).entries
  claim restored.missing_from(backup).kickers.is_empty()
  claim restored.missing_from(backup).entries.is_empty()
}

// A kick can outlast its kicker, if one tab logs it just as another removes them. No screen shows
// it, and it mustn't spoil the rest of a backup.
pub fn Club.without_strays(self) -> Club {
  claim result.kickers == @kickers
  claim result.entries == @entries.filter(entry => @kickers.any(it => it.id == entry.kicker_id))

  kicker_ids = Set.of(@kickers.map(kicker => kicker.id))
  Club { kickers: @kickers, entries: @entries.filter(entry => kicker_ids.has(entry.kicker_id)) }
}

// Whether every id is its owner's alone, and every kick has a kicker and leaves room for more
// turns.
pub fn Club.is_sound(self) -> Bool {
  claim result
    == (has_distinct_ids(self) and every entry in @entries {
      @kickers.any(it => it.id == entry.kicker_id) and entry.turn <= highest_turn
    })

  kicker_ids = Set.of(@kickers.map(kicker => kicker.id))
  kicker_ids.size == @kickers.size
    and Set.of(@entries.map(entry => entry.id)).size == @entries.size
    and @entries.all(entry => kicker_ids.has(entry.kicker_id) and entry.turn <= highest_turn)
}

// A club can log its way past the highest turn. Its backup then counts the turns afresh.
pub fn Club.for_backup(self) -> Club {
  claim if @entries.size <= highest_turn {
    every entry in result.entries { entry.turn <= highest_turn }
  }

  // Nothing changes but the turns, and they keep their order.
  claim result.kickers == @kickers and result.entries.size == @entries.size
  claim every i, entry in @entries { Entry { ..result.entries[i], turn: entry.turn } == entry }
  claim every i, one in @entries {
    every j, other in @entries {
      (one.turn < other.turn) == (result.entries[i].turn < result.entries[j].turn)
    }
  }

  if @entries.all(entry => entry.turn <= highest_turn) { return self }
  turns = @entries.map(entry => entry.turn).sorted()
  entries =
    @entries.map(entry => Entry { ..entry, turn: turns.partition_point(it => it < entry.turn) })
  Club { kickers: @kickers, entries }
}

// A restore never refuses the page's own backup.
pub proof fn backups_are_sound(club: Club) {
  require has_distinct_ids(club), club.entries.size <= highest_turn
  claim club.for_backup().without_strays().is_sound()
}

spec fn has_distinct_ids(club: Club) -> Bool {
  (every later in 0..club.kickers.size {
    every earlier in 0..later { club.kickers[earlier].id != club.kickers[later].id }
  })
    and every later in 0..club.entries.size {
      every earlier in 0..later { club.entries[earlier].id != club.entries[later].id }
    }
}

// A backup from another device may have a different kicker of the same name. They get a number.
pub fn Club.free_name(self, kicker: Kicker) -> Name {
  claim not @is_taken(result, kicker.id)
  claim if not @is_taken(kicker.name, kicker.id) { result == kicker.name }

  var name: Text = kicker.name, number = 1
  while @is_taken(name, kicker.id) {
    number += 1
    name = "{kicker.name.first_bytes(longest_name - 8)} ({number})"
  }

  name
}
