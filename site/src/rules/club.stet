// The club's kickers, and every kick that they've logged.
import json { Json }
import time { Date }
import unicode
import ./kick { Kick }
import ./kind { Kind }

pub const longest_name = 30

// Turns go up by one a kick, so only a damaged backup has one beyond this. Earlier versions of the
// page wrote backups with turns a little over 10¹⁵, which have to restore.
pub const highest_turn = 2_000_000_000_000_000

pub type Name = Text where 1 <= it.char_count() <= longest_name

pub const stand_in_name = "Unknown kicker"

// A stand-in's name is made up, because their record was damaged. A backup says so, and the real
// name can then come back on any phone.
pub data Kicker { key id: Text, name: Name, is_stand_in: Bool = false }
pub Kicker is Json

// A kick as it's saved. `logged_at` and `turn` are its stamp, which order.stet explains. They're
// two fields here because old records and backups have only a `turn`.
pub data Entry {
  key id: Text,
  kicker_id: Text,
  day: Date,
  logged_at: Int = 0,
  turn: Int,
  kick: Kick,
}

pub Entry is Json

// Editing the kind in place made every kick slower to log, by nearly double with 30,000 of them.
pub fn Entry.with_kind(self, kind: Kind) -> Entry { Entry { ..self, kick: Kick { ..@kick, kind } } }

pub data Club { kickers: List<Kicker>, entries: List<Entry> }
pub Club is Json

pub fn Club.kicker(self, id: Str) -> Kicker? { @kickers.first_where(it => it.id == id) }

pub type NameProblem = blank | too_long | taken

// Tidies a name that's been typed for the kicker with this id, who may be new.
pub fn Club.check_name(self, typed: Str, kicker_id: Str) -> Name {
  trimmed = unicode.trim(typed)
  if trimmed.is_empty() { fail NameProblem.blank }
  name = Name.of(trimmed) else fail NameProblem.too_long
  if @is_taken(name, kicker_id) { fail NameProblem.taken }
  name
}

fn Club.is_taken(self, name: Str, kicker_id: Str) -> Bool {
  @kickers.any(
    other => other.id != kicker_id and unicode.name_key(other.name) == unicode.name_key(name)
  )
}

// Only a damaged record gets a stand-in. Someone who was removed has no record at all.
pub fn with_stand_ins(kickers: [Kicker], damaged_ids: [Text]) -> List<Kicker> {
  claim every kicker in kickers { result.has(kicker) }
  claim every id in damaged_ids { result.any(it => it.id == id) }
  claim every kicker in result {
    kickers.has(kicker) or (kicker.is_stand_in and damaged_ids.has(kicker.id))
  }

  var club = Club { kickers, entries: [] }
  for id in damaged_ids {
    stand_in = Kicker { id, name: stand_in_name, is_stand_in: true }
    club.kickers.push(Kicker { ..stand_in, name: club.free_name(stand_in) })
  }

  club.kickers
}

// The kickers in a backup who have a real name there, and only a stand-in's here.
pub fn Club.names_lost_since(self, backup: Club) -> List<Kicker> {
  backup.kickers.filter(
    kicker => not kicker.is_stand_in and @kickers.any(it => it.id == kicker.id and it.is_stand_in)
  )
}

// The part of a backup that this club lacks. Restoring only ever adds, so it can't lose a kick, and
// doing it twice changes nothing.
pub fn Club.missing_from(self, backup: Club) -> Club {
  claim every kicker in result.kickers { not @kickers.any(it => it.id == kicker.id) }
  claim every entry in result.entries { not @entries.any(it => it.id == entry.id) }

  // Everything else in the backup comes back just as it was, and nothing is made up.
  claim result.kickers
    == backup.kickers.filter(kicker => not @kickers.any(it => it.id == kicker.id))
  claim result.entries == backup.entries.filter(entry => not @entries.any(it => it.id == entry.id))

  known_entries = Set.of(@entries.map(entry => entry.id))
  Club {
    kickers: backup.kickers.filter(kicker => @kicker(kicker.id) is none),
    entries: backup.entries.filter(entry => not known_entries.has(entry.id)),
  }
}

// Once what's missing has been added, every kick in the backup is in the club, and restoring it
// again adds nothing.
pub proof fn restoring_twice_adds_nothing(club: Club, backup: Club, restored: Club) {
  require restored.kickers == club.kickers + club.missing_from(backup).kickers
  require restored.entries == club.entries + club.missing_from(backup).entries
  claim restored.missing_from(backup).kickers.is_empty()
  claim restored.missing_from(backup).entries.is_empty()
}

// A kick can outlast its kicker, if one tab logs it just as another removes them. No screen shows
// it, and it mustn't spoil the rest of a backup.
pub fn Club.without_strays(self) -> Club {
  claim result.kickers == @kickers
  claim result.entries == @entries.filter(entry => @kickers.any(it => it.id == entry.kicker_id))

  kicker_ids = Set.of(@kickers.map(kicker => kicker.id))
  Club { kickers: @kickers, entries: @entries.filter(entry => kicker_ids.has(entry.kicker_id)) }
}

// Whether every id is its owner's alone, and every kick has a kicker and leaves room for more
// turns.
pub fn Club.is_sound(self) -> Bool {
  claim result
    == (has_distinct_ids(self) and every entry in @entries {
      @kickers.any(it => it.id == entry.kicker_id) and entry.turn <= highest_turn
    })

  kicker_ids = Set.of(@kickers.map(kicker => kicker.id))
  kicker_ids.size == @kickers.size
    and Set.of(@entries.map(entry => entry.id)).size == @entries.size
    and @entries.all(entry => kicker_ids.has(entry.kicker_id) and entry.turn <= highest_turn)
}

// A club can log its way past the highest turn. Its backup then counts the turns afresh.
pub fn Club.for_backup(self) -> Club {
  claim if @entries.size <= highest_turn {
    every entry in result.entries { entry.turn <= highest_turn }
  }

  // Nothing changes but the turns, and they keep their order.
  claim result.kickers == @kickers and result.entries.size == @entries.size
  claim every i, entry in @entries { Entry { ..result.entries[i], turn: entry.turn } == entry }
  claim every i, one in @entries {
    every j, other in @entries {
      (one.turn < other.turn) == (result.entries[i].turn < result.entries[j].turn)
    }
  }

  if @entries.all(entry => entry.turn <= highest_turn) { return self }
  turns = @entries.map(entry => entry.turn).sorted()
  entries =
    @entries.map(entry => Entry { ..entry, turn: turns.partition_point(it => it < entry.turn) })
  Club { kickers: @kickers, entries }
}

// A restore never refuses the page's own backup.
pub proof fn backups_are_sound(club: Club) {
  require has_distinct_ids(club), club.entries.size <= highest_turn
  claim club.for_backup().without_strays().is_sound()
}

spec fn has_distinct_ids(club: Club) -> Bool {
  (every later in 0..club.kickers.size {
    every earlier in 0..later { club.kickers[earlier].id != club.kickers[later].id }
  })
    and every later in 0..club.entries.size {
      every earlier in 0..later { club.entries[earlier].id != club.entries[later].id }
    }
}

// A backup from another device may have a different kicker of the same name. They get a number.
pub fn Club.free_name(self, kicker: Kicker) -> Name {
  claim not @is_taken(result, kicker.id)
  claim if not @is_taken(kicker.name, kicker.id) { result == kicker.name }

  var name: Text = kicker.name, number = 1
  while @is_taken(name, kicker.id) {
    number += 1
    name = "{kicker.name.first_bytes(longest_name - 8)} ({number})"
  }

  name
}
