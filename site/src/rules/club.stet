// The club's kickers, and every kick that they've logged.
import json { Json }
import time { Date }
import ./kick { Kick }
import ./kind { Kind }

pub const longest_name = 30

pub type Name = Text where 1 <= it.char_count() <= longest_name

// A stand-in's name is made up, because their record was damaged. A backup says so, and the real
// name can then come back on any phone.
pub data Kicker { key id: Text, name: Name, is_stand_in: Bool = false }
pub Kicker is Json

// A kick as it's saved. `logged_at` and `turn` are its stamp, which order.stet explains. They're
// two fields here because old records and backups have only a `turn`.
pub data Entry {
  key id: Text,
  kicker_id: Text,
  day: Date,
  logged_at: Int = 0,
  turn: Int,
  kick: Kick,
}

pub Entry is Json

// Editing the kind in place made every kick slower to log, by nearly double with 30,000 of them.
pub fn Entry.with_kind(self, kind: Kind) -> Entry { Entry { ..self, kick: Kick { ..@kick, kind } } }

pub data Club { kickers: List<Kicker>, entries: List<Entry> }
pub Club is Json

pub fn Club.kicker(self, id: Str) -> Kicker? { @kickers.first_where(it => it.id == id) }

// A kick can outlast its kicker, if one tab logs it just as another removes them. No screen shows
// it, and it mustn't spoil the rest of a backup.
pub fn Club.without_strays(self) -> Club {
  claim result.kickers == @kickers
  claim result.entries == @entries.filter(entry => @kickers.any(it => it.id == entry.kicker_id))

  kicker_ids = Set.of(@kickers.map(kicker => kicker.id))
  Club { kickers: @kickers, entries: @entries.filter(entry => kicker_ids.has(entry.kicker_id)) }
}
