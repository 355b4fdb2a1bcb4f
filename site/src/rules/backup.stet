// What goes in a backup, which backups can be restored, and what a restore adds.
import ./club { Club, Entry }

// Turns go up by one a kick, so only a damaged backup has one beyond this. Earlier versions of the
// page wrote backups with turns a little over 10¹⁵, which have to restore.
pub const highest_turn = 2_000_000_000_000_000

// A club can log its way past the highest turn. Its backup then counts the turns afresh.
pub fn for_backup(club: Club) -> Club {
  claim if club.entries.size <= highest_turn {
    every entry in result.entries { entry.turn <= highest_turn }
  }

  // Nothing changes but the turns, and they keep their order.
  claim result.kickers == club.kickers and result.entries.size == club.entries.size
  claim every i, entry in club.entries { Entry { ..result.entries[i], turn: entry.turn } == entry }
  claim every i, one in club.entries {
    every j, other in club.entries {
      (one.turn < other.turn) == (result.entries[i].turn < result.entries[j].turn)
    }
  }

  if club.entries.all(entry => entry.turn <= highest_turn) { return club }
  turns = club.entries.map(entry => entry.turn).sorted()
  entries =
    club.entries.map(entry => Entry { ..entry, turn: turns.partition_point(it => it < entry.turn) })
  Club { kickers: club.kickers, entries }
}

// Whether every id is its owner's alone, and every kick has a kicker and leaves room for more
// turns.
pub fn is_sound(club: Club) -> Bool {
  claim result
    == (has_distinct_ids(club) and every entry in club.entries {
      club.kickers.any(it => it.id == entry.kicker_id) and entry.turn <= highest_turn
    })

  kicker_ids = Set.of(club.kickers.map(kicker => kicker.id))
  kicker_ids.size == club.kickers.size
    and Set.of(club.entries.map(entry => entry.id)).size == club.entries.size
    and club.entries.all(entry => kicker_ids.has(entry.kicker_id) and entry.turn <= highest_turn)
}

// A restore never refuses the page's own backup.
pub proof fn backups_are_sound(club: Club) {
  require has_distinct_ids(club), club.entries.size <= highest_turn
  claim is_sound(for_backup(club).without_strays())
}

spec fn has_distinct_ids(club: Club) -> Bool {
  (every later in 0..club.kickers.size {
    every earlier in 0..later { club.kickers[earlier].id != club.kickers[later].id }
  })
    and every later in 0..club.entries.size {
      every earlier in 0..later { club.entries[earlier].id != club.entries[later].id }
    }
}

// The part of a backup that this club lacks. Restoring only ever adds, so it can't lose a kick, and
// doing it twice changes nothing.
pub fn missing_from(club: Club, backup: Club) -> Club {
  claim every kicker in result.kickers { not club.kickers.any(it => it.id == kicker.id) }
  claim every entry in result.entries { not club.entries.any(it => it.id == entry.id) }

  // Everything else in the backup comes back just as it was, and nothing is made up.
  claim result.kickers
    == backup.kickers.filter(kicker => not club.kickers.any(it => it.id == kicker.id))
  claim result.entries
    == backup.entries.filter(entry => not club.entries.any(it => it.id == entry.id))

  known_entries = Set.of(club.entries.map(entry => entry.id))
  Club {
    kickers: backup.kickers.filter(kicker => club.kicker(kicker.id) is none),
    entries: backup.entries.filter(entry => not known_entries.has(entry.id)),
  }
}

// Once what's missing has been added, every kick in the backup is in the club, and restoring it
// again adds nothing.
pub proof fn restoring_twice_adds_nothing(club: Club, backup: Club, restored: Club) {
  require restored.kickers == club.kickers + missing_from(club, backup).kickers
  require restored.entries == club.entries + missing_from(club, backup).entries
  claim missing_from(restored, backup).kickers.is_empty()
  claim missing_from(restored, backup).entries.is_empty()
}
