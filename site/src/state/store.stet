// The club, which is saved in the browser. Other files can change it only by calling the functions
// here.
import locale
import page
import storage
import ../rules/backup { missing_from }
import ../rules/club { Club, Entry, Kicker }
import ../rules/kind { Kind }
import ../rules/names { check_name, free_name }
import ../rules/sample { sample_club }
import ../rules/stand_ins { names_lost_since, with_stand_ins }
import ./calendar

// Each kick has a record of its own, so that two tabs can log at once and lose nothing.
live saved_kickers =
  storage.records<Kicker>("kickers", on.outside_change: @were_kickers_changed_elsewhere = true)

live saved_entries = storage.records<Entry>("kicks")

// Whether the latest change to the kickers came from another tab.
pub var were_kickers_changed_elsewhere = false

// The sample stands in until the club has a kicker. It can be played with, and is never saved.
var sample = sample_club(calendar.today)

pub live is_loading = @saved_kickers.is_loading or @saved_entries.is_loading
pub live is_unavailable = @saved_kickers.is_unavailable or @saved_entries.is_unavailable
pub live has_failed_to_save = @saved_kickers.has_failed or @saved_entries.has_failed
pub live unreadable_count = @saved_entries.unreadable.size

// A record goes by the key that it's saved under, so that damage can't give two of them one id.
live readable_kickers = @saved_kickers.all.map((id, saved) => Kicker { ..saved, id })
live own_entries = @saved_entries.all.map((id, saved) => Entry { ..saved, id })

live own_kickers = by_name(with_stand_ins(@readable_kickers, @saved_kickers.unreadable))
pub live own_club = Club { kickers: @own_kickers, entries: @own_entries }
pub live stand_in_count = @own_kickers.count(it => it.is_stand_in)

pub live is_sample = @own_kickers.is_empty()
pub live club = if @is_sample { @sample } else { @own_club }

fn by_name(take kickers: List<Kicker>) -> List<Kicker> {
  locale.sort_by(edit kickers, it => it.name)
  kickers
}

fn save_kicker(kicker: Kicker) {
  @saved_kickers.set(kicker.id, kicker)
  @were_kickers_changed_elsewhere = false
}

// Returns their id.
pub fn add_kicker(typed_name: Str) -> Text {
  id = page.uuid()
  save_kicker(Kicker { id, name: check_name(@own_kickers, typed_name, id) })
  id
}

pub fn rename_kicker(id: Str, typed_name: Str) {
  // Another tab may have removed them while the name was being typed.
  if @own_club.kicker(id) is none { return }
  save_kicker(Kicker { id, name: check_name(@own_kickers, typed_name, id) })
}

pub fn remove_kicker(id: Str) {
  for entry in @own_club.entries.filter(it => it.kicker_id == id) {
    @saved_entries.remove(entry.id)
  }

  @saved_kickers.remove(id)
  @were_kickers_changed_elsewhere = false
}

pub fn put_entry(entry: Entry) {
  // A kick may be put back after its kicker has gone, or after the sample has.
  if @club.kicker(entry.kicker_id) is none { return }
  if @is_sample { @sample.entries.push(entry) } else { @saved_entries.set(entry.id, entry) }
}

// A kick that another tab has removed stays removed.
pub fn correct_kind(id: Str, kind: Kind) {
  if not @is_sample {
    @saved_entries.change(id, entry => entry = entry.with_kind(kind))
  } else if edit @sample.entries.first_where(it => it.id == id) is some(entry) {
    entry = entry.with_kind(kind)
  }
}

// Another tab may have given some of these a kind while the question was open.
pub fn fill_in_kinds(ids: Set<Text>, kind: Kind) {
  for entry in @club.entries.filter(it => ids.has(it.id) and it.kick.kind == :unrecorded) {
    correct_kind(entry.id, kind)
  }
}

pub fn remove_entry(id: Str) {
  if @is_sample {
    @sample.entries.retain(entry => entry.id != id)
  } else {
    @saved_entries.remove(id)
  }
}

// Returns what was added, and how many stand-ins got their names back.
pub fn restore(backup: Club) -> (Club, Int) {
  (missing, named) = (missing_from(@own_club, backup), names_lost_since(@own_club, backup))
  for found in named + missing.kickers {
    save_kicker(Kicker { ..found, name: free_name(@own_kickers, found) })
  }

  for entry in missing.entries { @saved_entries.set(entry.id, entry) }
  (missing, named.size)
}
