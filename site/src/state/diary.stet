// The club, which is saved in the browser, and whose diary is open. Other files can change these
// only by calling the functions here.
import locale
import page
import storage
import widgets/toasts
import ../rules/backup { missing_from }
import ../rules/club { Club, Entry, Kicker }
import ../rules/kind { Kind }
import ../rules/names { check_name, free_name }
import ../rules/profile { Profile }
import ../rules/repertoire { main_kind, skills_in }
import ../rules/sample { sample_club }
import ../rules/session { Session, kicks_in, sessions_of }
import ../rules/stand_ins { names_lost_since, with_stand_ins }
import ./calendar

// Each kick has a record of its own, so that two tabs can log at once and lose nothing.
live saved_kickers = storage.records<Kicker>("kickers", on.outside_change: report_a_lost_kicker())
live saved_entries = storage.records<Entry>("kicks")

// The sample stands in until the club has a kicker. It can be played with, and is never saved.
var sample = sample_club(calendar.today)

// Each tab has its own choice, so that one tab can't switch kickers under another's finger.
live chosen_id = storage.slot("kicker", "", area: :tab)

// The open kicker and whether they're the sample's, kept to say who it was once they've gone.
var last_shown: (Kicker, Bool)? = none

// How often the open kicker has gone, and left someone in their place who wasn't chosen.
pub var kickers_lost = 0

pub live is_loading = @saved_kickers.is_loading or @saved_entries.is_loading
pub live is_unavailable = @saved_kickers.is_unavailable or @saved_entries.is_unavailable
pub live has_failed_to_save = @saved_kickers.has_failed or @saved_entries.has_failed
pub live unreadable_count = @saved_entries.unreadable.size

// A record goes by the key that it's saved under, so that damage can't give two of them one id.
live readable_kickers = @saved_kickers.all.map((id, saved) => Kicker { ..saved, id })
live own_entries = @saved_entries.all.map((id, saved) => Entry { ..saved, id })

live own_kickers = by_name(with_stand_ins(@readable_kickers, @saved_kickers.unreadable))
pub live own_club = Club { kickers: @own_kickers, entries: @own_entries }
pub live stand_in_count = @own_kickers.count(it => it.is_stand_in)

pub live is_sample = @own_kickers.is_empty()
pub live club = if @is_sample { @sample } else { @own_club }

pub live kicker: Kicker = @club.kicker(@chosen_id.value) else @club.kickers[0]
pub live sessions: List<Session> = sessions_of(@club, @kicker.id)
pub live skills = skills_in(kicks_in(@sessions))
pub live kinds = @skills.map(skill => skill.kind)

// A screen shows the main kind, unless another has been picked that the kicker still has.
pub fn kind_to_show(picked: Kind?) -> Kind {
  if picked is some(kind) and @kinds.has(kind) { kind } else { main_kind(kicks_in(@sessions)) }
}

pub fn profile_of(kind: Kind) -> Profile {
  @skills.first_where(it => it.kind == kind)?.profile else Profile.learn([])
}

fn by_name(take kickers: List<Kicker>) -> List<Kicker> {
  locale.sort_by(edit kickers, it => it.name)
  kickers
}

// Whoever is shown for being first in the list has to stay shown when a new name sorts above
// theirs.
task keep_the_kicker {
  run while not @is_loading
  restart on @kicker

  if has_lost_the_kicker() { @kickers_lost += 1 }
  @last_shown = (@kicker, @is_sample)
  choose(@kicker.id)
}

fn has_lost_the_kicker() -> Bool { @club.kicker(@chosen_id.value) is none }

// The notice stays, since this tab may not be looked at for some time.
fn report_a_lost_kicker() {
  (lost, was_sample) = @last_shown else return
  if not has_lost_the_kicker() { return }
  cause = if was_sample { "The sample was replaced" } else { "{lost.name} was removed" }
  toasts.show(
    "{cause} in another tab, so this one moved to {@kicker.name}.",
    kind: :warning,
    duration: 0s,
  )
}

pub fn choose(kicker_id: Str) { @chosen_id.set(kicker_id) }

pub fn add_kicker(typed_name: Str) {
  id = page.uuid()
  @saved_kickers.set(id, Kicker { id, name: check_name(@own_club.kickers, typed_name, id) })
  choose(id)
}

pub fn rename_kicker(id: Str, typed_name: Str) {
  // Another tab may have removed them while the name was being typed.
  if @own_club.kicker(id) is none { return }
  @saved_kickers.set(id, Kicker { id, name: check_name(@own_club.kickers, typed_name, id) })
}

pub fn remove_kicker(id: Str) {
  for entry in @own_club.entries.filter(it => it.kicker_id == id) {
    @saved_entries.remove(entry.id)
  }

  @saved_kickers.remove(id)
}

pub fn put_entry(entry: Entry) {
  // A kick may be put back after its kicker has gone, or after the sample has.
  if @club.kicker(entry.kicker_id) is none { return }
  if @is_sample { @sample.entries.push(entry) } else { @saved_entries.set(entry.id, entry) }
}

// A kick that another tab has removed stays removed.
pub fn correct_kind(id: Str, kind: Kind) {
  if not @is_sample {
    @saved_entries.change(id, entry => entry = entry.with_kind(kind))
  } else if edit @sample.entries.first_where(it => it.id == id) is some(entry) {
    entry = entry.with_kind(kind)
  }
}

// Another tab may have given some of these a kind while the question was open.
pub fn fill_in_kinds(ids: Set<Text>, kind: Kind) {
  for entry in @club.entries.filter(it => ids.has(it.id) and it.kick.kind == :unrecorded) {
    correct_kind(entry.id, kind)
  }
}

pub fn remove_entry(id: Str) {
  if @is_sample {
    @sample.entries.retain(entry => entry.id != id)
  } else {
    @saved_entries.remove(id)
  }
}

// Returns what was added, and how many stand-ins got their names back.
pub fn restore(backup: Club) -> (Club, Int) {
  (missing, named) = (missing_from(@own_club, backup), names_lost_since(@own_club, backup))
  for found in named + missing.kickers {
    @saved_kickers.set(found.id, Kicker { ..found, name: free_name(@own_club.kickers, found) })
  }

  for entry in missing.entries { @saved_entries.set(entry.id, entry) }
  (missing, named.size)
}
