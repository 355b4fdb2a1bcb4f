// Whose diary is open, and what has been learned from it.
import storage
import ../rules/club { Kicker }
import ../rules/kind { Kind }
import ../rules/profile { Profile }
import ../rules/repertoire { skills_in }
import ../rules/session { Session, kicks_in, sessions_of }
import ./lost_kicker
import ./store

// Each tab has its own choice, so that one tab can't switch kickers under another's finger.
live chosen_id = storage.slot("kicker", "", area: :tab)

pub live kicker: Kicker = store.club.kicker(@chosen_id.value) else store.club.kickers[0]
pub live sessions: List<Session> = sessions_of(store.club, @kicker.id)
pub live skills = skills_in(kicks_in(@sessions))
pub live kinds = @skills.map(skill => skill.kind)
pub live main_kind = repertoire.main_kind(kicks_in(@sessions))

pub fn profile_of(kind: Kind) -> Profile {
  @skills.first_where(it => it.kind == kind)?.profile else Profile.learn([])
}

pub fn choose(kicker_id: Str) { @chosen_id.set(kicker_id) }

// Whoever is shown for being first in the list has to stay shown when a new name sorts above
// theirs.
task keep_the_kicker {
  run while not store.is_loading
  restart on @kicker

  if store.club.kicker(@chosen_id.value) is none { lost_kicker.report(moved_to: @kicker) }
  lost_kicker.remember(@kicker)
  choose(@kicker.id)
}
