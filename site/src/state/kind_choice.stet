// The kind of kick that's chosen on Log. Each kicker has their own, in each tab.
import ../rules/kind { Kind }
import ../rules/order { last_logged }
import ./diary
import ./store

var by_kicker_id = Map<Text, Kind>()

// The open kicker's.
pub live kind = chosen_by(diary.kicker.id)

pub fn choose(kind: Kind) { @by_kicker_id[diary.kicker.id] = kind }

fn chosen_by(kicker_id: Str) -> Kind {
  @by_kicker_id.get(kicker_id)
    else last_logged(store.club.entries, kicker_id)?.kick.kind
    else :unrecorded
}

// A kicker's last kick only says where their choice starts. It mustn't move when that kick is
// undone or corrected, or another tab logs a later one.
task keep_the_kinds {
  run while not store.is_loading
  restart on store.club.kickers

  for kicker in store.club.kickers { @by_kicker_id[kicker.id] = chosen_by(kicker.id) }
}
