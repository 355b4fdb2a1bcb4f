// A kicker whose record is damaged keeps their kicks, under a made-up name.
import ./club { Club, Kicker }
import ./names { free_name }

pub const stand_in_name = "Unknown kicker"

// Only a damaged record gets a stand-in. Someone who was removed has no record at all.
pub fn with_stand_ins(kickers: [Kicker], damaged_ids: [Text]) -> List<Kicker> {
  claim every kicker in kickers { result.has(kicker) }
  claim every id in damaged_ids { result.any(it => it.id == id) }
  claim every kicker in result {
    kickers.has(kicker) or (kicker.is_stand_in and damaged_ids.has(kicker.id))
  }

  var all: List<Kicker> = kickers
  for id in damaged_ids {
    stand_in = Kicker { id, name: stand_in_name, is_stand_in: true }
    all.push(Kicker { ..stand_in, name: free_name(all, stand_in) })
  }

  all
}

// The kickers in a backup who have a real name there, and only a stand-in's here.
pub fn names_lost_since(club: Club, backup: Club) -> List<Kicker> {
  backup.kickers.filter(
    kicker => not kicker.is_stand_in
      and club.kickers.any(it => it.id == kicker.id and it.is_stand_in)
  )
}
