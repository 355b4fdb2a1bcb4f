// The open kicker's practice plans, of which there's one for each kind.
//
// Every kick changes a plan. So once someone logs from theirs or moves a spot, it's held for the
// day.
import time { Date }
import ../rules/card { Card }
import ../rules/kick { Kick, of_kind }
import ../rules/kind { Kind }
import ../rules/session { kicks_in }
import ./calendar
import ./diary

// A card of spots, with the kicks that it was made from.
pub data Plan { kind: Kind, card: Card, planned_from: List<Kick> }

// These go by the kicker's id, the day and the kind.
var held = Map<(Text, Date, Kind), Plan>()

// The kind of plan that each kicker last logged from or moved a spot in, by their id.
var last_used = Map<Text, Kind>()

// A plan may be held for a kind that has no kicks, as a newcomer's first is.
pub live kinds = Kind.all.filter(kind => diary.kinds.has(kind) or @held.has(key_of(kind)))

// The kind whose plan was last used, for as long as that's held.
pub live kind_in_use: Kind? = if @last_used.get(diary.kicker.id) is some(kind)
    and @held.has(key_of(kind)) {
  kind
} else {
  none
}

// The plan that's held, or else a new one.
pub fn plan_for(kind: Kind) -> Plan {
  if @held.get(key_of(kind)) is some(plan) { return plan }
  kicks = kicks_of(kind)
  Plan { kind, card: Card.of(kicks), planned_from: kicks }
}

// Whether there's anything to gain from planning again.
pub fn can_renew(plan: Plan) -> Bool {
  plan.card.has_been_moved or plan.planned_from != kicks_of(plan.kind)
}

pub fn hold(plan: Plan) {
  @held[key_of(plan.kind)] = plan
  @last_used[diary.kicker.id] = plan.kind
}

pub fn renew(kind: Kind) { _ = @held.swap_remove(key_of(kind)) }

fn key_of(kind: Kind) -> (Text, Date, Kind) { (diary.kicker.id, calendar.today, kind) }

fn kicks_of(kind: Kind) -> List<Kick> { of_kind(kicks_in(diary.sessions), kind) }
