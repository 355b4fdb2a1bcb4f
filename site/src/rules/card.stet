// A practice plan as it's shown, with the moves that have been made to its spots.
import ./ground { Spot, in_metres, metre, whole }
import ./kick { Kick }
import ./practice { Drill, are_apart, plan }

const stride = 5 * metre

// A spot goes no farther in or out once it's shown at this many metres.
const nearest_metres = 15
const farthest_metres = 55

pub table Move | label: Str | strides: Int {
  closer       | "Closer"   | -1
  farther      | "Farther"  | 1
}

// A spot is always placed from where it was planned, so that no rounding builds up.
pub type Card {
  pub readonly drills: List<Drill>,
  pub readonly has_been_moved: Bool = false,
  planned: List<Spot>,
  strides_out: List<Int>,
}
  claim @planned.size == @drills.size and @strides_out.size == @drills.size
  claim every i, drill in @drills { Int(drill.purpose) == i }
  claim every i, drill in @drills { drill.spot == backed_off(@planned[i], @strides_out[i]) }

  // However they're moved, every spot can be stood on, and no two are as good as the same.
  claim every drill in @drills { drill.spot.is_inside_fence() }
  claim every later in 0..@drills.size {
    every earlier in 0..later { are_apart(@drills[earlier].spot, @drills[later].spot) }
  }

pub fn Card.of(kicks: [Kick]) -> Card {
  claim result.drills == plan(kicks) and not result.has_been_moved

  drills = plan(kicks)
  Card { drills, planned: drills.map(it => it.spot), strides_out: List.filled(drills.size, 0) }
}

pub fn is_movable(drill: Drill) -> Bool { drill.purpose is :groove | :left_edge | :right_edge }

pub fn Card.can_move(self, at: Int, move: Move) -> Bool {
  require 0 <= at < @drills.size
  spec shown = (@drills[at].spot.distance() + 5) / 10
  spec destination =
    backed_off(@planned[at], @strides_out[at] + if move == :closer { -1 } else { 1 })
  claim result
    == (at < 3
      and (if move == :closer { shown > 15 } else { shown < 55 })
      and destination.is_inside_fence()
      and every i, other in @drills { i == at or are_apart(other.spot, destination) })

  @has_room(at, move) and @destination(at, move).is_inside_fence() and @in_the_way(at, move) is none
}

// The place on the card of a spot that this move would come too near.
pub fn Card.in_the_way(self, at: Int, move: Move) -> Int? {
  require 0 <= at < @drills.size

  if not @has_room(at, move) { return none }
  destination = @destination(at, move)
  for i, other in @drills {
    if i != at and not are_apart(other.spot, destination) { return i }
  }

  none
}

pub fn Card.moved(self, at: Int, move: Move) -> Card {
  require 0 <= at < @drills.size
  claim if @can_move(at, move) {
    result.drills[at].spot == @destination(at, move) and result.has_been_moved
  } else {
    identical(result, self)
  }

  // No other spot is moved, added or removed, and each keeps its number and title.
  claim result.drills.size == @drills.size
  claim every i, drill in @drills {
    result.drills[i].purpose == drill.purpose and (i == at or result.drills[i].spot == drill.spot)
  }

  if not @can_move(at, move) { return self }
  var card = self
  card.drills[at].spot = @destination(at, move)
  card.strides_out[at] += move.strides
  card.has_been_moved = true
  card
}

pub proof fn a_move_and_its_opposite_cancel(card: Card, at: Int, move: Move, opposite: Move) {
  require 0 <= at < card.drills.size, move != opposite
  claim if card.can_move(at, move) returns true and card.moved(at, move) returns there {
    if there.can_move(at, opposite) returns true and there.moved(at, opposite) returns back {
      back.drills == card.drills
    }
  }
}

fn Card.has_room(self, at: Int, move: Move) -> Bool {
  shown = in_metres(@drills[at].spot.distance())
  is_movable(@drills[at]) and match move {
    :closer => shown > nearest_metres
    :farther => shown < farthest_metres
  }
}

fn Card.destination(self, at: Int, move: Move) -> Spot {
  backed_off(@planned[at], @strides_out[at] + move.strides)
}

// The spot that's this many strides farther out on the same line to the middle of the goal.
fn backed_off(spot: Spot, strides: Int) -> Spot {
  if strides == 0 { return spot }
  (across, out) = (F64(spot.across), F64(spot.out))
  scale = 1.0 + F64(strides * stride) / across.hypot(out)
  Spot { across: whole(across * scale), out: whole(out * scale) }
}
