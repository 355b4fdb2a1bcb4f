import ./aim { point_blank }
import ./helpers { shot, shots, spot }

fn spots(card: Card) -> List<Spot> { card.drills.map(drill => drill.spot) }

fn alone_at(spot: Spot) -> Card {
  Card { drills: [Drill { purpose: :groove, spot }], planned: [spot], strides_out: [0] }
}

fn exact_distance(spot: Spot) -> F64 { F64(spot.across).hypot(F64(spot.out)) }

test "a spot is moved along its line, to the nearest 10 cm" {
  var card = alone_at(Spot { across: -172, out: 246 })
  card = card.moved(0, :closer)
  expect spots(card) == [Spot { across: -143, out: 205 }]
  for _ in 0..2 { card = card.moved(0, :farther) }
  expect spots(card) == [Spot { across: -201, out: 287 }]
}

test "the limits go by the distance that's shown" {
  (out, allowed) =
    each((154, [false, true]), (155, [true, true]), (544, [true, true]), (545, [true, false]))
  expect Move.all.map(move => alone_at(Spot { across: 0, out }).can_move(0, move)) == allowed
}

// These are all the places that a plan gives its first three spots.
test "any planned spot goes to each limit in strides of 5 m, and each can be taken back" {
  degrees = each(0, -20, 20, -35, 35, -50, 50)
  (move, opposite) = each((Move.closer, Move.farther), (Move.farther, Move.closer))
  for distance in 120..=540 {
    planned = Spot.at(degrees, distance)
    bearing = F64(planned.across).atan2(F64(planned.out))
    var card = alone_at(planned), wanted = exact_distance(planned)
    while card.can_move(0, move) {
      before = spots(card)
      card = card.moved(0, move)
      wanted += if move == :closer { -50.0 } else { 50.0 }
      moved = card.drills[0].spot
      expect F64(moved.across).is_near(wanted * bearing.sin(), 0.5)
      expect F64(moved.out).is_near(wanted * bearing.cos(), 0.5)

      // A kick from there still says something about aim.
      expect moved.distance() >= point_blank

      expect spots(card.moved(0, opposite)) == before
    }

    shown = in_metres(card.drills[0].spot.distance())
    expect if move == :closer { shown <= 15 } else { shown >= 55 }
  }
}

test "a spot stops short of another, and may come to exactly 3 m from it" {
  // The groove is at 45 m and the stretch at 50 m, and there's a miss to go back to.
  (missed_from, stops_at) = each((37, 40), (38, 45), (32, 35))
  var card = Card.of([shot(missed_from, 4.0)] + shots(30, 45))
  expect spots(card)[3..] == [spot(0, 50), spot(0, missed_from)]
  expect not card.can_move(0, :farther) and card.in_the_way(0, :farther) == 3
  for _ in 0..4 { card = card.moved(0, :closer) }
  expect spots(card)[0] == spot(0, stops_at) and card.in_the_way(0, :closer) == 4
  expect card.has_been_moved == (stops_at != 45)
}

test "whatever is pressed, only that spot moves, and the spots stay apart" (
  kicks: List<Kick>,
  presses: List<(u8, Move)>,
) {
  var card = Card.of(kicks)
  for (number, move) in presses {
    at = Int(number) % card.drills.size
    (before, is_allowed) = (spots(card), card.can_move(at, move))
    card = card.moved(at, move)
    expect at < 3 or not is_allowed
    for i, spot in spots(card) {
      expect (spot != before[i]) == (i == at and is_allowed)
      expect i == at or spot.distance_to(card.drills[at].spot) >= 30
    }
  }
}
