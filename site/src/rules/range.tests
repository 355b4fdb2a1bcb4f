import ./helpers { crossing, falling, shot, shots, spot }

fn short(metres: Int, carried: Int) -> Kick { falling(spot(0, metres), spot(0, metres - carried)) }

expect Range.learn([]) == Range { metres: 0, beyond: :untried }

test "until a kick falls short, the range is only a least" {
  expect Range.learn([shot(20), shot(35)]) == Range { metres: 35, beyond: :untried }
}

test "short kicks set the limit at the middle carry" {
  kicks = [shot(30), short(50, 38), short(50, 44), short(50, 41)]
  expect Range.learn(kicks) == Range { metres: 41, beyond: :mostly_short }
}

test "one mis-hit doesn't set the limit, and nor does one freak" {
  expect Range.learn([shot(40), short(40, 12), shot(40)]).metres == 40
  expect Range.learn([short(45, 36), short(45, 36), shot(55)]).metres == 36
}

test "a crooked short kick counts for the distance that it flew" {
  expect Range.learn([falling(spot(0, 50), spot(-18, 26))]).metres == 30
}

test "a kick that's sliced out of bounds isn't credited with the distance to goal" {
  expect Range.learn([crossing(spot(40, 20), 40.0)])
    == Range { metres: 20, beyond: :crossed_early(45) }
}

test "a goal counts for its whole distance, and a poster beside it only for what it flew" {
  expect Range.learn([crossing(spot(26, 15), 3.0)]).metres == 30
  expect Range.learn([crossing(spot(26, 15), 3.1)]).metres == 27
}

test "most of the last ten from beyond the range have to drop short, for that to be said" {
  sliced = crossing(spot(26, 15), 7.0)
  kicks = List.filled(6, short(30, 20)) + List.filled(4, sliced) + shots(20, 24)
  expect Range.learn(kicks) == Range { metres: 24, beyond: :mostly_short }
  expect Range.learn(kicks + [sliced]) == Range { metres: 24, beyond: :sometimes_short(30) }
}

test "a stronger leg replaces the old limit" {
  weak = List.filled(30, short(45, 35))
  expect Range.learn(weak + shots(4, 45)).metres == 35
  expect Range.learn(weak + shots(5, 45)) == Range { metres: 45, beyond: :untried }
}

test "a weaker leg replaces the old range, on the sixth short kick" {
  strong = shots(30, 45)
  expect Range.learn(strong + List.filled(5, short(45, 35)))
    == Range { metres: 45, beyond: :untried }
  expect Range.learn(strong + List.filled(6, short(45, 35)))
    == Range { metres: 35, beyond: :mostly_short }
}

test "one short kick can tip the range down" {
  expect Range.learn([shot(40), short(40, 30)]).metres == 40
  expect Range.learn([shot(40), short(40, 30), short(40, 25)]).metres == 30
}

test "a season of close goals doesn't push the short kicks out of memory" {
  kicks = List.filled(3, short(45, 33)) + shots(200, 20)
  expect Range.learn(kicks) == Range { metres: 33, beyond: :mostly_short }
}

test "a snap that flies past the goals and stays in play isn't a weak leg" {
  // These are from 15 m in the pocket, and fly 22 m or 17 m.
  (landing, outcome) = each((spot(-8, 2), "Wide"), (spot(-3, 2), "Short"))
  snaps = List.filled(6, falling(spot(13, 7), landing))
  expect snaps[0].outcome().label == outcome
  expect Range.learn(shots(20, 45) + snaps) == Range { metres: 45, beyond: :untried }
}

test "a kick that flies 42 m doesn't set a limit of 39" {
  expect Range.learn([shot(30), falling(spot(28, 28), spot(-4, 1))])
    == Range { metres: 40, beyond: :untried }
}

test "a mis-hit lowers the odds beyond where it landed, until ten kicks have followed it" {
  (mis_hit, metres) = ([short(40, 12)].list(), [12, 13, 40, 60])
  lately = Carry.learn(mis_hit + shots(9, 40))
  expect metres.map(it => lately.best_chance(it)) == [1.0, 0.909, 0.909, 0.909]
  long_ago = Carry.learn(mis_hit + shots(10, 40))
  expect metres.all(it => long_ago.best_chance(it) == 1.0)
}

test "a good record from far out holds up the odds of every shorter distance, and no longer one" {
  // By themselves, the last ten from 30 m or more would only make 5 in 11.
  carry = Carry.learn(shots(10, 40) + List.filled(5, short(30, 20)))
  expect [30, 40, 41].map(it => carry.worst_chance(it)) == [0.91, 0.91, 0.0]
  expect [30, 40, 41].map(it => carry.best_chance(it)) == [0.545, 0.545, 0.545]
}
