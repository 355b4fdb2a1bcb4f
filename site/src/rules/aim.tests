import ./helpers { crossing, falling, hooked, shot, shots, spot }

expect miss_of(shot(30, 2.0)) == 20
expect miss_of(shot(15, -2.0)) == -40
expect miss_of(shot(60, 2.0)) == 10
expect miss_of(shot(10, 20.0)) == 150
expect miss_of(shot(9)) is none
expect miss_of(falling(spot(0, 45), spot(-20, 15))) is none

// From the right pocket, the ball that goes across the face has gone to the kicker's left.
expect miss_of(falling(spot(30, 10), spot(-20, 10))) == -100

// This one went backwards, and out of bounds.
expect miss_of(crossing(spot(20, 2), 30.0)) == 150

test "a miss agrees with trigonometry" (from: Spot, across: Across) {
  miss = miss_of(Kick { from, ending: :crossed(across) }) else return
  to_goal = F64(-from.across).atan2(F64(from.out))
  to_ball = F64(across - from.across).atan2(F64(from.out))
  angle = (to_ball - to_goal).clamp(-1.5, 1.5)
  expect F64(miss).is_near((300.0 * angle.tan()).clamp(-150.0, 150.0), 1.001)
}

test "with no kicks, a kicker is typical" {
  expect Aim.learn([]) == Aim { drift: 0, spread: 34, kicks_judged: 0 }
  expect not Aim.learn([]).has_a_lean()
}

test "drift and spread are learned, with a pull toward the typical" {
  // Half miss by -10 and half by -30, adding up to -720 over 36 + 4 kicks. Around -18 their squares
  // add up to 3,744, and the typical kicks add 4,624, so the variance is 209.
  aim = Aim.learn(hooked)
  expect aim == Aim { drift: -18, spread: 14, kicks_judged: 36 }
  expect aim.has_a_lean()
}

test "two kicks to the left aren't a lean" {
  expect not Aim.learn([shot(30, -4.0), shot(30, -5.0)]).has_a_lean()
}

test "a lean takes a drift of more than two standard errors" {
  // Over 16 kicks, a spread of 4 m makes a standard error of 1 m.
  leans = [-21, -20, 20, 21].map(drift => Aim { drift, spread: 40, kicks_judged: 16 }.has_a_lean())
  expect leans == [true, false, false, true]
}

test "an old habit fades" {
  habit = shots(30, 30, [-6.0])
  straight = shots(kicks_remembered, 30)
  expect Aim.learn(habit + straight) == Aim.learn(straight)
}

fn by_turns(count: Size, one: Miss, other: Miss) -> List<Miss> {
  List.filled_by(count, i => if i % 2 == 0 { one } else { other })
}

test "a shank is more than 5 m outside the usual band, and more than 1¼ times its width" {
  expect shanks_among(by_turns(20, -10, 10) + [-61, -60, 60, 61]) == [-61, 61]
  expect shanks_among(by_turns(20, -20, 40) + [-96, -95, 115, 116]) == [-96, 116]
}

test "once more than a third of the kicks are wild, they're spread and not shanks" {
  expect shanks_among(by_turns(40, -10, 10) + by_turns(20, -150, 150)).size == 20
  expect shanks_among(by_turns(39, -10, 10) + by_turns(21, -150, 150)).is_empty()
  expect shanks_among([0, 150]).is_empty() and shanks_among([0, 0, 150]) == [150]
}

test "straight kicks aren't shanks, for someone who's curing a hook" {
  expect shanks_among(by_turns(50, -90, -100) + [-30, 0, 50, 51]) == [51]
}

test "at most a third are shanks, whatever their order, and on either side" (misses: List<Miss>) {
  shanks = shanks_among(misses)
  expect 3 * shanks.size <= misses.size
  expect shanks_among(misses.reversed()) == shanks.reversed()
  expect shanks_among(misses.map(miss => -miss)) == shanks.map(miss => -miss)
}

test "shanks are no evidence for a lean" {
  aim = Aim { drift: 20, spread: 40, kicks_judged: 17 }
  expect aim.has_a_lean() and not Aim { ..aim, shanks: [150] }.has_a_lean()
}
