import ./helpers { crossing, falling, spot }

type BetweenGoalPosts = Int where -goal_post <= it <= goal_post
type PartOfTheWay = Int where 1 <= it <= 99

test "the posts decide the outcome, on either side" (side: Bool) {
  sign = if side { 1.0 } else { -1.0 }
  outcomes = [0.0, 3.0, 3.1, 3.3, 3.4, 9.4, 9.5, 30.0].map(
    metres => crossing(spot(10, 30), sign * metres).outcome()
  )

  expect outcomes == [:goal, :goal, :poster, :poster, :behind, :behind, :wide, :wide]
}

test "a ball that comes down in front of the line is short, however crooked" {
  expect falling(spot(0, 45), spot(0, 1)).outcome() == :short
  expect falling(spot(0, 45), spot(-25, 15)).outcome() == :short
}

test "a ball that sails across the face of goal is wide" {
  expect falling(spot(25, 10), spot(-20, 4)).outcome() == :wide
  expect falling(spot(-25, 10), spot(20, 4)).outcome() == :wide
  expect falling(spot(25, 10), spot(-8, 1)).outcome() == :wide
  expect falling(spot(25, 10), spot(-3, 1)).outcome() == :short
}

test "a ball has to fly a whole 10 cm farther than the far goal post to be wide" (side: Bool) {
  // The far goal post is 17.66 m away, and these fly 17.6 m and 17.7 m.
  sign = if side { 1 } else { -1 }
  outcomes = [-56, -57].map(
    across => falling(spot(sign * 12, 9), Spot { across: sign * across, out: 90 }).outcome()
  )

  expect outcomes == [:short, :wide]
}

test "a ball that drops on its way between the goal posts is never wide" (
  from: Spot,
  heading: BetweenGoalPosts,
  percent: PartOfTheWay,
) {
  landing = Spot.nearest(
    from.across + (heading - from.across) * percent / 100,
    from.out - from.out * percent / 100,
  )

  expect Kick { from, ending: :fell(landing) }.outcome() == :short
}
