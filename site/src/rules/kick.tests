import ./helpers { crossing, falling, spot }

type BetweenPosts = Int where -behind_post <= it <= behind_post
type PartOfTheWay = Int where 1 <= it <= 99

test "the posts decide the outcome, on either side" (side: Bool) {
  sign = if side { 1.0 } else { -1.0 }
  outcomes = [0.0, 3.0, 3.1, 3.3, 3.4, 9.4, 9.5, 30.0].map(
    metres => crossing(spot(10, 30), sign * metres).outcome()
  )

  expect outcomes == [:goal, :goal, :poster, :poster, :behind, :behind, :wide, :wide]
}

test "a ball that comes down in front of the line is short, however crooked" {
  expect falling(spot(0, 45), spot(0, 1)).outcome() == :short
  expect falling(spot(0, 45), spot(-25, 15)).outcome() == :short
}

test "a ball that sails across the face of goal is wide" {
  expect falling(spot(25, 10), spot(-20, 4)).outcome() == :wide
  expect falling(spot(-25, 10), spot(20, 4)).outcome() == :wide
  expect falling(spot(25, 10), spot(-8, 1)).outcome() == :short
}

test "a ball that drops on its way between the posts is never wide" (
  from: Spot,
  heading: BetweenPosts,
  percent: PartOfTheWay,
) {
  landing = Spot.nearest(
    from.across + (heading - from.across) * percent / 100,
    from.out - from.out * percent / 100,
  )

  expect Kick { from, ending: :fell(landing) }.outcome() == :short
}
