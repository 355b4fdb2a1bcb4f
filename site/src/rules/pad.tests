import ./helpers { crossing, falling, spot }

const from = spot(10, 40)

expect target_at(25, 0) == :crossed(25) and target_at(-900, -40) == :crossed(-520)
expect target_at(100, 400) == :fell(from) and point_of(:fell(from)) == (100, 400)

test "a spot comes first, and has to be inside the fence" {
  expect Pad.empty.meaning_of(:crossed(0)) == :needs_a_spot
  expect Pad.empty.meaning_of(:fell(from)) == :lines_up(from)
  expect Pad.empty.meaning_of(:fell(spot(-50, 5))) == :over_the_fence
}

test "the second tap is where the ball went" {
  expect Pad.lined_up(from).meaning_of(:crossed(-20)) == :logs(crossing(from, -2.0))
  expect Pad.lined_up(from).meaning_of(:fell(spot(4, 8))) == :logs(falling(from, spot(4, 8)))
}

test "a second tap on, beside or behind the spot only moves it" {
  tapped = each(from, spot(10, 38), spot(-5, 44), spot(10, 55))
  expect Pad.lined_up(from).meaning_of(:fell(tapped)) == :lines_up(tapped)
}

test "a ball that gains 3 m is a kick, and less is a slip of the finger" {
  pad = Pad.lined_up(spot(0, 40))
  expect pad.meaning_of(:fell(spot(0, 37))) == :logs(falling(spot(0, 40), spot(0, 37)))
  expect pad.meaning_of(:fell(Spot { across: 0, out: 371 })) is :lines_up(_)
}

test "after a kick, the posts log another and the ground picks a new spot" {
  expect Pad.kicked(from).meaning_of(:crossed(50)) == :logs(crossing(from, 5.0))
  expect Pad.kicked(from).meaning_of(:fell(spot(4, 8))) == :lines_up(spot(4, 8))
}
