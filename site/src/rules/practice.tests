import ./helpers { crossing, falling, hooked, shot, spot }

fn spot_for(purpose: Purpose, kicks: [Kick]) -> Spot? {
  plan(kicks).first_where(drill => drill.purpose == purpose)?.spot
}

test "a newcomer gets a typical kicker's plan" {
  drills = plan([])
  expect drills.map(drill => drill.purpose) == [:groove, :left_edge, :right_edge, :stretch]
  expect drills.map(drill => drill.spot.degrees()) == [0, -35, 35, 0]
  expect drills[0].spot.out == 282 and drills[3].spot == spot(0, 48)
}

test "the stretch is just past a known limit, and well past an unknown one" {
  expect spot_for(:stretch, [falling(spot(0, 45), spot(0, 8))]) == spot(0, 40)
  expect spot_for(:stretch, [shot(37)]) == spot(0, 42)
  expect spot_for(:stretch, [shot(6)]) == spot(0, 25)
}

test "the edges are at the angles that have been neglected" {
  kicks = [-35, -50, 35].map(degrees => crossing(Spot.at(degrees, 300), 0.0))
  expect spot_for(:left_edge, kicks)?.degrees() == -20
  expect spot_for(:right_edge, kicks)?.degrees() == 50
}

test "the rematch is with the easiest miss, and a hard miss gets none" {
  hard = [shot(45), crossing(spot(30, 8), 6.0)]
  easy = [crossing(spot(8, 20), 4.0), crossing(spot(-3, 14), 4.0), shot(5, 4.0)]
  expect spot_for(:rematch, hard) is none
  expect spot_for(:rematch, hard[..] + easy) == spot(-3, 14)
}

test "a miss is forgotten after forty kicks" {
  (miss, goal) = (crossing(spot(-3, 14), 4.0), shot(45))
  expect spot_for(:rematch, [miss][..] + List.filled(39, goal)) == spot(-3, 14)
  expect spot_for(:rematch, [miss][..] + List.filled(40, goal)) is none
}

test "the groove is where two in three go through, and each edge is where one in two does" {
  kicks = hooked + [shot(55)]
  (profile, drills) = (Profile.learn(kicks), plan(kicks))
  for i, odds in [2.0 / 3.0, 0.5, 0.5] {
    expect profile.chance_of_goal(drills[i].spot).is_near(odds, 0.005)
  }
}

test "a miss from beyond the range gets no rematch" {
  kick = Kick { from: Spot { across: 0, out: 172 }, ending: :fell(Spot { across: 0, out: 369 }) }
  expect spot_for(:rematch, [kick]) is none
}

test "any diary gets the four set drills, and only the stretch is out of range" (
  kicks: List<Kick>,
) {
  drills = plan(kicks)
  expect drills.count(drill => drill.purpose != :rematch) == 4
  if kicks.is_empty() { return }

  within = max(Profile.learn(kicks).range.metres * metre, nearest) + 1
  expect drills.all(drill => drill.purpose == :stretch or drill.spot.distance() <= within)
}

test "an edge is where trigonometry puts it, at every angle and distance" {
  (angle, side) = (each(Angle.all), each(-1, 1))
  for distance in nearest..=farthest_edge {
    expect on_angle(angle, side, distance) == Spot.at(side * angle.degrees, distance)
  }
}
