import ./helpers { crossing, falling, spot }

test "goals are six, behinds and posters are one, and the rest are nothing" {
  from = spot(0, 40)
  kicks = [0.0, -2.0, 3.2, 5.0, -8.0, 12.0].map(metres => crossing(from, metres))
  expect Score.of(kicks + [falling(from, spot(0, 5))]).written() == "2.3 (15)"
  expect Score.of([]).written() == "0.0 (0)"
}
