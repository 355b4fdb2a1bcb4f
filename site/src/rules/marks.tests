import ./helpers { falling, shot, shots, spot }

test "accuracy averages the marks, and leaves out short and point-blank kicks" {
  unmarked = [falling(spot(0, 40), spot(20, 20)), shot(5)]
  expect Marks.of(unmarked).accuracy() is none
  expect Marks.of(unmarked + shots(2, 30, [-1.5]) + shots(1, 30, [14.0])).accuracy() == 57
}
