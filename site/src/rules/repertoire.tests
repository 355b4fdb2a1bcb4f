import ./helpers { falling, shots, spot, taken_as }

fn marked(kind: Kind, count: Size) -> List<Kick> { taken_as(kind, shots(count, 30, [-1.0, 1.0])) }

// A short kick, and one from too close to judge.
fn unmarked(kind: Kind) -> List<Kick> {
  taken_as(kind, [falling(spot(0, 30), spot(0, 8))] + shots(1, 9))
}

test "the main kind is the commonest, and a tie goes to the one that was marked last" {
  (snaps, sets) = (marked(:left_snap, 2), marked(:right_set_shot, 2))
  expect main_kind(snaps + sets[..1]) == :left_snap
  expect main_kind(snaps + sets) == :right_set_shot
  expect main_kind(snaps[..1] + sets + snaps[1..]) == :left_snap
  expect main_kind(snaps + sets + marked(:right_snap, 1) + unmarked(:left_snap)) == :right_set_shot
  expect main_kind(marked(:unrecorded, 3) + sets) == :unrecorded
}

test "just the last 60 marked kicks count toward the main kind" {
  (snaps, sets) = (marked(:left_snap, 100), marked(:right_set_shot, 30))
  expect main_kind(snaps + sets + unmarked(:left_snap)) == :right_set_shot

  // Among the last 59, the set shots would win a tie.
  expect main_kind(snaps + sets[..29] + marked(:right_snap, 1)) == :left_snap
}

test "with nothing marked, the main kind is the latest kick's" {
  expect main_kind(unmarked(:left_snap) + unmarked(:right_snap)[..1]) == :right_snap
  expect main_kind([]) == :unrecorded
}

fn best(kicks: [Kick], metres: Int) -> Best? { best_from(skills_in(kicks), spot(0, metres)) }

test "a best is named only once two recorded kinds have ten marked kicks each" {
  snaps = marked(:left_snap, 10)
  expect best(snaps + marked(:unrecorded, 10), 20) is none
  expect best(snaps + marked(:right_snap, 9) + unmarked(:right_snap), 20) is none

  // Neither of the straighter kinds can compete.
  straight = taken_as(:unrecorded, shots(30, 30)) + taken_as(:right_snap, shots(9, 30))
  wild = taken_as(:left_snap, shots(10, 30, [-4.0, 4.0]))
    + taken_as(:left_set_shot, shots(10, 30, [-5.0, 5.0]))
  expect best(straight + wild, 20)?.kinds == [Kind.left_snap].list()
}

test "a tie in whole percent names each kind, and where all are untried there's no best" {
  kicks = marked(:left_snap, 10) + marked(:right_snap, 11)
  expect best(kicks, 8) == Best { kinds: [:left_snap, :right_snap], percent: 100 }
  expect best(kicks, 33) is not none and best(kicks, 34) is none
}
