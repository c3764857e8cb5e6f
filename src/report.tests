import random
import ./model { Turn }
import ./printout
import ./samples { MediumRotation, quaternion_of, random_turn }

fn expect_true_report(lattice: Lattice, turn: Turn, plane_count: PlaneCount) {
  report = exact(lattice, quaternion_of(turn), plane_count)
  printout.expect_report_of(lattice, turn, report, plane_count)
}

test "a report that's read back obeys every rule" (
  lattice: Lattice,
  sample: MediumRotation,
  plane_count: PlaneCount,
) {
  for count in [6, plane_count] { expect_true_report(lattice, sample.turn(), count) }
}

// Generated numbers lean toward small ones and the ends of their range.
test "a report of evenly drawn parts obeys every rule" (lattice: Lattice, seed: u32) {
  var rng = random.new(seed)
  turn = random_turn(edit rng, [10, 100, 1000][rng.below(3)])
  for count in [6, 1 + rng.below(100)] { expect_true_report(lattice, turn, count) }
}

test "the reports of special rotations obey every rule" {
  expect_true_report(
    each(Lattice.all),
    each(
      [1, 0, 0, 0],         // no turn
      [-1, 1, -1, 1],       // a symmetry of the cube
      [0, 2, -2, 4],        // the twin as a half turn, not in lowest terms
      [-3, 0, 1, 0],        // more than a half turn
      [8, 3, 2, 1],         // the first class that isn't the same from either side
      [1000, 0, 0, 1],      // a flat cell
      [1000, 1, 1, 1],      // a flat cell with a threefold axis
      [2000, 0, 1, 0],      // an angle under 0.1°
      [0, 999, -778, 123],  // one plane that's far denser than the rest
    ),
    each(1, 6, 100),
  )
}

// At the largest scales, no float can tell the nudged rotation from the exact one.
test "an angle is printed as a whole number only if it's exactly that, however near it is" {
  turn = each(
    [1, 0, 0, 0],    // 0°
    [3, 1, 1, 1],    // 60°
    [3, 2, -2, 1],   // 90°
    [1, 1, -1, 1],   // 120°
    [0, 1, 2, 3],    // 180°
    [-1, 1, 1, 1],   // 240°
    [-1, 0, 1, 0],   // 270°
    [-3, 1, 1, -1],  // 300°
    [-1, 0, 0, 0],   // 360°
  )
  scale = Int(10).pow(each(0, 3, 5, 7, 12, 17))
  var parts: Turn = copy turn
  for edit part in parts { part *= scale }
  parts[each(0..4)] += each(0, 2, -2)
  printout.expect_true_angles(exact(:sc, quaternion_of(parts), 1))
}
