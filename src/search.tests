import random
import ./measured { deviation_places }
import ./model { Turn }
import ./samples { measure, measure_away_from, random_turn }

fn name_near(axis: [F64; 3], degrees: F64, tolerance: Tolerance) -> Text {
  found = simplest_match(Measured.from_axis_angle(axis, degrees), tolerance)
  Class.of_rotation(found.rotation()).name()
}

test "a denser lattice beats a nearer one" {
  // About [1 0 0], Σ17a is at 28.07°, Σ13a at 22.62° and Σ5 at 36.87°.
  (tolerance, name) = each((0.1, "Σ17a"), (6.0, "Σ13a"), (9.0, "Σ5"), (28.0, "Σ1"), (180.0, "Σ1"))
  expect name_near([1.0, 0.0, 0.0], 28.0, tolerance) == name
}

test "the tolerance includes its limit, and nothing past it" {
  off = F64(each(-5..=5))
  if off == 0.0 { return }
  expect name_near([1.0, 1.0, 1.0], 60.0 + off, off.abs()) == "Σ3"
  expect name_near([1.0, 1.0, 1.0], 60.0 + off, off.abs() - 1e-9) != "Σ3"
}

test "between Σ27a and Σ27b the nearer wins, and a dead heat goes to Σ27a however it's described" {
  (between, winner) = each(samples.around_dead_heat())
  found = simplest_match(between, samples.dead_heat_tolerance)
  expect Class.of_rotation(found.rotation()).name() == winner
}

// A match's deviation is rounded to nine places, and the model's isn't.
const rounding_error = 0.51e-9

type Hundredths = Int where 500 <= it <= 18_000

test "agrees with trying every short quaternion" (parts: [i16; 4], hundredths: Hundredths) {
  turn: Turn = [parts[0], parts[1], parts[2], parts[3]]
  if model.norm(turn) > 0 { expect_best_of_all(turn, F64(hundredths) / 100.0) }
}

test "agrees with trying every short quaternion, at narrow tolerances" {
  var rng = random.new(each(0..40))
  turn = random_turn(edit rng, 10_000)
  expect_best_of_all(turn, 0.5 + 3.0 * rng.float())
}

fn expect_best_of_all(turn: Turn, tolerance: Tolerance) {
  found = simplest_match(measure(turn), tolerance)
  target = model.unit(turn)
  expect found.sigma == model.sigma(found.parts)
  expect found.capped_deviation <= tolerance
  expect (found.capped_deviation - model.degrees_from(target, found.parts)).abs() < rounding_error

  reach = (4 * found.sigma).isqrt()
  max_distance = F64(reach) * tolerance.to_radians() / 2.0 + 1.0
  for [x, y, z] in model.cube_of_points(-reach, reach) {
    // If these three parts are already too far from the measurement's line, no w can help.
    cross = [y * turn[3] - z * turn[2], z * turn[1] - x * turn[3], x * turn[2] - y * turn[1]]
    if F64(model.norm(cross)) > max_distance.powi(2) * F64(model.norm(turn[1..])) { continue }
    for w in 0..=reach {
      rival = [w, x, y, z]
      if not (0 < model.norm(rival) <= 4 * found.sigma) { continue }
      deviation = model.degrees_from(target, rival)
      if deviation + rounding_error <= tolerance {
        expect (found.sigma, found.capped_deviation)
          <= (model.sigma(rival), deviation + rounding_error)
      }
    }
  }
}

// The whole numbers from just below to just above a part's share of n.
fn nearest_parts(n: Int, ratio: F64, slack: F64) -> List<Int> {
  low = (F64(n) * (ratio - slack)).floor().to_int() else panic("a ratio is at most 1")
  high = (F64(n) * (ratio + slack)).ceil().to_int() else panic("a ratio is at most 1")
  List.filled_by(high - low + 1, at => low + at)
}

// This has no shells. It counts up the largest part, and rounds the other three both ways.
fn expect_best_along_line(turn: Turn, tolerance: Tolerance) {
  found = simplest_match(measure(turn), tolerance)
  target = model.unit(turn)
  expect found.sigma == model.sigma(found.parts) and found.capped_deviation <= tolerance
  expect (found.capped_deviation - model.degrees_from(target, found.parts)).abs() <= rounding_error

  largest = turn.find_max_by(part => part.abs()) else panic("a turn has parts")
  ratios = [1, 2, 3].map(after => F64(turn[(largest + after) % 4]) / F64(turn[largest]))

  // The largest part is at least half of the length, so a ratio moves by at most twice the
  // tolerance.
  slack = 3.0 * tolerance.to_radians()
  for n in 1..=(4 * found.sigma).isqrt() {
    for a in nearest_parts(n, ratios[0], slack) {
      for b in nearest_parts(n, ratios[1], slack) {
        for c in nearest_parts(n, ratios[2], slack) {
          var rival = [0; 4]
          for after, part in [n, a, b, c] { rival[(largest + after) % 4] = part }
          deviation = model.degrees_from(target, rival)
          if deviation + rounding_error <= tolerance {
            expect (found.sigma, found.capped_deviation)
              <= (model.sigma(rival), deviation + rounding_error)
          }
        }
      }
    }
  }
}

test "agrees with walking along the measurement, at tolerances from 0.0001° to 0.5°" (seed: u32) {
  var rng = random.new(seed)
  turn = random_turn(edit rng, 1_000_000_000)
  expect_best_along_line(turn, 0.000_1 * 5000.0.pow(rng.float()))
}

test "agrees with walking along the measurement, down to the narrowest tolerance" {
  set_time_limit(120s)
  var rng = random.new(each(0..4))
  expect_best_along_line(random_turn(edit rng, 1_000_000_000), each(0.000_01, 0.000_001))
}

// A box leaves the cone no room where a part is zero, and the measurement is off along that part.
// The angle is past the tolerance, by less than what's allowed for the floats' error.
test "a match at the very edge of the tolerance is found" (seed: u32, at: u8, is_below: Bool) {
  var rng = random.new(seed)
  var planted = random_turn(edit rng, 30)
  planted[at % 4] = 0
  if planted == [0; 4] { return }

  for tolerance in [0.000_001, 0.000_1, 0.01, 0.4] {
    var parts = measure(planted).parts
    parts[at % 4] = ((tolerance + 0.5e-12).to_radians() / 2.0).tan()
      * if is_below { -1.0 } else { 1.0 }
    measured = Measured.from_quaternion(parts)
    expect measured.rounded_deviation(planted) == tolerance
    expect simplest_match(measured, tolerance).sigma <= model.sigma(planted)
  }
}

// Rules 6 and 7 of NOTES.md, by true angles. Each gap is tried on both sides of a tolerance of many
// places.
test "the true angle decides what's within a tolerance, however near the edge it is" (seed: u32) {
  var rng = random.new(seed)
  planted = random_turn(edit rng, 6)
  tolerance = 0.001 * 10_000.0.pow(rng.float())
  for gap in [-1e-9, -1e-10, -1e-11, 0.0, 2e-12, 1e-11, 1e-10, 1e-9] {
    measured = measure_away_from(edit rng, planted, tolerance + gap)
    found = simplest_match(measured, tolerance)
    expect model.degrees_from(measured.parts, found.parts) <= tolerance + 1e-12
    expect found.capped_deviation <= tolerance
    if gap <= 0.0 { expect found.sigma <= model.sigma(planted) }
  }
}

data EdgeCase { parts: Turn, length: Int, measured: Measured, tolerance: Tolerance }

// A quaternion, and a measurement that's a little further from it than a tolerance allows. Of q and
// -q, it's the one on the measurement's side. The proof of `simplest_match` relies on the cone's
// reaching that far.
fn edge_case(seed: u32) -> EdgeCase {
  tested claim is_in_shell(
    result.parts,
    result.measured.parts,
    spread_of(result.tolerance),
    result.length,
  )

  var rng = random.new(seed)
  parts = random_turn(edit rng, [1, 3, 100, 1_000_000][rng.below(4)])
  tolerance = (1e-6 * 1.8e8.pow(F64(rng.below(101)) / 100.0)).round_to(deviation_places)
  measured = measure_away_from(edit rng, parts, min(tolerance + 0.45e-9, 180.0))
  length = (model.norm(parts) - 1).isqrt() + 1
  EdgeCase { parts, length, measured, tolerance }
}

test "what's at the edge of a tolerance is in the cone, and its negative is as near" (seed: u32) {
  EdgeCase { parts, measured, tolerance, .. } = edge_case(seed)
  expect measured.rounded_deviation(parts) == tolerance
  expect measured.rounded_deviation(model.multiply(parts, [-1, 0, 0, 0])) == tolerance
}

test "every description of a measurement gets the same class" (
  parts: [i8; 4],
  left: u8,
  right: u8,
) {
  turn: Turn = [parts[0], parts[1], parts[2], parts[3]]
  if model.norm(turn) == 0 { return }
  other =
    model.multiply(model.multiply(model.cube_turns[left % 48], turn), model.cube_turns[right % 48])
  for tolerance in [0.05, 2.0, 10.0] {
    (first, second) =
      (simplest_match(measure(turn), tolerance), simplest_match(measure(other), tolerance))
    expect Class.of_rotation(first.rotation()) == Class.of_rotation(second.rotation())
  }
}
