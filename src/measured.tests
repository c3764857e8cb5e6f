import random
import ./grain_model { edges_after, edges_of }

test "about one axis, the deviation is the difference of the angles" (whole_turns: i16) {
  degrees = 61.0 + 360.0 * F64(whole_turns)
  expect Measured.from_axis_angle([1.0, 1.0, 1.0], degrees).rounded_deviation([3, 1, 1, 1]) == 1.0
  expect Measured.from_axis_angle([-2.0, -2.0, -2.0], -degrees).rounded_deviation([3, 1, 1, 1])
    == 1.0
}

test "quarter turns about x and y are 120° apart" {
  expect Measured.from_axis_angle([1.0, 0.0, 0.0], 90.0).rounded_deviation([1, 0, 1, 0]) == 120.0
}

test "a tiny deviation keeps its digits" {
  expect Measured.from_axis_angle([1.0, 1.0, 1.0], 60.000_000_123).rounded_deviation([3, 1, 1, 1])
    == 1.23e-7
}

test "a quaternion's length and sign don't matter" {
  scale = each(1.0, -7.5, 5e307, 5e-324)
  expect Measured.from_quaternion([3.0 * scale, scale, scale, scale])
      .rounded_deviation([3, 1, 1, 1])
    == 0.0
}

test "what isn't a rotation is refused" {
  bad = each(F64.nan(), F64.infinity())
  expect Measured.from_axis_angle([1.0, 0.0, 0.0], bad) fails :not_finite
  expect Measured.from_axis_angle([1.0, bad, 0.0], 5.0) fails :not_finite
  expect Measured.from_quaternion([1.0, 0.0, 0.0, bad]) fails :not_finite
  expect Measured.from_axis_angle([0.0, -0.0, 0.0], 5.0) fails :zero_axis
  expect Measured.from_quaternion([0.0; 4]) fails :zero_quaternion
}

test "the turn between two grains takes A's edges to B's, in A's axes" (seed: u32, unit: Unit) {
  var rng = random.new(seed)
  (a, b) = (grain_model.random_angles(edit rng), grain_model.random_angles(edit rng))
  grains = [a, b].map(degrees => {
    angles = grain_model.map_three(degrees, angle => if unit is :radians {
      angle.to_radians()
    } else {
      angle
    })

    Measured.from_euler(angles, unit) else panic("the angles are in range")
  })

  turn = grains[0].turn_to(grains[1]).parts
  expected = grain_model.seen_from(edges_of(a), edges_of(b))
  expect turn[0] >= 0.0
    and grain_model.degrees_between_cubes(edges_after(turn), expected) < max_error
}

test "each Euler angle can reach its limit, and go no further" {
  (unit, limit) = each((Unit.degrees, 360.0), (Unit.radians, 6.3))
  (at, sign) = (each(0..3), each(1.0, -1.0))
  var angles = [0.0; 3]
  angles[at] = sign * limit
  expect Measured.from_euler(angles, unit) is not none
  angles[at] = each(sign * (limit + 1e-12), F64.nan())
  expect Measured.from_euler(angles, unit) is none
}
