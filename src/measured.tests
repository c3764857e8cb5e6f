test "about one axis, the deviation is the difference of the angles" (whole_turns: i16) {
  degrees = 61.0 + 360.0 * F64(whole_turns)
  expect Measured.from_axis_angle([1.0, 1.0, 1.0], degrees).deviation([3, 1, 1, 1]) == 1.0
  expect Measured.from_axis_angle([-2.0, -2.0, -2.0], -degrees).deviation([3, 1, 1, 1]) == 1.0
}

test "quarter turns about x and y are 120° apart" {
  expect Measured.from_axis_angle([1.0, 0.0, 0.0], 90.0).deviation([1, 0, 1, 0]) == 120.0
}

test "a tiny deviation keeps its digits" {
  expect Measured.from_axis_angle([1.0, 1.0, 1.0], 60.000_000_123).deviation([3, 1, 1, 1])
    == 1.23e-7
}

test "a quaternion's length and sign don't matter" {
  scale = each(1.0, -7.5, 5e307, 5e-324)
  expect Measured.from_quaternion([3.0 * scale, scale, scale, scale]).deviation([3, 1, 1, 1]) == 0.0
}

test "what isn't a rotation is refused" {
  bad = each(F64.nan(), F64.infinity())
  expect Measured.from_axis_angle([1.0, 0.0, 0.0], bad) fails :not_finite
  expect Measured.from_axis_angle([1.0, bad, 0.0], 5.0) fails :not_finite
  expect Measured.from_quaternion([1.0, 0.0, 0.0, bad]) fails :not_finite
  expect Measured.from_axis_angle([0.0, -0.0, 0.0], 5.0) fails :zero_axis
  expect Measured.from_quaternion([0.0; 4]) fails :zero_quaternion
}
