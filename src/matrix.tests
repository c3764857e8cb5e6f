import ./samples { AnyRotation }

test "a quarter turn about z takes x to y" {
  expect Matrix.of_rotation(Quaternion(1, 0, 0, 1)) == Matrix {
    x: Vector(0, 1, 0),
    y: Vector(-1, 0, 0),
    z: Vector(0, 0, 1),
    denominator: Integer.from_int(1),
  }
}

test "multiples of a quaternion have the same matrix" {
  expect Matrix.of_rotation(Quaternion(-18, -6, -6, -6))
    == Matrix.of_rotation(Quaternion(3, 1, 1, 1))
}

test "the columns are a right-handed set of perpendicular unit vectors" (sample: AnyRotation) {
  Matrix { x, y, z, denominator } = Matrix.of_rotation(sample.quaternion())
  expect [x, y, z].all(column => column.squared_length() == denominator.pow(2))
  expect x.dot(y).is_zero()
  expect x.cross(y).divided_exactly(denominator) == z
}
