import ./model { Turn }
import ./samples { quaternion_of }

test "the usual descriptions of a twin are all 60° about [1 1 1]" {
  twin =
    disorientation(quaternion_of(each([0, 1, 1, 1], [0, 1, 1, -2], [2, 1, 1, 0], [-6, 2, -2, 2])))
  expect twin == Quaternion(3, 1, 1, 1)
  expect twin.degrees().to_fixed(9) == "60.000000000"
}

test "a symmetry of the cube is no turn at all" {
  expect model.cube_turns.size == 48
  expect model.cube_turns.all(turn => disorientation(quaternion_of(turn)) == Quaternion(1, 0, 0, 0))
}

test "agrees with trying every symmetry" (w: i16, x: i16, y: i16, z: i16) {
  turn: Turn = [w, x, y, z]
  if model.norm(turn) > 0 {
    expect disorientation(quaternion_of(turn)) == quaternion_of(model.disorientation(turn))
  }
}
