// Rotations for the tests, and the program's types for them.
import random
import ./measured { Measured }
import ./model { Turn }
import ./quaternion { Quaternion }

pub data AnyRotation { w: Int, x: Int, y: Int, z: Int } where w != 0 or x != 0 or y != 0 or z != 0

pub fn AnyRotation.quaternion(self) -> Quaternion { Quaternion(@w, @x, @y, @z) }

// These have few enough sites to a cell that a test can visit them all.
pub type Small = Int where -4 <= it <= 4

pub data SmallRotation { w: Small, x: Small, y: Small, z: Small }
  where w != 0 or x != 0 or y != 0 or z != 0

pub fn SmallRotation.quaternion(self) -> Quaternion { Quaternion(@w, @x, @y, @z) }

pub fn SmallRotation.turn(self) -> Turn { [@w, @x, @y, @z] }

// These have a Σ of up to four million, and the model's arithmetic still fits in 64 bits.
pub type Medium = Int where -1000 <= it <= 1000

pub data MediumRotation { w: Medium, x: Medium, y: Medium, z: Medium }
  where w != 0 or x != 0 or y != 0 or z != 0

pub fn MediumRotation.turn(self) -> Turn { [@w, @x, @y, @z] }

pub fn random_turn(edit rng: random.Rng, largest: Int) -> Turn {
  var turn = [0; 4]
  while turn == [0; 4] {
    for edit part in turn { part = rng.below(2 * largest + 1) - largest }
  }

  turn
}

pub fn quaternion_of(turn: Turn) -> Quaternion { Quaternion(turn[0], turn[1], turn[2], turn[3]) }

pub fn measure(turn: Turn) -> Measured {
  Measured.from_quaternion([F64(turn[0]), F64(turn[1]), F64(turn[2]), F64(turn[3])])
}

// A measurement that's this many degrees from the turn, in a random direction.
pub fn measure_away_from(edit rng: random.Rng, turn: Turn, degrees: F64) -> Measured {
  // Multiplying by a quaternion with no w gives a perpendicular one.
  var across = random_turn(edit rng, [1, 1000][rng.below(2)])
  across[0] = 0
  if across == [0; 4] { across[1] = 1 }
  away = model.multiply(turn, across)
  half = degrees.to_radians() / 2.0
  var sum = [0.0; 4]
  for at in 0..4 {
    sum[at] = half.cos() * F64(turn[at]) / model.length(turn)
      + half.sin() * F64(away[at]) / model.length(away)
  }

  Measured.from_quaternion(sum) catch _ { panic("its length is 1") }
}

// A measurement between two turns. It's as far from one as from the other if the weight is 1.
pub fn blend(one: Turn, other: Turn, weight_of_other: F64) -> Measured {
  var sum = measure(one).parts
  for at, part in measure(other).parts { sum[at] += weight_of_other * part }
  Measured.from_quaternion(sum)
}

// This reaches both Σ27a and Σ27b from their dead heat, and no lower Σ.
pub const dead_heat_tolerance = 5.64

// The dead heat of Σ27a and Σ27b and a measurement just to each side of it, in many descriptions.
// Each is paired with the class that should win.
pub fn around_dead_heat() -> List<(Measured, Text)> {
  var cases = List<(Measured, Text)>()
  for symmetry in model.cube_turns {
    (a, b) = (model.multiply(symmetry, [5, 1, 1, 0]), model.multiply(symmetry, [7, 2, 1, 0]))
    for (weight_of_b, winner) in [(0.999, "Σ27a"), (1.0, "Σ27a"), (1.001, "Σ27b")] {
      cases.push((blend(a, b, weight_of_b), winner))
    }
  }

  cases
}
