// Generated rotations for the tests.
import random
import ./measured { Measured }
import ./model { Turn }
import ./quaternion { Quaternion }

pub data AnyRotation { w: Int, x: Int, y: Int, z: Int } where w != 0 or x != 0 or y != 0 or z != 0

pub fn AnyRotation.quaternion(self) -> Quaternion { Quaternion(@w, @x, @y, @z) }

// These have few enough sites to a cell that a test can visit them all.
pub type Small = Int where -4 <= it <= 4

pub data SmallRotation { w: Small, x: Small, y: Small, z: Small }
  where w != 0 or x != 0 or y != 0 or z != 0

pub fn SmallRotation.quaternion(self) -> Quaternion { Quaternion(@w, @x, @y, @z) }

pub fn SmallRotation.turn(self) -> Turn { [@w, @x, @y, @z] }

// These have a Σ of up to four million, and the model's arithmetic still fits in 64 bits.
pub type Medium = Int where -1000 <= it <= 1000

pub data MediumRotation { w: Medium, x: Medium, y: Medium, z: Medium }
  where w != 0 or x != 0 or y != 0 or z != 0

pub fn MediumRotation.turn(self) -> Turn { [@w, @x, @y, @z] }

pub fn random_turn(edit rng: random.Rng, largest: Int) -> Turn {
  var turn = [0; 4]
  while turn == [0; 4] {
    for edit part in turn { part = rng.below(2 * largest + 1) - largest }
  }

  turn
}

pub fn measure(turn: Turn) -> Measured {
  Measured.from_quaternion([F64(turn[0]), F64(turn[1]), F64(turn[2]), F64(turn[3])])
}

// A measurement that's this many degrees from the turn, in a random direction.
pub fn measure_away_from(edit rng: random.Rng, turn: Turn, degrees: F64) -> Measured {
  // Multiplying by a quaternion with no w gives a perpendicular one.
  var across = random_turn(edit rng, [1, 1000][rng.below(2)])
  across[0] = 0
  if across == [0; 4] { across[1] = 1 }
  away = model.multiply(turn, across)
  half = degrees.to_radians() / 2.0
  var sum = [0.0; 4]
  for at in 0..4 {
    sum[at] = half.cos() * F64(turn[at]) / model.length(turn)
      + half.sin() * F64(away[at]) / model.length(away)
  }

  Measured.from_quaternion(sum) catch _ { panic("its length is 1") }
}
