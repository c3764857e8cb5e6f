// Generated rotations for the tests.
import ./model { Turn }
import ./quaternion { Quaternion }

pub data AnyRotation { w: Int, x: Int, y: Int, z: Int } where w != 0 or x != 0 or y != 0 or z != 0

pub fn AnyRotation.quaternion(self) -> Quaternion { Quaternion(@w, @x, @y, @z) }

// These have few enough sites to a cell that a test can visit them all.
pub type Small = Int where -4 <= it <= 4

pub data SmallRotation { w: Small, x: Small, y: Small, z: Small }
  where w != 0 or x != 0 or y != 0 or z != 0

pub fn SmallRotation.quaternion(self) -> Quaternion { Quaternion(@w, @x, @y, @z) }

pub fn SmallRotation.turn(self) -> Turn { [@w, @x, @y, @z] }

// These have a Σ of up to four million, and the model's arithmetic still fits in 64 bits.
pub type Medium = Int where -1000 <= it <= 1000

pub data MediumRotation { w: Medium, x: Medium, y: Medium, z: Medium }
  where w != 0 or x != 0 or y != 0 or z != 0

pub fn MediumRotation.turn(self) -> Turn { [@w, @x, @y, @z] }
