// Generated rotations for the tests.
import ./quaternion { Quaternion }

pub data AnyRotation { w: Int, x: Int, y: Int, z: Int } where w != 0 or x != 0 or y != 0 or z != 0

pub fn AnyRotation.quaternion(self) -> Quaternion { Quaternion(@w, @x, @y, @z) }
