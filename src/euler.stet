// Reads Euler angles, and notices if they seem to be in the wrong unit.
import ./measured { Measured, Unit }

// One reader is given all the Euler angles of a run.
pub type EulerReader { pub readonly unit: Unit, largest_so_far: F64 = 0.0 }

pub fn EulerReader.new(unit: Unit) -> EulerReader { EulerReader { unit } }

// Returns none if an angle is out of range.
pub fn EulerReader.orientation(edit self, angles: [F64; 3]) -> Measured? {
  orientation = try Measured.from_euler(angles, @unit)
  for angle in angles { @largest_so_far = max(@largest_so_far, angle.abs()) }
  orientation
}

// Whether angles that were read as degrees were probably meant as radians. It's a guess, since the
// numbers can't settle their unit.
pub fn EulerReader.suspects_radians(self) -> Bool {
  @unit is :degrees and 0.0 < @largest_so_far <= Unit.radians.limit
}
