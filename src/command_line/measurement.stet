// The options of `near`, and the rotation that they give.
import cli
import ../euler { EulerReader }
import ../measured { Invalid, Measured }
import ../search { Tolerance }

// Reading a larger angle as a float could move it by more than a match is allowed for error.
pub type Angle = F64 where -3600.0 <= it <= 3600.0, "must be from -3600 to 3600 degrees"

pub data Measurement {
  angle: Angle?,                           // the angle of the rotation
  axis: (F64, F64, F64)?,                  // its axis, in the first crystal
  quaternion: (F64, F64, F64, F64)?,       // the rotation, in place of an angle and an axis
  euler: (F64, F64, F64, F64, F64, F64)?,  // or Bunge's angles for grain A, and then for B
  radians: Bool,                           // the Euler angles are in radians
  tolerance: Tolerance,                    // how far the match may be from the rotation
}

pub Measurement is cli.Cli {
  angle as "--angle DEGREES"
  axis as "--axis U V W"
  quaternion as "--quaternion W X Y Z"
  euler as "--euler A1 A A2 B1 B B2"
  tolerance as "-t --tolerance DEGREES"
}

pub fn Measurement.rotation(self, edit euler: EulerReader) -> Measured {
  @given_rotation(edit euler) catch Invalid(why) { fail cli.invalid("csl", why.message) }
}

fn Measurement.given_rotation(self, edit euler: EulerReader) -> Measured {
  if @radians and @euler is none { fail cli.invalid("csl", "--radians needs --euler") }
  match (@angle, @axis, @quaternion, @euler) {
    (some(angle), some((u, v, w)), none, none) => {
      Measured.from_axis_angle(direction([u, v, w]), angle)
    }
    (none, none, some((w, x, y, z)), none) => Measured.from_quaternion(direction([w, x, y, z]))
    (none, none, none, some((a1, a, a2, b1, b, b2))) => {
      grain_a = orientation([a1, a, a2], edit euler)
      grain_a.turn_to(orientation([b1, b, b2], edit euler))
    }
    else => fail cli.invalid("csl", "give either --angle and --axis, or --quaternion, or --euler")
  }
}

fn orientation(angles: [F64; 3], edit euler: EulerReader) -> Measured {
  euler.orientation(angles) else fail cli.invalid("csl", "--euler: must be {euler.unit.range}")
}

// The smallest floats have few digits, so reading them may have changed the parts' ratios.
fn direction<n>(parts: [F64; n]) -> [F64; n] {
  if parts.any(part => part != 0.0) and parts.all(part => part.abs() < F64.smallest_normal()) {
    fail cli.invalid("csl", "the numbers are too small to tell a direction")
  }

  parts
}
