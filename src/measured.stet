// A rotation that was measured, and so is known only roughly.
//
// Its deviation from an exact rotation has three forms, and each name says which it is. A true
// deviation isn't rounded, a rounded one has nine places, and a capped one is rounded and then held
// to a tolerance.

import big { Integer }
import ./quaternion { Quaternion }
import ./symmetry

// A quaternion w x y z of length 1.
pub type Measured { pub readonly parts: [F64; 4] }

pub table Invalid | message: LogLine {
  not_finite      | "a measured rotation needs finite numbers"
  zero_axis       | "the axis can't be zero"
  zero_quaternion | "the quaternion can't be zero"
}

// What Euler angles are given in.
pub table Unit | limit: F64 | range: LogLine {
  degrees      | 360.0      | "from -360 to 360 degrees"
  radians      | 6.3        | "from -6.3 to 6.3 radians"
}

// A bound in degrees on the floats' own error in an angle. Without an allowance for it, it would
// decide whether 61° is within 1° of 60°, and which way 1.0005° rounds.
//
// README.md's margin for floats is twice this. An edge or a half is moved by `max_error`, so that
// an angle right on it is safe. The angle's own error is up to as much again, so one that's up to
// twice `max_error` from the true edge can still fall on either side.
pub const max_error = 1e-12

// Deviations are compared with each other, and printed by `near`, to this many places of a degree.
pub const deviation_places = 9

pub fn Measured.from_axis_angle(axis: [F64; 3], degrees: F64) -> Measured {
  if not degrees.is_finite() { fail Invalid.not_finite }
  [x, y, z] = normalized(axis) else fail Invalid.zero_axis
  half = (degrees % 360.0).to_radians() / 2.0
  Measured { parts: [half.cos(), x * half.sin(), y * half.sin(), z * half.sin()] }
}

pub fn Measured.from_quaternion(parts: [F64; 4]) -> Measured {
  Measured { parts: normalized(parts) else fail Invalid.zero_quaternion }
}

// A grain's orientation from Bunge's angles: a turn about z, then the new x, then the new z.
// Returns none if an angle is out of range.
pub fn Measured.from_euler(angles: [F64; 3], unit: Unit) -> Measured? {
  if not angles.all(angle => angle.abs() <= unit.limit) { return none }
  about_z(unit.in_radians(angles[0]))
    .after(about_x(unit.in_radians(angles[1])))
    .after(about_z(unit.in_radians(angles[2])))
}

fn Unit.in_radians(self, angle: F64) -> F64 {
  match self {
    :degrees => angle.to_radians()
    :radians => angle
  }
}

fn about_x(radians: F64) -> Measured {
  Measured { parts: [(radians / 2.0).cos(), (radians / 2.0).sin(), 0.0, 0.0] }
}

fn about_z(radians: F64) -> Measured {
  Measured { parts: [(radians / 2.0).cos(), 0.0, 0.0, (radians / 2.0).sin()] }
}

// The rotation from this orientation to another, in this one's axes. Its w isn't negative.
pub fn Measured.turn_to(self, other: Measured) -> Measured {
  [w, x, y, z] = @parts
  var turn = Measured { parts: [w, -x, -y, -z] }.after(other)
  if turn.parts[0] < 0.0 {
    for edit part in turn.parts { part = -part }
  }

  turn
}

// Hamilton's product.
fn Measured.after(self, other: Measured) -> Measured {
  (p, q) = (@parts, other.parts)
  Measured {
    parts: [
      p[0] * q[0] - p[1] * q[1] - p[2] * q[2] - p[3] * q[3],
      p[0] * q[1] + p[1] * q[0] + p[2] * q[3] - p[3] * q[2],
      p[0] * q[2] - p[1] * q[3] + p[2] * q[0] + p[3] * q[1],
      p[0] * q[3] + p[1] * q[2] - p[2] * q[1] + p[3] * q[0],
    ],
  }
}

// The description of this boundary that has the smallest angle. The symmetries are removed exactly,
// from whole numbers that keep far more of each part than `max_error` needs.
pub fn Measured.disorientation(self) -> Measured {
  [w, x, y, z] = @parts
  exact = symmetry.disorientation(Quaternion(whole(w), whole(x), whole(y), whole(z)))
  Measured.from_quaternion([
    float(exact.w),
    float(exact.x),
    float(exact.y),
    float(exact.z),
  ]) catch _ {
    panic("a disorientation is a rotation")
  }
}

fn whole(part: F64) -> Int {
  (part * 1e18).round().to_int() else panic("a part is at most 1")
}

fn float(part: Integer) -> F64 { part.to_float() else panic("a part has about 18 digits") }

// Scales a vector to length 1. Returns none if it's zero.
fn normalized<n>(parts: [F64; n]) -> [F64; n]? {
  if not parts.all(part => part.is_finite()) { fail Invalid.not_finite }
  var largest = 0.0
  for part in parts { largest = max(largest, part.abs()) }
  if largest == 0.0 { return none }

  // Dividing by the largest first keeps the squares from overflowing or vanishing.
  var scaled = parts
  for edit part in scaled { part /= largest }
  length = scaled.sum(part => part * part).sqrt()
  for edit part in scaled { part /= length }
  scaled
}

// A rounded deviation can't tell this, since rounding may carry it across the tolerance.
pub fn Measured.is_within(self, tolerance: F64, exact: [Int; 4]) -> Bool {
  @true_deviation(exact) <= tolerance + max_error
}

// What a match is compared by, in `near` and in a map. Rounding keeps the floats' error from
// deciding a dead heat, and the cap keeps rounding from making a match look as if it's outside its
// tolerance.
pub fn capped_deviation(true_deviation: F64, tolerance: F64) -> F64 {
  min(true_deviation.round_to(deviation_places), tolerance)
}

// The search's claims and the tests measure by this, which has no cap.
pub fn Measured.rounded_deviation(self, exact: [Int; 4]) -> F64 {
  @true_deviation(exact).round_to(deviation_places)
}

// The angle in degrees of the turn from this rotation to a whole-number quaternion's, unrounded.
pub fn Measured.true_deviation(self, exact: [Int; 4]) -> F64 {
  var along = 0.0, squared_across = 0.0
  for at in 0..4 { along += F64(exact[at]) * @parts[at] }
  for at in 0..4 {
    across = F64(exact[at]) - along * @parts[at]
    squared_across += across * across
  }

  // An arc cosine would lose half of a small angle's digits.
  (2.0 * squared_across.sqrt().atan2(along.abs())).to_degrees()
}
