// Whole-number quaternions. These are exactly the rotations under which two cubic crystals share a
// lattice of sites.
part proofs/quaternion, proofs/sigma

import big { Integer }
import ./integers {
  Multipliers, divide_exactly, divides, divides_further, divides_sum, euclid, gcd, gcd_divides,
  is_gcd, odd_part, quotient,
}
import ./vector { Vector }

// A turn about the axis [x y z] by 2 atan(|x y z| / w). Its multiples are the same rotation.
pub data Quaternion { w: Integer, x: Integer, y: Integer, z: Integer }

pub Quaternion is Shown {
  fn text(self) -> Text { "{@w} {@x} {@y} {@z}" }
}

// A quaternion as claims see it.
pub spec data Quadruple { w: Int, x: Int, y: Int, z: Int }

pub spec fn Quaternion.value(self) -> Quadruple {
  Quadruple { w: @w.value(), x: @x.value(), y: @y.value(), z: @z.value() }
}

// Hamilton's product: the rotation `other`, followed by this one.
pub spec fn Quadruple.after(self, other: Quadruple) -> Quadruple {
  Quadruple {
    w: @w * other.w - @x * other.x - @y * other.y - @z * other.z,
    x: @w * other.x + @x * other.w + @y * other.z - @z * other.y,
    y: @w * other.y - @x * other.z + @y * other.w + @z * other.x,
    z: @w * other.z + @x * other.y - @y * other.x + @z * other.w,
  }
}

pub spec fn Quadruple.conjugate(self) -> Quadruple { Quadruple { w: @w, x: -@x, y: -@y, z: -@z } }

pub spec fn Quadruple.norm(self) -> Int { @w * @w + @x * @x + @y * @y + @z * @z }

pub spec fn Quadruple.times(self, n: Int) -> Quadruple {
  Quadruple { w: @w * n, x: @x * n, y: @y * n, z: @z * n }
}

pub spec fn Quadruple.dot(self, other: Quadruple) -> Int {
  @w * other.w + @x * other.x + @y * other.y + @z * other.z
}

// The cosine of half of the angle is w over the length. This takes the shorter way around.
pub spec fn Quadruple.turns_less_than(self, other: Quadruple) -> Bool {
  @w * @w * other.norm() > other.w * other.w * @norm()
}

// Whether the turn from this rotation to `one` is smaller than the turn to `other`.
pub spec fn Quadruple.is_nearer_to(self, one: Quadruple, other: Quadruple) -> Bool {
  @dot(one) * @dot(one) * other.norm() > @dot(other) * @dot(other) * one.norm()
}

// The parts have no common factor just when some sum of their multiples is 1.
pub spec fn Quadruple.is_in_lowest_terms(self) -> Bool {
  opaque
  any multipliers: Quadruple { @dot(multipliers) == 1 }
}

pub spec data Scale { factor: Int }

pub spec fn Quadruple.scales_to(self, other: Quadruple) -> Bool {
  opaque
  any scale: Scale { scale.factor > 0 and @times(scale.factor) == other }
}

pub spec fn Quadruple.common_factor(self) -> Int { euclid(euclid(@w, @x), euclid(@y, @z)) }

pub spec fn Quadruple.reduced(self) -> Quadruple {
  opaque
  factor = @common_factor()
  Quadruple {
    w: quotient(@w, factor),
    x: quotient(@x, factor),
    y: quotient(@y, factor),
    z: quotient(@z, factor),
  }
}

// The textbook's Σ. The code works it out in three other ways, and each claims to equal this.
pub spec fn Quadruple.sigma(self) -> Int {
  opaque
  odd_part(@reduced().norm())
}

// What's left of the norm in lowest terms, beside Σ.
pub spec fn Quadruple.even_part(self) -> Int {
  if @norm() % 4 == 0 { 4 } else if @norm() % 2 == 0 { 2 } else { 1 }
}

pub fn Quaternion.new(w: Int, x: Int, y: Int, z: Int) -> Quaternion {
  Quaternion {
    w: Integer.from_int(w),
    x: Integer.from_int(x),
    y: Integer.from_int(y),
    z: Integer.from_int(z),
  }
}

// Zero is the one quaternion that isn't a rotation.
pub fn Quaternion.is_zero(self) -> Bool {
  claim result == (@value().norm() == 0)

  @w.is_zero() and @x.is_zero() and @y.is_zero() and @z.is_zero()
}

pub fn Quaternion.axis(self) -> Vector { Vector { x: @x, y: @y, z: @z } }

pub fn Quaternion.norm(self) -> Integer { @w.mul(@w).add(@axis().squared_length()) }

// The angle of the turn about `axis`, from 0 to 360 degrees.
pub fn Quaternion.degrees(self) -> F64 {
  sine = @share_of_norm(@axis().squared_length()).sqrt()
  cosine = @share_of_norm(@w.mul(@w)).sqrt() * F64(@w.sign())
  2.0 * sine.atan2(cosine).to_degrees()
}

// Whether the angle is a whole number of degrees. Its cosine is rational, so by Niven's theorem
// it's either irrational or a multiple of 60° or 90°. The multiples are where 2 + 2 cos, which is
// 4 w² / norm, is a whole number.
pub fn Quaternion.has_whole_angle(self) -> Bool {
  division = @w.mul(@w).mul_int(4).div_rem_floor(@norm()) else panic("a rotation isn't zero")
  division.remainder.is_zero()
}

// Dividing first lets the numbers be too large for floats.
fn Quaternion.share_of_norm(self, part: Integer) -> F64 {
  part.divide_to_float(@norm()) else panic("a rotation isn't zero")
}

pub fn Quaternion.in_lowest_terms(self) -> Quaternion {
  claim result.value().is_in_lowest_terms() and result.value().scales_to(@value())

  (of_wx, of_yz) = (gcd(@w, @x), gcd(@y, @z))
  factor = gcd(of_wx, of_yz)
  reduced = Quaternion {
    w: divide_exactly(@w, factor),
    x: divide_exactly(@x, factor),
    y: divide_exactly(@y, factor),
    z: divide_exactly(@z, factor),
  }

  proof gcd_leaves_lowest_terms(
    @value(),
    reduced.value(),
    of_wx.value(),
    of_yz.value(),
    factor.value(),
  )
  reduced
}
