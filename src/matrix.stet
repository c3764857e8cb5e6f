// The exact matrix of a rotation, which turns crystal A into crystal B.
part proofs/matrix

import big { Integer }
import ./integers {
  cancels, divide_exactly, divides, divides_further, divides_gcd, divisors_are_equal, euclid, gcd,
  odd_divides_half, product_is_odd, quotient, shows_divides,
}
import ./quaternion {
  Quadruple, Quaternion, divided_by_gcd, reducing_keeps_sigma, sigma_in_lowest_terms,
}
import ./vector { Triple, Vector }

// The columns x, y and z, over the denominator, are B's cube edges in A's coordinates.
pub data Matrix { x: Vector, y: Vector, z: Vector, denominator: Integer }

// Where q takes a vector v, times |q|². By definition, that's q v q*.
spec fn image(q: Quadruple, x: Int, y: Int, z: Int) -> Triple {
  turned = q.after(Quadruple { w: 0, x, y, z }).after(q.conjugate())
  Triple { x: turned.x, y: turned.y, z: turned.z }
}

// Whether this is q's matrix, with a factor canceled from all of its fractions.
pub spec fn Matrix.is_rotation_by(self, q: Quadruple, canceled: Int) -> Bool {
  @x.value().times(canceled) == image(q, 1, 0, 0)
    and @y.value().times(canceled) == image(q, 0, 1, 0)
    and @z.value().times(canceled) == image(q, 0, 0, 1)
    and @denominator.value() * canceled == q.norm()
}

pub fn Matrix.identity() -> Matrix {
  Matrix {
    x: Vector(1, 0, 0),
    y: Vector(0, 1, 0),
    z: Vector(0, 0, 1),
    denominator: Integer.from_int(1),
  }
}

// Returns the rotation's matrix in lowest terms.
pub fn Matrix.of_rotation(rotation: Quaternion) -> Matrix {
  require not rotation.is_zero()
  claim result.denominator.value() > 0
  claim any canceled: Integer { result.is_rotation_by(rotation.value(), canceled.value()) }
  claim result.denominator.value() == rotation.value().sigma()
  claim result.is_rotation_by(rotation.value().reduced(), rotation.value().reduced().even_part())

  Matrix { x, y, z, denominator } = euler_rodrigues(rotation)
  factor = gcd(gcd(x.common_factor(), y.common_factor()), z.common_factor())
  matrix = Matrix {
    x: x.divided_exactly(factor),
    y: y.divided_exactly(factor),
    z: z.divided_exactly(factor),
    denominator: divide_exactly(denominator, factor),
  }

  spec q = rotation.value()
  prove factor.value() == factor_of_entries(q), matrix.is_rotation_by(q, factor.value())
  proof divided_by_gcd(q)
  proof reducing_keeps_sigma(q)
  proof matrix.has_sigma_below(q.reduced(), q.common_factor())
  matrix
}

fn euler_rodrigues(rotation: Quaternion) -> Matrix {
  claim result.is_rotation_by(rotation.value(), 1)

  Quaternion { w, x, y, z } = rotation
  (ww, xx, yy, zz) = (w.mul(w), x.mul(x), y.mul(y), z.mul(z))
  (wx, wy, wz) = (w.mul(x), w.mul(y), w.mul(z))
  (xy, xz, yz) = (x.mul(y), x.mul(z), y.mul(z))
  Matrix {
    x: Vector { x: ww.add(xx).sub(yy).sub(zz), y: xy.add(wz).mul_int(2), z: xz.sub(wy).mul_int(2) },
    y: Vector { x: xy.sub(wz).mul_int(2), y: ww.sub(xx).add(yy).sub(zz), z: yz.add(wx).mul_int(2) },
    z: Vector { x: xz.add(wy).mul_int(2), y: yz.sub(wx).mul_int(2), z: ww.sub(xx).sub(yy).add(zz) },
    denominator: ww.add(xx).add(yy).add(zz),
  }
}
