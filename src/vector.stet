// Vectors with whole-number coordinates of any size.
part proofs/vector

import big { Integer }
import ./integers {
  cancels, divide_exactly, divides, divides_gcd, divides_further, euclid, gcd, gcd_divides,
  quotient, shows_divides,
}

pub data Vector { x: Integer, y: Integer, z: Integer }

pub Vector is Shown {
  fn text(self) -> Text { "{@x} {@y} {@z}" }
}

// A vector as claims see it.
pub spec data Triple { x: Int, y: Int, z: Int }

pub spec fn Vector.value(self) -> Triple { Triple { x: @x.value(), y: @y.value(), z: @z.value() } }

pub spec fn Triple.plus(self, other: Triple) -> Triple {
  Triple { x: @x + other.x, y: @y + other.y, z: @z + other.z }
}

pub spec fn Triple.times(self, n: Int) -> Triple { Triple { x: @x * n, y: @y * n, z: @z * n } }

pub spec fn Triple.dot(self, other: Triple) -> Int { @x * other.x + @y * other.y + @z * other.z }

pub spec fn Triple.squared_length(self) -> Int { @dot(self) }

pub spec fn Triple.is_zero(self) -> Bool { @x == 0 and @y == 0 and @z == 0 }

// Of a vector and its reverse, just one is forward, unless they're zero.
pub spec fn Triple.is_forward(self) -> Bool { (@x, @y, @z) > (0, 0, 0) }

pub spec fn Triple.cross(self, other: Triple) -> Triple {
  Triple {
    x: @y * other.z - @z * other.y,
    y: @z * other.x - @x * other.z,
    z: @x * other.y - @y * other.x,
  }
}

pub spec fn determinant(a: Triple, b: Triple, c: Triple) -> Int { a.cross(b).dot(c) }

pub spec fn combination(a: Triple, b: Triple, c: Triple, steps: Triple) -> Triple {
  a.times(steps.x).plus(b.times(steps.y)).plus(c.times(steps.z))
}

pub spec fn Triple.divided_by(self, n: Int) -> Triple {
  Triple { x: quotient(@x, n), y: quotient(@y, n), z: quotient(@z, n) }
}

pub spec fn Triple.is_multiple_of(self, n: Int) -> Bool {
  divides(n, @x) and divides(n, @y) and divides(n, @z)
}

pub spec fn Triple.common_factor(self) -> Int { euclid(euclid(@x, @y), @z) }

pub fn Vector.new(x: Int, y: Int, z: Int) -> Vector {
  Vector { x: Integer.from_int(x), y: Integer.from_int(y), z: Integer.from_int(z) }
}

pub fn Vector.plus(self, other: Vector) -> Vector {
  claim result.value() == @value().plus(other.value())

  Vector { x: @x.add(other.x), y: @y.add(other.y), z: @z.add(other.z) }
}

pub fn Vector.times(self, n: Integer) -> Vector {
  claim result.value() == @value().times(n.value())

  Vector { x: @x.mul(n), y: @y.mul(n), z: @z.mul(n) }
}

pub fn Vector.negated(self) -> Vector {
  claim result.value() == @value().times(-1)

  Vector { x: @x.neg(), y: @y.neg(), z: @z.neg() }
}

pub fn Vector.dot(self, other: Vector) -> Integer {
  claim result.value() == @value().dot(other.value())

  @x.mul(other.x).add(@y.mul(other.y)).add(@z.mul(other.z))
}

pub fn Vector.cross(self, other: Vector) -> Vector {
  claim result.value() == @value().cross(other.value())

  Vector {
    x: @y.mul(other.z).sub(@z.mul(other.y)),
    y: @z.mul(other.x).sub(@x.mul(other.z)),
    z: @x.mul(other.y).sub(@y.mul(other.x)),
  }
}

pub fn Vector.squared_length(self) -> Integer { @dot(self) }

// The order in which vectors are listed: shortest first, and then nearest to the x and y axes.
pub fn Vector.comes_before(self, other: Vector) -> Bool {
  claim if @value().squared_length() != other.value().squared_length() {
    result == (@value().squared_length() < other.value().squared_length())
  }

  (@squared_length().compare(other.squared_length()), @compare_by_axes(other)) < (0, (0, 0))
}

pub fn Vector.compare_by_axes(self, other: Vector) -> (Int, Int) {
  (other.x.magnitude.compare(@x.magnitude), other.y.magnitude.compare(@y.magnitude))
}

// The sign of the first coordinate that isn't zero, or 0 if they all are.
pub fn Vector.leading_sign(self) -> Int {
  claim (result > 0) == @value().is_forward()

  if not @x.is_zero() { @x.sign() } else if not @y.is_zero() { @y.sign() } else { @z.sign() }
}

pub fn Vector.common_factor(self) -> Integer {
  claim result.value() == @value().common_factor()

  gcd(gcd(@x, @y), @z)
}

pub fn Vector.divided_exactly(self, factor: Integer) -> Vector {
  claim result.value().times(factor.value()) == @value()

  Vector {
    x: divide_exactly(@x, factor),
    y: divide_exactly(@y, factor),
    z: divide_exactly(@z, factor),
  }
}

// The shortest whole-number vector in the same direction.
pub fn Vector.in_lowest_terms(self) -> Vector { @divided_exactly(@common_factor()) }

expect Vector(1, 2, 3).dot(Vector(4, -5, 6)).to_int() == 12
expect Vector(1, 2, 3).cross(Vector(4, 5, 6)) == Vector(-3, 6, -3)
expect Vector(0, -6, 9).common_factor().to_int() == 3
