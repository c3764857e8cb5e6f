part of vector

pub proof fn Triple.scales_to_multiple(self, n: Int) {
  claim @times(n).is_multiple_of(n)

  shows_divides(n, @x * n, @x)
  shows_divides(n, @y * n, @y)
  shows_divides(n, @z * n, @z)
}

pub proof fn Triple.cancels(self, other: Triple, n: Int) {
  require n != 0, @times(n) == other.times(n)
  claim self == other

  cancels(@x, other.x, n)
  cancels(@y, other.y, n)
  cancels(@z, other.z, n)
}

pub proof fn Triple.factor_scales(self, factor: Int, n: Int) {
  require @is_multiple_of(factor)
  claim divides(factor * n, @times(n).common_factor())

  shows_divides(factor * n, @x * n, quotient(@x, factor))
  shows_divides(factor * n, @y * n, quotient(@y, factor))
  shows_divides(factor * n, @z * n, quotient(@z, factor))
  divides_gcd(factor * n, @x * n, @y * n)
  divides_gcd(factor * n, euclid(@x * n, @y * n), @z * n)
}
