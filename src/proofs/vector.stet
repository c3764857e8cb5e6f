part of vector

pub proof fn Triple.scales_to_multiple(self, n: Int) { claim @times(n).is_multiple_of(n) }

pub proof fn Triple.cancels(self, other: Triple, n: Int) {
  require n != 0, @times(n) == other.times(n)
  claim self == other

  cancels(@x, other.x, n)
  cancels(@y, other.y, n)
  cancels(@z, other.z, n)
}

pub proof fn Triple.factor_scales(self, factor: Int, n: Int) {
  require @is_multiple_of(factor)
  claim divides(factor * n, @times(n).common_factor())

  shows_divides(factor * n, @x * n, quotient(@x, factor))
  shows_divides(factor * n, @y * n, quotient(@y, factor))
  shows_divides(factor * n, @z * n, quotient(@z, factor))
  divides_gcd(factor * n, @x * n, @y * n)
}

pub proof fn combination_scales(a: Triple, b: Triple, c: Triple, steps: Triple, n: Int) {
  claim combination(a, b, c, steps.times(n)) == combination(a, b, c, steps).times(n)
}

pub proof fn cramers_rule(a: Triple, b: Triple, c: Triple, v: Triple) {
  claim v.times(determinant(a, b, c)) == combination(b.cross(c), c.cross(a), a.cross(b), Triple {
    x: v.dot(a),
    y: v.dot(b),
    z: v.dot(c),
  })
}

pub proof fn determinant_scales(a: Triple, b: Triple, c: Triple, n: Int) {
  claim determinant(a.times(n), b.times(n), c.times(n)) == determinant(a, b, c) * (n * n * n)
}

pub proof fn cross_of_combinations(a: Triple, b: Triple, c: Triple, p: Triple, q: Triple) {
  claim combination(a, b, c, p).cross(combination(a, b, c, q))
    == combination(b.cross(c), c.cross(a), a.cross(b), p.cross(q))
}

proof fn dot_of_combinations(a: Triple, b: Triple, c: Triple, p: Triple, q: Triple) {
  claim combination(b.cross(c), c.cross(a), a.cross(b), p).dot(combination(a, b, c, q))
    == p.dot(q) * determinant(a, b, c)
}

pub proof fn determinant_divides(a: Triple, b: Triple, c: Triple, p: Triple, q: Triple, r: Triple) {
  claim divides(
    determinant(a, b, c),
    determinant(combination(a, b, c, p), combination(a, b, c, q), combination(a, b, c, r)),
  )

  cross_of_combinations(a, b, c, p, q)
  dot_of_combinations(a, b, c, p.cross(q), r)
  spanned = determinant(combination(a, b, c, p), combination(a, b, c, q), combination(a, b, c, r))
  shows_divides(determinant(a, b, c), spanned, determinant(p, q, r))
}

pub proof fn Triple.factor_divides(self) {
  claim @common_factor() >= 0, @is_multiple_of(@common_factor())

  gcd_divides(euclid(@x, @y), @x, @y)
  divides_further(@common_factor(), euclid(@x, @y), @x)
}
