// Why the matrix's denominator is Σ. Each of the two divides the other.
part of matrix

// The angle between two rotations can be had from their quaternions or from their matrices.
proof fn trace_identity(q: Quadruple, p: Quadruple) {
  claim 4 * q.dot(p) * q.dot(p)
    == q.norm() * p.norm()
      + image(q, 1, 0, 0).dot(image(p, 1, 0, 0))
      + image(q, 0, 1, 0).dot(image(p, 0, 1, 0))
      + image(q, 0, 0, 1).dot(image(p, 0, 0, 1))
}

proof fn cleared_column(column: Triple, denominator: Int, canceled: Int, n: Int, other: Triple) {
  require column.times(n).is_multiple_of(denominator)
  claim divides(denominator * canceled, n * column.times(canceled).dot(other))

  whole = column.times(n).divided_by(denominator)
  shows_divides(denominator * canceled, n * column.times(canceled).dot(other), whole.dot(other))
}

// Only a multiple of Σ can clear the matrix of its fractions.
pub proof fn Matrix.is_cleared_by_sigma_alone(self, q: Quadruple, canceled: Int, n: Int) {
  require q.is_in_lowest_terms(), @is_rotation_by(q, canceled)
  require @x.value().times(n).is_multiple_of(@denominator.value())
  require @y.value().times(n).is_multiple_of(@denominator.value())
  require @z.value().times(n).is_multiple_of(@denominator.value())
  claim divides(q.sigma(), n)

  prove every p: Quadruple {
    if q.dot(p) == 1 { divides(q.norm(), 4 * n) }
  } by {
    cleared_column(@x.value(), @denominator.value(), canceled, n, image(p, 1, 0, 0))
    cleared_column(@y.value(), @denominator.value(), canceled, n, image(p, 0, 1, 0))
    cleared_column(@z.value(), @denominator.value(), canceled, n, image(p, 0, 0, 1))
    x = image(q, 1, 0, 0).dot(image(p, 1, 0, 0))
    y = image(q, 0, 1, 0).dot(image(p, 0, 1, 0))
    z = image(q, 0, 0, 1).dot(image(p, 0, 0, 1))
    trace_identity(q, p)
    divides_total(q.norm(), n, p.norm(), x, y, z)
  }

  prove divides(q.norm(), 4 * n)

  sigma_in_lowest_terms(q)
  shows_divides(q.sigma(), q.norm(), q.even_part())
  divides_further(q.sigma(), q.norm(), 4 * n)
  odd_divides_half(q.sigma(), 2 * n)
}

proof fn divides_total(divisor: Int, n: Int, times: Int, x: Int, y: Int, z: Int) {
  require divides(divisor, n * x), divides(divisor, n * y), divides(divisor, n * z)
  require divisor * times + x + y + z == 4
  claim divides(divisor, 4 * n)

  parts = quotient(n * x, divisor) + quotient(n * y, divisor) + quotient(n * z, divisor)
  shows_divides(divisor, 4 * n, n * times + parts)
}

proof fn even_part_cancels(q: Quadruple) {
  require q.is_in_lowest_terms()
  claim image(q, 1, 0, 0).is_multiple_of(q.even_part())
  claim image(q, 0, 1, 0).is_multiple_of(q.even_part())
  claim image(q, 0, 0, 1).is_multiple_of(q.even_part())

  // Each entry is twice two products, with the norm added if it's on the diagonal.
  Quadruple { w, x, y, z } = q
  even_part_divides(q, y, y, z, z)
  even_part_divides(q, x, x, z, z)
  even_part_divides(q, x, x, y, y)
  even_part_divides(q, x, y, w, z)
  even_part_divides(q, x, z, w, y)
  even_part_divides(q, y, z, w, x)
}

proof fn even_part_divides(q: Quadruple, a: Int, b: Int, c: Int, d: Int) {
  require q.is_in_lowest_terms(), every n in [a, b, c, d] { [q.w, q.x, q.y, q.z].has(n) }
  claim divides(q.even_part(), 2 * (a * b + c * d)), divides(q.even_part(), 2 * (a * b - c * d))
  claim divides(q.even_part(), q.norm() - 2 * (a * b + c * d))

  sigma_in_lowest_terms(q)
  product_is_odd(a, b)
  product_is_odd(c, d)
}

// The factor that the code cancels: the greatest that's common to all nine entries.
spec fn factor_of_entries(q: Quadruple) -> Int {
  opaque
  (x, y, z) = (image(q, 1, 0, 0), image(q, 0, 1, 0), image(q, 0, 0, 1))
  euclid(euclid(x.common_factor(), y.common_factor()), z.common_factor())
}

proof fn image_scales(q: Quadruple, n: Int) {
  claim image(q.times(n), 1, 0, 0) == image(q, 1, 0, 0).times(n * n)
  claim image(q.times(n), 0, 1, 0) == image(q, 0, 1, 0).times(n * n)
  claim image(q.times(n), 0, 0, 1) == image(q, 0, 0, 1).times(n * n)
  claim q.times(n).norm() == q.norm() * (n * n)
}

proof fn even_part_is_common(q: Quadruple, n: Int) {
  require q.is_in_lowest_terms()
  claim divides(q.even_part() * (n * n), factor_of_entries(q.times(n)))

  // It divides each column's factor, and so their gcd.
  even_part_cancels(q)
  image_scales(q, n)
  image(q, 1, 0, 0).factor_scales(q.even_part(), n * n)
  image(q, 0, 1, 0).factor_scales(q.even_part(), n * n)
  image(q, 0, 0, 1).factor_scales(q.even_part(), n * n)
  x = image(q.times(n), 1, 0, 0).common_factor()
  y = image(q.times(n), 0, 1, 0).common_factor()
  z = image(q.times(n), 0, 0, 1).common_factor()
  divides_gcd(q.even_part() * (n * n), x, y)
  divides_gcd(q.even_part() * (n * n), euclid(x, y), z)
}

proof fn Matrix.drops_scale(self, q: Quadruple, canceled: Int, n: Int) {
  require n > 0, @is_rotation_by(q.times(n), canceled * (n * n))
  claim @is_rotation_by(q, canceled)

  image_scales(q, n)
  @x.value().times(canceled).cancels(image(q, 1, 0, 0), n * n)
  @y.value().times(canceled).cancels(image(q, 0, 1, 0), n * n)
  @z.value().times(canceled).cancels(image(q, 0, 0, 1), n * n)
  cancels(@denominator.value() * canceled, q.norm(), n * n)
}

proof fn Matrix.has_sigma_below(self, q: Quadruple, n: Int) {
  require q.is_in_lowest_terms(), n > 0, @denominator.value() > 0
  require @is_rotation_by(q.times(n), factor_of_entries(q.times(n)))
  claim @denominator.value() == q.sigma(), @is_rotation_by(q, q.even_part())

  // The denominator divides Σ, since at least the even part was canceled.
  sigma_in_lowest_terms(q)
  even_part_is_common(q, n)
  denominator = @denominator.value()
  more = quotient(factor_of_entries(q.times(n)), q.even_part() * (n * n))
  prove factor_of_entries(q.times(n)) == more * q.even_part() * (n * n)
  @drops_scale(q, more * q.even_part(), n)
  cancels(denominator * more, q.sigma(), q.even_part())
  shows_divides(denominator, q.sigma(), more)

  // Σ divides the denominator, since that clears the fractions.
  @x.value().scales_to_multiple(denominator)
  @y.value().scales_to_multiple(denominator)
  @z.value().scales_to_multiple(denominator)
  @is_cleared_by_sigma_alone(q, more * q.even_part(), denominator)
  divisors_are_equal(denominator, q.sigma())
  cancels(more, 1, denominator)
}

spec fn axis_of(q: Quadruple) -> Triple { Triple { x: q.x, y: q.y, z: q.z } }

pub proof fn Matrix.turns_axis_back(self, q: Quadruple, canceled: Int, p: Quadruple) {
  require @is_rotation_by(q, canceled), canceled != 0
  claim @x.value().dot(axis_of(q.after(p))) == p.after(q).x * @denominator.value()
  claim @y.value().dot(axis_of(q.after(p))) == p.after(q).y * @denominator.value()
  claim @z.value().dot(axis_of(q.after(p))) == p.after(q).z * @denominator.value()

  (axis, back, denominator) = (axis_of(q.after(p)), p.after(q), @denominator.value())
  prove image(q, 1, 0, 0).dot(axis) == back.x * q.norm()
  prove image(q, 0, 1, 0).dot(axis) == back.y * q.norm()
  prove image(q, 0, 0, 1).dot(axis) == back.z * q.norm()
  dot_cancels(@x.value(), axis, back.x, denominator, canceled)
  dot_cancels(@y.value(), axis, back.y, denominator, canceled)
  dot_cancels(@z.value(), axis, back.z, denominator, canceled)
}

proof fn dot_cancels(column: Triple, other: Triple, n: Int, denominator: Int, canceled: Int) {
  require canceled != 0, column.times(canceled).dot(other) == n * (denominator * canceled)
  claim column.dot(other) == n * denominator
}

spec fn has_length(vector: Triple, length: Int) -> Bool { vector.dot(vector) == length * length }

spec fn rows_and_columns_have_length(x: Triple, y: Triple, z: Triple, length: Int) -> Bool {
  has_length(x, length)
    and has_length(y, length)
    and has_length(z, length)
    and has_length(Triple { x: x.x, y: y.x, z: z.x }, length)
    and has_length(Triple { x: x.y, y: y.y, z: z.y }, length)
    and has_length(Triple { x: x.z, y: y.z, z: z.z }, length)
}

proof fn length_cancels(vector: Triple, length: Int, n: Int) {
  require n != 0, has_length(vector.times(n), length * n)
  claim has_length(vector, length)

  cancels(vector.dot(vector), length * length, n * n)
}

proof fn images_have_one_length(q: Quadruple) {
  claim rows_and_columns_have_length(
    image(q, 1, 0, 0),
    image(q, 0, 1, 0),
    image(q, 0, 0, 1),
    q.norm(),
  )
}

pub proof fn Matrix.has_unit_lengths(self, q: Quadruple, canceled: Int) {
  require @is_rotation_by(q, canceled), canceled != 0
  claim rows_and_columns_have_length(@x.value(), @y.value(), @z.value(), @denominator.value())

  // It's true of the three columns and the three rows before the factor is canceled.
  (x, y, z, length) = (@x.value(), @y.value(), @z.value(), @denominator.value())
  images_have_one_length(q)
  length_cancels(x, length, canceled)
  length_cancels(y, length, canceled)
  length_cancels(z, length, canceled)
  length_cancels(Triple { x: x.x, y: y.x, z: z.x }, length, canceled)
  length_cancels(Triple { x: x.y, y: y.y, z: z.y }, length, canceled)
  length_cancels(Triple { x: x.z, y: y.z, z: z.z }, length, canceled)
}
