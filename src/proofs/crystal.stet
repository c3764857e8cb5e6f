// Why the shared cell has Σ times the volume of one site. Any three sites span a whole number of
// cells, so a few well-chosen ones show that each of the two volumes divides the other.
part of crystal

proof fn multiple_of_double(n: Int, denominator: Int) {
  require denominator > 0
  claim n * denominator % denominator == 0
  claim (n * denominator % (2 * denominator) == 0) == (n % 2 == 0)
}

proof fn Crystal.has_site_by_coordinates(self, point: Triple, coordinates: Triple) {
  require @numerators(point) == coordinates.times(@axes.denominator.value())
  claim @has_site(point) == @lattice.has_site(coordinates)

  Triple { x, y, z } = coordinates
  denominator = @axes.denominator.value()
  multiple_of_double(x, denominator)
  multiple_of_double(y, denominator)
  multiple_of_double(x + y, denominator)
  multiple_of_double(y + z, denominator)
  multiple_of_double(x + y + z, denominator)
}

// The textbook's primitive cell is [2 0 0], [0 2 0] and [1 1 1] for bcc, and has [1 1 0] and
// [0 1 1] in place of the last two for fcc.
spec fn Lattice.edge(self, axis: Int) -> Triple {
  (x, y, z) = match (self, axis) {
    (:sc, 0) => (1, 0, 0)
    (_, 0) => (2, 0, 0)
    (:sc, 1) => (0, 1, 0)
    (:bcc, 1) => (0, 2, 0)
    (:fcc, 1) => (1, 1, 0)
    (:sc, _) => (0, 0, 1)
    (:bcc, _) => (1, 1, 1)
    (:fcc, _) => (0, 1, 1)
  }

  Triple { x, y, z }
}

// The steps along those edges that lead to a site.
spec fn Lattice.steps_to(self, site: Triple) -> Triple {
  Triple { x, y, z } = site
  match self {
    :sc => site
    :bcc => Triple { x: (x - z) / 2, y: (y - z) / 2, z }
    :fcc => Triple { x: (x - y + z) / 2, y: y - z, z }
  }
}

proof fn Lattice.steps_lead_to(self, site: Triple) {
  require @has_site(site)
  claim combination(@edge(0), @edge(1), @edge(2), @steps_to(site)) == site
}

proof fn Lattice.has_edges(self) {
  claim @has_site(@edge(0)), @has_site(@edge(1)), @has_site(@edge(2))
  claim determinant(@edge(0), @edge(1), @edge(2)) == @site_volume()
}

proof fn Lattice.fills_cell(self, cell: Cell) {
  require @has_site(cell.a.value()), @has_site(cell.b.value()), @has_site(cell.c.value())
  claim divides(@site_volume(), cell.signed_volume())

  @has_edges()
  @steps_lead_to(cell.a.value())
  @steps_lead_to(cell.b.value())
  @steps_lead_to(cell.c.value())
  (a, b, c) = (@steps_to(cell.a.value()), @steps_to(cell.b.value()), @steps_to(cell.c.value()))
  determinant_divides(@edge(0), @edge(1), @edge(2), a, b, c)
}

proof fn Lattice.cell_holds_one_site(self, cell: Cell) {
  require every point: Triple { cell.reaches(point) == @has_site(point) }
  require cell.signed_volume() >= 0
  claim cell.signed_volume() == @site_volume()

  reaches_its_edges(cell)
  @fills_cell(cell)
  @has_edges()
  sites_span_whole_cells(cell, @edge(0), @edge(1), @edge(2))
  divisors_are_equal(cell.signed_volume(), @site_volume())
}

// Cramer's rule: the cell's volume clears an axis of its fractions.
proof fn volume_clears_axis(cell: Cell, axis: Triple, denominator: Int) {
  require denominator > 0
  require axis.dot(cell.a.value()) % denominator == 0
  require axis.dot(cell.b.value()) % denominator == 0
  require axis.dot(cell.c.value()) % denominator == 0
  claim axis.times(cell.signed_volume()).is_multiple_of(denominator)

  (a, b, c) = (cell.a.value(), cell.b.value(), cell.c.value())
  along = Triple { x: axis.dot(a), y: axis.dot(b), z: axis.dot(c) }
  whole = along.divided_by(denominator)
  cramers_rule(a, b, c, axis)
  combination_scales(b.cross(c), c.cross(a), a.cross(b), whole, denominator)
  combination(b.cross(c), c.cross(a), a.cross(b), whole).scales_to_multiple(denominator)
}

// Whether q is the crystal's rotation, in lowest terms.
pub spec fn Crystal.is_turned_by(self, q: Quadruple) -> Bool {
  q.is_in_lowest_terms()
    and @axes.is_rotation_by(q, q.even_part())
    and @axes.denominator.value() == q.sigma()
}

proof fn Crystal.sigma_divides_volume(self, q: Quadruple, cell: Cell) {
  require @is_turned_by(q)
  require @has_site(cell.a.value()), @has_site(cell.b.value()), @has_site(cell.c.value())
  claim divides(q.sigma(), cell.signed_volume())

  volume_clears_axis(cell, @axes.x.value(), q.sigma())
  volume_clears_axis(cell, @axes.y.value(), q.sigma())
  volume_clears_axis(cell, @axes.z.value(), q.sigma())
  @axes.is_cleared_by_sigma_alone(q, q.even_part(), cell.signed_volume())
}

spec fn doubled_axis(q: Quadruple) -> Triple { Triple { x: 2 * q.x, y: 2 * q.y, z: 2 * q.z } }

// For any p, the rotation q takes the axis of p q to the axis of q p. Doubled, both are sites.
proof fn Crystal.shares_axis(self, q: Quadruple, p: Quadruple) {
  require @is_turned_by(q)
  claim @has_site(doubled_axis(q.after(p))), @lattice.has_site(doubled_axis(q.after(p)))

  (point, coordinates) = (doubled_axis(q.after(p)), doubled_axis(p.after(q)))
  @axes.turns_axis_back(q, q.even_part(), p)
  @has_site_by_coordinates(point, coordinates)
}

proof fn Crystal.volume_divides_norm(self, q: Quadruple, cell: Cell) {
  require @is_turned_by(q), @shares_with_unrotated(cell)
  claim divides(cell.signed_volume(), 8 * q.norm())

  // Any three of these four shared sites span 8 norms times a part, and the parts have no factor.
  one = Quadruple { w: 1, x: 0, y: 0, z: 0 }
  i = Quadruple { w: 0, x: 1, y: 0, z: 0 }
  j = Quadruple { w: 0, x: 0, y: 1, z: 0 }
  k = Quadruple { w: 0, x: 0, y: 0, z: 1 }
  @shares_axis(q, one)
  @shares_axis(q, i)
  @shares_axis(q, j)
  @shares_axis(q, k)
  (w, x) = (doubled_axis(q.after(one)), doubled_axis(q.after(i)))
  (y, z) = (doubled_axis(q.after(j)), doubled_axis(q.after(k)))
  sites_span_whole_cells(cell, x, y, z)
  sites_span_whole_cells(cell, w, y, z)
  sites_span_whole_cells(cell, w, z, x)
  sites_span_whole_cells(cell, w, x, y)
  prove determinant(x, y, z) == 8 * q.norm() * q.w
  prove determinant(w, y, z) == 8 * q.norm() * q.x
  prove determinant(w, z, x) == 8 * q.norm() * q.y
  prove determinant(w, x, y) == 8 * q.norm() * q.z
  divides_multiples_of_parts(q, cell.signed_volume(), 8 * q.norm())
}

// Every row and column of the matrix has an odd length, and so an odd sum.
proof fn has_odd_sum(vector: Triple, length: Int) {
  require vector.dot(vector) == length * length, length % 2 != 0
  claim (vector.x + vector.y + vector.z) % 2 != 0

  product_is_odd(vector.x, vector.x)
  product_is_odd(vector.y, vector.y)
  product_is_odd(vector.z, vector.z)
  product_is_odd(length, length)
}

proof fn Crystal.shares_multiple_of_edge(self, q: Quadruple, axis: Int) {
  require @is_turned_by(q)
  claim @has_site(@lattice.edge(axis).times(q.sigma()))
  claim @lattice.has_site(@lattice.edge(axis).times(q.sigma()))

  edge = @lattice.edge(axis)
  sigma_in_lowest_terms(q)
  @axes.has_unit_lengths(q, q.even_part())
  (x, y, z) = (@axes.x.value(), @axes.y.value(), @axes.z.value())
  has_odd_sum(x, q.sigma())
  has_odd_sum(y, q.sigma())
  has_odd_sum(z, q.sigma())
  has_odd_sum(Triple { x: x.x, y: y.x, z: z.x }, q.sigma())
  has_odd_sum(Triple { x: x.y, y: y.y, z: z.y }, q.sigma())
  has_odd_sum(Triple { x: x.z, y: y.z, z: z.z }, q.sigma())
  @lattice.turning_keeps_edge(x, y, z, axis)
  @has_site_by_coordinates(edge.times(q.sigma()), @numerators(edge))
}

proof fn Lattice.turning_keeps_edge(self, x: Triple, y: Triple, z: Triple, axis: Int) {
  require (x.x + x.y + x.z) % 2 != 0, (y.x + y.y + y.z) % 2 != 0, (z.x + z.y + z.z) % 2 != 0
  require (x.x + y.x + z.x) % 2 != 0, (x.y + y.y + z.y) % 2 != 0, (x.z + y.z + z.z) % 2 != 0
  claim @has_site(Triple { x: x.dot(@edge(axis)), y: y.dot(@edge(axis)), z: z.dot(@edge(axis)) })
}

// The count of sites in the cell divides Σ³, so it's odd. That leaves it no room but to be Σ.
proof fn count_is_sigma(volume: Int, site_volume: Int, sigma: Int) {
  require volume >= 0, sigma > 0, sigma % 2 != 0, site_volume is 1 | 2 | 4
  require divides(site_volume, volume), divides(sigma, volume)
  require divides(volume, 32 * sigma), divides(volume, site_volume * (sigma * sigma * sigma))
  claim volume == sigma * site_volume

  // Once the twos are dropped, the count and Σ divide each other.
  count = quotient(volume, site_volume)
  cube = sigma * sigma * sigma
  cancels(cube, quotient(site_volume * cube, volume) * count, site_volume)
  product_is_odd(sigma, sigma)
  product_is_odd(sigma * sigma, sigma)
  product_is_odd(quotient(site_volume * cube, volume), count)
  shows_divides(count, 32 * sigma, quotient(32 * sigma, volume) * site_volume)
  odd_divides_rest(count, sigma, 32)
  odd_divides_rest(sigma, count, site_volume)
  divisors_are_equal(count, sigma)
}

proof fn odd_divides_rest(odd: Int, rest: Int, twos: Int) {
  require odd % 2 != 0, twos is 1 | 2 | 4 | 8 | 16 | 32, divides(odd, twos * rest)
  claim divides(odd, rest)
  decreases twos

  if twos > 1 {
    odd_divides_half(odd, twos / 2 * rest)
    odd_divides_rest(odd, rest, twos / 2)
  }
}

pub spec fn Crystal.shares_with_unrotated(self, cell: Cell) -> Bool {
  every point: Triple {
    cell.reaches(point) == (@lattice.has_site(point) and @has_site(point))
  }
}

pub proof fn Crystal.shares_one_site_in_sigma(self, q: Quadruple, cell: Cell) {
  require @is_turned_by(q), @shares_with_unrotated(cell), cell.signed_volume() >= 0
  claim cell.signed_volume() == q.sigma() * @lattice.site_volume()

  sigma_in_lowest_terms(q)
  reaches_its_edges(cell)
  @lattice.fills_cell(cell)
  @sigma_divides_volume(q, cell)

  @volume_divides_norm(q, cell)
  shows_divides(8 * q.norm(), 32 * q.sigma(), 4 / q.even_part())
  divides_further(cell.signed_volume(), 8 * q.norm(), 32 * q.sigma())

  (a, b, c) = (@lattice.edge(0), @lattice.edge(1), @lattice.edge(2))
  @shares_multiple_of_edge(q, 0)
  @shares_multiple_of_edge(q, 1)
  @shares_multiple_of_edge(q, 2)
  sites_span_whole_cells(cell, a.times(q.sigma()), b.times(q.sigma()), c.times(q.sigma()))
  determinant_scales(a, b, c, q.sigma())
  @lattice.has_edges()

  count_is_sigma(cell.signed_volume(), @lattice.site_volume(), q.sigma())
}
