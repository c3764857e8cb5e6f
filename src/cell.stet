// A repeating cell, and the lattice of sites that it reaches.
part proofs/cell, proofs/reduction

import big { Integer }
import ./integers {
  Multipliers, absolute, divide_exactly, divide_to_nearest, divides, gcd, is_gcd,
  scaling_keeps_order,
}
import ./vector { Triple, Vector, combination, determinant, determinant_divides }

pub data Cell { a: Vector, b: Vector, c: Vector }

// The rule that a site's dot product with the weights is a multiple of the modulus.
pub data Congruence { weights: Vector, modulus: Integer } where modulus.sign() > 0

pub spec fn Congruence.holds(self, site: Triple) -> Bool {
  @weights.value().dot(site) % @modulus.value() == 0
}

pub spec fn Cell.site_at(self, steps: Triple) -> Triple {
  combination(@a.value(), @b.value(), @c.value(), steps)
}

pub spec fn Cell.signed_volume(self) -> Int { determinant(@a.value(), @b.value(), @c.value()) }

// Whether whole steps along the cell's edges lead from the origin to the site.
pub spec fn Cell.reaches(self, site: Triple) -> Bool {
  opaque
  any steps: Triple { @site_at(steps) == site }
}

pub spec fn Cell.has_same_sites(self, other: Cell) -> Bool {
  every site: Triple { @reaches(site) == other.reaches(site) }
}

// Whether neither adding the step nor taking it away makes the edge shorter.
spec fn is_short_against(edge: Triple, step: Triple) -> Bool {
  -step.squared_length() <= 2 * edge.dot(step) <= step.squared_length()
}

spec fn is_short_against_others(a: Triple, b: Triple, c: Triple) -> Bool {
  is_short_against(c, a)
    and is_short_against(c, b)
    and is_short_against(c, a.plus(b))
    and is_short_against(c, a.plus(b.times(-1)))
}

// Minkowski's conditions.
spec fn are_reduced(a: Triple, b: Triple, c: Triple) -> Bool {
  0 < a.squared_length() <= b.squared_length() <= c.squared_length()
    and is_short_against(b, a)
    and is_short_against_others(a, b, c)
}

pub spec fn Cell.is_reduced(self) -> Bool {
  opaque
  are_reduced(@a.value(), @b.value(), @c.value())
}

// No site is nearer than a, none off a's line is nearer than b, and none off their plane than c.
pub proof fn reduced_edges_are_shortest(cell: Cell, steps: Triple) {
  spec length = cell.site_at(steps).squared_length()

  require cell.is_reduced(), not steps.is_zero()

  claim length >= cell.a.value().squared_length()
  claim if steps.y != 0 or steps.z != 0 { length >= cell.b.value().squared_length() }
  claim if steps.z != 0 { length >= cell.c.value().squared_length() }

  reduced_sites_are_long(cell, steps)
}

pub proof fn reaches_its_edges(cell: Cell) {
  claim cell.reaches(cell.a.value()), cell.reaches(cell.b.value()), cell.reaches(cell.c.value())

  reaches_by(cell, cell.a.value(), Triple { x: 1, y: 0, z: 0 })
  reaches_by(cell, cell.b.value(), Triple { x: 0, y: 1, z: 0 })
  reaches_by(cell, cell.c.value(), Triple { x: 0, y: 0, z: 1 })
}

pub fn Cell.unit_cube() -> Cell {
  claim every site: Triple { result.reaches(site) }

  Cell { a: Vector(1, 0, 0), b: Vector(0, 1, 0), c: Vector(0, 0, 1) }
}

pub fn Cell.site(self, along_a: Int, along_b: Int, along_c: Int) -> Vector {
  claim result.value() == @site_at(Triple { x: along_a, y: along_b, z: along_c })

  steps = Vector(along_a, along_b, along_c)
  @a.times(steps.x).plus(@b.times(steps.y)).plus(@c.times(steps.z))
}

// This is negative for a left-handed cell.
pub fn Cell.volume(self) -> Integer {
  claim result.value() == @signed_volume()

  @a.cross(@b).dot(@c)
}

// Enlarges the cell, so that it reaches just those of its sites that obey the rule. It's left with
// the shortest edges that do.
pub fn Cell.restrict(edit self, rule: Congruence) {
  claim every site: Triple {
    @reaches(site) == ((old self).reaches(site) and rule.holds(site))
  }

  claim @is_reduced() and @signed_volume() >= 0

  // Once b and c are perpendicular to the weights, the rule is only about the steps along a.
  @make_b_perpendicular(rule.weights)
  @swap_b_and_c()
  @make_b_perpendicular(rule.weights)
  @stretch_a(rule)

  // Without this, the edges would have several times as many digits after each rule.
  @shorten()
}

// Runs Euclid's algorithm on how far a and b extend along the direction.
fn Cell.make_b_perpendicular(edit self, direction: Vector) {
  claim @has_same_sites(old self) and @c == old @c
  claim direction.value().dot(@b.value()) == 0

  while not direction.dot(@b).is_zero() {
    @swap_a_and_b()
    @add_a_to_b(divide_to_nearest(direction.dot(@b), direction.dot(@a)).neg())
  }
}

// Replaces a by its least multiple that obeys the rule.
fn Cell.stretch_a(edit self, rule: Congruence) {
  proved require rule.weights.value().dot(@b.value()) == 0
  proved require rule.weights.value().dot(@c.value()) == 0
  claim every site: Triple {
    @reaches(site) == ((old self).reaches(site) and rule.holds(site))
  }

  factor = gcd(rule.weights.dot(@a), rule.modulus)
  period = divide_exactly(rule.modulus, factor)
  @a = @a.times(period)
  proof stretching_restricts(old self, self, rule, factor.value(), period.value())
}

// Chooses the shortest edges that reach the same sites, shortest first and right-handed. This is
// Minkowski reduction.
pub fn Cell.shorten(edit self) {
  claim @has_same_sites(old self)
  claim @is_reduced() and @signed_volume() >= 0

  loop {
    @sort_edges()
    if not @shorten_b() and not @shorten_c() { break }
  }

  @choose_signs()
}

fn Cell.sort_edges(edit self) {
  claim @has_same_sites(old self)
  claim @a.value().squared_length() <= @b.value().squared_length() <= @c.value().squared_length()

  if @b.comes_before(@a) { @swap_a_and_b() }
  if @c.comes_before(@b) { @swap_b_and_c() }
  if @b.comes_before(@a) { @swap_a_and_b() }
}

// How many times to add the step to make the edge shortest. It's 0 unless the edge gets strictly
// shorter, which is why `shorten` ends.
fn steps_to_shorten(edge: Vector, step: Vector) -> Integer {
  claim step.value().squared_length() > 0
  claim (result.value() == 0) == is_short_against(edge.value(), step.value())

  divide_to_nearest(edge.dot(step), step.squared_length()).neg()
}

// Returns false if b is already as short as a can make it.
fn Cell.shorten_b(edit self) -> Bool {
  claim @has_same_sites(old self)
  claim if not result {
    self == old self
      and @a.value().squared_length() > 0
      and is_short_against(@b.value(), @a.value())
  }

  times = steps_to_shorten(@b, @a)
  if times.is_zero() { return false }
  @add_a_to_b(times)
  true
}

// Returns false if c is already as short as a and b can make it. Once those two are short, only
// they, their sum and their difference need to be tried.
fn Cell.shorten_c(edit self) -> Bool {
  claim @has_same_sites(old self)
  claim if not result {
    self == old self and is_short_against_others(@a.value(), @b.value(), @c.value())
  }

  for (along_a, along_b) in [(1, 0), (0, 1), (1, 1), (1, -1)] {
    times = steps_to_shorten(@c, @site(along_a, along_b, 0))
    if not times.is_zero() {
      @add_to_c(times.mul_int(along_a), times.mul_int(along_b))
      return true
    }
  }

  false
}

// The moves below choose other edges for the same lattice.

fn Cell.swap_a_and_b(edit self) {
  claim @has_same_sites(old self)
  claim self == Cell { a: old @b, b: old @a, c: old @c }

  swap(edit @a, edit @b)
  proof swapping_keeps_sites(old self, self)
}

fn Cell.swap_b_and_c(edit self) {
  claim @has_same_sites(old self)
  claim self == Cell { a: old @a, b: old @c, c: old @b }

  swap(edit @b, edit @c)
  proof swapping_keeps_sites(old self, self)
}

fn Cell.add_a_to_b(edit self, times: Integer) {
  claim @has_same_sites(old self)

  @b = @b.plus(@a.times(times))
  proof shearing_keeps_sites(old self, self, times.value(), 0, 0)
}

fn Cell.add_to_c(edit self, times_a: Integer, times_b: Integer) {
  claim @has_same_sites(old self)

  @c = @c.plus(@a.times(times_a)).plus(@b.times(times_b))
  proof shearing_keeps_sites(old self, self, 0, times_a.value(), times_b.value())
}

fn Cell.choose_signs(edit self) {
  proved require @is_reduced()
  claim @has_same_sites(old self)
  claim @is_reduced() and @signed_volume() >= 0

  // Each of the three reversals keeps the cell reduced.
  proof reversing_keeps_reduced(@a.value(), @b.value(), @c.value())
  if @a.leading_sign() < 0 { @a = @a.negated() }
  proof reversing_keeps_reduced(@a.value(), @b.value(), @c.value())
  if @b.leading_sign() < 0 { @b = @b.negated() }
  proof reversing_keeps_reduced(@a.value(), @b.value(), @c.value())
  if @volume().negative { @c = @c.negated() }
  proof reversing_keeps_sites(old self, self)
}
