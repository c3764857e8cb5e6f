// A cubic crystal with a site at the origin. Points are given in the coordinates of crystal A, the
// one that isn't rotated.
part proofs/crystal

import ./cell { Cell, Congruence, reaches_its_edges, sites_span_whole_cells }
import ./integers {
  cancels, divides, divides_further, divisors_are_equal, odd_divides_half, product_is_odd, quotient,
  shows_divides,
}
import ./matrix { Matrix }
import ./quaternion { Quadruple, divides_multiples_of_parts, sigma_in_lowest_terms }
import ./vector {
  Triple, Vector, combination, combination_scales, cramers_rule, determinant, determinant_divides,
  determinant_scales,
}

// Centered lattices are measured in half edges, so that every site has whole-number coordinates.
pub table Lattice | title: Str            | unit: Str         | units_per_edge: Int {
  sc              | "simple cubic"        | "cube edges"      | 1
  bcc             | "body-centered cubic" | "half cube edges" | 2
  fcc             | "face-centered cubic" | "half cube edges" | 2
}

// Whether a crystal has a site at these coordinates along its own axes.
pub spec fn Lattice.has_site(self, coordinates: Triple) -> Bool {
  Triple { x, y, z } = coordinates
  match self {
    :sc => true
    :bcc => (x + y) % 2 == 0 and (y + z) % 2 == 0
    :fcc => (x + y + z) % 2 == 0
  }
}

// The volume for each site. A centered cube is 8 units, and has 2 sites in bcc and 4 in fcc.
pub spec fn Lattice.site_volume(self) -> Int {
  match self {
    :sc => 1
    :bcc => 4
    :fcc => 2
  }
}

pub data Crystal { lattice: Lattice, axes: Matrix } where axes.denominator.sign() > 0

pub fn Crystal.unrotated(lattice: Lattice) -> Crystal {
  claim result.lattice == lattice
  claim every point: Triple {
    result.numerators(point) == point.times(result.axes.denominator.value())
  }

  claim every point: Triple { result.has_site(point) == lattice.has_site(point) }

  Crystal { lattice, axes: Matrix.identity() }
}

// A site has whole-number coordinates along the crystal's own axes. In a body-centered lattice
// they're all odd or all even, and in a face-centered one their sum is even.
pub spec fn Crystal.has_site(self, point: Triple) -> Bool {
  Triple { x, y, z } = @numerators(point)
  denominator = @axes.denominator.value()
  is_whole = x % denominator == 0 and y % denominator == 0 and z % denominator == 0
  match @lattice {
    :sc => is_whole
    :bcc => is_whole and (x + y) % (2 * denominator) == 0 and (y + z) % (2 * denominator) == 0
    :fcc => is_whole and (x + y + z) % (2 * denominator) == 0
  }
}

// The point's coordinates along the crystal's own axes, times their denominator.
spec fn Crystal.numerators(self, point: Triple) -> Triple {
  Triple {
    x: @axes.x.value().dot(point),
    y: @axes.y.value().dot(point),
    z: @axes.z.value().dot(point),
  }
}

// Enlarges the cell, so that it reaches just those of its sites that this crystal has too.
pub fn Crystal.intersect(self, edit cell: Cell) {
  claim every point: Triple {
    cell.reaches(point) == ((old cell).reaches(point) and @has_site(point))
  }

  claim cell.is_reduced() and cell.signed_volume() >= 0

  Matrix { x, y, z, denominator } = @axes
  cell.restrict(Congruence { weights: x, modulus: denominator })
  cell.restrict(Congruence { weights: y, modulus: denominator })
  cell.restrict(Congruence { weights: z, modulus: denominator })
  modulus = denominator.mul_int(2)
  match @lattice {
    :sc => {}
    :bcc => {
      cell.restrict(Congruence { weights: x.plus(y), modulus })
      cell.restrict(Congruence { weights: y.plus(z), modulus })
    }
    :fcc => cell.restrict(Congruence { weights: x.plus(y).plus(z), modulus })
  }
}

// A cell that holds exactly one site, in a crystal's own coordinates.
pub fn Lattice.primitive_cell(self) -> Cell {
  claim result.signed_volume() == @site_volume() by { @cell_holds_one_site(result) }

  var cell = Cell.unit_cube()
  Crystal.unrotated(self).intersect(edit cell)
  cell
}

// Converts one of the crystal's sites, or the cross product of two, to its own coordinates.
pub fn Crystal.coordinates(self, site: Vector) -> Vector {
  claim result.value().times(@axes.denominator.value()) == @numerators(site.value())

  @project(site).divided_exactly(@axes.denominator)
}

// The crystal's own name for the planes that are perpendicular to the normal.
pub fn Crystal.miller_indices(self, normal: Vector) -> Vector { @project(normal).in_lowest_terms() }

fn Crystal.project(self, vector: Vector) -> Vector {
  Vector { x: @axes.x.dot(vector), y: @axes.y.dot(vector), z: @axes.z.dot(vector) }
}
