// A cubic crystal with a site at the origin. Points are given in the coordinates of crystal A, the
// one that isn't rotated.
import ./cell { Cell, Congruence }
import ./matrix { Matrix }
import ./quaternion { Quaternion }
import ./vector { Triple, Vector }

// Centered lattices are measured in half edges, so that every site has whole-number coordinates.
pub table Lattice | title: Str            | unit: Str         | units_per_edge: Int {
  sc              | "simple cubic"        | "cube edges"      | 1
  bcc             | "body-centered cubic" | "half cube edges" | 2
  fcc             | "face-centered cubic" | "half cube edges" | 2
}

pub data Crystal { lattice: Lattice, axes: Matrix } where axes.denominator.sign() > 0

pub fn Crystal.unrotated(lattice: Lattice) -> Crystal {
  claim result.lattice == lattice
  claim every point: Triple {
    result.numerators(point) == point.times(result.axes.denominator.value())
  }

  Crystal { lattice, axes: Matrix.identity() }
}

// A site has whole-number coordinates along the crystal's own axes. In a body-centered lattice
// they're all odd or all even, and in a face-centered one their sum is even.
pub spec fn Crystal.has_site(self, point: Triple) -> Bool {
  Triple { x, y, z } = @numerators(point)
  denominator = @axes.denominator.value()
  is_whole = x % denominator == 0 and y % denominator == 0 and z % denominator == 0
  match @lattice {
    :sc => is_whole
    :bcc => is_whole and (x + y) % (2 * denominator) == 0 and (y + z) % (2 * denominator) == 0
    :fcc => is_whole and (x + y + z) % (2 * denominator) == 0
  }
}

// The point's coordinates along the crystal's own axes, times their denominator.
spec fn Crystal.numerators(self, point: Triple) -> Triple {
  Triple {
    x: @axes.x.value().dot(point),
    y: @axes.y.value().dot(point),
    z: @axes.z.value().dot(point),
  }
}

// Enlarges the cell, so that it reaches just those of its sites that this crystal has too.
pub fn Crystal.intersect(self, edit cell: Cell) {
  claim every point: Triple {
    cell.reaches(point) == ((old cell).reaches(point) and @has_site(point))
  }

  Matrix { x, y, z, denominator } = @axes
  cell.restrict(Congruence { weights: x, modulus: denominator })
  cell.restrict(Congruence { weights: y, modulus: denominator })
  cell.restrict(Congruence { weights: z, modulus: denominator })
  modulus = denominator.mul_int(2)
  match @lattice {
    :sc => {}
    :bcc => {
      cell.restrict(Congruence { weights: x.plus(y), modulus })
      cell.restrict(Congruence { weights: y.plus(z), modulus })
    }
    :fcc => cell.restrict(Congruence { weights: x.plus(y).plus(z), modulus })
  }
}

// A cell that holds exactly one site, in a crystal's own coordinates.
pub fn Lattice.primitive_cell(self) -> Cell {
  var cell = Cell.unit_cube()
  Crystal.unrotated(self).intersect(edit cell)
  cell
}

// Converts one of the crystal's sites, or the cross product of two, to its own coordinates.
pub fn Crystal.coordinates(self, site: Vector) -> Vector {
  claim result.value().times(@axes.denominator.value()) == @numerators(site.value())

  @project(site).divided_exactly(@axes.denominator)
}

// The crystal's own name for the planes that are perpendicular to the normal.
pub fn Crystal.miller_indices(self, normal: Vector) -> Vector { @project(normal).in_lowest_terms() }

fn Crystal.project(self, vector: Vector) -> Vector {
  Vector { x: @axes.x.dot(vector), y: @axes.y.dot(vector), z: @axes.z.dot(vector) }
}
