// Two crystals, and the lattice of sites that they share.
import big { Integer }
import ./cell { Cell, reaches_its_edges }
import ./crystal { Crystal, Lattice }
import ./integers { divide_exactly }
import ./matrix { Matrix }
import ./quaternion { Quaternion, divided_by_gcd, reducing_keeps_sigma }
import ./vector { Triple }

pub type Bicrystal { pub readonly a: Crystal, pub readonly b: Crystal, pub readonly cell: Cell }
  // Repeating the cell reaches every site that the crystals share, and nothing else.
  claim every point: Triple {
    @cell.reaches(point) == (@a.has_site(point) and @b.has_site(point))
  }
  // The cell holds one shared site, and as many sites of each crystal as the matrix's denominator.
  claim @cell.signed_volume() == @b.axes.denominator.value() * @a.lattice.site_volume()
  claim @cell.is_reduced()

// Crystal B is crystal A, turned by the rotation.
pub fn Bicrystal.new(lattice: Lattice, rotation: Quaternion) -> Bicrystal {
  require not rotation.is_zero()
  claim result.a == Crystal.unrotated(lattice)
  claim result.b == Crystal { lattice, axes: Matrix.of_rotation(rotation) }
  claim result.b.axes.denominator.value() == rotation.value().sigma()

  a = Crystal.unrotated(lattice)
  b = Crystal { lattice, axes: Matrix.of_rotation(rotation) }
  var cell = Cell.unit_cube()
  a.intersect(edit cell)
  b.intersect(edit cell)
  proof divided_by_gcd(rotation.value())
  proof reducing_keeps_sigma(rotation.value())
  proof b.shares_one_site_in_sigma(rotation.value().reduced(), cell)
  Bicrystal { a, b, cell }
}

// Σ: one in this many of each crystal's sites is shared.
pub fn Bicrystal.sigma(self) -> Integer {
  claim result.value() == @b.axes.denominator.value()

  divide_exactly(@cell.volume(), @a.lattice.primitive_cell().volume())
}

// Every vector of the shared cell has whole-number coordinates in both crystals.
pub proof fn edges_are_sites_of_both(pair: Bicrystal) {
  claim every edge in [pair.cell.a, pair.cell.b, pair.cell.c] {
    pair.a.has_site(edge.value()) and pair.b.has_site(edge.value())
  }

  reaches_its_edges(pair.cell)
}
