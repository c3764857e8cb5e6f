import ./model
import ./samples { AnyRotation, SmallRotation }
import ./vector { Vector }

test "Σ5 has a square cell with sides of √5" {
  pair = Bicrystal(:sc, Quaternion(3, 0, 0, 1))
  expect pair.sigma().to_int() == 5
  expect pair.cell.a == Vector(0, 0, 1)
  expect [pair.cell.b, pair.cell.c].all(edge => edge.squared_length().to_int() == 5)
  expect pair.b.coordinates(Vector(1, 2, 0)) == Vector(2, 1, 0)
}

test "counting the shared sites one by one finds 1 in Σ" (lattice: Lattice, sample: SmallRotation) {
  sigma = Bicrystal(lattice, sample.quaternion()).sigma().to_int() else panic("Σ is small")
  period = lattice.units_per_edge * model.sigma(sample.turn())
  sites = model.cube_of_points(1, period).filter(point => model.is_site(lattice, point))
  expect sites.count(site => model.is_shared(lattice, sample.turn(), site)) * sigma == sites.size
}

test "at any size, Σ is the matrix's denominator, and an edge is as long in B as in A" (
  lattice: Lattice,
  sample: AnyRotation,
) {
  pair = Bicrystal(lattice, sample.quaternion())
  expect pair.sigma() == pair.b.axes.denominator
  for edge in [pair.cell.a, pair.cell.b, pair.cell.c] {
    expect pair.a.coordinates(edge) == edge
    expect pair.b.coordinates(edge).squared_length() == edge.squared_length()
  }
}
