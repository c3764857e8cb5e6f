// The planes in which shared sites lie most densely. A boundary along one of them fits well.
import big { Integer }
import ./cell { Cell }
import ./crystal { Crystal }
import ./vector { Vector }

// A family of parallel planes of shared sites. `area` is perpendicular to them, and its length is
// the area for each shared site in one of them. So the shorter it is, the denser they are.
pub data Plane { area: Vector }

const listed_count = 6

// How far to look along each edge of the reduced cell of areas. The planes a, b, b ± a and b ± 2a
// are six, so a listed area has |v|² ≤ |b|² + 6|a|². In a reduced cell, that leaves at most 3 steps
// along b or c, and 5 along a. Listing more planes would need a new bound.
const max_steps = 5

// Returns the six densest planes and any that tie with the last of them, densest first.
pub fn densest(cell: Cell) -> List<Plane> {
  // The areas are a lattice too: the reciprocal lattice, times the cell's volume.
  var areas = Cell { a: cell.b.cross(cell.c), b: cell.c.cross(cell.a), c: cell.a.cross(cell.b) }
  areas.shorten()

  var planes = List<Plane>()
  for i in -max_steps..=max_steps {
    for j in -max_steps..=max_steps {
      for k in -max_steps..=max_steps {
        // A multiple or the reverse of an area would be the same plane again.
        if i.gcd(j).gcd(k) != 1 { continue }
        area = areas.site(i, j, k)
        if area.leading_sign() > 0 { planes.push(Plane { area }) }
      }
    }
  }

  planes.sort_with((one, other) => one.area.comes_before(other.area))
  last = planes[listed_count - 1]
  planes.filter(plane => not last.area.is_shorter_than(plane.area))
}

// The plane's own Σ: one in this many of a crystal's sites in the plane is shared. It's how many
// times the crystal's own area for each site goes into the shared one.
pub fn Plane.sigma(self, crystal: Crystal) -> Integer {
  area = crystal.coordinates(@area)
  primitive_cell = crystal.lattice.primitive_cell()
  Cell { a, b, c } = primitive_cell
  Vector { x: area.dot(a), y: area.dot(b), z: area.dot(c) }.divided_exactly(primitive_cell.volume())
    .common_factor()
}
