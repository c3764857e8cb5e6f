// The planes in which shared sites lie most densely. A boundary along one of them fits well.
part proofs/plane_search, proofs/planes, proofs/plane_order

import big { Integer }
import ./cell { Cell, each_step_adds_length, reaches_by, reduced_sites_are_long }
import ./crystal { Crystal }
import ./integers {
  Multipliers, absolute, euclid, gcd_divides, quotient, scaling_keeps_order, small_gcd_is_euclid,
}
import ./quaternion { Scale }
import ./vector { Triple, Vector, combination_scales, cross_of_combinations }

// A family of parallel planes of shared sites. `area` is perpendicular to them, and its length is
// the area for each shared site in one of them. So the shorter it is, the denser they are.
pub type Plane { pub readonly area: Vector, pub readonly squared_area: Integer }
  claim @squared_area.value() == @area.value().squared_length()

fn Plane.new(take area: Vector) -> Plane { Plane { squared_area: area.squared_length(), area } }

// The order of Vector.comes_before. It multiplies nothing, so a proof knows that each call returns.
fn Plane.comes_before(self, other: Plane) -> Bool {
  claim result == (rank(@area.value()) < rank(other.area.value()))

  (@squared_area.compare(other.squared_area), @area.compare_by_axes(other.area)) < (0, (0, 0))
}

spec fn Plane.sparseness(self) -> Int { @squared_area.value() }

spec fn is_densest_first(planes: [Plane]) -> Bool {
  every at in 0..planes.size {
    every earlier in 0..at { planes[earlier].sparseness() <= planes[at].sparseness() }
  }
}

spec data Pair { p: Triple, q: Triple }

// Whether two of the cell's sites span this area. The least that any two span in a plane is that
// plane's area for each site.
spec fn is_spanned(cell: Cell, area: Triple) -> Bool {
  opaque
  any sites: Pair {
    cell.reaches(sites.p) and cell.reaches(sites.q) and sites.p.cross(sites.q) == area
  }
}

// Whether the area lies in one of the planes, and is a whole number of times that plane's own.
spec fn is_listed(planes: [Plane], area: Triple) -> Bool {
  opaque
  any plane in planes {
    any scale: Scale { plane.area.value().times(scale.factor) == area }
  }
}

pub type PlaneCount = Int where 1 <= it <= 100, "must be from 1 to 100"

// Returns the `count` densest planes and any that tie with the last of them, densest first.
pub fn densest(cell: Cell, count: PlaneCount) -> List<Plane> {
  claim result.size >= count and is_densest_first(result)
  claim every plane in result {
    not plane.area.value().is_zero() and is_spanned(cell, plane.area.value())
  }

  // No plane that's left out is as densely shared as one that's listed.
  claim every area: Triple {
    every plane in result {
      if is_spanned(cell, area)
          and not area.is_zero()
          and area.squared_length() <= plane.sparseness() {
        is_listed(result, area)
      }
    }
  }

  // Only ties make the list longer than was asked for, and its order doesn't depend on the count.
  claim every plane in result { plane.sparseness() <= result[count - 1].sparseness() }
  claim is_start_of_order(result, cell_of_areas(cell))

  areas = cell_of_areas(cell)
  unsorted = enough_planes(areas, count)
  spec found = unsorted
  planes = densest_first(unsorted)
  last = planes[count - 1]
  listed = at_most(planes, last.squared_area)
  proof sorting_gives_order(planes, found, areas)
  proof first_planes_are_kept(planes, count)
  proof first_planes_start_order(planes, areas, last.sparseness())
  proof dense_areas_are_listed(listed, areas, last.sparseness())
  listed
}

// A longer list begins with the planes of a shorter one, in the same order.
pub proof fn longer_list_begins_with_shorter(cell: Cell, few: PlaneCount, many: PlaneCount) {
  require few <= many
  require densest(cell, few) returns _, densest(cell, many) returns _, cell_of_areas(cell) returns _

  claim densest(cell, few).size <= densest(cell, many).size
  claim every at, plane in densest(cell, few) {
    plane.area.value() == densest(cell, many)[at].area.value()
  }

  shorter_is_start(densest(cell, few), densest(cell, many), cell_of_areas(cell), few)
}

// The areas are a lattice too: the reciprocal lattice, times the cell's volume.
fn cell_of_areas(cell: Cell) -> Cell {
  claim result.is_reduced()
  claim every area: Triple { result.reaches(area) == is_spanned(cell, area) }

  var areas = Cell { a: cell.b.cross(cell.c), b: cell.c.cross(cell.a), c: cell.a.cross(cell.b) }
  proof crossed_edges_reach_areas(cell, areas)
  areas.shorten()
  areas
}

// Returns every plane up to some area, which is raised until there are `count` of them. The planes
// b ± a, b ± 2a and so on have areas just over b's, so the margin needn't pass count² times a's,
// however long and thin the cell is.
fn enough_planes(areas: Cell, count: PlaneCount) -> List<Plane> {
  proved require areas.is_reduced()
  claim result.size >= count
  claim are_candidates(result, areas) and is_in_search_order(result, areas)
  claim every plane in result { has_candidates_up_to(result, areas, plane.sparseness()) }

  var margin = areas.a.squared_length()
  loop {
    planes = planes_within(areas, margin)
    if planes.size >= count { return planes }
    margin = margin.mul_int(2)
  }
}

// Returns the planes whose squared area is at most `margin` more than that of b.
fn planes_within(areas: Cell, margin: Integer) -> List<Plane> {
  spec most = areas.b.value().squared_length() + margin.value()

  proved require areas.is_reduced(), margin.value() >= 0

  claim has_candidates_up_to(result, areas, most)
  claim every plane in result { plane.sparseness() <= most }
  claim are_candidates(result, areas) and is_in_search_order(result, areas)

  limit = areas.b.squared_length().add(margin)

  // Leaving a's line costs about b's length, so just the margin is left for steps along a. Using
  // the whole limit there would take far too many steps in a thin cell.
  reach = Reach {
    a: max_steps(areas.a, areas.a.squared_length().add(margin)),
    b: max_steps(areas.b, limit),
    c: max_steps(areas.c, limit),
  }

  proof short_areas_are_in_range(areas, margin.value(), reach)
  at_most(nearby_planes(areas, reach), limit)
}

// How many steps to take along each edge of the reduced cell of areas, in either direction.
data Reach { a: Size, b: Size, c: Size }

// How many steps along the edge fit in twice the given length. The other edges of a reduced cell
// can't cancel more than half of them.
fn max_steps(edge: Vector, squared_length: Integer) -> Size {
  claim is_too_far(result + 1, edge.value(), squared_length.value())

  (step, room) = (edge.squared_length(), squared_length.mul_int(4))
  var steps = 0
  while step.mul_int((steps + 1) * (steps + 1)).compare(room) <= 0 { steps += 1 }
  steps
}

// Planes that tie in `comes_before` are listed in the order of these loops, whatever the reach.
fn nearby_planes(areas: Cell, reach: Reach) -> List<Plane> {
  claim has_candidates(result, areas, reach)
  claim are_candidates(result, areas) and is_in_search_order(result, areas)

  var planes = List<Plane>()
  for i in -reach.a..=reach.a {
    invariant are_found_before(planes, areas, reach, i, -reach.b, -reach.c)

    for j in -reach.b..=reach.b {
      invariant are_found_before(planes, areas, reach, i, j, -reach.c)

      for k in -reach.c..=reach.c {
        invariant are_found_before(planes, areas, reach, i, j, k)

        if plane_at(areas, i, j, k) is some(plane) {
          proof next_plane_is_found(planes, plane, areas, reach, Triple { x: i, y: j, z: k })
          planes.push(plane)
        }
      }
    }
  }

  planes
}

// Returns none for a multiple or the reverse of an area, which would be the same plane again.
fn plane_at(areas: Cell, i: Int, j: Int, k: Int) -> Plane? {
  spec steps = Triple { x: i, y: j, z: k }
  claim (result is not none) == is_candidate(areas, steps)
  claim if result is some(plane) { plane.area.value() == areas.site_at(steps) }

  factor = i.gcd(j).gcd(k)
  proof small_gcd_is_euclid(i, j)
  if factor != 1 { return none }
  area = areas.site(i, j, k)
  if area.leading_sign() > 0 { Plane(area) } else { none }
}

fn densest_first(take planes: List<Plane>) -> List<Plane> {
  claim is_permutation(result, old planes) and is_stably_sorted(result, old planes)

  planes.sort_with((one, other) => one.comes_before(other))
  planes
}

fn at_most(planes: [Plane], squared_area: Integer) -> List<Plane> {
  claim identical(result, planes.filter(plane => plane.sparseness() <= squared_area.value()))

  planes.filter(plane => plane.squared_area.compare(squared_area) <= 0)
}

// The plane's own Σ: one in this many of a crystal's sites in the plane is shared. It's how many
// times the crystal's own area for each site goes into the shared one.
pub fn Plane.sigma(self, crystal: Crystal) -> Integer {
  area = crystal.coordinates(@area)
  primitive_cell = crystal.lattice.primitive_cell()
  Cell { a, b, c } = primitive_cell
  Vector { x: area.dot(a), y: area.dot(b), z: area.dot(c) }.divided_exactly(primitive_cell.volume())
    .common_factor()
}
