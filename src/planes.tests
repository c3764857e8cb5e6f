import ./bicrystal { Bicrystal }
import ./crystal { Lattice }
import ./model { Point }
import ./quaternion { Quaternion }
import ./samples { AnyRotation, SmallRotation }

test "a twin's densest plane is its mirror, where every site is shared" {
  (lattice, mirror) = each((Lattice.sc, "1 1 1"), (Lattice.fcc, "1 1 1"), (Lattice.bcc, "2 -1 -1"))
  pair = Bicrystal(lattice, Quaternion(3, 1, 1, 1))
  plane = densest(pair.cell, 6)[0]
  expect "{pair.a.miller_indices(plane.area)}" == mirror
  expect [pair.a, pair.b].all(crystal => plane.sigma(crystal).to_int() == 1)
}

test "where (1 0 0) meets (2 -1 2), a third of one's sites are all of the other's" {
  pair = Bicrystal(:sc, Quaternion(3, 1, 1, 1))
  plane = Plane(Vector(3, 0, 0))
  expect densest(pair.cell, 6).has(plane)
  expect pair.b.miller_indices(plane.area) == Vector(2, -1, 2)
  expect plane.sigma(pair.a).to_int() == 3
  expect plane.sigma(pair.b).to_int() == 1
}

test "where (2 2 -1) meets (1 0 0), it's the other way around" {
  pair = Bicrystal(:sc, Quaternion(3, 1, 1, 1))
  plane = Plane(Vector(2, 2, -1))
  expect pair.b.miller_indices(plane.area) == Vector(1, 0, 0)
  expect plane.sigma(pair.a).to_int() == 1
  expect plane.sigma(pair.b).to_int() == 3
}

fn small(number: Integer) -> Int { number.to_int() else panic("Σ is small") }

test "counting a plane's sites one by one finds its fraction in each crystal" (
  lattice: Lattice,
  sample: SmallRotation,
  count: PlaneCount,
  position: u8,
) {
  pair = Bicrystal(lattice, sample.quaternion())
  planes = densest(pair.cell, count)
  plane = planes[Int(position) % planes.size]

  // Seen from B, the other crystal is turned the opposite way.
  for (crystal, rotation) in [
    (pair.a, sample),
    (pair.b, SmallRotation { ..sample, w: -sample.w }),
  ] {
    Vector { x, y, z } = crystal.miller_indices(plane.area)
    points = model.patch_of_plane([small(x), small(y), small(z)], 2 * small(pair.sigma()))
    sites = points.count(point => model.is_site(lattice, point))
    shared_count = points.count(point => model.is_shared(lattice, rotation.turn(), point))
    expect shared_count * small(plane.sigma(crystal)) == sites
  }
}

// The shared sites around the origin, nearest first.
fn shared_sites(lattice: Lattice, sample: SmallRotation, max_norm: Int) -> List<Point> {
  points = model.cube_of_points(-max_norm.isqrt(), max_norm.isqrt())
  near = points.filter(point => 0 < model.norm(point) <= max_norm)
  near
    .filter(point => model.is_shared(lattice, sample.turn(), point))
    .sorted_by(site => model.norm(site))
}

// Finds the least area that two of the sites span in each plane, and keeps the `count` smallest
// with their ties.
fn smallest_areas(sites: [Point], max_product: Int, count: Int) -> Set<Text> {
  var least = Map<Point, Point>()
  for p in sites {
    for q in sites {
      if model.norm(p) * model.norm(q) > max_product { break }
      area = model.cross(p, q)
      [x, y, z] = area
      if (x, y, z) <= (0, 0, 0) { continue }
      edit known = least.get_or_insert(model.in_lowest_terms(area), area)
      if model.norm(area) < model.norm(known) { known = area }
    }
  }

  limit = least.values().map(area => model.norm(area)).sorted()[count - 1]
  Set.of(
    least.values()
      .filter(area => model.norm(area) <= limit)
      .map(area => "{area[0]} {area[1]} {area[2]}")
  )
}

// Trying every pair is slow for longer lists.
type FewPlanes = Int where 1 <= it <= 12

test "agrees with trying every pair of nearby shared sites" (
  lattice: Lattice,
  sample: SmallRotation,
  count: FewPlanes,
) {
  planes = densest(Bicrystal(lattice, sample.quaternion()).cell, count)
  squared_area = small(planes[planes.size - 1].area.squared_length())

  // A plane's two shortest sites are 60° to 120° apart, which bounds the product of their norms.
  max_product = 4 * squared_area / 3
  shortest = shared_sites(lattice, sample, max_product.isqrt())[0]
  sites = shared_sites(lattice, sample, max_product / model.norm(shortest))
  expected = smallest_areas(sites, max_product, count)
  expect planes.size == expected.size and planes.all(plane => expected.has("{plane.area}"))
  for at in 1..planes.size {
    expect planes[at].area.squared_length().compare(planes[at - 1].area.squared_length()) >= 0
  }
}

test "a long, thin cell's planes are found however far apart their densities are" {
  // The mirror plane of this half turn is a thousand times as dense as any other.
  count = each(1, 6, 100)
  planes = densest(Bicrystal(:sc, Quaternion(0, 1_000_003, 777_777, 123_457)).cell, count)
  expect planes[0].area == Vector(1_000_003, 777_777, 123_457)
  expect planes.size >= count
}

test "Σ25a has eight planes, since four tie for fifth place" {
  planes = densest(Bicrystal(:sc, Quaternion(0, 3, 0, 4)).cell, 6)
  expect planes.map(plane => "{plane.area.squared_length()}").join(" ")
    == "25 25 50 50 125 125 125 125"
}

test "a tie is never cut, so a cube's planes come in whole families" {
  cell = Bicrystal(:sc, Quaternion(1, 0, 0, 0)).cell
  expect [1, 3, 4, 9, 10, 13, 14, 85, 86, 100].map(count => densest(cell, count).size)
    == [3, 3, 9, 9, 13, 13, 25, 85, 109, 109]
}

// Rule 9 of NOTES.md.
test "every list begins the longest one, and stops at the end of its last tie" (
  lattice: Lattice,
  sample: AnyRotation,
  count: PlaneCount,
) {
  cell = Bicrystal(lattice, sample.quaternion()).cell
  longest = densest(cell, 100)
  last_tie = longest.find_last_where(plane => plane.squared_area == longest[count - 1].squared_area)
    else panic("a plane ties with itself")
  expect densest(cell, count) == longest[..=last_tie]
}
