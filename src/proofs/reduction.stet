// Why a reduced cell's edges are the shortest, and why its short sites are only a few steps away.
part of cell

// A site's squared length, from the dot products of the edges.
proof fn length_by_products(a: Triple, b: Triple, c: Triple, steps: Triple) {
  spec (x, y, z) = (steps.x, steps.y, steps.z)
  claim combination(a, b, c, steps).squared_length()
    == a.dot(a) * (x * x)
      + b.dot(b) * (y * y)
      + c.dot(c) * (z * z)
      + 2 * a.dot(b) * (x * y)
      + 2 * a.dot(c) * (x * z)
      + 2 * b.dot(c) * (y * z)
}

// The squared length of these steps in the cell where they're shortest, if its edges are all 1.
spec fn least_length(steps: Triple) -> Int {
  opaque
  (x, y, z) = (absolute(steps.x), absolute(steps.y), absolute(steps.z))
  x * x + y * y + z * z - (x * y + x * z + y * z) + min(x * y, min(x * z, y * z))
}

proof fn least_length_grows(steps: Triple) {
  claim 4 * least_length(steps) >= steps.squared_length()

  (x, y, z) = (absolute(steps.x), absolute(steps.y), absolute(steps.z))
  two_products_are_small(x, y, z)
  two_products_are_small(y, x, z)
  two_products_are_small(z, x, y)
}

proof fn two_products_are_small(x: Int, y: Int, z: Int) {
  claim 4 * (x * y + x * z) <= 3 * (x * x + y * y + z * z)
}

// How much two edges cancel each other, given the directions of the steps along them.
spec fn overlap(product: Int, m: Int, n: Int) -> Int {
  if (m < 0) == (n < 0) { -2 * product } else { 2 * product }
}

proof fn overlap_cancels(product: Int, m: Int, n: Int) {
  claim 2 * product * (m * n) == -(overlap(product, m, n) * (absolute(m) * absolute(n)))
}

// The three overlaps can't all reach their limits.
proof fn overlaps_are_limited(aa: Int, bb: Int, overlaps: Triple, weights: Triple) {
  require overlaps.x <= aa, overlaps.y <= aa, overlaps.z <= bb
  require overlaps.x + overlaps.y + overlaps.z <= aa + bb
  require weights.x >= 0, weights.y >= 0, weights.z >= 0
  claim overlaps.dot(weights)
    <= aa * (weights.x + weights.y - min(weights.x, min(weights.y, weights.z))) + bb * weights.z

  // The least weight is shared by all three, and the rest of each weight has its own limit.
  least = min(weights.x, min(weights.y, weights.z))
  scaling_keeps_order(overlaps.x, aa, weights.x - least)
  scaling_keeps_order(overlaps.y, aa, weights.y - least)
  scaling_keeps_order(overlaps.z, bb, weights.z - least)
  scaling_keeps_order(overlaps.x + overlaps.y + overlaps.z, aa + bb, least)
}

spec fn least_length_without_a(steps: Triple) -> Int {
  steps.y * steps.y + steps.z * steps.z - absolute(steps.y) * absolute(steps.z)
}

proof fn length_is_at_least(a: Triple, b: Triple, c: Triple, steps: Triple) {
  require are_reduced(a, b, c)
  claim combination(a, b, c, steps).squared_length()
    >= a.dot(a) * least_length(steps)
      + (b.dot(b) - a.dot(a)) * least_length_without_a(steps)
      + (c.dot(c) - b.dot(b)) * (steps.z * steps.z)

  Triple { x, y, z } = steps
  prove a.plus(b).squared_length() == a.dot(a) + b.dot(b) + 2 * a.dot(b)
  prove a.plus(b.times(-1)).squared_length() == a.dot(a) + b.dot(b) - 2 * a.dot(b)
  prove c.dot(a.plus(b)) == a.dot(c) + b.dot(c), c.dot(a.plus(b.times(-1))) == a.dot(c) - b.dot(c)
  length_by_products(a, b, c, steps)
  squares = Triple { x: a.dot(a), y: b.dot(b), z: c.dot(c) }
  products_give_at_least(squares, a.dot(b), a.dot(c), b.dot(c), steps)
}

proof fn products_give_at_least(squares: Triple, ab: Int, ac: Int, bc: Int, steps: Triple) {
  spec (x, y, z) = (steps.x, steps.y, steps.z)

  require 2 * absolute(ab) <= squares.x,
    2 * absolute(ac) <= squares.x,
    2 * absolute(bc) <= squares.y
  require 2 * absolute(ac + bc) <= squares.x + squares.y + 2 * ab
  require 2 * absolute(ac - bc) <= squares.x + squares.y - 2 * ab

  claim squares.x * (x * x)
      + squares.y * (y * y)
      + squares.z * (z * z)
      + 2 * ab * (x * y)
      + 2 * ac * (x * z)
      + 2 * bc * (y * z)
    >= squares.x * least_length(steps)
      + (squares.y - squares.x) * least_length_without_a(steps)
      + (squares.z - squares.y) * (z * z)

  overlaps = Triple { x: overlap(ab, x, y), y: overlap(ac, x, z), z: overlap(bc, y, z) }
  weights = Triple {
    x: absolute(x) * absolute(y),
    y: absolute(x) * absolute(z),
    z: absolute(y) * absolute(z),
  }

  // Each pair of edges takes its overlap off the length.
  overlap_cancels(ab, x, y)
  overlap_cancels(ac, x, z)
  overlap_cancels(bc, y, z)
  overlaps_are_limited(squares.x, squares.y, overlaps, weights)
}

// `squares` has the squared lengths of a, b and c.
proof fn bounds_follow(squares: Triple, steps: Triple, length: Int) {
  require 0 < squares.x <= squares.y <= squares.z, not steps.is_zero()
  require length
    >= squares.x * least_length(steps)
      + (squares.y - squares.x) * least_length_without_a(steps)
      + (squares.z - squares.y) * (steps.z * steps.z)
  claim length >= squares.x
  claim if steps.y != 0 or steps.z != 0 { length >= squares.y }
  claim if steps.z != 0 { length >= squares.z }
  claim if steps.y != 0 or steps.z != 0 {
    4 * (length - squares.y) >= squares.x * (steps.squared_length() - 4)
  }

  least_length_grows(steps)
  off_a = if steps.y != 0 or steps.z != 0 { 1 } else { 0 }
  scaling_keeps_order(off_a, least_length_without_a(steps), squares.y - squares.x)
}

// A site's length grows with its steps, and is never less than that of an edge that it uses.
pub proof fn reduced_sites_are_long(cell: Cell, steps: Triple) {
  spec (aa, bb, cc) = (
    cell.a.value().squared_length(),
    cell.b.value().squared_length(),
    cell.c.value().squared_length(),
  )
  spec length = cell.site_at(steps).squared_length()

  require cell.is_reduced(), not steps.is_zero()

  claim length >= aa > 0
  claim if steps.y != 0 or steps.z != 0 { length >= bb }
  claim if steps.z != 0 { length >= cc }
  claim if steps.y != 0 or steps.z != 0 { 4 * (length - bb) >= aa * (steps.squared_length() - 4) }

  length_is_at_least(cell.a.value(), cell.b.value(), cell.c.value(), steps)
  bounds_follow(Triple { x: aa, y: bb, z: cc }, steps, length)
}

// A site is at least half as long as its steps would be if the edges were perpendicular.
pub proof fn each_step_adds_length(cell: Cell, steps: Triple) {
  spec (aa, bb, cc) = (
    cell.a.value().squared_length(),
    cell.b.value().squared_length(),
    cell.c.value().squared_length(),
  )
  spec (x, y, z) = (steps.x, steps.y, steps.z)

  require cell.is_reduced()

  claim 4 * cell.site_at(steps).squared_length() >= aa * (x * x) + bb * (y * y) + cc * (z * z)

  length_is_at_least(cell.a.value(), cell.b.value(), cell.c.value(), steps)
  steps_bound_follows(Triple { x: aa, y: bb, z: cc }, steps, cell.site_at(steps).squared_length())
}

// `squares` has the squared lengths of a, b and c.
proof fn steps_bound_follows(squares: Triple, steps: Triple, length: Int) {
  spec (x, y, z) = (steps.x, steps.y, steps.z)

  require 0 < squares.x <= squares.y <= squares.z
  require length
    >= squares.x * least_length(steps)
      + (squares.y - squares.x) * least_length_without_a(steps)
      + (squares.z - squares.y) * (z * z)

  claim 4 * length >= squares.x * (x * x) + squares.y * (y * y) + squares.z * (z * z)

  least_length_grows(steps)
  prove y * y + z * z <= 4 * least_length_without_a(steps)
}

proof fn reversing_keeps_reduced(a: Triple, b: Triple, c: Triple) {
  require are_reduced(a, b, c)
  claim are_reduced(a.times(-1), b, c),
    are_reduced(a, b.times(-1), c),
    are_reduced(a, b, c.times(-1))
}
