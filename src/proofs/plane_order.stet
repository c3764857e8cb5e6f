// Why the planes' order doesn't depend on how many are asked for.
part of planes

spec fn rank(area: Triple) -> (Int, Int, Int) {
  (area.squared_length(), -absolute(area.x), -absolute(area.y))
}

// The order of the rows: by rank, and then as the search meets them.
spec fn precedes(areas: Cell, one: Triple, other: Triple) -> Bool {
  rank(one) < rank(other) or (rank(one) == rank(other) and is_met_before(areas, one, other))
}

spec fn is_in_order(planes: [Plane], areas: Cell) -> Bool {
  every at in 0..planes.size {
    every earlier in 0..at {
      precedes(areas, planes[earlier].area.value(), planes[at].area.value())
    }
  }
}

spec fn is_stably_sorted(planes: [Plane], found: [Plane]) -> Bool {
  every at in 0..planes.size {
    every earlier in 0..at {
      rank(planes[earlier].area.value()) < rank(planes[at].area.value())
        or (rank(planes[earlier].area.value()) == rank(planes[at].area.value())
          and appears_before(found, planes[earlier], planes[at]))
    }
  }
}

// Ties keep the search's order, and a rank begins with the squared area.
proof fn sorting_gives_order(planes: [Plane], found: [Plane], areas: Cell) {
  require is_in_search_order(found, areas), is_stably_sorted(planes, found)
  claim is_in_order(planes, areas), is_densest_first(planes)
}

// Whether the planes are the first of all the candidates, in order.
spec fn is_start_of_order(planes: [Plane], areas: Cell) -> Bool {
  opaque
  is_in_order(planes, areas)
    and are_candidates(planes, areas)
    and every plane in planes { has_candidates_up_to(planes, areas, plane.sparseness()) }
}

proof fn first_planes_start_order(planes: [Plane], areas: Cell, most: Int) {
  require is_in_order(planes, areas),
    are_candidates(planes, areas),
    has_candidates_up_to(planes, areas, most)
  claim is_start_of_order(planes.filter(plane => plane.sparseness() <= most), areas)
}

proof fn steps_are_unique(areas: Cell, p: Triple, q: Triple) {
  require areas.is_reduced(), areas.site_at(p) == areas.site_at(q)
  claim p == q

  difference = p.plus(q.times(-1))
  prove areas.site_at(difference) == areas.site_at(p).plus(areas.site_at(q).times(-1))
  if p != q { reduced_sites_are_long(areas, difference) }
}

proof fn order_is_one_way(areas: Cell, one: Triple, other: Triple) {
  require areas.is_reduced()
  claim not (precedes(areas, one, other) and precedes(areas, other, one))

  prove every p: Triple {
    every q: Triple {
      if areas.site_at(p) == areas.site_at(q) { p == q }
    }
  } by {
    steps_are_unique(areas, p, q)
  }
}

spec fn agree_before(one: [Plane], other: [Plane], size: Int) -> Bool {
  size <= one.size
    and size <= other.size
    and every at in 0..size { one[at].area.value() == other[at].area.value() }
}

// A plane that's dense enough for the other list is in it, and not among those that agree.
proof fn next_is_not_earlier(one: [Plane], other: [Plane], areas: Cell, at: Int, last: Int) {
  require areas.is_reduced(), is_start_of_order(one, areas), is_start_of_order(other, areas)
  require 0 <= at < one.size, agree_before(one, other, at)
  require 0 <= last < other.size, one[at].sparseness() <= other[last].sparseness()
  claim at < other.size
  claim one[at].area.value() == other[at].area.value()
    or precedes(areas, other[at].area.value(), one[at].area.value())

  prove has_area(other, one[at].area.value())

  order_is_one_way(areas, one[at].area.value(), one[at].area.value())
}

proof fn next_planes_agree(one: [Plane], other: [Plane], areas: Cell, at: Int) {
  require areas.is_reduced(), is_start_of_order(one, areas), is_start_of_order(other, areas)
  require 0 <= at < one.size, at < other.size, agree_before(one, other, at)
  claim one[at].area.value() == other[at].area.value()

  if one[at].sparseness() <= other[at].sparseness() {
    next_is_not_earlier(one, other, areas, at, at)
  }

  if other[at].sparseness() <= one[at].sparseness() {
    next_is_not_earlier(other, one, areas, at, at)
  }

  order_is_one_way(areas, one[at].area.value(), other[at].area.value())
}

proof fn starts_agree(one: [Plane], other: [Plane], areas: Cell, size: Int) {
  require areas.is_reduced(), is_start_of_order(one, areas), is_start_of_order(other, areas)
  require 0 <= size <= one.size, size <= other.size
  claim agree_before(one, other, size)
  decreases size

  if size > 0 {
    starts_agree(one, other, areas, size - 1)
    next_planes_agree(one, other, areas, size - 1)
  }
}

proof fn shorter_is_start(short: [Plane], long: [Plane], areas: Cell, few: Int) {
  require areas.is_reduced(), is_start_of_order(short, areas), is_start_of_order(long, areas)
  require 0 < few <= short.size, few <= long.size
  require every plane in short { plane.sparseness() <= short[few - 1].sparseness() }
  claim agree_before(short, long, short.size)

  starts_agree(short, long, areas, min(short.size, long.size))
  if long.size < short.size { next_is_not_earlier(short, long, areas, long.size, few - 1) }
}
