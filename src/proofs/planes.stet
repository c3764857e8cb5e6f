// Why the search for planes looks far enough.
part of planes

// Every whole-number vector is the cross product of two others.
proof fn area_is_spanned(cell: Cell, areas: Cell, steps: Triple) {
  require are_crossed_edges(cell, areas)
  claim is_spanned(cell, areas.site_at(steps))

  factor = euclid(steps.x, steps.y)
  gcd_divides(factor, steps.x, steps.y)
  (x, y) = (quotient(steps.x, factor), quotient(steps.y, factor))
  if factor == 0 {
    spans_by(cell, areas, steps, Triple { x: 1, y: 0, z: 0 }, Triple { x: 0, y: steps.z, z: 0 })
  } else {
    prove every times: Multipliers {
      if factor == times.a * steps.x + times.b * steps.y { is_spanned(cell, areas.site_at(steps)) }
    } by {
      q = Triple { x: times.a * steps.z, y: times.b * steps.z, z: -factor }
      spans_by(cell, areas, steps, Triple { x: y, y: -x, z: 0 }, q)
    }
  }
}

spec fn are_crossed_edges(cell: Cell, areas: Cell) -> Bool {
  (a, b, c) = (cell.a.value(), cell.b.value(), cell.c.value())
  areas.a.value() == b.cross(c) and areas.b.value() == c.cross(a) and areas.c.value() == a.cross(b)
}

proof fn spans_by(cell: Cell, areas: Cell, steps: Triple, p: Triple, q: Triple) {
  require are_crossed_edges(cell, areas), p.cross(q) == steps
  claim is_spanned(cell, areas.site_at(steps))

  cross_of_combinations(cell.a.value(), cell.b.value(), cell.c.value(), p, q)
  reaches_by(cell, cell.site_at(p), p)
  reaches_by(cell, cell.site_at(q), q)
}

proof fn crossed_edges_reach_areas(cell: Cell, areas: Cell) {
  require are_crossed_edges(cell, areas)
  claim every area: Triple { areas.reaches(area) == is_spanned(cell, area) }

  prove every steps: Triple { is_spanned(cell, areas.site_at(steps)) } by {
    area_is_spanned(cell, areas, steps)
  }

  prove every p: Triple {
    every q: Triple { areas.reaches(cell.site_at(p).cross(cell.site_at(q))) }
  } by {
    cross_of_combinations(cell.a.value(), cell.b.value(), cell.c.value(), p, q)
  }
}

// Whether the search stops at these steps, if they're in its range.
spec fn is_candidate(areas: Cell, steps: Triple) -> Bool {
  opaque
  steps.common_factor() == 1 and areas.site_at(steps).is_forward()
}

spec fn is_in_range(steps: Triple) -> Bool {
  -max_steps <= steps.x <= max_steps
    and -max_steps <= steps.y <= max_steps
    and -max_steps <= steps.z <= max_steps
}

spec fn has_area(planes: [Plane], area: Triple) -> Bool {
  any plane in planes { plane.area.value() == area }
}

// Whether the planes have every candidate that the search meets before the steps i, j and k.
spec fn has_candidates_before(planes: [Plane], areas: Cell, i: Int, j: Int, k: Int) -> Bool {
  every steps: Triple {
    if is_in_range(steps)
        and (steps.x, steps.y, steps.z) < (i, j, k)
        and is_candidate(areas, steps) {
      has_area(planes, areas.site_at(steps))
    }
  }
}

spec fn has_candidates(planes: [Plane], areas: Cell) -> Bool {
  every steps: Triple {
    if is_in_range(steps) and is_candidate(areas, steps) { has_area(planes, areas.site_at(steps)) }
  }
}

spec fn are_reached(planes: [Plane], areas: Cell) -> Bool {
  every plane in planes {
    plane.area.value().is_forward() and areas.reaches(plane.area.value())
  }
}

// No listed plane has a squared area above this.
spec fn limit(areas: Cell) -> Int {
  areas.b.value().squared_length() + 6 * areas.a.value().squared_length()
}

proof fn reversing_steps(areas: Cell, steps: Triple) {
  claim areas.site_at(steps.times(-1)) == areas.site_at(steps).times(-1)
  claim areas.site_at(steps.times(-1)).squared_length() == areas.site_at(steps).squared_length()
}

proof fn site_is_not_zero(areas: Cell, steps: Triple) {
  require areas.is_reduced(), not steps.is_zero()
  claim not areas.site_at(steps).is_zero()

  reduced_sites_are_long(areas, steps)
}

// The six planes that set the limit: b - 2a to b + 2a, and a.
spec fn known_steps(areas: Cell, n: Int) -> Triple {
  steps = if n < 5 { Triple { x: n - 2, y: 1, z: 0 } } else { Triple { x: 1, y: 0, z: 0 } }
  if areas.site_at(steps).is_forward() { steps } else { steps.times(-1) }
}

spec fn known_area(areas: Cell, n: Int) -> Triple {
  opaque
  areas.site_at(known_steps(areas, n))
}

proof fn known_area_is_found(planes: [Plane], areas: Cell, n: Int) {
  require areas.is_reduced(), has_candidates(planes, areas), 0 <= n < 6
  claim has_area(planes, known_area(areas, n)),
    known_area(areas, n).squared_length() <= limit(areas)

  steps = known_steps(areas, n)
  site_is_not_zero(areas, steps)
  steps.factor_divides()
  prove steps.common_factor() == 1
  near_sites_are_short(areas, steps)
}

proof fn known_areas_differ(areas: Cell, m: Int, n: Int) {
  require areas.is_reduced(), 0 <= m < n < 6
  claim known_area(areas, m) != known_area(areas, n)

  (p, q) = (known_steps(areas, m), known_steps(areas, n))
  prove p != q
  site_is_not_zero(areas, p.plus(q.times(-1)))
  prove areas.site_at(p.plus(q.times(-1))) == areas.site_at(p).plus(areas.site_at(q).times(-1))
}

spec fn position(planes: [Plane], areas: Cell, n: Int) -> Int {
  planes.find_where(plane => plane.area.value() == known_area(areas, n)) else -1
}

proof fn last_is_within_limit(planes: [Plane], areas: Cell) {
  require areas.is_reduced(), has_candidates(planes, areas), is_densest_first(planes)
  claim planes.size >= listed_count and planes[listed_count - 1].sparseness() <= limit(areas)

  prove every n in 0..6 {
    0 <= position(planes, areas, n) < planes.size
      and planes[position(planes, areas, n)].area.value() == known_area(areas, n)
      and known_area(areas, n).squared_length() <= limit(areas)
  } by {
    known_area_is_found(planes, areas, n)
  }

  prove every n in 0..6 {
    every m in 0..n { position(planes, areas, m) != position(planes, areas, n) }
  } by {
    known_areas_differ(areas, m, n)
  }

  // Six different positions can't all come before the sixth.
  prove position(planes, areas, 0) >= 5
    or position(planes, areas, 1) >= 5
    or position(planes, areas, 2) >= 5
    or position(planes, areas, 3) >= 5
    or position(planes, areas, 4) >= 5
    or position(planes, areas, 5) >= 5
}

proof fn short_area_is_in_range(areas: Cell, steps: Triple) {
  require areas.is_reduced(), steps.common_factor() == 1, not steps.is_zero()
  require areas.site_at(steps).squared_length() <= limit(areas)
  claim is_in_range(steps)

  // Along a alone, steps with no common factor are just 1 or -1.
  if steps.y != 0 or steps.z != 0 {
    reduced_sites_are_long(areas, steps)
    scaling_keeps_order(steps.squared_length() - 4, 24, areas.a.value().squared_length())
    prove steps.x * steps.x <= 28, steps.y * steps.y <= 28, steps.z * steps.z <= 28
  }
}

spec fn size_of(steps: Triple) -> Int {
  max(steps.x, -steps.x) + max(steps.y, -steps.y) + max(steps.z, -steps.z)
}

// The listed planes are the candidates whose squared area is at most `most`.
spec fn has_candidates_up_to(listed: [Plane], areas: Cell, most: Int) -> Bool {
  every steps: Triple {
    if is_in_range(steps)
        and is_candidate(areas, steps)
        and areas.site_at(steps).squared_length() <= most {
      has_area(listed, areas.site_at(steps))
    }
  }
}

// Takes common factors out of the steps, until they're a candidate's.
proof fn multiple_is_listed(listed: [Plane], areas: Cell, most: Int, steps: Triple, n: Int) {
  require areas.is_reduced(), has_candidates_up_to(listed, areas, most), most <= limit(areas)
  require areas.site_at(steps).is_forward(), areas.site_at(steps).squared_length() <= most
  claim is_listed(listed, areas.site_at(steps).times(n))
  decreases size_of(steps)

  factor = steps.common_factor()
  steps.factor_divides()
  if factor == 1 {
    short_area_is_in_range(areas, steps)
  } else {
    fewer = steps.divided_by(factor)
    prove factor > 1, fewer.times(factor) == steps
    combination_scales(areas.a.value(), areas.b.value(), areas.c.value(), fewer, factor)
    multiple_is_larger(fewer, factor, n)
    multiple_is_larger(areas.site_at(fewer), factor, n)
    multiple_is_listed(listed, areas, most, fewer, factor * n)
  }
}

proof fn multiple_is_larger(v: Triple, factor: Int, n: Int) {
  require factor > 1, not v.times(factor).is_zero()
  claim size_of(v) < size_of(v.times(factor)),
    v.squared_length() <= v.times(factor).squared_length()
  claim v.is_forward() == v.times(factor).is_forward()
  claim v.times(factor).times(n) == v.times(factor * n)
}

proof fn dense_areas_are_listed(listed: [Plane], areas: Cell, most: Int) {
  require areas.is_reduced(), has_candidates_up_to(listed, areas, most), most <= limit(areas)
  claim every area: Triple {
    if areas.reaches(area) and not area.is_zero() and area.squared_length() <= most {
      is_listed(listed, area)
    }
  }

  prove every steps: Triple {
    if not areas.site_at(steps).is_zero() and areas.site_at(steps).squared_length() <= most {
      is_listed(listed, areas.site_at(steps))
    }
  } by {
    reversing_steps(areas, steps)
    if areas.site_at(steps).is_forward() {
      multiple_is_listed(listed, areas, most, steps, 1)
    } else {
      multiple_is_listed(listed, areas, most, steps.times(-1), -1)
    }
  }
}

proof fn first_planes_are_kept(planes: [Plane], count: Int) {
  spec most = planes[count - 1].sparseness()

  require 0 < count <= planes.size, is_densest_first(planes)

  claim planes.filter(plane => plane.sparseness() <= most).size >= count
}
