// Why the search for planes looks far enough, so that no dense plane is left out.
part of planes

// Every whole-number vector is the cross product of two others.
proof fn area_is_spanned(cell: Cell, areas: Cell, steps: Triple) {
  require are_crossed_edges(cell, areas)
  claim is_spanned(cell, areas.site_at(steps))

  factor = euclid(steps.x, steps.y)
  gcd_divides(factor, steps.x, steps.y)
  (x, y) = (quotient(steps.x, factor), quotient(steps.y, factor))
  if factor == 0 {
    spans_by(cell, areas, steps, Triple { x: 1, y: 0, z: 0 }, Triple { x: 0, y: steps.z, z: 0 })
  } else {
    prove every times: Multipliers {
      if factor == times.a * steps.x + times.b * steps.y { is_spanned(cell, areas.site_at(steps)) }
    } by {
      q = Triple { x: times.a * steps.z, y: times.b * steps.z, z: -factor }
      spans_by(cell, areas, steps, Triple { x: y, y: -x, z: 0 }, q)
    }
  }
}

spec fn are_crossed_edges(cell: Cell, areas: Cell) -> Bool {
  (a, b, c) = (cell.a.value(), cell.b.value(), cell.c.value())
  areas.a.value() == b.cross(c) and areas.b.value() == c.cross(a) and areas.c.value() == a.cross(b)
}

proof fn spans_by(cell: Cell, areas: Cell, steps: Triple, p: Triple, q: Triple) {
  require are_crossed_edges(cell, areas), p.cross(q) == steps
  claim is_spanned(cell, areas.site_at(steps))

  cross_of_combinations(cell.a.value(), cell.b.value(), cell.c.value(), p, q)
  reaches_by(cell, cell.site_at(p), p)
  reaches_by(cell, cell.site_at(q), q)
}

proof fn crossed_edges_reach_areas(cell: Cell, areas: Cell) {
  require are_crossed_edges(cell, areas)
  claim every area: Triple { areas.reaches(area) == is_spanned(cell, area) }

  prove every steps: Triple { is_spanned(cell, areas.site_at(steps)) } by {
    area_is_spanned(cell, areas, steps)
  }

  prove every p: Triple {
    every q: Triple { areas.reaches(cell.site_at(p).cross(cell.site_at(q))) }
  } by {
    cross_of_combinations(cell.a.value(), cell.b.value(), cell.c.value(), p, q)
  }
}

proof fn reversing_steps(areas: Cell, steps: Triple) {
  claim areas.site_at(steps.times(-1)) == areas.site_at(steps).times(-1)
  claim areas.site_at(steps.times(-1)).squared_length() == areas.site_at(steps).squared_length()
}

// Whether this many steps along the edge are more than twice the length.
spec fn is_too_far(steps: Int, edge: Triple, squared_length: Int) -> Bool {
  edge.squared_length() * (steps * steps) > 4 * squared_length
}

proof fn steps_are_fewer(steps: Int, too_many: Int, edge: Triple, squared_length: Int) {
  require too_many > 0,
    is_too_far(too_many, edge, squared_length),
    not is_too_far(steps, edge, squared_length)
  claim -too_many < steps < too_many
}

proof fn short_areas_are_in_range(areas: Cell, margin: Int, reach: Reach) {
  spec (a, b, c) = (areas.a.value(), areas.b.value(), areas.c.value())
  spec most = b.squared_length() + margin

  require areas.is_reduced(), margin >= 0
  require is_too_far(reach.a + 1, a, a.squared_length() + margin)
  require is_too_far(reach.b + 1, b, most), is_too_far(reach.c + 1, c, most)

  claim every steps: Triple {
    if is_candidate(areas, steps) and areas.site_at(steps).squared_length() <= most {
      is_in_range(steps, reach)
    }
  } by {
    reduced_sites_are_long(areas, steps)
    each_step_adds_length(areas, steps)

    // Along a alone, steps with no common factor are just 1 or -1.
    prove if steps.y == 0 and steps.z == 0 { steps.x * steps.x == 1 }
    steps_are_fewer(steps.x, reach.a + 1, a, a.squared_length() + margin)
    steps_are_fewer(steps.y, reach.b + 1, b, most)
    steps_are_fewer(steps.z, reach.c + 1, c, most)
  }
}

spec fn step_count(steps: Triple) -> Int {
  absolute(steps.x) + absolute(steps.y) + absolute(steps.z)
}

// Takes common factors out of the steps, until they're a candidate's.
proof fn multiple_is_listed(listed: [Plane], areas: Cell, most: Int, steps: Triple, n: Int) {
  require has_candidates_up_to(listed, areas, most)
  require areas.site_at(steps).is_forward(), areas.site_at(steps).squared_length() <= most
  claim is_listed(listed, areas.site_at(steps).times(n))
  decreases step_count(steps)

  factor = steps.common_factor()
  steps.factor_divides()
  if factor != 1 {
    fewer = steps.divided_by(factor)
    prove factor > 1, fewer.times(factor) == steps
    combination_scales(areas.a.value(), areas.b.value(), areas.c.value(), fewer, factor)
    multiple_is_larger(fewer, factor, n)
    multiple_is_larger(areas.site_at(fewer), factor, n)
    multiple_is_listed(listed, areas, most, fewer, factor * n)
  }
}

proof fn multiple_is_larger(v: Triple, factor: Int, n: Int) {
  require factor > 1, not v.times(factor).is_zero()
  claim step_count(v) < step_count(v.times(factor)),
    v.squared_length() <= v.times(factor).squared_length()
  claim v.is_forward() == v.times(factor).is_forward()
  claim v.times(factor).times(n) == v.times(factor * n)
}

proof fn dense_areas_are_listed(listed: [Plane], areas: Cell, most: Int) {
  require has_candidates_up_to(listed, areas, most)
  claim every area: Triple {
    if areas.reaches(area) and not area.is_zero() and area.squared_length() <= most {
      is_listed(listed, area)
    }
  }

  prove every steps: Triple {
    if not areas.site_at(steps).is_zero() and areas.site_at(steps).squared_length() <= most {
      is_listed(listed, areas.site_at(steps))
    }
  } by {
    reversing_steps(areas, steps)
    if areas.site_at(steps).is_forward() {
      multiple_is_listed(listed, areas, most, steps, 1)
    } else {
      multiple_is_listed(listed, areas, most, steps.times(-1), -1)
    }
  }
}

proof fn first_planes_are_kept(planes: [Plane], count: Int) {
  spec most = planes[count - 1].sparseness()
  spec kept = planes.filter(plane => plane.sparseness() <= most)

  require 0 < count <= planes.size, is_densest_first(planes)

  claim kept.size >= count and is_densest_first(kept)
  claim kept[count - 1].sparseness() == most

  filter_all(planes[..count], plane => plane.sparseness() <= most)
  prove identical(planes[..count] + planes[count..], planes)
}
