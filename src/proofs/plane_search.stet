// What the search for planes finds, and in what order. The other proofs about planes build on it.
part of planes

// Whether the search stops at these steps, if they're in its range.
spec fn is_candidate(areas: Cell, steps: Triple) -> Bool {
  opaque
  steps.common_factor() == 1 and areas.site_at(steps).is_forward()
}

spec fn is_in_range(steps: Triple, reach: Reach) -> Bool {
  -reach.a <= steps.x <= reach.a
    and -reach.b <= steps.y <= reach.b
    and -reach.c <= steps.z <= reach.c
}

// The search finds nothing but candidates.
spec fn are_candidates(planes: [Plane], areas: Cell) -> Bool {
  every plane in planes {
    any steps: Triple {
      is_candidate(areas, steps) and areas.site_at(steps) == plane.area.value()
    }
  }
}

spec fn has_area(planes: [Plane], area: Triple) -> Bool {
  any plane in planes { plane.area.value() == area }
}

// It misses no candidate that's in its range.
spec fn has_candidates(planes: [Plane], areas: Cell, reach: Reach) -> Bool {
  every steps: Triple {
    if is_in_range(steps, reach) and is_candidate(areas, steps) {
      has_area(planes, areas.site_at(steps))
    }
  }
}

// With a long enough reach, it misses none whose squared area is at most `most`.
spec fn has_candidates_up_to(planes: [Plane], areas: Cell, most: Int) -> Bool {
  every steps: Triple {
    if is_candidate(areas, steps) and areas.site_at(steps).squared_length() <= most {
      has_area(planes, areas.site_at(steps))
    }
  }
}

spec fn is_earlier(p: Triple, q: Triple) -> Bool { (p.x, p.y, p.z) < (q.x, q.y, q.z) }

// Whether the search's loops meet one area before the other.
spec fn is_met_before(areas: Cell, one: Triple, other: Triple) -> Bool {
  opaque
  any steps: Pair {
    areas.site_at(steps.p) == one
      and areas.site_at(steps.q) == other
      and is_earlier(steps.p, steps.q)
  }
}

// It lists the candidates as it meets them.
spec fn is_in_search_order(planes: [Plane], areas: Cell) -> Bool {
  opaque
  every at in 0..planes.size {
    every earlier in 0..at {
      is_met_before(areas, planes[earlier].area.value(), planes[at].area.value())
    }
  }
}

// Whether the planes are just what the search has found when it comes to the steps i, j and k.
spec fn are_found_before(
  planes: [Plane],
  areas: Cell,
  reach: Reach,
  i: Int,
  j: Int,
  k: Int,
) -> Bool {
  next = Triple { x: i, y: j, z: k }
  are_candidates(planes, areas)
    and is_in_search_order(planes, areas)
    and (every plane in planes {
      any steps: Triple {
        is_earlier(steps, next) and areas.site_at(steps) == plane.area.value()
      }
    })
    and every steps: Triple {
      if is_earlier(steps, next) and is_in_range(steps, reach) and is_candidate(areas, steps) {
        has_area(planes, areas.site_at(steps))
      }
    }
}

proof fn next_plane_is_found(planes: [Plane], next: Plane, areas: Cell, reach: Reach, q: Triple) {
  require are_found_before(planes, areas, reach, q.x, q.y, q.z)
  require is_candidate(areas, q), next.area.value() == areas.site_at(q)

  claim are_found_before(planes + [next], areas, reach, q.x, q.y, q.z + 1)

  // The new plane goes last, and the search met every earlier one before it.
  prove every p: Triple {
    if is_earlier(p, q) { is_met_before(areas, areas.site_at(p), areas.site_at(q)) }
  }
}
