part of cell

pub proof fn reaches_by(cell: Cell, site: Triple, steps: Triple) {
  require cell.site_at(steps) == site
  claim cell.reaches(site)
}

proof fn swapping_keeps_sites(start: Cell, end: Cell) {
  require end == Cell { a: start.b, b: start.a, c: start.c }
    or end == Cell { a: start.a, b: start.c, c: start.b }
  claim end.has_same_sites(start)

  swapping_loses_no_site(start, end)
  swapping_loses_no_site(end, start)
}

proof fn swapping_loses_no_site(start: Cell, end: Cell) {
  require end == Cell { a: start.b, b: start.a, c: start.c }
    or end == Cell { a: start.a, b: start.c, c: start.b }
  claim every steps: Triple { end.reaches(start.site_at(steps)) } by {
    if end == (Cell { a: start.b, b: start.a, c: start.c }) {
      reaches_by(end, start.site_at(steps), Triple { x: steps.y, y: steps.x, z: steps.z })
    } else {
      reaches_by(end, start.site_at(steps), Triple { x: steps.x, y: steps.z, z: steps.y })
    }
  }
}

spec fn relative_sign(start: Vector, end: Vector) -> Int {
  if end.value() == start.value() { 1 } else { -1 }
}

// Whether `end` is `start` with any of its edges reversed.
spec fn is_reversal(start: Cell, end: Cell) -> Bool {
  end.a.value() == start.a.value().times(relative_sign(start.a, end.a))
    and end.b.value() == start.b.value().times(relative_sign(start.b, end.b))
    and end.c.value() == start.c.value().times(relative_sign(start.c, end.c))
}

proof fn reversing_keeps_sites(start: Cell, end: Cell) {
  require is_reversal(start, end)
  claim end.has_same_sites(start)

  reversing_loses_no_site(start, end)
  reversing_loses_no_site(end, start)
}

proof fn reversing_loses_no_site(start: Cell, end: Cell) {
  require is_reversal(start, end)
  claim every steps: Triple { end.reaches(start.site_at(steps)) } by {
    x = steps.x * relative_sign(start.a, end.a)
    y = steps.y * relative_sign(start.b, end.b)
    z = steps.z * relative_sign(start.c, end.c)
    prove end.a.value().times(x) == start.a.value().times(steps.x)
    prove end.b.value().times(y) == start.b.value().times(steps.y)
    reaches_by(end, start.site_at(steps), Triple { x, y, z })
  }
}

// Whether `end` is `start` with multiples of its earlier edges added to its later ones.
spec fn is_shear(start: Cell, end: Cell, a_to_b: Int, a_to_c: Int, b_to_c: Int) -> Bool {
  (a, b, c) = (start.a.value(), start.b.value(), start.c.value())
  end.a.value() == a
    and end.b.value() == b.plus(a.times(a_to_b))
    and end.c.value() == c.plus(a.times(a_to_c)).plus(b.times(b_to_c))
}

proof fn shearing_keeps_sites(start: Cell, end: Cell, a_to_b: Int, a_to_c: Int, b_to_c: Int) {
  require is_shear(start, end, a_to_b, a_to_c, b_to_c)
  claim end.has_same_sites(start)

  shearing_loses_no_site(start, end, a_to_b, a_to_c, b_to_c)
  shearing_loses_no_site(end, start, -a_to_b, a_to_b * b_to_c - a_to_c, -b_to_c)
}

proof fn shearing_loses_no_site(start: Cell, end: Cell, a_to_b: Int, a_to_c: Int, b_to_c: Int) {
  require is_shear(start, end, a_to_b, a_to_c, b_to_c)
  claim every steps: Triple { end.reaches(start.site_at(steps)) } by {
    y = steps.y - b_to_c * steps.z
    reaches_by(end, start.site_at(steps), Triple {
      x: steps.x - a_to_b * y - a_to_c * steps.z,
      y,
      z: steps.z,
    })
  }
}

proof fn leaves_no_remainder(number: Int, quotient: Int, divisor: Int) {
  require divisor > 0, number == quotient * divisor
  claim number % divisor == 0
}

// Steps of one size add up to a multiple of the modulus once in each period.
proof fn repeats_with_period(count: Int, size: Int, modulus: Int, factor: Int, period: Int) {
  require modulus > 0, period > 0, is_gcd(factor, size, modulus), period * factor == modulus
  claim (count * size % modulus == 0) == (count % period == 0)

  // The hard direction needs Bézout's identity.
  if count * size % modulus == 0 {
    laps = count * size / modulus
    prove every times: Multipliers {
      if factor == times.a * size + times.b * modulus { count % period == 0 }
    } by {
      leaves_no_remainder(count, times.a * laps + times.b * count, period)
    }
  }
}

proof fn stretching_scales_steps(start: Cell, end: Cell, period: Int, steps: Triple) {
  require end.a.value() == start.a.value().times(period), end.b == start.b, end.c == start.c
  claim end.site_at(steps) == start.site_at(Triple { ..steps, x: steps.x * period })

  prove start.a.value().times(period).times(steps.x) == start.a.value().times(steps.x * period)
}

proof fn stretching_restricts(start: Cell, end: Cell, rule: Congruence, factor: Int, period: Int) {
  require rule.weights.value().dot(start.b.value()) == 0
  require rule.weights.value().dot(start.c.value()) == 0
  require is_gcd(factor, rule.weights.value().dot(start.a.value()), rule.modulus.value())
  require period * factor == rule.modulus.value()
  require end.a.value() == start.a.value().times(period), end.b == start.b, end.c == start.c
  claim every site: Triple {
    end.reaches(site) == (start.reaches(site) and rule.holds(site))
  }

  size = rule.weights.value().dot(start.a.value())
  prove period > 0
  prove every steps: Triple { rule.holds(start.site_at(steps)) == (steps.x % period == 0) } by {
    repeats_with_period(steps.x, size, rule.modulus.value(), factor, period)
  }

  prove every steps: Triple {
    start.reaches(end.site_at(steps)) and rule.holds(end.site_at(steps))
  } by {
    stretching_scales_steps(start, end, period, steps)
    leaves_no_remainder(steps.x * period, steps.x, period)
  }

  prove every steps: Triple {
    if rule.holds(start.site_at(steps)) { end.reaches(start.site_at(steps)) }
  } by {
    stretching_scales_steps(start, end, period, Triple { ..steps, x: steps.x / period })
    reaches_by(end, start.site_at(steps), Triple { ..steps, x: steps.x / period })
  }
}

pub proof fn sites_span_whole_cells(cell: Cell, p: Triple, q: Triple, r: Triple) {
  require cell.reaches(p), cell.reaches(q), cell.reaches(r)
  claim divides(cell.signed_volume(), determinant(p, q, r))

  prove every to_p: Triple {
    every to_q: Triple {
      every to_r: Triple {
        if cell.site_at(to_p) == p and cell.site_at(to_q) == q and cell.site_at(to_r) == r {
          divides(cell.signed_volume(), determinant(p, q, r))
        }
      }
    }
  } by {
    determinant_divides(cell.a.value(), cell.b.value(), cell.c.value(), to_p, to_q, to_r)
  }
}
