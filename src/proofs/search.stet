part of search

// std's gcd is described by remainders, and lowest terms by Bézout's identity.
proof fn factor_tells_lowest_terms(parts: [Int; 4], factor: Int) {
  require every part in parts { part > Int.min_value() }
  require factor == parts[0].gcd(parts[1]).gcd(parts[2]).gcd(parts[3])
  claim (factor == 1) == quadruple(parts).is_in_lowest_terms()

  q = quadruple(parts)
  of_two = parts[0].gcd(parts[1])
  of_three = of_two.gcd(parts[2])
  small_gcd_is_euclid(parts[0], parts[1])
  small_gcd_is_euclid(of_two, parts[2])
  small_gcd_is_euclid(of_three, parts[3])
  gcds_regroup(of_two, q.y, q.z)
  factor_is_one_in_lowest_terms(q)
}

spec fn is_in_box(parts: [Int; 4], box: [Span; 4]) -> Bool {
  every at in 0..4 { box[at].low <= parts[at] <= box[at].high }
}

spec fn Search.has_weighed_before(self, box: [Span; 4], w: Int, x: Int, y: Int, z: Int) -> Bool {
  every rival: [Int; 4] {
    if is_in_box(rival, box) and (rival[0], rival[1], rival[2], rival[3]) < (w, x, y, z) {
      @has_weighed(rival)
    }
  }
}

proof fn longer_has_higher_sigma(sigma: Int, length: Int) {
  require length >= 0, 4 * sigma <= length * length
  claim every rival: [Int; 4] {
    every further: Int {
      if further > length
          and quadruple(rival).is_in_lowest_terms()
          and (further - 1) * (further - 1) < quadruple(rival).norm() {
        sigma < quadruple(rival).sigma()
      }
    }
  } by {
    sigma_in_lowest_terms(quadruple(rival))
  }
}

// Small enough for a float to hold exactly.
spec fn is_small(n: Int) -> Bool { -4_000_000_000 <= n <= 4_000_000_000 }

proof fn shell_is_bounded(parts: [Int; 4], length: ShellRadius) {
  require quadruple(parts).norm() <= length * length
  claim is_small(parts[0]), is_small(parts[1]), is_small(parts[2]), is_small(parts[3])
  claim F64(length - 1) <= radius_of(parts, length) <= F64(length)
}

proof fn ends_bound_product(slope: F64, inner: F64, radius: F64, outer: F64, n: Int) {
  require 0.0 <= inner <= radius <= outer <= 4e9, is_small(n)
  claim if slope * radius < F64(n)
      and min(slope * inner, slope * outer).ceil().to_int() is some(low) {
    low <= n
  }

  claim if slope * radius > F64(n)
      and max(slope * inner, slope * outer).floor().to_int() is some(high) {
    high >= n
  }

  (least, most) = (min(slope * inner, slope * outer), max(slope * inner, slope * outer))
  prove if slope * radius < F64(n) { not (least >= F64(n)) }
  prove if slope * radius > F64(n) { not (most <= F64(n)) }
  if least < F64(n) { ceiling_stops_at_whole(least, n) }
  if most > F64(n) { floor_stops_at_whole(most, n) }
}

proof fn ceiling_stops_at_whole(x: F64, n: Int) {
  require is_small(n), x < F64(n)
  claim if x.ceil().to_int() is some(low) { low <= n }
}

proof fn floor_stops_at_whole(x: F64, n: Int) {
  require is_small(n), x > F64(n)
  claim if x.floor().to_int() is some(high) { high >= n }
}
