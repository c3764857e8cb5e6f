part of search

// std's gcd is described by remainders, and lowest terms by Bézout's identity.
proof fn factor_tells_lowest_terms(parts: [Int; 4], factor: Int) {
  require every part in parts { part > Int.min_value() }
  require factor == parts[0].gcd(parts[1]).gcd(parts[2]).gcd(parts[3])
  claim (factor == 1) == quadruple(parts).is_in_lowest_terms()

  q = quadruple(parts)
  of_two = parts[0].gcd(parts[1])
  of_three = of_two.gcd(parts[2])
  small_gcd_is_euclid(parts[0], parts[1])
  small_gcd_is_euclid(of_two, parts[2])
  small_gcd_is_euclid(of_three, parts[3])
  gcds_regroup(of_two, q.y, q.z)
  factor_is_one_in_lowest_terms(q)
}
