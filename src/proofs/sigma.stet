// What `reduced` and `sigma` amount to.
part of quaternion

pub proof fn divided_by_gcd(q: Quadruple) {
  require q.norm() > 0
  claim q.common_factor() > 0, q.reduced().times(q.common_factor()) == q
  claim q.reduced().is_in_lowest_terms() and q.reduced().scales_to(q)

  (of_wx, of_yz, factor) = (euclid(q.w, q.x), euclid(q.y, q.z), q.common_factor())
  gcd_divides(of_wx, q.w, q.x)
  divides_further(factor, of_wx, q.w)
  divides_further(factor, of_wx, q.x)
  divides_further(factor, of_yz, q.y)
  divides_further(factor, of_yz, q.z)
  gcd_leaves_lowest_terms(q, q.reduced(), of_wx, of_yz, factor)
}

// A quaternion in lowest terms has no factor to add to a number's.
pub proof fn divides_multiples_of_parts(q: Quadruple, divisor: Int, n: Int) {
  require q.is_in_lowest_terms()
  require divides(divisor, n * q.w), divides(divisor, n * q.x)
  require divides(divisor, n * q.y), divides(divisor, n * q.z)
  claim divides(divisor, n)

  prove every times: Quadruple {
    if q.dot(times) == 1 { divides(divisor, n) }
  } by {
    divides_sum(divisor, n * q.w, times.w, n * q.x, times.x)
    divides_sum(divisor, n * q.y, times.y, n * q.z, times.z)
    (first, second) = (n * q.w * times.w + n * q.x * times.x, n * q.y * times.y + n * q.z * times.z)
    divides_sum(divisor, first, 1, second, 1)
  }
}

// An odd square is 1 more than a multiple of 8, and an even one is a multiple of 4.
pub proof fn square_remainders(n: Int) {
  claim if n % 2 == 0 { n * n % 4 == 0 } else { n * n % 8 == 1 }
}

pub proof fn sigma_in_lowest_terms(q: Quadruple) {
  require q.is_in_lowest_terms()
  claim q.reduced() == q, q.sigma() > 0, q.sigma() % 2 == 1
  claim q.norm() == q.sigma() * q.even_part()
  claim if q.norm() % 4 == 0 {
    q.w % 2 != 0 and q.x % 2 != 0 and q.y % 2 != 0 and q.z % 2 != 0
  }

  square_remainders(q.w)
  square_remainders(q.x)
  square_remainders(q.y)
  square_remainders(q.z)
  prove q.norm() > 0, q.norm() % 8 != 0
  reduces_to(q, q, 1)
  prove odd_part(q.norm()) * q.even_part() == q.norm() by { unfold odd_part(q.norm()) 3 }
}

proof fn reduces_to(q: Quadruple, reduced: Quadruple, factor: Int) {
  require q.norm() > 0, reduced.is_in_lowest_terms(), factor > 0, reduced.times(factor) == q
  claim q.reduced() == reduced

  divided_by_gcd(q)
  lowest_terms_are_unique(q.reduced(), reduced, q)
}

pub proof fn reducing_keeps_sigma(q: Quadruple) {
  require q.norm() > 0
  claim q.reduced().sigma() == q.sigma()

  divided_by_gcd(q)
  sigma_in_lowest_terms(q.reduced())
}

proof fn negating_keeps_lowest_terms(q: Quadruple) {
  require q.is_in_lowest_terms()
  claim q.times(-1).is_in_lowest_terms()

  prove every times: Quadruple {
    if q.dot(times) == 1 { q.times(-1).is_in_lowest_terms() }
  } by {
    prove q.times(-1).dot(times.times(-1)) == 1
  }
}

pub proof fn scaling_keeps_sigma(q: Quadruple, n: Int) {
  require q.norm() > 0, n != 0
  claim q.times(n).norm() > 0, q.times(n).sigma() == q.sigma()

  divided_by_gcd(q)
  prove q.times(n).norm() == n * n * q.norm()
  if n > 0 {
    reduces_to(q.times(n), q.reduced(), q.common_factor() * n)
  } else {
    negating_keeps_lowest_terms(q.reduced())
    reduces_to(q.times(n), q.reduced().times(-1), q.common_factor() * -n)
  }
}

pub proof fn factor_is_one_in_lowest_terms(q: Quadruple) {
  claim (q.common_factor() == 1) == q.is_in_lowest_terms()

  if q.is_in_lowest_terms() { sigma_in_lowest_terms(q) }
  if q.norm() > 0 { divided_by_gcd(q) } else { prove q == Quadruple { w: 0, x: 0, y: 0, z: 0 } }
}
