part of integers

proof fn shows_gcd(factor: Int, a: Int, b: Int, quotients: Multipliers, bezout: Multipliers) {
  require factor >= 0, a == quotients.a * factor, b == quotients.b * factor
  require factor == bezout.a * a + bezout.b * b
  claim is_gcd(factor, a, b)
}

proof fn gcd_with_zero(a: Int) {
  claim is_gcd(max(a, -a), a, 0)

  sign = Multipliers { a: if a < 0 { -1 } else { 1 }, b: 0 }
  shows_gcd(max(a, -a), a, 0, sign, sign)
}

proof fn euclid_step(factor: Int, quotient: Int, divisor: Int, remainder: Int) {
  require is_gcd(factor, divisor, remainder)
  claim is_gcd(factor, quotient * divisor + remainder, divisor)

  number = quotient * divisor + remainder
  prove every times: Multipliers {
    every bezout: Multipliers {
      if divisor == times.a * factor
          and remainder == times.b * factor
          and factor == bezout.a * divisor + bezout.b * remainder {
        is_gcd(factor, number, divisor)
      }
    }
  } by {
    shows_gcd(
      factor,
      number,
      divisor,
      Multipliers { a: quotient * times.a + times.b, b: times.a },
      Multipliers { a: bezout.b, b: bezout.a - quotient * bezout.b },
    )
  }
}

pub proof fn scaling_keeps_order(a: Int, b: Int, n: Int) {
  require n >= 0
  claim (a * n <= b * n) == (a <= b or n == 0)
}

pub proof fn shows_divides(divisor: Int, number: Int, times: Int) {
  require number == times * divisor
  claim divides(divisor, number)
}

pub proof fn divides_sum(divisor: Int, a: Int, times_a: Int, b: Int, times_b: Int) {
  require divides(divisor, a), divides(divisor, b)
  claim divides(divisor, a * times_a + b * times_b)

  times = quotient(a, divisor) * times_a + quotient(b, divisor) * times_b
  shows_divides(divisor, a * times_a + b * times_b, times)
}

pub proof fn divides_further(small: Int, middle: Int, large: Int) {
  require divides(small, middle), divides(middle, large)
  claim divides(small, large)

  shows_divides(small, large, quotient(middle, small) * quotient(large, middle))
}

pub proof fn gcd_divides(factor: Int, a: Int, b: Int) {
  require is_gcd(factor, a, b)
  claim divides(factor, a), divides(factor, b)
}

pub proof fn divides_gcd(divisor: Int, a: Int, b: Int) {
  require divides(divisor, a), divides(divisor, b)
  claim divides(divisor, euclid(a, b))

  divides_any_gcd(divisor, euclid(a, b), a, b)
}

proof fn divides_any_gcd(divisor: Int, factor: Int, a: Int, b: Int) {
  require is_gcd(factor, a, b), divides(divisor, a), divides(divisor, b)
  claim divides(divisor, factor)

  prove every times: Multipliers {
    if factor == times.a * a + times.b * b { divides(divisor, factor) }
  } by {
    divides_sum(divisor, a, times.a, b, times.b)
  }
}

pub proof fn divisors_are_equal(a: Int, b: Int) {
  require a >= 0, b >= 0, divides(a, b), divides(b, a)
  claim a == b
}

proof fn gcd_is_unique(factor: Int, a: Int, b: Int) {
  require is_gcd(factor, a, b)
  claim factor == euclid(a, b)

  divides_gcd(factor, a, b)
  divides_any_gcd(euclid(a, b), factor, a, b)
}

pub proof fn cancels(a: Int, b: Int, n: Int) {
  require n != 0, a * n == b * n
  claim a == b
}

pub proof fn product_is_odd(a: Int, b: Int) {
  claim (a * b % 2 != 0) == (a % 2 != 0 and b % 2 != 0)
}

pub proof fn odd_divides_half(odd: Int, half: Int) {
  require odd % 2 != 0, divides(odd, 2 * half)
  claim divides(odd, half)

  times = quotient(2 * half, odd)
  product_is_odd(times, odd)
}

pub proof fn small_gcd_is_euclid(a: Int, b: Int) {
  require Int.min_value() < a <= Int.max_value(), Int.min_value() < b <= Int.max_value()
  claim a.gcd(b) == euclid(a, b)

  if a != 0 or b != 0 {
    (small, exact) = (a.gcd(b), euclid(a, b))
    gcd_divides(exact, a, b)
    divides_gcd(small, a, b)
  }
}

// The divisors of a gcd are just the common divisors.
proof fn divides_both(divisor: Int, a: Int, b: Int) {
  claim divides(divisor, euclid(a, b)) == (divides(divisor, a) and divides(divisor, b))

  if divides(divisor, a) and divides(divisor, b) { divides_gcd(divisor, a, b) }
  if divides(divisor, euclid(a, b)) { divides_further(divisor, euclid(a, b), a) }
}

proof fn divides_all_three(divisor: Int, a: Int, b: Int, c: Int) {
  claim divides(divisor, euclid(euclid(a, b), c)) == divides(divisor, euclid(a, euclid(b, c)))

  divides_both(divisor, euclid(a, b), c)
  divides_both(divisor, a, euclid(b, c))
}

pub proof fn gcds_regroup(a: Int, b: Int, c: Int) {
  claim euclid(euclid(a, b), c) == euclid(a, euclid(b, c))

  (left, right) = (euclid(euclid(a, b), c), euclid(a, euclid(b, c)))
  shows_divides(left, left, 1)
  divides_all_three(left, a, b, c)
  divides_all_three(right, a, b, c)
  divisors_are_equal(left, right)
}
