part of integers

proof fn shows_gcd(factor: Int, a: Int, b: Int, quotients: Multipliers, bezout: Multipliers) {
  require factor >= 0, a == quotients.a * factor, b == quotients.b * factor
  require factor == bezout.a * a + bezout.b * b
  claim is_gcd(factor, a, b)
}

proof fn gcd_with_zero(a: Int) {
  claim is_gcd(max(a, -a), a, 0)

  sign = Multipliers { a: if a < 0 { -1 } else { 1 }, b: 0 }
  shows_gcd(max(a, -a), a, 0, sign, sign)
}

proof fn euclid_step(factor: Int, quotient: Int, divisor: Int, remainder: Int) {
  require is_gcd(factor, divisor, remainder)
  claim is_gcd(factor, quotient * divisor + remainder, divisor)

  number = quotient * divisor + remainder
  prove every times: Multipliers {
    every bezout: Multipliers {
      if divisor == times.a * factor
          and remainder == times.b * factor
          and factor == bezout.a * divisor + bezout.b * remainder {
        is_gcd(factor, number, divisor)
      }
    }
  } by {
    shows_gcd(
      factor,
      number,
      divisor,
      Multipliers { a: quotient * times.a + times.b, b: times.a },
      Multipliers { a: bezout.b, b: bezout.a - quotient * bezout.b },
    )
  }
}

pub proof fn scaling_keeps_order(a: Int, b: Int, n: Int) {
  require n >= 0
  claim (a * n <= b * n) == (a <= b or n == 0)
}
