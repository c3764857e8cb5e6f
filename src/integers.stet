// Division of whole numbers of any size. Lattice arithmetic reaches high powers of its input, so 64
// bits would only do for small quaternions.
part proofs/integers

import big { Integer }

pub spec fn absolute(n: Int) -> Int { max(n, -n) }

// The multipliers in Bézout's identity.
pub spec data Multipliers { a: Int, b: Int }

// A common factor is the greatest if it's a sum of multiples of the numbers, since every other
// common factor then divides it.
pub spec fn is_gcd(factor: Int, a: Int, b: Int) -> Bool {
  factor >= 0
    and (any times: Multipliers { a == times.a * factor and b == times.b * factor })
    and (any times: Multipliers { factor == times.a * a + times.b * b })
}

// The greatest common factor, for numbers that the code never holds.
pub spec fn euclid(a: Int, b: Int) -> Int {
  opaque

  claim is_gcd(result, a, b) by {
    if b == 0 { gcd_with_zero(a) } else { euclid_step(euclid(b, a % b), a / b, b, a % b) }
  }

  decreases max(b, -b)

  if b == 0 { max(a, -a) } else { euclid(b, a % b) }
}

pub spec fn quotient(number: Int, divisor: Int) -> Int {
  opaque
  if divisor == 0 { 0 } else { number / divisor }
}

pub spec fn divides(divisor: Int, number: Int) -> Bool {
  number == quotient(number, divisor) * divisor
}

pub spec fn odd_part(n: Int) -> Int {
  if n > 0 and n % 2 == 0 { odd_part(n / 2) } else { n }
}

// The library has a gcd too, but that one makes no claim for proofs to use.
pub fn gcd(a: Integer, b: Integer) -> Integer {
  claim is_gcd(result.value(), a.value(), b.value())
  claim result.value() == euclid(a.value(), b.value()) by {
    gcd_is_unique(result.value(), a.value(), b.value())
  }

  var factor = copy a, rest = copy b
  while factor.div_rem_floor(rest) is some(division) {
    invariant every found: Integer {
      if is_gcd(found.value(), factor.value(), rest.value()) {
        is_gcd(found.value(), a.value(), b.value())
      }
    }

    prove every found: Integer {
      if is_gcd(found.value(), rest.value(), division.remainder.value()) {
        is_gcd(found.value(), factor.value(), rest.value())
      }
    } by {
      euclid_step(
        found.value(),
        division.quotient.value(),
        rest.value(),
        division.remainder.value(),
      )
    }

    factor = replace(edit rest, division.remainder)
  }

  proof gcd_with_zero(factor.value())
  factor.abs()
}

// Divides a number by one of its factors. It panics rather than round.
pub fn divide_exactly(number: Integer, factor: Integer) -> Integer {
  claim factor.value() != 0 and result.value() * factor.value() == number.value()
  claim if factor.value() > 0 { (result.value() > 0) == (number.value() > 0) }

  division = number.div_rem_floor(factor) else panic("a factor isn't zero")
  if not division.remainder.is_zero() { panic("a factor leaves no remainder") }
  division.quotient
}

// Rounds to the nearest whole number. Halves go toward zero.
pub fn divide_to_nearest(number: Integer, divisor: Integer) -> Integer {
  claim divisor.value() != 0
  claim if divisor.value() > 0 {
    (result.value() == 0) == (-divisor.value() <= 2 * number.value() <= divisor.value())
  }

  number.div_rounded(divisor, :half_down) else panic("a divisor isn't zero")
}

test "gcd agrees with the one for small numbers" (a: i32, b: i32) {
  expect gcd(Integer.from_int(a), Integer.from_int(b)).to_int() == Int(a).gcd(b)
}
