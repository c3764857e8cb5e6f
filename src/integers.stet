// Division of whole numbers of any size. Lattice arithmetic reaches high powers of its input, so 64
// bits would only do for small quaternions.
import big { Integer }

pub fn gcd(a: Integer, b: Integer) -> Integer {
  claim result.value() >= 0

  a.magnitude.gcd(b.magnitude).to_integer()
}

// Divides a number by one of its factors. It panics rather than round.
pub fn divide_exactly(number: Integer, factor: Integer) -> Integer {
  claim factor.value() != 0 and result.value() * factor.value() == number.value()

  division = number.div_rem_floor(factor) else panic("a factor isn't zero")
  if not division.remainder.is_zero() { panic("a factor leaves no remainder") }
  division.quotient
}
