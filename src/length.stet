// The lengths of boundaries, kept exactly as they were typed, however many digits they have.
import big { Integer }
import decimal

// The length is `units` / 10^`places`.
pub type Length { units: Integer, places: Size }

pub fn Length.one() -> Length { Length { units: Integer.from_int(1), places: 0 } }

// Returns none unless the text is a decimal from 1e-12 to 1e12.
pub fn Length.read(text: Str) -> Length? {
  written = try decimal.split(text)
  (digits, exponent) = written.significant()
  first_digit_power = exponent + digits.size - 1
  is_in_range = -12 <= first_digit_power < 12 or (digits, exponent) == ("1", 12)
  if written.is_negative or digits.is_empty() or not is_in_range { return none }

  units = Integer.parse_decimal(digits, digits.size) else panic("these are digits")
  Length { units: shifted(units, max(exponent, 0)), places: max(-exponent, 0) }
}

// Adding those with the fewest places first keeps one very long number from slowing every addition.
pub fn total(take lengths: List<Length>) -> Length {
  lengths.sort_by_int(length => length.places)
  var sum = Length { units: Integer.from_int(0), places: 0 }
  for length in lengths {
    sum = Length { units: sum.units_at(length.places).add(length.units), places: length.places }
  }

  sum
}

// In tenths of a percent, rounded half up.
pub fn Length.share_of(self, whole: Length) -> Int {
  places = max(@places, whole.places)
  share(@units_at(places), whole.units_at(places))
}

// In tenths of a percent, rounded half up.
pub fn share(part: Integer, whole: Integer) -> Int {
  claim if whole.value() > 0 and part.value() >= 0 {
    (2 * result - 1) * whole.value() <= 2000 * part.value() < (2 * result + 1) * whole.value()
  }

  tenths = part.mul_int(1000).div_rounded(whole, :half_up) else panic("a whole isn't zero")
  tenths.to_int() else panic("a part is at most the whole")
}

fn Length.units_at(self, places: Size) -> Integer { shifted(@units, places - @places) }

fn shifted(units: Integer, places: Size) -> Integer { units.mul(Integer.from_int(10).pow(places)) }
