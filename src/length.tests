fn length_of(text: Str) -> Length { Length.read(text) else panic("'{text}' isn't a length") }

// The first length's share of them all.
fn first_share(texts: [Str]) -> Int {
  length_of(texts[0]).share_of(total(texts.map(text => length_of(text))))
}

test "every way to write a length gives the same one" {
  expect length_of(each("250", "+250.", "0250.00", "2.5e2", ".25E+3", "25000e-2"))
    == Length { units: Integer.from_int(250), places: 0 }
}

test "a length is from 1e-12 to 1e12, exactly" {
  nines = "9".repeat(40)
  zeros = "0".repeat(40)
  for text in [
    "1e-12",
    "0.000000000001",
    "1e12",
    "1000000000000.0",
    "0.{nines}e12",
    "1{zeros}e-40",
  ] {
    expect Length.read(text) is not none
  }

  for text in [
    "0.{nines}e-12",
    "1.{zeros}1e12",
    "2e12",
    "1e13",
    "0",
    "0e5",
    "-1",
    "1e{nines}",
    "1e-{nines}",
  ] {
    expect Length.read(text) is none
  }
}

test "what isn't a decimal isn't a length" {
  expect Length.read(each("", ".", "e5", "1e", "1,5", "1_000", "0x10", "inf", "nan", "5µm")) is none
}

test "a half rounds up, and the last digit typed can decide it" {
  expect first_share(["0.49", "3.45", "0.06"]) == 123
  expect first_share(["1e-12", "1999e-12"]) == 1
  expect first_share(["5e8", "9995e8"]) == 1
  expect first_share(["5e8", "9995e8", "1e-12"]) == 0
  expect first_share(["1", "1999.{"0".repeat(6000)}1"]) == 0
}

type Power = Int where -12 <= it <= 6

test "shares agree with counting in units of 1e-12" (
  first: (u16, Power),
  rest: List<(u16, Power)>,
) {
  typed = [first] + rest
  units = typed.map(((digits, power)) => (i128(digits) + 1) * i128(10.pow(power + 12)))
  texts = typed.map(((digits, power)) => "{Int(digits) + 1}e{power}")
  expect i128(first_share(texts.map(text => text[..])))
    == (2000 * units[0] + units.sum()) / (2 * units.sum())
}
