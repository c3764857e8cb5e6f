// Solves for the steps along each edge by Cramer's rule, and tests that they're whole.
fn Cell.contains(self, site: Vector) -> Bool {
  [Cell { ..self, a: site }, Cell { ..self, b: site }, Cell { ..self, c: site }].all(
    cell => cell.volume().div_rem_floor(@volume())?.remainder.is_zero() == true
  )
}

type Modulus = Int where 1 <= it <= 12

test "a restricted cell reaches just the sites that obey the rule" (
  u: i8,
  v: i8,
  w: i8,
  modulus: Modulus,
) {
  var cell = Cell.unit_cube()
  cell.restrict(Congruence { weights: Vector(u, v, w), modulus: Integer.from_int(modulus) })
  for x in -2..=2 {
    for y in -2..=2 {
      for z in 0..=2 {
        expect cell.contains(Vector(x, y, z)) == ((x * u + y * v + z * w) % modulus == 0)
      }
    }
  }
}
