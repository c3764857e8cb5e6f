// Solves for the steps along each edge by Cramer's rule, and tests that they're whole.
fn Cell.contains(self, site: Vector) -> Bool {
  [Cell { ..self, a: site }, Cell { ..self, b: site }, Cell { ..self, c: site }].all(
    cell => cell.volume().div_rem_floor(@volume())?.remainder.is_zero() == true
  )
}

fn Vector.is_shorter_than(self, other: Vector) -> Bool {
  @squared_length().compare(other.squared_length()) < 0
}

type Modulus = Int where 1 <= it <= 12

test "a restricted cell reaches just the sites that obey the rule" (
  u: i8,
  v: i8,
  w: i8,
  modulus: Modulus,
) {
  var cell = Cell.unit_cube()
  cell.restrict(Congruence { weights: Vector(u, v, w), modulus: Integer.from_int(modulus) })
  for x in -2..=2 {
    for y in -2..=2 {
      for z in 0..=2 {
        expect cell.contains(Vector(x, y, z)) == ((x * u + y * v + z * w) % modulus == 0)
      }
    }
  }
}

test "a shortened cell has the same sites, and no shorter edges" (edges: [(i16, i16, i16); 3]) {
  vectors = edges.map(((x, y, z)) => Vector(x, y, z))
  original = Cell { a: vectors[0], b: vectors[1], c: vectors[2] }
  if original.volume().is_zero() { return }

  var cell = copy original
  cell.shorten()
  expect cell.volume() == original.volume().abs()
  expect [cell.a, cell.b, cell.c].all(edge => original.contains(edge))
  expect not cell.b.is_shorter_than(cell.a) and not cell.c.is_shorter_than(cell.b)
  for i in -2..=2 {
    for j in -2..=2 {
      expect j == 0 or not cell.site(i, j, 0).is_shorter_than(cell.b)
      for k in 1..=2 { expect not cell.site(i, j, k).is_shorter_than(cell.c) }
    }
  }
}

test "an edge is shortened where neither of the others can do it alone" {
  var cell = Cell { a: Vector(9, -9, 0), b: Vector(0, 9, -9), c: Vector(-8, 1, 10) }
  cell.shorten()
  expect cell.a == Vector(1, 1, 1)
}
