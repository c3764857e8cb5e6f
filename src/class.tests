import ./model { Turn }

// From the standard table of cubic coincidence lattices (Grimmer, Bollmann and Warrington, 1974).
const published = [
  ("Σ1", "0.00", [1, 0, 0, 0]),
  ("Σ3", "60.00", [3, 1, 1, 1]),
  ("Σ5", "36.87", [3, 1, 0, 0]),
  ("Σ7", "38.21", [5, 1, 1, 1]),
  ("Σ9", "38.94", [4, 1, 1, 0]),
  ("Σ11", "50.48", [3, 1, 1, 0]),
  ("Σ13a", "22.62", [5, 1, 0, 0]),
  ("Σ13b", "27.80", [7, 1, 1, 1]),
  ("Σ15", "48.19", [5, 2, 1, 0]),
  ("Σ17a", "28.07", [4, 1, 0, 0]),
  ("Σ17b", "61.93", [5, 2, 2, 1]),
  ("Σ19a", "26.53", [6, 1, 1, 0]),
  ("Σ19b", "46.83", [4, 1, 1, 1]),
  ("Σ21a", "21.79", [9, 1, 1, 1]),
  ("Σ21b", "44.42", [6, 2, 1, 1]),
  ("Σ23", "40.46", [9, 3, 1, 1]),
  ("Σ25a", "16.26", [7, 1, 0, 0]),
  ("Σ25b", "51.68", [9, 3, 3, 1]),
  ("Σ27a", "31.59", [5, 1, 1, 0]),
  ("Σ27b", "35.43", [7, 2, 1, 0]),
  ("Σ29a", "43.60", [5, 2, 0, 0]),
  ("Σ29b", "46.40", [7, 2, 2, 1]),
  ("Σ33c", "58.99", [5, 2, 2, 0]),
  ("Σ39b", "50.13", [8, 3, 2, 1]),
  ("Σ49a", "43.57", [13, 3, 3, 3]),
  ("Σ49b", "43.57", [13, 5, 1, 1]),
  ("Σ49c", "49.23", [9, 3, 2, 2]),
]

test "names and angles are those of the published table" {
  (name, degrees, [w, x, y, z]) = each(published)
  class = Class.of_rotation(Quaternion(z, -x, w, y))
  expect (class.name(), class.disorientation.degrees().to_fixed(2)) == (name, degrees)
  expect class.disorientation == Quaternion(w, x, y, z)
}

test "a Σ with more classes than letters has no letter" {
  expect Class.of_rotation(Quaternion(35, 4, 2, 0)).name() == "Σ1245"
  expect Class.of_rotation(Quaternion(10_000_000_000, 1, 0, 0)).name() == "Σ100000000000000000001"
}

// Past the last Σ that the program tries to letter.
const max_listed_sigma = 1400

// Each boundary has one description that's in lowest terms and inside the fundamental zone. Returns
// them by Σ.
fn standard_descriptions() -> Map<Int, List<Turn>> {
  var by_sigma = Map<Int, List<Turn>>()
  for w in 1..=(4 * max_listed_sigma).isqrt() {
    for x in 0..=w / 2 {
      for y in 0..=x {
        for z in 0..=y {
          turn = [w, x, y, z]
          is_in_zone = w >= x + y + z and (w + x).pow(2) < 2 * w * w
          if is_in_zone and model.common_factor(turn) == 1 {
            by_sigma.get_or_insert(model.sigma(turn), []).push(turn)
          }
        }
      }
    }
  }

  by_sigma
}

test "every class up to Σ1400 has its name, and no two have the same letter" {
  set_time_limit(120s)
  by_sigma = standard_descriptions()
  for sigma in 1..=max_listed_sigma by 2 {
    turns = (by_sigma.get(sigma) else panic("each odd number is a Σ")).sorted_by(
      turn => (F64(model.norm(turn)) / F64(turn[0].pow(2)), turn[1], turn[2], turn[3])
    )
    for at, [w, x, y, z] in turns {
      letter = if 2 <= turns.size <= 26 { "{Char(u8('a') + u8(at))}" } else { "" }
      expect Class.of_rotation(Quaternion(w, x, y, z)).name() == "Σ{sigma}{letter}"
    }
  }
}
