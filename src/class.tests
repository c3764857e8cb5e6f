import ./model

// From the standard table of cubic coincidence lattices (Grimmer, Bollmann and Warrington, 1974).
const published = [
  ("Σ1", "0.00", [1, 0, 0, 0]),
  ("Σ3", "60.00", [3, 1, 1, 1]),
  ("Σ5", "36.87", [3, 1, 0, 0]),
  ("Σ7", "38.21", [5, 1, 1, 1]),
  ("Σ9", "38.94", [4, 1, 1, 0]),
  ("Σ11", "50.48", [3, 1, 1, 0]),
  ("Σ13a", "22.62", [5, 1, 0, 0]),
  ("Σ13b", "27.80", [7, 1, 1, 1]),
  ("Σ15", "48.19", [5, 2, 1, 0]),
  ("Σ17a", "28.07", [4, 1, 0, 0]),
  ("Σ17b", "61.93", [5, 2, 2, 1]),
  ("Σ19a", "26.53", [6, 1, 1, 0]),
  ("Σ19b", "46.83", [4, 1, 1, 1]),
  ("Σ21a", "21.79", [9, 1, 1, 1]),
  ("Σ21b", "44.42", [6, 2, 1, 1]),
  ("Σ23", "40.46", [9, 3, 1, 1]),
  ("Σ25a", "16.26", [7, 1, 0, 0]),
  ("Σ25b", "51.68", [9, 3, 3, 1]),
  ("Σ27a", "31.59", [5, 1, 1, 0]),
  ("Σ27b", "35.43", [7, 2, 1, 0]),
  ("Σ29a", "43.60", [5, 2, 0, 0]),
  ("Σ29b", "46.40", [7, 2, 2, 1]),
  ("Σ33c", "58.99", [5, 2, 2, 0]),
  ("Σ39b", "50.13", [8, 3, 2, 1]),
  ("Σ49a", "43.57", [13, 3, 3, 3]),
  ("Σ49b", "43.57", [13, 5, 1, 1]),
  ("Σ49c", "49.23", [9, 3, 2, 2]),
]

test "names and angles are those of the published table" {
  (name, degrees, [w, x, y, z]) = each(published)
  class = Class.of_rotation(Quaternion(z, -x, w, y))
  expect (class.name(), class.disorientation.degrees().to_fixed(2)) == (name, degrees)
  expect class.disorientation == Quaternion(w, x, y, z)
}

test "a Σ with more classes than letters has no letter" {
  expect Class.of_rotation(Quaternion(35, 4, 2, 0)).name() == "Σ1245"
  expect Class.of_rotation(Quaternion(10_000_000_000, 1, 0, 0)).name() == "Σ100000000000000000001"
}

// Past the last Σ that the program tries to letter.
const max_listed_sigma = 1400

test "every class up to Σ1400 has its name, and no two have the same letter" {
  set_time_limit(120s)
  for (name, [w, x, y, z]) in model.named_classes(max_listed_sigma) {
    expect Class.of_rotation(Quaternion(w, x, y, z)).name() == name
  }
}
