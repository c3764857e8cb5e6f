type Position = Int where 0 <= it <= 7

fn Row.summary(self, all: Row) -> (Text, Int, Int) { (@name, @count, @length.share_of(all.length)) }

test "agrees with adding each boundary to its rows, in either order" (
  first: (Position?, u8),
  rest: List<(Position?, u8)>,
) {
  names = ["Σ1", "Σ3", "Σ5", "Σ7", "Σ9", "Σ11", "Σ13a", "Σ13b", "general", "special"]
  var counts = [0; 10], lengths = [0; 10], whole = 0, boundaries = List<Classified>()
  for (class, size) in [first] + rest {
    typed = Int(size) + 1
    boundaries.push(Classified {
      class,
      length: Length.read("{typed}") else panic("it's in range"),
    })

    whole += typed
    for row in 0..10 {
      if row == (class else 8) or (row == 9 and (class else 0) > 0) {
        counts[row] += 1
        lengths[row] += typed
      }
    }
  }

  expected = List
    .filled_by(10, row => row)
    .filter(row => counts[row] > 0 or row >= 8)
    .map(row => ("{names[row]}", counts[row], (2000 * lengths[row] + whole) / (2 * whole)))
  for order in [boundaries, boundaries.reversed()] {
    Census { classes, general, special, all } = Census(Catalog(:brandon, 13), order)
    expect (classes + [general, special]).map(row => row.summary(all)) == expected
    expect all.count == boundaries.size
  }
}
