// A slow and plain model of two crystals, in small numbers. It calls none of the program's code.
import ./crystal { Lattice }

pub type Point = [Int; 3]
pub type Turn = [Int; 4]

pub fn multiply(p: Turn, q: Turn) -> Turn {
  [
    p[0] * q[0] - p[1] * q[1] - p[2] * q[2] - p[3] * q[3],
    p[0] * q[1] + p[1] * q[0] + p[2] * q[3] - p[3] * q[2],
    p[0] * q[2] - p[1] * q[3] + p[2] * q[0] + p[3] * q[1],
    p[0] * q[3] + p[1] * q[2] - p[2] * q[1] + p[3] * q[0],
  ]
}

pub fn norm(numbers: [Int]) -> Int { numbers.sum(n => n * n) }

pub fn dot(p: Point, q: Point) -> Int { p[0] * q[0] + p[1] * q[1] + p[2] * q[2] }

pub fn cross(p: Point, q: Point) -> Point {
  [p[1] * q[2] - p[2] * q[1], p[2] * q[0] - p[0] * q[2], p[0] * q[1] - p[1] * q[0]]
}

pub fn length(numbers: [Int]) -> F64 { numbers.sum(n => F64(n) * F64(n)).sqrt() }

pub fn common_factor(numbers: [Int]) -> Int {
  var factor = 0
  for n in numbers { factor = factor.gcd(n) }
  factor
}

pub fn in_lowest_terms(point: Point) -> Point {
  factor = common_factor(point)
  [point[0] / factor, point[1] / factor, point[2] / factor]
}

// The turn's quaternion at length 1.
pub fn unit(turn: Turn) -> [F64; 4] {
  scale = length(turn)
  [F64(turn[0]) / scale, F64(turn[1]) / scale, F64(turn[2]) / scale, F64(turn[3]) / scale]
}

// The angle between two rotations, to well within 10⁻¹²° however small it is. The first has length
// 1, so if it's a Turn, pass its `unit`. The shorter chord between the two spans half of the angle.
pub fn degrees_from(measured: [F64; 4], turn: Turn) -> F64 {
  var squares_to_turn = 0.0, squares_to_negative = 0.0
  for at, part in unit(turn) {
    squares_to_turn += (part - measured[at]).powi(2)
    squares_to_negative += (part + measured[at]).powi(2)
  }

  chord = min(squares_to_turn, squares_to_negative).sqrt()
  4.0 * (chord / 2.0).asin().to_degrees()
}

// Grimmer's theorem: Σ is the odd part of the norm of the quaternion in lowest terms.
pub fn sigma(turn: Turn) -> Int {
  var odd_part = norm(turn) / common_factor(turn).pow(2)
  while odd_part % 2 == 0 { odd_part /= 2 }
  odd_part
}

pub fn is_site(lattice: Lattice, point: Point) -> Bool {
  odd_count = point.count(n => n % 2 != 0)
  match lattice {
    :sc => true
    :bcc => odd_count is 0 | 3
    :fcc => odd_count is 0 | 2
  }
}

// The textbook's figures for each lattice, with a cube edge of 1.
pub table sites_per_cube(lattice: Lattice) -> Int {
  :sc  => 1
  :bcc => 2
  :fcc => 4
}

pub fn area_per_site(lattice: Lattice, indices: Point) -> F64 {
  odd_count = indices.count(n => n % 2 != 0)
  length(indices) / match lattice {
    :sc => 1.0
    :bcc => if odd_count == 2 { 2.0 } else { 1.0 }
    :fcc => if odd_count == 3 { 4.0 } else { 2.0 }
  }
}

// Turns a point back by the rotation, and multiplies it by the rotation's norm.
pub fn turned_back(rotation: Turn, point: Point) -> Point {
  [w, x, y, z] = rotation
  turned = multiply(multiply([w, -x, -y, -z], [0, point[0], point[1], point[2]]), [w, x, y, z])
  [turned[1], turned[2], turned[3]]
}

pub fn is_shared(lattice: Lattice, rotation: Turn, point: Point) -> Bool {
  scale = norm(rotation)
  [x, y, z] = turned_back(rotation, point)
  is_site(lattice, point)
    and [x, y, z].all(n => n % scale == 0)
    and is_site(lattice, [x / scale, y / scale, z / scale])
}

// Every point whose coordinates are from `low` to `high`.
pub fn cube_of_points(low: Int, high: Int) -> List<Point> {
  var points = List<Point>()
  for x in low..=high {
    for y in low..=high {
      for z in low..=high { points.push([x, y, z]) }
    }
  }

  points
}

// The 24 rotations of a cube are those that share every site. Each is here twice, as q and -q.
pub const cube_turns: List<Turn> = [-1, 0, 1]
  .flat_map(w => cube_of_points(-1, 1).map(axis => [w, axis[0], axis[1], axis[2]]))
  .filter(turn => norm(turn) > 0 and sigma(turn) == 1)

// Tries every symmetry on each crystal, in both orders, and keeps the smallest turn.
pub fn disorientation(turn: Turn) -> Turn {
  var descriptions = List<Turn>()
  for start in [turn, [-turn[0], turn[1], turn[2], turn[3]]] {
    for left in cube_turns {
      for right in cube_turns { descriptions.push(multiply(multiply(left, start), right)) }
    }
  }

  standard = descriptions.filter(q => q[0] >= 0 and q[1] >= q[2] >= q[3] >= 0)
  [w, x, y, z] =
    standard.max_by(q => q[0] * q[0] * (16 * norm(turn) / norm(q))) else panic("no standard form")
  factor = common_factor([w, x, y, z])
  [w / factor, x / factor, y / factor, z / factor]
}

// Each boundary has one description that's in lowest terms and inside the fundamental zone. Returns
// them by Σ.
fn standard_descriptions(max_sigma: Int) -> Map<Int, List<Turn>> {
  var by_sigma = Map<Int, List<Turn>>()
  for w in 1..=(4 * max_sigma).isqrt() {
    for x in 0..=w / 2 {
      for y in 0..=x {
        for z in 0..=y {
          turn = [w, x, y, z]
          is_in_zone = w >= x + y + z and (w + x).pow(2) < 2 * w * w
          if is_in_zone and common_factor(turn) == 1 {
            by_sigma.get_or_insert(sigma(turn), []).push(turn)
          }
        }
      }
    }
  }

  by_sigma
}

// Each class's name and standard description, by Σ and then by letter.
pub fn named_classes(max_sigma: Int) -> List<(Text, Turn)> {
  by_sigma = standard_descriptions(max_sigma)
  var classes = List<(Text, Turn)>()
  for odd in 1..=max_sigma by 2 {
    turns = (by_sigma.get(odd) else panic("each odd number is a Σ")).sorted_by(
      turn => (F64(norm(turn)) / F64(turn[0].pow(2)), turn[1], turn[2], turn[3])
    )
    for at, turn in turns {
      letter = if 2 <= turns.size <= 26 { "{Char(u8('a') + u8(at))}" } else { "" }
      classes.push(("Σ{odd}{letter}", turn))
    }
  }

  classes
}

// A patch of size × size neighboring points in the plane (h k l), which is in lowest terms.
pub fn patch_of_plane(indices: Point, size: Int) -> List<Point> {
  [h, k, l] = indices
  var p = [1, 0, 0], q = [0, 1, 0]
  factor = h.gcd(k)
  if factor != 0 {
    // p runs along the plane's row at z = 0, and q leads to the next row.
    p = [k / factor, -h / factor, 0]
    if k == 0 {
      q = [-l * factor / h, 0, factor]
    } else {
      var x = 0
      while (h * x + l * factor) % k != 0 { x += 1 }
      q = [x, -(h * x + l * factor) / k, factor]
    }
  }

  var points = List<Point>()
  for i in 0..size {
    for j in 0..size {
      points.push([i * p[0] + j * q[0], i * p[1] + j * q[1], i * p[2] + j * q[2]])
    }
  }

  points
}

// The area for each site in every plane of the cell's lattice that has at most `max_area`, least
// first. The edges needn't be short. A plane that cuts an edge into n parts has an area of at least
// n × volume / length, which says how many parts to try.
pub fn plane_areas(a: Point, b: Point, c: Point, max_area: F64) -> List<Point> {
  (bc, ca, ab) = (cross(b, c), cross(c, a), cross(a, b))
  most = [a, b, c].map(
    edge => (max_area * length(edge) / F64(dot(a, bc).abs())).ceil().to_int() else panic("too far")
  )
  var areas = List<Point>()
  for i in -most[0]..=most[0] {
    for j in -most[1]..=most[1] {
      for k in -most[2]..=most[2] {
        var area = [0; 3]
        for at in 0..3 { area[at] = i * bc[at] + j * ca[at] + k * ab[at] }
        is_forward = (area[0], area[1], area[2]) > (0, 0, 0)
        if is_forward and length(area) <= max_area and common_factor([i, j, k]) == 1 {
          areas.push(area)
        }
      }
    }
  }

  areas.sorted_by(area => norm(area))
}
