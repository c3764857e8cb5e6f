// A slow and plain model of two crystals, in small numbers. It calls none of the program's code.
import ./crystal { Lattice }
import ./samples { SmallRotation }

pub type Point = [Int; 3]
pub type Turn = [Int; 4]

pub fn multiply(p: Turn, q: Turn) -> Turn {
  [
    p[0] * q[0] - p[1] * q[1] - p[2] * q[2] - p[3] * q[3],
    p[0] * q[1] + p[1] * q[0] + p[2] * q[3] - p[3] * q[2],
    p[0] * q[2] - p[1] * q[3] + p[2] * q[0] + p[3] * q[1],
    p[0] * q[3] + p[1] * q[2] - p[2] * q[1] + p[3] * q[0],
  ]
}

pub fn norm(numbers: [Int]) -> Int { numbers.sum(n => n * n) }

pub fn common_factor(numbers: [Int]) -> Int {
  var factor = 0
  for n in numbers { factor = factor.gcd(n) }
  factor
}

// Grimmer's theorem: Σ is the odd part of the norm of the quaternion in lowest terms.
pub fn sigma(turn: Turn) -> Int {
  var odd_part = norm(turn) / common_factor(turn).pow(2)
  while odd_part % 2 == 0 { odd_part /= 2 }
  odd_part
}

pub fn is_site(lattice: Lattice, point: Point) -> Bool {
  odd_count = point.count(n => n % 2 != 0)
  match lattice {
    :sc => true
    :bcc => odd_count is 0 | 3
    :fcc => odd_count is 0 | 2
  }
}

// Turns a point back by the rotation, and multiplies it by the rotation's norm.
pub fn turned_back(rotation: SmallRotation, point: Point) -> Point {
  SmallRotation { w, x, y, z } = rotation
  turned = multiply(multiply([w, -x, -y, -z], [0, point[0], point[1], point[2]]), [w, x, y, z])
  [turned[1], turned[2], turned[3]]
}

pub fn is_shared(lattice: Lattice, rotation: SmallRotation, point: Point) -> Bool {
  scale = norm([rotation.w, rotation.x, rotation.y, rotation.z])
  [x, y, z] = turned_back(rotation, point)
  is_site(lattice, point)
    and [x, y, z].all(n => n % scale == 0)
    and is_site(lattice, [x / scale, y / scale, z / scale])
}

// Every point whose coordinates are from `low` to `high`.
pub fn cube_of_points(low: Int, high: Int) -> List<Point> {
  var points = List<Point>()
  for x in low..=high {
    for y in low..=high {
      for z in low..=high { points.push([x, y, z]) }
    }
  }

  points
}
