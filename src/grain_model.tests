// A slow and plain model of grains, from the ticket's words. It turns a cube's edges one at a time,
// where the program multiplies quaternions, and it calls none of the program's code.
import arrays
import random

pub type Direction = [F64; 3]

// A cube's x, y and z edges.
pub type Edges = [Direction; 3]

fn dot(p: Direction, q: Direction) -> F64 { p[0] * q[0] + p[1] * q[1] + p[2] * q[2] }

// Turns a cube right-handedly about one of its own edges.
fn turned(edges: Edges, about: Int, degrees: F64) -> Edges {
  (cosine, sine) = (degrees.to_radians().cos(), degrees.to_radians().sin())
  (next, last) = ((about + 1) % 3, (about + 2) % 3)
  var moved = edges
  for at in 0..3 {
    moved[next][at] = cosine * edges[next][at] + sine * edges[last][at]
    moved[last][at] = cosine * edges[last][at] - sine * edges[next][at]
  }

  moved
}

// A grain's edges in the sample's axes, from Bunge's angles in degrees.
pub fn edges_of(angles: [F64; 3]) -> Edges {
  start = [[1.0, 0.0, 0.0], [0.0, 1.0, 0.0], [0.0, 0.0, 1.0]]
  turned(turned(turned(start, 2, angles[0]), 0, angles[1]), 2, angles[2])
}

// B's edges in A's axes.
pub fn seen_from(a: Edges, b: Edges) -> Edges {
  arrays.map(b, edge => arrays.map(a, axis => dot(edge, axis)))
}

// Where a quaternion of length 1 takes the edges.
pub fn edges_after(quaternion: [F64; 4]) -> Edges {
  [w, x, y, z] = quaternion
  [
    [1.0 - 2.0 * (y * y + z * z), 2.0 * (x * y + w * z), 2.0 * (x * z - w * y)],
    [2.0 * (x * y - w * z), 1.0 - 2.0 * (x * x + z * z), 2.0 * (y * z + w * x)],
    [2.0 * (x * z + w * y), 2.0 * (y * z - w * x), 1.0 - 2.0 * (x * x + y * y)],
  ]
}

// The angle of the turn between two cubes, from how far their edges' ends are apart.
pub fn degrees_between(a: Edges, b: Edges) -> F64 {
  var squares = 0.0
  for edge in 0..3 {
    for at in 0..3 { squares += (a[edge][at] - b[edge][at]).powi(2) }
  }

  2.0 * min(squares / 8.0, 1.0).sqrt().asin().to_degrees()
}

pub fn random_angles(edit rng: random.Rng) -> [F64; 3] {
  var angles = [0.0; 3]
  for edit angle in angles { angle = 720.0 * rng.float() - 360.0 }
  angles
}
