// A slow and plain model of grains, which follows README.md's account of a map. It turns a cube's
// edges one at a time, where the program multiplies quaternions, and it calls none of the program's
// code.
import random
import ./model { Turn }

pub type Direction = [F64; 3]

// A cube's x, y and z edges.
pub type Edges = [Direction; 3]

pub fn map_three<T, R>(items: [T; 3], f: fn(T) -> R) -> [R; 3] {
  [f(items[0]), f(items[1]), f(items[2])]
}

fn dot(p: Direction, q: Direction) -> F64 { p[0] * q[0] + p[1] * q[1] + p[2] * q[2] }

// Turns a cube right-handedly about one of its own edges.
fn turned(edges: Edges, about: Int, degrees: F64) -> Edges {
  (cosine, sine) = (degrees.to_radians().cos(), degrees.to_radians().sin())
  (next, last) = ((about + 1) % 3, (about + 2) % 3)
  var moved = edges
  for at in 0..3 {
    moved[next][at] = cosine * edges[next][at] + sine * edges[last][at]
    moved[last][at] = cosine * edges[last][at] - sine * edges[next][at]
  }

  moved
}

const unturned: Edges = [[1.0, 0.0, 0.0], [0.0, 1.0, 0.0], [0.0, 0.0, 1.0]]

// A grain's edges in the sample's axes, from Bunge's angles in degrees.
pub fn edges_of(angles: [F64; 3]) -> Edges {
  turned(turned(turned(unturned, 2, angles[0]), 0, angles[1]), 2, angles[2])
}

// Bunge's angles for a grain's edges. The first two aim its z edge, and the last is what remains.
pub fn angles_of(edges: Edges) -> [F64; 3] {
  [x, y, z] = edges[2]
  (first, tilt) = (x.atan2(-y).to_degrees(), x.hypot(y).atan2(z).to_degrees())
  aimed = edges_of([first, tilt, 0.0])
  [first, tilt, dot(edges[0], aimed[1]).atan2(dot(edges[0], aimed[0])).to_degrees()]
}

// B's edges in A's axes.
pub fn seen_from(a: Edges, b: Edges) -> Edges {
  map_three(b, edge => map_three(a, axis => dot(edge, axis)))
}

// Where a quaternion of length 1 takes the edges.
pub fn edges_after(quaternion: [F64; 4]) -> Edges {
  [w, x, y, z] = quaternion
  [
    [1.0 - 2.0 * (y * y + z * z), 2.0 * (x * y + w * z), 2.0 * (x * z - w * y)],
    [2.0 * (x * y - w * z), 1.0 - 2.0 * (x * x + z * z), 2.0 * (y * z + w * x)],
    [2.0 * (x * z + w * y), 2.0 * (y * z - w * x), 1.0 - 2.0 * (x * x + y * y)],
  ]
}

// The angle of the turn between two cubes, from how far their edges' ends are apart. For
// quaternions, use `model.degrees_from`.
pub fn degrees_between_cubes(a: Edges, b: Edges) -> F64 {
  var squares = 0.0
  for edge in 0..3 {
    for at in 0..3 { squares += (a[edge][at] - b[edge][at]).powi(2) }
  }

  2.0 * min(squares / 8.0, 1.0).sqrt().asin().to_degrees()
}

pub fn random_angles(edit rng: random.Rng) -> [F64; 3] {
  var angles = [0.0; 3]
  for edit angle in angles { angle = 720.0 * rng.float() - 360.0 }
  angles
}

fn edges_of_turn(turn: Turn) -> Edges { edges_after(model.unit(turn)) }

// The 24 ways to set a cube on the axes.
pub const cube_settings: List<Edges> = model.cube_turns
  .filter(turn => (turn[0], turn[1], turn[2], turn[3]) > (0, 0, 0, 0))
  .map(turn => map_three(edges_of_turn(turn), edge => map_three(edge, part => part.round())))

// Turns a cube by a rotation that's given in its own axes. A setting just relabels its edges.
pub fn turned_by(edges: Edges, rotation: Edges) -> Edges {
  map_three(rotation, along => {
    map_three([0, 1, 2], at => dot(along, [edges[0][at], edges[1][at], edges[2][at]]))
  })
}

// Every way to label each grain's edges, seen from each grain. A boundary is B's edges in A's axes.
fn descriptions(boundary: Edges) -> List<Edges> {
  var views = List<Edges>()
  for of_a in cube_settings {
    for of_b in cube_settings {
      (one, other) = (turned_by(unturned, of_a), turned_by(boundary, of_b))
      views.extend([seen_from(one, other), seen_from(other, one)])
    }
  }

  views
}

fn least_degrees(views: [Edges], turn: Turn) -> F64 {
  exact = edges_of_turn(turn)
  var least = 180.0
  for view in views { least = min(least, degrees_between_cubes(view, exact)) }
  least
}

pub fn deviation(boundary: Edges, class: Turn) -> F64 {
  least_degrees(descriptions(boundary), class)
}

// `class` is a name and a deviation.
pub data Answer { angle: F64, class: (Text, F64)? }

pub fn classify(boundary: Edges, max_sigma: Int, allowance: fn(F64) -> F64) -> Answer {
  views = descriptions(boundary)
  within = model.named_classes(max_sigma)
    .map(((name, turn)) => (model.sigma(turn), least_degrees(views, turn), name))
    .filter(((sigma, degrees, _)) => degrees <= allowance(F64(sigma)))
  Answer {
    angle: least_degrees(views, [1, 0, 0, 0]),
    class: within.min_by(found => (found.0, found.1)).map(found => (found.2, found.1)),
  }
}

pub fn brandon(sigma: F64) -> F64 { 15.0 * sigma.pow(-0.5) }

pub fn palumbo(sigma: F64) -> F64 { 15.0 / sigma.cbrt().sqrt().powi(5) }
