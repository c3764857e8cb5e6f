// Removes the cube's symmetries from a rotation, by the method of H. Grimmer, Acta Cryst. A30, 685
// (1974). Turning either crystal onto itself, or swapping the two, gives up to 24 × 24 × 2
// rotations that describe one boundary.
part proofs/boundary, proofs/boundary_sigma, proofs/nearest, proofs/symmetry

import big { Integer }
import ./integers { absolute, scaling_keeps_order, shows_divides }
import ./quaternion {
  Quadruple, Quaternion, Scale, divided_by_gcd, divides_multiples_of_parts, lowest_terms_are_unique,
  reducing_keeps_sigma, scales_further, scaling_keeps_sigma, sigma_in_lowest_terms,
}

pub type Axis = x | y | z

// A change of description. Every rotation of a cube onto itself is a series of quarter turns.
pub type Move = turn_a(Axis) | turn_b(Axis) | swap_crystals

// The rotation by 90° about a cube axis.
spec fn quarter_turn(axis: Axis) -> Quadruple {
  match axis {
    :x => Quadruple { w: 1, x: 1, y: 0, z: 0 }
    :y => Quadruple { w: 1, x: 0, y: 1, z: 0 }
    :z => Quadruple { w: 1, x: 0, y: 0, z: 1 }
  }
}

spec fn after_move(rotation: Quadruple, move: Move) -> Quadruple {
  match move {
    :turn_a(axis) => quarter_turn(axis).after(rotation)
    :turn_b(axis) => rotation.after(quarter_turn(axis))
    :swap_crystals => rotation.conjugate()
  }
}

spec fn after_moves(rotation: Quadruple, moves: [Move]) -> Quadruple {
  last = moves.last() else return rotation
  after_move(after_moves(rotation, moves[..moves.size - 1]), last)
}

// The two scales let the quaternions at its ends have any lengths and signs.
pub spec data Route { moves: [Move], scale: Int, other_scale: Int }

spec fn Route.leads(self, one: Quadruple, other: Quadruple) -> Bool {
  @scale != 0
    and @other_scale != 0
    and after_moves(one, @moves).times(@scale) == other.times(@other_scale)
}

// Whether two rotations differ only by cube symmetries.
pub spec fn is_same_boundary(one: Quadruple, other: Quadruple) -> Bool {
  opaque
  any route: Route { route.leads(one, other) }
}

pub proof fn symmetries_keep_the_class(one: Quaternion, other: Quaternion) {
  require not one.is_zero(), not other.is_zero(), is_same_boundary(one.value(), other.value())
  require disorientation(one) returns _, disorientation(other) returns _
  claim disorientation(one) == disorientation(other)

  (class, other_class) = (disorientation(one), disorientation(other))
  prove every route: Route {
    if route.leads(one.value(), other.value()) { class.value() == other_class.value() }
  } by {
    moves_keep_class(class.value(), one.value(), route.moves)
    scaling_keeps_class(class.value(), after_moves(one.value(), route.moves), route.scale)

    // Both classes now scale up to one quaternion, which has only one form in lowest terms.
    scaling_keeps_class(other_class.value(), other.value(), route.other_scale)
    lowest_terms_are_unique(
      class.value(),
      other_class.value(),
      smallest(other.value().times(route.other_scale)),
    )
  }

  class.equals_by_value(other_class)
}

// To find how far a boundary is from a class, it's enough to try two of the class's descriptions.
pub proof fn two_descriptions_suffice(boundary: Quaternion, class: Quaternion, rival: Quaternion) {
  require not boundary.is_zero(), not class.is_zero(), not rival.is_zero()
  require is_same_boundary(class.value(), rival.value())
  require disorientation(boundary) returns _, disorientation(rival) returns _
  require disorientation(class) returns _, flip(disorientation(class)) returns _

  spec center = disorientation(boundary).value()
  spec standard = disorientation(class)

  claim not center.is_nearer_to(rival.value(), standard.value())
    or not center.is_nearer_to(rival.value(), flip(standard).value())

  symmetries_keep_the_class(class, rival)
  class_is_in_wedge(center, boundary.value())
  class_or_flip_is_nearest(center, standard.value(), rival.value())
}

// Returns the one rotation that stands for all the descriptions of a boundary. It has the smallest
// angle among them, has w > x ≥ y ≥ z ≥ 0, and is in lowest terms.
pub fn disorientation(rotation: Quaternion) -> Quaternion {
  require not rotation.is_zero()
  claim result.value().is_in_lowest_terms() and result.value().scales_to(smallest(rotation.value()))
  claim is_same_boundary(rotation.value(), result.value()) by {
    class_keeps_boundary(rotation.value(), result.value())
  }

  claim not rotation.value().turns_less_than(result.value()) by {
    class_turns_no_more(rotation.value(), result.value())
  }

  remove_quarter_turn(remove_third_turn(sorted_sizes(rotation))).in_lowest_terms()
}

// Every reordering of the parts, and every change of their signs, describes the same boundary.
fn sorted_sizes(rotation: Quaternion) -> Quaternion {
  claim result.value() == in_order(rotation.value())

  (high_wx, low_wx) = larger_first(rotation.w.abs(), rotation.x.abs())
  (high_yz, low_yz) = larger_first(rotation.y.abs(), rotation.z.abs())
  (w, lesser_high) = larger_first(high_wx, high_yz)
  (greater_low, z) = larger_first(low_wx, low_yz)
  (x, y) = larger_first(lesser_high, greater_low)
  Quaternion { w, x, y, z }
}

fn larger_first(take a: Integer, take b: Integer) -> (Integer, Integer) {
  claim result.0.value() == max(a.value(), b.value())
  claim result.1.value() == min(a.value(), b.value())

  if a.compare(b) >= 0 { (a, b) } else { (b, a) }
}

// Takes off 120° about [1 1 1] if that makes the angle smaller. Either way, the quaternion doubles
// in length.
fn remove_third_turn(sorted: Quaternion) -> Quaternion {
  claim result.value() == without_third_turn(sorted.value())

  Quaternion { w, x, y, z } = sorted
  if w.compare(x.add(y).add(z)) >= 0 {
    return Quaternion { w: w.mul_int(2), x: x.mul_int(2), y: y.mul_int(2), z: z.mul_int(2) }
  }

  sorted_sizes(Quaternion {
    w: w.add(x).add(y).add(z),
    x: w.add(x).sub(y).sub(z),
    y: w.sub(x).add(y).sub(z),
    z: w.sub(x).sub(y).add(z),
  })
}

// Takes off 90° about [1 0 0] if that makes the angle smaller.
fn remove_quarter_turn(take sorted: Quaternion) -> Quaternion {
  claim result.value() == without_quarter_turn(sorted.value())

  (w, other) = (sorted.w, flip(sorted))

  // `other` is √2 times as long.
  if other.w.mul(other.w).compare(w.mul(w).mul_int(2)) > 0 { other } else { sorted }
}

// The same boundary, described with 90° about [1 0 0] taken off. It's called a flip because a
// second one undoes it.
pub fn flip(rotation: Quaternion) -> Quaternion {
  claim result.value() == flipped(rotation.value())
  claim is_same_boundary(rotation.value(), result.value()) by {
    is_own_boundary(rotation.value())
    flipping_keeps_boundary(rotation.value(), rotation.value())
  }

  Quaternion { w, x, y, z } = rotation
  Quaternion { w: w.add(x), x: w.sub(x), y: y.add(z), z: y.sub(z) }
}
