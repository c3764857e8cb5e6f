// Removes the cube's symmetries from a rotation, by the method of H. Grimmer, Acta Cryst. A30, 685
// (1974). Turning either crystal onto itself, or swapping the two, gives up to 24 × 24 × 2
// rotations that describe one boundary.
import big { Integer }
import ./quaternion { Quaternion }

// Returns the one rotation that stands for all the descriptions of a boundary. It has the smallest
// angle among them, has w > x ≥ y ≥ z ≥ 0, and is in lowest terms.
pub fn disorientation(rotation: Quaternion) -> Quaternion {
  require not rotation.is_zero()

  remove_quarter_turn(remove_third_turn(sorted_sizes(rotation))).in_lowest_terms()
}

// Every reordering of the parts, and every change of their signs, describes the same boundary.
fn sorted_sizes(rotation: Quaternion) -> Quaternion {
  (high_wx, low_wx) = larger_first(rotation.w.abs(), rotation.x.abs())
  (high_yz, low_yz) = larger_first(rotation.y.abs(), rotation.z.abs())
  (w, lesser_high) = larger_first(high_wx, high_yz)
  (greater_low, z) = larger_first(low_wx, low_yz)
  (x, y) = larger_first(lesser_high, greater_low)
  Quaternion { w, x, y, z }
}

fn larger_first(take a: Integer, take b: Integer) -> (Integer, Integer) {
  if a.compare(b) >= 0 { (a, b) } else { (b, a) }
}

// Takes off 120° about [1 1 1] if that makes the angle smaller. Either way, the quaternion doubles
// in length.
fn remove_third_turn(sorted: Quaternion) -> Quaternion {
  Quaternion { w, x, y, z } = sorted
  if w.compare(x.add(y).add(z)) >= 0 {
    return Quaternion { w: w.mul_int(2), x: x.mul_int(2), y: y.mul_int(2), z: z.mul_int(2) }
  }

  sorted_sizes(Quaternion {
    w: w.add(x).add(y).add(z),
    x: w.add(x).sub(y).sub(z),
    y: w.sub(x).add(y).sub(z),
    z: w.sub(x).sub(y).add(z),
  })
}

// Takes off 90° about [1 0 0] if that makes the angle smaller.
fn remove_quarter_turn(take sorted: Quaternion) -> Quaternion {
  Quaternion { w, x, y, z } = sorted
  turned = Quaternion { w: w.add(x), x: w.sub(x), y: y.add(z), z: y.sub(z) }

  // `turned` is √2 times as long.
  if turned.w.mul(turned.w).compare(w.mul(w).mul_int(2)) > 0 { turned } else { sorted }
}
