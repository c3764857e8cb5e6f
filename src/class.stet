// The classification of a boundary, and its usual name, such as Σ13b.
import big { Integer }
import ./matrix { Matrix }
import ./quaternion { Quaternion, sigma_in_lowest_terms }
import ./symmetry { is_same_boundary }

// All the rotations that describe one boundary.
pub type Class { pub readonly disorientation: Quaternion }
  claim @disorientation.value().is_in_lowest_terms()

const letters = "abcdefghijklmnopqrstuvwxyz"

// At least 24 Σ rotations have each Σ, and at most 24 × 24 × 2 are in one class. So a larger Σ has
// more classes than there are letters.
const max_lettered_sigma = 48 * letters.size

pub fn Class.of_rotation(rotation: Quaternion) -> Class {
  require not rotation.is_zero()
  claim is_same_boundary(rotation.value(), result.disorientation.value())
  claim result.disorientation.value().sigma() == rotation.value().sigma() by {
    sigma_in_lowest_terms(result.disorientation.value())
    symmetry.boundary_has_one_sigma(rotation.value(), result.disorientation.value())
  }

  Class { disorientation: symmetry.disorientation(rotation) }
}

// Two rotations get the same class if they differ only by cube symmetries, and never otherwise.
pub proof fn each_boundary_has_its_own_class(one: Quaternion, other: Quaternion) {
  require not one.is_zero(), not other.is_zero()
  require Class.of_rotation(one) returns _, Class.of_rotation(other) returns _
  claim (Class.of_rotation(one) == Class.of_rotation(other))
    == is_same_boundary(one.value(), other.value())

  if is_same_boundary(one.value(), other.value()) { symmetry.symmetries_keep_the_class(one, other) }
  if Class.of_rotation(one) == Class.of_rotation(other) {
    class = Class.of_rotation(one).disorientation.value()
    symmetry.meeting_shows_same_boundary(one.value(), other.value(), class)
  }
}

// No description of a boundary has a smaller angle than its class does.
pub proof fn class_is_the_smallest_turn(one: Quaternion, other: Quaternion) {
  require not one.is_zero(), not other.is_zero(), is_same_boundary(one.value(), other.value())
  require Class.of_rotation(one) returns _, Class.of_rotation(other) returns _
  claim not other.value().turns_less_than(Class.of_rotation(one).disorientation.value())

  each_boundary_has_its_own_class(one, other)
}

// In cubic crystals, Σ is the denominator of the rotation's matrix.
pub fn Class.sigma(self) -> Integer {
  claim result.value() == @disorientation.value().sigma()

  Matrix.of_rotation(@disorientation).denominator
}

// The order of the published tables within one Σ: by angle, and then by axis.
pub fn Class.comes_before(self, other: Class) -> Bool {
  (p, q) = (@disorientation, other.disorientation)
  by_angle = q.w.pow(2).mul(p.norm()).compare(p.w.pow(2).mul(q.norm()))
  (by_angle, p.x.compare(q.x), p.y.compare(q.y), p.z.compare(q.z)) < (0, 0, 0, 0)
}

// A letter tells the classes of one Σ apart, if there are from 2 to 26 of them.
pub fn Class.name(self) -> Text {
  if @sigma().to_int() is some(sigma) and sigma <= max_lettered_sigma {
    classes = classes_with(sigma)
    if 2 <= classes.size <= letters.size {
      return "Σ{sigma}{Char(letters[classes.count(other => other.comes_before(self))])}"
    }
  }

  "Σ{@sigma()}"
}

// Each class has a quaternion whose norm is Σ itself, so this tries every sum of four squares.
pub fn classes_with(sigma: Int) -> List<Class> {
  var classes = List<Class>()
  for w in 1..=sigma.isqrt() {
    for x in 0..=w {
      for y in 0..=x {
        for z in 0..=y {
          if w * w + x * x + y * y + z * z == sigma and w.gcd(x).gcd(y).gcd(z) == 1 {
            classes.push_unique(Class.of_rotation(Quaternion(w, x, y, z)))
          }
        }
      }
    }
  }

  classes
}
