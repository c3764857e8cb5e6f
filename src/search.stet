// Finds the simplest exact rotation near a measured one.
//
// The rotations within a tolerance are a narrow cone around the measured quaternion, and the exact
// ones are the whole-number points inside it. The search walks out along the cone. It needs no
// table and no symmetries, since every description of every boundary is such a point.
part proofs/search

import ./class { Class }
import ./integers { gcds_regroup, small_gcd_is_euclid }
import ./measured { Measured, capped_deviation }
import ./quaternion { Quadruple, Quaternion, factor_is_one_in_lowest_terms, sigma_in_lowest_terms }

// In degrees. The least is a thousand times the step that deviations are rounded to, and no two
// rotations are further apart than the most.
pub type Tolerance = F64 where 0.000_001 <= it <= 180.0, "must be from 0.000001 to 180 degrees"

// A whole-number quaternion in lowest terms, and its distance in degrees from the measurement.
pub type Match {
  pub readonly parts: [Int; 4],
  pub readonly sigma: Int,
  pub readonly capped_deviation: F64,
}
  claim quadruple(@parts).is_in_lowest_terms() and @sigma == quadruple(@parts).sigma()

spec fn quadruple(parts: [Int; 4]) -> Quadruple {
  Quadruple { w: parts[0], x: parts[1], y: parts[2], z: parts[3] }
}

pub fn Match.rotation(self) -> Quaternion {
  claim result.value() == quadruple(@parts)

  Quaternion(@parts[0], @parts[1], @parts[2], @parts[3])
}

spec fn Match.is_within(self, measured: Measured, tolerance: Tolerance) -> Bool {
  measured.is_within(tolerance, @parts)
    and @capped_deviation == min(measured.rounded_deviation(@parts), tolerance)
}

// Whether the quaternion could be a match. Every exact rotation has one that's in lowest terms.
spec fn is_candidate(parts: [Int; 4], measured: Measured, tolerance: Tolerance) -> Bool {
  quadruple(parts).is_in_lowest_terms() and measured.is_within(tolerance, parts)
}

spec fn Match.is_as_good_as(self, rival: [Int; 4], measured: Measured) -> Bool {
  sigma = quadruple(rival).sigma()
  @sigma < sigma or (@sigma == sigma and @capped_deviation <= measured.rounded_deviation(rival))
}

// Whether the quaternion is from `length - 1` to `length` long, and at length 1 would have each
// part within the spread of the center's.
spec fn is_in_shell(parts: [Int; 4], center: [F64; 4], spread: F64, length: Int) -> Bool {
  length >= 1
    and (length - 1) * (length - 1) < quadruple(parts).norm() <= length * length
    and every at in 0..4 {
      is_near(parts[at], center[at], spread, radius_of(parts, length))
    }
}

// The clamp only tells the prover that the root of a square is exact.
spec fn radius_of(parts: [Int; 4], length: Int) -> F64 {
  (w, x, y, z) = (F64(parts[0]), F64(parts[1]), F64(parts[2]), F64(parts[3]))
  min(max((w * w + x * x + y * y + z * z).sqrt(), F64(length - 1)), F64(length))
}

spec fn is_near(n: Int, part: F64, spread: F64, radius: F64) -> Bool {
  (part - spread) * radius < F64(n) < (part + spread) * radius
}

// How many degrees wider than the tolerance the cone is. That's well over `max_error`, so that the
// floats can't leave out anything that counts as within it.
const cone_margin = 1e-9

// A quaternion turns by half of its rotation's angle.
fn spread_of(tolerance: Tolerance) -> F64 { (tolerance + cone_margin).to_radians() / 2.0 }

// Returns the rotation with the lowest Σ within the tolerance, and the nearest one if there are
// several. There always is one, since a cone that's long enough holds a whole-number point.
pub fn simplest_match(measured: Measured, tolerance: Tolerance) -> Match {
  claim result.is_within(measured, tolerance) and result.capped_deviation <= tolerance

  // Nothing in the cone beats the match, however far out it is. That a candidate or its negative is
  // in the cone is a fact about the arc tangent, which only search.tests checks.
  claim every rival: [Int; 4] {
    every length: Int {
      if is_candidate(rival, measured, tolerance)
          and is_in_shell(rival, measured.parts, spread_of(tolerance), length) {
        result.is_as_good_as(rival, measured)
      }
    }
  }

  var search = Search { measured, tolerance, best: none }, length = 0
  spread = spread_of(tolerance)
  loop {
    invariant every rival: [Int; 4] {
      every done: Int {
        if done <= length and is_in_shell(rival, measured.parts, spread, done) {
          search.has_weighed(rival)
        }
      }
    }

    length += 1
    search.scan_shell(length, spread)

    // Σ is at least a quarter of a squared length, so nothing longer can beat the best or tie it.
    if search.best is some(best) and 4 * best.sigma <= length * length {
      proof longer_has_higher_sigma(best.sigma, length)
      return best
    }
  }
}

// The length of a shell's longest quaternions. The square of a greater one would overflow.
type ShellRadius = Int where 1 <= it <= 3_037_000_499

type Search { measured: Measured, tolerance: Tolerance, best: Match? }
  claim if @best is some(best) { best.is_within(@measured, @tolerance) }

spec fn Search.has_weighed(self, rival: [Int; 4]) -> Bool {
  opaque
  if is_candidate(rival, @measured, @tolerance) {
    @best is some(best) and best.is_as_good_as(rival, @measured)
  }
}

// A better match is never given up.
spec fn Search.follows(self, earlier: Search) -> Bool {
  identical(@measured, earlier.measured)
    and identical(@tolerance, earlier.tolerance)
    and every rival: [Int; 4] {
      if earlier.has_weighed(rival) { @has_weighed(rival) }
    }
}

// Tries a box around the part of the cone whose lengths are from `length - 1` to `length`.
fn Search.scan_shell(edit self, length: ShellRadius, spread: F64) {
  claim @follows(old self)
  claim every rival: [Int; 4] {
    if is_in_shell(rival, @measured.parts, spread, length) { @has_weighed(rival) }
  }

  center = @measured.parts
  (ws, xs) = (span(center[0], spread, length), span(center[1], spread, length))
  (ys, zs) = (span(center[2], spread, length), span(center[3], spread, length))
  prove every rival: [Int; 4] {
    if is_in_shell(rival, center, spread, length) { is_in_box(rival, [ws, xs, ys, zs]) }
  } by {
    shell_is_bounded(rival, length)
  }

  @scan_box([ws, xs, ys, zs])
}

fn Search.scan_box(edit self, box: [Span; 4]) {
  claim @follows(old self)
  claim every rival: [Int; 4] {
    if is_in_box(rival, box) { @has_weighed(rival) }
  }

  [ws, xs, ys, zs] = box
  for w in ws.low..=ws.high {
    for x in xs.low..=xs.high {
      invariant @follows(old self), @has_weighed_before(box, w, x, ys.low, zs.low)

      for y in ys.low..=ys.high {
        invariant @follows(old self), @has_weighed_before(box, w, x, y, zs.low)

        for z in zs.low..=zs.high {
          invariant @follows(old self), @has_weighed_before(box, w, x, y, z)

          @consider([w, x, y, z])
        }
      }
    }
  }
}

data Span { low: Int, high: Int }

// The whole numbers that one part can be in a shell, if at length 1 it's within `spread` of `part`.
fn span(part: F64, spread: F64, length: ShellRadius) -> Span {
  claim every n: Int {
    every radius: F64 {
      if is_small(n)
          and F64(length - 1) <= radius <= F64(length)
          and is_near(n, part, spread, radius) {
        result.low <= n <= result.high
      }
    }
  } by {
    ends_bound_product(part - spread, F64(length - 1), radius, F64(length), n)
    ends_bound_product(part + spread, F64(length - 1), radius, F64(length), n)
  }

  (inner, outer) = (F64(length - 1), F64(length))
  low = min((part - spread) * inner, (part - spread) * outer)
  high = max((part + spread) * inner, (part + spread) * outer)
  Span {
    low: low.ceil().to_int() else panic("a measurement is finite"),
    high: high.floor().to_int() else panic("a measurement is finite"),
  }
}

// Keeps the quaternion if it's within the tolerance and beats the best so far. The cheapest tests
// come first.
fn Search.consider(edit self, parts: [Int; 4]) {
  claim @follows(old self) and @has_weighed(parts)

  sigma = sigma_of(parts)
  if @best is some(best) and best.sigma < sigma { return }
  if not (@measured.is_within(@tolerance, parts) and is_in_lowest_terms(parts)) { return }

  capped = capped_deviation(@measured.true_deviation(parts), @tolerance)
  candidate = Match { parts, sigma, capped_deviation: capped }
  if @best is some(best) and not candidate.beats(best) { return }
  @best = candidate
}

fn is_in_lowest_terms(parts: [Int; 4]) -> Bool {
  claim result == quadruple(parts).is_in_lowest_terms()

  factor = parts[0].gcd(parts[1]).gcd(parts[2]).gcd(parts[3])
  proof factor_tells_lowest_terms(parts, factor)
  factor == 1
}

// For a quaternion in lowest terms, Σ is the odd part of the norm, which 8 never divides.
fn sigma_of(parts: [Int; 4]) -> Int {
  claim if quadruple(parts).is_in_lowest_terms() { result == quadruple(parts).sigma() } by {
    sigma_in_lowest_terms(quadruple(parts))
  }

  [w, x, y, z] = parts
  norm = w * w + x * x + y * y + z * z
  if norm % 4 == 0 { norm / 4 } else if norm % 2 == 0 { norm / 2 } else { norm }
}

// A dead heat goes by class, so that it ends the same however the measurement was described.
fn Match.beats(self, other: Match) -> Bool {
  claim if @sigma != other.sigma { result == (@sigma < other.sigma) }
  claim if @sigma == other.sigma and @capped_deviation != other.capped_deviation {
    result == (@capped_deviation < other.capped_deviation)
  }

  if @sigma != other.sigma { return @sigma < other.sigma }
  if @capped_deviation != other.capped_deviation {
    return @capped_deviation < other.capped_deviation
  }

  Class.of_rotation(@rotation()).comes_before(Class.of_rotation(other.rotation()))
}
