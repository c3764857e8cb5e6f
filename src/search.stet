// Finds the simplest exact rotation near a measured one.
//
// The rotations within a tolerance are a narrow cone around the measured quaternion, and the exact
// ones are the whole-number points inside it. The search walks out along the cone. It needs no
// table and no symmetries, since every description of every boundary is such a point.
part proofs/search

import ./class { Class }
import ./integers { gcds_regroup, small_gcd_is_euclid }
import ./measured { Measured, deviation_places }
import ./quaternion { Quadruple, Quaternion, factor_is_one_in_lowest_terms, sigma_in_lowest_terms }

// In degrees. The least is a thousand times the step that deviations are rounded to, and no two
// rotations are further apart than the most.
pub type Tolerance = F64 where 0.000_001 <= it <= 180.0, "must be from 0.000001 to 180 degrees"

// A whole-number quaternion in lowest terms, and its distance in degrees from the measurement.
pub type Match {
  pub readonly parts: [Int; 4],
  pub readonly sigma: Int,
  pub readonly deviation: F64,
}
  claim quadruple(@parts).is_in_lowest_terms() and @sigma == quadruple(@parts).sigma()

spec fn quadruple(parts: [Int; 4]) -> Quadruple {
  Quadruple { w: parts[0], x: parts[1], y: parts[2], z: parts[3] }
}

pub fn Match.rotation(self) -> Quaternion {
  claim result.value() == quadruple(@parts)

  Quaternion(@parts[0], @parts[1], @parts[2], @parts[3])
}

spec fn Match.is_within(self, measured: Measured, tolerance: Tolerance) -> Bool {
  @deviation == measured.deviation(@parts) and @deviation <= tolerance
}

// Returns the rotation with the lowest Σ within the tolerance, and the nearest one if there are
// several. There always is one, since a cone that's long enough holds a whole-number point.
pub fn simplest_match(measured: Measured, tolerance: Tolerance) -> Match {
  claim result.is_within(measured, tolerance)

  var search = Search { measured, tolerance, best: none }, length = 0

  // A quaternion turns by half of its rotation's angle. The margin covers a deviation's rounding.
  spread = (tolerance + 0.1.powi(deviation_places)).to_radians() / 2.0
  loop {
    length += 1
    search.scan_shell(length, spread)

    // Σ is at least a quarter of a squared length, so nothing longer can beat the best or tie it.
    if search.best is some(best) and 4 * best.sigma <= length * length { return best }
  }
}

type Search { measured: Measured, tolerance: Tolerance, best: Match? }
  claim if @best is some(best) { best.is_within(@measured, @tolerance) }

// Tries a box around the part of the cone whose lengths are from `length - 1` to `length`.
fn Search.scan_shell(edit self, length: Int, spread: F64) {
  center = @measured.parts
  (ws, xs) = (span(center[0], spread, length), span(center[1], spread, length))
  (ys, zs) = (span(center[2], spread, length), span(center[3], spread, length))
  for w in ws.low..=ws.high {
    for x in xs.low..=xs.high {
      for y in ys.low..=ys.high {
        for z in zs.low..=zs.high { @consider([w, x, y, z]) }
      }
    }
  }
}

data Span { low: Int, high: Int }

// The whole numbers that one part can be in a shell, if at length 1 it's within `spread` of `part`.
fn span(part: F64, spread: F64, length: Int) -> Span {
  (inner, outer) = (F64(length - 1), F64(length))
  low = min((part - spread) * inner, (part - spread) * outer)
  high = max((part + spread) * inner, (part + spread) * outer)
  Span {
    low: low.ceil().to_int() else panic("a measurement is finite"),
    high: high.floor().to_int() else panic("a measurement is finite"),
  }
}

// Keeps the quaternion if it's within the tolerance and beats the best so far. The cheapest tests
// come first.
fn Search.consider(edit self, parts: [Int; 4]) {
  // A denser match is never given up, and never passed over.
  claim if old @best is some(earlier) { @best is some(best) and best.sigma <= earlier.sigma }
  claim if @measured.deviation(parts) <= @tolerance and quadruple(parts).is_in_lowest_terms() {
    @best is some(best) and best.sigma <= quadruple(parts).sigma()
  }

  sigma = sigma_of(parts)
  if @best is some(best) and best.sigma < sigma { return }
  deviation = @measured.deviation(parts)
  if not (deviation <= @tolerance and is_in_lowest_terms(parts)) { return }

  candidate = Match { parts, sigma, deviation }
  if @best is some(best) and not candidate.beats(best) { return }
  @best = candidate
}

fn is_in_lowest_terms(parts: [Int; 4]) -> Bool {
  claim result == quadruple(parts).is_in_lowest_terms()

  factor = parts[0].gcd(parts[1]).gcd(parts[2]).gcd(parts[3])
  proof factor_tells_lowest_terms(parts, factor)
  factor == 1
}

// For a quaternion in lowest terms, Σ is the odd part of the norm, which 8 never divides.
fn sigma_of(parts: [Int; 4]) -> Int {
  claim if quadruple(parts).is_in_lowest_terms() { result == quadruple(parts).sigma() } by {
    sigma_in_lowest_terms(quadruple(parts))
  }

  [w, x, y, z] = parts
  norm = w * w + x * x + y * y + z * z
  if norm % 4 == 0 { norm / 4 } else if norm % 2 == 0 { norm / 2 } else { norm }
}

// A dead heat goes by class, so that it ends the same however the measurement was described.
fn Match.beats(self, other: Match) -> Bool {
  if @sigma != other.sigma { return @sigma < other.sigma }
  if @deviation != other.deviation { return @deviation < other.deviation }
  Class.of_rotation(@rotation()).comes_before(Class.of_rotation(other.rotation()))
}
