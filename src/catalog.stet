// The classes that count in a grain map, and which of them a boundary matches.
//
// `near` searches afresh for each rotation. A map has thousands, and a cap on Σ, so its classes are
// listed once.
import big { Integer }
import ./class { Class, classes_with }
import ./measured { Measured, capped_deviation }
import ./quaternion { Quaternion }
import ./search { Tolerance }
import ./symmetry

pub type MaxSigma = Int where 1 <= it <= 99, "must be from 1 to 99"

// How far a boundary may be from a class that it matches.
pub type Criterion = brandon | palumbo | fixed(Tolerance)

// In degrees.
fn Criterion.allowance(self, sigma: Int) -> F64 {
  match self {
    :brandon => 15.0 / F64(sigma).sqrt()
    :palumbo => 15.0 / F64(sigma).pow(5.0 / 6.0)
    :fixed(tolerance) => tolerance
  }
}

// Of a class's 1,152 descriptions, one of these two is the nearest to any disorientation.
pub type Entry {
  pub readonly name: Text,
  pub readonly sigma: Int,
  allowance: F64,
  descriptions: [[Int; 4]; 2],
}

fn Entry.new(class: Class, sigma: Int, criterion: Criterion) -> Entry {
  claim result.sigma == sigma

  Entry {
    name: class.name(),
    sigma,
    allowance: criterion.allowance(sigma),
    descriptions: [
      small_parts(class.disorientation),
      small_parts(symmetry.flip(class.disorientation)),
    ],
  }
}

fn small_parts(rotation: Quaternion) -> [Int; 4] {
  [small(rotation.w), small(rotation.x), small(rotation.y), small(rotation.z)]
}

fn small(part: Integer) -> Int { part.to_int() else panic("a counted class has small parts") }

// The entries are in order of Σ, and then of letter.
pub type Catalog { pub readonly entries: List<Entry> }
  claim rises_in_sigma(@entries)

spec fn rises_in_sigma(entries: [Entry]) -> Bool {
  every later in 0..entries.size {
    every earlier in 0..later { entries[earlier].sigma <= entries[later].sigma }
  }
}

pub fn Catalog.new(criterion: Criterion, max_sigma: MaxSigma) -> Catalog {
  var entries = List<Entry>()
  for sigma in 1..=max_sigma by 2 {
    invariant rises_in_sigma(entries), every entry in entries { entry.sigma <= sigma }

    var classes = classes_with(sigma)
    classes.sort_with((one, other) => one.comes_before(other))
    for class in classes {
      invariant rises_in_sigma(entries), every entry in entries { entry.sigma <= sigma }

      entries.push(Entry(class, sigma, criterion))
    }
  }

  Catalog { entries }
}

// `angle` is the boundary's smallest turn, in degrees and unrounded. A general boundary has no fit.
pub data Verdict { angle: F64, fit: Fit? }

// `at` is the class's position in the catalog.
pub data Fit { at: Size, true_deviation: F64 }

spec fn Entry.admits(self, smallest: Measured) -> Bool {
  any parts in @descriptions { smallest.is_within(@allowance, parts) }
}

// A fit is within its class's allowance, and no class of lower Σ is within its own. There's no fit
// only if no class is.
spec fn Catalog.agrees_with(self, fit: Fit?, smallest: Measured) -> Bool {
  match fit {
    some(Fit { at, .. }) => at < @entries.size
      and @entries[at].admits(smallest)
      and every rival in @entries {
        if rival.sigma < @entries[at].sigma { not rival.admits(smallest) }
      }
    none => every entry in @entries { not entry.admits(smallest) }
  }
}

pub fn Catalog.classify(self, boundary: Measured) -> Verdict {
  claim @agrees_with(result.fit, boundary.disorientation())

  smallest = boundary.disorientation()
  Verdict { angle: smallest.true_deviation([1, 0, 0, 0]), fit: @best_fit(smallest) }
}

// The lowest Σ wins, and then the nearest. A dead heat goes to the earlier letter, as in `near`.
fn Catalog.best_fit(self, smallest: Measured) -> Fit? {
  claim @agrees_with(result, smallest)

  var best: Fit? = none
  for at, entry in @entries {
    if best is some(fit) and @entries[fit.at].sigma < entry.sigma { break }
    for parts in entry.descriptions {
      if not smallest.is_within(entry.allowance, parts) { continue }
      candidate = Fit { at, true_deviation: smallest.true_deviation(parts) }
      if best is some(fit) and not candidate.is_nearer_than(fit, entry.allowance) { continue }
      best = candidate
    }
  }

  best
}

// Only two classes can be in a dead heat. Of two descriptions of one class, the nearer always wins,
// so that the fit has the class's true deviation.
fn Fit.is_nearer_than(self, other: Fit, allowance: F64) -> Bool {
  if @at == other.at { return @true_deviation < other.true_deviation }
  capped_deviation(@true_deviation, allowance) < capped_deviation(other.true_deviation, allowance)
}
