// The options of `map`, and the classes that they count.
import cli
import ../catalog { Catalog, Criterion, MaxSigma }
import ../search { Tolerance }

pub type NamedCriterion = brandon | palumbo

pub data Matching {
  criterion: NamedCriterion?,  // allow each class 15°/√Σ, the default, or 15°/Σ^(5/6)
  tolerance: Tolerance?,       // allow every class the same, in place of a criterion
  max_sigma: MaxSigma = 29,    // count the classes up to this Σ
  radians: Bool,               // the Euler angles are in radians
}

pub Matching is cli.Cli {
  criterion as "--criterion"
  tolerance as "-t --tolerance DEGREES"
  max_sigma as "--max-sigma N"
}

pub fn Matching.catalog(self) -> Catalog {
  criterion: Criterion = match (@criterion, @tolerance) {
    (none | some(:brandon), none) => :brandon
    (some(:palumbo), none) => :palumbo
    (none, some(tolerance)) => :fixed(tolerance)
    (some(_), some(_)) => fail cli.invalid("csl", "give --criterion or --tolerance, but not both")
  }

  Catalog(criterion, @max_sigma)
}
