// The csl command. The name is short for coincidence site lattice.
import big { Integer }
import cli
import io
import ./catalog { Catalog, Criterion, MaxSigma }
import ./crystal { Lattice }
import ./euler { EulerReader }
import ./grain_map
import ./measured { Invalid, Measured, Unit }
import ./planes { PlaneCount }
import ./quaternion { Quaternion }
import ./report
import ./search { Tolerance }

const default_plane_count = 6

// Finds the sites that two rotated cubic crystals share.
data Options {
  lattice: Lattice = :sc,  // simple, body-centered or face-centered cubic; silicon is fcc
  // for exact and near, list the N densest planes and any ties (1 to 100, 6 by default)
  planes: PlaneCount?,
  command: Command,
}

type Command =
  | exact(w: Part, x: Part, y: Part, z: Part)  // describe a whole-number quaternion
  | near(Measurement)  // find the simplest exact match for a measured rotation
  | map(file: cli.FileOrDash, Matching)  // classify every boundary of a measured grain map

// An Integer's own reader would say that one with over 5,000 digits isn't a whole number.
data Part { number: Integer }

Part is Shown, FromText {
  misfit = "must be a whole number"
  fn text(self) -> Text { "{@number}" }
  fn read(text: Str) -> Part? { Part { number: try Integer.parse_decimal(text, text.size) } }
}

// Reading a larger angle as a float could move it by more than a match is allowed for error.
type Angle = F64 where -3600.0 <= it <= 3600.0, "must be from -3600 to 3600 degrees"

data Measurement {
  angle: Angle?,                           // the angle of the rotation
  axis: (F64, F64, F64)?,                  // its axis, in the first crystal
  quaternion: (F64, F64, F64, F64)?,       // the rotation, in place of an angle and an axis
  euler: (F64, F64, F64, F64, F64, F64)?,  // or Bunge's angles for grain A, and then for B
  radians: Bool,                           // the Euler angles are in radians
  tolerance: Tolerance,                    // how far the match may be from the rotation
}

type NamedCriterion = brandon | palumbo

data Matching {
  criterion: NamedCriterion?,  // allow each class 15°/√Σ, the default, or 15°/Σ^(5/6)
  tolerance: Tolerance?,       // allow every class the same, in place of a criterion
  max_sigma: MaxSigma = 29,    // count the classes up to this Σ
  radians: Bool,               // the Euler angles are in radians
}

Options is cli.Cli {
  lattice as "-l --lattice"
  planes as "--planes N"
  command as "COMMAND"
}

Measurement is cli.Cli {
  angle as "--angle DEGREES"
  axis as "--axis U V W"
  quaternion as "--quaternion W X Y Z"
  euler as "--euler A1 A A2 B1 B B2"
  tolerance as "-t --tolerance DEGREES"
}

Matching is cli.Cli {
  criterion as "--criterion"
  tolerance as "-t --tolerance DEGREES"
  max_sigma as "--max-sigma N"
}

// The options of a Measurement that take several numbers.
table NumberList | option: LogLine | count: Size | values: LogLine {
  axis           | "--axis"        | 3           | "U V W"
  quaternion     | "--quaternion"  | 4           | "W X Y Z"
  euler          | "--euler"       | 6           | "A1 A A2 B1 B B2"
}

// The parser fills an option that's short of numbers from the arguments after it, and then blames
// those. So that fault is named in place of any that the parser finds. Help still comes first.
fn read_options() -> Options {
  options = cli.read<Options>("csl") catch e {
    check_number_lists(Env.args())
    fail e
  }

  // The parser finds no fault at all if the short option is given again.
  check_number_lists(Env.args())
  options
}

fn check_number_lists(arguments: [Setting]) {
  if not arguments.any(argument => argument == "near") { return }
  for at, argument in arguments {
    if argument == "--" { return }
    list = NumberList.all.first_where(list => list.option == argument) else continue
    following = arguments[at + 1..].first_items(list.count)
    if following.count(word => word.to_float() is not none) < list.count {
      fail cli.invalid(
        "csl",
        "{list.option} takes {list.count} numbers, with spaces between them: {list.values}",
      )
    }
  }
}

fn Measurement.rotation(self, edit euler: EulerReader) -> Measured {
  if @radians and @euler is none { fail cli.invalid("csl", "--radians needs --euler") }
  match (@angle, @axis, @quaternion, @euler) {
    (some(angle), some((u, v, w)), none, none) => {
      Measured.from_axis_angle(direction([u, v, w]), angle)
    }
    (none, none, some((w, x, y, z)), none) => Measured.from_quaternion(direction([w, x, y, z]))
    (none, none, none, some((a1, a, a2, b1, b, b2))) => {
      grain_a = orientation([a1, a, a2], edit euler)
      grain_a.turn_to(orientation([b1, b, b2], edit euler))
    }
    else => fail cli.invalid("csl", "give either --angle and --axis, or --quaternion, or --euler")
  }
}

fn Command.euler_unit(self) -> Unit {
  is_radians = match self {
    :exact(_, _, _, _) => false
    :near(measurement) => measurement.radians
    :map(_, matching) => matching.radians
  }

  if is_radians { :radians } else { :degrees }
}

fn orientation(angles: [F64; 3], edit euler: EulerReader) -> Measured {
  euler.orientation(angles) else fail cli.invalid("csl", "--euler: must be {euler.unit.range}")
}

// The smallest floats have few digits, so reading them may have changed the parts' ratios.
fn direction<n>(parts: [F64; n]) -> [F64; n] {
  if parts.any(part => part != 0.0) and parts.all(part => part.abs() < F64.smallest_normal()) {
    fail cli.invalid("csl", "the numbers are too small to tell a direction")
  }

  parts
}

fn Matching.catalog(self) -> Catalog {
  criterion: Criterion = match (@criterion, @tolerance) {
    (none | some(:brandon), none) => :brandon
    (some(:palumbo), none) => :palumbo
    (none, some(tolerance)) => :fixed(tolerance)
    (some(_), some(_)) => fail cli.invalid("csl", "give --criterion or --tolerance, but not both")
  }

  Catalog(criterion, @max_sigma)
}

fn main() -> u8 {
  run(read_options()) catch e {
    match e {
      cli.Error(usage) => cli.report(usage)
      io.Error(unreadable) => io.report(2, "csl: {unreadable}")
      grain_map.Refusal(refusal) => io.report(2, "csl: {refusal}")
    }
  }
}

// Returns the exit code.
fn run(options: Options) -> u8 {
  var euler = EulerReader(options.command.euler_unit())
  code = print_report(report_for(options, edit euler))

  // This comes last, so that a long report doesn't scroll it away.
  if euler.suspects_radians() {
    Log.line("csl: warning: these Euler angles look like radians. If they are, add --radians")
  }

  code
}

fn report_for(options: Options, edit euler: EulerReader) -> Text {
  plane_count = options.planes else default_plane_count
  match options.command {
    :exact(w, x, y, z) => {
      rotation = Quaternion { w: w.number, x: x.number, y: y.number, z: z.number }
      if rotation.is_zero() { fail cli.invalid("csl", Invalid.zero_quaternion.message) }
      report.exact(options.lattice, rotation, plane_count)
    }
    :near(measurement) => {
      rotation = measurement.rotation(edit euler) catch Invalid(why) {
        fail cli.invalid("csl", why.message)
      }

      found = search.simplest_match(rotation, measurement.tolerance)
      report.near(options.lattice, found, measurement.tolerance, plane_count)
    }
    :map(file, matching) => {
      if options.planes is not none {
        fail cli.invalid("csl", "--planes is only for exact and near")
      }

      catalog = matching.catalog()
      report.map(catalog, grain_map.read_boundaries(file.path(), edit euler))
    }
  }
}

fn print_report(text: Str) -> u8 {
  io.write_stdout(text) catch e { return io.report(1, "csl: the output is incomplete: {e}") }

  0
}
