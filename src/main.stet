// The csl command. The name is short for coincidence site lattice.
import big { Integer }
import cli
import io
import ./crystal { Lattice }
import ./measured { Invalid, Measured }
import ./quaternion { Quaternion }
import ./report
import ./search { Tolerance }

// Finds the sites that two rotated cubic crystals share.
data Options {
  lattice: Lattice = :sc,  // simple, body-centered or face-centered cubic; silicon is fcc
  command: Command,
}

type Command =
  | exact(w: Part, x: Part, y: Part, z: Part)  // describe a whole-number quaternion
  | near(Measurement)  // find the simplest exact match for a measured rotation

// An Integer's own reader would say that one with over 5,000 digits isn't a whole number.
data Part { number: Integer }

Part is Shown, FromText {
  misfit = "must be a whole number"
  fn text(self) -> Text { "{@number}" }
  fn read(text: Str) -> Part? { Part { number: try Integer.parse_decimal(text, text.size) } }
}

// Reading a larger angle as a float could move it by more than a match is allowed for error.
type Angle = F64 where -3600.0 <= it <= 3600.0, "must be from -3600 to 3600 degrees"

data Measurement {
  angle: Angle?,                      // the angle of the rotation
  axis: (F64, F64, F64)?,             // its axis, in the first crystal
  quaternion: (F64, F64, F64, F64)?,  // the rotation, in place of an angle and an axis
  tolerance: Tolerance,               // how far the match may be from the rotation
}

Options is cli.Cli { lattice as "-l --lattice", command as "COMMAND" }

Measurement is cli.Cli {
  angle as "--angle DEGREES"
  axis as "--axis U V W"
  quaternion as "--quaternion W X Y Z"
  tolerance as "-t --tolerance DEGREES"
}

fn Measurement.rotation(self) -> Measured {
  match (@angle, @axis, @quaternion) {
    (some(angle), some((u, v, w)), none) => Measured.from_axis_angle(direction([u, v, w]), angle)
    (none, none, some((w, x, y, z))) => Measured.from_quaternion(direction([w, x, y, z]))
    else => fail cli.invalid("csl", "give either --angle and --axis, or --quaternion")
  }
}

// The smallest floats have few digits, so reading them may have changed the parts' ratios.
fn direction<n>(parts: [F64; n]) -> [F64; n] {
  if parts.any(part => part != 0.0) and parts.all(part => part.abs() < F64.smallest_normal()) {
    fail cli.invalid("csl", "the numbers are too small to tell a direction")
  }

  parts
}

fn run(options: Options) -> Text {
  match options.command {
    :exact(w, x, y, z) => {
      rotation = Quaternion { w: w.number, x: x.number, y: y.number, z: z.number }
      if rotation.is_zero() { fail cli.invalid("csl", Invalid.zero_quaternion.message) }
      report.exact(options.lattice, rotation)
    }
    :near(measurement) => {
      rotation = measurement.rotation() catch Invalid(why) { fail cli.invalid("csl", why.message) }
      found = search.simplest_match(rotation, measurement.tolerance)
      report.near(options.lattice, found, measurement.tolerance)
    }
  }
}

fn main() -> u8 {
  output = run(cli.read<Options>("csl")) catch e { return cli.report(e) }
  io.write_stdout(output) catch e { return io.report(1, "csl: the output is incomplete: {e}") }

  0
}
