// The command line. The comments on its types' fields and cases are the text of --help.
import big { Integer }
import cli
import ../crystal { Lattice }
import ../measured { Invalid, Unit }
import ../planes { PlaneCount }
import ../quaternion { Quaternion }
import ./matching { Matching }
import ./measurement { Measurement }
import ./number_lists { check_number_lists }

// Finds the sites that two rotated cubic crystals share.
pub data Options {
  lattice: Lattice = :sc,  // simple, body-centered or face-centered cubic; silicon is fcc
  // for exact and near, list the N densest planes and any ties (1 to 100, 6 by default)
  planes: PlaneCount?,
  command: Command,
}

pub Options is cli.Cli {
  lattice as "-l --lattice"
  planes as "--planes N"
  command as "COMMAND"
}

pub type Command =
  | exact(w: Part, x: Part, y: Part, z: Part)  // describe a whole-number quaternion
  | near(Measurement)  // find the simplest exact match for a measured rotation
  | map(file: cli.FileOrDash, Matching)  // classify every boundary of a measured grain map

// An Integer's own reader would say that one with over 5,000 digits isn't a whole number.
pub data Part { number: Integer }

pub Part is Shown, FromText {
  misfit = "must be a whole number"
  fn text(self) -> Text { "{@number}" }
  fn read(text: Str) -> Part? { Part { number: try Integer.parse_decimal(text, text.size) } }
}

// A request for help ends the program here. Otherwise an option that's short of numbers is named
// ahead of any fault that the parser finds.
pub fn read_options() -> Options {
  arguments = Env.args()
  parsed = Parsed.accepted(cli.read<Options>("csl")) catch fault { Parsed.refused(fault) }
  if parsed.may_be_near(arguments) { check_number_lists(arguments) }
  match parsed {
    :accepted(options) => options
    :refused(fault) => fail fault
  }
}

type Parsed = accepted(Options) | refused(cli.Error)

// The parser may refuse a line before it reaches the command, as in `--axis 1 near`. Then the word
// is only a hint, and all that it can change is which fault is named.
fn Parsed.may_be_near(self, arguments: [Setting]) -> Bool {
  match self {
    :accepted(options) => options.command is :near(_)
    :refused(_) => arguments.any(argument => argument == "near")
  }
}

pub fn Command.euler_unit(self) -> Unit {
  is_radians = match self {
    :exact(_, _, _, _) => false
    :near(measurement) => measurement.radians
    :map(_, matching) => matching.radians
  }

  if is_radians { :radians } else { :degrees }
}

pub fn exact_rotation(w: Part, x: Part, y: Part, z: Part) -> Quaternion {
  rotation = Quaternion { w: w.number, x: x.number, y: y.number, z: z.number }
  if rotation.is_zero() { fail cli.invalid("csl", Invalid.zero_quaternion.message) }
  rotation
}
