// The csl command. The name is short for coincidence site lattice.
import big { Integer }
import cli
import io
import ./crystal { Lattice }
import ./quaternion { Quaternion }
import ./report

// Finds the sites that two rotated cubic crystals share.
data Options {
  lattice: Lattice = :sc,  // simple, body-centered or face-centered cubic; silicon is fcc
  command: Command,
}

type Command =
  | exact(w: Integer, x: Integer, y: Integer, z: Integer)  // describe a whole-number quaternion

Options is cli.Cli { lattice as "-l --lattice", command as "COMMAND" }

fn run(options: Options) -> Text {
  match options.command {
    :exact(w, x, y, z) => {
      rotation = Quaternion { w, x, y, z }
      if rotation.is_zero() { fail cli.invalid("csl", "the quaternion can't be zero") }
      report.exact(options.lattice, rotation)
    }
  }
}

fn main() -> u8 {
  output = run(cli.read<Options>("csl")) catch e { return cli.report(e) }
  io.write_stdout(output) catch e { return io.report(1, "csl: the output is incomplete: {e}") }

  0
}
