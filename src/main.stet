// The csl command. The name is short for coincidence site lattice.
import cli
import io
import ./command_line/options { Options, exact_rotation, read_options }
import ./euler { EulerReader }
import ./grain_map
import ./report
import ./search

const default_plane_count = 6

fn main() -> u8 {
  run(read_options()) catch e {
    match e {
      cli.Error(usage) => cli.report(usage)
      io.Error(unreadable) => io.report(2, "csl: {unreadable}")
      grain_map.Refusal(refusal) => io.report(2, "csl: {refusal}")
    }
  }
}

// Returns the exit code.
fn run(options: Options) -> u8 {
  var euler = EulerReader(options.command.euler_unit())
  code = print_report(report_for(options, edit euler))

  // This comes last, so that a long report doesn't scroll it away.
  if euler.suspects_radians() {
    Log.line("csl: warning: these Euler angles look like radians. If they are, add --radians")
  }

  code
}

fn report_for(options: Options, edit euler: EulerReader) -> Text {
  plane_count = options.planes else default_plane_count
  match options.command {
    :exact(w, x, y, z) => report.exact(options.lattice, exact_rotation(w, x, y, z), plane_count)
    :near(measurement) => {
      found = search.simplest_match(measurement.rotation(edit euler), measurement.tolerance)
      report.near(options.lattice, found, measurement.tolerance, plane_count)
    }
    :map(file, matching) => {
      if options.planes is not none {
        fail cli.invalid("csl", "--planes is only for exact and near")
      }

      catalog = matching.catalog()
      report.map(catalog, grain_map.read_boundaries(file.path(), edit euler))
    }
  }
}

fn print_report(text: Str) -> u8 {
  io.write_stdout(text) catch e { return io.report(1, "csl: the output is incomplete: {e}") }

  0
}
