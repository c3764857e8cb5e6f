// `csl exact`: its report, the angles that it prints, and what it refuses.
import server/scenarios { CommandResult, run_command }
import ../crystal { Lattice }
import ../main { refusal, with_tool }
import ../printout
import ./known

with scenarios

// The report

test "silicon's twin" {
  with_tool(() => {
    expect run_command("exact 3 1 1 1 --lattice fcc") == CommandResult { stdout: known.twin_fcc }
  })
}

test "each part and the lattice reach the report, and the default lattice is sc" {
  with_tool(() => {
    for (option, lattice) in [
      ("", Lattice.sc),
      ("-l sc", :sc),
      ("-l bcc", :bcc),
      ("-l fcc", :fcc),
    ] {
      printout.expect_report_of(
        lattice,
        [7, -2, 5, 3],
        run_command("exact 7 -2 5 3 {option}").stdout,
      )
    }
  })
}

test "crystals that aren't rotated share every site" {
  with_tool(() => {
    expect run_command("exact -2 0 0 0").stdout
      .starts_with("Class:         Σ1, 0°, quaternion 1 0 0 0\nShared sites:  all\n")
  })
}

test "a quaternion is reported as it was entered, even if it's negative and not in lowest terms" {
  with_tool(() => {
    expect run_command("exact -6 0 2 0 -l bcc") == CommandResult { stdout: known.sigma5_bcc }
  })
}

test "a Σ with more classes than letters is named without one" {
  with_tool(() => {
    expect run_command("-l fcc exact 32 13 11 6") == CommandResult { stdout: known.sigma675_fcc }
  })
}

// Printed angles

test "a rotation that's almost the twin's doesn't print as 60°" {
  with_tool(() => {
    expect run_command("exact 3000000 1000001 1000001 1000001 --planes 1")
      == CommandResult { stdout: known.almost_twin_sc_1_plane }
  })
}

test "a rotation that's almost no turn doesn't print as 0°" {
  with_tool(() => {
    lines = run_command("exact 1000000000000000 1 0 0 --planes 1").stdout.lines()
    description = "0.000000000° about [1 0 0], quaternion 1000000000000000 1 0 0"
    expect lines[0] == "Class:         Σ1000000000000000000000000000001, {description}"
    expect lines[3] == "Rotation from crystal A to B: {description}"
  })
}

test "a rounded angle keeps a last place of zero" {
  with_tool(() => {
    expect run_command("exact 51 7 5 5").stdout.lines()[0]
      == "Class:         Σ675, 22.0790° about [7 5 5], quaternion 51 7 5 5"
  })
}

// Refusals

test "a quaternion that isn't a whole-number rotation is refused" {
  with_tool(() => {
    expect run_command("exact 0 0 0 0") == refusal("the quaternion can't be zero")
    expect run_command("exact 1.5 0 0 1") == refusal("W must be a whole number")
    expect run_command("exact 3 1 1") == refusal("too few arguments for W X Y Z: expected 4")
  })
}
