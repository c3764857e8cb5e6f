// `csl near`: the match that it finds, the ways to give it a rotation, and what it refuses.
import server/scenarios { CommandResult, run_command }
import ../crystal { Lattice }
import ../main { refusal, with_tool }
import ../model
import ../printout
import ./known

with scenarios

// A negative angle negates the quaternion, so the matrix's heading goes the other way around.
fn without_heading(report: Str) -> Text {
  report.lines().filter(line => not line.starts_with("Rotation from")).join("\n")
}

// The match

test "a measured twin gets its deviation, and then the exact twin's report" {
  with_tool(() => {
    expect run_command("near --angle 59.4 --axis 1 1 1 --tolerance 2 --lattice fcc")
      == CommandResult {
        stdout: "Deviation:     0.6°, within the tolerance of 2°\n{known.twin_fcc}",
      }

    expect run_command("-l fcc near --quaternion 0.9 0.3 0.3 0.3 -t 0.000001") == CommandResult {
      stdout: "Deviation:     0°, within the tolerance of 0.000001°\n{known.twin_fcc}",
    }
  })
}

test "a twin that's just inside Brandon's tolerance of 15°/√3 is matched" {
  with_tool(() => {
    limit = "8.660254037844386"
    for (option, report) in [("", known.twin_sc), ("-l fcc", known.twin_fcc)] {
      expect run_command("near --angle 68.6602540378 --axis 1 1 1 -t {limit} {option}")
        == CommandResult {
          stdout: "Deviation:     {limit}°, within the tolerance of {limit}°\n{report}",
        }
    }
  })
}

test "a twin that's just outside the tolerance isn't matched, however it's described" {
  with_tool(() => {
    for angle in ["61.0000000004", "61.0000000005", "181.0000000005"] {
      expect run_command("near --angle {angle} --axis 1 1 1 -t 1").stdout.lines()[1]
        == "Class:         Σ919v, 58.1099° about [1 1 1], quaternion 53 17 17 17"
    }
  })
}

test "a dead heat of Σ27a and Σ27b goes to Σ27a" {
  with_tool(() => {
    tie = "35.264389682754654 33.1010489477274 324.73561031724535"
    expect run_command("near --euler 0 0 0 {tie} -t 5.64") == CommandResult {
      stdout: "Deviation:     5.623482894°, within the tolerance of 5.64°\n{known.sigma27a_sc}",
    }
  })
}

test "a match is given in the axes that it was measured in" {
  with_tool(() => {
    expect run_command("near --angle 179 --axis 1 -2 1 -t 1").stdout
      .ends_with(run_command("exact 0 1 -2 1").stdout)
  })
}

test "the report of a match obeys every rule, and its rotation is within the tolerance" {
  with_tool(() => {
    half = 47.3.to_radians() / 2.0
    axis = [2, -7, 3].map(part => F64(part) * half.sin() / model.length([2, -7, 3]))
    measured = [half.cos(), axis[0], axis[1], axis[2]]
    for (lattice, tolerance) in [(Lattice.sc, 5.0), (:bcc, 0.1), (:fcc, 0.001)] {
      output =
        run_command("near --angle 47.3 --axis 2 -7 3 -t {tolerance} -l {lattice.name}").stdout
      printout.expect_report_near(lattice, measured, tolerance, output)
    }
  })
}

// Ways to give a rotation

test "each part of a measured quaternion reaches the search" {
  with_tool(() => {
    expect run_command("near --quaternion 0.7 -0.2 0.5 0.3 -t 0.01").stdout
      == "Deviation:     0°, within the tolerance of 0.01°\n" + run_command("exact 7 -2 5 3").stdout
  })
}

test "a seed and its twin are reported from their Euler angles" {
  with_tool(() => {
    expect run_command("near --euler 35.20 42.70 18.40 89.95 65.32 20.90 -t 2 --lattice fcc")
      == CommandResult {
        stdout: "Deviation:     0.398588863°, within the tolerance of 2°\n{known.twin_fcc}",
      }
  })
}

test "Euler angles report as the quaternion from A to B does, with W not negative" {
  with_tool(() => {
    // Each has B turned from A by 270° about A's own z, or by 90° about its x.
    for (euler, quaternion) in [
      ("10 20 30 10 20 300", "1 0 0 -1"),
      ("-350 20 30 10 20 -60", "1 0 0 -1"),
      ("10 20 0 10 110 0", "1 1 0 0"),
      ("6.3 -6.3 0 6.3 -6.3 4.71238898038469 --radians", "1 0 0 -1"),
    ] {
      report = run_command("near -t 1 --euler {euler}")
      expect report.exit_code == 0 and report == run_command("near -t 1 --quaternion {quaternion}")
    }
  })
}

// Rule 6 of NOTES.md, from the text that's typed.
test "whole turns don't change a match, and too many for a float are refused" {
  with_tool(() => {
    near = "near --axis 2 -7 3 -t 0.1 --angle"
    plain = run_command("{near} 47.3")
    expect plain.exit_code == 0
    for turns in -10..=9 {
      turned = run_command("{near} {473 + 3600 * turns}e-1")
      expect without_heading(turned.stdout) == without_heading(plain.stdout)
    }

    for zeros in 0..30 {
      more_turns = "36" + "0".repeat(zeros)
      for angle in ["{more_turns}47.3", "-{more_turns}312.7"] {
        expect run_command("{near} {angle}")
          == refusal("--angle: must be from -3600 to 3600 degrees")
      }
    }
  })
}

test "scaling a direction doesn't change a match, and too little for a float is refused" {
  with_tool(() => {
    for option in ["--angle 47.3 --axis 2# -7# 3#", "--quaternion 7# -2.1# 5# 3#"] {
      plain = run_command("near -t 0.1 {option.replace("#", "")}")
      expect plain.exit_code == 0
      for power in -308..=307 by 41 {
        expect run_command("near -t 0.1 {option.replace("#", "e{power}")}") == plain
      }

      for power in -324..=-309 {
        expect run_command("near -t 0.1 {option.replace("#", "e{power}")}")
          == refusal("the numbers are too small to tell a direction")
      }
    }
  })
}

// Refusals

test "a measurement that isn't one rotation and a tolerance is refused" {
  with_tool(() => {
    for rotation in [
      "",
      "--angle 5",
      "--axis 1 0 0",
      "--angle 5 --axis 1 0 0 --quaternion 1 0 0 0",
      "--euler 0 0 0 1 2 3 --angle 5",
      "--euler 0 0 0 1 2 3 --angle 5 --axis 1 0 0",
      "--euler 0 0 0 1 2 3 --quaternion 1 0 0 0",
    ] {
      expect run_command("near -t 1 {rotation}")
        == refusal("give either --angle and --axis, or --quaternion, or --euler")
    }

    for tolerance in ["0", "-1", "0.0000009", "180.1"] {
      expect run_command("near --quaternion 1 0 0 0 -t {tolerance}")
        == refusal("--tolerance: must be from 0.000001 to 180 degrees")
    }

    expect run_command("near --quaternion 1 0 0 0") == refusal("--tolerance is needed")
    expect run_command("near --angle 5 --axis 0 0 0 -t 1") == refusal("the axis can't be zero")
    expect run_command("near --quaternion 0 0 0 0 -t 1") == refusal("the quaternion can't be zero")
  })
}

test "a measurement that a float would change is refused" {
  with_tool(() => {
    // This is the twin's 60° and many whole turns, but the nearest float is just whole turns.
    expect run_command("near --angle 36000000000000000060 --axis 1 1 1 -t 1")
      == refusal("--angle: must be from -3600 to 3600 degrees")

    // The nearest floats to these three are all the same.
    expect run_command("near --angle 60 --axis 3e-324 7e-324 5e-324 -t 1")
      == refusal("the numbers are too small to tell a direction")
  })
}

test "Euler angles out of range, and radians without them, are refused" {
  with_tool(() => {
    expect run_command("near -t 1 --euler 0 -360.001 0 0 0 0")
      == refusal("--euler: must be from -360 to 360 degrees")
    expect run_command("near -t 1 --euler 0 0 0 0 0 6.31 --radians")
      == refusal("--euler: must be from -6.3 to 6.3 radians")
    for rotation in ["--angle 1 --axis 1 0 0", "--quaternion 1 0 0 0"] {
      expect run_command("near -t 1 --radians {rotation}") == refusal("--radians needs --euler")
    }
  })
}
