// The warning that Euler angles look like radians, from `map` and from `near --euler`.
import server/scenarios { CommandResult, run_command }
import ../main { map_refusal, refusal, with_tool }
import ./known

with scenarios

// Euler angles as they're typed, by what they suggest about their unit.
const zero_angles: List<Text> = ["0", "-0", "0.000", "0e5"]
const small_angles: List<Text> = ["6.3", "-6.3", "63e-1", "0.61436", "-3", "1e-300"]
const large_angles: List<Text> = ["6.300000001", "-6.300000001", "35.2", "-360"]

fn warns_of_radians(run: CommandResult) -> Bool {
  run.stderr.lines() is [warning] and warning.contains("--radians")
}

fn expect_warning_by_rule(command: Str, map: Str, angles: [Text]) {
  is_large = angles.any(angle => large_angles.has(angle))
  is_zero = angles.all(angle => zero_angles.has(angle))
  run = run_command(command, input: map)
  expect run.exit_code == 0
  expect if is_large or is_zero { run.stderr == "" } else { warns_of_radians(run) }

  if not is_large {
    in_radians = run_command("{command} --radians", input: map)
    expect in_radians.exit_code == 0 and in_radians.stderr == ""
  }
}

test "a twin's map in radians gets a warning without --radians, and its report" {
  with_tool(() => {
    map = "grain a 0.61436 0.74526 0.32114\ngrain b 1.58231 1.18161 0.45207\nboundary a b\n"
    expected = """
      A\tB\tAngle\tClass\tDeviation
      a\tb\t1.182\tΣ1\t1.182

      Class\tCount\t% by count\t% by length
      Σ1\t1\t100.0\t100.0
      general\t0\t0.0\t0.0
      special\t0\t0.0\t0.0

      """
    run = run_command("map -", input: map)
    expect run.exit_code == 0 and run.stdout == expected and warns_of_radians(run)
  })
}

test "a twin's Euler angles in radians get a warning without --radians, and their report" {
  with_tool(() => {
    expected = "Deviation:     1.182327681°, within the tolerance of 6°\n" + known.sigma1_sc_1_plane
    run = run_command(
      "near --euler 0.61436 0.74526 0.32114 1.58231 1.18161 0.45207 -t 6 --planes 1"
    )
    expect run.exit_code == 0 and run.stdout == expected and warns_of_radians(run)
  })
}

test "a grain with no boundary can bring the warning by itself" {
  with_tool(() => {
    map = "grain a 0 0 0\ngrain b 0 0 0\nboundary a b\ngrain unused 0 -6.3 0\n"
    expected = """
      A\tB\tAngle\tClass\tDeviation
      a\tb\t0.000\tΣ1\t0.000

      Class\tCount\t% by count\t% by length
      Σ1\t1\t100.0\t100.0
      general\t0\t0.0\t0.0
      special\t0\t0.0\t0.0

      """
    run = run_command("map -", input: map)
    expect run.exit_code == 0 and run.stdout == expected and warns_of_radians(run)
  })
}

test "any one Euler angle can bring or lift the warning, even that of a grain with no boundary" {
  (usual, odd) = (each("0", "-3", "35.2"), each(zero_angles + small_angles + large_angles))
  with_tool(() => {
    for at in 0..9 {
      angles = List.filled_by(9, place => if place == at { "{odd}" } else { "{usual}" })
      (a, b, unused) = (angles[..3].join(" "), angles[3..6].join(" "), angles[6..].join(" "))
      map = "grain a {a}\ngrain b {b}\nboundary a b 100\ngrain unused {unused}\n"
      expect_warning_by_rule("map - --max-sigma 3", map, angles)
      expect_warning_by_rule("near --euler {a} {b} -t 30 --planes 1", "", angles[..6])
    }
  })
}

test "a refusal comes without the warning, and so does a rotation with no Euler angles" {
  with_tool(() => {
    grains = "grain a 0.1 0.2 0.3\ngrain b 1 2 3\n"
    expect run_command("map -", input: grains) == map_refusal("the map has no boundaries")
    expect run_command("map -", input: "{grains}boundary a c")
      == map_refusal("line 3: grain c isn't defined")
    expect run_command("near --euler 0.1 0.2 0.3 1 2 3 -t 6 --angle 1")
      == refusal("give either --angle and --axis, or --quaternion, or --euler")

    for rotation in ["--angle 1 --axis 1 2 3", "--quaternion 3 1 1 1"] {
      run = run_command("near {rotation} -t 6")
      expect run.exit_code == 0 and run.stderr == ""
    }
  })
}
