// `csl map`: its options, the classes that it finds, and how it rounds angles.
import decimal
import random
import server/scenarios { CommandResult, run_command, write_file }
import ../grain_model { Edges, cube_settings, edges_of, random_angles, turned_by }
import ../main { refusal, with_tool }
import ../measured { Unit }
import ../model { Turn }
import ../samples

with scenarios

// Each gap from a half is paired with the thousandths that it rounds up by. Under a half, the least
// is just outside the margin that README.md states.
const gaps_from_half = [(0.0, 1), (3e-12, 1), (4e-10, 1), (-3e-12, 0), (-4e-10, 0), (-1e-6, 0)]

fn half_past(thousandths: Int) -> F64 { (F64(thousandths) + 0.5) / 1000.0 }

fn grain_line(name: Str, edges: Edges, unit: Unit) -> Text {
  angles = grain_model.angles_of(edges)
    .map(angle => "{if unit is :radians { angle.to_radians() } else { angle }}")
  "grain {name} {angles.join(" ")}"
}

// The lines for one boundary in many turned samples, with its grains relabeled and in either order.
fn disguised_lines(edit rng: random.Rng, boundary: Edges, unit: Unit) -> List<Text> {
  var lines = List<Text>()
  for at in 0..10 {
    a = edges_of(if at == 0 { [0.0; 3] } else { random_angles(edit rng) })
    for (name, edges) in [("a{at}", a), ("b{at}", turned_by(a, boundary))] {
      lines.push(grain_line(name, turned_by(edges, cube_settings[rng.below(24)]), unit))
    }

    lines.extend(["boundary a{at} b{at}", "boundary b{at} a{at}"])
  }

  rng.shuffle(edit lines)
  lines
}

// The columns of a map's rows, for many descriptions of a boundary that's this far from the turn.
fn rows_away_from(edit rng: random.Rng, turn: Turn, degrees: F64, unit: Unit) -> List<List<Text>> {
  boundary = grain_model.edges_after(samples.measure_away_from(edit rng, turn, degrees).parts)
  map = disguised_lines(edit rng, boundary, unit).join("\n")
  command = if unit is :radians { "map - -t 0.5 --radians" } else { "map - -t 0.5" }
  rows = run_command(command, input: map).stdout.lines()[1..=20]
  rows.map(row => row.split('\t').map(column => "{column}"))
}

// Classes

test "a wafer's map is read from a file" {
  with_tool(() => {
    map = """
      # A silicon seed, its twin, the twin's twin, a subgrain and a stray grain
      grain seed 35.20 42.70 18.40
      grain twin 89.95 65.32 20.90
      grain twin2 189.18 119.02 116.80
      grain sub 36.49 43.55 20.20
      grain stray 201.50 77.30 310.90

      boundary seed twin 120.5
      boundary twin twin2 64
      boundary seed twin2 12.25
      boundary seed sub 30
      boundary stray seed 41.7
      boundary twin stray 8.3

      """
    expected = """
      A\tB\tAngle\tClass\tDeviation
      seed\ttwin\t59.691\tΣ3\t0.399
      twin\ttwin2\t59.892\tΣ3\t0.302
      seed\ttwin2\t39.090\tΣ9\t0.323
      seed\tsub\t3.003\tΣ1\t3.003
      stray\tseed\t57.678\tgeneral\t-
      twin\tstray\t23.682\tgeneral\t-

      Class\tCount\t% by count\t% by length
      Σ1\t1\t16.7\t10.8
      Σ3\t2\t33.3\t66.7
      Σ9\t1\t16.7\t4.4
      general\t2\t33.3\t18.1
      special\t3\t50.0\t71.1

      """
    write_file("wafer.txt", map)
    expect run_command("map wafer.txt") == CommandResult { stdout: expected }
  })
}

test "turns about a cube axis are matched up to the edges of Brandon's allowances" {
  with_tool(() => {
    map = """
      boundary o a\r
      boundary o b\r
      boundary o c\r
      boundary o d\r
      boundary o e\r
      boundary o f\r
      boundary o O\r
        # Turns about a cube axis, at the edges of Brandon's allowances\r
      grain o 0 0 0\r
      grain\ta\t15\t0\t0\r
      grain b 15.001 0 0\r
      grain c 0 30.17 0\r
      grain d 0 30.16 0\r
      grain e 0 0 -45\r
      grain f 20 0 2.62\r
      grain O 90 180 -360\r

      """
    expected = """
      A\tB\tAngle\tClass\tDeviation
      o\ta\t15.000\tΣ1\t15.000
      o\tb\t15.001\tΣ25a\t1.259
      o\tc\t30.170\tΣ5\t6.700
      o\td\t30.160\tΣ17a\t2.088
      o\te\t45.000\tΣ29a\t1.397
      o\tf\t22.620\tΣ13a\t0.000
      o\tO\t0.000\tΣ1\t0.000

      Class\tCount\t% by count\t% by length
      Σ1\t2\t28.6\t28.6
      Σ5\t1\t14.3\t14.3
      Σ13a\t1\t14.3\t14.3
      Σ17a\t1\t14.3\t14.3
      Σ25a\t1\t14.3\t14.3
      Σ29a\t1\t14.3\t14.3
      general\t0\t0.0\t0.0
      special\t5\t71.4\t71.4

      """
    expect run_command("map -", input: map) == CommandResult { stdout: expected }
  })
}

// Rules 4 and 6 to 8 of NOTES.md, from the text that's typed, on both sides of the margin that
// README.md states.
test "a dead heat goes to the earlier letter, and a boundary just beside it to the nearer class" {
  with_tool(() => {
    map = """
      \u{feff}# A dead heat of two classes, and a boundary just to each side of it
      grain o 0 0 0
      grain tie 35.264389682754654 33.1010489477274 324.73561031724535
      grain nearer_a 35.269026 33.100075 324.730974
      grain nearer_b 35.259758 33.102022 324.740242
      boundary o tie 1
      boundary tie o 2
      boundary o nearer_a 4
      boundary o nearer_b 9

      """
    expected = """
      A\tB\tAngle\tClass\tDeviation
      o\ttie\t33.101\tΣ27a\t5.623
      tie\to\t33.101\tΣ27a\t5.623
      o\tnearer_a\t33.100\tΣ27a\t5.621
      o\tnearer_b\t33.102\tΣ27b\t5.621

      Class\tCount\t% by count\t% by length
      Σ27a\t3\t75.0\t43.8
      Σ27b\t1\t25.0\t56.3
      general\t0\t0.0\t0.0
      special\t4\t100.0\t100.0

      """
    expect run_command("map - -t 5.64", input: map) == CommandResult { stdout: expected }
  })
}

test "every description of a boundary gets the model's class, even at an allowance's edge" (
  seed: u32,
  unit: Unit,
) {
  var rng = random.new(seed)
  classes = model.named_classes(29)
  planted = classes[rng.below(classes.size)].1
  gap = [0.0, 2e-12, -rng.float(), rng.float()][rng.below(4)]
  degrees = grain_model.brandon(F64(model.sigma(planted))) + gap
  boundary = grain_model.edges_after(samples.measure_away_from(edit rng, planted, degrees).parts)
  map = disguised_lines(edit rng, boundary, unit).join("\n")
  answer = grain_model.classify(boundary, 29, sigma => grain_model.brandon(sigma) + 1e-12)
  (class, deviation) =
    answer.class.map(found => (found.0, found.1.to_fixed(3))) else ("general", "-")

  with_tool(() => {
    lines = run_command(
      if unit is :radians { "map - --radians" } else { "map -" },
      input: map,
    ).stdout.lines()
    expect lines[1..=20].all(
      line => line.ends_with("\t{answer.angle.to_fixed(3)}\t{class}\t{deviation}")
    )
    expect lines[23] == "{class}\t20\t100.0\t100.0"
  })
}

// Options

test "a map can be in radians, with Palumbo's allowances and a higher cap on Σ" {
  with_tool(() => {
    map = """
      grain 1 0.61436 0.74526 0.32114
      grain 2 1.58231 1.18161 0.45207
      grain 3 1.58305 1.18301 0.45491
      grain 4 5.45693 0.55689 1.30243
      grain 5 1.09837 0.94712 0.28903
      grain 6 0.69206 0.93609 0.26907
      boundary 1 2
      boundary 1 3
      boundary 1 4
      boundary 4 1
      boundary 1 5
      boundary 1 6

      """
    expected = """
      A\tB\tAngle\tClass\tDeviation
      1\t2\t55.544\tΣ3\t5.900
      1\t3\t55.397\tgeneral\t-
      1\t4\t49.751\tΣ39b\t0.500
      4\t1\t49.751\tΣ39b\t0.500
      1\t5\t28.910\tΣ13b\t1.200
      1\t6\t11.421\tΣ1\t11.421

      Class\tCount\t% by count\t% by length
      Σ1\t1\t16.7\t16.7
      Σ3\t1\t16.7\t16.7
      Σ13b\t1\t16.7\t16.7
      Σ39b\t2\t33.3\t33.3
      general\t1\t16.7\t16.7
      special\t4\t66.7\t66.7

      """
    expect run_command("map - --radians --criterion palumbo --max-sigma 49", input: map)
      == CommandResult { stdout: expected }
  })
}

test "a map can have one tolerance for every class" {
  with_tool(() => {
    map = """
      grain a 10 20 30
      grain b 10 20 68
      grain b' 10 20 158
      grain c 10 20 33
      boundary a b 0.1
      boundary b' a 0.35
      boundary a b 4e-2
      boundary a c 3.45
      boundary b b' 0.06

      """
    expected = """
      A\tB\tAngle\tClass\tDeviation
      a\tb\t38.000\tΣ5\t1.130
      b'\ta\t38.000\tΣ5\t1.130
      a\tb\t38.000\tΣ5\t1.130
      a\tc\t3.000\tgeneral\t-
      b\tb'\t0.000\tΣ1\t0.000

      Class\tCount\t% by count\t% by length
      Σ1\t1\t20.0\t1.5
      Σ5\t3\t60.0\t12.3
      general\t1\t20.0\t86.3
      special\t3\t60.0\t12.3

      """
    expect run_command("map - -t 2 --lattice fcc", input: map) == CommandResult { stdout: expected }
  })
}

test "the cap on Σ is 29 unless it's given" {
  with_tool(() => {
    // This is Σ31a, 17.897° about [1 1 1].
    map = "grain a 0 54.7356 45\ngrain b 17.897 54.7356 45\nboundary a b"
    expect run_command("map - -t 0.1", input: map).stdout.lines()[1] == "a\tb\t17.897\tgeneral\t-"
    expect run_command("map - -t 0.1 --max-sigma 31", input: map).stdout.lines()[1]
      == "a\tb\t17.897\tΣ31a\t0.000"
  })
}

test "a map's options are checked" {
  with_tool(() => {
    map = "grain a 0 0 0\ngrain b 10 20 30\nboundary a b"
    for options in ["--max-sigma 1", "--max-sigma 98", "--max-sigma 99", "-t 0.000001", "-t 180"] {
      expect run_command("map - {options}", input: map).exit_code == 0
    }

    expect run_command("map - --criterion brandon -l bcc", input: map)
      == run_command("map -", input: map)
    for (options, message) in [
      ("--max-sigma 0", "--max-sigma: must be from 1 to 99"),
      ("--max-sigma 100", "--max-sigma: must be from 1 to 99"),
      ("-t 0", "--tolerance: must be from 0.000001 to 180 degrees"),
      ("--tolerance 180.1", "--tolerance: must be from 0.000001 to 180 degrees"),
      ("--criterion other", "--criterion has to be one of brandon, palumbo"),
      ("--criterion brandon -t 2", "give --criterion or --tolerance, but not both"),
    ] {
      expect run_command("map - {options}", input: map) == refusal(message)
    }
  })
}

// Rounding

test "a map's angles are rounded once, and an exact half goes up" {
  with_tool(() => {
    map = """
      grain a 300.63965 43.79018 188.73474
      grain b 180.94051 57.16271 155.43214
      grain o 0 0 0
      grain c 1.0005 0 0
      grain d 0 2.0005 0
      grain e 0 0 3.0014999998
      boundary a b
      boundary b a
      boundary o c
      boundary c o
      boundary o d
      boundary o e

      """
    expected = """
      A\tB\tAngle\tClass\tDeviation
      a\tb\t41.436\tΣ27b\t7.531
      b\ta\t41.436\tΣ27b\t7.531
      o\tc\t1.001\tΣ1\t1.001
      c\to\t1.001\tΣ1\t1.001
      o\td\t2.001\tΣ1\t2.001
      o\te\t3.001\tΣ1\t3.001

      Class\tCount\t% by count\t% by length
      Σ1\t4\t66.7\t66.7
      Σ27b\t2\t33.3\t33.3
      general\t0\t0.0\t0.0
      special\t2\t33.3\t33.3

      """
    expect run_command("map - -t 8 --max-sigma 99", input: map)
      == CommandResult { stdout: expected }
  })
}

test "an angle or a deviation at or near a half is rounded truly, however it's described" (
  seed: u32,
  unit: Unit,
) {
  var rng = random.new(seed)
  classes = model.named_classes(29)
  (class, planted) = classes[rng.below(classes.size)]
  with_tool(() => {
    for (gap, rise) in gaps_from_half {
      // A turn of less than 45° is its own smallest, and within 0.5° a class has no rival.
      (angle, deviation) = (rng.below(45_000), rng.below(500))
      for row in rows_away_from(edit rng, [1, 0, 0, 0], half_past(angle) + gap, unit) {
        expect row[2] == decimal.text(angle + rise, 3)
      }

      for row in rows_away_from(edit rng, planted, half_past(deviation) + gap, unit) {
        expect row[3] == class and row[4] == decimal.text(deviation + rise, 3)
      }
    }
  })
}
