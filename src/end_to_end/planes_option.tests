// `--planes`, with every command.
import server/scenarios { CommandResult, run_command }
import ../crystal { Lattice }
import ../main { refusal, with_tool }
import ./known

with scenarios

// A report's other sections, and its table of planes with the padding left out.
fn split_at_planes(report: Str) -> (Text, List<Text>) {
  (others, some(planes)) = report.cut_text("Most densely shared planes\n") else panic("no planes")
  (others, planes.lines().map(line => line.words().list().join(" ")))
}

// The table of planes

test "twelve planes reach (5 4 2) on silicon's Σ9" {
  with_tool(() => {
    expect run_command("exact 4 1 1 0 --lattice fcc --planes 12")
      == CommandResult { stdout: known.sigma9_fcc_12_planes }
  })
}

test "one plane gets columns that are only as wide as it needs" {
  with_tool(() => {
    (other_sections, _) = split_at_planes(known.twin_fcc)
    planes = """
      Most densely shared planes
           in A     in B  area per shared site  A's sites shared  B's sites shared
        (1 1 1)  (1 1 1)              0.433 a²               all               all

      """
    expect run_command("exact 3 1 1 1 -l fcc --planes 1")
      == CommandResult { stdout: other_sections + planes }
  })
}

test "ten planes are listed for a class with no symmetry" {
  with_tool(() => {
    expect run_command("exact 9 3 2 1 --planes 10")
      == CommandResult { stdout: known.sigma95c_sc_10_planes }
  })
}

test "a measured angle and axis can have three planes" {
  with_tool(() => {
    lines = known.sigma9_fcc_12_planes.lines()
    without_last_nine = lines[..lines.size - 9].join("\n")
    expected = "Deviation:     0.695937053°, within the tolerance of 2°\n{without_last_nine}\n"
    expect run_command("near --angle 38.5 --axis 1 1 0.02 -t 2 -l fcc --planes 3")
      == CommandResult { stdout: expected }
  })
}

test "a measured quaternion can have nine planes" {
  with_tool(() => {
    expected =
      "Deviation:     0.162041598°, within the tolerance of 1°\n" + known.sigma7_bcc_9_planes
    expect run_command("near --quaternion 0.945 0.189 0.19 0.188 -t 1 -l bcc --planes 9")
      == CommandResult { stdout: expected }
  })
}

// Rule 9 of NOTES.md.
test "--planes changes only where the table ends, however the rotation is given" {
  rotation = each(
    "exact 7 -2 5 3",
    "near --angle 38.5 --axis 1 1 0.02 -t 2",
    "near --quaternion 0.945 0.189 0.19 0.188 -t 1",
    "near --euler 35.20 42.70 18.40 89.95 65.32 20.90 -t 2",
    "near --euler 0.6 0.7 0.3 1.6 1.2 0.5 --radians -t 0.1",
  )
  command = "{rotation} -l {each(Lattice.all).name}"
  with_tool(() => {
    plain = run_command(command)
    expect run_command("{command} --planes 6") == plain
    expect run_command("--planes 6 {command}") == plain

    (plain_others, _) = split_at_planes(plain.stdout)
    var shorter = List<Text>()
    for count in [1, 2, 6, 7, 31, 100] {
      (others, lines) = split_at_planes(run_command("{command} --planes {count}").stdout)
      expect others == plain_others
      expect lines[1..].size >= count and lines.first_items(shorter.size) == shorter
      shorter = lines
    }
  })
}

// Refusals and help

test "--planes is refused unless it's a whole number from 1 to 100" {
  with_tool(() => {
    for command in ["exact 3 1 1 1", "near --angle 60 --axis 1 1 1 -t 1"] {
      for count in ["0", "-1", "101"] {
        expect run_command("{command} --planes {count}")
          == refusal("--planes: must be from 1 to 100")
      }

      for count in ["2.5", "1e1", "six", ""] {
        expect run_command("{command} --planes={count}") == refusal("--planes has to be an integer")
      }

      // This is 6 more than 2⁶⁴.
      expect run_command("{command} --planes 18446744073709551622")
        == refusal("--planes is out of range")
      expect run_command("{command} --planes") == refusal("--planes needs a value after it: N")
    }
  })
}

test "a map refuses --planes, even for the usual six" {
  with_tool(() => {
    for command in ["map - --planes 3", "map - --planes 6", "--planes 3 map -"] {
      expect run_command(command, input: "grain a 0 0 0\ngrain b 3 0 0\nboundary a b\n")
        == refusal("--planes is only for exact and near")
    }
  })
}

test "the help describes --planes" {
  with_tool(() => {
    for command in ["", "exact", "near"] {
      expect run_command("{command} --help").stdout.contains("--planes N")
    }
  })
}
