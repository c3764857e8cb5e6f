// The refusal of an option that's short of numbers, such as `--axis 1 1`.
import server/scenarios { run_command, write_file }
import ../main { map_refusal, refusal, with_tool }

with scenarios

const some_numbers = ["-35.2", "1", "-.5", "+2", "-1e1", "20"]

// Each option that the help shows with several values, and its names for those.
fn options_of_several_values() -> List<(Text, List<Text>)> {
  usages = run_command("near --help").stdout.lines().map(line => line.trim().cut_text("  ").0)
  usages
    .map(usage => usage.words().map(word => "{word}"))
    .filter(words => words.size > 2 and words[0].starts_with("--"))
    .map(words => (words[0], copy words[1..]))
}

test "an axis, Euler angles or a quaternion that are short of numbers get the blame" {
  with_tool(() => {
    for axis in ["1,1,1", "1 1"] {
      expect run_command("near --angle 60 --axis {axis} -t 2")
        == refusal("--axis takes 3 numbers, with spaces between them: U V W")
    }

    expect run_command("near --euler 35.20 -42.70 18.40 89.95 65.32 -t 2")
      == refusal("--euler takes 6 numbers, with spaces between them: A1 A A2 B1 B B2")
    expect run_command("near --quaternion 3 1 1 -t 2")
      == refusal("--quaternion takes 4 numbers, with spaces between them: W X Y Z")
  })
}

test "a short option is refused even if it's given again in full" {
  with_tool(() => {
    expect run_command("near --angle 60 --axis 1 1 -lfcc --axis 1 1 1 -t 2")
      == refusal("--axis takes 3 numbers, with spaces between them: U V W")
  })
}

test "an option that's short of numbers is named with what it takes, wherever it stands" {
  others = ["-l fcc", "near", "--angle 60", "-t 2", "--radians", "--planes=1", "--axis 1 1 1"]
  (place, not_a_number) = (each(0..=others.size), each("", "1,1,1", "--"))
  (before, after) = (others[..place].join(" "), others[place..].join(" "))
  with_tool(() => {
    options = options_of_several_values()
    expect options.size >= 3
    for (option, values) in options {
      takes = "{values.size} numbers, with spaces between them: {values.join(" ")}"
      for count in 0..values.size {
        numbers = some_numbers[..count].join(" ")
        expect run_command("{before} {option} {numbers} {not_a_number} {after}")
          == refusal("{option} takes {takes}")
      }
    }
  })
}

test "an option isn't blamed when it has its numbers, or isn't near's, or help is asked for" {
  with_tool(() => {
    for (option, count) in [("--angle 60 --axis", 3), ("--quaternion", 4), ("--euler", 6)] {
      given = "{option} {some_numbers[..count].join(" ")}"
      expect run_command("near {given} -t 9").exit_code == 0
      expect run_command("near {given}") == refusal("--tolerance is needed")
      expect run_command("near {given} -t 9 -- --axis") == refusal("it doesn't take any operands")
    }

    expect run_command("exact 3 1 1 1 --axis 1") == refusal("unknown option --axis")
    expect run_command("map -- --euler") == map_refusal(`"--euler": no such file or folder`)
    expect run_command("near --help --axis 1") == run_command("near --help")
  })
}

test "a map whose file is named near is still a map" {
  with_tool(() => {
    write_file("near", "grain a 0 0 0\ngrain b 30 0 0\nboundary a b\n")
    expect run_command("map near").exit_code == 0
    expect run_command("map near --axis 1 1 1") == refusal("unknown option --axis")

    // This wording is the open question in NOTES.md.
    expect run_command("map near --axis 1")
      == refusal("--axis takes 3 numbers, with spaces between them: U V W")
  })
}
