// What `csl map` accepts as a map: its faulty lines and its line endings.
import server/scenarios { CommandResult, run_command }
import ../main { map_refusal, with_tool }

with scenarios

table MapLine | text: Str {
  boundary    | "boundary a b"
  comment     | "# second scan"
  blank       | " "
  empty       | ""
}

table Ending | text: Str {
  lf         | "\n"
  crlf       | "\r\n"
  cr         | "\r"
}

fn carriage_return_refusal(line_number: Int) -> CommandResult {
  map_refusal("line {line_number}: a carriage return must have a line feed straight after it")
}

// Counts lines by line feeds.
fn line_of_bare_carriage_return(map: Str) -> Int? {
  before = map.replace("\r\n", "\n")
  at = try before.find('\r')
  before.first_bytes(at).count("\n") + 1
}

// Faulty maps

test "a map that's faulty, empty or unreadable is refused" {
  with_tool(() => {
    grains = "grain a 0 0 0\ngrain b 10 20 30\n"
    expect run_command(
      "map -",
      input: "# Grain B isn't defined\n{grains}\nboundary a b\nboundary a B\n",
    ) == map_refusal("line 6: grain B isn't defined")
    expect run_command("map -", input: "{grains}boundary a b 2.5\nboundary b a\n")
      == map_refusal("line 4: either every boundary has a length, or none does")
    expect run_command(
      "map - --radians",
      input: "grain a 0 0 6.28319\ngrain b 35.2 42.7 18.4\nboundary a b\n",
    ) == map_refusal("line 2: an angle must be a number from -6.3 to 6.3 radians")
    expect run_command("map -", input: grains) == map_refusal("the map has no boundaries")
    expect run_command("map missing.txt") == map_refusal(`"missing.txt": no such file or folder`)
  })
}

test "a line that can't be read is named ahead of an unknown grain above it" {
  with_tool(() => {
    expect run_command("map -", input: "boundary a c\ngrain a 0 0 0\ngrain b 30 0 0\ngrain c 1 2\n")
      == map_refusal("line 4: expected 'grain NAME PHI1 PHI PHI2' or 'boundary NAME NAME [LENGTH]'")
  })
}

// Line endings

test "a comment that ends in a carriage return can't hide the boundaries after it" {
  with_tool(() => {
    first_scan = "grain a 0 0 0\ngrain b 36.87 0 0\r\ngrain c 1 0 0\nboundary a c\n"
    expect run_command("map -", input: "{first_scan}# second scan\rboundary a b\rboundary a b\r")
      == carriage_return_refusal(5)
  })
}

test "however its lines end, a map's report has every boundary, or the map is refused" (
  lines: List<(MapLine, Ending)>,
) {
  map = "grain a 0 0 0\ngrain b 36.87 0 0\r\nboundary a b\n"
    + lines.map(((line, ending)) => "{line.text}{ending.text}").join("")
  with_tool(() => {
    run = run_command("map - --max-sigma 5", input: map)
    if line_of_bare_carriage_return(map) is some(line_number) {
      expect run == carriage_return_refusal(line_number)
    } else {
      count = map.count("boundary")
      expect run.exit_code == 0 and run.stdout.count("a\tb\t36.870\tΣ5\t0.000\n") == count
      expect run.stdout.ends_with("special\t{count}\t100.0\t100.0\n")
    }
  })
}

test "a carriage return is refused at every place in a map, unless a line feed follows it" {
  map = "# scan\ngrain a 0 0 0\r\n\n\tgrain b 30 0 0 \ngrain c 1 2 3\nboundary a b 2\n# end"
  at = each(0..=map.size)
  changed = "{map.first_bytes(at)}\r{map.last_bytes(map.size - at)}"
  with_tool(() => {
    run = run_command("map - --max-sigma 1", input: changed)
    if line_of_bare_carriage_return(changed) is some(line_number) {
      expect run == carriage_return_refusal(line_number)
    } else {
      expect run.exit_code == 0 and run == run_command("map - --max-sigma 1", input: map)
    }
  })
}
