fn boundaries_of(text: [u8]) -> List<Boundary> {
  var map = GrainMap {}, euler = EulerReader(:degrees)
  for line in text.split('\n') { map.add_line(line, edit euler) }
  map.boundaries()
}

fn refusal_of(text: [u8]) -> Refusal? {
  _ = boundaries_of(text) catch Refusal(refusal) { return refusal }
  none
}

const two_grains = "grain a 0 0 0\ngrain b 30 0 0\n"

test "boundaries keep their order and their repeats, and may come before their grains" {
  boundaries = boundaries_of("boundary b a\nboundary a b\n{two_grains}boundary a b")
  expect boundaries.map(one => "{one.a} {one.b}") == ["b a", "a b", "a b"]
  expect boundaries.all(one => one.length == Length.one())
  expect boundaries.map(one => one.rotation.rounded_deviation([1, 0, 0, 1])) == [120.0, 60.0, 60.0]
}

test "only spaces and tabs separate fields, and a name is any other text" {
  name = each("A", "#1", "grain", "Σ3", "x\u{a0}y", "x\u{c}y", "-1.5")
  [boundary] = boundaries_of("{two_grains} \tgrain\t\t{name}  1 2e0 +.3 \nboundary a {name}\t2.5\t")
    else panic("there's one boundary")
  expect boundary.b == name and boundary.length == Length.read("2.5")
}

test "blank lines and comments are skipped but counted, and a comment needn't be UTF-8" {
  micro: [u8] = [0xb5]
  expect refusal_of(concat(["\n \t\n\t#grain\n# ", micro, "m\ngrain ", micro, " 0 0 0"]))
    == :faulty_line(5, :not_utf8)
}

test "a faulty line is named" {
  (line, fault) = each(
    ("grain c 1 2", Fault.malformed),
    ("grain c 1 2 3 4", :malformed),
    ("Grain c 1 2 3", :malformed),
    ("boundary a", :malformed),
    ("boundary a b 1 # twin", :malformed),
    ("grain c 1 two 3", :bad_angle(:degrees)),
    ("grain c nan 2 3", :bad_angle(:degrees)),
    ("grain c 1 2 -360.01", :bad_angle(:degrees)),
    ("grain c 1e999 2 3", :bad_angle(:degrees)),
    ("boundary a b 0", :bad_length),
    ("grain a 0 0 0", :second_definition("a")),
    ("boundary A b 1", :unknown_grain("A")),
    ("boundary a B 1", :unknown_grain("B")),
    ("boundary b b 1", :same_grain("b")),
    ("boundary a b", :mixed_lengths),
  )
  expect refusal_of("{two_grains}boundary a b 1\n{line}\nboundary a b 1") == :faulty_line(4, fault)
}

expect refusal_of("{two_grains}boundary a b\nboundary a b 1") == :faulty_line(4, :mixed_lengths)
expect refusal_of(two_grains) == :no_boundaries and refusal_of("") == :no_boundaries

// The line that can't be read may be the missing definition.
expect refusal_of("boundary a c\n{two_grains}grain c 1 2") == :faulty_line(4, :malformed)
