// Reads a printed report back, and checks the rules of NOTES.md on it with the model. It calls none
// of the program's code.
import ./crystal { Lattice }
import ./model { Point, Turn }

// The second term allows for the error in the model's own floats.
fn rounds_to(exact: F64, printed: Str, places: Int) -> Bool {
  number = printed.to_float() else return false
  (number - exact).abs() <= 0.5 * 0.1.powi(places) + 1e-13 * exact
}

fn whole(text: Str) -> Int { text.to_int() else panic("'{text}' isn't a whole number") }

fn between(text: Str, start: Str, end: Str) -> Str {
  text.strip_prefix(start)?.strip_suffix(end) else panic("'{text}' isn't like '{start}…{end}'")
}

fn read_point(text: Str, start: Str, end: Str) -> Point {
  [x, y, z] =
    between(text, start, end).split(' ').map(word => whole(word)) else panic("not a point")
  [x, y, z]
}

// Reads the quaternion at the end of a line.
fn read_quaternion(line: Str) -> Turn {
  (_, some(parts)) = line.cut_text("quaternion ") else panic("no quaternion")
  [w, x, y, z] = parts.split(' ').map(word => whole(word)) else panic("not a quaternion")
  [w, x, y, z]
}

// Reads "1/n" or "all".
fn read_fraction(text: Str) -> Int {
  if text == "all" { return 1 }
  one_in = whole(between(text, "1/", ""))
  expect one_in > 1
  one_in
}

fn columns(line: Str) -> List<Str> {
  line.split_text("  ").map(column => column.trim()).filter(column => not column.is_empty())
}

pub fn expect_report_of(lattice: Lattice, rotation: Turn, report: Str, plane_count: Int = 6) {
  [class, matrix, cell, planes] = report.split_text("\n\n").list() else panic("not four sections")
  expect_class(rotation, class.lines())
  expect_matrix(rotation, matrix.lines())
  edges = expect_cell(lattice, rotation, cell.lines())
  expect_planes(lattice, rotation, edges, plane_count, planes.lines())
}

// Rule 6 of NOTES.md. `measured` is a quaternion of length 1.
pub fn expect_report_near(lattice: Lattice, measured: [F64; 4], tolerance: F64, report: Str) {
  (first, some(rest)) = report.cut('\n') else panic("no report")
  printed = between(first, "Deviation:     ", "°, within the tolerance of {tolerance}°")
  rotation = read_quaternion(rest.lines()[3])
  expect_report_of(lattice, rotation, rest)

  deviation = model.degrees_from(measured, rotation)
  expect rounds_to(deviation, printed, 9) and deviation <= tolerance
}

// The cosine of the angle is (w² − v²) / (w² + v²), where v is the length of the axis. By Niven's
// theorem, no other angle with a rational cosine can be written exactly in degrees.
fn exact_degrees(turn: Turn) -> Int? {
  w_squared = i128(turn[0]) * i128(turn[0])
  v_squared = turn[1..].sum(part => i128(part) * i128(part))
  for (degrees, twice_cosine) in [(60, 1), (90, 0), (120, -1), (180, -2)] {
    if 2 * (w_squared - v_squared) == i128(twice_cosine) * (w_squared + v_squared) {
      return if turn[0] < 0 { 360 - degrees } else { degrees }
    }
  }

  none
}

// Rule 10 of NOTES.md. A rotation's parts can have up to 18 digits here.
pub fn expect_true_angles(report: Str) {
  lines = report.lines()
  for text in [lines[0].cut_text(", ").1, lines[3].cut_text(": ").1] {
    description = text else panic("no description")
    expect_description(read_quaternion(description), description)
  }
}

fn expect_description(turn: Turn, text: Str) {
  [w, x, y, z] = turn
  turning = between(text, "", ", quaternion {w} {x} {y} {z}")
  if [x, y, z] == [0, 0, 0] {
    expect turning == "0°"
    return
  }

  (printed, some(axis)) = turning.cut_text("° about ") else panic("no axis")
  degrees = 2.0 * model.length([x, y, z]).atan2(F64(w)).to_degrees()
  places = if degrees < 0.1 { 9 } else { 4 }
  expect rounds_to(degrees, printed, places)
  match exact_degrees(turn) {
    some(exact) => expect printed == "{exact}"
    none => expect printed.cut('.').1?.size == places
  }

  expect read_point(axis, "[", "]") == model.in_lowest_terms([x, y, z])
}

// Rule 4 of NOTES.md, and the fraction in its rule 3.
fn expect_class(rotation: Turn, lines: [Str]) {
  [class, fraction] = lines else panic("not two lines")
  (name, some(description)) =
    between(class, "Class:         Σ", "").cut_text(", ") else panic("no description")
  expect name.trim_chars(ascii_set_where(c => c is 'a'..='z')) == "{model.sigma(rotation)}"
  expect_description(model.disorientation(rotation), description)
  expect read_fraction(between(fraction, "Shared sites:  ", "")) == model.sigma(rotation)
}

// Rule 1 of NOTES.md. A row of the matrix is where turning back takes one of A's axes.
fn expect_matrix(rotation: Turn, lines: [Str]) {
  expect lines.size == 4
  expect_description(rotation, between(lines[0], "Rotation from crystal A to B: ", ""))
  sigma = model.sigma(rotation)
  for at, axis in [[1, 0, 0], [0, 1, 0], [0, 0, 1]] {
    over = if sigma == 1 { "" } else { "/{sigma}" }
    row = columns(lines[at + 1]).map(entry => whole(between(entry, "", over)))
    expect row.map(entry => entry * model.norm(rotation))
      == model.turned_back(rotation, axis).map(entry => entry * sigma)
  }
}

fn units_per_edge(lattice: Lattice) -> Int {
  if lattice is :sc { 1 } else { 2 }
}

table cell_heading(lattice: Lattice) -> Str {
  :sc  => "Shared cell (simple cubic with edge a, coordinates in cube edges)"
  :bcc => "Shared cell (body-centered cubic with edge a, coordinates in half cube edges)"
  :fcc => "Shared cell (face-centered cubic with edge a, coordinates in half cube edges)"
}

// Rules 2 and 3 of NOTES.md. Returns the edges in A.
fn expect_cell(lattice: Lattice, rotation: Turn, lines: [Str]) -> [Point; 3] {
  expect lines.size == 5 and lines[0] == cell_heading(lattice)
  expect columns(lines[1]) == ["in A", "in B", "length"]
  var edges = [[0; 3]; 3]
  for at in 0..3 {
    [a_text, b_text, length] = columns(lines[at + 2]) else panic("not three columns")
    (in_a, in_b) = (read_point(a_text, "[", "]"), read_point(b_text, "[", "]"))
    expect model.is_site(lattice, in_a) and model.is_site(lattice, in_b)
    expect in_b.map(n => n * model.norm(rotation)) == model.turned_back(rotation, in_a)[..]
    expect rounds_to(
      model.length(in_a) / F64(units_per_edge(lattice)),
      between(length, "", " a"),
      3,
    )
    edges[at] = in_a
  }

  // Shared edges that hold just Σ sites can't have missed a shared one.
  [a, b, c] = edges
  expect model.dot(model.cross(a, b), c) * model.sites_per_cube(lattice)
    == model.sigma(rotation) * units_per_edge(lattice).pow(3)

  expect model.norm(a) <= model.norm(b) <= model.norm(c)
  for [i, j, k] in model.cube_of_points(-2, 2) {
    site = [0, 1, 2].map(at => i * a[at] + j * b[at] + k * c[at])
    if j != 0 { expect model.norm(site) >= model.norm(b) }
    if k != 0 { expect model.norm(site) >= model.norm(c) }
  }

  edges
}

// Rule 5 of NOTES.md, and each plane's indices and fractions.
fn expect_planes(lattice: Lattice, rotation: Turn, edges: [Point; 3], count: Int, lines: [Str]) {
  expect lines[0] == "Most densely shared planes"
  expect columns(lines[1])
    == ["in A", "in B", "area per shared site", "A's sites shared", "B's sites shared"]
  rows = lines[2..].map(line => columns(line))
  expect Set.of(rows.map(row => read_point(row[0], "(", ")"))).size == rows.size

  units_per_face = F64(units_per_edge(lattice).pow(2))
  last = between(rows[rows.size - 1][2], "", " a²").to_float() else panic("not an area")
  nearby = model.plane_areas(edges[0], edges[1], edges[2], (last + 1.0) * units_per_face)
  expected = nearby.filter(area => model.norm(area) <= model.norm(nearby[count - 1]))
  expect rows.size == expected.size

  for at, row in rows {
    [a_text, b_text, area_text, share_of_a, share_of_b] = row else panic("not five columns")
    (in_a, in_b) = (read_point(a_text, "(", ")"), read_point(b_text, "(", ")"))
    expect expected.any(
      area => model.in_lowest_terms(area) == in_a and model.norm(area) == model.norm(expected[at])
    )
    expect in_b == model.in_lowest_terms(model.turned_back(rotation, in_a))

    area = model.length(expected[at]) / units_per_face
    expect rounds_to(area, between(area_text, "", " a²"), 3)
    for (indices, share) in [(in_a, share_of_a), (in_b, share_of_b)] {
      expect (area / model.area_per_site(lattice, indices) - F64(read_fraction(share))).abs() < 1e-6
    }
  }
}
