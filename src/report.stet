// What the command prints.
import big { Integer }
import decimal
import unicode
import ./bicrystal { Bicrystal }
import ./catalog { Catalog, Verdict }
import ./census { Census, Classified, Row }
import ./class { Class }
import ./crystal { Lattice }
import ./grain_map { Boundary }
import ./length
import ./matrix { Matrix }
import ./measured
import ./planes { PlaneCount }
import ./quaternion { Quaternion }
import ./search { Match, Tolerance }

pub fn exact(lattice: Lattice, rotation: Quaternion, plane_count: PlaneCount) -> Text {
  require not rotation.is_zero()

  pair = Bicrystal(lattice, rotation)
  sections = [
    class_section(Class.of_rotation(rotation), pair),
    matrix_section(rotation, pair.b.axes),
    cell_section(pair),
    planes_section(pair, plane_count),
  ]
  sections.join("\n")
}

pub fn near(lattice: Lattice, found: Match, tolerance: Tolerance, plane_count: PlaneCount) -> Text {
  (deviation, limit) = (found.capped_deviation.without_exponent(), tolerance.without_exponent())
  "Deviation:     {deviation}°, within the tolerance of {limit}°\n"
    + exact(lattice, found.rotation(), plane_count)
}

// The Σ that a match was chosen by is the one in its name and the one in its shared fraction.
pub proof fn sigmas_agree(lattice: Lattice, found: Match) {
  spec rotation = found.rotation()

  require not rotation.is_zero()
  require Class.of_rotation(rotation).sigma() returns _,
    Bicrystal(lattice, rotation).sigma() returns _

  claim Class.of_rotation(rotation).sigma().value() == found.sigma
  claim Bicrystal(lattice, rotation).sigma().value() == found.sigma
}

pub fn map(catalog: Catalog, boundaries: [Boundary]) -> Text {
  var text = "A\tB\tAngle\tClass\tDeviation\n"
  var classified = List<Classified>()
  for boundary in boundaries {
    verdict = catalog.classify(boundary.rotation)
    text.add(boundary_row(catalog, boundary, verdict))
    classified.push(Classified { class: verdict.fit?.at, length: boundary.length })
  }

  census = Census(catalog, classified)
  text.add("\nClass\tCount\t% by count\t% by length\n")
  for row in census.classes + [census.general, census.special] {
    text.add(census_row(row, census.all))
  }

  text
}

fn boundary_row(catalog: Catalog, boundary: Boundary, verdict: Verdict) -> Text {
  class = match verdict.fit {
    some(fit) => "{catalog.entries[fit.at].name}\t{map_angle(fit.true_deviation)}"
    none => "general\t-"
  }

  "{boundary.a}\t{boundary.b}\t{map_angle(verdict.angle)}\t{class}\n"
}

// An exact half goes up, even if the floats' error has left it just short.
fn map_angle(angle: F64) -> Text { (angle + measured.max_error).to_fixed(3) }

fn census_row(row: Row, all: Row) -> Text {
  by_count = length.share(Integer.from_int(row.count), Integer.from_int(all.count))
  by_length = row.length.share_of(all.length)
  "{row.name}\t{row.count}\t{decimal.text(by_count, 1)}\t{decimal.text(by_length, 1)}\n"
}

fn class_section(class: Class, pair: Bicrystal) -> Text {
  "Class:         {class.name()}, {describe(class.disorientation)}\n"
    + "Shared sites:  {fraction(pair.sigma())}\n"
}

fn matrix_section(rotation: Quaternion, matrix: Matrix) -> Text {
  Matrix { x, y, z, denominator } = matrix
  over = if denominator.to_int() == 1 { "" } else { "/{denominator}" }
  rows = [[x.x, y.x, z.x], [x.y, y.y, z.y], [x.z, y.z, z.z]]
  section(
    "Rotation from crystal A to B: {describe(rotation)}",
    rows.map(row => row.map(entry => "{entry}{over}")),
  )
}

fn cell_section(pair: Bicrystal) -> Text {
  lattice = pair.a.lattice
  var rows: List<List<Text>> = [["in A", "in B", "length"]]
  for edge in [pair.cell.a, pair.cell.b, pair.cell.c] {
    length = root_over(edge.squared_length(), lattice.units_per_edge)
    rows.push(["[{edge}]", "[{pair.b.coordinates(edge)}]", "{length} a"])
  }

  section("Shared cell ({lattice.title} with edge a, coordinates in {lattice.unit})", rows)
}

fn planes_section(pair: Bicrystal, count: PlaneCount) -> Text {
  var rows: List<List<Text>> = [
    ["in A", "in B", "area per shared site", "A's sites shared", "B's sites shared"],
  ]
  for plane in planes.densest(pair.cell, count) {
    area = root_over(plane.squared_area, pair.a.lattice.units_per_edge.pow(2))
    rows.push([
      "({pair.a.miller_indices(plane.area)})",
      "({pair.b.miller_indices(plane.area)})",
      "{area} a²",
      fraction(plane.sigma(pair.a)),
      fraction(plane.sigma(pair.b)),
    ])
  }

  section("Most densely shared planes", rows)
}

fn section(heading: Str, rows: [List<Text>]) -> Text {
  var text = "{heading}\n"
  for line in unicode.format_table(rows, rows[0].map(_ => unicode.Align.right)).lines() {
    text.add("  {line}\n")
  }

  text
}

fn describe(rotation: Quaternion) -> Text {
  axis = rotation.axis()
  if axis.leading_sign() == 0 { return "0°, quaternion {rotation}" }
  "{degrees(rotation)} about [{axis.in_lowest_terms()}], quaternion {rotation}"
}

// A rounded angle keeps its zeros, so that it doesn't pass for an exact one. Small angles get more
// places.
fn degrees(rotation: Quaternion) -> Text {
  angle = rotation.degrees()
  places = if rotation.has_whole_angle() { 0 } else if angle < 0.1 { 9 } else { 4 }
  "{angle.to_fixed(places)}°"
}

fn fraction(one_in: Integer) -> Text {
  if one_in.to_int() == 1 { "all" } else { "1/{one_in}" }
}

// Writes √square / divisor to three places. It uses no floats, since the square can be any size.
fn root_over(square: Integer, divisor: Int) -> Text {
  twice_thousandths = square.mul_int(2000 * 2000).magnitude.sqrt().to_integer()
  thousandths = twice_thousandths.div_rounded(Integer.from_int(2 * divisor), :half_up)
    else panic("a unit isn't zero")
  digits = "{thousandths}".pad_start(4, '0')
  "{digits.first_bytes(digits.size - 3)}.{digits.last_bytes(3)}"
}

expect root_over(Integer.from_int(2), 2) == "0.707"
expect root_over(Integer.from_int(7), 1) == "2.646"
expect root_over(Integer.from_int(10).pow(40), 4) == "25000000000000000000.000"

expect degrees(Quaternion(0, 1, 0, 0)) == "180°"
  and degrees(Quaternion(3, 1, 0, 0)) == "36.8699°"
  and degrees(Quaternion(57_295_780, 1, 0, 0)) == "0.000002000°"
