// Reads a measured map of grains and the boundaries between them.
import io
import ./euler { EulerReader }
import ./length { Length }
import ./measured { Measured, Unit }

// `rotation` is from grain A to grain B.
pub data Boundary { a: Text, b: Text, rotation: Measured, length: Length }

// Lines count from 1.
pub type Refusal = faulty_line(Int, Fault) | no_boundaries

pub type Fault =
  | bare_carriage_return
  | not_utf8
  | malformed
  | bad_angle(Unit)
  | bad_length
  | second_definition(Text)
  | unknown_grain(Text)
  | same_grain(Text)
  | mixed_lengths

pub Refusal is Shown {
  fn text(self) -> LogLine {
    match self {
      :faulty_line(line_number, fault) => "line {line_number}: {fault.message()}"
      :no_boundaries => "the map has no boundaries"
    }
  }
}

fn Fault.message(self) -> LogLine {
  match self {
    :bare_carriage_return => "a carriage return must have a line feed straight after it"
    :not_utf8 => "the text isn't UTF-8"
    :malformed => "expected 'grain NAME PHI1 PHI PHI2' or 'boundary NAME NAME [LENGTH]'"
    :bad_angle(unit) => "an angle must be a number {unit.range}"
    :bad_length => "a length must be a decimal from 1e-12 to 1e12"
    :second_definition(name) => "grain {name} is already defined"
    :unknown_grain(name) => "grain {name} isn't defined"
    :same_grain(name) => "grain {name} can't border itself"
    :mixed_lengths => "either every boundary has a length, or none does"
  }
}

// Returns the boundaries in input order. It reads standard input if there's no path.
pub fn read_boundaries(path: Path?, edit euler: EulerReader) -> List<Boundary> {
  var map = GrainMap {}
  io.reader_or_stdin(path).each_line(line => map.add_line(line, edit euler))
  map.boundaries()
}

// A boundary as it was typed. Its grains may be defined further down.
data Listed { line_number: Int, a: Text, b: Text, length: Length? }

// The lines that have been read so far.
type GrainMap {
  line_count: Int = 0,
  grains: Map<Text, Measured> = Map(),
  listed: List<Listed> = [],
}

const separators = ascii_set(" \t")

// Takes the next line, without its LF or CRLF.
fn GrainMap.add_line(edit self, line: [u8], edit euler: EulerReader) {
  @line_count += 1

  // Comments are checked too, since what looks like the next line would be part of the comment.
  if line.has('\r') { fail Refusal.faulty_line(@line_count, :bare_carriage_return) }

  content = line.trim_chars(separators)
  if content.is_empty() or content.starts_with("#") { return }
  @add_fields(content, edit euler) catch Fault(fault) {
    fail Refusal.faulty_line(@line_count, fault)
  }
}

fn GrainMap.add_fields(edit self, line: [u8], edit euler: EulerReader) {
  text = line.utf8() else fail Fault.not_utf8
  match text.split_in(separators).filter(field => not field.is_empty()) {
    ["grain", name, first, tilt, last] => @add_grain(name, [first, tilt, last], edit euler)
    ["boundary", a, b] => @add_boundary(a, b, none)
    ["boundary", a, b, length] =>
      @add_boundary(a, b, Length.read(length) else fail Fault.bad_length)
    else => fail Fault.malformed
  }
}

fn GrainMap.add_grain(edit self, name: Str, fields: [Str; 3], edit euler: EulerReader) {
  var angles = [0.0; 3]
  for at, field in fields {
    angles[at] = field.to_float() else fail Fault.bad_angle(euler.unit)
  }

  orientation = euler.orientation(angles) else fail Fault.bad_angle(euler.unit)
  if @grains.has(name) { fail Fault.second_definition(name) }
  @grains[name] = orientation
}

fn GrainMap.add_boundary(edit self, a: Str, b: Str, take length: Length?) {
  if a == b { fail Fault.same_grain(a) }
  if @listed.first() is some(first) and (first.length is none) != (length is none) {
    fail Fault.mixed_lengths
  }

  @listed.push(Listed { line_number: @line_count, a, b, length })
}

// Call this once every line has been added.
fn GrainMap.boundaries(self) -> List<Boundary> {
  if @listed.is_empty() { fail Refusal.no_boundaries }
  @listed.map(listed => {
    Listed { line_number, a, b, length } = listed
    rotation = @orientation(a, line_number).turn_to(@orientation(b, line_number))
    Boundary { a, b, rotation, length: length else Length.one() }
  })
}

fn GrainMap.orientation(self, name: Str, line_number: Int) -> Measured {
  @grains.get(name) else fail Refusal.faulty_line(line_number, :unknown_grain(name))
}
