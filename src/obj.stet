// Reads the points and triangles of a Wavefront OBJ file, a line at a time.
import vectors { vec3 }
import ./mesh { Mesh, PointId }

// Measuring an area takes the fourth power of a length, which has to fit in an F64.
const max_coordinate = 1e60

// These say how to draw or group the faces, and don't change the surface. The first kind has up to
// three values, and the second has names.
const drawing_keywords: List<Text> = ["vn", "vt", "vp", "s"]
const naming_keywords: List<Text> = ["g", "o", "usemtl", "mtllib"]

pub const byte_order_mark = "\u{feff}"

pub table Problem | message: Str {
  unknown_line    | "expected a point (v X Y Z) or a triangle (f A B C)"
  bad_point       | "a point needs three numbers, as in: v 1.5 0 -2"
  out_of_range    | "a coordinate has to be between -1e60 and 1e60"
  not_a_triangle  | "a face needs exactly three corners, so export the scan as triangles"
  bad_corner      | "a corner has to be a point's number"
  no_such_point   | "a corner names a point that isn't listed above it (the first point is 1)"
  lone_return     | "a line has to end with LF or CR LF, and not with just CR"
}

pub type Invalid = line(number: Int, problem: Problem) | no_triangles

pub fn Invalid.message(self) -> Text {
  match self {
    :line(number, problem) => "line {number}: {problem.message}"
    :no_triangles => "there are no triangles to inspect"
  }
}

pub type Parser { mesh: Mesh, line_number: Int }

pub fn Parser.new() -> Parser { Parser { mesh: Mesh {}, line_number: 0 } }

pub fn Parser.add_line(edit self, line: [u8]) {
  @line_number += 1

  // A comment or a group's name would hide the points and faces that follow it.
  if line.trim().has('\r') { fail Invalid.line(@line_number, :lone_return) }

  if has_failed_measurement(line) { fail Invalid.line(@line_number, :bad_point) }
  add_statement(edit @mesh, statement(line).words().list()) catch problem {
    fail Invalid.line(@line_number, problem)
  }
}

pub fn Parser.finish(take self) -> Mesh {
  if @mesh.triangles.is_empty() { fail Invalid.no_triangles }
  @mesh
}

// Reads a whole file that's in memory.
pub fn parse(text: [u8]) -> Mesh {
  claim if succeeds { Parser.add_line never failed }

  var parser = Parser()
  for line in (text.strip_prefix(byte_order_mark) else text).split('\n') { parser.add_line(line) }
  parser.finish()
}

// A line without its comment.
pub fn statement(line: [u8]) -> [u8] { line.cut('#').0 }

// Older Windows programs write nan as 1.#QNAN0 or -1.#IND00, which would pass for a number and a
// comment.
fn has_failed_measurement(line: [u8]) -> Bool {
  (before, some(_)) = line.cut('#') else return false
  before.ends_with(".") and before.words().first() == "v".bytes and before.words().count() <= 4
}

fn add_statement(edit mesh: Mesh, words: [[u8]]) {
  keyword = words.first() else return
  values = words[1..]
  if keyword == "v" {
    // Scanners often put a color after the coordinates.
    [x, y, z, ..] = values else fail Problem.bad_point
    if values[3..].any(word => word.to_float() is none) { fail Problem.bad_point }
    mesh.points.push(vec3(coordinate(x), coordinate(y), coordinate(z)))
  } else if keyword == "f" {
    [a, b, c] = values else fail Problem.not_a_triangle
    count = mesh.points.size
    corners = [corner(a, count), corner(b, count), corner(c, count)]
    mesh.add_face(corners, u32(mesh.face_count() + 1))
  } else if drawing_keywords.any(ignored => keyword == ignored.bytes) {
    // Any more could be a point or a face that has lost its line break.
    if values.size > 3 { fail Problem.unknown_line }
  } else if not naming_keywords.any(ignored => keyword == ignored.bytes) {
    fail Problem.unknown_line
  }
}

fn coordinate(word: [u8]) -> F64 {
  value = word.to_float() else fail Problem.bad_point
  if value.is_nan() or value.abs() > max_coordinate { fail Problem.out_of_range }
  value
}

// A corner is written as POINT or POINT/TEXTURE/NORMAL. A negative number counts back from the
// latest point.
fn corner(word: [u8], point_count: Size) -> PointId {
  claim if succeeds { result < point_count }

  number = word.cut('/').0.to_int() else fail Problem.bad_corner
  if number == 0 or number > point_count or number < -point_count { fail Problem.no_such_point }
  u32(if number > 0 { number - 1 } else { point_count + number })
}
