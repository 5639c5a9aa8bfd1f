const three_points = "v 0 0 0\nv 1 0 0\nv 0 1 0\n"

const exported = """
  # from a scanner
  mtllib bone.mtl
  v 0 0 0 0.5 0.5 0.5
  v\t1.5e1  -2 +3 # a remark
  v 0 1 0\r

  vn 0 0 1
  f 1/1/1 2//1 3/2
  f -1 -2 -3
  """

test "reads what scanning software exports" {
  mesh = parse(exported)
  expect mesh.points == [vec3(0.0, 0.0, 0.0), vec3(15.0, -2.0, 3.0), vec3(0.0, 1.0, 0.0)]
  expect mesh.triangles.map(triangle => triangle.corners()) == [[0, 1, 2], [2, 1, 0]]
}

test "a byte-order mark is skipped, but only at the start" {
  expect parse("\u{feff}{exported}") == parse(exported)
  expect parse("\n\u{feff}{exported}") fails Invalid.line(2, :unknown_line)
}

test "lines about normals, textures, materials and groups change nothing" {
  line =
    each("vn 0 0 1", "vt 0 1", "vp 0.5", "g jaw", "o bone", "s off", "usemtl a", "mtllib a.mtl")
  expect parse("{three_points}{line}\nf 1 2 3") == parse("{three_points}f 1 2 3")
}

test "a face that names a point twice is set aside, and keeps its number" {
  mesh = parse("{three_points}f 1 1 2\nf 1 2 3")
  expect mesh.collapsed.map(face => face.number) == [1]
  expect mesh.triangles.map(triangle => triangle.number) == [2]
}

table BadLine      | text: Str         | problem: Problem {
  other_format     | "ply"             | :unknown_line
  line_element     | "l 1 2"           | :unknown_line
  curved_surface   | "surf 0 1 0 1"    | :unknown_line
  short_point      | "v 1 2"           | :bad_point
  decimal_comma    | "v 1,5 2 3"       | :bad_point
  joined_lines     | "v 1 2 3 f 1 2 3" | :bad_point
  huge             | "v 0 -1e61 0"     | :out_of_range
  just_too_large   | "v 1.1e60 0 0"    | :out_of_range
  short_face       | "f 1 2"           | :not_a_triangle
  quad             | "f 1 2 3 1"       | :not_a_triangle
  fraction         | "f 1 2 2.5"       | :bad_corner
  zero             | "f 0 1 2"         | :no_such_point
  past_the_end     | "f 1 2 4"         | :no_such_point
  before_the_start | "f 1 2 -4"        | :no_such_point
  behind_a_comment | "# a\rf 1 3 2"    | :lone_return
  behind_a_normal  | "vn 0 0 1f 1 3 2" | :unknown_line
  behind_a_group   | "g a\rf 1 3 2"    | :lone_return
}

test "a bad line is refused with its number" (bad: BadLine) {
  expect parse("{three_points}{bad.text}\nf 1 2 3") fails Invalid.line(4, bad.problem)
}

test "a coordinate has to be finite" {
  expect parse("v 0 0 {each("nan", "inf", "-inf", "1e999")}") fails Invalid.line(1, _)
}

test "a file without triangles is refused" {
  expect parse(each("", three_points, "v 0 0 0\nf 1 1 1")) fails Invalid.no_triangles
}

test "damaged input is refused, or names only points that it has" (position: u16, byte: u8?) {
  var input = copy exported.bytes
  index = Int(position) % input.size
  if byte is some(new) { input[index] = new } else { input.truncate(index) }
  mesh = parse(input) catch _ { return }
  expect mesh.triangles.all(triangle => triangle.corners().all(id => id < mesh.points.size))
}

test "a lost line break never hides a point or a face behind a line of numbers" {
  first = each(
    "v 1 2 3",
    "v 1 2 3 1",
    "f 1 2 3",
    "f 1/1/1 2/2/2 3/3/3",
    "vn 0 0 1",
    "vt 0.5",
    "vt 0 1",
    "vp 0.5",
    "s 1",
    "s off",
  )
  second = each("v 4 5 6", "f 1 3 2", "f 1//1 3//1 2//1")
  expect parse("{three_points}{first}{each("", " ")}{second}\nf 1 2 3") fails Invalid.line(4, _)
}

test "a sloppy normal is still no reason to refuse a file" {
  line =
    each("vn nan nan nan", "vn -1.#IND -1.#IND -1.#IND", "vn", "vt 0 1 0", "g left lower jaw bone")
  expect parse("{three_points}{line}\nf 1 2 3") == parse("{three_points}f 1 2 3")
}

test "a # anywhere in a point's line starts a comment, unless it's after a coordinate's point" {
  coordinates = "v {each("1.5 -2. 3.25", "1 2 -1.", ".5 2.e1 0.", "1. 2. 3.e2")}"
  line = coordinates + each("", " 1.", " 0.5 1. 1.")
  cut = each(0..=line.size)
  (before, rest) = (line[..cut], "\n{three_points}f 1 2 3")
  marked = "{before}#{each("", "QNAN0", "SNAN", "IND00e+000", "INF00 1 1 1", " a remark")}{rest}"
  expected = parse("{before}{rest}") catch _ { return expect_first_line_refused(marked) }
  if cut <= coordinates.size and before.ends_with(".") {
    expect_first_line_refused(marked)
  } else {
    expect parse(marked) == expected
  }
}

fn expect_first_line_refused(text: Str) { expect parse(text) fails Invalid.line(1, :bad_point) }
