// Small scans for the command's tests. Reports name points and faces by number, so their order here
// is fixed.
import ../mesh { Mesh, Triangle }
import ../obj
import ../samples

// `points` and `faces` have the numbers of an OBJ file's lines, with commas between the lines.
pub fn obj_text(points: Str, faces: Str) -> Text {
  "v {points.replace(", ", "\nv ")}\nf {faces.replace(", ", "\nf ")}\n"
}

pub fn listed(points: Str, faces: Str) -> Mesh { obj.parse(obj_text(points, faces)) }

// Writes the meshes as one file, each with its own points.
pub fn text_of(meshes: [Mesh]) -> Text {
  mesh = samples.together(meshes)
  points = mesh.points.map(point => "{point.x} {point.y} {point.z}")
  faces = mesh.triangles.map(face => "{face.a + 1} {face.b + 1} {face.c + 1}")
  obj_text(points.join(", "), faces.join(", "))
}

// Two faces make each side: the left, bottom, back, top, right and front.
pub const box_faces =
  "1 4 3, 1 3 2, 1 2 6, 1 6 5, 2 3 7, 2 7 6, 3 4 8, 3 8 7, 5 6 7, 5 7 8, 4 1 5, 4 5 8"

// The corners are written as in a file. Point 1 is at `low`, and point 7 at `high`.
pub fn box(low: Str, high: Str) -> Mesh {
  ([x, y, z], [far_x, far_y, far_z]) = (coordinates(low), coordinates(high))
  ends =
    [x, far_x].map(at => "{at} {y} {z}, {at} {far_y} {z}, {at} {far_y} {far_z}, {at} {y} {far_z}")
  listed(ends.join(", "), box_faces)
}

// The tetrahedron that has the three edges at that box's low corner.
pub fn chip(low: Str, high: Str) -> Mesh {
  ([x, y, z], [far_x, far_y, far_z]) = (coordinates(low), coordinates(high))
  points = "{low}, {far_x} {y} {z}, {x} {far_y} {z}, {x} {y} {far_z}"
  listed(points, "1 3 2, 1 2 4, 2 3 4, 1 4 3")
}

fn coordinates(point: Str) -> [Str; 3] {
  [x, y, z] = point.words().list() else panic("a point has three")
  [x, y, z]
}

// Turns every face over by listing its corners from last to first.
pub fn backward(take mesh: Mesh) -> Mesh {
  for edit face in mesh.triangles { face = Triangle { ..face, a: face.c, c: face.a } }
  mesh
}

pub fn block() -> Mesh { box("0 0 0", "30 30 30") }

// A rib that faces inward, with four rings of four points. It lacks the bottom of its middle third.
pub const inward_rib_faces =
  "1 3 4, 1 2 3, 1 6 2, 1 5 6, 2 7 3, 2 6 7, 3 8 4, 3 7 8, 4 5 1, 4 8 5, "
    + "6 11 7, 6 10 11, 7 12 8, 7 11 12, 8 9 5, 8 12 9, 9 14 10, 9 13 14, 10 15 11, 10 14 15, "
    + "11 16 12, 11 15 16, 12 13 9, 12 16 13, 13 15 14, 13 16 15"

pub const tetrahedron = "v 0 0 0\nv 6 0 0\nv 0 6 0\nv 0 0 6\nf 1 3 2\nf 1 2 4\nf 1 4 3\nf 2 3 4\n"

pub const chipped = """
  # A block with its top missing, one face flipped, and a speck above the gap.
  v 0 0 0
  v 30 0 0
  v 0 30 0
  v 30 30 0
  v 0 0 30
  v 30 0 30
  v 0 30 30
  v 30 30 30
  f 1 4 3
  f 1 4 2
  f 1 2 6
  f 1 6 5
  f 3 7 8
  f 3 8 4
  f 1 5 7
  f 1 7 3
  f 2 4 8
  f 2 8 6

  v 15 15 31
  v 15.6 15 31
  v 15 15.6 31
  v 15 15 31.6
  f 9 11 10
  f 9 10 12
  f 9 12 11
  f 10 11 12

  """
