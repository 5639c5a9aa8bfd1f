// Small scans for the command's tests. Reports name points and faces by number, so their order here
// is fixed.
import ../mesh { Mesh, Triangle }
import ../obj
import ../samples

// `points` and `faces` have the numbers of an OBJ file's lines, with commas between the lines.
pub fn obj_text(points: Str, faces: Str) -> Text {
  "v {points.replace(", ", "\nv ")}\nf {faces.replace(", ", "\nf ")}\n"
}

pub fn listed(points: Str, faces: Str) -> Mesh { obj.parse(obj_text(points, faces)) }

// Writes the meshes as one file, each with its own points.
pub fn text_of(meshes: [Mesh]) -> Text {
  mesh = samples.together(meshes)
  points = mesh.points.map(point => "{point.x} {point.y} {point.z}")
  faces = mesh.triangles.map(face => "{face.a + 1} {face.b + 1} {face.c + 1}")
  obj_text(points.join(", "), faces.join(", "))
}

// Two faces make each side: the left, bottom, back, top, right and front.
pub const box_faces =
  "1 4 3, 1 3 2, 1 2 6, 1 6 5, 2 3 7, 2 7 6, 3 4 8, 3 8 7, 5 6 7, 5 7 8, 4 1 5, 4 5 8"

// The corners are written as in a file. Point 1 is at `low`, and point 7 at `high`.
pub fn box(low: Str, high: Str) -> Mesh {
  ([x, y, z], [far_x, far_y, far_z]) = (coordinates(low), coordinates(high))
  ends =
    [x, far_x].map(at => "{at} {y} {z}, {at} {far_y} {z}, {at} {far_y} {far_z}, {at} {y} {far_z}")
  listed(ends.join(", "), box_faces)
}

// The tetrahedron that has the three edges at that box's low corner.
pub fn chip(low: Str, high: Str) -> Mesh {
  ([x, y, z], [far_x, far_y, far_z]) = (coordinates(low), coordinates(high))
  points = "{low}, {far_x} {y} {z}, {x} {far_y} {z}, {x} {y} {far_z}"
  listed(points, "1 3 2, 1 2 4, 2 3 4, 1 4 3")
}

fn coordinates(point: Str) -> [Str; 3] {
  [x, y, z] = point.words().list() else panic("a point has three")
  [x, y, z]
}

// Turns every face over by listing its corners from last to first.
pub fn backward(take mesh: Mesh) -> Mesh {
  for edit face in mesh.triangles { face = Triangle { ..face, a: face.c, c: face.a } }
  mesh
}

pub fn block() -> Mesh { box("0 0 0", "30 30 30") }

// A cube of side 6, with one of its top corners at that height.
pub fn cube_with_corner_at(height: F64) -> Mesh {
  var cube = box("0 0 0", "6 6 6")
  cube.points[6].z = height
  cube
}
