// A scan's points and triangles, as its file lists them.
import math
import vectors
import extra/space { Bounds }
import extra/space/bvh

pub type Point = vectors.Vec3<F64>

// A position in the mesh's list of points. Files and reports count from 1, and this counts from 0.
pub type PointId = u32

// Seen from the front, a triangle's corners run counterclockwise. `number` counts the file's faces
// from 1.
pub data Triangle { a: PointId, b: PointId, c: PointId, number: u32 }
  where a != b and b != c and c != a

// A face that names a point twice isn't a triangle, so it uses no edges and belongs to no piece.
pub data CollapsedFace { corners: [PointId; 3], number: u32 }

pub data Mesh {
  points: List<Point> = [],
  triangles: List<Triangle> = [],
  collapsed: List<CollapsedFace> = [],
}

pub fn Mesh.face_count(self) -> Int { @triangles.size + @collapsed.size }

pub fn Mesh.add_face(edit self, corners: [PointId; 3], number: u32) {
  [a, b, c] = corners
  if a != b and b != c and c != a {
    @triangles.push(Triangle { a, b, c, number })
  } else {
    @collapsed.push(CollapsedFace { corners, number })
  }
}

pub fn Triangle.corners(self) -> [PointId; 3] { [@a, @b, @c] }
pub fn Triangle.turned(self) -> Triangle { Triangle { ..self, b: @c, c: @b } }

pub fn Mesh.face(self, index: Size) -> Face { @face_of(@triangles[index]) }

pub fn Mesh.face_of(self, triangle: Triangle) -> Face {
  Face { a: @points[triangle.a], b: @points[triangle.b], c: @points[triangle.c] }
}

// Whether any triangle uses each point.
pub fn Mesh.used_points(self) -> List<Bool> {
  var is_used = List.filled(@points.size, false)
  for triangle in @triangles {
    for id in triangle.corners() { is_used[id] = true }
  }

  is_used
}

// For finding the triangles that are near a box or a ray.
pub fn Mesh.box_tree(self) -> bvh.Tree {
  bvh.new(List.filled_by(@triangles.size, index => @face(index).bounds()))
}

// In these measurements, `members` are indexes into the mesh's triangles.
pub fn Mesh.area(self, members: [Size]) -> F64 {
  math.sum_of(members, index => @face(index).area())
}

pub fn Mesh.bounds(self, members: [Size]) -> Bounds<F64> {
  var bounds = Bounds.empty<F64>()
  for index in members { bounds = bounds.union(@face(index).bounds()) }
  bounds
}

// A triangle's corners, as positions.
pub data Face { a: Point, b: Point, c: Point }

pub fn Face.corners(self) -> [Point; 3] { [@a, @b, @c] }
pub fn Face.bounds(self) -> Bounds<F64> { Bounds.from_points(@corners()) }
pub fn Face.center(self) -> Point { (@a + @b + @c) / 3.0 }

pub fn Face.area(self) -> F64 { @area_vector().length() }

// It points to the face's front, and its length is the face's area.
pub fn Face.area_vector(self) -> Point {
  // From the tip of a spike, rounding makes the other two corners look like one.
  is_tip = (@c - @b).length_squared() < 1e-12 * (@b - @a).length_squared()
  normal = if is_tip { Face { a: @b, b: @c, c: @a }.normal() } else { @normal() }
  normal / 2.0
}

// Its length is twice the face's area.
pub fn Face.normal(self) -> Point { (@b - @a).cross(@c - @a) }
