// A scan's points and triangles, as its file lists them.
import vectors

pub type Point = vectors.Vec3<F64>

// A position in the mesh's list of points. Files and reports count from 1, and this counts from 0.
pub type PointId = u32

// Seen from the front, a triangle's corners run counterclockwise. `number` counts the file's faces
// from 1.
pub data Triangle { a: PointId, b: PointId, c: PointId, number: u32 }
  where a != b and b != c and c != a

// A face that names a point twice isn't a triangle, so it uses no edges and belongs to no piece.
pub data CollapsedFace { corners: [PointId; 3], number: u32 }

pub data Mesh {
  points: List<Point> = [],
  triangles: List<Triangle> = [],
  collapsed: List<CollapsedFace> = [],
}

pub fn Mesh.face_count(self) -> Int { @triangles.size + @collapsed.size }

pub fn Mesh.add_face(edit self, corners: [PointId; 3], number: u32) {
  [a, b, c] = corners
  if a != b and b != c and c != a {
    @triangles.push(Triangle { a, b, c, number })
  } else {
    @collapsed.push(CollapsedFace { corners, number })
  }
}

pub fn Triangle.corners(self) -> [PointId; 3] { [@a, @b, @c] }
