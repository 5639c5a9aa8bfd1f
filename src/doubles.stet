// Points that are listed more than once, as they are along a seam between two scans.
import ./edges { Edge, user_count }
import ./mesh { Mesh, Point, PointId }

// 0 and -0 are the same. `identical` only adds NaN, which no scan has.
spec fn is_same_coordinate(a: F64, b: F64) -> Bool { a == b or identical(a, b) }

spec fn is_same_place(points: [Point], a: PointId, b: PointId) -> Bool {
  points.get(a) is some(one)
    and points.get(b) is some(other)
    and is_same_coordinate(one.x, other.x)
    and is_same_coordinate(one.y, other.y)
    and is_same_coordinate(one.z, other.z)
}

spec fn lie_together(points: [Point], one: Edge, other: Edge) -> Bool {
  (is_same_place(points, one.low, other.low) and is_same_place(points, one.high, other.high))
    or (is_same_place(points, one.low, other.high) and is_same_place(points, one.high, other.low))
}

// Whether two different open edges lie in the same place.
pub spec fn has_unjoined_seam(mesh: Mesh) -> Bool {
  any one: Edge {
    any other: Edge {
      one != other
        and user_count(mesh.triangles, one) == 1
        and user_count(mesh.triangles, other) == 1
        and lie_together(mesh.points, one, other)
    }
  }
}

// Returns each set of points that triangles use and that have exactly the same coordinates.
pub fn find(mesh: Mesh) -> List<List<PointId>> {
  var sets = Map<PointId, List<PointId>>()
  for id, original in originals(mesh) {
    if original != id { sets.get_or_insert(original, [original]).push(u32(id)) }
  }

  sets.values()
}

// Makes the triangles use only the first point of each such set. Nothing is renumbered.
pub fn weld(edit mesh: Mesh) {
  original_of = originals(mesh)
  for triangle in replace(edit mesh.triangles, []) {
    corners = [original_of[triangle.a], original_of[triangle.b], original_of[triangle.c]]
    mesh.add_face(corners, triangle.number)
  }
}

// Whether any two of the edges lie in the same place, so that welding would make them one.
pub fn would_join(points: [Point], chosen: [Edge]) -> Bool {
  claim result == any later, one in chosen {
    any earlier in 0..later { lie_together(points, chosen[earlier], one) }
  }

  var seen = Set<(Position, Position)>()
  for index, edge in chosen {
    invariant every done in chosen[..index] { done.high < points.size }
    invariant every ends: (Position, Position) {
      seen.has(ends) == any earlier in 0..index { ends_of(points, chosen[earlier]) == ends }
    }

    invariant every later in 0..index {
      every earlier in 0..later { not lie_together(points, chosen[earlier], chosen[later]) }
    }

    (low, high) = ends_of(points, edge)
    prove every earlier in 0..index {
      ends = ends_of(points, chosen[earlier])
      lie_together(points, chosen[earlier], edge) == (ends == (low, high) or ends == (high, low))
    }

    if seen.has((high, low)) or not seen.add((low, high)) { return true }
  }

  false
}

// For each point in use, the first one in use at its position. Any other point is its own original.
fn originals(mesh: Mesh) -> List<PointId> {
  is_used = mesh.used_points()
  var first_at = Map<Position, PointId>()
  List.filled_by(mesh.points.size, id => {
    if not is_used[id] { return u32(id) }
    first_at.get_or_insert(position_of(mesh.points[id]), u32(id))
  })
}

// A point's coordinates as a key.
type Position = (u64, u64, u64)

fn ends_of(points: [Point], edge: Edge) -> (Position, Position) {
  (position_of(points[edge.low]), position_of(points[edge.high]))
}

fn position_of(point: Point) -> Position { (key(point.x), key(point.y), key(point.z)) }

// 0 and -0 are the same coordinate, but have different bits.
fn key(coordinate: F64) -> u64 {
  if coordinate == 0.0 { 0 } else { coordinate.bits() }
}
