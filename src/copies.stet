// Finds the faces that are listed again. A copy is a triangle with the same three points as an
// earlier one, in any order, and the others are originals.
import ./edges { Edge, has_corner, user_count }
import ./mesh { PointId, Triangle }

pub data Copies {
  originals: List<Triangle>,
  indexes: List<Size>,      // For each original, its index among all the triangles.
  original_of: List<Size>,  // For each triangle, the position of its original in those two lists.
}

pub spec fn have_same_points(one: Triangle, other: Triangle) -> Bool {
  has_corner(other, one.a) and has_corner(other, one.b) and has_corner(other, one.c)
}

pub spec fn without_copies(triangles: [Triangle]) -> [Triangle] {
  claim result.size <= triangles.size and if result.size == triangles.size { result == triangles }
  claim every edge: Edge {
    min(1, user_count(triangles, edge)) <= user_count(result, edge) <= user_count(triangles, edge)
  }

  last = triangles.last() else return []
  earlier = triangles[..triangles.size - 1]
  is_copy = any each in earlier { have_same_points(each, last) }
  if is_copy { without_copies(earlier) } else { without_copies(earlier) + [last] }
}

// Returns none if there are no copies.
pub fn find(triangles: [Triangle]) -> Copies? {
  claim without_copies(triangles) == if result is some(found) { found.originals } else { triangles }

  var originals = List<Triangle>(), indexes = List<Size>(), original_of = List<Size>()
  var positions = Map<(PointId, PointId, PointId), Size>()
  positions.reserve(triangles.size)
  for index, triangle in triangles {
    position = positions.get_or_insert(points_in_order(triangle), originals.size)
    if position == originals.size {
      originals.push(triangle)
      indexes.push(index)
    }

    original_of.push(position)
  }

  if originals.size == triangles.size { return none }
  Copies { originals, indexes, original_of }
}

// Whether a triangle faces the other way from one that has the same points.
pub fn is_reversed(one: Triangle, other: Triangle) -> Bool {
  turns_upward(one) != turns_upward(other)
}

// Whether the corners, read from the lowest, are in ascending order.
fn turns_upward(triangle: Triangle) -> Bool {
  [a, b, c] = triangle.corners()
  a < b < c or b < c < a or c < a < b
}

fn points_in_order(triangle: Triangle) -> (PointId, PointId, PointId) {
  (low, high) = (min(triangle.a, triangle.b), max(triangle.a, triangle.b))
  (min(low, triangle.c), max(low, min(high, triangle.c)), max(high, triangle.c))
}
