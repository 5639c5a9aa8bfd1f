// Finds the faces that are listed again. A copy is a triangle with the same three points as an
// earlier one, in any order, and the others are originals.
import ./edges { Edge, has_corner, user_count }
import ./mesh { PointId, Triangle }

// For each triangle, `original_of` has the position in `originals` of the one with its points.
pub data Copies { originals: List<Triangle>, original_of: List<Size> }

pub spec fn have_same_points(one: Triangle, other: Triangle) -> Bool {
  has_corner(other, one.a) and has_corner(other, one.b) and has_corner(other, one.c)
}

pub spec fn without_copies(triangles: [Triangle]) -> [Triangle] {
  claim result.size <= triangles.size and if result.size == triangles.size { result == triangles }
  claim every edge: Edge {
    min(1, user_count(triangles, edge)) <= user_count(result, edge) <= user_count(triangles, edge)
  }

  last = triangles.last() else return []
  earlier = triangles[..triangles.size - 1]
  is_copy = any each in earlier { have_same_points(each, last) }
  if is_copy { without_copies(earlier) } else { without_copies(earlier) + [last] }
}

pub fn find(triangles: [Triangle]) -> Copies {
  claim result.originals == without_copies(triangles)

  var originals = List<Triangle>(), original_of = List<Size>()
  var positions = Map<(PointId, PointId, PointId), Size>()
  for triangle in triangles {
    position = positions.get_or_insert(points_in_order(triangle), originals.size)
    if position == originals.size { originals.push(triangle) }
    original_of.push(position)
  }

  Copies { originals, original_of }
}

fn points_in_order(triangle: Triangle) -> (PointId, PointId, PointId) {
  (low, high) = (min(triangle.a, triangle.b), max(triangle.a, triangle.b))
  (min(low, triangle.c), max(low, min(high, triangle.c)), max(high, triangle.c))
}
