// Finds the faces that are listed again. A copy is a triangle with the same three points as an
// earlier one, in any order, and the others are originals.
import ./edges { Edge, has_corner, user_count }
import ./mesh { PointId, Triangle }

pub data Copies {
  originals: List<Triangle>,
  indexes: List<Size>,      // For each original, its index among all the triangles.
  original_of: List<Size>,  // For each triangle, the position of its original in those two lists.
}

pub spec fn have_same_points(one: Triangle, other: Triangle) -> Bool {
  has_corner(other, one.a) and has_corner(other, one.b) and has_corner(other, one.c)
}

pub spec fn has_no_copies(triangles: [Triangle]) -> Bool {
  every later, one in triangles {
    every earlier in 0..later { not have_same_points(triangles[earlier], one) }
  }
}

pub spec fn without_copies(triangles: [Triangle]) -> [Triangle] {
  claim result.size <= triangles.size and if result.size == triangles.size { result == triangles }
  claim has_no_copies(result) and if has_no_copies(triangles) { result == triangles }
  claim every one in result { triangles.has(one) }
  claim every one in triangles {
    any other in result { have_same_points(other, one) }
  }

  claim every edge: Edge {
    min(1, user_count(triangles, edge)) <= user_count(result, edge) <= user_count(triangles, edge)
  }

  last = triangles.last() else return []
  earlier = triangles[..triangles.size - 1]
  is_copy = any each in earlier { have_same_points(each, last) }
  if is_copy { without_copies(earlier) } else { without_copies(earlier) + [last] }
}

// Whether each triangle has the points of the original that it's given.
pub spec fn are_matched(triangles: [Triangle], original_of: [Size], originals: [Triangle]) -> Bool {
  original_of.size == triangles.size and every index, original in original_of {
    original < originals.size and have_same_points(originals[original], triangles[index])
  }
}

pub spec fn lists_a_copy(original_of: [Size], indexes: [Size]) -> Bool {
  any index, original in original_of { original < indexes.size and indexes[original] != index }
}

// Returns none if there are no copies.
pub fn find(triangles: [Triangle]) -> Copies? {
  claim without_copies(triangles) == if result is some(found) { found.originals } else { triangles }
  claim (result is none) == has_no_copies(triangles)
  claim if result is some(found) {
    are_matched(triangles, found.original_of, found.originals)
      and lists_a_copy(found.original_of, found.indexes)
  }

  var originals = List<Triangle>(), indexes = List<Size>(), original_of = List<Size>()
  var positions = Map<(PointId, PointId, PointId), Size>()
  positions.reserve(triangles.size)
  for index, triangle in triangles {
    invariant originals == without_copies(triangles[..index]) and indexes.size == originals.size
    invariant are_matched(triangles[..index], original_of, originals)
    invariant every first in indexes { first < index }
    invariant originals.size == index or lists_a_copy(original_of, indexes)
    invariant every position, original in originals {
      positions.get(points_in_order(original)) == position
    }

    invariant every key: (PointId, PointId, PointId) {
      if positions.get(key) is some(position) {
        position < originals.size and points_in_order(originals[position]) == key
      }
    }

    prove every other: Triangle {
      have_same_points(other, triangle) == (points_in_order(other) == points_in_order(triangle))
    }

    prove positions.has(points_in_order(triangle))
      == any other in originals { have_same_points(other, triangle) }
    prove positions.has(points_in_order(triangle))
      == any other in triangles[..index] { have_same_points(other, triangle) }
    prove triangles[..index + 1][..index] == triangles[..index]
    position = positions.get_or_insert(points_in_order(triangle), originals.size)
    if position == originals.size {
      originals.push(triangle)
      indexes.push(index)
    }

    original_of.push(position)
  }

  if originals.size == triangles.size { return none }
  Copies { originals, indexes, original_of }
}

// Whether a triangle faces the other way from one that has the same points.
pub fn is_reversed(one: Triangle, other: Triangle) -> Bool {
  turns_upward(one) != turns_upward(other)
}

// Whether the corners, read from the lowest, are in ascending order.
fn turns_upward(triangle: Triangle) -> Bool {
  [a, b, c] = triangle.corners()
  a < b < c or b < c < a or c < a < b
}

fn points_in_order(triangle: Triangle) -> (PointId, PointId, PointId) {
  (low, high) = (min(triangle.a, triangle.b), max(triangle.a, triangle.b))
  (min(low, triangle.c), max(low, min(high, triangle.c)), max(high, triangle.c))
}
