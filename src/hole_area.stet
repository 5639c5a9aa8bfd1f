// Estimates a hole's area, as that of the smallest lid that would close its rim. No lid is made
// here, as one is in filling.stet.
//
// Adding up a loop as one polygon is only right if it's flat. The two sides of a gap that wraps
// around a shaft would cancel.
import vectors { vec3 }
import ./mesh { Face, Point }

// The search takes the cube of this many steps.
const most_corners = 48

pub fn estimate(rim: [Point]) -> F64 {
  if rim.size == 3 { return area_vector(rim).length() }
  min(stretched_area(rim), flat_area(rim))
}

// The area of a flat lid, and of the wall that joins it to the rim.
fn flat_area(rim: [Point]) -> F64 {
  lid = area_vector(rim)
  up = lid.normalize() else return F64.infinity()
  heights = rim.map(point => (point - rim[0]).dot(up).abs())
  var wall = 0.0
  for index, point in rim {
    next = (index + 1) % rim.size
    wall += (rim[next] - point).length() * (heights[index] + heights[next]) / 2.0
  }

  lid.length() + wall
}

// The least area of triangles that span the rim (Barequet and Sharir, "Filling Gaps in the Boundary
// of a Polyhedron", 1995). On a long rim only some points are corners, and what lies between two of
// them is added to the triangle that has that side.
fn stretched_area(rim: [Point]) -> F64 {
  count = min(rim.size, most_corners)
  stops = List.filled_by(count + 1, nth => nth * rim.size / count)
  closed = rim + [rim[0]]
  bulges = List.filled_by(count, nth => area_vector(closed[stops[nth]..=stops[nth + 1]]))

  // `least[first * count + last]` closes the part of the rim between those two corners.
  var least = List.filled(count * count, 0.0)
  for span in 2..count {
    for first in 0..count - span {
      last = first + span
      var best = F64.infinity()
      for tip in first + 1..last {
        var patch =
          Face { a: rim[stops[first]], b: rim[stops[tip]], c: rim[stops[last]] }.area_vector()
        if tip == first + 1 { patch += bulges[first] }
        if last == tip + 1 { patch += bulges[tip] }
        if span == count - 1 { patch += bulges[last] }
        best = min(best, least[first * count + tip] + patch.length() + least[tip * count + last])
      }

      least[first * count + last] = best
    }
  }

  least[count - 1]
}

// The area vector of the polygon that has these corners.
pub fn area_vector(corners: [Point]) -> Point {
  var total = vec3(0.0, 0.0, 0.0)
  for index in 2..corners.size {
    total += Face { a: corners[0], b: corners[index - 1], c: corners[index] }.area_vector()
  }

  total
}
