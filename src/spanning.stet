// Searches for triangles that span a loop of points, and that the caller has no objection to.
import ./contact { shadow }
import ./exact
import ./hole_area
import ./mesh { Face, Point }

// Three positions in the loop, in ascending order. So the triangle runs the way that the loop does.
pub type Corners = (Size, Size, Size)

// A try takes the cube of the loop's size in steps. So a short loop can try every way around an
// obstacle, and a long one gets only a few tries.
const steps_for_retries = 4_000_000
const least_tries = 4

// How much a triangle's thinness adds to its area, where the loop's edges are about 1 long.
const thinness_weight = 0.001

// `can_join` says whether two points that aren't neighbors may get an edge. `objections` returns
// the triangles of a proposal that mustn't be used, which later tries do without.
pub fn find(
  rim: [Point],
  can_join: fn(Size, Size) -> Bool,
  objections: fn([Corners]) -> List<Corners>,
) -> List<Corners>? {
  require rim.size >= 3

  scaled = try in_edge_units(rim)
  normal = hole_area.area_vector(scaled)
  axis = normal.dominant_axis()
  winding = if normal.component(axis) < 0.0 { -1 } else { 1 }
  shadows = rim.map(point => shadow(point, axis))

  // Triangles whose shadows all turn as the loop's does can't overlap or stray outside it, and a
  // flat loop always has some. One that wraps around a shaft may not.
  var refused = Set<Corners>()
  for may_fold in [false, true] {
    for _ in 0..max(least_tries, steps_for_retries / rim.size.pow(3)) {
      proposal = cheapest(scaled, can_join, (a, b, c) => {
        (may_fold or exact.turn(shadows[a], shadows[b], shadows[c]) == winding)
          and not refused.has((a, b, c))
      }) else break

      faulty = objections(proposal)
      if faulty.is_empty() { return proposal }
      refused.extend(faulty)
    }
  }

  none
}

// Moves and scales the loop so that its edges are about 1 long. Returns none if they have no
// length.
fn in_edge_units(rim: [Point]) -> List<Point>? {
  var total = 0.0
  for index, point in rim {
    total += (rim[(index + 1) % rim.size] - point).max_abs_component()
  }

  if total == 0.0 { return none }
  rim.map(point => (point - rim[0]) / total * F64(rim.size))
}

// The best way to close the part of the loop between two points, whose triangle on the edge between
// them has its third corner at `tip`.
data Part { cost: F64, tip: Size = 0 }

// The search is that of Barequet and Sharir, as in `hole_area`, but through every point.
fn cheapest(
  rim: [Point],
  can_join: fn(Size, Size) -> Bool,
  can_use: fn(Size, Size, Size) -> Bool,
) -> List<Corners>? {
  count = rim.size
  var parts = List.filled(count * count, Part { cost: F64.infinity() })
  for first in 0..count - 1 { parts[first * count + first + 1].cost = 0.0 }
  for span in 2..count {
    for first in 0..count - span {
      last = first + span
      if span < count - 1 and not can_join(first, last) { continue }

      var best = Part { cost: F64.infinity() }
      for tip in first + 1..last {
        beside = parts[first * count + tip].cost + parts[tip * count + last].cost
        if beside >= best.cost { continue }
        cost = beside + cost_of(Face { a: rim[first], b: rim[tip], c: rim[last] })
        if cost < best.cost and can_use(first, tip, last) { best = Part { cost, tip } }
      }

      parts[first * count + last] = best
    }
  }

  if not parts[count - 1].cost.is_finite() { return none }

  var triangles = List<Corners>(), open: List<(Size, Size)> = [(0, count - 1)]
  while open.pop() is some((first, last)) {
    if last == first + 1 { continue }
    tip = parts[first * count + last].tip
    triangles.push((first, tip, last))
    open.extend([(first, tip), (tip, last)])
  }

  triangles
}

// Every lid on a flat hole has the same area, and the least thin is the Delaunay one. That has no
// slivers between points that are in line but for rounding.
fn cost_of(face: Face) -> F64 {
  area = face.area()
  squares = (face.b - face.a).length_squared()
    + (face.c - face.b).length_squared()
    + (face.a - face.c).length_squared()

  // An area that rounds to 0 may still be real, so that's a last resort and isn't ruled out.
  area + thinness_weight * squares / max(area, 1e-30)
}
