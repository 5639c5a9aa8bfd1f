// Decides exactly whether a face meets another face, or a line.
import vectors { Axis, vec2 }
import ./exact { FlatPoint, side, turn }
import ./mesh { Face, Point }

// A face that has some area. Seen along `axis` it isn't edge-on, and its corners turn as `winding`
// says.
pub type Facet { face: Face, axis: Axis, winding: Int }

// Returns none if the face's corners are on one line.
pub fn Facet.of(face: Face) -> Facet? {
  // The axis that's most nearly head-on settles the most pairs by their shadows.
  normal = face.normal().abs()
  best = if normal.x >= max(normal.y, normal.z) { 0 } else if normal.y >= normal.z { 1 } else { 2 }
  for offset in 0..3 {
    axis = (best + offset) % 3
    winding = turn(shadow(face.a, axis), shadow(face.b, axis), shadow(face.c, axis))
    if winding != 0 { return Facet { face, axis, winding } }
  }

  none
}

// Whether the faces meet anywhere but at a corner or an edge that both have. Corners are compared
// by position, so faces don't cross along a seam whose points are listed twice.
pub fn Facet.crosses(self, other: Facet) -> Bool {
  (own, count) = unshared_corners(@face, other.face)
  (theirs, _) = unshared_corners(other.face, @face)
  match count {
    0 => true
    1 => @is_folded_onto(own[1], own[2], own[0], theirs[0])
    // If they overlap beyond a common corner, the overlap ends on the far edge of one of them.
    2 => @meets_segment(theirs[0], theirs[1]) or other.meets_segment(own[0], own[1])
    else => @meets_outline(other.face) or other.meets_outline(@face)
  }
}

// Returns the face's corners with those that `other` lacks first, and how many of those there are.
fn unshared_corners(face: Face, other: Face) -> ([Point; 3], Int) {
  var corners = face.corners(), count = 0
  for index in 0..3 {
    corner = corners[index]
    if corner != other.a and corner != other.b and corner != other.c {
      corners.swap(count, index)
      count += 1
    }
  }

  (corners, count)
}

// Faces with the edge pq in common overlap only if they're in one plane, on the same side of it.
fn Facet.is_folded_onto(self, p: Point, q: Point, own_tip: Point, other_tip: Point) -> Bool {
  (start, end) = (shadow(p, @axis), shadow(q, @axis))
  turn(start, end, shadow(own_tip, @axis)) == turn(start, end, shadow(other_tip, @axis))
    and side(p, q, own_tip, other_tip) == 0
}

fn Facet.meets_outline(self, face: Face) -> Bool {
  @meets_segment(face.a, face.b) or @meets_segment(face.b, face.c) or @meets_segment(face.c, face.a)
}

fn Facet.meets_segment(self, p: Point, q: Point) -> Bool {
  if not @shadow_meets_segment(shadow(p, @axis), shadow(q, @axis)) { return false }

  Face { a, b, c } = @face
  (p_side, q_side) = (side(a, b, c, p), side(a, b, c, q))

  // A segment in the face's plane meets the face if their shadows meet.
  if p_side == q_side { return p_side == 0 }

  // The segment reaches the plane, and misses the face only if it passes edges on opposite hands.
  hands = [side(p, q, a, b), side(p, q, b, c), side(p, q, c, a)]
  not (hands.has(1) and hands.has(-1))
}

// They're apart just if the segment's line, or the line of one of the face's edges, separates them.
fn Facet.shadow_meets_segment(self, p: FlatPoint, q: FlatPoint) -> Bool {
  (a, b, c) = (shadow(@face.a, @axis), shadow(@face.b, @axis), shadow(@face.c, @axis))
  for (start, end) in [(a, b), (b, c), (c, a)] {
    if turn(start, end, p) == -@winding and turn(start, end, q) == -@winding { return false }
  }

  (turn(p, q, a) + turn(p, q, b) + turn(p, q, c)).abs() < 3
}

// Returns 1 if the face is straight up the axis from `start`, -1 if it's straight down, or else 0.
// The line is nudged sideways by an infinitely small amount, so that where it passes through a
// surface at an edge or a corner, just one of the faces there counts.
pub fn way_to(face: Face, start: Point, axis: Axis) -> Int {
  (a, b, c) = (shadow(face.a, axis), shadow(face.b, axis), shadow(face.c, axis))
  spot = shadow(start, axis)
  turns = nudged_turn(a, b, spot) + nudged_turn(b, c, spot) + nudged_turn(c, a, spot)
  if turns.abs() < 3 { return 0 }
  -turns.sign() * side(face.a, face.b, face.c, start)
}

// The spot is nudged along x, and by far less along y.
fn nudged_turn(a: FlatPoint, b: FlatPoint, spot: FlatPoint) -> Int {
  match turn(a, b, spot) {
    0 if a.y != b.y => if a.y > b.y { 1 } else { -1 }
    0 if a.x != b.x => if a.x < b.x { 1 } else { -1 }
    plain => plain
  }
}

// Where a point is, seen along the axis.
pub fn shadow(point: Point, axis: Axis) -> FlatPoint {
  match axis {
    0 => vec2(point.y, point.z)
    1 => vec2(point.z, point.x)
    else => point.xy()
  }
}
