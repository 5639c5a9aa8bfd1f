// Some scanners put a point that they missed wildly far away. The few faces that reach it have more
// area and length than all the rest, so they're left out wherever most of a surface has to decide.
import parallel
import sorted
import vectors { vec3 }
import ./mesh { Mesh, Point, PointId }

// A spike's tip is over this many times as far from the middle as two thirds of the corners are.
const tip_ratio = 20.0

// `triangles` are those that use the tip. `base` is the mean of the points that edges join to it,
// other tips aside, or the tip itself if there are none.
pub data Spike { tip: PointId, triangles: List<Size>, base: Point }

// The space that a surface keeps within, but for its spikes.
data Extent { middle: Point, reach: F64 }

// Every corner counts, since a sample could keep time with the order of the faces.
fn extent_of(mesh: Mesh, members: [Size]) -> Extent {
  if is_spread_out(mesh, members) {
    return Extent { middle: vec3(0.0, 0.0, 0.0), reach: F64.infinity() }
  }

  medians = parallel.filled_by(3, axis => {
    ranked(mesh, members, 3 * members.size / 2, corner => corner.component(axis))
  })

  middle = vec3(medians[0], medians[1], medians[2])
  two_thirds = ranked(mesh, members, 2 * members.size - 1, corner => distance(corner, middle))
  Extent { middle, reach: tip_ratio * two_thirds }
}

// Rules spikes out of most surfaces, without a list of their corners. A tip is at most the box's
// length from the middle, so there's one only if two thirds of the corners are within a tenth of
// that length of each other. They'd then be in two adjacent eighths of the box.
fn is_spread_out(mesh: Mesh, members: [Size]) -> Bool {
  bounds = mesh.bounds(members)
  axis = bounds.size().dominant_axis()
  (start, length) = (bounds.low.component(axis), bounds.size().component(axis))
  if length == 0.0 { return false }

  var counts = [0; 8]
  for index in members {
    for corner in mesh.face(index).corners() {
      counts[((corner.component(axis) - start) / length * 8.0).to_int_clamped(0, 7)] += 1
    }
  }

  [0, 1, 2, 3, 4, 5, 6].all(eighth => counts[eighth] + counts[eighth + 1] < 2 * members.size)
}

// Measures each corner of the members, and returns the value that a sort would put at that rank.
fn ranked(mesh: Mesh, members: [Size], rank: Int, measure: fn(Point) -> F64) -> F64 {
  var values = List<F64>()
  values.reserve(3 * members.size)
  for index in members {
    for corner in mesh.face(index).corners() { values.push(measure(corner)) }
  }

  sorted.select_nth(edit values, rank, (a, b) => a < b)
  values[rank]
}

fn Extent.holds(self, point: Point) -> Bool { distance(point, @middle) <= @reach }

// Returns the tips of the members' spikes.
pub fn tips_of(mesh: Mesh, members: [Size]) -> List<PointId> {
  extent = extent_of(mesh, members)
  var tips = Set<PointId>()
  for index in members {
    for id in mesh.triangles[index].corners() {
      if not extent.holds(mesh.points[id]) { _ = tips.add(id) }
    }
  }

  tips.keys()
}

// Returns one spike for each chosen tip, in the order of the file's points.
pub fn at_tips(mesh: Mesh, chosen: [PointId], all_tips: Set<PointId>) -> List<Spike> {
  claim result.is_empty() == chosen.is_empty()

  if chosen.is_empty() { return [] }

  var users = Map.of(chosen.sorted(), tip => (tip, List<Size>()))
  for index, triangle in mesh.triangles {
    for id in triangle.corners() {
      if edit users.get(id) is some(triangles) { triangles.push(index) }
    }
  }

  users.map((tip, triangles) => {
    corners = Set.of(triangles.flat_map(index => copy mesh.triangles[index].corners()[..]))
    around = corners.difference(all_tips)
    var total = vec3(0.0, 0.0, 0.0)
    for id in around { total += mesh.points[id] }
    base = if around.is_empty() { mesh.points[tip] } else { total / F64(around.size) }
    Spike { tip, triangles, base }
  })
}

// Returns the members that reach no spike's tip. There may be none.
pub fn trimmed(mesh: Mesh, members: [Size]) -> List<Size> {
  extent = extent_of(mesh, members)
  members.filter(index => mesh.face(index).corners().all(at => extent.holds(at)))
}

// Returns the members without their spikes, or all of them if that would leave no area.
pub fn body(mesh: Mesh, members: [Size]) -> List<Size> {
  rest = trimmed(mesh, members)
  if rest.any(index => mesh.face(index).area() > 0.0) { rest } else { copy members }
}

// Whether most of the members' area, without their spikes, passes the test.
pub fn is_mostly(mesh: Mesh, members: [Size], passes: fn(Size) -> Bool) -> Bool {
  if not members.any(index => passes(index)) { return false }
  rest = body(mesh, members)
  mesh.area(rest.filter(index => passes(index))) > mesh.area(rest) / 2.0
}

fn distance(a: Point, b: Point) -> F64 { (a - b).max_abs_component() }
