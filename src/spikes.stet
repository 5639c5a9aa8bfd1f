// Some scanners put a point that they missed wildly far away. The few faces that reach it have more
// area and length than all the rest, so they're left out wherever most of a surface has to decide.
import vectors { vec3 }
import ./mesh { Mesh, Point }

// A spike's tip is over this many times as far from the middle as two thirds of the corners are.
const tip_ratio = 20.0

// The middle and that distance are found from about this many triangles, at most.
const sample_size = 500

// Returns the members that reach no spike's tip. There may be none.
pub fn trimmed(mesh: Mesh, members: [Size]) -> List<Size> {
  var corners = List<Point>()
  for nth in 0..min(members.size, sample_size) {
    corners.extend(mesh.face(members[max(nth, nth * members.size / sample_size)]).corners())
  }

  middle = vec3(median(corners, 0), median(corners, 1), median(corners, 2))
  distances = corners.map(corner => distance(corner, middle)).sorted_by(each => each)
  limit = tip_ratio * distances[2 * corners.size / 3 - 1]
  members.filter(index => mesh.face(index).corners().all(at => distance(at, middle) <= limit))
}

// Returns the members without their spikes, or all of them if that would leave no area.
pub fn body(mesh: Mesh, members: [Size]) -> List<Size> {
  rest = trimmed(mesh, members)
  if rest.any(index => mesh.face(index).area() > 0.0) { rest } else { copy members }
}

fn median(points: [Point], axis: vectors.Axis) -> F64 {
  points.map(point => point.component(axis)).sorted_by(each => each)[points.size / 2]
}

fn distance(a: Point, b: Point) -> F64 { (a - b).max_abs_component() }
