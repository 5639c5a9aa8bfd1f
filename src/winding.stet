// Measures how far a surface winds around a spot: the share of the spot's view that the backs of
// faces fill, less the share that their fronts fill, counting hidden ones too.
//
// For a closed surface that faces outward, that's 1 inside, 0 outside and 1/2 on the surface. A
// hole changes it only by the share of the view that the missing faces had, however thin the bone
// is (Jacobson and others, "Robust Inside-Outside Segmentation using Generalized Winding Numbers",
// 2013).
import math { tau }
import parallel
import random
import vectors { vec3 }
import extra/space { Bounds }
import ./indexes
import ./mesh { Face, Mesh, Point }

// A position on a triangle.
pub data Spot { at: Point, triangle: Size }

// The triangles that `is_turned` marks count as if they faced the other way.
pub data Surface { mesh: read Mesh, is_turned: List<Bool> }

pub fn Surface.new(mesh: Mesh) -> Surface {
  Surface { mesh, is_turned: List.filled(mesh.triangles.size, false) }
}

// An average over this many spots on a sheet is good to a few hundredths.
pub const most_spots = 128

// Triangles to put spots on. For each, `area_to` has its area plus that of the earlier ones.
pub type Scatter { pub readonly members: List<Size>, area_to: List<F64> }

pub fn Scatter.new(mesh: Mesh, triangles: [Size]) -> Scatter {
  // They go in order of position, so that the order of the file's faces decides nothing.
  var by_x = triangles.map(index => (mesh.face(index).center().x, index))
  parallel.sort_with(edit by_x, ((x, one), (other_x, other)) => {
    if x != other_x { return x < other_x }
    (at, other_at) = (mesh.face(one).center(), mesh.face(other).center())
    (at.y, at.z) < (other_at.y, other_at.z)
  })

  members = by_x.map(((_, index)) => index)
  var area = 0.0
  area_to = members.map(index => {
    area += mesh.face(index).area()
    area
  })

  Scatter { members, area_to }
}

// Puts a spot in each of `count` equal parts of the triangles' area, the same way on every run.
pub fn Scatter.spots(self, mesh: Mesh, count: Size) -> List<Spot> {
  // Even steps could keep time with the rows of a scan, and put every spot under one long hole.
  var rng = random.new(0)
  last = @members.size - 1
  List.filled_by(count, nth => {
    goal = (F64(nth) + rng.float()) / F64(count) * @area_to[last]
    triangle = @members[@area_to[..last].partition_point(area => area <= goal)]
    face = mesh.face(triangle)
    Spot { at: face.a.mix(face.b.mix(face.c, rng.float()), rng.float().sqrt()), triangle }
  })
}

// How far the triangles wind around each spot, to within a few hundredths.
pub fn Surface.around(self, members: [Size], spots: [Spot]) -> List<F64> {
  var angles = List.filled(spots.size, 0.0), group = copy members
  @add_angles(edit group, spots, indexes.of(spots), edit angles)
  angles.map(angle => angle / (2.0 * tau))
}

// A group with no more triangles than this is measured one triangle at a time.
const small_group = 8

// A spot is far from a group if it's this many times the diagonal of its box from the center.
const far_diagonals = 1.5

// Adds the group's solid angle to the angle of each spot that `chosen` lists. From far away a
// group looks like one flat patch, so it's only divided for the spots that are near.
fn Surface.add_angles(self, edit group: [Size], spots: [Spot], chosen: [Int], edit angles: [F64]) {
  if group.size <= small_group { return @add_each_angle(group, spots, chosen, edit angles) }

  bounds = @mesh.bounds(group)
  var area = vec3(0.0, 0.0, 0.0), near = List<Int>()
  for triangle in group { area += @face(triangle).area_vector() }
  reach = far_diagonals * bounds.size().length()
  for index in chosen {
    offset = bounds.center() - spots[index].at
    distance = offset.length()
    if distance > reach {
      angles[index] += area.dot(offset) / distance.powi(3)
    } else {
      near.push(index)
    }
  }

  if near.is_empty() { return }
  cut = divide(@mesh, edit group)
  if cut == 0 or cut == group.size { return @add_each_angle(group, spots, near, edit angles) }
  @add_angles(edit group[..cut], spots, near, edit angles)
  @add_angles(edit group[cut..], spots, near, edit angles)
}

fn Surface.add_each_angle(self, group: [Size], spots: [Spot], chosen: [Int], edit angles: [F64]) {
  for triangle in group {
    face = @face(triangle)
    for index in chosen {
      // Rounding puts a spot just to one side of its own triangle, which would fill half its view.
      if spots[index].triangle != triangle { angles[index] += solid_angle(face, spots[index].at) }
    }
  }
}

pub fn Surface.face(self, triangle: Size) -> Face {
  face = @mesh.face(triangle)
  if @is_turned[triangle] { Face { ..face, b: face.c, c: face.b } } else { face }
}

// Cuts the group in two across its length. Moves one part to the front, and returns its size.
fn divide(mesh: Mesh, edit group: [Size]) -> Size {
  var centers = Bounds.empty<F64>(), cut = 0
  for triangle in group {
    centers = centers.expand_to_point(mesh.face(triangle).center())
  }

  axis = centers.size().dominant_axis()
  for index in 0..group.size {
    if mesh.face(group[index]).center().component(axis) < centers.center().component(axis) {
      group.swap(cut, index)
      cut += 1
    }
  }

  cut
}

// It's positive from behind the face (Van Oosterom and Strackee, "The Solid Angle of a Plane
// Triangle", 1983).
fn solid_angle(face: Face, from: Point) -> F64 {
  (a, b, c) = (face.a - from, face.b - from, face.c - from)
  (to_a, to_b, to_c) = (a.length(), b.length(), c.length())
  (height, scale) = (a.dot(b.cross(c)), to_a * to_b * to_c)

  // Along a spike to a wildly distant point, rounding alone would decide the side.
  if height.abs() <= 1e-14 * scale { return 0.0 }
  2.0 * height.atan2(scale + a.dot(b) * to_c + b.dot(c) * to_a + c.dot(a) * to_b)
}
