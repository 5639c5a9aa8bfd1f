// Turns an inspection's findings into one list, with a position and a size for each.
import ./copies { without_copies }
import ./edges { Edge, user_count }
import ./inspection { Inspection }
import ./mesh { Mesh, Point, PointId, Triangle }
import ./rims { Rim, times_in_rims }
import ./spikes

pub table Kind   | singular: Str       | plural: Str {
  hole           | "hole"              | "holes"
  flipped_patch  | "inside-out patch"  | "inside-out patches"
  crossing       | "crossing"          | "crossings"
  fragment       | "loose fragment"    | "loose fragments"
  flap_edge      | "open flap edge"    | "open flap edges"
  branching_edge | "branching edge"    | "branching edges"
  twisted_edge   | "twisted edge"      | "twisted edges"
  empty_face     | "face with no area" | "faces with no area"
  doubled_point  | "doubled point"     | "doubled points"
  spike          | "spike"             | "spikes"
}

// A defect is made of either points or faces, which are numbered from 1 as in the file. A hole's
// points are in order around its rim.
pub data Defect {
  kind: Kind,
  at: Point,
  area: F64 = 0.0,
  points: List<Int> = [],
  faces: List<Int> = [],
}

// Whether the two points, as the file numbers them, are the edge's ends.
pub spec fn are_ends(a: Int, b: Int, edge: Edge) -> Bool {
  min(a, b) == Int(edge.low) + 1 and max(a, b) == Int(edge.high) + 1
}

// The point that follows in a hole's list, where the last leads back to the first.
pub spec fn next_point(points: [Int], index: Int) -> Int {
  points.get(index + 1) else (points.first() else 0)
}

// How many times a defect shows the edge: between two points of a hole, or as a flap's.
pub spec fn times_shown(defect: Defect, edge: Edge) -> Int {
  points = defect.points
  match defect.kind {
    :hole => range_list(0, points.size)
      .count(index => are_ends(points[index], next_point(points, index), edge))
    :flap_edge => Int(points.size == 2 and are_ends(points[0], points[1], edge))
    else => 0
  }
}

// Whether the points are all different, and an open edge leads from each to the next.
pub spec fn is_open_loop(points: [Int], triangles: [Triangle]) -> Bool {
  points.size > 0 and every index, point in points {
    (every earlier in 0..index { points[earlier] != point }) and any edge: Edge {
      are_ends(point, next_point(points, index), edge) and user_count(triangles, edge) == 1
    }
  }
}

// But for copies, only open edges join a hole's points. A flap's edge is open even with them.
pub spec fn is_borne_out(defect: Defect, triangles: [Triangle]) -> Bool {
  points = defect.points
  match defect.kind {
    :hole => is_open_loop(points, without_copies(triangles))
    :flap_edge => points.size == 2 and any edge: Edge {
      are_ends(points[0], points[1], edge) and user_count(triangles, edge) == 1
    }
    else => true
  }
}

pub spec fn finding_count(mesh: Mesh, found: Inspection, kind: Kind) -> Int {
  match kind {
    :hole => found.openings.rims.size
    :flipped_patch => found.facing.flipped.size
    :crossing => found.crossings.clusters.size
    :fragment => found.roles.count_of(:fragment)
    :flap_edge => found.openings.flap_edges.size
    :branching_edge => found.branching_edges.size
    :twisted_edge => found.facing.twisted.size
    :empty_face => found.crossings.flat.size + mesh.collapsed.size
    :doubled_point => found.doubles.size
    :spike => found.spikes.size
  }
}

pub spec fn count_of_kind(defects: [Defect], kind: Kind) -> Int {
  defects.count(defect => defect.kind == kind)
}

pub fn list(mesh: Mesh, found: Inspection) -> List<Defect> {
  proved require inspection.are_openings(found.openings, mesh.triangles)

  // Each finding is one defect, of its own kind.
  claim every kind: Kind {
    count_of_kind(result, kind) == finding_count(mesh, found, kind)
  }

  // The holes and flaps show just the edges that were traced.
  claim every edge: Edge {
    result.sum(defect => times_shown(defect, edge)) == rims.times_traced(found.openings, edge)
  }

  claim every defect in result { is_borne_out(defect, mesh.triangles) }

  var defects = List<Defect>()
  for done, kind in Kind.all {
    invariant every each: Kind {
      count_of_kind(defects, each)
        == if Int(each) < done { finding_count(mesh, found, each) } else { 0 }
    }

    invariant every edge: Edge {
      defects.sum(defect => times_shown(defect, edge))
        == (if Int(Kind.hole) < done { times_in_rims(found.openings.rims, edge) } else { 0 })
          + (if Int(Kind.flap_edge) < done { found.openings.flap_edges.count_of(edge) } else { 0 })
    }

    defects.append(of_kind(mesh, found, kind))
  }

  defects
}

fn of_kind(mesh: Mesh, found: Inspection, kind: Kind) -> List<Defect> {
  proved require inspection.are_openings(found.openings, mesh.triangles)
  claim result.size == finding_count(mesh, found, kind)
  claim every defect in result { defect.kind == kind and is_borne_out(defect, mesh.triangles) }
  claim every edge: Edge {
    result.sum(defect => times_shown(defect, edge)) == match kind {
      :hole => times_in_rims(found.openings.rims, edge)
      :flap_edge => found.openings.flap_edges.count_of(edge)
      else => 0
    }
  }

  match kind {
    :hole => found.openings.rims.map(rim => hole(mesh, rim))
    :flipped_patch =>
      found.facing.flipped.map(patch => of_triangles(mesh, kind, patch, most_central(mesh, patch)))
    :crossing => found.crossings.clusters.map(cluster => {
      members = cluster.map(hit => hit.triangle)
      of_triangles(mesh, kind, members, smallest(mesh, members))
    })
    :fragment => fragments(mesh, found)
    :flap_edge => of_edges(mesh, kind, found.openings.flap_edges)
    :branching_edge => of_edges(mesh, kind, found.branching_edges)
    :twisted_edge => of_edges(mesh, kind, found.facing.twisted)
    :empty_face => found.crossings.flat.map(index => of_triangles(mesh, kind, [index], index))
      + mesh.collapsed.map(face => Defect {
        kind,
        at: mesh.points[face.corners[0]],
        faces: [face.number],
      })
    :doubled_point =>
      found.doubles.map(ids => Defect { kind, at: mesh.points[ids[0]], points: ids.map(number_of) })
    :spike => found.spikes.map(spike => Defect {
      kind,
      at: spike.base,
      area: mesh.area(spike.triangles),
      points: [number_of(spike.tip)],
    })
  }
}

fn fragments(mesh: Mesh, found: Inspection) -> List<Defect> {
  claim result.size == found.roles.count_of(:fragment)
  claim every defect in result { defect.kind == :fragment }

  var defects = List<Defect>()
  for index, role in found.roles {
    if role is not :fragment { continue }
    members = found.by_piece.groups[index]
    defects.push(of_triangles(mesh, :fragment, members, most_central(mesh, members)))
  }

  defects
}

fn hole(mesh: Mesh, rim: Rim) -> Defect {
  proved require rims.is_open_rim(rim, without_copies(mesh.triangles))
  claim result.kind == :hole and is_open_loop(result.points, without_copies(mesh.triangles))
  claim every edge: Edge {
    times_shown(result, edge) == rims.times_walked(rim.steps, edge)
  }

  Defect {
    kind: :hole,
    at: rim.center(mesh.points),
    area: rim.area(mesh.points),
    points: rim.steps.map(step => number_of(step.from)),
  }
}

fn of_triangles(mesh: Mesh, kind: Kind, members: [Size], marker: Size) -> Defect {
  Defect {
    kind,
    at: mesh.face(marker).center(),
    area: mesh.area(members),
    faces: members.map(index => Int(mesh.triangles[index].number)),
  }
}

fn of_edges(mesh: Mesh, kind: Kind, edges: [Edge]) -> List<Defect> {
  claim result.size == edges.size and every defect in result { defect.kind == kind }
  claim every edge: Edge {
    if kind == :flap_edge {
      result.sum(defect => times_shown(defect, edge)) == edges.count_of(edge)
    }
  }

  edges.map(edge => Defect {
    kind,
    at: mesh.points[edge.low].mix(mesh.points[edge.high], 0.5),
    points: [number_of(edge.low), number_of(edge.high)],
  })
}

// A curved patch's own center is off the surface, so the triangle that's nearest marks it.
fn most_central(mesh: Mesh, members: [Size]) -> Size {
  body = spikes.body(mesh, members)
  center = mesh.bounds(body).center()
  body.min_by(index => (mesh.face(index).center() - center).length_squared())
    else panic("a patch has a triangle")
}

// Each triangle of a crossing is cut somewhere, so the smallest one pins it down best.
fn smallest(mesh: Mesh, members: [Size]) -> Size {
  members.min_by(index => mesh.face(index).bounds().size().length_squared())
    else panic("a crossing has a triangle")
}

fn number_of(id: PointId) -> Int { Int(id) + 1 }
