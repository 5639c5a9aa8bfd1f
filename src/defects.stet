// Turns an inspection's findings into one list, with a position and a size for each.
import ./edges { Edge }
import ./inspection { Inspection }
import ./mesh { Mesh, Point, PointId }
import ./rims { Rim }

pub table Kind   | singular: Str       | plural: Str {
  hole           | "hole"              | "holes"
  flipped_patch  | "inside-out patch"  | "inside-out patches"
  crossing       | "crossing"          | "crossings"
  fragment       | "loose fragment"    | "loose fragments"
  flap_edge      | "open flap edge"    | "open flap edges"
  branching_edge | "branching edge"    | "branching edges"
  twisted_edge   | "twisted edge"      | "twisted edges"
  empty_face     | "face with no area" | "faces with no area"
  doubled_point  | "doubled point"     | "doubled points"
}

// A defect is made of either points or faces, which are numbered from 1 as in the file. A hole's
// points are in order around its rim.
pub data Defect {
  kind: Kind,
  at: Point,
  area: F64 = 0.0,
  points: List<Int> = [],
  faces: List<Int> = [],
}

pub fn list(mesh: Mesh, found: Inspection) -> List<Defect> {
  // The list begins with a hole for each rim, and nothing else is called a hole.
  claim result.size >= found.openings.rims.size
  claim every index, defect in result {
    (defect.kind == :hole) == (index < found.openings.rims.size)
  }

  holes = found.openings.rims.map(rim => hole(mesh, rim))
  holes + area_defects(mesh, found) + pinpoint_defects(mesh, found)
}

fn area_defects(mesh: Mesh, found: Inspection) -> List<Defect> {
  claim every defect in result { defect.kind != :hole }

  var defects = List<Defect>()
  for patch in found.facing.flipped {
    defects.push(of_triangles(mesh, :flipped_patch, patch, most_central(mesh, patch)))
  }

  for cluster in found.crossings.clusters {
    members = cluster.map(hit => hit.triangle)
    defects.push(of_triangles(mesh, :crossing, members, smallest(mesh, members)))
  }

  for index, members in found.by_piece.groups {
    if found.roles[index] is not :fragment { continue }
    defects.push(of_triangles(mesh, :fragment, members, most_central(mesh, members)))
  }

  defects
}

// These have no area.
fn pinpoint_defects(mesh: Mesh, found: Inspection) -> List<Defect> {
  claim every defect in result { defect.kind != :hole }

  var defects = List<Defect>()
  for edge in found.openings.strays { defects.push(of_edge(mesh, :flap_edge, edge)) }
  for edge in found.branching_edges { defects.push(of_edge(mesh, :branching_edge, edge)) }
  for edge in found.facing.twisted { defects.push(of_edge(mesh, :twisted_edge, edge)) }
  for index in found.crossings.flat {
    defects.push(of_triangles(mesh, :empty_face, [index], index))
  }

  for face in mesh.collapsed {
    defects.push(Defect {
      kind: :empty_face,
      at: mesh.points[face.corners[0]],
      faces: [face.number],
    })
  }

  for ids in found.doubles {
    defects.push(Defect {
      kind: :doubled_point,
      at: mesh.points[ids[0]],
      points: ids.map(number_of),
    })
  }

  defects
}

fn hole(mesh: Mesh, rim: Rim) -> Defect {
  claim result.kind == :hole

  Defect {
    kind: :hole,
    at: rim.center(mesh.points),
    area: rim.area(mesh.points),
    points: rim.steps.map(step => number_of(step.from)),
  }
}

fn of_triangles(mesh: Mesh, kind: Kind, members: [Size], marker: Size) -> Defect {
  Defect {
    kind,
    at: mesh.face(marker).center(),
    area: mesh.area(members),
    faces: members.map(index => Int(mesh.triangles[index].number)),
  }
}

fn of_edge(mesh: Mesh, kind: Kind, edge: Edge) -> Defect {
  Defect {
    kind,
    at: mesh.points[edge.low].mix(mesh.points[edge.high], 0.5),
    points: [number_of(edge.low), number_of(edge.high)],
  }
}

// A curved patch's own center is off the surface, so the triangle that's nearest marks it.
fn most_central(mesh: Mesh, members: [Size]) -> Size {
  center = mesh.bounds(members).center()
  members.min_by(index => (mesh.face(index).center() - center).length_squared())
    else panic("a patch has a triangle")
}

// Each triangle of a crossing is cut somewhere, so the smallest one pins it down best.
fn smallest(mesh: Mesh, members: [Size]) -> Size {
  members.min_by(index => mesh.face(index).bounds().size().length_squared())
    else panic("a crossing has a triangle")
}

fn number_of(id: PointId) -> Int { Int(id) + 1 }
