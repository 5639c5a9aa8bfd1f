// Splits a surface into pieces, and measures them.
import graph { UnionFind }
import extra/space { Bounds }
import ./edges { Edge, EdgeTable, run_count, user_count }
import ./mesh { Mesh, Triangle }
import ./partition { Partition }

pub type Piece {
  pub readonly triangles: List<Triangle>,
  pub readonly bounds: Bounds<F64>,
  pub readonly area: F64,
  pub readonly volume: F64?,
}
  // Volume is given for the pieces that are closed and consistently oriented, and for no others.
  claim (@volume is not none) == (is_closed(@triangles) and is_consistent(@triangles))

pub type Role = bone | cavity | fragment

pub spec fn is_closed(triangles: [Triangle]) -> Bool {
  every edge: Edge {
    user_count(triangles, edge) == 0 or user_count(triangles, edge) == 2
  }
}

pub spec fn is_consistent(triangles: [Triangle]) -> Bool {
  every edge: Edge {
    run_count(triangles, edge.low, edge.high) <= 1
      and run_count(triangles, edge.high, edge.low) <= 1
  }
}

// Groups the triangles that are joined through edges. Sharing only a corner doesn't join them.
pub fn split(mesh: Mesh, table: EdgeTable) -> Partition {
  var sets = UnionFind()
  for index, triangle in mesh.triangles {
    for edge in edges.sides(triangle) { _ = sets.union(index, table[edge].first) }
  }

  Partition(sets, mesh.triangles.size)
}

pub fn measure(mesh: Mesh, members: [Size]) -> Piece {
  triangles = members.map(index => mesh.triangles[index])
  bounds = mesh.bounds(members)
  volume = if is_watertight(triangles) {
    some(mesh.signed_volume(members, bounds.center()).abs())
  } else {
    none
  }

  Piece { triangles, bounds, area: mesh.area(members), volume }
}

// This looks at the piece's own triangles, so that the rule on volume doesn't depend on `split`.
fn is_watertight(triangles: [Triangle]) -> Bool {
  claim result == (is_closed(triangles) and is_consistent(triangles))

  edges.tabulate(triangles).all((_, usage) => usage.joint() == :agreeing)
}

// The bone is the piece with the most area, leaving out cavities, which in spongy bone may have
// more.
pub fn assign_roles(pieces: [Piece], is_cavity: [Bool]) -> List<Role> {
  indexes = List.filled_by(pieces.size, index => index)
  bone = indexes.find_max_by(index => (not is_cavity[index], pieces[index].area))
  indexes.map(index => {
    if bone == index { Role.bone } else if is_cavity[index] { :cavity } else { :fragment }
  })
}
