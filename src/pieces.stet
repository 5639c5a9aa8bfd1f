// Splits a surface into pieces, and measures them.
import graph { UnionFind }
import extra/space { Bounds }
import ./edges { Edge, EdgeTable, run_count, user_count }
import ./mesh { Mesh, Triangle }
import ./partition { Partition }

pub type Piece {
  pub readonly triangles: List<Triangle>,
  pub readonly bounds: Bounds<F64>,
  pub readonly area: F64,
  pub readonly is_closed: Bool,
  pub readonly volume: F64?,
}
  claim @is_closed == is_closed(@triangles)
  // Volume is given for the pieces that are closed and consistently oriented, and for no others.
  claim (@volume is not none) == (is_closed(@triangles) and is_consistent(@triangles))

pub type Role = bone | cavity | fragment

pub spec fn is_closed(triangles: [Triangle]) -> Bool {
  every edge: Edge {
    user_count(triangles, edge) == 0 or user_count(triangles, edge) == 2
  }
}

pub spec fn is_consistent(triangles: [Triangle]) -> Bool {
  every edge: Edge {
    run_count(triangles, edge.low, edge.high) <= 1
      and run_count(triangles, edge.high, edge.low) <= 1
  }
}

// Groups the triangles that are joined through edges. Sharing only a corner doesn't join them.
pub fn split(mesh: Mesh, table: EdgeTable) -> Partition {
  var sets = UnionFind()
  for index, triangle in mesh.triangles {
    for edge in edges.sides(triangle) { _ = sets.union(index, table[edge].first) }
  }

  Partition(sets, mesh.triangles.size)
}

pub fn measure(mesh: Mesh, members: [Size]) -> Piece {
  triangles = members.map(index => mesh.triangles[index])
  bounds = mesh.bounds(members)

  // With its own table, the rule on volume holds for any triangles, and doesn't depend on `split`.
  table = edges.tabulate(triangles)
  is_watertight = table.all((_, usage) => usage.joint() is :agreeing)
  Piece {
    triangles,
    bounds,
    area: mesh.area(members),
    is_closed: table.all((_, usage) => usage.joint() is :agreeing | :clashing),
    volume: if is_watertight { mesh.signed_volume(members, bounds.center()).abs() } else { none },
  }
}

// The bone is the piece with the most area, leaving out cavities, which in spongy bone may have
// more.
pub fn assign_roles(pieces: [Piece], is_cavity: [Bool]) -> List<Role> {
  indexes = List.filled_by(pieces.size, index => index)
  bone = indexes.find_max_by(index => (not is_cavity[index], pieces[index].area))
  indexes.map(index => {
    if bone == index { Role.bone } else if is_cavity[index] { :cavity } else { :fragment }
  })
}
