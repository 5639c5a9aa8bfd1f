// Splits a surface into pieces, and measures them.
import graph { UnionFind }
import extra/space { Bounds }
import ./edges { Edge, EdgeTable, has_edge, run_count, user_count }
import ./indexes
import ./mesh { Mesh, PointId, Triangle }
import ./partition { Partition }
import ./spikes
import ./volumes

pub type Piece {
  pub readonly triangles: List<Triangle>,
  pub readonly bounds: Bounds<F64>,
  pub readonly area: F64,
  pub readonly area_without_spikes: F64,
  pub readonly tips: List<PointId>,
  pub readonly is_closed: Bool,
  pub readonly volume: F64?,
}
  claim @is_closed == is_closed(@triangles)
  // Volume is given for the pieces that are closed and consistently oriented, and for no others.
  claim (@volume is not none) == (is_closed(@triangles) and is_consistent(@triangles))

pub type Role = bone | cavity | fragment

pub spec fn is_closed(triangles: [Triangle]) -> Bool {
  every edge: Edge {
    user_count(triangles, edge) == 0 or user_count(triangles, edge) == 2
  }
}

pub spec fn is_consistent(triangles: [Triangle]) -> Bool {
  every edge: Edge {
    run_count(triangles, edge.low, edge.high) <= 1
      and run_count(triangles, edge.high, edge.low) <= 1
  }
}

// Whether the triangles have labels, which are equal wherever two of them share an edge.
pub spec fn cuts_no_edge(labels: [Size], triangles: [Triangle]) -> Bool {
  labels.size == triangles.size and every a, one in triangles {
    every b, other in triangles {
      every edge: Edge {
        if has_edge(one, edge) and has_edge(other, edge) { labels[a] == labels[b] }
      }
    }
  }
}

// Whether the groups are the surface's pieces: no edge is shared between two of them, and there's
// no way to divide one further without cutting an edge.
pub spec fn are_pieces(by_piece: Partition, triangles: [Triangle]) -> Bool {
  cuts_no_edge(by_piece.group_of, triangles) and every labels: List<Size> {
    if cuts_no_edge(labels, triangles) {
      every a in 0..triangles.size {
        every b in 0..triangles.size {
          if by_piece.group_of[a] == by_piece.group_of[b] { labels[a] == labels[b] }
        }
      }
    }
  }
}

// Groups the triangles that are joined through edges. Sharing only a corner doesn't join them.
pub fn split(mesh: Mesh, table: EdgeTable) -> Partition {
  proved require edges.names_users(table, mesh.triangles)
  claim are_pieces(result, mesh.triangles)

  var sets = UnionFind()
  for index, triangle in mesh.triangles {
    invariant every done in 0..index {
      every edge: Edge {
        if has_edge(mesh.triangles[done], edge) {
          table.has(edge) and sets.smallest_in_set(done) == sets.smallest_in_set(table[edge].first)
        }
      }
    }

    invariant every labels: List<Size> {
      if cuts_no_edge(labels, mesh.triangles) {
        every a in 0..labels.size {
          0 <= sets.smallest_in_set(a) <= a and labels[sets.smallest_in_set(a)] == labels[a]
        }
      }
    }

    for edge in edges.sides(triangle) { _ = sets.union(index, table[edge].first) }
  }

  Partition(sets, mesh.triangles.size)
}

// Whether `picked` has just the triangles at those indexes.
pub spec fn are_picked(picked: [Triangle], members: [Size], triangles: [Triangle]) -> Bool {
  picked.size == members.size
    and every nth, index in members { index < triangles.size and picked[nth] == triangles[index] }
}

pub fn measure(mesh: Mesh, members: [Size]) -> Piece {
  claim are_picked(result.triangles, members, mesh.triangles)

  triangles = members.map(index => mesh.triangles[index])
  (bounds, area, tips) = (mesh.bounds(members), mesh.area(members), spikes.tips_of(mesh, members))

  // With its own table, the rule on volume holds for any triangles, and doesn't depend on `split`.
  table = edges.tabulate(triangles)
  is_watertight = table.all((_, usage) => usage.joint() is :agreeing)
  Piece {
    triangles,
    bounds,
    area,
    area_without_spikes: if tips.is_empty() {
      area
    } else {
      mesh.area(spikes.trimmed(mesh, members))
    },
    tips,
    is_closed: table.all((_, usage) => usage.joint() is :agreeing | :clashing),
    volume: if is_watertight {
      volumes.enclosed(members, bounds.center(), index => mesh.face(index)).size
    } else {
      none
    },
  }
}

// The bone is the piece with the most area apart from spikes, leaving out cavities, which in spongy
// bone may have more.
pub fn assign_roles(pieces: [Piece], is_cavity: [Bool]) -> List<Role> {
  all = indexes.of(pieces)
  bone = all.find_max_by(index => (not is_cavity[index], pieces[index].area_without_spikes))
  all.map(index => {
    if bone == index { Role.bone } else if is_cavity[index] { :cavity } else { :fragment }
  })
}
