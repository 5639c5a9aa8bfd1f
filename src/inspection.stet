// Runs every check on a mesh.
import ./copies { without_copies }
import ./crossings { Crossings }
import ./doubles
import ./edges { Edge, EdgeTable, has_edge, runs, user_count }
import ./facing { Facing }
import ./mesh { Mesh, PointId, Triangle }
import ./partition { Partition }
import ./pieces { Piece, Role }
import ./rims { Tracing }

pub data Inspection {
  open_edges: List<Edge>,
  branching_edges: List<Edge>,
  openings: Tracing,
  facing: Facing,
  crossings: Crossings,
  doubles: List<List<PointId>>,
  // These three list the pieces in the same order.
  by_piece: Partition,
  pieces: List<Piece>,
  roles: List<Role>,
}

// An open edge is in one rim or is a stray, and a stray is always open. But for copies, only one
// triangle uses each edge of a rim. Every edge of a tunnel's complete wall has two, so no hole is
// reported there, whatever is wrong with the rest of the bone.
pub spec fn are_openings(openings: Tracing, triangles: [Triangle]) -> Bool {
  (every rim in openings.rims { rims.is_open_rim(rim, without_copies(triangles)) })
    and (every edge in openings.strays { user_count(triangles, edge) == 1 })
    and every edge: Edge {
      Int(user_count(triangles, edge) == 1)
        <= rims.times_traced(openings, edge)
        <= Int(user_count(without_copies(triangles), edge) == 1)
    }
}

pub fn inspect(mesh: Mesh) -> Inspection {
  // An edge is called open exactly when one triangle uses it.
  claim every edge: Edge {
    result.open_edges.count_of(edge) == Int(user_count(mesh.triangles, edge) == 1)
  }

  claim are_openings(result.openings, mesh.triangles)
  claim every edge: Edge {
    result.branching_edges.count_of(edge) == Int(user_count(mesh.triangles, edge) > 2)
  }

  // Each triangle is in one piece, along with all that are joined to it through edges and no
  // others.
  claim pieces.are_pieces(result.by_piece, mesh.triangles)
  claim result.pieces.size == result.roles.size == result.by_piece.groups.size
  claim every index, piece in result.pieces {
    pieces.are_picked(piece.triangles, result.by_piece.groups[index], mesh.triangles)
  }

  // Once the inside-out patches are turned over, neighbors agree at every edge that isn't twisted.
  claim every edge: Edge {
    if user_count(mesh.triangles, edge) == 2 and not result.facing.twisted.has(edge) {
      every a, one in mesh.triangles {
        every b, other in mesh.triangles {
          if a != b and has_edge(one, edge) and has_edge(other, edge) {
            agree = runs(one, edge.low, edge.high) != runs(other, edge.low, edge.high)
            agree == (result.facing.is_flipped(a) == result.facing.is_flipped(b))
          }
        }
      }
    }
  }

  claim if result.facing.flipped.is_empty()
      and result.facing.twisted.is_empty()
      and result.branching_edges.is_empty() {
    pieces.is_consistent(mesh.triangles)
  }

  originals = copies.find(mesh.triangles).originals
  table = edges.tabulate(mesh.triangles)
  sheets = facing.sheets_of(table, mesh.triangles.size)
  tree = mesh.box_tree()
  by_piece = pieces.split(mesh, table)
  open_edges = edges.with_joint(table, :open)
  crossed = crossings.find(mesh, tree)
  facings = facing.inspect(mesh, table, sheets, tree, crossed)
  measured = by_piece.groups.map(members => pieces.measure(mesh, members))
  is_cavity = by_piece.groups.map(members => facings.is_cavity(mesh, members))
  roles = pieces.assign_roles(measured, is_cavity)

  openings = if originals.size == mesh.triangles.size {
    trace_openings(table, sheets, by_piece)
  } else {
    plain = Mesh { triangles: originals }
    plain_table = edges.tabulate(originals)
    plain_sheets = facing.sheets_of(plain_table, originals.size)
    traced = trace_openings(plain_table, plain_sheets, pieces.split(plain, plain_table))
    Tracing { ..traced, strays: traced.strays.filter(edge => table[edge].joint() is :open) }
  }

  Inspection {
    open_edges,
    branching_edges: edges.with_joint(table, :branching),
    openings,
    facing: facings,
    crossings: crossed,
    doubles: doubles.find(mesh),
    by_piece,
    pieces: measured,
    roles,
  }
}

fn trace_openings(table: EdgeTable, sheets: Partition, by_piece: Partition) -> Tracing {
  // A flap is a small sheet, so its edges come first.
  flaps_first = edges.with_joint(table, :open)
    .sorted_by(edge => sheets.groups[sheets.group_of[table[edge].first]].size)
  rims.trace_groups(group_edges(flaps_first, table, by_piece))
}

fn group_edges(chosen: [Edge], table: EdgeTable, by_piece: Partition) -> List<List<Edge>> {
  claim every edge: Edge {
    result.sum(group => group.count_of(edge)) == chosen.count_of(edge)
  }

  var groups = Map<Size, List<Edge>>()
  for done, edge in chosen {
    invariant every each: Edge {
      groups.values().sum(group => group.count_of(each)) == chosen[..done].count_of(each)
    }

    groups.get_or_insert(by_piece.group_of[table[edge].first], []).push(edge)
  }

  groups.values()
}
