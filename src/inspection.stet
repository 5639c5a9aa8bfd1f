// Runs every check on a mesh.
import ./crossings { Crossings }
import ./doubles
import ./edges { Edge, EdgeTable, has_edge, runs, user_count }
import ./facing { Facing }
import ./mesh { Mesh, PointId }
import ./partition { Partition }
import ./pieces { Piece, Role }
import ./rims { Tracing }

pub data Inspection {
  open_edges: List<Edge>,
  branching_edges: List<Edge>,
  openings: Tracing,
  facing: Facing,
  crossings: Crossings,
  doubles: List<List<PointId>>,
  // These three list the pieces in the same order.
  by_piece: Partition,
  pieces: List<Piece>,
  roles: List<Role>,
}

pub fn inspect(mesh: Mesh) -> Inspection {
  // An edge is called open exactly when one triangle uses it, and is then in one rim or is a stray.
  claim every edge: Edge {
    result.open_edges.count_of(edge) == Int(user_count(mesh.triangles, edge) == 1)
      and rims.times_traced(result.openings, edge) == result.open_edges.count_of(edge)
  }

  claim every edge: Edge {
    result.branching_edges.count_of(edge) == Int(user_count(mesh.triangles, edge) > 2)
  }

  // A hole has a rim, and only one triangle uses each edge of it. Every edge of a tunnel's complete
  // wall has two, so no hole is reported there, whatever is wrong with the rest of the bone.
  claim every rim in result.openings.rims { rims.is_open_rim(rim, mesh.triangles) }

  // Each triangle is in one piece, along with all that are joined to it through edges and no
  // others.
  claim pieces.are_pieces(result.by_piece, mesh.triangles)
  claim result.pieces.size == result.roles.size == result.by_piece.groups.size
  claim every index, piece in result.pieces {
    pieces.are_picked(piece.triangles, result.by_piece.groups[index], mesh.triangles)
  }

  // Once the inside-out patches are turned over, neighbors agree at every edge that isn't twisted.
  claim every edge: Edge {
    if user_count(mesh.triangles, edge) == 2 and not result.facing.twisted.has(edge) {
      every a, one in mesh.triangles {
        every b, other in mesh.triangles {
          if a != b and has_edge(one, edge) and has_edge(other, edge) {
            agree = runs(one, edge.low, edge.high) != runs(other, edge.low, edge.high)
            agree == (result.facing.is_flipped(a) == result.facing.is_flipped(b))
          }
        }
      }
    }
  }

  claim if result.facing.flipped.is_empty()
      and result.facing.twisted.is_empty()
      and result.branching_edges.is_empty() {
    pieces.is_consistent(mesh.triangles)
  }

  table = edges.tabulate(mesh.triangles)
  tree = mesh.box_tree()
  by_piece = pieces.split(mesh, table)
  open_edges = edges.with_joint(table, :open)
  crossed = crossings.find(mesh, tree)
  facings = facing.inspect(mesh, table, tree, crossed)
  measured = by_piece.groups.map(members => pieces.measure(mesh, members))
  is_cavity = by_piece.groups.map(members => facings.is_cavity(mesh, members))
  roles = pieces.assign_roles(measured, is_cavity)

  // A flap is a small sheet, so its edges come first.
  flaps_first = open_edges.sorted_by(edge => facings.sheet_size(table[edge].first))
  openings = rims.trace_groups(group_edges(flaps_first, table, by_piece))
  Inspection {
    open_edges,
    branching_edges: edges.with_joint(table, :branching),
    openings,
    facing: facings,
    crossings: crossed,
    doubles: doubles.find(mesh),
    by_piece,
    pieces: measured,
    roles,
  }
}

fn group_edges(chosen: [Edge], table: EdgeTable, by_piece: Partition) -> List<List<Edge>> {
  claim every edge: Edge {
    result.sum(group => group.count_of(edge)) == chosen.count_of(edge)
  }

  var groups = Map<Size, List<Edge>>()
  for done, edge in chosen {
    invariant every each: Edge {
      groups.values().sum(group => group.count_of(each)) == chosen[..done].count_of(each)
    }

    groups.get_or_insert(by_piece.group_of[table[edge].first], []).push(edge)
  }

  groups.values()
}
