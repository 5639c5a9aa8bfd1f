// Runs every check on a mesh.
import ./copies { Copies, have_same_points, without_copies }
import ./crossings { Crossings }
import ./doubles
import ./edges { Edge, EdgeTable, has_edge, runs, user_count }
import ./facing { Facing }
import ./mesh { Mesh, PointId, Triangle }
import ./partition { Partition }
import ./pieces { Piece, Role }
import ./rims { Tracing }
import ./spikes { Spike }

part proofs/inspection

pub data Inspection {
  open_edges: List<Edge>,
  branching_edges: List<Edge>,
  openings: Tracing,
  facing: Facing,
  crossings: Crossings,
  doubles: List<List<PointId>>,
  spikes: List<Spike>,
  // These three list the pieces in the same order.
  by_piece: Partition,
  pieces: List<Piece>,
  roles: List<Role>,
}

// The bone's position in the lists of pieces.
pub fn Inspection.bone_number(self) -> Size {
  @roles.find(:bone) else panic("one piece is the bone")
}

// An open edge is in one rim or is a flap edge, and a flap edge is always open. But for copies,
// only one triangle uses each edge of a rim. Every edge of a tunnel's complete wall has two, so no
// hole is reported there, whatever is wrong with the rest of the bone.
pub spec fn are_openings(openings: Tracing, triangles: [Triangle]) -> Bool {
  (every rim in openings.rims { rims.is_open_rim(rim, without_copies(triangles)) })
    and (every edge in openings.flap_edges { user_count(triangles, edge) == 1 })
    and every edge: Edge {
      Int(user_count(triangles, edge) == 1)
        <= rims.times_traced(openings, edge)
        <= Int(user_count(without_copies(triangles), edge) == 1)
    }
}

// Once the inside-out patches are turned over, a face's copies run along an edge as it does, and
// its neighbor runs the other way, unless the edge is twisted or more than two originals use it.
spec fn agree_once_turned(facings: Facing, triangles: [Triangle]) -> Bool {
  every edge: Edge {
    if user_count(without_copies(triangles), edge) <= 2 and not facings.twisted.has(edge) {
      every a, one in triangles {
        every b, other in triangles {
          if has_edge(one, edge) and has_edge(other, edge) {
            run_alike = runs(one, edge.low, edge.high) == runs(other, edge.low, edge.high)
            agree = run_alike == have_same_points(one, other)
            agree == (facings.is_flipped(a) == facings.is_flipped(b))
          }
        }
      }
    }
  }
}

pub fn inspect(mesh: Mesh) -> Inspection {
  // An edge is called open exactly when one triangle uses it.
  claim every edge: Edge {
    result.open_edges.count_of(edge) == Int(user_count(mesh.triangles, edge) == 1)
  }

  claim are_openings(result.openings, mesh.triangles)

  // The holes are found from the originals alone.
  claim result.openings.rims == match copies.find(mesh.triangles) {
    some(repeats) => survey(Mesh { ..mesh, triangles: repeats.originals }).openings.rims
    none => survey(mesh).openings.rims
  }

  claim every edge: Edge {
    result.branching_edges.count_of(edge) == Int(user_count(mesh.triangles, edge) > 2)
  }

  // Each triangle is in one piece, along with all that are joined to it through edges and no
  // others.
  claim pieces.are_pieces(result.by_piece, mesh.triangles)
  claim result.pieces.size == result.roles.size == result.by_piece.groups.size
  claim every index, piece in result.pieces {
    pieces.are_picked(piece.triangles, result.by_piece.groups[index], mesh.triangles)
  }

  claim agree_once_turned(result.facing, mesh.triangles)
  claim if result.facing.flipped.is_empty()
      and result.facing.twisted.is_empty()
      and result.branching_edges.is_empty()
      and result.crossings.clusters.is_empty()
      and result.crossings.flat.is_empty() {
    pieces.is_consistent(mesh.triangles)
  }

  // If no piece is a fragment and no spike is reported, there's no spike.
  claim if result.spikes.is_empty() and result.roles.count_of(:fragment) == 0 {
    every piece in result.pieces { piece.tips.is_empty() }
  }

  Survey { table, by_piece, openings, facings, crossed } = match copies.find(mesh.triangles) {
    some(repeats) => survey_with_copies(mesh, repeats)
    none => survey(mesh)
  }

  measured = by_piece.groups.map(members => pieces.measure(mesh, members))
  is_cavity = by_piece.groups.map(members => facings.is_cavity(mesh, members))
  roles = pieces.assign_roles(measured, is_cavity)
  Inspection {
    open_edges: edges.with_joint(table, :open),
    branching_edges: edges.with_joint(table, :branching),
    openings,
    facing: facings,
    crossings: crossed,
    doubles: doubles.find(mesh),
    spikes: find_spikes(mesh, measured, roles),
    by_piece,
    pieces: measured,
    roles,
  }
}

// Listing a face again never hides or changes a hole.
pub proof fn copies_change_no_hole(mesh: Mesh, plain: Mesh) {
  require identical(plain, Mesh { ..mesh, triangles: plain.triangles })
  require plain.triangles == without_copies(mesh.triangles)
  claim if inspect(mesh) returns found {
    if inspect(plain) returns expected { found.openings.rims == expected.openings.rims }
  }
}

// Whether a piece's tips are defects. A loose fragment is one already.
pub fn has_spikes(piece: Piece, role: Role) -> Bool {
  role != :fragment and not piece.tips.is_empty()
}

fn find_spikes(mesh: Mesh, measured: [Piece], roles: [Role]) -> List<Spike> {
  proved require roles.size == measured.size
  claim if result.is_empty() {
    every index, piece in measured { not has_spikes(piece, roles[index]) }
  }

  var chosen = List<PointId>()
  for index, piece in measured {
    if has_spikes(piece, roles[index]) { chosen.extend(piece.tips) }
  }

  spikes.at_tips(mesh, chosen, Set.of(measured.flat_map(piece => piece.tips)))
}

// How a mesh's triangles lie against each other.
data Survey {
  table: EdgeTable,
  by_piece: Partition,
  openings: Tracing,
  facings: Facing,
  crossed: Crossings,
}

fn survey(mesh: Mesh) -> Survey {
  proved require copies.has_no_copies(mesh.triangles)
  claim edges.is_table_of(result.table, mesh.triangles)
  claim pieces.are_pieces(result.by_piece, mesh.triangles)
  claim are_openings(result.openings, mesh.triangles)
  claim agree_once_turned(result.facings, mesh.triangles)
  claim if result.facings.flipped.is_empty() and result.facings.twisted.is_empty() {
    every edge: Edge { result.table.get(edge)?.joint() != :clashing }
  }

  table = edges.tabulate(mesh.triangles)
  tree = mesh.box_tree()
  by_piece = pieces.split(mesh, table)
  by_sheet = facing.sheets_of(table, mesh.triangles.size)
  crossed = crossings.find(mesh, tree)
  facings = facing.inspect(mesh, table, by_sheet, by_piece, tree, crossed)
  openings = trace_openings(table, by_sheet, by_piece)
  Survey { table, by_piece, openings, facings, crossed }
}

// A copy would break up a rim and cut its face off from its neighbors, so the originals are
// surveyed first.
fn survey_with_copies(mesh: Mesh, repeats: Copies) -> Survey {
  proved require repeats.originals == without_copies(mesh.triangles)
  proved require copies.are_matched(mesh.triangles, repeats.original_of, repeats.originals)
  proved require copies.lists_a_copy(repeats.original_of, repeats.indexes)
  claim edges.is_table_of(result.table, mesh.triangles)
  claim pieces.are_pieces(result.by_piece, mesh.triangles)
  claim are_openings(result.openings, mesh.triangles)
  claim agree_once_turned(result.facings, mesh.triangles)
  claim result.openings.rims == survey(Mesh { ..mesh, triangles: repeats.originals }).openings.rims
  claim not (result.crossed.clusters.is_empty() and result.crossed.flat.is_empty())

  plain = survey(Mesh { ..mesh, triangles: repeats.originals })
  facings = plain.facings.with_copies(mesh.triangles, repeats, plain.table)
  proof copies_agree_once_turned(plain.facings, facings, mesh.triangles, repeats)
  crossed = plain.crossed.with_copies(mesh, repeats)
  table = edges.tabulate(mesh.triangles)
  by_piece = pieces.split(mesh, table)
  flap_edges = plain.openings.flap_edges.filter(edge => table[edge].joint() is :open)
  Survey {
    table,
    by_piece,
    openings: Tracing { rims: plain.openings.rims, flap_edges },
    facings,
    crossed,
  }
}

fn trace_openings(table: EdgeTable, by_sheet: Partition, by_piece: Partition) -> Tracing {
  claim every rim in result.rims {
    rims.is_loop(rim) and every step in rim.steps { rims.times_traced(result, step.edge) > 0 }
  }

  claim every edge: Edge {
    rims.times_traced(result, edge)
      == Int(table.get(edge) is some(usage) and usage.joint() == :open)
  }

  // A flap is a small sheet, so its edges come first.
  flaps_first = edges.with_joint(table, :open)
    .sorted_by(edge => by_sheet.groups[by_sheet.group_of[table[edge].first]].size)
  rims.trace_groups(group_edges(flaps_first, table, by_piece))
}

fn group_edges(chosen: [Edge], table: EdgeTable, by_piece: Partition) -> List<List<Edge>> {
  claim every edge: Edge {
    result.sum(group => group.count_of(edge)) == chosen.count_of(edge)
  }

  var groups = Map<Size, List<Edge>>()
  for done, edge in chosen {
    invariant every each: Edge {
      groups.values().sum(group => group.count_of(each)) == chosen[..done].count_of(each)
    }

    groups.get_or_insert(by_piece.group_of[table[edge].first], []).push(edge)
  }

  groups.values()
}
