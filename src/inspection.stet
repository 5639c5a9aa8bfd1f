// Runs every check on a mesh.
import ./edges { Edge, user_count }
import ./mesh { Mesh }
import ./pieces { Piece }

pub data Inspection { open_edges: List<Edge>, pieces: List<Piece> }

pub fn inspect(mesh: Mesh) -> Inspection {
  // An edge is called open exactly when one triangle uses it.
  claim every edge: Edge {
    result.open_edges.has(edge) == (user_count(mesh.triangles, edge) == 1)
  }

  table = edges.tabulate(mesh.triangles)
  by_piece = pieces.split(mesh, table)
  Inspection {
    open_edges: edges.with_joint(table, :open),
    pieces: by_piece.groups.map(members => pieces.measure(mesh, members)),
  }
}
