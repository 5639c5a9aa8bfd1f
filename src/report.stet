// All that the user is told about a scan. Points and faces are numbered from 1, as in its file.
import json { Json }
import ./defects { Defect }
import ./inspection { Inspection }
import ./mesh { Mesh, Point }
import ./pieces { Role }
import ./places

// Unless the user gives one, a place's radius is this part of the diagonal of the bone's box.
const default_radius_share = 0.05

pub data Report {
  is_sound: Bool,
  point_count: Int,
  face_count: Int,
  open_edge_count: Int,
  radius: F64,
  pieces: List<PieceEntry>,  // The bone, and then the others by area.
  places: List<PlaceEntry>,
}

pub data PieceEntry {
  role: Role,
  face_count: Int,
  center: Point,
  size: Point,
  area: F64,
  volume: F64?,
  is_closed: Bool,
  has_crossings: Bool,
}

pub data PlaceEntry { at: Point, area: F64, defects: List<Defect> }

pub Report is Json

pub fn on(mesh: Mesh, chosen_radius: F64? = none) -> Report {
  require not mesh.triangles.is_empty()

  found = inspection.inspect(mesh)
  pieces = piece_entries(found)
  radius = chosen_radius else (default_radius_share * pieces[0].size.length())
  all_defects = defects.list(mesh, found)
  Report {
    is_sound: all_defects.is_empty(),
    point_count: mesh.points.size,
    face_count: mesh.face_count(),
    open_edge_count: found.open_edges.size,
    radius,
    pieces,
    places: places.group(all_defects, radius).map(place => {
      PlaceEntry {
        at: place.at,
        area: place.area,
        defects: place.members.map(index => all_defects[index]),
      }
    }),
  }
}

fn piece_entries(found: Inspection) -> List<PieceEntry> {
  crossed =
    Set.of(found.crossings.clusters.flatten().map(hit => found.by_piece.group_of[hit.triangle]))
  var entries = List<PieceEntry>()
  for index, piece in found.pieces {
    entries.push(PieceEntry {
      role: found.roles[index],
      face_count: piece.triangles.size,
      center: piece.bounds.center(),
      size: piece.bounds.size(),
      area: piece.area,
      volume: piece.volume,
      is_closed: piece.is_closed,
      has_crossings: crossed.has(index),
    })
  }

  entries.sort_by(entry => (entry.role != :bone, -entry.area))
  entries
}
