// All that the user is told about a scan. Points and faces are numbered from 1, as in its file.
import json { Json }
import ./copies { without_copies }
import ./defects { Defect }
import ./edges { Edge, user_count }
import ./inspection { Inspection }
import ./mesh { Mesh, Point, Triangle }
import ./partition { Partition }
import ./pieces { Role }
import ./places { Place }
import ./spikes

part proofs/report

// Unless the user gives one, a place's radius is this part of the bone's size.
const default_radius_share = 0.05

pub data Report {
  is_sound: Bool,
  point_count: Int,
  face_count: Int,
  open_edge_count: Int,
  bone_size: F64 = 0.0,  // The diagonal of its box, without spikes.
  radius: F64,
  pieces: List<PieceEntry>,  // The bone, and then the others by area.
  places: List<PlaceEntry>,
}

pub data PieceEntry {
  role: Role,
  face_count: Int,
  center: Point,
  size: Point,
  area: F64,
  volume: F64?,
  is_closed: Bool,
  has_crossings: Bool,
  has_spikes: Bool,
}

pub data PlaceEntry { at: Point, area: F64, defects: List<Defect> }

pub Report is Json { skip bone_size }

pub spec fn listed(places: [PlaceEntry]) -> [Defect] { places.flat_map(place => place.defects) }

// The place is at its first defect, the rest are within the radius of that, and none is larger.
spec fn is_gathered(place: PlaceEntry, radius: F64) -> Bool {
  place.defects.size > 0
    and identical(place.at, place.defects[0].at)
    and every defect in place.defects {
      not (defect.area > place.defects[0].area)
        and (identical(defect.at, place.at) or places.is_near(defect.at, place.at, radius))
    }
}

spec fn are_ranked(places: [PlaceEntry]) -> Bool {
  every later, one in places {
    every earlier in 0..later {
      other = places[earlier]
      not (one.area > other.area
        or (one.area == other.area and one.defects.size > other.defects.size))
    }
  }
}

// Whether the entry is true of the triangles at those indexes.
spec fn describes(entry: PieceEntry, members: [Size], triangles: [Triangle]) -> Bool {
  any own: List<Triangle> {
    pieces.are_picked(own, members, triangles)
      and entry.face_count == own.size
      and entry.is_closed == pieces.is_closed(own)
      and (entry.volume is not none) == (pieces.is_closed(own) and pieces.is_consistent(own))
  }
}

// Whether there's one entry for each group, in any order.
spec fn are_entries_of(entries: [PieceEntry], by_piece: Partition, triangles: [Triangle]) -> Bool {
  entries.size == by_piece.groups.size and any in_order: List<PieceEntry> {
    is_permutation(entries, in_order)
      and in_order.size == entries.size
      and every index, entry in in_order { describes(entry, by_piece.groups[index], triangles) }
  }
}

pub fn on(mesh: Mesh, chosen_radius: F64? = none) -> Report {
  require not mesh.triangles.is_empty()

  // The report lists each defect that's found once, and calls a scan sound just if there are none.
  claim is_permutation(listed(result.places), defects.list(mesh, inspection.inspect(mesh)))
  claim result.is_sound == result.places.is_empty()

  // A scan that's called sound has just two triangles on each edge, which face the same way, and
  // no face that names a point twice.
  claim if result.is_sound {
    pieces.is_closed(mesh.triangles)
      and pieces.is_consistent(mesh.triangles)
      and mesh.collapsed.is_empty()
  }

  // Nor has any of its pieces a spike.
  claim if result.is_sound {
    every piece in inspection.inspect(mesh).pieces { piece.tips.is_empty() }
  }

  // An edge is counted as open exactly when one triangle uses it.
  claim any open: List<Edge> {
    result.open_edge_count == open.size and every edge: Edge {
      open.count_of(edge) == Int(user_count(mesh.triangles, edge) == 1)
    }
  }

  // An open edge is shown once, in a hole or as a flap. So may be one that only a face and its
  // copies use, and no other is.
  claim every edge: Edge {
    Int(user_count(mesh.triangles, edge) == 1)
      <= listed(result.places).sum(defect => defects.times_shown(defect, edge))
      <= Int(user_count(without_copies(mesh.triangles), edge) == 1)
  }

  // No hole runs along a tunnel's complete wall, and a flap's edge is open.
  claim every defect in listed(result.places) { defects.is_borne_out(defect, mesh.triangles) }

  // A place reaches no farther than the radius, and larger places come first.
  claim if chosen_radius is some(chosen) { identical(result.radius, chosen) }
  claim every place in result.places { is_gathered(place, result.radius) }
  claim are_ranked(result.places)

  // Each piece is listed once, with a volume exactly when it's closed and consistently oriented.
  claim any by_piece: Partition {
    pieces.are_pieces(by_piece, mesh.triangles)
      and are_entries_of(result.pieces, by_piece, mesh.triangles)
  }

  found = inspection.inspect(mesh)
  entries = piece_entries(mesh, found)
  bone = found.by_piece.groups[found.bone_number()]
  bone_size = mesh.bounds(spikes.body(mesh, bone)).size().length()
  radius = chosen_radius else (default_radius_share * bone_size)
  all_defects = defects.list(mesh, found)
  Report {
    is_sound: all_defects.is_empty(),
    point_count: mesh.points.size,
    face_count: mesh.face_count(),
    open_edge_count: found.open_edges.size,
    bone_size,
    radius,
    pieces: entries,
    places: place_entries(all_defects, radius),
  }
}

fn place_entries(all: [Defect], radius: F64) -> List<PlaceEntry> {
  claim is_permutation(listed(result), all)
  claim result.is_empty() == all.is_empty()
  claim every place in result { is_gathered(place, radius) }
  claim are_ranked(result)

  grouped = places.group(all, radius)
  entries = grouped.map(place => {
    PlaceEntry { at: place.at, area: place.area, defects: place.members.map(index => all[index]) }
  })

  proof lists_each_once(entries, grouped, all)
  entries
}

fn piece_entries(mesh: Mesh, found: Inspection) -> List<PieceEntry> {
  proved require found.pieces.size == found.by_piece.groups.size
  proved require every index, piece in found.pieces {
    pieces.are_picked(piece.triangles, found.by_piece.groups[index], mesh.triangles)
  }

  claim are_entries_of(result, found.by_piece, mesh.triangles)

  crossed =
    Set.of(found.crossings.clusters.flatten().map(hit => found.by_piece.group_of[hit.triangle]))
  var entries = List<PieceEntry>()
  for index, piece in found.pieces {
    invariant entries.size == index and every done, entry in entries {
      describes(entry, found.by_piece.groups[done], mesh.triangles)
    }

    entries.push(PieceEntry {
      role: found.roles[index],
      face_count: piece.triangles.size,
      center: piece.bounds.center(),
      size: piece.bounds.size(),
      area: piece.area,
      volume: piece.volume,
      is_closed: piece.is_closed,
      has_crossings: crossed.has(index),
      has_spikes: inspection.has_spikes(piece, found.roles[index]),
    })
  }

  entries.sort_by(entry => (entry.role != :bone, -entry.area))
  entries
}
