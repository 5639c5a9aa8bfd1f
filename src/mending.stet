// Does the routine repairs on a scan, and leaves what needs judgment.
import ./copies { without_copies }
import ./doubles
import ./filling { Filling }
import ./inspection { Inspection }
import ./mesh { Mesh, Point, Triangle }
import ./pieces { Piece, Role }
import ./rims { Rim }

// Unless the user gives one, the limit for specks and holes is the bone's area over this.
const bone_to_limit = 1000.0

const most_rim_points = 500

pub data Summary {
  up_to: F64,
  spare_faces: Int = 0,
  specks: Int = 0,
  turned_faces: Int = 0,
  filled_holes: Int = 0,
  filled_area: F64 = 0.0,
}

pub data Mended {
  mesh: Mesh,             // All of the scan's points, and in order, the faces that stay.
  is_turned: List<Bool>,  // One for each of those faces.
  lids: List<Triangle>,
  summary: Summary,
}

pub data UnjoinedSeam {}

// Whether the triangle at that index is in a loose fragment that has no more area than the limit,
// and no more faces than the bone.
spec fn is_in_speck(found: Inspection, index: Size, limit: F64) -> Bool {
  found.by_piece.group_of.get(index) is some(number)
    and found.roles.get(number) == :fragment
    and found.pieces.get(number) is some(piece)
    and piece.area <= limit
    and found.roles.find(:bone) is some(bone_number)
    and found.pieces.get(bone_number) is some(bone)
    and piece.triangles.size <= bone.triangles.size
}

// Whether the triangle at that index is in a piece that has more faces than any other.
spec fn is_in_finest_piece(found: Inspection, index: Size) -> Bool {
  found.by_piece.group_of.get(index) is some(number)
    and found.pieces.get(number) is some(piece)
    and every other_number, other in found.pieces {
      other_number == number or other.triangles.size < piece.triangles.size
    }
}

// Whether they're one face of the file, either way round.
spec fn is_same_face(one: Triangle, other: Triangle) -> Bool {
  one.number == other.number and copies.have_same_points(one, other)
}

spec fn are_on_small_holes(lids: [Triangle], holes: [Rim], points: [Point], limit: F64) -> Bool {
  every triangle in lids {
    any rim in holes {
      filling.spans(triangle, rim) and rim.steps.size <= 500 and rim.area(points) <= limit
    }
  }
}

// Each step works on what the one before left, so the mesh is inspected again after any change.
pub fn mend(take scan: Mesh, up_to: F64? = none) -> Mended {
  require not scan.triangles.is_empty()

  // Bone that a seam cuts off would pass for a speck, and the seam's two sides for holes. So no
  // such scan is mended, and every other one is.
  claim fails == doubles.has_unjoined_seam(without_spares(scan))

  // No point moves, and the only faces that are dropped are spare ones and specks.
  claim if succeeds { identical(result.mesh.points, scan.points) }
  claim if succeeds {
    every index, triangle in without_spares(scan).triangles {
      is_in_speck(inspection.inspect(without_spares(scan)), index, result.summary.up_to)
        or any kept in result.mesh.triangles { is_same_face(kept, triangle) }
    }
  }

  // The piece with the most faces is likely to be the fossil, so it stays whatever it's called.
  claim if succeeds {
    every index, triangle in without_spares(scan).triangles {
      if is_in_finest_piece(inspection.inspect(without_spares(scan)), index) {
        any kept in result.mesh.triangles { is_same_face(kept, triangle) }
      }
    }
  }

  // Nothing but the lids is invented, and each is on a small hole in what the other steps left.
  claim if succeeds {
    every kept in result.mesh.triangles {
      any triangle in scan.triangles { is_same_face(kept, triangle) }
    }
  }

  claim if succeeds {
    are_on_small_holes(
      result.lids,
      inspection.inspect(result.mesh).openings.rims,
      scan.points,
      result.summary.up_to,
    )
  }

  claim if succeeds { filling.are_joined(result.lids, result.mesh.triangles) }
  claim if succeeds and up_to is some(chosen) { identical(result.summary.up_to, chosen.abs()) }

  face_count = scan.face_count()
  var mesh = without_spares(scan)
  spare_faces = face_count - mesh.face_count()

  var found = inspection.inspect(mesh)
  if doubles.would_join(mesh.points, found.open_edges) { fail UnjoinedSeam {} }

  limit = up_to?.abs() else default_limit(found)  // A limit of -0 is written as 0.
  specks = drop_specks(edit mesh, found, limit)
  if specks > 0 { found = inspection.inspect(mesh) }

  is_turned = turn_over(edit mesh, found.facing.flipped)
  turned_faces = is_turned.count(each => each)
  if turned_faces > 0 { found = inspection.inspect(mesh) }

  filled = fill_small_holes(mesh, found.openings.rims, limit)
  summary = Summary {
    up_to: limit,
    spare_faces,
    specks,
    turned_faces,
    filled_holes: filled.hole_count,
    filled_area: filled.area,
  }

  Mended { mesh, is_turned, lids: filled.triangles, summary }
}

fn without_spares(take scan: Mesh) -> Mesh {
  claim identical(result.points, scan.points) and result.collapsed.is_empty()
  claim result.triangles == without_copies(scan.triangles)

  triangles = match copies.find(scan.triangles) {
    some(repeats) => repeats.originals
    none => scan.triangles
  }

  Mesh { points: scan.points, triangles }
}

fn bone_of(found: Inspection) -> read Piece { found.pieces[found.bone_number()] }

fn default_limit(found: Inspection) -> F64 { bone_of(found).area_without_spikes / bone_to_limit }

// A fragment with more faces than the bone may be the fossil, beside a turntable or a spiked speck
// that has more area.
fn is_speck(piece: Piece, role: Role, bone: Piece, limit: F64) -> Bool {
  role == :fragment and piece.area <= limit and piece.triangles.size <= bone.triangles.size
}

// Returns how many there were.
fn drop_specks(edit mesh: Mesh, found: Inspection, limit: F64) -> Int {
  claim identical(mesh, Mesh { ..old mesh, triangles: mesh.triangles })
  claim result >= 0 and if result == 0 { identical(mesh, old mesh) }
  claim every kept in mesh.triangles { (old mesh.triangles).has(kept) }
  claim every index, triangle in old mesh.triangles {
    is_in_speck(found, index, limit) or mesh.triangles.has(triangle)
  }

  bone = bone_of(found)
  is_dropped = List.filled_by(
    found.pieces.size,
    number => is_speck(found.pieces[number], found.roles[number], bone, limit),
  )
  var kept = List<Triangle>()
  for index, triangle in mesh.triangles {
    if not is_dropped[found.by_piece.group_of[index]] { kept.push(triangle) }
  }

  mesh.triangles = kept
  is_dropped.count(each => each)
}

// Returns whether each triangle was turned.
fn turn_over(edit mesh: Mesh, patches: [List<Size>]) -> List<Bool> {
  claim identical(mesh, Mesh { ..old mesh, triangles: mesh.triangles })
  claim if result.count(each => each) == 0 { identical(mesh, old mesh) }
  claim result.size == mesh.triangles.size == (old mesh.triangles).size
  claim every index, before in old mesh.triangles {
    mesh.triangles[index] == if result[index] { before.turned() } else { before }
  }

  var is_turned = List.filled(mesh.triangles.size, false)
  for index in patches.flatten() { is_turned[index] = true }
  for index, is_wrong in is_turned {
    if is_wrong { mesh.triangles[index] = mesh.triangles[index].turned() }
  }

  is_turned
}

fn fill_small_holes(mesh: Mesh, holes: [Rim], limit: F64) -> Filling {
  claim are_on_small_holes(result.triangles, holes, mesh.points, limit)
  claim filling.are_joined(result.triangles, mesh.triangles)

  small = holes.filter(rim => rim.steps.size <= most_rim_points and rim.area(mesh.points) <= limit)
  filling.fill(mesh, small)
}
