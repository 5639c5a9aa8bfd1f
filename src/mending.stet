// Does the routine repairs on a scan, and leaves what needs judgment.
import ./copies
import ./filling
import ./inspection { Inspection }
import ./mesh { Mesh, Triangle }
import ./pieces { Piece, Role }
import ./rims { Rim }

// Unless the user gives one, the limit for specks and holes is the bone's area over this.
const bone_to_limit = 1000.0

const most_rim_points = 500

pub data Summary {
  up_to: F64,
  spare_faces: Int = 0,
  specks: Int = 0,
  turned_faces: Int = 0,
  filled_holes: Int = 0,
  filled_area: F64 = 0.0,
}

pub data Mended {
  mesh: Mesh,             // All of the scan's points, and in order, the faces that stay.
  is_turned: List<Bool>,  // One for each of those faces.
  lids: List<Triangle>,
  summary: Summary,
}

// Each step works on what the one before left, so the mesh is inspected again after any change.
pub fn mend(take scan: Mesh, up_to: F64? = none) -> Mended {
  require not scan.triangles.is_empty()

  face_count = scan.face_count()
  var mesh = without_spares(scan)
  spare_faces = face_count - mesh.face_count()

  var found = inspection.inspect(mesh)
  limit = up_to?.abs() else default_limit(found)  // A limit of -0 is written as 0.
  specks = drop_specks(edit mesh, found, limit)
  if specks > 0 { found = inspection.inspect(mesh) }

  is_turned = turn_over(edit mesh, found.facing.flipped)
  turned_faces = is_turned.count(each => each)
  if turned_faces > 0 { found = inspection.inspect(mesh) }

  filled = filling.fill(mesh, found.openings.rims.filter(rim => is_small(rim, mesh, limit)))
  summary = Summary {
    up_to: limit,
    spare_faces,
    specks,
    turned_faces,
    filled_holes: filled.hole_count,
    filled_area: filled.area,
  }

  Mended { mesh, is_turned, lids: filled.triangles, summary }
}

fn without_spares(take scan: Mesh) -> Mesh {
  triangles = match copies.find(scan.triangles) {
    some(repeats) => repeats.originals
    none => scan.triangles
  }

  Mesh { points: scan.points, triangles }
}

fn default_limit(found: Inspection) -> F64 {
  bone = found.roles.find(:bone) else panic("one piece is the bone")
  found.pieces[bone].area_without_spikes / bone_to_limit
}

fn is_speck(piece: Piece, role: Role, limit: F64) -> Bool {
  role == :fragment and piece.area <= limit
}

fn is_small(hole: Rim, mesh: Mesh, limit: F64) -> Bool {
  hole.steps.size <= most_rim_points and hole.area(mesh.points) <= limit
}

// Returns how many there were.
fn drop_specks(edit mesh: Mesh, found: Inspection, limit: F64) -> Int {
  is_dropped = List.filled_by(
    found.pieces.size,
    number => is_speck(found.pieces[number], found.roles[number], limit),
  )
  var kept = List<Triangle>()
  for index, triangle in mesh.triangles {
    if not is_dropped[found.by_piece.group_of[index]] { kept.push(triangle) }
  }

  mesh.triangles = kept
  is_dropped.count(each => each)
}

// Returns whether each triangle was turned.
fn turn_over(edit mesh: Mesh, patches: [List<Size>]) -> List<Bool> {
  var is_turned = List.filled(mesh.triangles.size, false)
  for index in patches.flatten() { is_turned[index] = true }
  for index, is_wrong in is_turned {
    if is_wrong { mesh.triangles[index] = mesh.triangles[index].turned() }
  }

  is_turned
}
