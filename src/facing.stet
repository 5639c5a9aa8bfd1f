// Finds the patches of a surface that are inside-out.
//
// A patch is a set of triangles joined through agreeing edges, and a sheet is a set of patches
// joined through clashing ones. A sheet's patches fall into two camps that face opposite ways, and
// one of the camps is wrong.
import graph { UnionFind }
import vectors { vec3 }
import extra/space { Bounds }
import extra/space/bvh
import ./contact
import ./edges { Edge, EdgeTable }
import ./mesh { Mesh }
import ./partition { Partition }
import ./rims

pub data Facing {
  flipped: List<List<Size>>,  // The triangles of each inside-out patch.
  twisted: List<Edge>,  // Clashes that remain once those are turned over, as on a Möbius strip.
  lines_cavity: List<Bool>,  // For each triangle, whether it's in the wall of a cavity.
}

pub fn inspect(mesh: Mesh, table: EdgeTable, tree: bvh.Tree) -> Facing {
  count = mesh.triangles.size
  patches = group_triangles(table, count, joint => joint is :agreeing)
  sheets = group_triangles(table, count, joint => joint is :agreeing | :clashing)
  (camp_of_patch, twisted) = sort_into_camps(table, patches)
  border = Set.of(edges.with_joint(table, :open) + edges.with_joint(table, :branching))

  verdicts = sheets.groups.map(sheet => {
    (larger_camp, faces_inward) =
      weigh_camps(mesh, sheet, border, index => camp_of_patch[patches.group_of[index]])
    is_cavity = faces_inward and is_buried(mesh, tree, sheets, sheet[0])
    right_camp = if faces_inward and not is_cavity { not larger_camp } else { larger_camp }
    Verdict { right_camp, is_cavity }
  })

  var flipped = List<List<Size>>()
  for patch, members in patches.groups {
    verdict = verdicts[sheets.group_of[members[0]]]
    if camp_of_patch[patch] != verdict.right_camp { flipped.push(members) }
  }

  Facing { flipped, twisted, lines_cavity: sheets.group_of.map(sheet => verdicts[sheet].is_cavity) }
}

// A piece may have several sheets, and is a cavity if most of its area lines one.
pub fn Facing.is_cavity(self, mesh: Mesh, piece: [Size]) -> Bool {
  mesh.area(piece.filter(index => @lines_cavity[index])) > mesh.area(piece) / 2.0
}

// Which camp is true and which is false is arbitrary.
type Camp = Bool

data Verdict { right_camp: Camp, is_cavity: Bool }

fn group_triangles(table: EdgeTable, count: Size, joins: fn(edges.Joint) -> Bool) -> Partition {
  var sets = UnionFind()
  for _, usage in table {
    if joins(usage.joint()) { _ = sets.union(usage.first, usage.last) }
  }

  Partition(sets, count)
}

// Returns each patch's camp, and the clashing edges that have the same camp on both sides.
fn sort_into_camps(table: EdgeTable, patches: Partition) -> (List<Camp>, List<Edge>) {
  // Patch n's front is 2n and its back is 2n + 1. A clash joins a front to a back.
  var sides = UnionFind(), twisted = List<Edge>()
  for edge, usage in table {
    if usage.joint() is not :clashing { continue }
    front = 2 * patches.group_of[usage.first]
    other_front = 2 * patches.group_of[usage.last]
    if sides.find(front) == sides.find(other_front) {
      twisted.push(edge)
    } else {
      _ = sides.union(front, other_front + 1)
      _ = sides.union(front + 1, other_front)
    }
  }

  (List.filled_by(patches.groups.size, patch => sides.find(2 * patch) % 2 == 0), twisted)
}

// Returns the camp with more area, and whether the sheet has an inside which that camp faces.
fn weigh_camps(
  mesh: Mesh,
  sheet: [Size],
  border: Set<Edge>,
  camp_of: fn(Size) -> Camp,
) -> (Camp, Bool) {
  larger_camp = mesh.area(sheet.filter(camp_of)) >= mesh.area(sheet) / 2.0
  bounds = mesh.bounds(sheet)
  volume = mesh.signed_volume(sheet.filter(index => camp_of(index) == larger_camp), bounds.center())
    - mesh.signed_volume(sheet.filter(index => camp_of(index) != larger_camp), bounds.center())

  // Closing a gap would add or remove a cone on it. If those could change the volume's sign, the
  // sheet is too open to have an inside.
  doubt = gap_area(mesh, sheet, border) * bounds.size().length() / 3.0
  (larger_camp, volume < -doubt)
}

fn gap_area(mesh: Mesh, sheet: [Size], border: Set<Edge>) -> F64 {
  var outline = List<Edge>()
  for index in sheet {
    for edge in edges.sides(mesh.triangles[index]) {
      if border.has(edge) { outline.push(edge) }
    }
  }

  rims.trace(outline).rims.sum(rim => rim.area(mesh.points))
}

// Whether a triangle is inside the solid that the other sheets enclose. A ray from inside meets
// them an odd number of times. Since a ray may leave by a hole, the six along the axes vote.
fn is_buried(mesh: Mesh, tree: bvh.Tree, sheets: Partition, index: Size) -> Bool {
  start = mesh.face(index).center()
  far = F64.infinity()
  var votes = 0, near = List<Int>()
  for axis, reach in [vec3(far, 0.0, 0.0), vec3(0.0, far, 0.0), vec3(0.0, 0.0, far)] {
    // The tree's search for a ray is slow if the scan has one wildly distant point.
    tree.query_box(Bounds { low: start - reach, high: start + reach }, edit near)
    near.retain(other => sheets.group_of[other] != sheets.group_of[index])
    ways = near.map(other => contact.way_to(mesh.face(other), start, axis))
    votes += ways.count(way => way == 1) % 2 + ways.count(way => way == -1) % 2
  }

  votes > 3
}
