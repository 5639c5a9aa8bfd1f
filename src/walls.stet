// Decides whether a shell lies within a wall. facing.stet explains the terms.
import parallel
import vectors { Axis, vec3 }
import extra/space { Bounds }
import extra/space/bvh
import ./contact { Facet }
import ./crossings { Crossings, Fault }
import ./edges { EdgeTable }
import ./exact
import ./mesh { Mesh, Point }
import ./partition { Partition }
import ./sheets { Camp, Sheet }
import ./winding { Scatter, Spot, Surface, most_spots }

// A mesh's sheets, and where they lie. Sheets are numbered by their position in the list.
pub data Layout {
  sheets: List<Sheet>,
  surface: Surface,  // On this, all of a sheet faces the way that its larger camp does.
  tree: read bvh.Tree,
  // These two have an item for each triangle.
  sheet_of: [Size],
  faults: List<Fault>,
}

pub fn Layout.new(
  mesh: Mesh,
  table: EdgeTable,
  tree: bvh.Tree,
  crossings: Crossings,
  by_sheet: Partition,
  camps: [Camp],
) -> Layout {
  border = Set.of(edges.with_joint(table, :open) + edges.with_joint(table, :branching))
  faults = crossings.faults(mesh)
  var surface = Surface(mesh), judged = List<Sheet>()
  for group in by_sheet.groups {
    judged.push(sheets.judge(group, camps, faults, border, edit surface))
  }

  Layout { sheets: judged, surface, tree, sheet_of: by_sheet.group_of, faults }
}

// Some sheets, as a thing that may lie within a wall.
pub data Shell {
  number: Size,  // That of the piece or the single sheet that it's made of.
  sheets: Set<Size>,
  crossed: Set<Size>,  // The other sheets that it crosses.
  bounds: Bounds<F64>,
  scatter: Scatter,
  own_winding: F64,  // How far it winds around a spot on itself.
}

// Some sheets, as a thing that shells may lie within.
pub data Wall { sheets: Set<Size>, bounds: Bounds<F64>, has_gaps: Bool }

pub fn Layout.shell(self, number: Size, sheets: [Size], faces_in: Bool) -> Shell {
  body = sheets.flat_map(sheet => @sheets[sheet].body)
  crossed = @crossed_by(body, Set.of(sheets))

  // Where a shell passes through itself, its own winding is a turn off.
  members = if crossed.is_empty() {
    sheets.flat_map(sheet => @sheets[sheet].witnesses)
  } else {
    body
  }

  Shell {
    number,
    sheets: Set.of(sheets),
    crossed,
    bounds: @surface.mesh.bounds(members),
    scatter: Scatter(@surface.mesh, members),
    own_winding: if faces_in { -0.5 } else { 0.5 },
  }
}

fn Layout.crossed_by(self, triangles: [Size], own_sheets: Set<Size>) -> Set<Size> {
  var crossed = Set<Size>(), near = List<Int>()
  for index in triangles {
    if @faults[index] != :faulty { continue }
    face = @surface.mesh.face(index)
    facet = Facet.of(face) else continue
    @tree.query_box(face.bounds(), edit near)
    for other in near {
      sheet = @sheet_of[other]
      if own_sheets.has(sheet) or crossed.has(sheet) { continue }
      if Facet.of(@surface.mesh.face(other)) is some(theirs) and facet.crosses(theirs) {
        _ = crossed.add(sheet)
      }
    }
  }

  crossed
}

pub fn Layout.wall(self, sheets: [Size]) -> Wall {
  Wall {
    sheets: Set.of(sheets),
    bounds: @surface.mesh.bounds(@triangles_of(sheets)),
    has_gaps: sheets.any(sheet => @sheets[sheet].has_gaps),
  }
}

pub fn Layout.triangles_of(self, sheets: [Size]) -> List<Size> {
  sheets.flat_map(sheet => @sheets[sheet].triangles)
}

// The sheets that may well be around a shell: those that it crosses, and those that a ray from it
// doesn't both enter and leave.
pub fn Layout.sheets_near(self, shell: Shell) -> Set<Size> {
  start = shell.scatter.spots(@surface.mesh, 1)[0].at
  var sheets = shell.crossed, near = List<Int>()
  for ray in rays {
    @tree.query_box(ray.box(start, @tree.bounds()), edit near)
    for sheet, faces in near.group_by(index => @sheet_of[index]) {
      if faces.sum(index => @exits(ray, start, index)) != 0 { _ = sheets.add(sheet) }
    }
  }

  sheets
}

// A shell is surely inside a wall with gaps that fills over this much of its view, and surely
// outside one that fills under that much. In between, it's at the mouth of a hole, and rays decide.
const share_surely_inside = 0.5
const share_surely_outside = 0.1

// The numbers of the shells that lie within the wall, with most of their area if they cross it. A
// shell may belong to the wall, and then only the rest of the wall counts.
pub fn Layout.within(self, wall: Wall, shells: [read Shell]) -> List<Size> {
  near = shells.filter(shell => shell.bounds.intersects(wall.bounds))
  shares = @surrounded(wall, near.filter(shell => wall.has_gaps and not wall.is_crossed_by(shell)))
  inside = parallel.filter(near, shell => match shares.get(shell.number) {
    some(share) if share > share_surely_inside => true
    some(share) if share < share_surely_outside => false
    else => @is_mostly_walled_in(shell, wall)
  })

  inside.map(shell => shell.number)
}

fn Wall.is_crossed_by(self, shell: Shell) -> Bool { shell.crossed.any(sheet => @sheets.has(sheet)) }

// By each shell's number, how much of its view the wall fills, from 0 outside it to 1 inside.
pub fn Layout.surrounded(self, wall: Wall, shells: [read Shell]) -> Map<Size, F64> {
  if shells.is_empty() { return Map() }

  var spots = List<Spot>(), shares = Map<Size, F64>(), first = 0
  for shell in shells {
    spots.extend(shell.scatter.spots(@surface.mesh, shell.spot_count()))
  }

  windings = @surface.around(@triangles_of(wall.sheets.keys()), spots)
  for shell in shells {
    own = if wall.sheets.has_all(shell.sheets) { shell.own_winding } else { 0.0 }
    depths = windings[first..first + shell.spot_count()].map(turns => wall.depth(turns - own))
    shares[shell.number] = depths.sum() / F64(depths.size)
    first += depths.size
  }

  shares
}

fn Shell.spot_count(self) -> Size { min(@scatter.members.size.ceil_div(4), most_spots) }

// How far inside the wall a spot is that it winds around so many times. Where a sheet passes
// through itself, two turns are still inside. But a wall's sheets may each face either way, so
// among several only an odd number of turns is.
fn Wall.depth(self, turns: F64) -> F64 {
  if @sheets.size == 1 { turns.abs() } else { (turns - 2.0 * (turns / 2.0).round()).abs() }
}

// More spots are tried until a majority is too large to be chance.
const poll_sizes: [Int; 5] = [16, 64, 256, 1024, 4096]

fn Layout.is_mostly_walled_in(self, shell: Shell, wall: Wall) -> Bool {
  is_all_on_one_side = not (wall.has_gaps or wall.is_crossed_by(shell))
  var lead = 0, near = List<Int>()
  for size in if is_all_on_one_side { [1][..] } else { poll_sizes[..] } {
    spots = shell.scatter.spots(@surface.mesh, size)
    lead = 2 * spots.count(spot => @is_walled_in(spot.at, wall, shell, edit near)) - size

    // That's four standard deviations of an even split.
    if lead * lead >= 16 * size { break }
  }

  lead > 0
}

// Whether a spot on the shell is inside the wall. Since a ray may leave by a gap, six of them vote.
fn Layout.is_walled_in(self, start: Point, wall: Wall, shell: Shell, edit near: List<Int>) -> Bool {
  if not wall.bounds.contains_point(start) { return false }

  voters = if wall.has_gaps { rays[..] } else { rays[..1] }
  votes = voters.count(ray => {
    @tree.query_box(ray.box(start, wall.bounds), edit near)
    exits = near.sum(index => {
      sheet = @sheet_of[index]
      if wall.sheets.has(sheet) and not shell.sheets.has(sheet) {
        @exits(ray, start, index)
      } else {
        0
      }
    })

    wall.depth(F64(exits)) > 0.5
  })

  2 * votes > voters.size
}

// It runs along an axis, up it if `way` is 1 and down it if that's -1.
data Ray { axis: Axis, way: Int }

const rays: List<Ray> = List.filled_by(6, nth => Ray { axis: nth / 2, way: 1 - nth % 2 * 2 })

// The tree's own search for a ray is slow if the scan has one wildly distant point.
fn Ray.box(self, start: Point, within: Bounds<F64>) -> Bounds<F64> {
  far = if @way == 1 { within.high } else { within.low }
  end = match @axis {
    0 => vec3(far.x, start.y, start.z)
    1 => vec3(start.x, far.y, start.z)
    else => vec3(start.x, start.y, far.z)
  }

  Bounds.from_points([start, end])
}

// Returns 1 if the ray passes through the triangle from behind, -1 if from the front, or else 0.
fn Layout.exits(self, ray: Ray, start: Point, triangle: Size) -> Int {
  face = @surface.face(triangle)
  if contact.way_to(face, start, ray.axis) != ray.way { return 0 }
  -exact.side(face.a, face.b, face.c, start)
}
