// Decides whether one part of a surface lies within another.
import parallel
import vectors { Axis, vec3 }
import extra/space { Bounds }
import extra/space/bvh
import ./contact { Facet }
import ./crossings { Fault }
import ./exact
import ./mesh { Point }
import ./partition { Partition }
import ./winding { Scatter, Spot, Surface, most_spots }

// On `surface`, all of a sheet faces one way. The last three lists have an item for each sheet.
pub data Layout {
  surface: Surface,
  tree: read bvh.Tree,
  sheets: read Partition,
  faults: [Fault],
  bodies: [List<Size>],     // Its triangles, without spikes.
  witnesses: [List<Size>],  // Those of them that are clearest of crossings.
  has_gaps: [Bool],         // Whether it has an open or a branching edge.
}

// Some sheets, as a thing that may lie within a wall.
pub data Shell {
  sheets: Set<Size>,
  crossed: Set<Size>,  // The other sheets that it crosses.
  bounds: Bounds<F64>,
  scatter: Scatter,
  own_winding: F64,  // How far it winds around a spot on itself.
}

// Some sheets, as a thing that shells may lie within.
pub data Wall { sheets: Set<Size>, bounds: Bounds<F64>, has_gaps: Bool }

pub fn Layout.shell(self, sheets: [Size], faces_in: Bool) -> Shell {
  body = sheets.flat_map(sheet => @bodies[sheet])
  crossed = @crossed_by(body, Set.of(sheets))

  // Where a shell passes through itself, its own winding is a turn off.
  members = if crossed.is_empty() { sheets.flat_map(sheet => @witnesses[sheet]) } else { body }
  Shell {
    sheets: Set.of(sheets),
    crossed,
    bounds: @surface.mesh.bounds(members),
    scatter: Scatter(@surface.mesh, members),
    own_winding: if faces_in { -0.5 } else { 0.5 },
  }
}

fn Layout.crossed_by(self, triangles: [Size], own_sheets: Set<Size>) -> Set<Size> {
  var crossed = Set<Size>(), near = List<Int>()
  for index in triangles {
    if @faults[index] != :faulty { continue }
    face = @surface.mesh.face(index)
    facet = Facet.of(face) else continue
    @tree.query_box(face.bounds(), edit near)
    for other in near {
      sheet = @sheets.group_of[other]
      if own_sheets.has(sheet) or crossed.has(sheet) { continue }
      if Facet.of(@surface.mesh.face(other)) is some(theirs) and facet.crosses(theirs) {
        _ = crossed.add(sheet)
      }
    }
  }

  crossed
}

pub fn Layout.wall(self, sheets: [Size]) -> Wall {
  Wall {
    sheets: Set.of(sheets),
    bounds: @surface.mesh.bounds(@triangles_of(sheets)),
    has_gaps: sheets.any(sheet => @has_gaps[sheet]),
  }
}

pub fn Layout.triangles_of(self, sheets: [Size]) -> List<Size> {
  sheets.flat_map(sheet => @sheets.groups[sheet])
}

// The sheets that may well be around a shell: those that it crosses, and those that a ray from it
// doesn't both enter and leave.
pub fn Layout.sheets_near(self, shell: Shell) -> Set<Size> {
  start = shell.scatter.spots(@surface.mesh, 1)[0].at
  var sheets = shell.crossed, near = List<Int>()
  for ray in rays {
    @tree.query_box(ray.box(start, @tree.bounds()), edit near)
    for sheet, faces in near.group_by(index => @sheets.group_of[index]) {
      if faces.sum(index => @exits(ray, start, index)) != 0 { _ = sheets.add(sheet) }
    }
  }

  sheets
}

// The numbers of the chosen shells that lie within the wall, with most of their area if they cross
// it. A shell may be part of the wall, and then only the rest of the wall counts.
pub fn Layout.within(self, wall: Wall, shells: [Shell], chosen: [Size]) -> List<Size> {
  near = chosen.filter(number => shells[number].bounds.intersects(wall.bounds))
  surrounded = @surrounded(wall, shells, near.filter(number => {
    wall.has_gaps and not wall.is_crossed_by(shells[number])
  }))

  parallel.filter(near, number => match surrounded.get(number) {
    // Between these, the shell is at the mouth of a hole, and could be on either side of it.
    some(share) if share > 0.5 => true
    some(share) if share < 0.1 => false
    else => @is_mostly_walled_in(shells[number], wall)
  })
}

fn Wall.is_crossed_by(self, shell: Shell) -> Bool { shell.crossed.any(sheet => @sheets.has(sheet)) }

// How much of each chosen shell's view the wall fills, from 0 outside it to 1 inside.
pub fn Layout.surrounded(self, wall: Wall, shells: [Shell], chosen: [Size]) -> Map<Size, F64> {
  if chosen.is_empty() { return Map() }

  counts = chosen.map(number => min(shells[number].scatter.members.size.ceil_div(4), most_spots))
  var spots = List<Spot>(), shares = Map<Size, F64>(), first = 0
  for nth, number in chosen {
    spots.extend(shells[number].scatter.spots(@surface.mesh, counts[nth]))
  }

  windings = @surface.around(@triangles_of(wall.sheets.keys()), spots)
  for nth, number in chosen {
    shell = shells[number]
    own = if wall.sheets.has_all(shell.sheets) { shell.own_winding } else { 0.0 }
    depths = windings[first..first + counts[nth]].map(turns => wall.depth(turns - own))
    shares[number] = depths.sum() / F64(depths.size)
    first += counts[nth]
  }

  shares
}

// How far inside the wall a spot is that it winds around so many times. Where a sheet passes
// through itself, two turns are still inside. But a wall's sheets may each face either way, so
// among several only an odd number of turns is.
fn Wall.depth(self, turns: F64) -> F64 {
  if @sheets.size == 1 { turns.abs() } else { (turns - 2.0 * (turns / 2.0).round()).abs() }
}

// More spots are tried until a majority is too large to be chance.
const poll_sizes: [Int; 5] = [16, 64, 256, 1024, 4096]

fn Layout.is_mostly_walled_in(self, shell: Shell, wall: Wall) -> Bool {
  is_all_on_one_side = not (wall.has_gaps or wall.is_crossed_by(shell))
  var lead = 0, near = List<Int>()
  for size in if is_all_on_one_side { [1][..] } else { poll_sizes[..] } {
    spots = shell.scatter.spots(@surface.mesh, size)
    lead = 2 * spots.count(spot => @is_walled_in(spot.at, wall, shell, edit near)) - size

    // That's four standard deviations of an even split.
    if lead * lead >= 16 * size { break }
  }

  lead > 0
}

// Whether a spot on the shell is inside the wall. Since a ray may leave by a gap, six of them vote.
fn Layout.is_walled_in(self, start: Point, wall: Wall, shell: Shell, edit near: List<Int>) -> Bool {
  if not wall.bounds.contains_point(start) { return false }

  voters = if wall.has_gaps { rays[..] } else { rays[..1] }
  votes = voters.count(ray => {
    @tree.query_box(ray.box(start, wall.bounds), edit near)
    exits = near.sum(index => {
      sheet = @sheets.group_of[index]
      if wall.sheets.has(sheet) and not shell.sheets.has(sheet) {
        @exits(ray, start, index)
      } else {
        0
      }
    })

    wall.depth(F64(exits)) > 0.5
  })

  2 * votes > voters.size
}

// It runs along an axis, up it if `way` is 1 and down it if that's -1.
data Ray { axis: Axis, way: Int }

const rays: List<Ray> = List.filled_by(6, nth => Ray { axis: nth / 2, way: 1 - nth % 2 * 2 })

// The tree's own search for a ray is slow if the scan has one wildly distant point.
fn Ray.box(self, start: Point, within: Bounds<F64>) -> Bounds<F64> {
  far = if @way == 1 { within.high } else { within.low }
  end = match @axis {
    0 => vec3(far.x, start.y, start.z)
    1 => vec3(start.x, far.y, start.z)
    else => vec3(start.x, start.y, far.z)
  }

  Bounds.from_points([start, end])
}

// Returns 1 if the ray passes through the triangle from behind, -1 if from the front, or else 0.
fn Layout.exits(self, ray: Ray, start: Point, triangle: Size) -> Int {
  face = @surface.face(triangle)
  if contact.way_to(face, start, ray.axis) != ray.way { return 0 }
  -exact.side(face.a, face.b, face.c, start)
}
