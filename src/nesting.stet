// Works out which sheets of a surface lie inside others, and so which are the walls of cavities.
import vectors { vec3 }
import extra/space { Bounds }
import extra/space/bvh
import ./contact
import ./partition { Partition }
import ./winding { Spot, Surface, most_spots }

// On `surface`, all of a sheet faces one way. A sheet's witnesses are the triangles that it's
// judged from.
pub data Nest {
  surface: Surface,
  tree: read bvh.Tree,
  sheets: read Partition,
  witnesses: [List<Size>],
  has_gaps: Bool,
}

// Returns whether each sheet is the wall of a cavity.
pub fn Nest.cavities(self, is_inward: [Bool]) -> List<Bool> {
  numbers: List<Size> = List.filled_by(is_inward.size, number => number)
  buried = @buried(numbers.filter(number => is_inward[number]))
  numbers.map(number => buried.has(number))
}

// Which of these sheets, which face inward, are inside the solid that the others enclose.
fn Nest.buried(self, chosen: [Size]) -> Set<Size> {
  windings = @windings(@sheets.groups.flatten(), chosen)
  Set.of(chosen.filter(number => {
    // Apart from the sheet's own winding, that's how many shells are around it. It's odd in the
    // solid.
    depth = windings.get(number).map(turns => turns + 0.5)
    from_even = depth.map(turns => (turns - 2.0 * (turns / 2.0).round()).abs())
    @is_inside(number, from_even)
  }))
}

// How far the triangles wind around each chosen sheet, which gaps can make any fraction. On a
// surface with no gaps, rays are exact and this isn't needed.
fn Nest.windings(self, triangles: [Size], chosen: [Size]) -> Map<Size, F64> {
  var spots = List<Spot>(), windings = Map<Size, F64>()
  if not @has_gaps or chosen.is_empty() { return windings }

  for number in chosen {
    spots.extend(winding.scatter(@surface.mesh, @witnesses[number], @spot_count(number)))
  }

  for index, turns in @surface.around(triangles, spots) {
    number = @sheets.group_of[spots[index].triangle]
    windings.get_or_insert(number, 0.0) += turns / F64(@spot_count(number))
  }

  windings
}

fn Nest.spot_count(self, number: Size) -> Size {
  min(@sheets.groups[number].size.ceil_div(4), most_spots)
}

// `surrounded` is how much of the sheet's view the others fill, if there are gaps.
fn Nest.is_inside(self, number: Size, surrounded: F64?) -> Bool {
  if surrounded is some(share) {
    // Between these, the sheet is at the mouth of a hole, and could be on either side of it.
    if share > 0.5 { return true }
    if share < 0.1 { return false }
  }

  @is_walled_in(@witnesses[number][0])
}

// A ray from a triangle inside the solid meets the other sheets an odd number of times. Since a ray
// may leave by a hole, the six along the axes vote.
fn Nest.is_walled_in(self, index: Size) -> Bool {
  start = @surface.mesh.face(index).center()
  far = F64.infinity()
  var votes = 0, near = List<Int>()
  for axis, reach in [vec3(far, 0.0, 0.0), vec3(0.0, far, 0.0), vec3(0.0, 0.0, far)] {
    // The tree's search for a ray is slow if the scan has one wildly distant point.
    @tree.query_box(Bounds { low: start - reach, high: start + reach }, edit near)
    near.retain(other => @sheets.group_of[other] != @sheets.group_of[index])
    ways = near.map(other => contact.way_to(@surface.mesh.face(other), start, axis))
    votes += ways.count(way => way == 1) % 2 + ways.count(way => way == -1) % 2
  }

  votes > 3
}
