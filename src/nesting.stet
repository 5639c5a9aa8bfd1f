// Works out which sheets of a surface lie inside others, and so which are the walls of cavities.
import vectors { vec3 }
import extra/space { Bounds }
import extra/space/bvh
import ./contact
import ./partition { Partition }
import ./spikes
import ./volumes { Side }
import ./winding { Spot, Surface, most_spots }

// On `surface`, all of a sheet faces one way. A sheet's witnesses are the triangles that it's
// judged from.
pub data Nest {
  surface: Surface,
  tree: read bvh.Tree,
  sheets: read Partition,
  by_piece: read Partition,
  witnesses: [List<Size>],
  sides: [Side],
  has_gaps: Bool,
}

// Returns whether each sheet is the wall of a cavity. That's one in the solid that faces inward, or
// outward if it's been turned over with a piece around it.
pub fn Nest.cavities(self) -> List<Bool> {
  numbers: List<Size> = List.filled_by(@sides.size, number => number)
  shells = numbers.filter(number => @sides[number] != :neither)

  // The search is slow on a large sheet. So one that faces outward is only tried if it shares a
  // piece with one that faces inward, or once it's known to be turned.
  inward =
    Set.of(shells.filter(number => @sides[number] == :inward).map(number => @piece_of(number)))
  var buried = @buried(shells.filter(number => inward.has(@piece_of(number))))
  turned = @within(@inside_out_skins(buried), shells)
  buried.add_all(@buried(turned.keys().filter(number => not inward.has(@piece_of(number)))))
  numbers.map(number => buried.has(number) and (@sides[number] == :inward) != turned.has(number))
}

fn Nest.piece_of(self, number: Size) -> Size { @by_piece.group_of[@sheets.groups[number][0]] }

// The triangles of each piece that's mostly inside-out. A cavity that touches a piece's skin at an
// edge is part of that piece, but is left out, since how it should face isn't known yet.
fn Nest.inside_out_skins(self, buried: Set<Size>) -> List<Size> {
  @by_piece.groups.flat_map(piece => {
    skin = piece.filter(index => not buried.has(@sheets.group_of[index]))
    if spikes.is_mostly(@surface.mesh, skin, index => @faces_in(index)) { skin } else { [] }
  })
}

// Whether the triangle faces its sheet's interior, as the file has it.
fn Nest.faces_in(self, index: Size) -> Bool {
  (@sides[@sheets.group_of[index]] == :inward) != @surface.is_turned[index]
}

// The chosen sheets that are inside the solid that the others enclose.
fn Nest.buried(self, chosen: [Size]) -> Set<Size> {
  if chosen.is_empty() { return Set() }

  windings = @windings(@sheets.groups.flatten(), chosen)
  Set.of(chosen.filter(number => {
    own_winding = if @sides[number] == :inward { -0.5 } else { 0.5 }

    // This is how many shells are around the sheet. It's odd in the solid.
    depth = windings.get(number).map(turns => turns - own_winding)
    from_even = depth.map(turns => (turns - 2.0 * (turns / 2.0).round()).abs())
    @is_inside(number, from_even, sheet => if sheet == number { none } else { some(0) })
  }))
}

// The shells that are within any piece's skin, however deep, apart from the skins themselves.
fn Nest.within(self, skins: [Size], shells: [Size]) -> Set<Size> {
  if skins.is_empty() { return Set() }

  var skin_of = Map<Size, Size>()
  for index in skins { skin_of[@sheets.group_of[index]] = @by_piece.group_of[index] }
  chosen = shells.filter(number => not skin_of.has(number))
  windings = @windings(skins, chosen)
  Set.of(chosen.filter(number => {
    @is_inside(number, windings.get(number).map(turns => turns.abs()), sheet => skin_of.get(sheet))
  }))
}

// How far the triangles wind around each chosen sheet, which gaps can make any fraction. On a
// surface with no gaps, rays are exact and this isn't needed.
fn Nest.windings(self, triangles: [Size], chosen: [Size]) -> Map<Size, F64> {
  var spots = List<Spot>(), windings = Map<Size, F64>()
  if not @has_gaps or chosen.is_empty() { return windings }

  for number in chosen {
    spots.extend(winding.scatter(@surface.mesh, @witnesses[number], @spot_count(number)))
  }

  for index, turns in @surface.around(triangles, spots) {
    number = @sheets.group_of[spots[index].triangle]
    windings.get_or_insert(number, 0.0) += turns / F64(@spot_count(number))
  }

  windings
}

fn Nest.spot_count(self, number: Size) -> Size {
  min(@sheets.groups[number].size.ceil_div(4), most_spots)
}

// Whether the sheet is inside any wall. `wall_of` numbers the wall that a sheet is in, if it's
// in one, and `surrounded` is how much of the sheet's view they fill, if there are gaps.
fn Nest.is_inside(self, number: Size, surrounded: F64?, wall_of: fn(Size) -> Size?) -> Bool {
  if surrounded is some(share) {
    // Between these, the sheet is at the mouth of a hole, and could be on either side of it.
    if share > 0.5 { return true }
    if share < 0.1 { return false }
  }

  // A ray from inside a wall meets it an odd number of times. Since a ray may leave by a hole, the
  // six along the axes vote.
  start = @surface.mesh.face(@witnesses[number][0]).center()
  far = F64.infinity()
  var votes = 0, near = List<Int>(), meetings = Map<(Int, Size), Int>()
  for axis, reach in [vec3(far, 0.0, 0.0), vec3(0.0, far, 0.0), vec3(0.0, 0.0, far)] {
    // The tree's search for a ray is slow if the scan has one wildly distant point.
    @tree.query_box(Bounds { low: start - reach, high: start + reach }, edit near)
    meetings.clear()
    for index in near {
      wall = wall_of(@sheets.group_of[index]) else continue
      meetings.increment((contact.way_to(@surface.mesh.face(index), start, axis), wall))
    }

    for way in [1, -1] {
      if meetings.any((key, count) => key.0 == way and count % 2 == 1) { votes += 1 }
    }
  }

  votes > 3
}
