// Works out which pieces of a surface lie inside others, and so which sheets line cavities.
import parallel
import ./partition { Partition }
import ./spikes
import ./volumes { Side }
import ./walls { Layout, Shell }

// A skin that has lost a tenth of its surface still fills this much of the view from within.
const least_share_of_skin = 0.75

// `sides` has one for each of the layout's sheets.
pub data Nest { layout: Layout, by_piece: read Partition, sides: [Side] }

// What's known of a piece before it's compared with the others.
data Part {
  sheets: List<Size>,
  buried: Set<Size>,  // Those that are inside the rest, as a cavity that touches its skin is.
  faces_in: Bool,     // Whether most of the rest faces its own interior.
  area: F64,          // Without spikes.
  width: F64,         // The diagonal of its box, without spikes.
  has_gaps: Bool,
}

// The pieces that one lies within. If it's only within several together, one stands for them all.
data Holders { pieces: List<Size> = [], is_stand_in: Bool = false }

// Returns whether each sheet is the wall of a cavity.
pub fn Nest.cavities(self) -> List<Bool> {
  if @sides.size == 1 or not @sides.has(:inward) { return List.filled(@sides.size, false) }

  var sheets_of = List.filled(@by_piece.groups.size, List<Size>())
  for sheet in 0..@sides.size { sheets_of[@piece_of(sheet)].push(sheet) }
  parts = parallel.map(sheets_of, sheets => @part(sheets))
  layers = layers_of(parts, @holders(parts))
  List.filled_by(@sides.size, sheet => {
    piece = @piece_of(sheet)
    around = if parts[piece].buried.has(sheet) { layers[piece] + [piece] } else { layers[piece] }
    @sides[sheet] != :neither and is_cavity(@sides[sheet] == :inward, around, parts)
  })
}

// A cavity is in the solid and faces inward, or outward if it's been turned over with a piece
// around it. `around` lists those from the outermost in, so every other one is the skin of a solid.
fn is_cavity(faces_in: Bool, around: [Size], parts: [Part]) -> Bool {
  is_turned = around.chunks(2).any(pair => parts[pair[0]].faces_in)
  around.size % 2 == 1 and faces_in != is_turned
}

// The pieces around each piece, from the outermost in. They begin with the holder that would be
// chosen as the bone, and each lies within all the earlier ones. So a holder that's mostly outside
// the bone has no say in what the bone holds.
fn layers_of(parts: [Part], holders: [Holders]) -> List<List<Size>> {
  var layers = List.filled(parts.size, List<Size>())
  for piece in widest_first(numbers(parts.size), parts) {
    solids =
      holders[piece].pieces.filter(each => not is_cavity(parts[each].faces_in, layers[each], parts))
    var around: List<Size> = [largest(solids, parts) else continue]
    for holder in widest_first(holders[piece].pieces, parts) {
      if layers[holder] == around and not holders[holder].is_stand_in { around.push(holder) }
    }

    layers[piece] = around
  }

  layers
}

// This puts a piece before those within it.
fn widest_first(pieces: [Size], parts: [Part]) -> List<Size> {
  pieces.sorted_by(piece => -parts[piece].width)
}

fn largest(pieces: [Size], parts: [Part]) -> Size? { pieces.max_by(piece => parts[piece].area) }

fn numbers(count: Size) -> List<Size> { List.filled_by(count, number => number) }

fn Nest.piece_of(self, sheet: Size) -> Size { @by_piece.group_of[@layout.sheets.groups[sheet][0]] }

fn Nest.part(self, sheets: [Size]) -> Part {
  mesh = @layout.surface.mesh
  buried = @buried(sheets)
  skin = @layout.triangles_of(sheets.filter(sheet => not buried.has(sheet)))
  body = sheets.flat_map(sheet => @layout.bodies[sheet])
  Part {
    sheets,
    buried,
    faces_in: spikes.is_mostly(mesh, skin, index => @faces_in(index)),
    area: mesh.area(body),
    width: mesh.bounds(body).size().length(),
    has_gaps: sheets.any(sheet => @layout.has_gaps[sheet]),
  }
}

// Whether the triangle faces its sheet's interior, as the file has it.
fn Nest.faces_in(self, index: Size) -> Bool {
  (@sides[@layout.sheets.group_of[index]] == :inward) != @layout.surface.is_turned[index]
}

fn Nest.has_inward(self, sheets: [Size]) -> Bool { sheets.any(sheet => @sides[sheet] == :inward) }

// Those of a piece's sheets that are inside the solid that the others enclose.
fn Nest.buried(self, sheets: [Size]) -> Set<Size> {
  if sheets.size == 1 or not @has_inward(sheets) { return Set() }

  chosen = sheets.filter(sheet => @sides[sheet] != :neither)
  shells = chosen.map(sheet => @layout.shell([sheet], @sides[sheet] == :inward))
  Set.of(@layout.within(@layout.wall(sheets), shells, numbers(shells.size)).map(nth => chosen[nth]))
}

// For each piece, the others that it lies within. They're left out where they can't matter.
fn Nest.holders(self, parts: [Part]) -> List<Holders> {
  has_inward = parts.map(part => @has_inward(part.sheets))
  inward = numbers(parts.size).filter(piece => has_inward[piece])
  var holders = List.filled(parts.size, Holders {})
  @add_holders(edit holders, inward, parts)

  // If those are all plain cavities, nothing has been turned over, so no other piece is a cavity.
  if inward.all(piece => holders[piece].pieces is [only] and not has_inward[only]) {
    return holders
  }

  @add_holders(edit holders, numbers(parts.size).filter(piece => not has_inward[piece]), parts)
  holders
}

fn Nest.add_holders(self, edit holders: [Holders], pieces: [Size], parts: [Part]) {
  // A patch that's too open to have an inside is no cavity, and holds nothing unless it's the bone.
  likely_bone = largest(numbers(parts.size), parts) else panic("a sheet faces inward")
  is_patch = List.filled_by(parts.size, piece => {
    piece != likely_bone and parts[piece].sheets is [sheet] and @sides[sheet] == :neither
  })

  // Below, `nth` is a position in these three lists.
  chosen = pieces.filter(piece => not is_patch[piece])
  shells = parallel.map(chosen, piece => @layout.shell(parts[piece].sheets, parts[piece].faces_in))
  near = parallel.filled_by(chosen.size, nth => {
    @layout.sheets_near(shells[nth])
      .map(sheet => @piece_of(sheet))
      .filter(other => other != chosen[nth])
  })

  var candidates = Map<Size, List<Size>>()
  for nth, piece in chosen {
    // Every ray may have left the bone by a hole.
    for other in Set.of(near[nth] + [likely_bone]) {
      if other != piece and not is_patch[other] { candidates.get_or_insert(other, []).push(nth) }
    }
  }

  held = parallel.map(candidates.keys(), holder => {
    (holder, @layout.within(@layout.wall(parts[holder].sheets), shells, candidates[holder]))
  })

  for (holder, found) in held {
    for nth in found { holders[chosen[nth]].pieces.push(holder) }
  }

  @add_cut_skin(edit holders, chosen, shells, near, parts)
}

// Holes or seams can cut a skin into open pieces, none of which holds a shell by itself. This gives
// a holder to each chosen piece that they hold together.
fn Nest.add_cut_skin(
  self,
  edit holders: [Holders],
  chosen: [Size],
  shells: [Shell],
  near: [List<Size>],
  parts: [Part],
) {
  open = numbers(parts.size).filter(piece => parts[piece].has_gaps)
  open_near = near.map(others => Set.of(others.filter(other => parts[other].has_gaps)))
  unheld = numbers(chosen.size).filter(nth => {
    holders[chosen[nth]].pieces.is_empty()
      and open_near[nth].size + Int(parts[chosen[nth]].has_gaps) > 1
  })

  if unheld.is_empty() { return }
  skin = @layout.wall(open.flat_map(piece => parts[piece].sheets))
  var within = @layout.within(skin, shells, unheld)

  // A piece with more area than any of those near it may be the bone, beneath stray patches.
  shares = @layout.surrounded(skin, shells, within.filter(nth => {
    open_near[nth].all(other => parts[other].area < parts[chosen[nth]].area)
  }))

  within.retain(nth => not (shares.get(nth) is some(share) and share < least_share_of_skin))

  // One piece stands for the whole skin. It mustn't be a pit that passes for a cavity itself.
  inner = Set.of(within.map(nth => chosen[nth]))
  outer = Set.of(open.filter(piece => holders[piece].pieces.is_empty() and not inner.has(piece)))
  any_outer = largest(outer.keys(), parts) else return
  for nth in within {
    stand_in = largest(open_near[nth].intersection(outer).keys(), parts) else any_outer
    holders[chosen[nth]] = Holders { pieces: [stand_in], is_stand_in: true }
  }
}
