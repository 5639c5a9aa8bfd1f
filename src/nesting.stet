// Works out which pieces of a surface lie inside others, and so which sheets line cavities.
// facing.stet explains the terms.
import parallel
import ./indexes
import ./partition { Partition }
import ./spikes
import ./volumes { Side }
import ./walls { Layout, Shell }

// A skin that has lost a tenth of its surface still fills this much of the view from within.
const least_share_of_skin = 0.75

pub data Nest { layout: read Layout, by_piece: read Partition }

// What's known of a piece before it's compared with the others.
data Profile {
  sheets: List<Size>,
  buried: Set<Size>,  // Those that are inside the rest, as a cavity that touches its skin is.
  faces_in: Bool,     // Whether most of the rest faces its own interior.
  // These are the area of its sheets' bodies, and the diagonal of their box. The area differs from
  // a Piece's `area_without_spikes`, which counts copies, looks for spikes in the whole piece at
  // once, and is 0 if the piece is nothing but a spike.
  body_area: F64,
  body_width: F64,
  has_gaps: Bool,
}

// What a piece lies within.
type Holders =
  | pieces(List<Size>)        // Each of these holds it by itself.
  | cut_skin(stand_in: Size)  // Open pieces hold it only together, and one stands for them all.

fn Holders.all(self) -> List<Size> {
  match self {
    :pieces(pieces) => pieces
    :cut_skin(stand_in) => [stand_in]
  }
}

fn Holders.has_by_itself(self, piece: Size) -> Bool { self is :pieces(all) and all.has(piece) }

// Returns whether each sheet is the wall of a cavity.
pub fn Nest.cavities(self) -> List<Bool> {
  count = @layout.sheets.size
  if count == 1 or not @has_inward(indexes.below(count)) { return List.filled(count, false) }

  var sheets_of = List.filled(@by_piece.groups.size, List<Size>())
  for sheet in 0..count { sheets_of[@piece_of(sheet)].push(sheet) }
  profiles = parallel.map(sheets_of, sheets => @profile(sheets))
  layers = layers_of(profiles, @holders(profiles))
  List.filled_by(count, sheet => {
    piece = @piece_of(sheet)
    is_buried = profiles[piece].buried.has(sheet)
    around = if is_buried { layers[piece] + [piece] } else { layers[piece] }
    @side(sheet) != :neither and is_cavity(@side(sheet) == :inward, around, profiles)
  })
}

// A cavity is in the solid and faces inward, or outward if it's been turned over with a piece
// around it. `around` lists those from the outermost in, so every other one is the skin of a solid.
fn is_cavity(faces_in: Bool, around: [Size], profiles: [Profile]) -> Bool {
  is_turned = around.chunks(2).any(pair => profiles[pair[0]].faces_in)
  around.size % 2 == 1 and faces_in != is_turned
}

// The pieces around each piece, from the outermost in. They begin with the holder that would be
// chosen as the bone, and each lies within all the earlier ones. So a holder that's mostly outside
// the bone has no say in what the bone holds.
fn layers_of(profiles: [Profile], holders: Map<Size, Holders>) -> List<List<Size>> {
  var layers = List.filled(profiles.size, List<Size>())
  for piece in widest_first(holders.keys().sorted(), profiles) {
    own = holders[piece].all()
    solids = own.filter(each => not is_cavity(profiles[each].faces_in, layers[each], profiles))
    outermost = largest(solids, profiles) else continue
    var around: List<Size> = [outermost]
    for holder in widest_first(own, profiles) {
      is_next = layers[holder] == around and holders[holder].has_by_itself(outermost)
      if is_next { around.push(holder) }
    }

    layers[piece] = around
  }

  layers
}

// This puts a piece before those within it.
fn widest_first(pieces: [Size], profiles: [Profile]) -> List<Size> {
  pieces.sorted_by(piece => -profiles[piece].body_width)
}

fn largest(pieces: [Size], profiles: [Profile]) -> Size? {
  pieces.max_by(piece => profiles[piece].body_area)
}

fn Nest.side(self, sheet: Size) -> Side { @layout.sheets[sheet].side }

fn Nest.piece_of(self, sheet: Size) -> Size {
  @by_piece.group_of[@layout.sheets[sheet].triangles[0]]
}

fn Nest.profile(self, sheets: [Size]) -> Profile {
  mesh = @layout.surface.mesh
  buried = @buried(sheets)
  skin = @layout.triangles_of(sheets.filter(sheet => not buried.has(sheet)))
  body = sheets.flat_map(sheet => @layout.sheets[sheet].body)
  Profile {
    sheets,
    buried,
    faces_in: spikes.is_mostly(mesh, skin, index => @faces_in(index)),
    body_area: mesh.area(body),
    body_width: mesh.bounds(body).size().length(),
    has_gaps: sheets.any(sheet => @layout.sheets[sheet].has_gaps),
  }
}

// Whether the triangle faces its sheet's interior, as the file has it.
fn Nest.faces_in(self, index: Size) -> Bool {
  (@side(@layout.sheet_of[index]) == :inward) != @layout.surface.is_turned[index]
}

fn Nest.has_inward(self, sheets: [Size]) -> Bool { sheets.any(sheet => @side(sheet) == :inward) }

// Those of a piece's sheets that are inside the solid that the others enclose.
fn Nest.buried(self, sheets: [Size]) -> Set<Size> {
  if sheets.size == 1 or not @has_inward(sheets) { return Set() }

  chosen = sheets.filter(sheet => @side(sheet) != :neither)
  shells = chosen.map(sheet => @layout.shell(sheet, [sheet], @side(sheet) == :inward))
  Set.of(@layout.within(@layout.wall(sheets), shells.map(shell => shell)))
}

// The holders of each piece that has any. They're left out where they can't matter.
fn Nest.holders(self, profiles: [Profile]) -> Map<Size, Holders> {
  // This is usually the bone. But `pieces.assign_roles` passes over cavities, which aren't known
  // yet, so in spongy bone it may be one of those.
  largest_piece = largest(indexes.of(profiles), profiles) else panic("a sheet faces inward")
  search = Search { nest: self, profiles, largest_piece }
  has_inward = profiles.map(profile => @has_inward(profile.sheets))
  inward = indexes.of(profiles).filter(piece => has_inward[piece])
  var holders = Map<Size, Holders>()
  search.place(inward, edit holders)

  // If those are all plain cavities, nothing has been turned over, so no other piece is a cavity.
  if inward.all(piece => holders.get(piece)?.all() is some([only]) and not has_inward[only]) {
    return holders
  }

  search.place(indexes.of(profiles).filter(piece => not has_inward[piece]), edit holders)
  holders
}

data Search { nest: read Nest, profiles: [Profile], largest_piece: Size }

// A piece whose holders are being looked for, and the other pieces that may well be around it.
data Guest { shell: Shell, near: List<Size> }

fn Guest.piece(self) -> Size { @shell.number }

// Adds the holders of those pieces to the ones that have been found so far.
fn Search.place(self, pieces: [Size], edit holders: Map<Size, Holders>) {
  guests = parallel.map(pieces.filter(piece => not @is_too_open(piece)), piece => @guest(piece))
  for piece, own in @single_holders(guests) { holders[piece] = :pieces(own) }
  for (piece, stand_in) in @stand_ins(guests, Set.of(holders.keys())) {
    holders[piece] = :cut_skin(stand_in)
  }
}

// A piece that's too open to have an inside is no cavity, and holds nothing by itself. The largest
// is let off, since it may be the bone.
fn Search.is_too_open(self, piece: Size) -> Bool {
  piece != @largest_piece and @profiles[piece].sheets is [sheet] and @nest.side(sheet) == :neither
}

fn Search.guest(self, piece: Size) -> Guest {
  shell = @nest.layout.shell(piece, @profiles[piece].sheets, @profiles[piece].faces_in)
  near = @nest.layout.sheets_near(shell).map(sheet => @nest.piece_of(sheet))
  Guest { shell, near: near.filter(other => other != piece) }
}

// For each guest's piece, any others that hold it by themselves.
fn Search.single_holders(self, guests: [Guest]) -> Map<Size, List<Size>> {
  var candidates = Map<Size, List<read Shell>>()
  for guest in guests {
    // Every ray may have left the bone by a hole.
    for other in Set.of(guest.near + [@largest_piece]) {
      if other == guest.piece() or @is_too_open(other) { continue }
      candidates.get_or_insert(other, []).push(guest.shell)
    }
  }

  layout = @nest.layout
  held = parallel.map(candidates.keys(), holder => {
    (holder, layout.within(layout.wall(@profiles[holder].sheets), candidates[holder]))
  })

  var holders = Map<Size, List<Size>>()
  for (holder, pieces) in held {
    for piece in pieces { holders.get_or_insert(piece, []).push(holder) }
  }

  holders
}

// Holes or seams can cut a skin into open pieces, none of which holds a guest by itself. This pairs
// each piece that only such a skin holds with the one that stands for the skin.
fn Search.stand_ins(self, guests: [Guest], held: Set<Size>) -> List<(Size, Size)> {
  open = indexes.of(@profiles).filter(piece => @profiles[piece].has_gaps)
  inner = @within_cut_skin(open, guests.filter(guest => {
    not held.has(guest.piece())
      and @open_near(guest).size + Int(@profiles[guest.piece()].has_gaps) > 1
  }))

  // A stand-in mustn't be a pit that passes for a cavity itself.
  outer = Set.of(open.filter(piece => not held.has(piece) and not inner.has(piece)))
  any_outer = largest(outer.keys(), @profiles) else return []
  guests.filter(guest => inner.has(guest.piece())).map(guest => {
    (guest.piece(), largest(@open_near(guest).intersection(outer).keys(), @profiles) else any_outer)
  })
}

// Those of the guests' pieces that the open pieces hold together.
fn Search.within_cut_skin(self, open: [Size], guests: [Guest]) -> Set<Size> {
  if guests.is_empty() { return Set() }

  layout = @nest.layout
  skin = layout.wall(open.flat_map(piece => @profiles[piece].sheets))
  within = Set.of(layout.within(skin, guests.map(guest => guest.shell)))
  doubtful = guests.filter(guest => within.has(guest.piece()) and @may_be_bone(guest))
  shares = layout.surrounded(skin, doubtful.map(guest => guest.shell))
  within.filter(piece => not (shares.get(piece) is some(share) and share < least_share_of_skin))
}

// A piece with more area than any open one near it may be the bone, beneath loose scraps of
// surface.
fn Search.may_be_bone(self, guest: Guest) -> Bool {
  @open_near(guest).all(other => @profiles[other].body_area < @profiles[guest.piece()].body_area)
}

fn Search.open_near(self, guest: Guest) -> Set<Size> {
  Set.of(guest.near.filter(other => @profiles[other].has_gaps))
}
