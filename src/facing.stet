// Finds the patches of a surface that are inside-out.
//
// A patch is a set of triangles joined through agreeing edges, and a sheet is a set of patches
// joined through clashing ones. A sheet's patches fall into two camps that face opposite ways, and
// one of the camps is wrong.
import graph { UnionFind }
import extra/space/bvh
import ./copies { Copies }
import ./crossings { Crossings, Fault }
import ./edges { Edge, EdgeTable, Usage }
import ./mesh { Mesh, Triangle }
import ./nesting { Nest }
import ./partition { Partition }
import ./rims
import ./spikes
import ./volumes { Side }
import ./walls { Layout }
import ./winding { Scatter, Surface, most_spots }

part proofs/facing

pub data Facing {
  flipped: List<List<Size>>,  // The triangles of each inside-out patch.
  twisted: List<Edge>,  // Clashes that remain once those are turned over, as on a Möbius strip.
  lines_cavity: List<Bool>,  // For each triangle, whether it's in the wall of a cavity.
}

pub spec fn Facing.is_flipped(self, index: Size) -> Bool {
  any patch in @flipped { patch.has(index) }
}

// Whether turning the flipped patches over makes two neighbors agree, unless their edge is twisted.
pub spec fn mends(facing: Facing, table: EdgeTable) -> Bool {
  every edge: Edge {
    if table.get(edge) is some(usage) and usage.joint() is :agreeing | :clashing {
      (facing.is_flipped(usage.first) == facing.is_flipped(usage.last))
          == (usage.joint() is :agreeing)
        or (usage.joint() is :clashing and facing.twisted.has(edge))
    }
  }
}

pub fn sheets_of(table: EdgeTable, count: Size) -> Partition {
  proved require is_within(table, count)
  claim result.group_of.size == count and spans(result.group_of, table, joins_clashing: true)

  group_triangles(table, count, joins_clashing: true)
}

pub fn inspect(
  mesh: Mesh,
  table: EdgeTable,
  sheets: Partition,
  by_piece: Partition,
  tree: bvh.Tree,
  crossings: Crossings,
) -> Facing {
  proved require is_within(table, mesh.triangles.size)
  proved require sheets.group_of.size == mesh.triangles.size
  proved require spans(sheets.group_of, table, joins_clashing: true)
  claim mends(result, table)

  count = mesh.triangles.size
  patches = group_triangles(table, count, joins_clashing: false)
  (camp_of_patch, twisted) = sort_into_camps(table, patches)
  border = Set.of(edges.with_joint(table, :open) + edges.with_joint(table, :branching))

  faults = crossings.faults(mesh)
  bodies = sheets.groups.map(sheet => spikes.body(mesh, sheet))
  witnesses = bodies.map(body => witnesses_of(body, faults))
  outlines = sheets.groups.map(sheet => outline_of(mesh, sheet, border))
  camps = patches.group_of.map(patch => camp_of_patch[patch])
  larger_camps = witnesses.map(members => {
    mesh.area(members.filter(index => camps[index])) >= mesh.area(members) / 2.0
  })

  // On this surface, all of a sheet faces the way that its larger camp does.
  is_turned = List.filled_by(count, index => camps[index] != larger_camps[sheets.group_of[index]])
  surface = Surface { mesh, is_turned }
  sides = List.filled_by(sheets.groups.size, number => {
    side_of(surface, sheets.groups[number], witnesses[number], outlines[number], faults)
  })

  has_gaps = outlines.map(outline => not outline.is_empty())
  layout = Layout { surface, tree, sheets, faults, bodies, witnesses, has_gaps }
  is_cavity = Nest { layout, by_piece, sides }.cavities()
  is_inside_out =
    List.filled_by(sheets.groups.size, number => (sides[number] == :inward) != is_cavity[number])
  is_wrong =
    List.filled_by(count, index => is_turned[index] != is_inside_out[sheets.group_of[index]])
  flipped = patches_where(patches, is_wrong)
  lines_cavity = sheets.group_of.map(sheet => is_cavity[sheet])
  Facing { flipped, twisted, lines_cavity }
}

// Turns the facing of the originals, whose edges are in the table, into that of all the triangles.
pub fn Facing.with_copies(
  self,
  triangles: [Triangle],
  repeats: Copies,
  table: EdgeTable,
) -> Facing {
  proved require copies.are_matched(triangles, repeats.original_of, repeats.originals)
  claim result.twisted == @twisted
  claim every index, original in repeats.original_of {
    result.is_flipped(index)
      == (@is_flipped(original)
        != copies.is_reversed(triangles[index], repeats.originals[original]))
  }

  flipped_originals = Set.of(@flipped.flatten())
  all: List<Size> = List.filled_by(triangles.size, index => index)
  wrong = all.filter(index => {
    original = repeats.original_of[index]
    flipped_originals.has(original)
      != copies.is_reversed(triangles[index], repeats.originals[original])
  })

  prove every original: Size { flipped_originals.has(original) == @is_flipped(original) }
  Facing {
    flipped: patches_of(wrong, repeats, table, Set.of(@twisted)),
    twisted: @twisted,
    lines_cavity: repeats.original_of.map(original => @lines_cavity[original]),
  }
}

// Groups the wrong triangles whose originals are the same, or adjoin at an edge that isn't twisted.
fn patches_of(
  wrong: [Size],
  repeats: Copies,
  table: EdgeTable,
  twisted: Set<Edge>,
) -> List<List<Size>> {
  claim every index: Size {
    (any patch in result { patch.has(index) }) == wrong.has(index)
  }

  has_wrong = Set.of(wrong.map(index => repeats.original_of[index]))
  var sets = UnionFind()
  for edge, usage in table {
    if not joins(usage, joins_clashing: true) or twisted.has(edge) { continue }
    if has_wrong.has(usage.first) and has_wrong.has(usage.last) {
      _ = sets.union(usage.first, usage.last)
    }
  }

  labels = sets.labels(repeats.originals.size)
  wrong.group_by(index => labels[repeats.original_of[index]]).values()
}

// A piece may have several sheets, and is a cavity if most of its area lines one.
pub fn Facing.is_cavity(self, mesh: Mesh, piece: [Size]) -> Bool {
  spikes.is_mostly(mesh, piece, index => @lines_cavity[index])
}

// Which camp is true and which is false is arbitrary.
type Camp = Bool

spec fn is_within(table: EdgeTable, count: Size) -> Bool {
  every edge: Edge {
    if table.get(edge) is some(usage) { usage.first < count and usage.last < count }
  }
}

fn joins(usage: Usage, joins_clashing: Bool) -> Bool {
  usage.joint() is :agreeing or (joins_clashing and usage.joint() is :clashing)
}

// Whether triangles that are joined have the same label.
spec fn spans(labels: [Size], table: EdgeTable, joins_clashing: Bool) -> Bool {
  every edge: Edge {
    if table.get(edge) is some(usage) and joins(usage, joins_clashing) {
      labels.get(usage.first) == labels.get(usage.last)
    }
  }
}

fn patches_where(patches: Partition, is_wrong: [Bool]) -> List<List<Size>> {
  proved require is_wrong.size == patches.group_of.size
  proved require every a in 0..is_wrong.size {
    every b in 0..is_wrong.size {
      if patches.group_of[a] == patches.group_of[b] { is_wrong[a] == is_wrong[b] }
    }
  }

  claim every index in 0..is_wrong.size {
    (any patch in result { patch.has(index) }) == is_wrong[index]
  }

  var chosen = List<List<Size>>()
  for number, members in patches.groups {
    invariant every index in 0..is_wrong.size {
      (any patch in chosen { patch.has(index) })
        == (is_wrong[index] and patches.group_of[index] < number)
    }

    if is_wrong[members[0]] { chosen.push(members) }
  }

  chosen
}

fn group_triangles(table: EdgeTable, count: Size, joins_clashing: Bool) -> Partition {
  proved require is_within(table, count)
  claim result.group_of.size == count and spans(result.group_of, table, joins_clashing)
  claim every labels: List<Size> {
    if labels.size == count and spans(labels, table, joins_clashing) {
      every a in 0..count {
        every b in 0..count {
          if result.group_of[a] == result.group_of[b] { labels[a] == labels[b] }
        }
      }
    }
  }

  var sets = UnionFind()
  for _, usage in table {
    invariant every edge: Edge {
      if table.get(edge) is some(each) and joins(each, joins_clashing) and not _rest.has(edge) {
        sets.smallest_in_set(each.first) == sets.smallest_in_set(each.last)
      }
    }

    invariant every labels: List<Size> {
      if labels.size == count and spans(labels, table, joins_clashing) {
        every a in 0..count {
          0 <= sets.smallest_in_set(a) <= a and labels[sets.smallest_in_set(a)] == labels[a]
        }
      }
    }

    if joins(usage, joins_clashing) { _ = sets.union(usage.first, usage.last) }
  }

  Partition(sets, count)
}

// Returns each patch's camp, and the clashing edges that have the same camp on both sides.
fn sort_into_camps(table: EdgeTable, patches: Partition) -> (List<Camp>, List<Edge>) {
  proved require is_within(table, patches.group_of.size)
  claim result.0.size == patches.groups.size
  claim every edge: Edge {
    if table.get(edge) is some(usage) and usage.joint() is :clashing and not result.1.has(edge) {
      result.0[patches.group_of[usage.first]] != result.0[patches.group_of[usage.last]]
    }
  }

  // Patch n's front is 2n and its back is 2n + 1. A clash joins a front to a back.
  var sides = UnionFind(), twisted = List<Edge>()
  for edge, usage in table {
    invariant every patch in 0..patches.groups.size {
      sides.smallest_in_set(2 * patch + 1) == other_side(sides.smallest_in_set(2 * patch))
        and sides.smallest_in_set(2 * patch) >= 0
    }

    invariant every done: Edge {
      if table.get(done) is some(each)
          and each.joint() is :clashing
          and not _rest.has(done)
          and not twisted.has(done) {
        sides.smallest_in_set(2 * patches.group_of[each.first])
          == sides.smallest_in_set(2 * patches.group_of[each.last] + 1)
      }
    }

    if usage.joint() is not :clashing { continue }
    front = 2 * patches.group_of[usage.first]
    other_front = 2 * patches.group_of[usage.last]
    if sides.find(front) == sides.find(other_front) {
      twisted.push(edge)
    } else {
      spec before = sides
      _ = sides.union(front, other_front + 1)
      _ = sides.union(front + 1, other_front)
      prove every patch in 0..patches.groups.size {
        sides.smallest_in_set(2 * patch + 1) == other_side(sides.smallest_in_set(2 * patch))
      } by {
        stays_paired(
          before.smallest_in_set(2 * patch),
          before.smallest_in_set(front),
          before.smallest_in_set(other_front),
        )
      }
    }
  }

  roots = sides.labels(2 * patches.groups.size)
  (List.filled_by(patches.groups.size, patch => roots[2 * patch] % 2 == 0), twisted)
}

// The triangles that a sheet is judged from: those that are clearest of its crossings.
fn witnesses_of(body: [Size], faults: [Fault]) -> List<Size> {
  for fault in [Fault.apart, Fault.beside] {
    chosen = body.filter(index => faults[index] == fault)
    if not chosen.is_empty() { return chosen }
  }

  body
}

fn side_of(
  surface: Surface,
  sheet: [Size],
  witnesses: [Size],
  outline: [Edge],
  faults: [Fault],
) -> Side {
  mesh = surface.mesh

  // What pokes through a sheet has a negative volume, which can be larger than the bone's. So one
  // with crossings is judged like an open one, if any of it is clear of them.
  is_partly_faulty =
    sheet.any(index => faults[index] == :faulty) and faults[witnesses[0]] != :faulty
  if outline.is_empty() and not is_partly_faulty {
    center = mesh.bounds(sheet).center()
    return volumes.enclosed(sheet, center, index => surface.face(index)).side
  }

  // A volume is no guide here, since a lid on a hole can cut off more than a thin bone holds.
  gap_area = rims.trace(outline).rims.sum(rim => rim.area(mesh.points))
  enclosed = enclosure(surface, sheet, witnesses)
  least = least_enclosure(gap_area, mesh.area(witnesses))
  if enclosed < -least { :inward } else if enclosed > least { :outward } else { :neither }
}

// How much of the view from behind the witnesses a sheet fills, on average. That's 1 if it's
// closed, 0.64 for a hemisphere and 0 if it's flat. It's negative if the sheet faces inward.
fn enclosure(surface: Surface, sheet: [Size], witnesses: [Size]) -> F64 {
  spots = Scatter(surface.mesh, witnesses).spots(surface.mesh, min(4 * sheet.size, most_spots))
  2.0 * surface.around(sheet, spots).sum() / F64(spots.size)
}

// How enclosed a sheet has to be to have an inside. Little is asked if its gaps are small, since a
// hole in a folded bone lays many layers bare. But gaps that measure large don't rule an inside
// out: a narrow strip that's missing all around a ring has two rims as wide as the ring.
fn least_enclosure(gap_area: F64, area: F64) -> F64 {
  if gap_area <= area / 8.0 { 0.1 } else { 0.55 }
}

fn outline_of(mesh: Mesh, sheet: [Size], border: Set<Edge>) -> List<Edge> {
  var outline = List<Edge>()
  for index in sheet {
    for edge in edges.sides(mesh.triangles[index]) {
      if border.has(edge) { outline.push(edge) }
    }
  }

  // Where rims touch, the order of their edges decides how they're traced.
  outline.sorted_by(edge => (edge.low, edge.high))
}
