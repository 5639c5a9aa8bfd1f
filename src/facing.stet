// Finds the patches of a surface that are inside-out, and the walls of its cavities. The two go
// together, since a cavity's wall is right to face its own interior.
//
// sheets.stet, nesting.stet and walls.stet help with that, and share these terms. Three are sets of
// triangles, each of which lies within the next:
// - A *patch* is joined through agreeing edges, so all of it faces one way.
// - A *sheet* is joined through clashing edges too. Its patches fall into two *camps* that face
//   opposite ways, and one of the camps is wrong. Its *body* is what's left without its spikes.
// - A *piece* is joined through branching edges too. It's the bone, a cavity or a loose fragment.
//
// The other two are the roles in the question of whether some sheets lie within others:
// - A *shell* is the sheets that may be inside.
// - A *wall* is the sheets that may be around them.
import graph { UnionFind }
import extra/space/bvh
import ./copies { Copies }
import ./crossings { Crossings }
import ./edges { Edge, EdgeTable, Usage }
import ./indexes
import ./mesh { Mesh, Triangle }
import ./nesting { Nest }
import ./partition { Partition }
import ./sheets { Camp }
import ./spikes
import ./walls { Layout }

part proofs/facing

pub data Facing {
  flipped: List<List<Size>>,  // The triangles of each inside-out patch.
  twisted: List<Edge>,  // Clashes that remain once those are turned over, as on a Möbius strip.
  lines_cavity: List<Bool>,  // For each triangle, whether it's in the wall of a cavity.
}

pub spec fn Facing.is_flipped(self, index: Size) -> Bool {
  any patch in @flipped { patch.has(index) }
}

// Whether turning the flipped patches over makes two neighbors agree, unless their edge is twisted.
pub spec fn resolves_clashes(facing: Facing, table: EdgeTable) -> Bool {
  every edge: Edge {
    if table.get(edge) is some(usage) and usage.joint() is :agreeing | :clashing {
      (facing.is_flipped(usage.first) == facing.is_flipped(usage.last))
          == (usage.joint() is :agreeing)
        or (usage.joint() is :clashing and facing.twisted.has(edge))
    }
  }
}

pub fn sheets_of(table: EdgeTable, count: Size) -> Partition {
  proved require is_within(table, count)
  claim result.group_of.size == count and spans(result.group_of, table, joins_clashing: true)

  group_triangles(table, count, joins_clashing: true)
}

pub fn inspect(
  mesh: Mesh,
  table: EdgeTable,
  by_sheet: Partition,
  by_piece: Partition,
  tree: bvh.Tree,
  crossings: Crossings,
) -> Facing {
  proved require is_within(table, mesh.triangles.size)
  proved require by_sheet.group_of.size == mesh.triangles.size
  proved require spans(by_sheet.group_of, table, joins_clashing: true)
  claim resolves_clashes(result, table)

  patches = group_triangles(table, mesh.triangles.size, joins_clashing: false)
  (camp_of_patch, twisted) = sort_into_camps(table, patches)
  camps = patches.group_of.map(patch => camp_of_patch[patch])

  layout = Layout(mesh, table, tree, crossings, by_sheet, camps)
  is_cavity = Nest { layout, by_piece }.cavities()
  is_wrong = List.filled_by(mesh.triangles.size, index => {
    sheet = by_sheet.group_of[index]
    camps[index] != layout.sheets[sheet].right_camp(is_cavity[sheet])
  })

  Facing {
    flipped: patches_where(patches, is_wrong),
    twisted,
    lines_cavity: by_sheet.group_of.map(sheet => is_cavity[sheet]),
  }
}

// Turns the facing of the originals, whose edges are in the table, into that of all the triangles.
pub fn Facing.with_copies(
  self,
  triangles: [Triangle],
  repeats: Copies,
  table: EdgeTable,
) -> Facing {
  proved require copies.are_matched(triangles, repeats.original_of, repeats.originals)
  claim result.twisted == @twisted
  claim every index, original in repeats.original_of {
    result.is_flipped(index)
      == (@is_flipped(original)
        != copies.is_reversed(triangles[index], repeats.originals[original]))
  }

  flipped_originals = Set.of(@flipped.flatten())
  all = indexes.of(triangles)
  wrong = all.filter(index => {
    original = repeats.original_of[index]
    flipped_originals.has(original)
      != copies.is_reversed(triangles[index], repeats.originals[original])
  })

  prove every original: Size { flipped_originals.has(original) == @is_flipped(original) }
  Facing {
    flipped: patches_of(wrong, repeats, table, Set.of(@twisted)),
    twisted: @twisted,
    lines_cavity: repeats.original_of.map(original => @lines_cavity[original]),
  }
}

// Groups the wrong triangles whose originals are the same, or adjoin at an edge that isn't twisted.
fn patches_of(
  wrong: [Size],
  repeats: Copies,
  table: EdgeTable,
  twisted: Set<Edge>,
) -> List<List<Size>> {
  claim every index: Size {
    (any patch in result { patch.has(index) }) == wrong.has(index)
  }

  has_wrong = Set.of(wrong.map(index => repeats.original_of[index]))
  var sets = UnionFind()
  for edge, usage in table {
    if not joins(usage, joins_clashing: true) or twisted.has(edge) { continue }
    if has_wrong.has(usage.first) and has_wrong.has(usage.last) {
      _ = sets.union(usage.first, usage.last)
    }
  }

  labels = sets.labels(repeats.originals.size)
  wrong.group_by(index => labels[repeats.original_of[index]]).values()
}

// A piece may have several sheets, and is a cavity if most of its area lines one.
pub fn Facing.is_cavity(self, mesh: Mesh, piece: [Size]) -> Bool {
  spikes.is_mostly(mesh, piece, index => @lines_cavity[index])
}

spec fn is_within(table: EdgeTable, count: Size) -> Bool {
  every edge: Edge {
    if table.get(edge) is some(usage) { usage.first < count and usage.last < count }
  }
}

fn joins(usage: Usage, joins_clashing: Bool) -> Bool {
  usage.joint() is :agreeing or (joins_clashing and usage.joint() is :clashing)
}

// Whether triangles that are joined have the same label.
spec fn spans(labels: [Size], table: EdgeTable, joins_clashing: Bool) -> Bool {
  every edge: Edge {
    if table.get(edge) is some(usage) and joins(usage, joins_clashing) {
      labels.get(usage.first) == labels.get(usage.last)
    }
  }
}

fn patches_where(patches: Partition, is_wrong: [Bool]) -> List<List<Size>> {
  proved require is_wrong.size == patches.group_of.size
  proved require every a in 0..is_wrong.size {
    every b in 0..is_wrong.size {
      if patches.group_of[a] == patches.group_of[b] { is_wrong[a] == is_wrong[b] }
    }
  }

  claim every index in 0..is_wrong.size {
    (any patch in result { patch.has(index) }) == is_wrong[index]
  }

  var chosen = List<List<Size>>()
  for number, members in patches.groups {
    invariant every index in 0..is_wrong.size {
      (any patch in chosen { patch.has(index) })
        == (is_wrong[index] and patches.group_of[index] < number)
    }

    if is_wrong[members[0]] { chosen.push(members) }
  }

  chosen
}

fn group_triangles(table: EdgeTable, count: Size, joins_clashing: Bool) -> Partition {
  proved require is_within(table, count)
  claim result.group_of.size == count and spans(result.group_of, table, joins_clashing)
  claim every labels: List<Size> {
    if labels.size == count and spans(labels, table, joins_clashing) {
      every a in 0..count {
        every b in 0..count {
          if result.group_of[a] == result.group_of[b] { labels[a] == labels[b] }
        }
      }
    }
  }

  var sets = UnionFind()
  for _, usage in table {
    invariant every edge: Edge {
      if table.get(edge) is some(each) and joins(each, joins_clashing) and not _rest.has(edge) {
        sets.smallest_in_set(each.first) == sets.smallest_in_set(each.last)
      }
    }

    invariant every labels: List<Size> {
      if labels.size == count and spans(labels, table, joins_clashing) {
        every a in 0..count {
          0 <= sets.smallest_in_set(a) <= a and labels[sets.smallest_in_set(a)] == labels[a]
        }
      }
    }

    if joins(usage, joins_clashing) { _ = sets.union(usage.first, usage.last) }
  }

  Partition(sets, count)
}

// Returns each patch's camp, and the clashing edges that have the same camp on both sides.
fn sort_into_camps(table: EdgeTable, patches: Partition) -> (List<Camp>, List<Edge>) {
  proved require is_within(table, patches.group_of.size)
  claim result.0.size == patches.groups.size
  claim every edge: Edge {
    if table.get(edge) is some(usage) and usage.joint() is :clashing and not result.1.has(edge) {
      result.0[patches.group_of[usage.first]] != result.0[patches.group_of[usage.last]]
    }
  }

  // Patch n's front is 2n and its back is 2n + 1. A clash joins a front to a back.
  var sides = UnionFind(), twisted = List<Edge>()
  for edge, usage in table {
    invariant every patch in 0..patches.groups.size {
      sides.smallest_in_set(2 * patch + 1) == other_side(sides.smallest_in_set(2 * patch))
        and sides.smallest_in_set(2 * patch) >= 0
    }

    invariant every done: Edge {
      if table.get(done) is some(each)
          and each.joint() is :clashing
          and not _rest.has(done)
          and not twisted.has(done) {
        sides.smallest_in_set(2 * patches.group_of[each.first])
          == sides.smallest_in_set(2 * patches.group_of[each.last] + 1)
      }
    }

    if usage.joint() is not :clashing { continue }
    front = 2 * patches.group_of[usage.first]
    other_front = 2 * patches.group_of[usage.last]
    if sides.find(front) == sides.find(other_front) {
      twisted.push(edge)
    } else {
      spec before = sides
      _ = sides.union(front, other_front + 1)
      _ = sides.union(front + 1, other_front)
      prove every patch in 0..patches.groups.size {
        sides.smallest_in_set(2 * patch + 1) == other_side(sides.smallest_in_set(2 * patch))
      } by {
        stays_paired(
          before.smallest_in_set(2 * patch),
          before.smallest_in_set(front),
          before.smallest_in_set(other_front),
        )
      }
    }
  }

  roots = sides.labels(2 * patches.groups.size)
  (List.filled_by(patches.groups.size, patch => roots[2 * patch] % 2 == 0), twisted)
}
