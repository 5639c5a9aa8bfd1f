// Finds where a surface passes through itself.
import graph { UnionFind }
import parallel
import extra/space/bvh
import ./contact { Facet }
import ./copies { Copies, lists_a_copy }
import ./mesh { Mesh, PointId }

// A triangle, and one of the triangles that it crosses. Keeping every pair could take memory
// that grows with the square of the mesh's size.
pub data Hit { triangle: Size, crossed: Size }

pub data Crossings {
  // Triangles are in one cluster if a hit pairs them, or if they have hits and share a corner.
  clusters: List<List<Hit>>,
  // Triangles whose corners are on one line. They have no area, and so cross nothing.
  flat: List<Size>,
}

pub type Fault =
  | faulty  // The triangle crosses another, or has no area.
  | beside  // It shares a corner with one that does, as the other sides of a spike do.
  | apart

// Returns one for each triangle.
pub fn Crossings.faults(self, mesh: Mesh) -> List<Fault> {
  faulty = @clusters.flatten().map(hit => hit.triangle) + @flat
  corners = Set.of(faulty.flat_map(index => copy mesh.triangles[index].corners()[..]))
  var faults = mesh.triangles.map(triangle => {
    if triangle.corners().any(id => corners.has(id)) { Fault.beside } else { :apart }
  })

  for index in faulty { faults[index] = :faulty }
  faults
}

// Turns the crossings of the mesh's originals into those of all its triangles.
pub fn Crossings.with_copies(self, mesh: Mesh, copies: Copies) -> Crossings {
  // A copy is always a defect.
  claim if lists_a_copy(copies.original_of, copies.indexes) {
    not (result.clusters.is_empty() and result.flat.is_empty())
  }

  flat_originals = Set.of(@flat)
  var flat = List<Size>()
  var crossed =
    Map.of(@clusters.flatten(), hit => (copies.indexes[hit.triangle], copies.indexes[hit.crossed]))
  for triangle, original in copies.original_of {
    invariant if lists_a_copy(copies.original_of[..triangle], copies.indexes) {
      flat.size + crossed.size > 0
    }

    first = copies.indexes[original]
    if flat_originals.has(original) {
      flat.push(triangle)
    } else if triangle != first {
      crossed[triangle] = first
      _ = crossed.get_or_insert(first, triangle)
    }
  }

  hits = crossed.map((triangle, other) => Hit { triangle, crossed: other })
  Crossings { clusters: cluster(mesh, hits.sorted_by(hit => hit.triangle)), flat }
}

// There are enough of these to keep the cores evenly busy.
const batch_count = 256

pub fn find(mesh: Mesh, tree: bvh.Tree) -> Crossings {
  count = mesh.triangles.size
  batches = parallel.filled_by(batch_count, batch => {
    search(mesh, tree, count * batch / batch_count, count * (batch + 1) / batch_count)
  })

  Crossings {
    clusters: cluster(mesh, batches.flat_map(batch => batch.hits)),
    flat: batches.flat_map(batch => batch.flat),
  }
}

data Batch { hits: List<Hit> = [], flat: List<Size> = [] }

fn search(mesh: Mesh, tree: bvh.Tree, start: Size, end: Size) -> Batch {
  var batch = Batch {}, near = List<Int>()
  for triangle in start..end {
    face = mesh.face(triangle)
    facet = Facet.of(face) else {
      batch.flat.push(triangle)
      continue
    }

    tree.query_box(face.bounds(), edit near)
    crossed = near.first_where(index => {
      index != triangle and Facet.of(mesh.face(index)) is some(other) and facet.crosses(other)
    }) else continue

    batch.hits.push(Hit { triangle, crossed })
  }

  batch
}

fn cluster(mesh: Mesh, hits: [Hit]) -> List<List<Hit>> {
  claim result.is_empty() == hits.is_empty()

  var sets = UnionFind(), first_at = Map<PointId, Size>()
  for hit in hits {
    _ = sets.union(hit.triangle, hit.crossed)
    for corner in mesh.triangles[hit.triangle].corners() {
      _ = sets.union(hit.triangle, first_at.get_or_insert(corner, hit.triangle))
    }
  }

  hits.group_by(hit => sets.find(hit.triangle)).values()
}
