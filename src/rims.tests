import graph
import random
import ./inspection { inspect }
import ./mesh { Mesh }
import ./samples
import ./indexes

test "a tunnel with a complete wall isn't a hole, even where the wall is flipped" (
  flips: List<u8>,
) {
  var mesh = samples.torus(16, 8)
  for index in flips { samples.flip(edit mesh, index) }
  expect inspect(mesh).openings == Tracing {}
}

test "a gap in a tunnel's wall is one hole, the size of the gap" {
  torus = samples.torus(16, 8)
  [rim] = inspect(samples.without(torus, [8])).openings.rims else panic("expected one hole")
  expect rim.area(torus.points).is_near(torus.face(8).area(), 1e-12)
}

test "a rim is traced whole, whichever triangle is flipped" {
  var mesh = samples.without(samples.cube(2.0), [2, 3])
  samples.flip(edit mesh, each(0..10))
  [rim] = inspect(mesh).openings.rims else panic("expected one hole")
  expect rim.steps.map(step => step.from).sorted() == [4, 5, 6, 7]
  expect rim.area(mesh.points) == 4.0
  expect rim.center(mesh.points) == vec3(1.0, 1.0, 2.0)
}

test "two missing triangles are two holes, unless they shared an edge" {
  cube = samples.cube(1.0)
  first = each(0..12)
  second = (first + each(1..12)) % 12
  common = cube.triangles[first].corners().count(id => cube.triangles[second].corners().has(id))
  sizes = inspect(samples.without(cube, [first, second])).openings.rims.map(rim => rim.steps.size)
  if common == 2 { expect sizes == [4] } else { expect sizes == [3, 3] }
}

test "pieces that touch at their corners keep their own rims" {
  rims = inspect(samples.tangle([[0, 1, 3], [1, 2, 4], [2, 0, 5]])).openings.rims
  expect rims.map(rim => rim.steps.map(step => step.from).sorted())
    == [[0, 1, 3], [1, 2, 4], [0, 2, 5]]
}

test "a flap has open edges, but isn't a hole" {
  openings = inspect(samples.cube_with_flap()).openings
  expect openings.rims.is_empty()
  expect Set.of(openings.flap_edges) == Set.of([Edge.between(0, 8), Edge.between(1, 8)])
}

test "each edge is traced once, and each rim is a simple loop" (
  pairs: List<(samples.FewPoints, samples.FewPoints)>,
) {
  given = Set.of(pairs.filter(((a, b)) => a != b).map(((a, b)) => Edge.between(a, b)))
  tracing = trace(given.keys())
  traced = tracing.flap_edges + tracing.rims.flat_map(rim => rim.steps.map(step => step.edge))
  expect traced.size == given.size and Set.of(traced) == given
  for rim in tracing.rims {
    expect Set.of(rim.steps.map(step => step.from)).size == rim.steps.size
    for index, step in rim.steps {
      expect step.to() == rim.steps[(index + 1) % rim.steps.size].from
    }
  }

  // No loop is left among the flap edges.
  var joined = graph.UnionFind()
  for edge in tracing.flap_edges { expect joined.union(edge.low, edge.high) }
}

test "a gap that runs nearly all around a shaft isn't ranked below a small one" {
  // The first lacks 15 of the 16 cells around the ring's shaft, and the second lacks 2.
  missing = List.filled_by(30, nth => 2 + nth) + List.filled_by(4, nth => 768 + nth)
  mesh = samples.without(samples.torus(48, 16), missing)
  [long, short] = inspect(mesh).openings.rims.sorted_by(rim => -rim.steps.size) else panic("two")
  expect long.area(mesh.points) > 4.0 * short.area(mesh.points)
}

test "a hole's area doesn't depend on whether its rim starts at the tip of a spike" {
  var mesh = samples.tangle([[0, 1, 2]])
  mesh.points = [vec3(0.7, 0.0, 0.0), vec3(0.0, 0.7, 0.0)]
  mesh.points.insert(each(0..3), vec3(3.4e38, 3.4e38, 3.4e38))
  expect (inspect(mesh).openings.rims[0].area(mesh.points) / mesh.face(0).area()).is_near(1.0, 1e-9)
}

// How much of the area that's missing the holes are said to have.
fn share_found(bone: Mesh, missing: [Int]) -> F64 {
  rims = inspect(samples.without(bone, missing)).openings.rims
  rims.sum(rim => rim.area(bone.points)) / missing.sum(index => bone.face(index).area())
}

test "a narrow gap has the area that's missing, however far around a shaft it runs" (seed: u32) {
  var rng = random.new(seed)
  across = 8 + rng.below(60)
  bone = samples.posed(samples.torus(64, across), edit rng)
  first = 2 * rng.below(across)
  missing = List.filled_by(1 + rng.below(2 * across - 2), nth => (first + nth) % (2 * across))
  expect share_found(bone, missing).is_near(1.0, 0.05)
}

test "a flat hole of any shape has the area that's missing" (seed: u32) {
  var rng = random.new(seed), cells = Set<(Int, Int)>()

  // Columns of any height stand on one row, so the hole has deep bays and no island.
  for x in 1..2 + rng.below(14) {
    for y in 1..2 + rng.below(14) { _ = cells.add((x, y)) }
  }

  plate = samples.voxels(Set.of(List.filled_by(256, i => (i % 16, i / 16, 0))))
  missing = indexes.of(plate.triangles).filter(index => {
    at = plate.face(index).center()
    at.z == 1.0 and cells.has((at.x.to_int_clamped(0, 16), at.y.to_int_clamped(0, 16)))
  })

  expect share_found(samples.posed(plate, edit rng), missing).is_near(1.0, 1e-9)
}

// A ring with one large hole, whose rim has teeth. Those stand on the edges from point 48 to 54.
fn ring_with_teeth() -> Mesh {
  missing = indexes.below(96).filter(index => index % 24 < 12 and (index < 72 or index % 2 == 1))
  samples.without(samples.torus(24, 12), missing)
}

fn add_flap(edit mesh: Mesh, a: PointId, b: PointId) {
  mesh.points.push(mesh.points[a].mix(mesh.points[b], 0.5) * 1.1)
  samples.add(edit mesh, a, b, u32(mesh.points.size - 1))
}

fn rim_sizes(mesh: Mesh) -> List<Size> { inspect(mesh).openings.rims.map(rim => rim.steps.size) }

test "a flap beside a hole doesn't hide it, whichever face comes first" {
  var mesh = ring_with_teeth()
  [size] = rim_sizes(mesh) else panic("expected one hole")
  add_flap(edit mesh, 50, 51)
  mesh.triangles.swap(0, each(0..40))
  mesh.triangles.swap(each(0, 1), mesh.triangles.size - 1)
  expect rim_sizes(mesh) == [size]
}

test "a hole keeps its rim, whichever of its teeth have flaps and whatever the faces' order" (
  has_flap: [Bool; 5],
  seed: u32,
) {
  var mesh = ring_with_teeth(), rng = random.new(seed)
  for nth in 0..5 {
    if has_flap[nth] { add_flap(edit mesh, u32(48 + nth), u32(49 + nth)) }
  }

  rng.shuffle(edit mesh.triangles)

  // A tooth and its flap are alike, so the rim may run along either.
  expect rim_sizes(mesh) == rim_sizes(ring_with_teeth())
}

test "a face that's listed twice beside a hole doesn't hide it" {
  var mesh = samples.without(samples.cube(2.0), [2, 3])
  samples.add(edit mesh, 0, 5, 4)
  expect rim_sizes(mesh) == [4]
}
