import random
import vectors { vec3 }
import ./inspection
import ./report
import ./samples

fn fill_all(mesh: Mesh) -> Filling { fill(mesh, inspection.inspect(mesh).openings.rims) }

fn with_lids(mesh: Mesh, filling: Filling) -> Mesh {
  Mesh { ..mesh, triangles: mesh.triangles + filling.triangles }
}

test "flat holes in any pose are filled, though they're concave or have points in line" (
  width: u8,
  seed: u32,
) {
  var rng = random.new(seed)
  tube = samples.posed(samples.tube_below(samples.skyline(1 + width % 12, edit rng)), edit rng)
  filling = fill_all(tube)
  closed = report.on(with_lids(tube, filling))
  expect filling.hole_count == 2 and closed.is_sound

  // The tube is 1 long.
  expect closed.pieces[0].volume is some(volume) and volume.is_near(filling.area / 2.0, 1e-6)
}

test "holes that touch at a corner each get a lid" {
  holed = samples.without(samples.cube(2.0), [0, 4])
  filling = fill_all(holed)
  expect filling.hole_count == 2 and filling.area == 4.0
  expect report.on(with_lids(holed, filling)).is_sound
}

test "a hole stays open if a face passes through it or just touches it" {
  open = samples.without(samples.cube(4.0), [2, 3])
  low = vec3(1.5, 0.5, each(3.0, 3.5, 4.0))
  expect fill_all(samples.together([open, samples.cube(1.0, low)])).hole_count == 0

  clear = samples.cube(1.0, vec3(1.5, 0.5, each(2.999, 4.001)))
  expect fill_all(samples.together([open, clear])).hole_count == 1
}

test "of two lids that would cross, only one is made" {
  // The two cups are mouth to mouth.
  cups = samples.together([
    samples.without(samples.cube(2.0), [2, 3]),
    samples.without(samples.cube(2.0, vec3(0.0, 0.0, 2.0)), [0, 1]),
  ])
  expect fill_all(cups).hole_count == 1
}

test "a lone face, a flat sheet and a Möbius strip get no lid" {
  scan = each(
    samples.tangle([[0, 1, 2]]),
    samples.without(samples.cube(2.0), [2, 3, 4, 5, 6, 7, 8, 9, 10, 11]),
    samples.mobius_strip(),
  )
  expect fill_all(scan) == Filling {}
}

test "a slit between points on one line stays open" {
  var scan = samples.without(samples.cube(2.0), [4])
  scan.points.push(vec3(1.0, 0.0, 0.0))
  samples.add(edit scan, 0, 8, 5)
  samples.add(edit scan, 8, 1, 5)
  expect inspection.inspect(scan).openings.rims.size == 1 and fill_all(scan) == Filling {}
}

// Judges the lids by inspecting the whole surface again.
fn expect_no_new_defect(scan: Mesh) {
  before = inspection.inspect(scan)
  filling = fill(scan, before.openings.rims)
  after = inspection.inspect(with_lids(scan, filling))
  expect after.crossings.clusters.flatten().all(hit => hit.triangle < scan.triangles.size)
  expect after.crossings.flat == before.crossings.flat
  expect after.branching_edges == before.branching_edges

  table = edges.tabulate(scan.triangles + filling.triangles)
  for triangle in filling.triangles {
    expect edges.sides(triangle).all(edge => table[edge].joint() is :agreeing)
  }

  expect (after.open_edges.size == before.open_edges.size) == (filling.hole_count == 0)
}

test "no lid makes a defect among any faces on a small grid" (
  faces: [[samples.FewPoints; 3]],
  seed: u32,
) {
  var rng = random.new(seed), scan = samples.tangle(faces.first_items(2 + rng.below(6)))
  for edit point in scan.points {
    point = vec3(F64(rng.below(3)), F64(rng.below(3)), F64(rng.below(3)))
  }

  expect_no_new_defect(scan)
}

test "no lid makes a defect on a thin bone with any holes" (
  shape: samples.Shape,
  holes: samples.Holes,
  seed: u32,
) {
  var rng = random.new(seed)
  bone = samples.thin_bone(shape, edit rng)
  expect_no_new_defect(samples.without(bone, samples.pick_holes(bone, holes, edit rng)))
}

test "no lid makes a defect on crumpled bones that pass through each other" (seed: u32) {
  var rng = random.new(seed), scan = samples.together([samples.torus(8, 5), samples.torus(7, 4)])
  for edit point in scan.points { point += vec3(rng.normal(), rng.normal(), rng.normal()) }
  share = 0.6 * rng.float()
  scan.triangles.retain(_ => not rng.chance(share))
  expect_no_new_defect(scan)
}
