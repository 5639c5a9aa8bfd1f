import math { tau }
import random
import vectors { vec3 }
import ./report
import ./samples

fn roles(mended: Mended) -> List<Role> { report.on(mended.mesh).pieces.map(piece => piece.role) }

test "copies and faces that name a point twice are dropped, and the first listing stays" {
  var scan = samples.cube(10.0)
  samples.add(edit scan, 3, 2, 0)
  samples.add(edit scan, 1, 1, 2)
  mended = mend(scan)
  expect mended.mesh == samples.cube(10.0)
  expect mended.summary == Summary { up_to: 0.6, spare_faces: 2 }
}

test "the default limit leaves out a spike's faces" {
  var scan = samples.cube(6.0)
  scan.points[7].z = 9999.0
  mended = mend(scan)
  expect mended.summary == Summary { up_to: 0.108 } and mended.mesh == scan
}

test "a fragment is dropped up to the limit, and the bone and a cavity at any limit stay" {
  cavity = samples.inverted(samples.cube(0.5, vec3(4.0, 4.0, 4.0)))
  scan = samples.together([samples.cube(1.0, vec3(20.0, 0.0, 0.0)), samples.cube(10.0), cavity])
  expect roles(mend(scan, 5.999)) == [:bone, :fragment, :cavity]
  expect roles(mend(scan, each(6.0, 1e9))) == [:bone, :cavity]
  expect mend(scan, 6.0).summary == Summary { up_to: 6.0, specks: 1 }
}

test "a speck is measured without its copies, and isn't counted as turned" {
  speck = samples.inverted(samples.cube(1.0, vec3(20.0, 0.0, 0.0)))
  var scan = samples.together([speck, samples.cube(10.0)])
  samples.add(edit scan, 0, 2, 3)
  expect mend(scan, 6.0).summary == Summary { up_to: 6.0, spare_faces: 1, specks: 1 }
}

test "a fragment that its copies make the largest piece doesn't get the bone dropped" {
  var scan = samples.together([samples.cube(9.0, vec3(20.0, 0.0, 0.0)), samples.cube(10.0)])
  for triangle in samples.cube(9.0).triangles {
    samples.add(edit scan, triangle.a, triangle.b, triangle.c)
  }

  expect report.on(mend(scan, 1e9).mesh).pieces.map(piece => piece.area) == [600.0]
}

test "a mirrored bone is turned back with its cavity" {
  sound =
    samples.together([samples.cube(10.0), samples.inverted(samples.cube(0.1, vec3(4.0, 4.0, 4.0)))])
  mended = mend(samples.inverted(sound))
  expect mended.mesh == sound and mended.summary == Summary { up_to: 0.6, turned_faces: 24 }
}

test "a bone with any faces turned and listed again is restored" (shape: samples.Shape, seed: u32) {
  var rng = random.new(seed)
  bone = samples.thin_bone(shape, edit rng)
  var scan = bone
  share = rng.float()
  _ = samples.turn_some(edit scan, share, edit rng)

  mended = mend(samples.with_copies(scan, edit rng))
  expect mended.mesh.points == bone.points and mended.mesh.triangles.size == bone.triangles.size
  for index, triangle in mended.mesh.triangles {
    expect triangle.corners() == bone.triangles[index].corners()
    expect mended.is_turned[index] == (scan.triangles[index] != bone.triangles[index])
  }
}

fn is_sound(mended: Mended) -> Bool {
  report.on(Mesh { ..mended.mesh, triangles: mended.mesh.triangles + mended.lids }).is_sound
}

test "a hole is filled up to the limit, and faces out once its neighbors are turned" {
  holed = samples.without(samples.cube(2.0), [2, 3])
  scan = each(holed, samples.inverted(holed))
  expect mend(scan, 3.999).lids.is_empty()

  mended = mend(scan, 4.0)
  expect mended.summary.filled_holes == 1 and mended.summary.filled_area == 4.0 and is_sound(mended)
}

fn tetrahedron(points: [Point]) -> Mesh {
  Mesh { ..samples.tangle(samples.tetrahedron_faces), points }
}

test "a speck that was in a lid's way is dropped first" {
  holed = samples.without(samples.cube(4.0), [2, 3])
  speck = tetrahedron([
    vec3(1.0, 1.0, 3.5),
    vec3(2.0, 1.0, 3.5),
    vec3(1.0, 2.0, 3.5),
    vec3(1.0, 1.0, 4.5),
  ])
  expect is_sound(mend(samples.together([holed, speck]), 16.0))
}

test "an island is dropped, and the holes around it are filled as one" {
  // These are the three neighbors of the first face.
  scan = samples.without(samples.torus(12, 8), [1, 15, 17])
  mended = mend(scan, 100.0)
  expect mended.summary.specks == 1 and mended.summary.filled_holes == 1 and is_sound(mended)
}

test "a hole in a cavity's wall is filled, and the cavity stays" {
  cavity = samples.inverted(samples.without(samples.cube(1.0, vec3(4.0, 4.0, 4.0)), [0]))
  mended = mend(samples.together([samples.cube(10.0), cavity]), 100.0)
  expect roles(mended) == [:bone, :cavity] and is_sound(mended)
}

test "a rim may have 500 points, and no more" {
  set_time_limit(120s)
  count = each(500, 501)
  rim = List.filled_by(count, i => {
    angle = tau * F64(i) / F64(count)
    vec3(angle.cos(), angle.sin(), 0.0)
  })

  expect mend(samples.tube_below(rim), 4.0).summary.filled_holes == if count == 500 { 2 } else { 0 }
}

test "a smooth bone that has lost faces at random comes out sound, with all the rest" (seed: u32) {
  var rng = random.new(seed), scan = samples.posed(samples.torus(30, 12), edit rng)
  scan.triangles.retain(_ => not rng.chance(0.05))
  mended = mend(scan, 100.0)
  expect is_sound(mended) and mended.mesh.points == scan.points

  bone = report.on(scan).pieces[0]
  expect mended.mesh.triangles.size == bone.face_count and mended.summary.turned_faces == 0
}

test "a shallow bowl that faces inward gets its lid, and is only then seen to be inside-out" {
  var bowl = Mesh { points: samples.cube(6.0).points }
  for [a, b, c] in [[u32(0), 1, 2], [0, 4, 1], [0, 2, 4]] { samples.add(edit bowl, a, b, c) }
  once = mend(bowl, 100.0)
  expect once.summary.turned_faces == 0 and once.summary.filled_holes == 1

  twice = mend(Mesh { ..once.mesh, triangles: once.mesh.triangles + once.lids })
  expect twice.summary.turned_faces == 4 and is_sound(twice)
}

// The top is on its own points, which `shift` may move.
fn cube_with_loose_top(shift: fn(Point) -> Point) -> Mesh {
  var top = samples.without(samples.cube(2.0), [0, 1, 4, 5, 6, 7, 8, 9, 10, 11])
  for edit point in top.points { point = shift(point) }
  samples.together([samples.without(samples.cube(2.0), [2, 3]), top])
}

test "a seam is seen whichever way its sides face, and though one has -0 for 0" {
  var scan =
    cube_with_loose_top(point => point.map(value => if value == 0.0 { -0.0 } else { value }))
  if each(false, true) {
    for index in 10..12 { samples.flip(edit scan, index) }
  }

  expect mend(scan) fails UnjoinedSeam {}
}

test "a seam whose sides differ slightly isn't seen, and what it cuts off is a speck" {
  scan = cube_with_loose_top(point => point + vec3(0.0, 0.0, 1e-15))
  expect mend(scan, 4.0).summary
    == Summary { up_to: 4.0, specks: 1, filled_holes: 1, filled_area: 4.0 }
}

test "welding leaves no seam among any faces on a small grid" (
  faces: [[samples.FewPoints; 3]],
  seed: u32,
) {
  var rng = random.new(seed), scan = samples.tangle(faces.first_items(2 + rng.below(6)))
  for edit point in scan.points {
    point = vec3(F64(rng.below(2)), F64(rng.below(2)), [0.0, -0.0][rng.below(2)])
  }

  doubles.weld(edit scan)
  if not scan.triangles.is_empty() { _ = mend(scan) }
}

test "a fossil stays beside a speck whose two missed points make it the bone" {
  speck = tetrahedron([
    vec3(60.0, 0.0, 0.0),
    vec3(61.0, 0.0, 0.0),
    vec3(60.0, 1.0, 1e9),
    vec3(60.0, 0.0, 1e9),
  ])
  scan = samples.together([samples.torus(24, 8), speck])
  expect report.on(scan).pieces.map(piece => piece.face_count) == [4, 384]
  expect mend(scan).mesh == scan
}

test "of two pieces, the one with less area is dropped just if it has no more faces" {
  (fragment_rings, bone_rings) = (each(5..8), 6)
  var fragment = samples.torus(fragment_rings, 4)
  for edit point in fragment.points { point = point * 0.01 + vec3(0.0, 0.0, 20.0) }
  parts: List<Mesh> = [fragment, samples.torus(bone_rings, 4)]
  var scan = samples.together(each(parts, parts.reversed()))

  // Spare faces count for neither.
  for triangle in copy each(scan.triangles[..0], scan.triangles[..20], scan.triangles[60..]) {
    samples.add(edit scan, triangle.a, triangle.b, triangle.c)
  }

  expect mend(scan, each(none, some(1e9))).summary.specks == Int(fragment_rings <= bone_rings)
}
