import ./samples

fn windings(mesh: Mesh, spots: [Spot], is_turned: Bool = false) -> List<F64> {
  marks = List.filled(mesh.triangles.size, is_turned)
  Surface { mesh, is_turned: marks }.around(indexes.of(mesh.triangles), spots)
}

test "from a cube's center, each side fills a sixth of the view" {
  center = Spot { at: vec3(1.0, 1.0, 1.0), triangle: 12 }
  side = samples.without(samples.cube(2.0), indexes.below(10))
  expect windings(side, [center])[0].is_near(1.0 / 6.0, 1e-12)
  expect windings(side, [center], is_turned: true)[0].is_near(-1.0 / 6.0, 1e-12)
}

test "a closed bone winds halfway around a spot on it" (shape: samples.Shape, seed: u32) {
  var rng = random.new(seed)
  bone = samples.thin_bone(shape, edit rng)
  for winding in windings(bone, Scatter(bone, indexes.of(bone.triangles)).spots(bone, 10)) {
    expect (winding - 0.5).abs() < 0.04
  }
}

test "spots are shared out by area" {
  mesh = samples.together([samples.cube(1.0), samples.cube(3.0, vec3(5.0, 0.0, 0.0))])
  spots = Scatter(mesh, indexes.of(mesh.triangles)).spots(mesh, 100)
  expect spots.count(spot => spot.triangle < 12) == 10
  expect spots.all(spot => mesh.face(spot.triangle).bounds().expand(1e-9).contains_point(spot.at))
}

test "triangles that can't be divided are still measured" {
  side = samples.without(samples.cube(2.0), indexes.below(11))
  stack = samples.together(List.filled(24, side))
  expect windings(stack, [Spot { at: vec3(1.0, 1.0, 1.0), triangle: 24 }])[0].is_near(2.0, 1e-12)
}
