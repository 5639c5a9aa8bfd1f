import vectors { vec3 }
import ./facing { facing_of }
import ./samples { part_of }
import ./indexes

fn enclosure_of(mesh: Mesh) -> F64 {
  all = indexes.of(mesh.triangles)
  enclosure(Surface(mesh), all, all)
}

// The expected shares were found by casting random rays.
test "a cube with no lid and a hemisphere are enclosed enough, and a cube's corner isn't" {
  cube = samples.voxels(samples.block(8))
  middle = vec3(4.0, 4.0, 4.0)
  ball = Mesh { ..cube, points: cube.points.map(point => (point - middle).normalize_or_zero()) }
  (mesh, share, has_inside) = each(
    (part_of(cube, at => at.z < 8.0), 0.8, true),
    (part_of(ball, at => at.z > 0.0), 0.64, true),
    (part_of(cube, at => at.x * at.y * at.z == 0.0), 0.45, false),
  )

  expect (enclosure_of(mesh) - share).abs() < 0.03
  expect facing_of(samples.inverted(mesh)).flipped.size == Int(has_inside)
}

test "a small hole that lays many layers bare leaves a bone its inside" {
  var bone = part_of(samples.voxels(samples.comb()), at => at.x > 0.0)
  for edit point in bone.points { point.x *= 0.2 }
  expect 0.2 < enclosure_of(bone) < 0.45
  expect facing_of(bone).flipped.is_empty()
  expect facing_of(samples.inverted(bone)).flipped.flatten().size == bone.triangles.size
}

test "a ring has an inside even if the rims of a narrow gap are far wider than its surface" {
  // The strip that's missing runs all around the tunnel.
  strip = List.filled_by(48, index => index / 2 * 32 + 16 + index % 2)
  bone = samples.without(samples.torus(24, 16, 0.2), strip)
  expect facing_of(bone).flipped.is_empty()
  expect facing_of(samples.inverted(bone)).flipped.flatten().size == bone.triangles.size
}
