import random
import ./samples

fn all_of(mesh: Mesh) -> List<Size> { List.filled_by(mesh.triangles.size, index => index) }

test "no part of a long or thin bone is a spike" (
  shape: samples.Shape,
  holes: samples.Holes,
  seed: u32,
) {
  var rng = random.new(seed)
  bone = samples.holed(samples.thin_bone(shape, edit rng), holes, edit rng)
  expect trimmed(bone, all_of(bone)) == all_of(bone)
}

test "just the faces at the missed points are left out, even if a tenth are missed" {
  var mesh = samples.torus(each(12, 60), 10)
  for index in 0..mesh.points.size by 10 { mesh.points[index] = vec3(9999.0, 9999.0, 9999.0) }
  expect trimmed(mesh, all_of(mesh))
    == all_of(mesh).filter(index => mesh.triangles[index].corners().all(id => id % 10 != 0))
}

test "a piece that's nothing but a spike is its own body" {
  var mesh = samples.tangle([[0, 1, 2]])
  mesh.points[each(0..3)] = vec3(1e9, 0.0, 0.0)
  expect trimmed(mesh, [0]) == [] and body(mesh, [0]) == [0]
}
