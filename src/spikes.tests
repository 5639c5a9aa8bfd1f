import random
import ./samples
import ./indexes

test "no part of a long or thin bone is a spike" (
  shape: samples.Shape,
  holes: samples.Holes,
  seed: u32,
) {
  var rng = random.new(seed)
  bone = samples.holed(samples.thin_bone(shape, edit rng), holes, edit rng)
  expect trimmed(bone, indexes.of(bone.triangles)) == indexes.of(bone.triangles)
}

test "just the faces at the missed points are left out, even if a tenth are missed" {
  var mesh = samples.torus(each(12, 60), 10)
  for index in 0..mesh.points.size by 10 { mesh.points[index] = vec3(9999.0, 9999.0, 9999.0) }
  expect trimmed(mesh, indexes.of(mesh.triangles)) == indexes.of(mesh.triangles)
    .filter(index => mesh.triangles[index].corners().all(id => id % 10 != 0))
}

test "a piece that's nothing but a spike is its own body" {
  var mesh = samples.tangle([[0, 1, 2]])
  mesh.points[each(0..3)] = vec3(1e9, 0.0, 0.0)
  expect trimmed(mesh, [0]) == [] and body(mesh, [0]) == [0]
}

// README.md's rule, taken from every corner of every face.
fn tips_by_rule(mesh: Mesh) -> List<PointId> {
  ids = mesh.triangles.flat_map(triangle => [triangle.a, triangle.b, triangle.c])
  corners = ids.map(id => mesh.points[id])
  middle_of = [corners.map(at => at.x), corners.map(at => at.y), corners.map(at => at.z)].map(
    values => values.sorted_by(value => value)[values.size / 2]
  )
  middle = vec3(middle_of[0], middle_of[1], middle_of[2])
  distances = mesh.points.map(point => (point - middle).max_abs_component())
  two_thirds = ids.map(id => distances[id]).sorted_by(each => each)[2 * mesh.triangles.size - 1]
  Set.of(ids.filter(id => distances[id] > 20.0 * two_thirds)).keys().sorted()
}

type Strips = Int where 3 <= it <= 600

test "the tips are just those that the rule gives, in any order of the faces" (
  strips: Strips,
  seed: u32,
) {
  // Many points are moved to about the limit, so that any error in it shows.
  var rng = random.new(seed), mesh = samples.ball(strips, 2 + rng.below(4), 1.0)
  for edit point in mesh.points {
    point *= if rng.chance(0.1) { 10.0 + 30.0 * rng.float() } else { 0.5 + rng.float() }
  }

  expected = tips_by_rule(mesh)
  for scan in [mesh, samples.shuffled(mesh, edit rng)] {
    expect tips_of(scan, indexes.of(scan.triangles)).sorted() == expected
    expect trimmed(scan, indexes.of(scan.triangles)) == indexes.of(scan.triangles)
      .filter(index => not scan.triangles[index].corners().any(id => expected.has(id)))
  }
}

test "a single point near the limit is a tip just as the rule says, however the others bunch" (
  seed: u32,
) {
  var rng = random.new(seed), mesh = samples.ball(3 + rng.below(9), 2 + rng.below(4), 1.0)
  stretch = vec3(rng.float(), rng.float(), rng.float())
  for edit point in mesh.points { point = point.times(stretch) * rng.float() }
  tip = rng.below(mesh.points.size)
  for _ in 0..40 {
    mesh.points[tip] *= 1.2
    expect tips_of(mesh, indexes.of(mesh.triangles)).sorted() == tips_by_rule(mesh)
  }
}
