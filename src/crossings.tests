import random
import vectors { vec3 }
import ./samples
import ./indexes

fn crossings_of(mesh: Mesh) -> Crossings { find(mesh, mesh.box_tree()) }

test "a sound surface doesn't cross itself, or a piece that it nearly touches" {
  near_miss = samples.together([samples.cube(1.0), samples.cube(1.0, vec3(1.0 + 1e-15, 0.5, 0.5))])
  expect crossings_of(each(samples.torus(24, 12), near_miss))
    == Crossings { clusters: [], flat: [] }
}

test "each line along which pieces cut each other is one cluster" {
  mesh = samples.together([
    samples.torus(24, 12),
    samples.cube(2.0, vec3(12.0, -1.0, -1.0)),
    samples.cube(2.0, vec3(-14.0, -1.0, -1.0)),
  ])
  expect crossings_of(mesh).clusters.size == 2
}

test "a triangle with no area is listed as flat" {
  var mesh = samples.cube(2.0)
  mesh.points.push(vec3(1.0, 1.0, 1.0))
  samples.add(edit mesh, 0, 8, 7)
  expect crossings_of(mesh) == Crossings { clusters: [], flat: [12] }
}

test "finds the same triangles as trying every pair" (seed: u32) {
  var mesh = samples.torus(6, 4), rng = random.new(seed)
  for _ in 0..rng.below(4) {
    mesh.points[rng.below(24)] = vec3(rng.float() - 0.5, rng.float() - 0.5, 0.0) * 40.0
  }

  facets = List.filled_by(48, index => Facet.of(mesh.face(index)) else panic("none is flat"))
  expected = indexes.below(48).filter(index => {
    facets.count(other => facets[index].crosses(other)) > 1  // A face crosses itself.
  })

  hits = crossings_of(mesh).clusters.flatten()
  expect hits.map(hit => hit.triangle).sorted() == expected
  expect hits.all(
    hit => hit.triangle != hit.crossed and facets[hit.triangle].crosses(facets[hit.crossed])
  )
}

test "no triangle is skipped when the search's batches have several each" {
  ring = samples.torus(each(31, 32), 12)
  twice = samples.together([ring, ring])
  hits = crossings_of(twice).clusters.flatten()
  expect hits.map(hit => hit.triangle).sorted() == indexes.of(twice.triangles)
}
