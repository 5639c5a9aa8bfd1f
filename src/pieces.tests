import math { pi }
import vectors { vec3 }
import ./samples

fn pieces_of(mesh: Mesh) -> List<Piece> {
  split(mesh, edges.tabulate(mesh.triangles)).groups.map(members => measure(mesh, members))
}

test "a cube has its area and volume, however far it is from the origin" {
  offset = each(0.0, -7.0, 1e12)
  cube = samples.cube(2.0, vec3(offset, offset, offset))
  expect pieces_of(cube).map(piece => (piece.area, piece.volume)) == [(24.0, some(8.0))]
}

test "a tunnel isn't counted in the volume" {
  volume = pieces_of(samples.torus(80, 60))[0].volume else panic("a torus is closed")
  expect (volume / (2.0 * pi * pi * 10.0 * 3.0 * 3.0)).is_near(1.0, 0.003)
}

test "a damaged piece loses its volume, and the piece beside it doesn't" {
  var mesh = samples.together([samples.cube(1.0), samples.cube(3.0, vec3(5.0, 0.0, 0.0))])
  index = each(0..12)
  match each(0..3) {
    0 => _ = mesh.triangles.remove(index)
    1 => samples.flip(edit mesh, index)
    else => mesh.triangles.push(mesh.triangles[index])
  }

  expect pieces_of(mesh).map(piece => piece.volume) == [none, some(27.0)]
}

test "a piece that's wholly inside-out is still consistent" {
  expect pieces_of(samples.inverted(samples.cube(2.0)))[0].volume == 8.0
}

test "an edge joins triangles, however many use it, and a corner doesn't" {
  mesh = samples.tangle([[0, 1, 2], [0, 1, 3], [0, 1, 4], [2, 3, 5]])
  expect pieces_of(mesh).map(piece => piece.triangles.size) == [3, 1]
}

test "the bone is the largest piece that isn't a cavity, and the first one in a tie" {
  measured = pieces_of(samples.together([1.0, 3.0, 2.0, 2.0].map(size => samples.cube(size))))
  expect assign_roles(measured, [false, true, false, false])
    == [:fragment, :cavity, :bone, :fragment]
}

test "a spike's area doesn't depend on which corner of its faces comes first" {
  height = 3.4 * 10.0.powi(each(9..60))
  var mesh = samples.tangle([each([0, 1, 2], [1, 2, 0], [2, 0, 1])])
  mesh.points = [vec3(height, height, height), vec3(0.7, 0.0, 0.0), vec3(0.0, 0.7, 0.0)]

  // Its base is square to the way that it points.
  expected = 0.7 * 2.0.sqrt() * height * 3.0.sqrt() / 2.0
  expect (pieces_of(mesh)[0].area / expected).is_near(1.0, 1e-9)
}

test "a flawless ball has no spike, however many strips it's listed in" {
  set_time_limit(120s)
  expect pieces_of(samples.ball(each(499, 500), 100, 50.0))[0].tips.is_empty()
}

test "a finer ball in 500 strips is the bone, and a chip beside it isn't" {
  set_time_limit(120s)
  mesh = samples.together([samples.ball(500, 300, 50.0), samples.ball(16, 8, 7.0, 80.0)])
  expect assign_roles(pieces_of(mesh), [false, false]) == [:bone, :fragment]
}
