import vectors { vec3 }
import ./inspection { inspect }
import ./samples

test "a cube whose triangles each have their own points is open until it's welded" {
  cube = samples.cube(2.0)
  var mesh = Mesh {}
  for index in 0..12 {
    mesh.points.extend(cube.face(index).corners())
    samples.add(edit mesh, u32(3 * index), u32(3 * index + 1), u32(3 * index + 2))
  }

  before = inspect(mesh)
  expect before.doubles.size == 8 and before.open_edges.size == 36
  expect before.crossings.clusters.is_empty()

  weld(edit mesh)
  after = inspect(mesh)
  expect after.doubles.is_empty()
  expect after.pieces.map(piece => piece.volume) == [some(8.0)]
}

test "a point that no triangle uses isn't a double" {
  var mesh = samples.cube(1.0)
  mesh.points.push(mesh.points[3])
  expect find(mesh).is_empty()
}

test "welding joins 0 and -0, and may collapse a triangle" {
  var mesh = samples.cube(1.0)
  mesh.points.push(vec3(-0.0, 0.0, 0.0))
  samples.add(edit mesh, 0, 8, 1)
  expect find(mesh) == [[0, 8]]

  weld(edit mesh)
  expect mesh.triangles == samples.cube(1.0).triangles
  expect mesh.collapsed.map(face => face.number) == [13]
}
