import random
import ./samples
import ./indexes

test "floats and integers agree on an ordinary bone" (
  shape: samples.Shape,
  seed: u32,
  is_inward: Bool,
) {
  var rng = random.new(seed)
  bone = samples.thin_bone(shape, edit rng)
  mesh = if is_inward { samples.inverted(bone) } else { bone }
  all = indexes.of(mesh.triangles)

  // The integers' apex is anywhere, since nothing rounds.
  quick = enclosed(all, mesh.bounds(all).center(), index => mesh.face(index))
  slow = integer_enclosed(all, vec3(1e40, -3.0, 1e-40), index => mesh.face(index))
  side = if is_inward { Side.inward } else { :outward }
  expect quick.side == side and slow.side == side
  expect (quick.size / slow.size).is_near(1.0, 1e-9)
}

test "two faces that lie back to back enclose nothing" {
  face = Face { a: vec3(0.1, 0.7, 0.3), b: vec3(5.3, 0.2, 0.9), c: vec3(1.1, 4.7, 2.3) }
  faces = [face, Face { a: face.c, b: face.b, c: face.a }]
  expect enclosed([0, 1], face.bounds().center(), index => faces[index])
    == Volume { size: 0.0, side: :neither }
}
