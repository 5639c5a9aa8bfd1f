import random
import vectors { vec3 }
import ./samples

fn defects_of(mesh: Mesh) -> List<Defect> { list(mesh, inspection.inspect(mesh)) }
fn kinds_in(mesh: Mesh) -> List<Kind> { defects_of(mesh).map(defect => defect.kind) }

test "a bone with a tunnel or a cavity has no defects" {
  void = samples.inverted(samples.cube(1.0, vec3(10.0, 0.0, 0.0)))
  expect kinds_in(samples.torus(16, 8)) == []
  expect kinds_in(samples.together([void, samples.torus(16, 8)])) == []
}

test "a hole is placed at the center of its rim" {
  expect defects_of(samples.without(samples.cube(2.0), [2, 3]))
    == [Defect { kind: :hole, at: vec3(1.0, 1.0, 2.0), area: 4.0, points: [5, 7, 8, 6] }]
}

test "a flipped patch names its faces" {
  var mesh = samples.cube(3.0)
  samples.flip(edit mesh, 2)
  expect defects_of(mesh)
    == [Defect { kind: :flipped_patch, at: vec3(2.0, 1.0, 3.0), area: 4.5, faces: [3] }]
}

test "the smaller piece is the fragment, whether it's beside the bone or in it" {
  speck = samples.cube(1.0, vec3(each(20.0, 4.0), 4.0, 4.0))
  bone = samples.cube(9.0)
  [defect] =
    defects_of(samples.together(each([speck, bone], [bone, speck]))) else panic("expected one")
  expect defect.kind == :fragment and defect.area == 6.0
  expect (defect.at - speck.points[0]).length() < 2.0
}

test "a fragment that cuts the bone is also a crossing" {
  speck = samples.cube(1.0, vec3(8.5, 1.0, 4.0))
  defects = defects_of(samples.together([samples.cube(9.0), speck]))
  expect defects.map(defect => defect.kind) == [:crossing, :fragment]
  expect (defects[0].at - speck.points[0]).length() < 2.0
}

test "the rarer faults are defects too" {
  expect kinds_in(samples.cube_with_flap()) == [:flap_edge, :flap_edge, :branching_edge]
  expect kinds_in(samples.mobius_strip()).has(:twisted_edge)
  expect kinds_in(samples.together([samples.cube(2.0), samples.cube(1.0, vec3(2.0, 2.0, 2.0))]))
    == [:fragment, :doubled_point]

  var mesh = samples.cube(2.0)
  samples.add(edit mesh, 0, 0, 1)
  expect kinds_in(mesh) == [:empty_face]
  mesh.points[1] = vec3(1.0, 1.0, 0.0)
  expect kinds_in(mesh).count(kind => kind == :empty_face) == 2
}

test "a mesh with no defects is one bone, which has a volume" (
  faces: List<[samples.FewPoints; 3]>,
) {
  tetrahedron: List<[samples.FewPoints; 3]> = [[0, 2, 1], [0, 1, 3], [0, 3, 2], [1, 2, 3]]
  mesh = samples.tangle(tetrahedron + faces)
  pieces = inspection.inspect(mesh).pieces
  if kinds_in(mesh).is_empty() { expect pieces.size == 1 and pieces[0].volume is not none }
  if faces.is_empty() { expect kinds_in(mesh) == [] }
}

test "thin and curved bones are sound until they're damaged" (shape: samples.Shape, seed: u32) {
  var rng = random.new(seed)
  expect kinds_in(samples.thin_bone(shape, edit rng)) == []
}
