import random
import vectors { vec3 }
import ./contact { Facet }
import ./doubles
import ./mesh { Face }
import ./samples { numbers_to }

fn defects_of(mesh: Mesh) -> List<Defect> { list(mesh, inspection.inspect(mesh)) }
fn kinds_in(mesh: Mesh) -> List<Kind> { defects_of(mesh).map(defect => defect.kind) }

test "a bone with a tunnel or a cavity has no defects" {
  void = samples.inverted(samples.cube(1.0, vec3(10.0, 0.0, 0.0)))
  expect kinds_in(samples.torus(16, 8)) == []
  expect kinds_in(samples.together([void, samples.torus(16, 8)])) == []
}

test "a hole is placed at the center of its rim" {
  expect defects_of(samples.without(samples.cube(2.0), [2, 3]))
    == [Defect { kind: :hole, at: vec3(1.0, 1.0, 2.0), area: 4.0, points: [5, 7, 8, 6] }]
}

test "a flipped patch names its faces" {
  var mesh = samples.cube(3.0)
  samples.flip(edit mesh, 2)
  expect defects_of(mesh)
    == [Defect { kind: :flipped_patch, at: vec3(2.0, 1.0, 3.0), area: 4.5, faces: [3] }]
}

test "the smaller piece is the fragment, whether it's beside the bone or in it" {
  speck = samples.cube(1.0, vec3(each(20.0, 4.0), 4.0, 4.0))
  bone = samples.cube(9.0)
  [defect] =
    defects_of(samples.together(each([speck, bone], [bone, speck]))) else panic("expected one")
  expect defect.kind == :fragment and defect.area == 6.0
  expect (defect.at - speck.points[0]).length() < 2.0
}

test "a fragment that cuts the bone is also a crossing" {
  speck = samples.cube(1.0, vec3(8.5, 1.0, 4.0))
  defects = defects_of(samples.together([samples.cube(9.0), speck]))
  expect defects.map(defect => defect.kind) == [:crossing, :fragment]
  expect (defects[0].at - speck.points[0]).length() < 2.0
}

test "the rarer faults are defects too" {
  expect kinds_in(samples.cube_with_flap()) == [:flap_edge, :flap_edge, :branching_edge]
  expect kinds_in(samples.mobius_strip()).has(:twisted_edge)
  expect kinds_in(samples.together([samples.cube(2.0), samples.cube(1.0, vec3(2.0, 2.0, 2.0))]))
    == [:fragment, :doubled_point]

  var mesh = samples.cube(2.0)
  samples.add(edit mesh, 0, 0, 1)
  expect kinds_in(mesh) == [:empty_face]
  mesh.points[1] = vec3(1.0, 1.0, 0.0)
  expect kinds_in(mesh).count(kind => kind == :empty_face) == 2
}

test "a mesh with no defects is one bone, which has a volume" (
  faces: List<[samples.FewPoints; 3]>,
) {
  mesh = samples.tangle(samples.tetrahedron_faces + faces)
  pieces = inspection.inspect(mesh).pieces
  if kinds_in(mesh).is_empty() { expect pieces.size == 1 and pieces[0].volume is not none }
  if faces.is_empty() { expect kinds_in(mesh) == [] }
}

test "thin and curved bones are sound until they're damaged" (shape: samples.Shape, seed: u32) {
  var rng = random.new(seed)
  expect kinds_in(samples.thin_bone(shape, edit rng)) == []
}

// So few coordinates make points coincide or line up, and faces touch.
type Coordinate = Int where 0 <= it <= 2

// The model works on the faces as a file lists them, so face n is `faces[n - 1]`.
data Scan { points: [[Coordinate; 3]; 6], faces: List<[samples.FewPoints; 3]> }

fn Scan.point(self, number: Int) -> Point {
  [x, y, z] = @points[number - 1]
  vec3(F64(x), F64(y), F64(z))
}

fn Scan.mesh(self) -> Mesh {
  Mesh { ..samples.tangle(@faces), points: List.filled_by(6, index => @point(index + 1)) }
}

fn Scan.corners(self, number: Int) -> List<Int> { @faces[number - 1].map(id => Int(id) + 1) }

fn Scan.face(self, number: Int) -> Face {
  corners = @corners(number).map(point => @point(point))
  Face { a: corners[0], b: corners[1], c: corners[2] }
}

fn Scan.triangles(self) -> List<Int> {
  numbers_to(@faces.size).filter(number => Set.of(@corners(number)).size == 3)
}

// For each triangle on the edge, whether it runs from the first point to the second.
fn Scan.directions(self, ends: [Int]) -> List<Bool> {
  @triangles().filter_map(number => {
    corners = @corners(number)
    (from, to) = (try corners.find(ends[0]), try corners.find(ends[1]))
    some(to == (from + 1) % 3)
  })
}

fn edges_where(is_chosen: fn([Int]) -> Bool) -> List<List<Int>> {
  pairs: List<List<Int>> =
    numbers_to(6).flat_map(high => numbers_to(high - 1).map(low => [low, high]))
  pairs.filter(ends => is_chosen(ends)).sorted()
}

fn lowest_first(corners: [samples.FewPoints; 3]) -> [samples.FewPoints; 3] {
  [a, b, c] = corners
  if a < min(b, c) { [a, b, c] } else if b < c { [b, c, a] } else { [c, a, b] }
}

fn faces_named(defects: [Defect], kind: Kind) -> List<Int> {
  defects.filter(defect => defect.kind == kind).flat_map(defect => defect.faces).sorted()
}

fn points_named(defects: [Defect], kind: Kind) -> List<List<Int>> {
  defects.filter(defect => defect.kind == kind).map(defect => defect.points).sorted()
}

test "defects name the points and faces that a plain search finds" (scan: Scan) {
  if scan.triangles().is_empty() { return }
  defects = defects_of(scan.mesh())
  expect points_named(defects, :branching_edge)
    == edges_where(ends => scan.directions(ends).size > 2)

  all = numbers_to(scan.faces.size)
  facets = all.map(number => Facet.of(scan.face(number)))
  expect faces_named(defects, :empty_face) == all.filter(number => scan.face(number).area() == 0.0)
  expect faces_named(defects, :crossing) == all.filter(number => all.any(other => {
    other != number
      and facets[number - 1] is some(a)
      and facets[other - 1] is some(b)
      and a.crosses(b)
  }))

  in_use =
    numbers_to(6).filter(point => scan.triangles().any(face => scan.corners(face).has(point)))
  by_position = in_use.group_by(point => scan.points[point - 1]).values()
  expect points_named(defects, :doubled_point) == by_position.filter(same => same.size > 1).sorted()

  var turned = copy scan
  for number in faces_named(defects, :flipped_patch) { turned.faces[number - 1].reverse() }

  // Once they're turned over, a face's copies are just like it, and don't twist its edges.
  turned.faces = turned.faces.map(lowest_first).sorted()
  turned.faces.dedup()
  expect points_named(defects, :twisted_edge)
    == edges_where(ends => turned.directions(ends) is [one, other] and one == other)
}

test "a defect is at the middle of its points or of one of its faces, whose area it has" (
  scan: Scan,
) {
  if scan.triangles().is_empty() { return }
  for defect in defects_of(scan.mesh()) {
    if defect.kind == :spike {
      users = scan.triangles().filter(number => scan.corners(number).has(defect.points[0]))
      expect (defect.area - users.sum(number => scan.face(number).area())).abs() < 1e-9
      continue
    }

    faces = defect.faces.map(number => scan.face(number))
    if faces.is_empty() {
      var total = vec3(0.0, 0.0, 0.0)
      for number in defect.points { total += scan.point(number) }
      expect defect.at == total / F64(defect.points.size)
    } else if scan.triangles().has(defect.faces[0]) {
      expect faces.any(face => face.center() == defect.at)
    } else {
      expect faces[0].corners().has(defect.at)
    }

    if defect.kind != :hole {
      expect (defect.area - faces.sum(face => face.area())).abs() < 1e-9
    }
  }
}

test "a twisted edge is named as the file numbers its points" {
  mesh = samples.together([samples.cube(1.0, vec3(-9.0, 0.0, 0.0)), samples.mobius_strip()])
  expect points_named(defects_of(mesh), :twisted_edge) == [[9, 10]]
}

test "welding gives the faces of a file that names only the first of each doubled point" (
  scan: Scan,
) {
  in_use = scan.triangles().flat_map(number => scan.corners(number)).sorted()
  var joined = copy scan, welded = scan.mesh()
  for number in scan.triangles() {
    for edit id in joined.faces[number - 1] {
      first = in_use.first_where(point => scan.points[point - 1] == scan.points[id])
        else panic("it's in use")
      id = u32(first - 1)
    }
  }

  doubles.weld(edit welded)
  expected = joined.mesh()
  expect welded.triangles == expected.triangles
  expect welded.collapsed.sorted_by(face => face.number) == expected.collapsed
}

// The holes are as they were, and so are the flap edges that still have just one triangle.
fn expect_same_openings(mesh: Mesh, edit rng: random.Rng) {
  repeated = samples.with_copies(mesh, edit rng)
  (before, after) = (defects_of(mesh), defects_of(repeated))
  expect after.filter(defect => defect.kind == :hole)
    == before.filter(defect => defect.kind == :hole)
  expect points_named(after, :flap_edge) == points_named(before, :flap_edge).filter(ends => {
    repeated.triangles.count(each => ends.all(point => each.corners().has(u32(point - 1)))) == 1
  })
}

test "listing faces again never hides, changes or adds a hole in a bone" (
  shape: samples.Shape,
  holes: samples.Holes,
  seed: u32,
) {
  var rng = random.new(seed)
  bone = samples.thin_bone(shape, edit rng)
  missing = if rng.chance(0.8) { samples.pick_holes(bone, holes, edit rng) } else { [] }
  expect_same_openings(samples.without(bone, missing), edit rng)
}

test "listing faces again changes no hole among flaps, or wherever else there's a choice of rims" (
  faces: List<[samples.FewPoints; 3]>,
  seed: u32,
) {
  var rng = random.new(seed)
  mesh = samples.tangle(faces)
  if not mesh.triangles.is_empty() { expect_same_openings(mesh, edit rng) }
}

fn spikes_of(mesh: Mesh) -> List<Defect> { defects_of(mesh).filter(each => each.kind == :spike) }

test "a spike has its faces' area, and is marked among its neighbors that aren't tips" {
  var mesh = samples.torus(24, 8)
  for id in [0, 1] { mesh.points[id].x = 9999.0 }
  [spike, other] = spikes_of(mesh) else panic("expected two")
  expect spike.points == [1] and spike.faces.is_empty() and other.points == [2]

  var total = vec3(0.0, 0.0, 0.0)
  for id in [7, 8, 9, 184, 191] { total += mesh.points[id] }
  expect (spike.at - total / 5.0).length() < 1e-12
  expect spike.area.is_near(mesh.area([0, 1, 15, 368, 382, 383]), 1e-6)
}

test "a spike that has only tips around it is marked at its own" {
  var mesh = samples.torus(24, 8)
  for id in [0, 1, 7, 8, 9, 184, 191] { mesh.points[id].x += 9999.0 }
  expect spikes_of(mesh)[0].at == mesh.points[0]
}

test "a tip that two pieces share is one spike" {
  var mesh =
    samples.together([samples.cube(9.0), samples.inverted(samples.cube(1.0, vec3(4.0, 4.0, 4.0)))])
  for id in [7, 15] { mesh.points[id] = vec3(9999.0, 9999.0, 9999.0) }
  doubles.weld(edit mesh)
  expect inspection.inspect(mesh).roles == [:bone, :cavity]
  expect spikes_of(mesh).map(spike => spike.points) == [[8]]
}
