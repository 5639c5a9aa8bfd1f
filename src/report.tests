import random
import vectors { vec3 }
import ./samples { numbers_to }

test "the bone comes first, and a distant speck doesn't widen the places" {
  report = on(samples.together([samples.cube(1.0, vec3(1e6, 0.0, 0.0)), samples.cube(20.0)]))
  expect report.pieces.map(piece => (piece.role, piece.volume))
    == [(:bone, some(8000.0)), (:fragment, some(1.0))]
  expect report.radius.is_near(3.0.sqrt(), 1e-12)
  expect not report.is_sound
}

test "a piece with a flipped patch is closed, and one with a hole isn't" {
  var flipped = samples.cube(2.0)
  samples.flip(edit flipped, 0)
  holed = samples.without(samples.cube(1.0, vec3(5.0, 0.0, 0.0)), [0])
  report = on(samples.together([flipped, holed]))
  expect report.pieces.map(piece => (piece.is_closed, piece.volume))
    == [(true, none), (false, none)]
  expect report.open_edge_count == 3
}

test "only the pieces that have crossings are marked" {
  lows = [vec3(0.0, 0.0, 0.0), vec3(9.0, 0.0, 0.0), vec3(1.0, 1.0, 1.0)]
  report = on(samples.together(lows.map(low => samples.cube(2.0, low))))
  expect report.pieces.map(piece => piece.has_crossings) == [true, false, true]
}

test "the radius decides which defects share a place" {
  mesh = samples.without(samples.cube(2.0), [0, 1, 2, 3])
  expect on(mesh).places.map(place => place.area) == [4.0, 4.0]
  expect on(mesh, 2.0).places.map(place => place.area) == [8.0]
}

test "a block with tunnels, pits and cavities is sound, and as large as its voxels" (seed: u32) {
  var solid = samples.block(5), rng = random.new(seed)
  for _ in 0..rng.below(7) {
    // Bores start and turn at odd coordinates, so that no two touch at just an edge.
    (u, v, start) = (1 + 2 * rng.below(2), 1 + 2 * rng.below(2), 2 * rng.below(3) - 1)
    axis = rng.below(3)
    for w in start..=start + 2 * rng.below(4) {
      _ = solid.swap_remove([(w, u, v), (u, w, v), (u, v, w)][axis])
    }
  }

  report = on(samples.voxels(solid))
  expect report.is_sound
  volumes = report.pieces.map(piece => piece.volume else panic("a sound piece has a volume"))
  expect volumes[0] - volumes[1..].sum() == F64(solid.size)
}

test "the skin of any voxels has no holes, flipped patches or crossings" (seed: u32) {
  var solid = samples.block(4), rng = random.new(seed)
  density = rng.float()
  solid.retain(cell => cell == (0, 0, 0) or rng.float() < density)
  for place in on(samples.voxels(solid)).places {
    expect place.defects.all(defect => defect.kind is :branching_edge | :fragment)
  }
}

fn listed_of(report: Report, kind: defects.Kind) -> List<Defect> {
  report.places.flat_map(place => place.defects).filter(defect => defect.kind == kind)
}

pub fn flipped_faces(report: Report) -> List<Int> {
  listed_of(report, :flipped_patch).flat_map(defect => defect.faces).sorted()
}

type Power = Int where 0 <= it <= 58

test "a spike on a closed bone doesn't change which side is its inside" (power: Power, seed: u32) {
  mesh = samples.spiked_cube(power, seed)
  expect named_defects(on(mesh)) == []
  expect flipped_faces(on(samples.inverted(mesh))) == numbers_to(12)
}

test "a spike adds its own volume, however long it is" {
  height = 3.4 * 10.0.powi(each(0..60))
  side = each(6.0, 0.7)
  var mesh = samples.cube(side)
  mesh.points[0] = vec3(-height, -height, -height)

  // Each of the three sides at that corner is now the base of a pyramid.
  volume = on(mesh).pieces[0].volume else panic("it's closed")
  expect (volume / (side * side * (side + height))).is_near(1.0, 1e-11)
}

test "a closed bone has an inside even if its volume is too small for a float" {
  mesh = samples.cube(each(1e-110, 1e-300))
  expect on(mesh).is_sound
  expect flipped_faces(on(samples.inverted(mesh))).size == 12
}

test "the bone is listed before a cavity with more area, and the other pieces by area" {
  comb = samples.comb()
  report = on(samples.together([
    samples.cube(1.0, vec3(20.0, 0.0, 0.0)),
    samples.inverted(samples.voxels(comb)),
    samples.cube(2.0, vec3(30.0, 0.0, 0.0)),
    samples.cube(15.0, vec3(-1.0, -1.0, -1.0)),
  ]))
  expect report.pieces.map(piece => (piece.role, piece.volume)) == [
    (:bone, some(3375.0)),
    (:cavity, some(F64(comb.size))),
    (:fragment, some(8.0)),
    (:fragment, some(1.0)),
  ]
  expect report.pieces[1].area > report.pieces[0].area
}

test "a speck with a spike isn't taken for the bone" {
  var speck = samples.cube(0.1, vec3(20.0, 0.0, 0.0))
  speck.points[7] = vec3(3.4e38, 3.4e38, 3.4e38)
  expect on(samples.together([speck, samples.torus(24, 8)])).pieces[0].face_count == 384
}

test "a bone with a hole and a spike can still be inside-out" {
  var mesh = samples.inverted(samples.without(samples.torus(24, 8), [100]))
  mesh.points[0] = vec3(1e10, 0.0, 0.0)
  expect flipped_faces(on(mesh)).size == 383
}

// Each defect's kind and numbers, in a fixed order, leaving out spikes.
fn named_defects(report: Report) -> List<(Int, List<Int>, List<Int>)> {
  listed = report.places.flat_map(place => place.defects).filter(defect => defect.kind != :spike)
  listed.map(defect => (Int(defect.kind), defect.points, defect.faces)).sorted()
}

test "a spike, however long, leaves the rest of a damaged scan's report as it was" (
  power: Power,
  seed: u32,
  is_on_speck: Bool,
) {
  var rng = random.new(seed)
  var bone = samples.without(samples.torus(24, 8), [100, 200])
  share = samples.any_share(edit rng)
  _ = samples.turn_some(edit bone, share, edit rng)

  speck = samples.cube(0.1, vec3(-20.0, 0.0, 0.0))
  var mesh = samples.posed(samples.together([bone, speck]), edit rng)
  before = on(mesh)

  // Each tip moves straight away from a point behind it, so the spike crosses nothing.
  (tip, behind) = if is_on_speck { (192, 199) } else { (0, 4) }
  mesh.points[tip] = mesh.points[behind].mix(mesh.points[tip], 10.0.powi(max(power, 3)))
  after = on(mesh)
  expect named_defects(after) == named_defects(before)
  expect listed_of(after, :spike).size == Int(not is_on_speck)
  expect after.pieces.map(piece => piece.face_count) == [382, 12]
  expect (after.radius / before.radius).is_near(1.0, 0.05)
}

test "a missed point on the far side doesn't get the whole bone called inside-out" {
  var mesh = samples.torus(24, 8)
  mesh.points[0] = vec3(-each(9999.0, 3.4e38), 0.0, 0.0)
  report = on(mesh)
  expect flipped_faces(report) == [] and report.pieces[0].has_crossings
}

test "wherever a few points are misplaced, just the faces that were turned over are inside-out" (
  shape: samples.Shape,
  seed: u32,
  has_hole: Bool,
) {
  var rng = random.new(seed)
  var mesh = samples.thin_bone(shape, edit rng)
  if has_hole { _ = mesh.triangles.remove(rng.below(mesh.triangles.size)) }
  for _ in 0..=rng.below(3) {
    // Half of them stay about as near as the bone is long.
    distance = 10.0.pow(rng.float() * if rng.chance(0.5) { 3.0 } else { 40.0 })
    edit point = mesh.points[rng.below(mesh.points.size)]
    point += vec3(rng.normal(), rng.normal(), rng.normal()) * distance
  }

  share = samples.any_share(edit rng)
  turned = samples.turn_some(edit mesh, share, edit rng)
  expect flipped_faces(on(mesh)) == turned.map(index => Int(mesh.triangles[index].number))
}

test "a face and its copies are each inside-out just if they face into the bone" (
  shape: samples.Shape,
  holes: samples.Holes?,
  is_cavity: Bool,
  seed: u32,
) {
  var rng = random.new(seed)
  var right = samples.thin_bone(shape, edit rng)
  if holes is some(kind) { right = samples.holed(right, kind, edit rng) }
  if is_cavity {
    right = samples.together([samples.inverted(right), samples.cube(2e4, vec3(-1e4, -1e4, -1e4))])
  }

  // A cavity's wall is left as it is, since it would be a fragment if most of it were turned.
  var mesh = copy right
  share = if is_cavity { 0.0 } else { samples.any_share(edit rng) }
  _ = samples.turn_some(edit mesh, share, edit rng)
  mesh = samples.with_copies(mesh, edit rng)
  outward =
    Set.of(right.triangles.flat_map(t => [(t.a, t.b, t.c), (t.b, t.c, t.a), (t.c, t.a, t.b)]))
  wrong = Mesh { triangles: mesh.triangles.filter(t => not outward.has((t.a, t.b, t.c))) }
  adjoining = pieces.split(wrong, edges.tabulate(wrong.triangles)).groups
  report = on(mesh)
  patches = listed_of(report, :flipped_patch).map(patch => patch.faces)
  expect patches.sorted()
    == adjoining.map(group => group.map(index => Int(wrong.triangles[index].number)))
  expect listed_of(report, :twisted_edge).is_empty()
  expect report.pieces.count(piece => piece.role == :cavity) == Int(is_cavity)
}

test "each missed point on the bone or a cavity's wall is a spike, and none on a fragment is" (
  shape: samples.Shape,
  role: Role,
  seed: u32,
) {
  var rng = random.new(seed)
  var piece = samples.thin_bone(shape, edit rng), tips = Set<Int>()
  for _ in 0..rng.below(4) { _ = tips.add(rng.below(piece.points.size)) }

  // The shapes are at most 300 long, and a cavity's spike may stay within its bone or pierce it.
  for tip in tips {
    direction = vec3(rng.normal(), rng.normal(), rng.normal()).normalize_or_zero()
    piece.points[tip] += direction * 2e4 * 10.0.pow(rng.float() * [1.0, 50.0][rng.below(2)])
  }

  around = samples.cube(2e6, vec3(-1e6, -1e6, -1e6))
  report = on(match role {
    :bone => piece
    :cavity => samples.together([samples.inverted(piece), around])
    :fragment => samples.together([piece, around])
  })

  found = listed_of(report, :spike)
  expect found.flat_map(spike => spike.points).sorted()
    == if role == :fragment { [] } else { tips.keys().sorted().map(tip => tip + 1) }
  expect report.pieces.count(each => each.has_spikes) == Int(not found.is_empty())
  expect report.is_sound == (tips.is_empty() and role != :fragment)
}
