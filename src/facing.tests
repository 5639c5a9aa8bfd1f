import random
import vectors { vec3 }
import ./mesh { Point }
import ./pieces
import ./samples

pub fn facing_of(mesh: Mesh) -> Facing {
  (table, tree) = (edges.tabulate(mesh.triangles), mesh.box_tree())
  (by_sheet, by_piece) = (sheets_of(table, mesh.triangles.size), pieces.split(mesh, table))
  inspect(mesh, table, by_sheet, by_piece, tree, crossings.find(mesh, tree))
}

test "the flipped triangles are the ones reported, even if they're most of the bone" (
  flips: List<u8>,
  is_mostly_flipped: Bool,
  has_hole: Bool,
) {
  sound = samples.without(samples.torus(12, 6), if has_hole { [20, 21] } else { [] })
  var mesh = if is_mostly_flipped { samples.inverted(sound) } else { copy sound }
  for index in flips { samples.flip(edit mesh, Int(index) % mesh.triangles.size) }

  facing = facing_of(mesh)
  for index in facing.flipped.flatten() { samples.flip(edit mesh, index) }
  expect mesh == sound
  expect facing.twisted.is_empty() and not facing.lines_cavity.has(true)
}

test "on a bone that lacks up to a tenth, just the faces that face into it are inside-out" (
  shape: samples.Shape,
  holes: samples.Holes,
  seed: u32,
) {
  var rng = random.new(seed)
  bone = samples.holed(samples.thin_bone(shape, edit rng), holes, edit rng)
  for share in [0.0, 1.0, rng.float()] {
    var mesh = copy bone
    turned = samples.turn_some(edit mesh, share, edit rng)
    facing = facing_of(mesh)
    expect facing.flipped.flatten().sorted() == turned
    expect not facing.lines_cavity.has(true)
  }
}

test "flipped triangles are one patch if they adjoin" {
  var mesh = samples.cube(1.0)
  for index in [0, 1, 3] { samples.flip(edit mesh, index) }
  expect facing_of(mesh).flipped == [[0, 1], [3]]
}

test "on a sheet too open to have an inside, the smaller area is the flipped one" {
  bowl = samples.without(samples.cube(1.0), [2, 3, 6, 7, 10, 11])
  var mesh = each(bowl, samples.inverted(bowl))
  expect facing_of(mesh).flipped.is_empty()

  index = each(0..6)
  samples.flip(edit mesh, index)
  expect facing_of(mesh).flipped == [[index]]
}

type Power = Int where 0 <= it < 40

test "a spike to a wildly distant point doesn't turn a bone with a hole inside-out" (
  power: Power,
  seed: u32,
) {
  expect facing_of(samples.without(samples.spiked_cube(power, seed), [2])).flipped.is_empty()
}

test "a spike too thin for its faces to have normals doesn't turn a holed bone inside-out" {
  expect facing_of(samples.without(samples.spiked_cube(12, 63225381), [2])).flipped.is_empty()
}

test "a Möbius strip has a clash that no flip resolves" {
  facing = facing_of(samples.mobius_strip())
  expect facing.flipped.is_empty() and facing.twisted == [Edge.between(0, 1)]
}

test "turning the patches over leaves only the twisted edges clashing" (
  faces: List<[samples.FewPoints; 3]>,
) {
  var mesh = samples.tangle(faces)
  facing = facing_of(mesh)
  for index in facing.flipped.flatten() { samples.flip(edit mesh, index) }
  expect Set.of(edges.with_joint(edges.tabulate(mesh.triangles), :clashing))
    == Set.of(facing.twisted)
}

test "a bone that faces outward has nothing inside-out, even if its holes cut it apart" (
  shape: samples.Shape,
  holes: samples.Holes,
  seed: u32,
) {
  var rng = random.new(seed)
  bone = samples.thin_bone(shape, edit rng)
  expect facing_of(samples.without(bone, samples.pick_holes(bone, holes, edit rng))).flipped == []
}

test "a folded plate has nothing inside-out, though its troughs are cut off and pass for cavities" {
  var rng = random.new(each(65, 66, 155, 268, 1025))
  bone = samples.thin_bone(:folded_plate, edit rng)
  sides = samples.without(bone, samples.pick_holes(bone, :smallest, edit rng))
  expect facing_of(sides).flipped == []
}

test "a skull cap has nothing inside-out, though its hollow side is cut off and has the most area" {
  var rng = random.new(each(658, 764, 808))
  bone = samples.thin_bone(:skull_cap, edit rng)
  sides = samples.without(bone, samples.pick_holes(bone, :outermost, edit rng))
  expect facing_of(sides).flipped == []
}

test "a shallow blister whose edges all branch is too open to be inside-out" {
  var mesh = samples.cube(9.0)
  mesh.points.push(vec3(4.5, 4.5, each(8.5, 9.5)))
  for (a, b) in [(4, 5), (5, 7), (7, 6), (6, 4)] { samples.add(edit mesh, u32(a), u32(b), 8) }
  if each(true, false) {
    for index in 12..16 { samples.flip(edit mesh, index) }
  }

  expect facing_of(mesh).flipped.is_empty()
}
