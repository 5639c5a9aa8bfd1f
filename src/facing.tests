import random
import vectors { vec3 }
import ./mesh { Point }
import ./pieces
import ./samples

pub fn facing_of(mesh: Mesh) -> Facing {
  (table, tree) = (edges.tabulate(mesh.triangles), mesh.box_tree())
  (by_sheet, by_piece) = (sheets_of(table, mesh.triangles.size), pieces.split(mesh, table))
  inspect(mesh, table, by_sheet, by_piece, tree, crossings.find(mesh, tree))
}

test "the flipped triangles are the ones reported, even if they're most of the bone" (
  flips: List<u8>,
  is_mostly_flipped: Bool,
  has_hole: Bool,
) {
  sound = samples.without(samples.torus(12, 6), if has_hole { [20, 21] } else { [] })
  var mesh = if is_mostly_flipped { samples.inverted(sound) } else { copy sound }
  for index in flips { samples.flip(edit mesh, Int(index) % mesh.triangles.size) }

  facing = facing_of(mesh)
  for index in facing.flipped.flatten() { samples.flip(edit mesh, index) }
  expect mesh == sound
  expect facing.twisted.is_empty() and not facing.lines_cavity.has(true)
}

test "on a bone that lacks up to a tenth, just the faces that face into it are inside-out" (
  shape: samples.Shape,
  holes: samples.Holes,
  seed: u32,
) {
  var rng = random.new(seed)
  bone = samples.holed(samples.thin_bone(shape, edit rng), holes, edit rng)
  for share in [0.0, 1.0, rng.float()] {
    var mesh = copy bone
    turned = samples.turn_some(edit mesh, share, edit rng)
    facing = facing_of(mesh)
    expect facing.flipped.flatten().sorted() == turned
    expect not facing.lines_cavity.has(true)
  }
}

test "a wall that lacks up to a tenth lines a cavity if it faces inward" (
  shape: samples.Shape,
  holes: samples.Holes,
  seed: u32,
) {
  var rng = random.new(seed)
  shell = samples.holed(samples.thin_bone(shape, edit rng), holes, edit rng)
  bone = samples.cube(2e4, vec3(-1e4, -1e4, -1e4))
  for is_inward in [true, false] {
    var mesh = samples.together([bone, if is_inward { samples.inverted(shell) } else { shell }])
    turned = 12 + rng.below(shell.triangles.size)
    samples.flip(edit mesh, turned)
    facing = facing_of(mesh)
    expect facing.flipped == [[turned]]
    expect not facing.lines_cavity[12..].has(not is_inward)
  }
}

test "flipped triangles are one patch if they adjoin" {
  var mesh = samples.cube(1.0)
  for index in [0, 1, 3] { samples.flip(edit mesh, index) }
  expect facing_of(mesh).flipped == [[0, 1], [3]]
}

test "on a sheet too open to have an inside, the smaller area is the flipped one" {
  bowl = samples.without(samples.cube(1.0), [2, 3, 6, 7, 10, 11])
  var mesh = each(bowl, samples.inverted(bowl))
  expect facing_of(mesh).flipped.is_empty()

  index = each(0..6)
  samples.flip(edit mesh, index)
  expect facing_of(mesh).flipped == [[index]]
}

type Power = Int where 0 <= it < 40

test "a spike to a wildly distant point doesn't turn a bone with a hole inside-out" (
  power: Power,
  seed: u32,
) {
  expect facing_of(samples.without(samples.spiked_cube(power, seed), [2])).flipped.is_empty()
}

test "a spike too thin for its faces to have normals doesn't turn a holed bone inside-out" {
  expect facing_of(samples.without(samples.spiked_cube(12, 63225381), [2])).flipped.is_empty()
}

test "a Möbius strip has a clash that no flip resolves" {
  facing = facing_of(samples.mobius_strip())
  expect facing.flipped.is_empty() and facing.twisted == [Edge.between(0, 1)]
}

test "turning the patches over leaves only the twisted edges clashing" (
  faces: List<[samples.FewPoints; 3]>,
) {
  var mesh = samples.tangle(faces)
  facing = facing_of(mesh)
  for index in facing.flipped.flatten() { samples.flip(edit mesh, index) }
  expect Set.of(edges.with_joint(edges.tabulate(mesh.triangles), :clashing))
    == Set.of(facing.twisted)
}

test "a shell that faces inward is a cavity inside the bone, even if the bone has a hole" {
  var void = samples.inverted(samples.cube(1.0, vec3(4.0, 4.0, 4.0)))
  samples.flip(edit void, 5)
  cube = samples.cube(9.0)
  facing = facing_of(samples.together([void, each(cube, samples.without(cube, [each(0..12)]))]))
  expect facing.flipped == [[5]]
  expect not facing.lines_cavity[..12].has(false) and not facing.lines_cavity[12..].has(true)
}

test "a shell that faces inward is inside-out beside the bone, in its tunnel or in a cavity" {
  speck = samples.inverted(samples.cube(1.0))
  hollow = samples.together([
    samples.cube(9.0, vec3(-4.0, -4.0, -4.0)),
    samples.inverted(samples.cube(5.0, vec3(-2.0, -2.0, -2.0))),
  ])
  bone = each(samples.cube(9.0, vec3(2.0, -4.0, -4.0)), samples.torus(12, 6), hollow)
  facing = facing_of(samples.together([speck, bone]))
  expect facing.flipped == [indexes.below(12)]
  expect not facing.lines_cavity[0]
}

// A cube of 5 by 5 by 5 voxels, which lacks the middle square of each of its first few sides.
fn pierced_block(hole_count: Int) -> Mesh {
  block = samples.voxels(samples.block(5))
  middles = indexes.of(block.triangles).filter(index => {
    (block.face(index).center() - vec3(2.5, 2.5, 2.5)).length() < 2.6
  })

  samples.without(block, middles[..2 * hole_count])
}

test "a cavity is one even if holes in the bone are in line with it" {
  void = samples.inverted(samples.cube(0.5, vec3(2.25, 2.25, 2.25)))
  facing = facing_of(samples.together([void, pierced_block(each(0..=6))]))
  expect facing.flipped.is_empty() and not facing.lines_cavity[..12].has(false)
}

test "holes in a tenth of the bone don't change which shells are cavities" (
  holes: samples.Holes,
  seed: u32,
) {
  var rng = random.new(seed), shells = List<Mesh>()
  for index in 0..40 {
    // Every other shell is deep in the bone, and the rest are just above it.
    (x, y, z) = (1.5 + 3.0 * rng.float(), 1.5 + 3.0 * rng.float(), rng.float())
    low = vec3(x, y, if index % 2 == 0 { 1.5 + 3.0 * z } else { 6.3 + z })
    shells.push(samples.inverted(samples.cube(0.01, low)))
  }

  bone = samples.holed(samples.voxels(samples.block(6)), holes, edit rng)
  mesh = samples.posed(samples.together(shells + [bone]), edit rng)
  (facing, mirrored) = (facing_of(mesh), facing_of(samples.inverted(mesh)))
  for index in 0..40 { expect facing.lines_cavity[12 * index] == (index % 2 == 0) }
  expect facing.flipped.map(patch => patch[0] / 12) == List.filled_by(20, nth => 2 * nth + 1)
  expect mirrored.lines_cavity == facing.lines_cavity
}

test "a bone that faces outward has nothing inside-out, even if its holes cut it apart" (
  shape: samples.Shape,
  holes: samples.Holes,
  seed: u32,
) {
  var rng = random.new(seed)
  bone = samples.thin_bone(shape, edit rng)
  expect facing_of(samples.without(bone, samples.pick_holes(bone, holes, edit rng))).flipped == []
}

test "a folded plate has nothing inside-out, though its troughs are cut off and pass for cavities" {
  var rng = random.new(each(65, 66, 155, 268, 1025))
  bone = samples.thin_bone(:folded_plate, edit rng)
  sides = samples.without(bone, samples.pick_holes(bone, :smallest, edit rng))
  expect facing_of(sides).flipped == []
}

test "a skull cap has nothing inside-out, though its hollow side is cut off and has the most area" {
  var rng = random.new(each(658, 764, 808))
  bone = samples.thin_bone(:skull_cap, edit rng)
  sides = samples.without(bone, samples.pick_holes(bone, :outermost, edit rng))
  expect facing_of(sides).flipped == []
}

test "a shell at the mouth of a tube is a cavity just if it's walled in on four sides" {
  tube = samples.without(samples.cube(100.0), [0, 1, 2, 3])
  is_inside = each(true, false)
  shell = samples.inverted(samples.cube(0.1, vec3(50.0, 50.0, if is_inside { 1.0 } else { -1.0 })))
  facing = facing_of(samples.together([shell, tube]))
  expect facing.lines_cavity[0] == is_inside and facing.flipped.size == Int(not is_inside)
}

test "a shallow blister whose edges all branch is too open to be inside-out" {
  var mesh = samples.cube(9.0)
  mesh.points.push(vec3(4.5, 4.5, each(8.5, 9.5)))
  for (a, b) in [(4, 5), (5, 7), (7, 6), (6, 4)] { samples.add(edit mesh, u32(a), u32(b), 8) }
  if each(true, false) {
    for index in 12..16 { samples.flip(edit mesh, index) }
  }

  expect facing_of(mesh).flipped.is_empty()
}

test "a cavity stays one until over half of the bone is turned, whichever half that is" {
  var mesh =
    samples.together([samples.cube(9.0), samples.inverted(samples.cube(1.0, vec3(4.0, 4.0, 4.0)))])
  (first, count) = (each(0, 5), each(0..=12))
  for nth in 0..count { samples.flip(edit mesh, (first + nth) % 12) }
  expect facing_of(mesh).lines_cavity[12] == (count <= 6)
}

test "a flat chip in a mirrored bone is neither a cavity nor inside-out" {
  chip = samples.without(samples.cube(1.0, vec3(4.0, 4.0, 4.0)), indexes.below(10))
  facing = facing_of(samples.together([
    samples.inverted(samples.cube(9.0)),
    each(chip, samples.inverted(chip)),
  ]))
  expect facing.flipped == [indexes.below(12)] and not facing.lines_cavity.has(true)
}

test "a cavity that touches a mirrored bone's skin turns with it, even if it has more area" {
  var solid = samples.block(15)
  for (x, y, z) in samples.comb() { _ = solid.swap_remove((x + 1, y + 1, z + 1)) }
  _ = solid.swap_remove((0, 0, 1))
  mesh = samples.inverted(samples.voxels(solid))
  expect facing_of(mesh).flipped.flatten().size == mesh.triangles.size
}
