// The tests of what's called a cavity, through any of the steps that lead to a report.
import random
import vectors { vec3 }
import ./facing { facing_of }
import ./inspection
import ./mesh { Mesh }
import ./pieces { Role }
import ./report { flipped_faces }
import ./samples { ball, cube, inverted, moved, numbers_to, together }

// What a part of a scan is called, and whether its faces are called inside-out.
data Verdict { role: Role, is_inside_out: Bool = false }

// Checks the parts as one scan, in any pose and with its faces in any order. Each is one piece.
fn verdicts(parts: [Mesh], edit rng: random.Rng) -> List<Verdict> {
  mesh = samples.shuffled(samples.posed(together(parts), edit rng), edit rng)
  found = inspection.inspect(mesh)
  flipped = Set.of(found.facing.flipped.flatten())
  var first_point = 0
  parts.map(each => {
    own = indexes.of(mesh.triangles).filter(index => {
      first_point <= mesh.triangles[index].a < first_point + each.points.size
    })

    first_point += each.points.size
    is_inside_out = flipped.has(own[0])
    expect own.all(index => flipped.has(index) == is_inside_out)
    Verdict { role: found.roles[found.by_piece.group_of[own[0]]], is_inside_out }
  })
}

// The parts all face the right way. Turning them all over changes none of their roles.
fn expect_roles(parts: [Mesh], roles: [Role], edit rng: random.Rng) {
  expect verdicts(parts, edit rng) == roles.map(role => Verdict { role })
  expect verdicts(parts.map(each => inverted(each)), edit rng)
    == roles.map(role => Verdict { role, is_inside_out: true })
}

// The part of a ball that's above a height.
fn cap(radius: F64, above: F64) -> Mesh {
  samples.part_of(ball(24, 16, radius), at => at.z > above)
}

fn upside_down(mesh: Mesh) -> Mesh {
  inverted(Mesh { ..mesh, points: mesh.points.map(at => vec3(at.x, at.y, -at.z)) })
}

// --- Which shells are cavities ---

test "a wall that lacks up to a tenth lines a cavity if it faces inward" (
  shape: samples.Shape,
  holes: samples.Holes,
  seed: u32,
) {
  var rng = random.new(seed)
  shell = samples.holed(samples.thin_bone(shape, edit rng), holes, edit rng)
  bone = cube(2e4, vec3(-1e4, -1e4, -1e4))
  for is_inward in [true, false] {
    var mesh = together([bone, if is_inward { inverted(shell) } else { shell }])
    turned = 12 + rng.below(shell.triangles.size)
    samples.flip(edit mesh, turned)
    facing = facing_of(mesh)
    expect facing.flipped == [[turned]]
    expect not facing.lines_cavity[12..].has(not is_inward)
  }
}

test "a shell that faces inward is a cavity inside the bone, even if the bone has a hole" {
  var void = inverted(cube(1.0, vec3(4.0, 4.0, 4.0)))
  samples.flip(edit void, 5)
  bone = cube(9.0)
  facing = facing_of(together([void, each(bone, samples.without(bone, [each(0..12)]))]))
  expect facing.flipped == [[5]]
  expect not facing.lines_cavity[..12].has(false) and not facing.lines_cavity[12..].has(true)
}

test "a shell that faces inward is inside-out beside the bone, in its tunnel or in a cavity" {
  speck = inverted(cube(1.0))
  hollow =
    together([cube(9.0, vec3(-4.0, -4.0, -4.0)), inverted(cube(5.0, vec3(-2.0, -2.0, -2.0)))])
  bone = each(cube(9.0, vec3(2.0, -4.0, -4.0)), samples.torus(12, 6), hollow)
  facing = facing_of(together([speck, bone]))
  expect facing.flipped == [indexes.below(12)]
  expect not facing.lines_cavity[0]
}

test "a bone isn't taken for a cavity because one touches its skin at an edge" {
  var solid = samples.block(3)
  solid.retain(cell => cell != (1, 1, 1) and cell != (0, 0, 1))
  found = report.on(together([cube(1.0, vec3(9.0, 0.0, 0.0)), samples.voxels(solid)]))
  expect found.pieces.map(piece => (piece.role, piece.area)) == [(:bone, 62.0), (:fragment, 6.0)]
}

// --- Skins that have holes or are cut apart ---

// A cube of 5 by 5 by 5 voxels, which lacks the middle square of each of its first few sides.
fn pierced_block(hole_count: Int) -> Mesh {
  block = samples.voxels(samples.block(5))
  middles = indexes.of(block.triangles).filter(index => {
    (block.face(index).center() - vec3(2.5, 2.5, 2.5)).length() < 2.6
  })

  samples.without(block, middles[..2 * hole_count])
}

test "a cavity is one even if holes in the bone are in line with it" {
  void = inverted(cube(0.5, vec3(2.25, 2.25, 2.25)))
  facing = facing_of(together([void, pierced_block(each(0..=6))]))
  expect facing.flipped.is_empty() and not facing.lines_cavity[..12].has(false)
}

test "holes in a tenth of the bone don't change which shells are cavities" (
  holes: samples.Holes,
  seed: u32,
) {
  var rng = random.new(seed), shells = List<Mesh>()
  for index in 0..40 {
    // Every other shell is deep in the bone, and the rest are just above it.
    (x, y, z) = (1.5 + 3.0 * rng.float(), 1.5 + 3.0 * rng.float(), rng.float())
    low = vec3(x, y, if index % 2 == 0 { 1.5 + 3.0 * z } else { 6.3 + z })
    shells.push(inverted(cube(0.01, low)))
  }

  bone = samples.holed(samples.voxels(samples.block(6)), holes, edit rng)
  mesh = samples.posed(together(shells + [bone]), edit rng)
  (facing, mirrored) = (facing_of(mesh), facing_of(inverted(mesh)))
  for index in 0..40 { expect facing.lines_cavity[12 * index] == (index % 2 == 0) }
  expect facing.flipped.map(patch => patch[0] / 12) == List.filled_by(20, nth => 2 * nth + 1)
  expect mirrored.lines_cavity == facing.lines_cavity
}

test "a shell at the mouth of a tube is a cavity just if it's walled in on four sides" {
  tube = samples.without(cube(100.0), [0, 1, 2, 3])
  is_inside = each(true, false)
  shell = inverted(cube(0.1, vec3(50.0, 50.0, if is_inside { 1.0 } else { -1.0 })))
  facing = facing_of(together([shell, tube]))
  expect facing.lines_cavity[0] == is_inside and facing.flipped.size == Int(not is_inside)
}

test "a cavity stays one in a skin that's cut into flat sides, or in halves" (seed: u32) {
  var rng = random.new(seed)
  (block, half) = (cube(100.0, vec3(-50.0, -50.0, -50.0)), cap(50.0, 5.0))
  sides = List.filled_by(6, side => Mesh { ..block, triangles: block.triangles[2 * side..][..2] })
  other_half = upside_down(half)
  cavity = inverted(cube(1.0, vec3(rng.float(), rng.float(), rng.float() - 1.0) * 10.0))
  expect verdicts([cavity] + sides, edit rng)[0] == Verdict { role: :cavity }
  expect verdicts([cavity, half, other_half], edit rng)[0] == Verdict { role: :cavity }
  expect verdicts([cavity, half, other_half].map(each => inverted(each)), edit rng)[0]
    == Verdict { role: :cavity, is_inside_out: true }
}

// --- Mirrored bones ---

fn expect_mirrored_alike(mesh: Mesh) {
  (before, after) = (report.on(mesh), report.on(inverted(mesh)))
  expect before.is_sound
  expect flipped_faces(after) == numbers_to(mesh.triangles.size)
  expect inspection.inspect(inverted(mesh)).roles == inspection.inspect(mesh).roles
}

test "turning all of a sound scan over gets every face called inside-out, and changes no role" (
  shape: samples.Shape,
  seed: u32,
) {
  // The comb has more area than the skin around it.
  var rng = random.new(seed)
  var parts = if rng.chance(0.1) {
    [cube(15.0, vec3(-1.0, -1.0, -1.0)), inverted(samples.voxels(samples.comb()))]
  } else {
    [cube(2e4, vec3(-1e4, -1e4, -1e4)), inverted(samples.thin_bone(shape, edit rng))]
  }

  rng.shuffle(edit parts)
  expect_mirrored_alike(samples.posed(together(parts), edit rng))
}

test "a mirrored bone with a tunnel and many cavities is all inside-out, and keeps its roles" (
  seed: u32,
) {
  var rng = random.new(seed), parts: List<Mesh> = [samples.torus(24, 8)]
  for nth in 0..rng.below(12) {
    at = vec3(F64(nth).cos(), F64(nth).sin(), 0.0) * (9.0 + 2.0 * rng.float())
    parts.push(inverted(cube(0.1 + 0.4 * rng.float(), at)))
  }

  rng.shuffle(edit parts)
  expect_mirrored_alike(samples.posed(together(parts), edit rng))
}

test "a shell is taken as turned over just if it's within a piece that's mostly inside-out" (
  nests: [[Bool; 4]; 2],
  has_holes: Bool,
  seed: u32,
) {
  // Two nests of four cubes stand side by side. A cube faces inward if its flag is set.
  var rng = random.new(seed), shells = List<Mesh>()
  var cavities = List<Bool>(), inside_out = List<Bool>()
  for column, nest in nests {
    var is_turned = false
    for depth, is_inward in nest {
      var shell = samples.voxels(samples.block(2))
      for edit point in shell.points {
        point = (point - vec3(1.0, 1.0, 1.0)) * F64(4 - depth) + vec3(9.0 * F64(column), 0.0, 0.0)
      }

      if has_holes { _ = shell.triangles.remove(rng.below(48)) }
      if is_inward { shell = inverted(shell) }
      is_cavity = depth % 2 == 1 and is_inward != is_turned
      is_turned = is_turned or is_inward != is_cavity
      flip_count = rng.below(24)
      for index in 0..shell.triangles.size {
        if index < flip_count { samples.flip(edit shell, index) }
        inside_out.push((is_inward != is_cavity) != (index < flip_count))
      }

      shells.push(shell)
      cavities.push(is_cavity)
    }
  }

  mesh = samples.posed(together(shells), edit rng)
  expect inspection.inspect(mesh).roles.map(role => role == :cavity) == cavities
  expect flipped_faces(report.on(mesh))
    == numbers_to(inside_out.size).filter(face => inside_out[face - 1])
}

test "a cavity stays one until over half of the bone is turned, whichever half that is" {
  var mesh = together([cube(9.0), inverted(cube(1.0, vec3(4.0, 4.0, 4.0)))])
  (first, count) = (each(0, 5), each(0..=12))
  for nth in 0..count { samples.flip(edit mesh, (first + nth) % 12) }
  expect facing_of(mesh).lines_cavity[12] == (count <= 6)
}

test "a flat chip in a mirrored bone is neither a cavity nor inside-out" {
  chip = samples.without(cube(1.0, vec3(4.0, 4.0, 4.0)), indexes.below(10))
  facing = facing_of(together([inverted(cube(9.0)), each(chip, inverted(chip))]))
  expect facing.flipped == [indexes.below(12)] and not facing.lines_cavity.has(true)
}

test "a cavity that touches a mirrored bone's skin turns with it, even if it has more area" {
  var solid = samples.block(15)
  for (x, y, z) in samples.comb() { _ = solid.swap_remove((x + 1, y + 1, z + 1)) }
  _ = solid.swap_remove((0, 0, 1))
  mesh = inverted(samples.voxels(solid))
  expect facing_of(mesh).flipped.flatten().size == mesh.triangles.size
}

// --- Shells that cross ---

test "a cavity that breaks through the top or the bottom of a ball has only that fault" {
  found = inspection.inspect(together([
    ball(40, 20, 50.0),
    inverted(ball(40, 20, 40.0, each(11.0, -11.0))),
  ]))
  expect found.roles == [:bone, :cavity]
  expect found.crossings.clusters.size == 1 and found.facing.flipped.is_empty()
}

test "two small cavities that overlap by a quarter have only that fault" {
  pores = [0.0, 1.5].map(height => inverted(ball(40, 20, 1.0, height)))
  found = inspection.inspect(together([ball(40, 20, 50.0)] + pores))
  expect found.roles == [:bone, :cavity, :cavity]
  expect found.crossings.clusters.size == 1 and found.facing.flipped.is_empty()
}

fn area_below(mesh: Mesh, height: F64) -> F64 {
  mesh.triangles.sum(triangle => {
    face = mesh.face_of(triangle)
    [low, middle, high] = face.corners().map(corner => corner.z).sorted_by(z => z)
      else panic("a face has three corners")
    face.area()
      * if height <= low {
        0.0
      } else if height <= middle {
        (height - low).powi(2) / ((middle - low) * (high - low))
      } else if height < high {
        1.0 - (high - height).powi(2) / ((high - middle) * (high - low))
      } else {
        1.0
      }
  })
}

// Moves the mesh up or down until that share of its area is below z = 0.
fn sunk(mesh: Mesh, share: F64) -> Mesh {
  var low = -1e4, high = 1e4
  goal = share * area_below(mesh, high)
  for _ in 0..40 {
    middle = (low + high) / 2.0
    if area_below(mesh, middle) < goal { low = middle } else { high = middle }
  }

  moved(mesh, vec3(0.0, 0.0, -low))
}

// A closed shell that's at most 300 across, with no face level.
fn any_shell(shape: samples.Shape?, edit rng: random.Rng) -> Mesh {
  var shell = if shape is some(thin) { samples.thin_bone(thin, edit rng) } else { cube(100.0) }
  (origin, tilt) = (shell.points[0], vec3(rng.normal(), rng.normal(), 0.0))
  for edit point in shell.points {
    point -= origin
    point.z += point.dot(tilt) / 4.0
  }

  shell
}

// What's above z = 0, where the solid bone ends.
type Beyond = air | hollow

test "a shell that crosses a wall lies where most of its area does" (
  shape: samples.Shape?,
  beyond: Beyond,
  has_hole: Bool,
  seed: u32,
) {
  var rng = random.new(seed)
  var walls: List<Mesh> = match beyond {
    :air => [cube(4e3, vec3(-2e3, -1e3, -4e3))]
    :hollow => [cube(1e4, vec3(-5e3, -5e3, -5e3)), inverted(cube(4e3, vec3(-2e3, -1e3, 0.0)))]
  }

  // The hole is never in the top or the bottom, which the shell crosses.
  if has_hole {
    _ = walls[rng.below(walls.size)].triangles.remove(4 + rng.below(8))
  }

  roles = [Role.bone, :cavity][..walls.size]
  (shell, share) = (any_shell(shape, edit rng), 0.55 + 0.44 * rng.float().powi(2))
  expect_roles(walls + [inverted(sunk(shell, share))], roles + [:cavity], edit rng)
  expect_roles(walls + [sunk(shell, 1.0 - share)], roles + [:fragment], edit rng)
  expect verdicts(walls + [inverted(sunk(shell, 1.0 - share))], edit rng).last()
    == Verdict { role: :fragment, is_inside_out: true }
}

test "every pore in a chain of overlapping ones is a cavity, even those that break the skin" (
  seed: u32,
) {
  // No pore has over a fifth of its area in the next, or a quarter of it outside.
  var rng = random.new(seed), parts: List<Mesh> = [cube(12.0, vec3(-6.0, -6.0, 0.0))]
  var height = 0.5 + rng.float()
  while height < 11.5 {
    parts.push(inverted(ball(8, 6, 1.0, height)))
    height += 1.3 + 0.6 * rng.float()
  }

  expect_roles(parts, [Role.bone] + List.filled(parts.size - 1, Role.cavity), edit rng)
}

test "a cavity stays one where the bone passes through itself" (seed: u32) {
  // The ring winds twice around the z axis, and its two turns overlap.
  var rng = random.new(seed), bone = samples.torus(48, 8)
  for edit point in bone.points {
    (angle, reach) = (point.y.atan2(point.x), point.xy().length())
    point = vec3(reach * (2.0 * angle).cos(), reach * (2.0 * angle).sin(), point.z + angle.cos())
  }

  expect_roles([bone, inverted(cube(0.5, vec3(-10.0, 0.0, 0.0)))], [:bone, :cavity], edit rng)
}

test "the order of the faces doesn't decide even a close call, or the spikes that follow from it" (
  is_crossing: Bool,
  seed: u32,
) {
  // One shell is half in the bone, and the other is just about enclosed enough to have an inside.
  var rng = random.new(seed)
  var shell = inverted(
    if is_crossing { ball(12, 8, 9.0) } else { moved(cap(9.0, 2.0), vec3(0.0, 0.0, -50.0)) }
  )
  for edit point in shell.points {
    point += vec3(rng.normal(), rng.normal(), rng.normal()) * 0.05
  }

  shell.points[1].z = 1e6
  mesh = together([cube(100.0, vec3(-50.0, -40.0, -100.0)), shell])
  tips = inspection.inspect(mesh).spikes.map(spike => spike.tip)
  for _ in 0..4 {
    expect inspection.inspect(samples.shuffled(mesh, edit rng)).spikes.map(spike => spike.tip)
      == tips
  }
}

// --- Loose fragments outside the bone ---

test "a patch that floats above a quarter of a ball, facing either way, leaves it its cavities" {
  found = inspection.inspect(together([
    ball(40, 20, 50.0),
    inverted(ball(16, 8, 1.0, 46.0)),
    inverted(ball(16, 8, 5.0, 38.0)),
    each(cap(51.0, 25.0), inverted(cap(51.0, 25.0))),
  ]))
  expect found.roles == [:bone, :cavity, :cavity, :fragment]
  expect found.openings.rims.size == 1 and found.facing.flipped.is_empty()
}

// These are all mostly outside a ball of radius 50, and have less area than it has.
type Stray =
  | patch        // It floats above up to 40% of the ball, and faces either way.
  | wrapping     // It floats above up to 85% of the ball, and faces away from it.
  | overlapping  // It's a closed ball that's up to 35% inside, and faces either way.
  | piercing     // It's the top of such a ball.

fn stray(kind: Stray, edit rng: random.Rng) -> Mesh {
  radius = 15.0 + 25.0 * rng.float()
  height = 50.0 + radius * (0.6 * rng.float() - 0.1)
  mesh = match kind {
    :patch => cap(51.0 + rng.float(), 10.0 + 35.0 * rng.float())
    :wrapping => return cap(51.0, -35.0 * rng.float())
    :overlapping => ball(12, 8, radius, height)
    :piercing => moved(cap(radius, -0.8 * radius), vec3(0.0, 0.0, height))
  }

  if rng.chance(0.5) { inverted(mesh) } else { mesh }
}

test "loose fragments outside the bone change nothing about what's in it" (
  first: Stray,
  second: Stray?,
  has_holes: Bool,
  seed: u32,
) {
  set_time_limit(120s)
  var rng = random.new(seed), bone = ball(24, 16, 50.0)
  if has_holes { bone = samples.holed(bone, :scattered, edit rng) }

  // The shells are at every depth beneath the fragments. The last is in a cavity's hollow.
  var parts: List<Mesh> = [bone], roles: List<Role> = [:bone]
  for height in [43.0, 37.0, 25.0, 10.0, -10.0] {
    is_cavity = rng.chance(0.8)
    shell = cube(2.0, vec3(8.0 * rng.float(), 0.0, height))
    parts.push(if is_cavity { inverted(shell) } else { shell })
    roles.push(if is_cavity { :cavity } else { :fragment })
  }

  parts.extend([inverted(ball(8, 6, 6.0, -30.0)), ball(8, 6, 2.0, -30.0)])
  roles.extend([Role.cavity, :fragment])
  var strays: List<Mesh> = [stray(first, edit rng)]
  if second is some(kind) { strays.push(stray(kind, edit rng)) }

  expected = roles.map(role => Verdict { role })
  expect verdicts(parts + strays, edit rng)[..parts.size] == expected
  mirrored = verdicts((parts + strays).map(each => inverted(each)), edit rng)
  expect mirrored[..parts.size] == roles.map(role => Verdict { role, is_inside_out: true })

  // One of two strays may lie within the other, and be its cavity.
  expect mirrored[parts.size..].any(verdict => verdict.role == :fragment)
}

test "a patch outside changes no role in a bone whose cavity has more area than its skin" (
  seed: u32,
) {
  var rng = random.new(seed)
  comb = moved(inverted(samples.voxels(samples.comb())), vec3(-6.5, -6.5, -6.5))
  parts = [cube(15.0, vec3(-7.5, -7.5, -7.5)), comb, cube(0.5, vec3(-0.25, 0.0, 5.0))]
  expect_roles(parts[..] + [cap(13.2, -2.5)], [:bone, :cavity, :fragment, :fragment], edit rng)
}

test "a cavity in the solid stays one though a fragment in a hollow reaches it" (seed: u32) {
  var rng = random.new(seed)
  parts = [cube(200.0, vec3(-100.0, -100.0, -100.0)), inverted(ball(24, 16, 50.0))]
  strayed = [ball(12, 8, 20.0, 38.0), inverted(ball(8, 6, 1.0, 54.0))]
  expect_roles(parts[..] + strayed, [:bone, :cavity, :fragment, :cavity], edit rng)
}

test "a fossil keeps its cavities under a patch, even if its turntable is the bone" (seed: u32) {
  var rng = random.new(seed)
  turntable = cube(300.0, vec3(-150.0, -150.0, -360.0))
  parts: List<Mesh> = [
    turntable,
    ball(24, 16, 50.0),
    inverted(ball(8, 6, 1.0, 46.0)),
    cap(51.0, 10.0),
  ]
  for scan in [parts, parts.map(each => inverted(each))] {
    expect verdicts(scan, edit rng).map(each => each.role) == [:bone, :fragment, :cavity, :fragment]
  }
}

test "a speck between the bone and a patch isn't a cavity" (seed: u32) {
  var rng = random.new(seed)
  parts = [ball(24, 16, 50.0), cap(53.0, 30.0), inverted(ball(8, 6, 0.5, 51.5))]
  expect verdicts(parts, edit rng).last() == Verdict { role: :fragment, is_inside_out: true }
}

test "two patches that face the bone don't make it a cavity, but two halves of a skin do" (
  seed: u32,
) {
  var rng = random.new(seed)
  patch = inverted(cap(51.0, 15.0))
  parts: List<Mesh> = [ball(24, 16, 50.0), patch, upside_down(patch)]
  for scan in [parts, parts.map(each => inverted(each))] {
    expect verdicts(scan, edit rng).map(each => each.role) == [:bone, :fragment, :fragment]
  }

  // This cavity has more area than either half.
  halves = [cap(50.0, 5.0), upside_down(cap(50.0, 5.0))]
  expect verdicts([inverted(ball(24, 16, 40.0))] + halves[..], edit rng)[0]
    == Verdict { role: :cavity }
}

test "patches that lie over each other don't make the bone a cavity, though they add up to a skin" (
  seed: u32,
) {
  var rng = random.new(seed)
  patches = [51.0, 52.0].map(radius => inverted(cap(radius, 8.0)))
  expect verdicts([ball(24, 16, 50.0)] + patches, edit rng)[0] == Verdict { role: :bone }
}

test "a patch that's beneath another isn't taken to be within a bone that has holes" (seed: u32) {
  var rng = random.new(seed)
  bone = samples.holed(ball(24, 16, 50.0), :scattered, edit rng)
  parts = [bone, inverted(ball(8, 6, 1.0, 46.0)), cap(51.0, 5.0), cap(52.0, 15.0)]
  expect verdicts(parts, edit rng)[..2] == [Verdict { role: :bone }, Verdict { role: :cavity }]
}
