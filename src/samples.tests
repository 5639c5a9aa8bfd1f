// Surfaces for the tests, and ways to damage them.
import math { tau }
import random
import vectors { vec3 }
import extra/space { Quat }
import ./edges
import ./mesh { Mesh, Point, PointId, Triangle }
import ./pieces
import ./indexes

pub fn add(edit mesh: Mesh, a: PointId, b: PointId, c: PointId) {
  mesh.add_face([a, b, c], u32(mesh.face_count() + 1))
}

// Counts from 1, as files and reports do.
pub fn numbers_to(last: Int) -> List<Int> { List.filled_by(last, index => index + 1) }

// Each row runs counterclockwise, seen from outside: bottom, top, front, back, left and right.
const cube_sides: [[u32; 4]; 6] = [
  [0, 2, 3, 1],
  [4, 5, 7, 6],
  [0, 1, 5, 4],
  [2, 6, 7, 3],
  [0, 4, 6, 2],
  [1, 3, 7, 5],
]

// Side n of the cube is made of triangles 2n and 2n + 1.
pub fn cube(size: F64, low: Point = vec3(0.0, 0.0, 0.0)) -> Mesh {
  var mesh = Mesh {}
  for i in 0..8 {
    mesh.points.push(low + vec3(F64(i % 2), F64(i / 2 % 2), F64(i / 4)) * size)
  }

  for [a, b, c, d] in cube_sides {
    add(edit mesh, a, b, c)
    add(edit mesh, a, c, d)
  }

  mesh
}

// A ring around the z axis, which is a bone with a tunnel through it. Its larger radius is 10.
pub fn torus(around: Int, across: Int, radius: F64 = 3.0) -> Mesh {
  var mesh = Mesh {}
  for i in 0..around {
    for j in 0..across {
      (u, v) = (tau * F64(i) / F64(around), tau * F64(j) / F64(across))
      reach = 10.0 + radius * v.cos()
      mesh.points.push(vec3(reach * u.cos(), reach * u.sin(), radius * v.sin()))

      (row, next_row, next) = (i * across, (i + 1) % around * across, (j + 1) % across)
      add(edit mesh, u32(row + j), u32(next_row + j), u32(next_row + next))
      add(edit mesh, u32(row + j), u32(next_row + next), u32(row + next))
    }
  }

  mesh
}

// A ball around the z axis. Its faces go from pole to pole, one strip at a time.
pub fn ball(strips: Int, rings: Int, radius: F64, height: F64 = 0.0) -> Mesh {
  var mesh = Mesh { points: [vec3(0.0, 0.0, height - radius), vec3(0.0, 0.0, height + radius)] }
  for strip in 0..strips {
    (own, next) = (u32(1 + strip * (rings - 1)), u32(1 + (strip + 1) % strips * (rings - 1)))
    add(edit mesh, 0, next + 1, own + 1)
    for ring in 1..u32(rings) {
      (tilt, turn) = (tau / 2.0 * F64(ring) / F64(rings), tau * F64(strip) / F64(strips))
      mesh.points.push(on_cylinder(radius * tilt.sin(), turn, height - radius * tilt.cos()))
      if ring == rings - 1 {
        add(edit mesh, own + ring, next + ring, 1)
      } else {
        add(edit mesh, own + ring, next + ring, next + ring + 1)
        add(edit mesh, own + ring, next + ring + 1, own + ring + 1)
      }
    }
  }

  mesh
}

// The skin of a solid made of unit cubes, as from a CT scan.
pub fn voxels(solid: Set<(Int, Int, Int)>) -> Mesh {
  outward = [(0, 0, -1), (0, 0, 1), (0, -1, 0), (0, 1, 0), (-1, 0, 0), (1, 0, 0)]
  var mesh = Mesh {}, ids = Map<(Int, Int, Int), PointId>()
  for (x, y, z) in solid {
    for side, (dx, dy, dz) in outward {
      if solid.has((x + dx, y + dy, z + dz)) { continue }
      quad = cube_sides[side].map(i => {
        next_id = u32(ids.size)
        ids.get_or_insert((x + i % 2, y + i / 2 % 2, z + i / 4), next_id)
      })

      add(edit mesh, quad[0], quad[1], quad[2])
      add(edit mesh, quad[0], quad[2], quad[3])
    }
  }

  mesh.points = ids.keys().map(((x, y, z)) => vec3(F64(x), F64(y), F64(z)))
  mesh
}

pub fn block(size: Int) -> Set<(Int, Int, Int)> {
  Set.of(List.filled_by(size.pow(3), i => (i % size, i / size % size, i / size / size)))
}

// Seven plates that are joined along one edge, in a block of 13.
pub fn comb() -> Set<(Int, Int, Int)> {
  var solid = block(13)
  solid.retain(((x, y, _)) => x % 2 == 0 or y == 0)
  solid
}

// A box of whole voxels, with each point moved by `bend`, which gets coordinates from 0 to 1.
fn slab(long: Int, wide: Int, bend: fn(Point) -> Point) -> Mesh {
  var mesh = voxels(Set.of(List.filled_by(long * wide, i => (i % long, i / long, 0))))
  for edit point in mesh.points { point = bend(point.over(vec3(F64(long), F64(wide), 1.0))) }
  mesh
}

pub type Shape = blade | rib | curved_rib | skull_cap | thin_ring | folded_plate | scroll

// A closed bone that faces outward, in any pose. Its wall is from 0.1 to 3 thick.
pub fn thin_bone(shape: Shape, edit rng: random.Rng) -> Mesh {
  (thickness, curl) = (0.1 * 30.0.pow(rng.float()), 0.2 + 0.8 * rng.float())
  bone = match shape {
    :blade => slab(12, 6, p => p.times(vec3(120.0, 30.0, thickness)))
    :rib => slab(30, 1, p => p.times(vec3(300.0, 2.0 * thickness, thickness)))
    :curved_rib =>
      slab(30, 2, p => on_cylinder(100.0 + thickness * p.z, 5.0 * curl * p.x, 9.0 * p.y))
    :skull_cap => slab(10, 10, p => {
      (east, north) = (4.2 * curl * (p.x - 0.5), 4.2 * curl * (p.y - 0.5))
      tilt = (east * east + north * north).sqrt()
      on_cylinder(tilt.sin(), north.atan2(east), tilt.cos()) * (80.0 + thickness * p.z)
    })
    :thin_ring => torus(24, 8, thickness / 3.0)
    :folded_plate => slab(24, 4, p => {
      vec3(p.x * 20.0, p.y * 90.0, 30.0 * (2.0 * tau * p.x).cos() + thickness * p.z)
    })
    :scroll => slab(24, 6, p => {
      on_cylinder(20.0 + 8.0 * p.x + thickness * p.z, 2.0 * tau * curl * p.x, 90.0 * p.y)
    })
  }

  posed(bone, edit rng)
}

fn on_cylinder(radius: F64, angle: F64, height: F64) -> Point {
  vec3(radius * angle.cos(), radius * angle.sin(), height)
}

// Turns the mesh and moves it, or now and then leaves it lined up with the axes.
pub fn posed(take mesh: Mesh, edit rng: random.Rng) -> Mesh {
  if rng.chance(0.25) { return mesh }
  turn = Quat.from_rotation_vector(any_vector(edit rng))
  offset = any_vector(edit rng) * 1000.0
  for edit point in mesh.points { point = turn.rotate(point) + offset }
  mesh
}

fn any_vector(edit rng: random.Rng) -> Point { vec3(rng.normal(), rng.normal(), rng.normal()) }

pub type Holes =
  | scattered  // Many single faces.
  | round      // Whatever is near one face.
  | one_sided  // The same, but only what faces its way, so that the other side of a wall remains.
  | band       // Whatever is near a plane.
  | outermost  // Whatever faces away from the center, beginning with the most distant.
  | innermost  // Whatever faces the center, beginning with the nearest.
  | smallest   // The smallest faces, which on a plate are the edge that joins its two sides.

// Picks triangles that have up to a tenth of the bone's area, and usually nearly that much.
pub fn pick_holes(bone: Mesh, holes: Holes, edit rng: random.Rng) -> List<Size> {
  all = indexes.of(bone.triangles)
  (target, center) = (bone.face(rng.below(all.size)), bone.bounds(all).center())
  across = any_vector(edit rng)
  keys = all.map(index => {
    face = bone.face(index)
    (offset, outward) = (face.center() - target.center(), face.center() - center)
    match holes {
      :scattered => (false, rng.float())
      :round => (false, offset.length())
      :one_sided => (face.normal().dot(target.normal()) <= 0.0, offset.length())
      :band => (false, offset.dot(across).abs())
      :outermost => (face.normal().dot(outward) <= 0.0, -outward.length())
      :innermost => (face.normal().dot(outward) >= 0.0, outward.length())
      :smallest => (false, face.area())
    }
  })

  var order = all.sorted_by(index => keys[index]), count = 0
  while bone.area(order[..count + 1]) <= 0.1 * bone.area(all) { count += 1 }
  order.truncate(count)
  order
}

// Returns one piece that lacks up to a tenth of the bone's area. What the holes cut off is missing
// too, and while that's too much, faces are put back.
pub fn holed(bone: Mesh, holes: Holes, edit rng: random.Rng) -> Mesh {
  var missing = pick_holes(bone, holes, edit rng)
  least_area = 0.9 * bone.area(indexes.of(bone.triangles))
  loop {
    rest = without(bone, missing)
    groups = pieces.split(rest, edges.tabulate(rest.triangles)).groups
    largest = groups.max_by(group => rest.area(group)) else panic("most faces remain")
    if rest.area(largest) >= least_area { return only(rest, largest) }

    _ = missing.pop()
  }
}

// With so few points, generated faces often share edges, in every way that they can.
pub type FewPoints = u32 where it < 6

pub fn tangle(faces: [[FewPoints; 3]]) -> Mesh {
  var mesh = Mesh { points: List.filled_by(6, i => vec3(F64(i), F64(i * i), F64(i * i * i))) }
  for [a, b, c] in faces { add(edit mesh, a, b, c) }
  mesh
}

pub const tetrahedron_faces: List<[FewPoints; 3]> = [[0, 2, 1], [0, 1, 3], [0, 3, 2], [1, 2, 3]]

// Lists several surfaces in one mesh, without joining any of their points.
pub fn together(parts: [Mesh]) -> Mesh {
  var mesh = Mesh {}
  for each in parts {
    base = u32(mesh.points.size)
    mesh.points.extend(each.points)
    for triangle in each.triangles {
      add(edit mesh, base + triangle.a, base + triangle.b, base + triangle.c)
    }
  }

  mesh
}

// The same faces in any order, numbered afresh.
pub fn shuffled(take mesh: Mesh, edit rng: random.Rng) -> Mesh {
  rng.shuffle(edit mesh.triangles)
  together([mesh])
}

pub fn moved(take mesh: Mesh, by: Point) -> Mesh {
  for edit point in mesh.points { point += by }
  mesh
}

pub fn flip(edit mesh: Mesh, index: Size) {
  before = mesh.triangles[index]
  mesh.triangles[index] = Triangle { ..before, b: before.c, c: before.b }
}

pub fn flipped(take mesh: Mesh, chosen: [Size]) -> Mesh {
  for index in chosen { flip(edit mesh, index) }
  mesh
}

// Flips about that share of the triangles, and returns their indexes.
pub fn turn_some(edit mesh: Mesh, share: F64, edit rng: random.Rng) -> List<Size> {
  turned = indexes.of(mesh.triangles).filter(_ => rng.chance(share))
  for index in turned { flip(edit mesh, index) }
  turned
}

// It's as often 0, or 1, as anything between.
pub fn any_share(edit rng: random.Rng) -> F64 { [0.0, 1.0, rng.float()][rng.below(3)] }

pub fn inverted(mesh: Mesh) -> Mesh { flipped(mesh, indexes.of(mesh.triangles)) }

// Keeps just those triangles, in that order.
pub fn only(mesh: Mesh, chosen: [Size]) -> Mesh {
  Mesh { ..mesh, triangles: chosen.map(index => mesh.triangles[index]) }
}

// Keeps the faces whose centers pass the test.
pub fn part_of(mesh: Mesh, keeps: fn(Point) -> Bool) -> Mesh {
  only(mesh, indexes.of(mesh.triangles).filter(index => keeps(mesh.face(index).center())))
}

pub fn without(take mesh: Mesh, chosen: [Int]) -> Mesh {
  for index in reverse chosen.sorted() { _ = mesh.triangles.remove(index) }
  mesh
}

// A closed cube in any pose, with one corner pulled out to 10^power times its distance.
pub fn spiked_cube(power: Int, seed: u32) -> Mesh {
  var rng = random.new(seed)
  var mesh = posed(cube(9.0), edit rng)
  center = mesh.points[0].mix(mesh.points[7], 0.5)
  edit corner = mesh.points[rng.below(8)]
  corner += (corner - center) * 10.0.powi(power)
  mesh
}

// One triangle sticks out from the edge between points 0 and 1.
pub fn cube_with_flap() -> Mesh {
  var mesh = cube(2.0)
  mesh.points.push(vec3(1.0, -1.0, -1.0))
  add(edit mesh, 0, 1, 8)
  mesh
}

pub fn mobius_strip() -> Mesh {
  tangle([[0, 1, 2], [2, 1, 3], [2, 3, 4], [4, 3, 0], [4, 0, 1]])
}

// Lists some triangles again, each anywhere after its first listing and with its corners in any
// order. Now and then it's all of them. The faces are numbered afresh.
pub fn with_copies(take mesh: Mesh, edit rng: random.Rng) -> Mesh {
  share = if rng.chance(0.2) { 1.0 } else { rng.float() }
  for index in reverse 0..mesh.triangles.size {
    if not rng.chance(share) { continue }
    for _ in 0..=rng.below(3) {
      var corners = mesh.triangles[index].corners()
      rng.shuffle(edit corners)
      [a, b, c] = corners
      position = index + 1 + rng.below(mesh.triangles.size - index)
      mesh.triangles.insert(position, Triangle { a, b, c, number: 0 })
    }
  }

  together([mesh])
}

// The corners of a flat shape at z = 0, counterclockwise. It's a row of columns of whole squares,
// each of which overlaps the last, so it's concave and has many points in line.
pub fn skyline(width: Int, edit rng: random.Rng) -> List<Point> {
  var columns: List<(Int, Int)> = [(0, 1 + rng.below(6))]
  while columns.size < width {
    (low, high) = columns[columns.size - 1]
    common = low + rng.below(high - low)
    columns.push((common - rng.below(4), common + 1 + rng.below(4)))
  }

  var corners = List<(Int, Int)>(), y = 0
  for x, (low, _) in columns {
    for step in 0..=(low - y).abs() { corners.push((x, y + step * (low - y).sign())) }
    y = low
  }

  for x, (_, high) in reverse columns {
    for step in 0..=(high - y).abs() { corners.push((x + 1, y + step * (high - y).sign())) }
    y = high
  }

  for step in 0..y { corners.push((0, y - step)) }
  corners.map(((x, height)) => vec3(F64(x), F64(height), 0.0))
}

// A wall 1 high that hangs from a flat loop, and is open at both ends.
pub fn tube_below(rim: [Point]) -> Mesh {
  var mesh = Mesh { points: rim + rim.map(point => point - vec3(0.0, 0.0, 1.0)) }
  count = u32(rim.size)
  for id in 0..count {
    next = (id + 1) % count
    add(edit mesh, next, id, count + id)
    add(edit mesh, next, count + id, count + next)
  }

  mesh
}

pub type Seams =
  | patch       // Around whatever is near one face, as for a texture.
  | scattered   // Around many single faces.
  | everywhere  // Around every face, as in STL.
  | slit        // On either side of one corner of one face, which cuts nothing off.

// The same faces in the same places, with some on their own copies of their points. The points are
// listed in any order.
pub fn with_seams(bone: Mesh, seams: Seams, edit rng: random.Rng) -> Mesh {
  target = rng.below(bone.triangles.size)
  (center, share) = (bone.face(target).center(), rng.float())
  reach = share * share * (bone.face(rng.below(bone.triangles.size)).center() - center).length()

  // Each corner is a point of the bone, and which listing of that point it uses.
  var corners = List<(PointId, Int)>()
  for index, triangle in bone.triangles {
    is_cut_off = match seams {
      :patch => (bone.face(index).center() - center).length() <= reach
      :scattered => index == target or rng.chance(0.1 * share)
      :everywhere => true
      :slit => index == target
    }

    listing = if not is_cut_off { 0 } else if seams == :patch { 1 } else { 1 + index }
    for id in triangle.corners() {
      corners.push((id, if seams == :slit and id != triangle.a { 0 } else { listing }))
    }
  }

  var listed = Set.of(corners).keys()
  rng.shuffle(edit listed)
  var mesh = Mesh {}, ids = Map<(PointId, Int), PointId>()
  for corner in listed {
    ids[corner] = u32(mesh.points.size)
    mesh.points.push(bone.points[corner.0])
  }

  for face in corners.chunks(3) { add(edit mesh, ids[face[0]], ids[face[1]], ids[face[2]]) }
  mesh
}
