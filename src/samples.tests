// Surfaces for the tests, and ways to damage them.
import math { tau }
import vectors { vec3 }
import ./mesh { Mesh, Point, PointId, Triangle }

pub fn add(edit mesh: Mesh, a: PointId, b: PointId, c: PointId) {
  mesh.add_face([a, b, c], u32(mesh.face_count() + 1))
}

// Each row runs counterclockwise, seen from outside: bottom, top, front, back, left and right.
const cube_sides: [[u32; 4]; 6] = [
  [0, 2, 3, 1],
  [4, 5, 7, 6],
  [0, 1, 5, 4],
  [2, 6, 7, 3],
  [0, 4, 6, 2],
  [1, 3, 7, 5],
]

// Side n of the cube is made of triangles 2n and 2n + 1.
pub fn cube(size: F64, low: Point = vec3(0.0, 0.0, 0.0)) -> Mesh {
  var mesh = Mesh {}
  for i in 0..8 {
    mesh.points.push(low + vec3(F64(i % 2), F64(i / 2 % 2), F64(i / 4)) * size)
  }

  for [a, b, c, d] in cube_sides {
    add(edit mesh, a, b, c)
    add(edit mesh, a, c, d)
  }

  mesh
}

// A ring around the z axis, which is a bone with a tunnel through it. Its radii are 10 and 3.
pub fn torus(around: Int, across: Int) -> Mesh {
  var mesh = Mesh {}
  for i in 0..around {
    for j in 0..across {
      (u, v) = (tau * F64(i) / F64(around), tau * F64(j) / F64(across))
      reach = 10.0 + 3.0 * v.cos()
      mesh.points.push(vec3(reach * u.cos(), reach * u.sin(), 3.0 * v.sin()))

      (row, next_row, next) = (i * across, (i + 1) % around * across, (j + 1) % across)
      add(edit mesh, u32(row + j), u32(next_row + j), u32(next_row + next))
      add(edit mesh, u32(row + j), u32(next_row + next), u32(row + next))
    }
  }

  mesh
}

// The skin of a solid made of unit cubes, as from a CT scan.
pub fn voxels(solid: Set<(Int, Int, Int)>) -> Mesh {
  outward = [(0, 0, -1), (0, 0, 1), (0, -1, 0), (0, 1, 0), (-1, 0, 0), (1, 0, 0)]
  var mesh = Mesh {}, ids = Map<(Int, Int, Int), PointId>()
  for (x, y, z) in solid {
    for side, (dx, dy, dz) in outward {
      if solid.has((x + dx, y + dy, z + dz)) { continue }
      quad = cube_sides[side].map(i => {
        next_id = u32(ids.size)
        ids.get_or_insert((x + i % 2, y + i / 2 % 2, z + i / 4), next_id)
      })

      add(edit mesh, quad[0], quad[1], quad[2])
      add(edit mesh, quad[0], quad[2], quad[3])
    }
  }

  mesh.points = ids.keys().map(((x, y, z)) => vec3(F64(x), F64(y), F64(z)))
  mesh
}

// With so few points, generated faces often share edges, in every way that they can.
pub type FewPoints = u32 where it < 6

pub fn tangle(faces: [[FewPoints; 3]]) -> Mesh {
  var mesh = Mesh { points: List.filled_by(6, i => vec3(F64(i), F64(i * i), F64(i * i * i))) }
  for [a, b, c] in faces { add(edit mesh, a, b, c) }
  mesh
}

// Lists several surfaces in one mesh, without joining any of their points.
pub fn together(parts: [Mesh]) -> Mesh {
  var mesh = Mesh {}
  for each in parts {
    base = u32(mesh.points.size)
    mesh.points.extend(each.points)
    for triangle in each.triangles {
      add(edit mesh, base + triangle.a, base + triangle.b, base + triangle.c)
    }
  }

  mesh
}

pub fn flip(edit mesh: Mesh, index: Size) {
  before = mesh.triangles[index]
  mesh.triangles[index] = Triangle { ..before, b: before.c, c: before.b }
}

pub fn inverted(take mesh: Mesh) -> Mesh {
  for index in 0..mesh.triangles.size { flip(edit mesh, index) }
  mesh
}

pub fn without(take mesh: Mesh, indexes: [Int]) -> Mesh {
  for index in reverse indexes.sorted() { _ = mesh.triangles.remove(index) }
  mesh
}

// One triangle sticks out from the edge between points 0 and 1.
pub fn cube_with_flap() -> Mesh {
  var mesh = cube(2.0)
  mesh.points.push(vec3(1.0, -1.0, -1.0))
  add(edit mesh, 0, 1, 8)
  mesh
}

pub fn mobius_strip() -> Mesh {
  tangle([[0, 1, 2], [2, 1, 3], [2, 3, 4], [4, 3, 0], [4, 0, 1]])
}
