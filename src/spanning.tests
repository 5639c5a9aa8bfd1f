import math { tau }
import random
import vectors { vec3 }
import ./mesh { Mesh }
import ./samples

fn any_lid(rim: [Point]) -> List<Face> {
  lid = find(rim, (_, _) => true, _ => []) else panic("nothing is in the way")
  lid.map(((a, b, c)) => Face { a: rim[a], b: rim[b], c: rim[c] })
}

// Of its two lids, the one with an edge from 1 to 3 is the smaller.
const bent: [Point; 4] = [
  vec3(0.0, 0.0, 0.0),
  vec3(1.0, 0.0, 0.0),
  vec3(1.0, 1.0, 1.0),
  vec3(0.0, 1.0, 0.0),
]

test "the smallest lid is chosen, unless an edge or a triangle of it is ruled out" {
  smaller: List<Corners> = [(0, 1, 3), (1, 2, 3)]
  larger: List<Corners> = [(0, 2, 3), (0, 1, 2)]
  expect find(bent, (_, _) => true, _ => []) == smaller
  expect find(bent, (a, _) => a != 1, _ => []) == larger
  expect find(bent, (_, _) => true, lid => lid.filter(each => each == (1, 2, 3))) == larger
  expect find(bent, (_, _) => false, _ => []) is none
  expect find(bent, (_, _) => true, lid => [lid[0]]) is none
}

test "a flat loop in any pose is covered exactly, with no slivers" (width: u8, seed: u32) {
  var rng = random.new(seed)
  flat = samples.skyline(1 + width % 12, edit rng)
  rim = samples.posed(Mesh { points: flat }, edit rng).points
  lid = any_lid(rim)

  // Each triangle between the corners of whole squares has at least half of one.
  expect lid.size == rim.size - 2 and lid.all(face => face.area() > 0.499)
  expect lid.sum(face => face.area()).is_near(hole_area.area_vector(flat).length(), 1e-6)
}

test "the lid is the same at any scale" {
  var rng = random.new(1)
  rim = samples.skyline(9, edit rng)
  scale = 2.0.powi(each(-900, 190))
  expect find(rim.map(point => point * scale), (_, _) => true, _ => [])
    == find(rim, (_, _) => true, _ => [])
}

test "a crack that winds around a shaft gets a lid that follows it" {
  side = List.filled_by(30, i => {
    angle = tau * F64(i) / 20.0
    vec3(10.0 * angle.cos(), 10.0 * angle.sin(), angle)
  })

  rim = side + side.reversed().map(point => point + vec3(0.0, 0.0, 0.5))
  expect any_lid(rim).sum(face => face.area()).is_near(29.0 * 3.129 * 0.5, 0.01)
}

test "points that are all in one place get no lid" {
  expect find([bent[1]; 3], (_, _) => true, _ => []) is none
}
