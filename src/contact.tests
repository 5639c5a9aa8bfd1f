import random
import vectors { vec3 }
import ./samples

type Corner = [Int; 3]

fn point_at(corner: Corner) -> Point { vec3(F64(corner[0]), F64(corner[1]), F64(corner[2])) }

fn facet(corners: [Corner]) -> Facet? {
  Facet.of(Face { a: point_at(corners[0]), b: point_at(corners[1]), c: point_at(corners[2]) })
}

const base: [Corner; 3] = [[0, 0, 0], [6, 0, 0], [0, 6, 0]]

table Neighbor          | corners: [Corner; 3]                | crosses: Bool {
  piercing              | [[1, 1, -1], [1, 1, 1], [2, 1, 1]]  | true
  resting_on_it         | [[1, 1, 0], [1, 1, 1], [2, 1, 1]]   | true
  above                 | [[1, 1, 2], [1, 1, 1], [2, 1, 1]]   | false
  inside_in_plane       | [[1, 1, 0], [2, 1, 0], [1, 2, 0]]   | true
  beside_in_plane       | [[4, 4, 0], [6, 4, 0], [4, 6, 0]]   | false
  adjoining             | [[6, 0, 0], [6, 6, 0], [0, 6, 0]]   | false
  sharply_creased       | [[6, 0, 0], [0, 0, 1], [0, 6, 0]]   | false
  folded_flat           | [[6, 0, 0], [1, 1, 0], [0, 6, 0]]   | true
  sharing_a_corner      | [[0, 0, 0], [-6, 0, 0], [0, -6, 0]] | false
  cutting_from_a_corner | [[0, 0, 0], [9, 9, 1], [9, 9, -1]]  | true
  repeated              | [[0, 0, 0], [0, 6, 0], [6, 0, 0]]   | true
}

test "the ways that two faces can lie" (neighbor: Neighbor) {
  (some(one), some(other)) = (facet(base), facet(neighbor.corners)) else panic("both have area")
  expect one.crosses(other) == neighbor.crosses
  expect other.crosses(one) == neighbor.crosses
}

// The model cuts a sliver off one face around whatever the two share, and then looks for a plane
// between them. Its points are small whole numbers or 1024ths, so its floats never round.
fn model_crosses(one: [Point], other: [Point]) -> Bool {
  own = one.filter(corner => not other.has(corner))
  if own.is_empty() { return true }
  common = one.filter(corner => other.has(corner))
  trimmed = own + common.flat_map(corner => own.map(tip => corner + (tip - corner) / 1024.0))

  var directions = List<Point>()
  for shape in [trimmed[..], other] {
    directions.push((shape[1] - shape[0]).cross(shape[2] - shape[0]))
    for i, p in shape { directions.extend(shape[..i].map(q => q - p)) }
  }

  not directions.any(u => directions.any(v => {
    trimmed.all(p => other.all(q => (p - q).dot(u.cross(v)) > 0.0))
  }))
}

// On so small a grid, faces often touch, line up or share a plane.
test "matches a search for a separating plane" (seed: u32, is_in_one_plane: Bool) {
  var rng = random.new(seed)
  for _ in 0..10 {
    var corners = List.filled_by(6, _ => {
      (x, y) = (rng.below(4), rng.below(4))
      [x, y, if is_in_one_plane { x - y } else { rng.below(4) }]
    })

    for index in 0..rng.below(3) { corners[3 + rng.below(3)] = corners[index] }
    points = corners.map(point_at)
    has_area = (points[1] - points[0]).cross(points[2] - points[0]).length() > 0.0
    expect (facet(corners[..3]) is not none) == has_area

    (some(one), some(other)) = (facet(corners[..3]), facet(corners[3..])) else continue
    expect one.crosses(other) == model_crosses(points[..3], points[3..])
  }
}

test "a line enters and leaves a cube once, even at an edge or a corner" {
  cube = samples.cube(2.0)
  start = point_at([each(-1..4), each(-1..4), 3])
  axis = each(0..3)
  from_center = List.filled_by(12, index => way_to(cube.face(index), point_at([1, 1, 1]), axis))
  expect from_center.filter(way => way != 0).sorted() == [-1, 1]

  from_above = List.filled_by(12, index => way_to(cube.face(index), start, 2))
  is_over_it = 0.0 <= start.x < 2.0 and 0.0 <= start.y < 2.0
  expect not from_above.has(1) and from_above.count(way => way == -1) == 2 * Int(is_over_it)
}
