import vectors { vec3 }

fn spot(x: F64, area: F64) -> Defect { Defect { kind: :hole, at: vec3(x, 0.0, 0.0), area } }

fn members_of(defects: [Defect], radius: F64) -> List<List<Int>> {
  group(defects, radius).map(place => place.members)
}

test "several small defects together outrank a larger one alone" {
  expect members_of([spot(50.0, 4.0), spot(0.0, 2.0), spot(1.0, 3.0)], 1.0) == [[2, 1], [0]]
}

test "a trail of defects doesn't become one long place" {
  expect members_of(List.filled_by(5, x => spot(F64(x), 1.0)), 1.5) == [[0, 1], [2, 3], [4]]
}

test "among places with no area, more defects come first" {
  expect members_of([spot(0.0, 0.0), spot(9.0, 0.0), spot(9.0, 0.0)], 1.0) == [[1, 2], [0]]
}

test "a radius of 0 is quick, and groups only the defects that coincide" {
  expect group(List.filled_by(40_000, x => spot(F64(x / 2), 1.0)), 0.0).size == 20_000
}

type Small = Int where 0 <= it <= 4

test "places are compact, apart and in order of size" (spots: List<[Small; 4]>, reach: Small) {
  defects = spots.map(([x, y, z, area]) => {
    Defect { kind: :hole, at: vec3(F64(x), F64(y), F64(z)), area: F64(area) }
  })

  radius = F64(reach)
  places = group(defects, radius)
  for rank, place in places {
    members = place.members.map(index => defects[index])
    expect place.at == members[0].at and place.area == members.sum(defect => defect.area)
    expect members.is_sorted_by(defect => -defect.area)
    expect members.all(defect => (defect.at - place.at).length() <= radius)
    expect places[..rank].all(earlier => (earlier.at - place.at).length() > radius)
    expect places[..rank].all(earlier => earlier.area >= place.area)
  }
}

test "a place lists its largest defects first" {
  spots = [spot(0.0, 1.0), spot(0.1, 4.0), spot(0.2, 2.0), spot(0.3, 3.0)]
  expect members_of(spots, 1.0) == [[1, 3, 2, 0]]
}
