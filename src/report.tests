import vectors { vec3 }
import ./samples

test "the bone comes first, and a distant speck doesn't widen the places" {
  report = on(samples.together([samples.cube(1.0, vec3(1e6, 0.0, 0.0)), samples.cube(20.0)]))
  expect report.pieces.map(piece => (piece.role, piece.volume))
    == [(:bone, some(8000.0)), (:fragment, some(1.0))]
  expect report.radius.is_near(3.0.sqrt(), 1e-12)
  expect not report.is_sound
}

test "a piece with a flipped patch is closed, and one with a hole isn't" {
  var flipped = samples.cube(2.0)
  samples.flip(edit flipped, 0)
  holed = samples.without(samples.cube(1.0, vec3(5.0, 0.0, 0.0)), [0])
  report = on(samples.together([flipped, holed]))
  expect report.pieces.map(piece => (piece.is_closed, piece.volume))
    == [(true, none), (false, none)]
  expect report.open_edge_count == 3
}

test "only the pieces that have crossings are marked" {
  lows = [vec3(0.0, 0.0, 0.0), vec3(9.0, 0.0, 0.0), vec3(1.0, 1.0, 1.0)]
  report = on(samples.together(lows.map(low => samples.cube(2.0, low))))
  expect report.pieces.map(piece => piece.has_crossings) == [true, false, true]
}

test "the radius decides which defects share a place" {
  mesh = samples.without(samples.cube(2.0), [0, 1, 2, 3])
  expect on(mesh).places.map(place => place.area) == [4.0, 4.0]
  expect on(mesh, 2.0).places.map(place => place.area) == [8.0]
}
