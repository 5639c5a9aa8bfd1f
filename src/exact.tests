import random

type Small = Int where -3 <= it <= 3

test "agrees with whole-number arithmetic, at any scale" (
  u: [Small; 3],
  v: [Small; 3],
  w: [Small; 3],
) {
  scale = each(0, 190, -400, -1070)
  [a, b, c, d] = [[0, 0, 0], u, v, w].map(offset => {
    vectors.vec3(F64(offset[0] + 5), F64(offset[1] - 2), F64(offset[2])).map(x => x.ldexp(scale))
  }) else panic("there are four points")

  normal = [u[1] * v[2] - u[2] * v[1], u[2] * v[0] - u[0] * v[2], u[0] * v[1] - u[1] * v[0]]
  expect turn(a.xy(), b.xy(), c.xy()) == normal[2].sign()
  expect side(a, b, c, d) == (normal[0] * w[0] + normal[1] * w[1] + normal[2] * w[2]).sign()
}

// Plain floats get many of these wrong.
test "a point that's a few bits off the line x = y is on the right side of it" {
  (i, j) = (each(0..12), each(0..12))
  point = vectors.vec3(0.5 + F64(i).ldexp(-53), 0.5 + F64(j).ldexp(-53), 0.3)
  (a, b) = (vectors.vec3(12.0, 12.0, 0.1), vectors.vec3(24.0, 24.0, 0.7))
  expect turn(a.xy(), b.xy(), point.xy()) == (j - i).sign()
  expect turn(point.xy(), a.xy(), b.xy()) == (j - i).sign()
  expect side(a, b, vectors.vec3(12.0, 12.0, 5.0), point) == (i - j).sign()
}

test "floats never overrule the integers for a point that's nearly in the plane" {
  var rng = random.new(1)
  for _ in 0..500 {
    [a, b, c] = List.filled_by(3, _ => vectors.vec3(rng.float(), rng.float(), rng.float()) * 7.3)
      else panic("there are three points")
    on_line = a.mix(b, rng.float())
    in_plane = on_line.mix(c, rng.float())
    expect turn(a.xy(), b.xy(), on_line.xy()) == integer_turn(a.xy(), b.xy(), on_line.xy())
    expect side(a, b, c, in_plane) == integer_side(a, b, c, in_plane)
  }
}

test "floats settle points that aren't nearly in line, even if any one of them is far off" (
  seed: u32,
) {
  var rng = random.new(seed)
  var points = List.filled_by(4, _ => vectors.vec3(rng.normal(), rng.normal(), rng.normal()))
  points[rng.below(4)] *= 10.0.powi(rng.below(59))
  [a, b, c, d] = points else panic("there are four")
  expect float_turn(a.xy(), b.xy(), c.xy()) == integer_turn(a.xy(), b.xy(), c.xy())
  expect float_side(a, b, c, d) == integer_side(a, b, c, d)
}

test "floats settle a turn in which any two points are the same" {
  var points = [vectors.vec2(0.1, 0.7), vectors.vec2(0.3, 0.2), vectors.vec2(0.9, 0.4)]
  index = each(0..3)
  points[index] = points[(index + 1) % 3]
  expect float_turn(points[0], points[1], points[2]) == 0
}
