import ./inspection
import ./samples { ball, inverted, together }

test "a cavity that breaks through the top or the bottom of a ball has only that fault" {
  found = inspection.inspect(together([
    ball(40, 20, 50.0),
    inverted(ball(40, 20, 40.0, each(11.0, -11.0))),
  ]))
  expect found.roles == [:bone, :cavity]
  expect found.crossings.clusters.size == 1 and found.facing.flipped.is_empty()
}

test "so have two small cavities that overlap by a quarter" {
  pores = [0.0, 1.5].map(height => inverted(ball(40, 20, 1.0, height)))
  found = inspection.inspect(together([ball(40, 20, 50.0)] + pores))
  expect found.roles == [:bone, :cavity, :cavity]
  expect found.crossings.clusters.size == 1 and found.facing.flipped.is_empty()
}
