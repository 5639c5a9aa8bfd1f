import ./samples

test "every edge of a closed surface joins two triangles that agree" {
  mesh = each(samples.cube(1.0), samples.torus(5, 4))
  table = tabulate(mesh.triangles)
  expect table.size == mesh.triangles.size * 3 / 2
  expect with_joint(table, :agreeing).size == table.size
}

test "a missing triangle leaves its three edges open" {
  var mesh = samples.cube(1.0)
  gone = mesh.triangles.remove(each(0..12))
  expected = [
    Edge.between(gone.a, gone.b),
    Edge.between(gone.b, gone.c),
    Edge.between(gone.c, gone.a),
  ]
  expect Set.of(with_joint(tabulate(mesh.triangles), :open)) == Set.of(expected)
}

test "an edge isn't open when its two triangles clash, or when it has three" {
  edge = Edge.between(0, 1)
  triangles = samples.tangle([[0, 1, 2], [0, 1, 3], [1, 0, 4]]).triangles
  expect tabulate(triangles[..2])[edge].joint() == :clashing
  expect tabulate(triangles)[edge].joint() == :branching
}

test "an edge knows its first and last triangles" (faces: List<[samples.FewPoints; 3]>) {
  triangles = samples.tangle(faces).triangles
  for edge, usage in tabulate(triangles) {
    is_user = triangles.map(each => each.corners().has(edge.low) and each.corners().has(edge.high))
    expect is_user.find(true) == Int(usage.first)
    expect is_user.find_last(true) == Int(usage.last)
  }
}
