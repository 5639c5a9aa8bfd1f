import ./samples

test "the edges that are left over hold no loop, and the rest are all in loops" (
  pairs: List<(samples.FewPoints, samples.FewPoints)>,
) {
  given = Set.of(pairs.filter(((a, b)) => a != b).map(((a, b)) => Edge.between(a, b)))
  (left_over, rest) = set_apart(given.keys())
  var joined = UnionFind()
  for edge in left_over { expect joined.union(edge.low, edge.high) }
  for point in 0..6 {
    expect rest.count(edge => edge.low == point or edge.high == point) % 2 == 0
  }
}
