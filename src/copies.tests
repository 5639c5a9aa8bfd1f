import ./samples

test "a triangle's original is the first with the same three points, in any order" (
  faces: List<[samples.FewPoints; 3]>,
) {
  triangles = samples.tangle(faces).triangles
  firsts = triangles.map(triangle => {
    triangles.first_where(each => Set.of(each.corners()) == Set.of(triangle.corners()))
      else panic("it has its own points")
  })

  expect (find(triangles) is none) == (firsts == triangles)
  found = find(triangles) else return
  expect found.original_of.map(position => found.originals[position]) == firsts
  expect found.originals == triangles.filter(triangle => firsts.has(triangle))
  expect found.indexes.map(index => triangles[index]) == found.originals
}
