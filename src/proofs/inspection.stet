// Why what's true of a mesh's originals carries over to their copies.
part of inspection

proof fn copies_agree_once_turned(
  plain: Facing,
  facings: Facing,
  triangles: [Triangle],
  repeats: Copies,
) {
  require repeats.originals == without_copies(triangles)
  require copies.are_matched(triangles, repeats.original_of, repeats.originals)
  require agree_once_turned(plain, repeats.originals), facings.twisted == plain.twisted
  require every index, original in repeats.original_of {
    facings.is_flipped(index)
      == (plain.is_flipped(original)
        != copies.is_reversed(triangles[index], repeats.originals[original]))
  }

  claim agree_once_turned(facings, triangles)

  prove without_copies(repeats.originals) == repeats.originals
  prove every edge: Edge {
    every index, triangle in triangles {
      original = repeats.originals[repeats.original_of[index]]
      has_edge(triangle, edge) == has_edge(original, edge)
        and if has_edge(triangle, edge) {
          copies.is_reversed(triangle, original)
            == (runs(triangle, edge.low, edge.high) != runs(original, edge.low, edge.high))
        }
    }
  }

  prove every a, one in triangles {
    every b, other in triangles {
      have_same_points(one, other) == have_same_points(
        repeats.originals[repeats.original_of[a]],
        repeats.originals[repeats.original_of[b]],
      )
    }
  }
}
