// Numbers the sets of a union-find in order of their first members.
import graph { UnionFind }

pub data Partition { group_of: List<Size>, groups: List<List<Size>> }

pub fn Partition.new(sets: UnionFind, item_count: Size) -> Partition {
  var group_of = sets.labels(item_count), groups = List<List<Size>>()
  for item in 0..item_count {
    // A set's root is its lowest member, so it gets its number before the others need it.
    root = group_of[item]
    if root == item {
      group_of[item] = groups.size
      groups.push([item])
    } else {
      group_of[item] = group_of[root]
      groups[group_of[root]].push(item)
    }
  }

  Partition { group_of, groups }
}

test "groups are numbered in order of their first members" {
  var sets = UnionFind()
  _ = sets.union(3, 1)
  _ = sets.union(2, 0)
  expect Partition(sets, 5)
    == Partition { group_of: [0, 1, 0, 1, 2], groups: [[0, 2], [1, 3], [4]] }
}
