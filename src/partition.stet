// Numbers the sets of a union-find in order of their first members.
import graph { UnionFind }

pub type Partition { pub readonly group_of: List<Size>, pub readonly groups: List<List<Size>> }
  // Every item has a group, and a group lists just its own items, once each.
  claim every number in @group_of { number < @groups.size }
  claim every number, group in @groups { group.size > 0 and lists(group, @group_of, number) }

pub spec fn lists(group: [Size], group_of: [Size], number: Int) -> Bool {
  every item: Size {
    group.count_of(item) == Int(item < group_of.size and group_of[item] == number)
  }
}

pub fn Partition.new(sets: UnionFind, item_count: Size) -> Partition {
  claim result.group_of.size == item_count
  claim every a in 0..item_count {
    every b in 0..item_count {
      (result.group_of[a] == result.group_of[b])
        == (sets.smallest_in_set(a) == sets.smallest_in_set(b))
    }
  }

  var group_of = sets.labels(item_count), groups = List<List<Size>>()
  for item in 0..item_count {
    invariant every done in 0..item { group_of[done] < groups.size }
    invariant every number, group in groups {
      group.size > 0 and lists(group, group_of[..item], number)
    }

    invariant every a in 0..item {
      every b in 0..item {
        (group_of[a] == group_of[b]) == (sets.smallest_in_set(a) == sets.smallest_in_set(b))
      }
    }

    // A set's root is its lowest member, so it gets its number before the others need it.
    root = group_of[item]
    if root == item {
      group_of[item] = groups.size
      groups.push([item])
    } else {
      group_of[item] = group_of[root]
      groups[group_of[root]].push(item)
    }
  }

  Partition { group_of, groups }
}

test "groups are numbered in order of their first members" {
  var sets = UnionFind()
  _ = sets.union(3, 1)
  _ = sets.union(2, 0)
  expect Partition(sets, 5)
    == Partition { group_of: [0, 1, 0, 1, 2], groups: [[0, 2], [1, 3], [4]] }
}
