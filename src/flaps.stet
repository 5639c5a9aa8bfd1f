// Chooses which open edges close no rim. Where a flap stands at a hole, three paths join two
// points, and only two of them can make a loop.
import graph { UnionFind }
import ./edges { Edge }
import ./mesh { PointId }

// Returns the edges that are left over, and then the rest, of which an even number meet at every
// point. An edge is likelier to be left over the earlier it's listed.
pub fn set_apart(edges: [Edge]) -> (List<Edge>, List<Edge>) {
  claim every edge: Edge {
    result.0.count_of(edge) + result.1.count_of(edge) == edges.count_of(edge)
  }

  is_left_over = join_odd_points(edges)
  var left_over = List<Edge>(), rest = List<Edge>()
  for index, edge in edges {
    if is_left_over[index] { left_over.push(edge) } else { rest.push(edge) }
  }

  (left_over, rest)
}

// A point, with the forest's edges that end at it. Once there's just one, the sum is its index.
data Node { is_odd: Bool = false, branch_count: Int = 0, index_sum: Int = 0 }

// Marks the paths that pair up the points at which an odd number of edges meet. They run through a
// forest of the earliest edges, in which there's only one way to do that.
fn join_odd_points(edges: [Edge]) -> List<Bool> {
  var numbers = Map<PointId, Size>()
  for edge in edges {
    for point in [edge.low, edge.high] { _ = numbers.get_or_insert(point, numbers.size) }
  }

  var nodes = List.filled(numbers.size, Node {}), forest = UnionFind()
  for index, edge in edges {
    is_branch = forest.union(numbers[edge.low], numbers[edge.high])
    for point in [edge.low, edge.high] {
      edit node = nodes[numbers[point]]
      node.is_odd = not node.is_odd
      if is_branch {
        node.branch_count += 1
        node.index_sum += index
      }
    }
  }

  // Cuts off each leaf. If it's odd, its branch is marked, which passes that on to its parent.
  var is_marked = List.filled(edges.size, false)
  for start in 0..nodes.size {
    var at = start
    while nodes[at].branch_count == 1 {
      leaf = replace(edit nodes[at], Node {})
      branch = edges[leaf.index_sum]
      is_marked[leaf.index_sum] = leaf.is_odd
      at = if numbers[branch.low] == at { numbers[branch.high] } else { numbers[branch.low] }
      edit parent = nodes[at]
      parent.is_odd = parent.is_odd != leaf.is_odd
      parent.branch_count -= 1
      parent.index_sum -= leaf.index_sum
    }
  }

  is_marked
}
