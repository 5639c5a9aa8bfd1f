// Works out which triangles use each edge, and so which of them adjoin.
import ./mesh { PointId, Triangle }

pub data Edge { low: PointId, high: PointId } where low < high

// How many triangles run along an edge from low to high, and how many the other way. `first` and
// `last` are the indexes of the first and last triangles that use it.
pub data Usage { upward: u32, downward: u32, first: u32, last: u32 }

pub type Joint =
  | open       // One triangle uses the edge.
  | agreeing   // Two do, and they face the same way.
  | clashing   // Two do, and one is flipped against the other.
  | branching  // Three or more do.

pub type EdgeTable = Map<Edge, Usage>

pub fn Edge.between(a: PointId, b: PointId) -> Edge {
  require a != b

  Edge { low: min(a, b), high: max(a, b) }
}

pub fn sides(triangle: Triangle) -> [Edge; 3] {
  claim every edge: Edge { result.has(edge) == has_edge(triangle, edge) }

  [a, b, c] = triangle.corners()
  [Edge.between(a, b), Edge.between(b, c), Edge.between(c, a)]
}

// Neighbors that face the same way run along their common edge in opposite directions.
pub fn Usage.joint(self) -> Joint {
  match Int(@upward) + @downward {
    1 => :open
    2 => if @upward == 1 { :agreeing } else { :clashing }
    else => :branching
  }
}

pub spec fn has_corner(triangle: Triangle, id: PointId) -> Bool {
  triangle.a == id or triangle.b == id or triangle.c == id
}

pub spec fn has_edge(triangle: Triangle, edge: Edge) -> Bool {
  has_corner(triangle, edge.low) and has_corner(triangle, edge.high)
}

pub spec fn runs(triangle: Triangle, from: PointId, to: PointId) -> Bool {
  (triangle.a == from and triangle.b == to)
    or (triangle.b == from and triangle.c == to)
    or (triangle.c == from and triangle.a == to)
}

// How many triangles use the edge.
pub spec fn user_count(triangles: [Triangle], edge: Edge) -> Int {
  triangles.count(triangle => has_edge(triangle, edge))
}

// How many triangles go straight from one point to the other.
pub spec fn run_count(triangles: [Triangle], from: PointId, to: PointId) -> Int {
  triangles.count(triangle => runs(triangle, from, to))
}

spec fn upward_count(table: EdgeTable, edge: Edge) -> Int { table.get(edge)?.upward else 0 }
spec fn downward_count(table: EdgeTable, edge: Edge) -> Int { table.get(edge)?.downward else 0 }

pub spec fn is_table_of(table: EdgeTable, triangles: [Triangle]) -> Bool {
  every edge: Edge {
    upward_count(table, edge) == run_count(triangles, edge.low, edge.high)
      and downward_count(table, edge) == run_count(triangles, edge.high, edge.low)
      and upward_count(table, edge) + downward_count(table, edge) == user_count(triangles, edge)
      and table.has(edge) == (user_count(triangles, edge) > 0)
  }
}

// Whether `first` and `last` use the edge, and if it has just two triangles, are those two.
pub spec fn names_users(table: EdgeTable, triangles: [Triangle]) -> Bool {
  every edge: Edge {
    if table.get(edge) is some(usage) {
      usage.first <= usage.last < triangles.size
        and has_edge(triangles[usage.first], edge)
        and has_edge(triangles[usage.last], edge)
        and if Int(usage.upward) + usage.downward <= 2 { has_only(usage, edge, triangles) }
    }
  }
}

spec fn has_only(usage: Usage, edge: Edge, triangles: [Triangle]) -> Bool {
  require usage.first <= usage.last < triangles.size

  is_two = usage.first != usage.last
  Int(usage.upward) + usage.downward == 1 + Int(is_two)
    and usage.upward
      == Int(runs(triangles[usage.first], edge.low, edge.high))
        + Int(is_two and runs(triangles[usage.last], edge.low, edge.high))
    and every index, triangle in triangles {
      if has_edge(triangle, edge) { index == usage.first or index == usage.last }
    }
}

pub fn tabulate(triangles: [Triangle]) -> EdgeTable {
  claim is_table_of(result, triangles) and names_users(result, triangles)

  var table = Map<Edge, Usage>()
  for index, triangle in triangles {
    invariant is_table_of(table, triangles[..index]) and names_users(table, triangles[..index])

    add_triangle(edit table, triangle, u32(index))
  }

  table
}

fn add_triangle(edit table: EdgeTable, triangle: Triangle, index: u32) {
  claim every edge: Edge {
    is_upward = runs(triangle, edge.low, edge.high)
    is_downward = runs(triangle, edge.high, edge.low)
    upward_count(table, edge) == upward_count(old table, edge) + Int(is_upward)
      and downward_count(table, edge) == downward_count(old table, edge) + Int(is_downward)
      and table.has(edge) == ((old table).has(edge) or is_upward or is_downward)
  }

  claim every edge: Edge {
    if table.get(edge) is some(usage) {
      usage.first == ((old table).get(edge)?.first else index)
        and usage.last
          == if has_edge(triangle, edge) { index } else { (old table).get(edge)?.last else index }
    }
  }

  add_side(edit table, triangle.a, triangle.b, index)
  add_side(edit table, triangle.b, triangle.c, index)
  add_side(edit table, triangle.c, triangle.a, index)
}

fn add_side(edit table: EdgeTable, from: PointId, to: PointId, index: u32) {
  unused = Usage { upward: 0, downward: 0, first: index, last: index }
  edit usage = table.get_or_insert(Edge.between(from, to), unused)
  if from < to { usage.upward += 1 } else { usage.downward += 1 }
  usage.last = index
}

pub fn with_joint(table: EdgeTable, joint: Joint) -> List<Edge> {
  claim every edge: Edge {
    result.count_of(edge) == Int(table.get(edge) is some(usage) and usage.joint() == joint)
  }

  var found = List<Edge>()
  for edge, usage in table {
    if usage.joint() == joint { found.push(edge) }
  }

  found
}
