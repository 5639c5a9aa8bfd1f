// Chains edges into the loops that they form, such as the rims of holes.
import vectors { vec3 }
import ./edges { Edge }
import ./mesh { Point, PointId }

pub data Step { edge: Edge, from: PointId }

// Each step ends where the next begins, and the last returns to the first. No point is passed
// twice.
pub data Rim { steps: List<Step> }

// `strays` are the edges that close no loop, like the free edges of a flap on the surface.
pub data Tracing { rims: List<Rim> = [], strays: List<Edge> = [] }

pub fn Step.to(self) -> PointId {
  if @from == @edge.low { @edge.high } else { @edge.low }
}

pub spec fn runs_along(rim: Rim, edges: [Edge]) -> Bool {
  rim.steps.size > 0 and every step in rim.steps { edges.has(step.edge) }
}

// Traces each group of edges by itself, so that a rim can't wander from one piece to another that
// touches it at a corner.
pub fn trace_groups(edges: [Edge], group_of: fn(Edge) -> Size) -> Tracing {
  claim every rim in result.rims { runs_along(rim, edges) }

  var all = Tracing {}
  for _, group in edges.group_by(group_of) {
    tracing = trace(group)
    all.rims.extend(tracing.rims)
    all.strays.extend(tracing.strays)
  }

  all
}

// Walks along the edges, and cuts off a rim whenever it comes back to a point on its path. That
// separates two holes that touch at a corner. It ignores which way the triangles run, since those
// beside a hole may be flipped.
pub fn trace(edges: [Edge]) -> Tracing {
  claim every rim in result.rims { runs_along(rim, edges) }

  var tracing = Tracing {}, untraced = Untraced(edges)
  var path = List<Step>(), index_in_path = Map<PointId, Size>()
  for start in edges {
    var at = start.low
    loop {
      if untraced.take_one_at(at) is some(index) {
        step = Step { edge: edges[index], from: at }
        index_in_path[at] = path.size
        at = step.to()
        if index_in_path.get(at) is some(first) {
          rim = Rim { steps: path.split_off(first) + [step] }
          for each in rim.steps { _ = index_in_path.swap_remove(each.from) }
          tracing.rims.push(rim)
        } else {
          path.push(step)
        }
      } else {
        dead_end = path.pop() else break
        at = dead_end.from
        _ = index_in_path.swap_remove(at)
        tracing.strays.push(dead_end.edge)
      }
    }
  }

  tracing
}

// The indexes of the edges that haven't been walked yet.
type Untraced { by_point: Map<PointId, List<Size>>, is_taken: List<Bool> }

fn Untraced.new(edges: [Edge]) -> Untraced {
  var by_point = Map<PointId, List<Size>>()
  for index, edge in edges {
    by_point.get_or_insert(edge.low, []).push(index)
    by_point.get_or_insert(edge.high, []).push(index)
  }

  Untraced { by_point, is_taken: List.filled(edges.size, false) }
}

fn Untraced.take_one_at(edit self, point: PointId) -> Size? {
  loop {
    index = try @by_point[point].pop()
    if not replace(edit @is_taken[index], true) { return index }
  }
}

pub fn Rim.center(self, points: [Point]) -> Point {
  var total = vec3(0.0, 0.0, 0.0)
  for step in @steps { total += points[step.from] }
  total / F64(@steps.size)
}

// The area of the opening, seen from the direction in which it looks largest.
pub fn Rim.area(self, points: [Point]) -> F64 {
  origin = points[@steps[0].from]
  var total = vec3(0.0, 0.0, 0.0)
  for step in @steps {
    total += (points[step.from] - origin).cross(points[step.to()] - origin)
  }

  total.length() / 2.0
}
