// Chains edges into the loops that they form, such as the rims of holes.
import vectors { vec3 }
import ./edges { Edge, user_count }
import ./flaps
import ./hole_area
import ./mesh { Point, PointId, Triangle }

pub data Step { edge: Edge, from: PointId }

// Each step ends where the next begins, and the last returns to the first. No point is passed
// twice.
pub data Rim { steps: List<Step> }

// `flap_edges` are those that close no loop, like the free edges of a flap on the surface.
pub data Tracing { rims: List<Rim> = [], flap_edges: List<Edge> = [] }

pub fn Step.to(self) -> PointId {
  if @from == @edge.low { @edge.high } else { @edge.low }
}

// Whether the steps lead from `start` to `end`, and leave no point twice.
pub spec fn is_path(steps: [Step], start: PointId, end: PointId) -> Bool {
  (steps.first()?.from else end) == start and every index, step in steps {
    (step.from == step.edge.low or step.from == step.edge.high)
      and step.to() == (steps.get(index + 1)?.from else end)
      and every earlier in 0..index { steps[earlier].from != step.from }
  }
}

pub spec fn is_loop(rim: Rim) -> Bool {
  rim.steps.size > 0 and is_path(rim.steps, rim.steps[0].from, rim.steps[0].from)
}

pub spec fn is_open_rim(rim: Rim, triangles: [Triangle]) -> Bool {
  is_loop(rim) and every step in rim.steps { user_count(triangles, step.edge) == 1 }
}

pub spec fn times_walked(steps: [Step], edge: Edge) -> Int {
  steps.count(step => step.edge == edge)
}

pub spec fn times_in_rims(rims: [Rim], edge: Edge) -> Int {
  rims.sum(rim => times_walked(rim.steps, edge))
}

pub spec fn times_traced(tracing: Tracing, edge: Edge) -> Int {
  times_in_rims(tracing.rims, edge) + tracing.flap_edges.count_of(edge)
}

// Traces each group of edges by itself, so that a rim can't wander from one piece to another that
// touches it at a corner. If there's a choice, a group's earlier edges are the flap edges.
pub fn trace_groups(groups: [List<Edge>]) -> Tracing {
  claim every rim in result.rims { is_loop(rim) }
  claim every edge: Edge {
    times_traced(result, edge) == groups.sum(group => group.count_of(edge))
  }

  var all = Tracing {}
  for group in groups {
    (left_over, rest) = flaps.set_apart(group)
    tracing = trace(rest)
    all.rims.extend(tracing.rims)
    all.flap_edges.extend(left_over + tracing.flap_edges)
  }

  all
}

// Walks along the edges, and cuts off a rim whenever it comes back to a point on its path. That
// separates two holes that touch at a corner. It ignores which way the triangles run, since those
// beside a hole may be flipped.
pub fn trace(edges: [Edge]) -> Tracing {
  claim every rim in result.rims { is_loop(rim) }
  claim every edge: Edge { times_traced(result, edge) == edges.count_of(edge) }

  var tracing = Tracing {}, untraced = Untraced(edges)
  for done, start in edges {
    invariant untraced.edges == edges
    invariant every rim in tracing.rims { is_loop(rim) }
    invariant every edge: Edge { times_traced(tracing, edge) == untraced.times_taken(edge) }
    invariant every index in 0..done { untraced.is_taken[index] }

    var walk = Walk { start: start.low, at: start.low }
    loop {
      invariant untraced.edges == edges and walk.start == start.low
      invariant every rim in tracing.rims { is_loop(rim) }
      invariant every edge: Edge {
        times_traced(tracing, edge) + times_walked(walk.path, edge) == untraced.times_taken(edge)
      }

      invariant every index in 0..done { untraced.is_taken[index] }

      if untraced.take_one_at(walk.at) is some(edge) {
        if walk.follow(edge) is some(rim) { tracing.rims.push(rim) }
      } else {
        tracing.flap_edges.push(walk.back_up() else break)
      }
    }
  }

  tracing
}

// A path that hasn't come back to any of its points.
type Walk {
  start: PointId,
  at: PointId,
  path: List<Step> = [],
  index_in_path: Map<PointId, Size> = Map(),
}
  claim is_path(@path, @start, @at) and not @index_in_path.has(@at)
  claim every index, step in @path { @index_in_path.get(step.from) == index }
  claim every point: PointId {
    if @index_in_path.get(point) is some(index) {
      index < @path.size and @path[index].from == point
    }
  }

// If the edge leads back to the path, cuts off the loop and returns it.
fn Walk.follow(edit self, edge: Edge) -> Rim? {
  proved require ends_at(edge, @at)
  claim @start == old @start
  claim every other: Edge {
    times_walked(@path, other)
        + (if result is some(rim) { times_walked(rim.steps, other) } else { 0 })
      == times_walked(old @path, other) + Int(other == edge)
  }

  claim if result is some(rim) { is_loop(rim) }

  step = Step { edge, from: @at }
  @index_in_path[@at] = @path.size
  @path.push(step)
  @at = step.to()
  first = try @index_in_path.get(@at)
  rim = Rim { steps: @path.split_off(first) }
  spec before = @index_in_path
  for done, each in rim.steps {
    invariant every point: PointId {
      @index_in_path.get(point)
        == if before.get(point) is some(index) and not (first <= index < first + done) {
          some(index)
        } else {
          none
        }
    }

    _ = @index_in_path.swap_remove(each.from)
  }

  rim
}

// Takes back the last step, and returns its edge.
fn Walk.back_up(edit self) -> Edge? {
  claim @start == old @start and if result is none { @at == old @at == @start and @path.is_empty() }
  claim every edge: Edge {
    times_walked(@path, edge) + Int(result == edge) == times_walked(old @path, edge)
  }

  step = try @path.pop()
  @at = step.from
  _ = @index_in_path.swap_remove(@at)
  step.edge
}

spec fn ends_at(edge: Edge, point: PointId) -> Bool { edge.low == point or edge.high == point }

// The edges that haven't been walked yet. `by_point` has the indexes of those that end at each
// point, and maybe of some that were taken from their other ends.
type Untraced { edges: [Edge], by_point: Map<PointId, List<Size>>, is_taken: List<Bool> }
  claim @is_taken.size == @edges.size
  claim every point: PointId {
    if @by_point.get(point) is some(indexes) {
      every index in indexes { index < @edges.size and ends_at(@edges[index], point) }
    }
  }
  claim every index, edge in @edges {
    every point: PointId {
      if ends_at(edge, point) and not @is_taken[index] {
        @by_point.get(point) is some(indexes) and indexes.has(index)
      }
    }
  }

spec fn Untraced.times_taken(self, edge: Edge) -> Int {
  range_list(0, @edges.size).count(index => @is_taken[index] and @edges[index] == edge)
}

fn Untraced.new(edges: [Edge]) -> Untraced {
  claim result.edges == edges and every edge: Edge { result.times_taken(edge) == 0 }

  var by_point = Map<PointId, List<Size>>()
  for index, edge in edges {
    by_point.get_or_insert(edge.low, []).push(index)
    by_point.get_or_insert(edge.high, []).push(index)
  }

  Untraced { edges, by_point, is_taken: List.filled(edges.size, false) }
}

fn Untraced.take_one_at(edit self, point: PointId) -> Edge? {
  claim @edges == old @edges
  claim every index, was_taken in old @is_taken { @is_taken[index] or not was_taken }
  claim every edge: Edge {
    @times_taken(edge) == (old self).times_taken(edge) + Int(result == edge)
  }

  claim match result {
    some(edge) => ends_at(edge, point)
    none => every index, edge in @edges { @is_taken[index] or not ends_at(edge, point) }
  }

  loop {
    invariant @is_taken == old @is_taken

    index = try @by_point[point].pop()
    if not replace(edit @is_taken[index], true) { return @edges[index] }
  }
}

pub fn Rim.center(self, points: [Point]) -> Point {
  var total = vec3(0.0, 0.0, 0.0)
  for step in @steps { total += points[step.from] }
  total / F64(@steps.size)
}

// The area of the smallest lid that would close the opening.
pub fn Rim.area(self, points: [Point]) -> F64 {
  hole_area.estimate(@steps.map(step => points[step.from]))
}
