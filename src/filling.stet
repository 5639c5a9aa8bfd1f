// Puts lids on holes, wherever that makes no defect.
import extra/space { Bounds }
import extra/space/bvh
import ./contact { Facet }
import ./edges { Edge, EdgeTable, run_count, user_count }
import ./mesh { Face, Mesh, PointId, Triangle }
import ./rims { Rim }
import ./spanning { Corners }

// The lids' triangles aren't faces of the scan, so their `number` is 0.
pub data Filling { triangles: List<Triangle> = [], hole_count: Int = 0, area: F64 = 0.0 }

// Whether just one triangle runs each way along every edge of the lids. Such an edge isn't open,
// branching or twisted, and the lid faces as its neighbor does.
pub spec fn are_joined(lids: [Triangle], triangles: [Triangle]) -> Bool {
  every edge: Edge {
    if user_count(lids, edge) > 0 {
      run_count(triangles, edge.low, edge.high) + run_count(lids, edge.low, edge.high) == 1
        and run_count(triangles, edge.high, edge.low) + run_count(lids, edge.high, edge.low) == 1
    }
  }
}

pub spec fn is_on(rim: Rim, id: PointId) -> Bool {
  any step in rim.steps { step.from == id }
}

pub spec fn spans(triangle: Triangle, rim: Rim) -> Bool {
  is_on(rim, triangle.a) and is_on(rim, triangle.b) and is_on(rim, triangle.c)
}

// The holes are filled in order, so a lid has to keep clear of the mesh and of the earlier lids.
pub fn fill(mesh: Mesh, holes: [Rim]) -> Filling {
  claim are_joined(result.triangles, mesh.triangles)
  claim every triangle in result.triangles {
    any rim in holes { spans(triangle, rim) }
  }

  if holes.is_empty() { return Filling {} }

  table = edges.tabulate(mesh.triangles)
  tree = mesh.box_tree()

  // A lid is within its rim's box.
  boxes = holes.map(rim => Bounds.from_points(rim.steps.map(step => mesh.points[step.from])))
  hole_tree = bvh.new(boxes)

  var filling = Filling {}, lid_edges = Set<Edge>(), near = List<Int>()
  var lids = List.filled(holes.size, List<Face>())
  for index, rim in holes {
    invariant every edge: Edge {
      lid_edges.has(edge) == (user_count(filling.triangles, edge) > 0)
    }

    hole_tree.query_box(boxes[index], edit near)
    site = Site { mesh, table, tree, lid_edges, other_lids: near.flat_map(other => lids[other]) }
    lid = site.lid_for(rim) else continue

    proof stay_joined(filling.triangles, lid, mesh.triangles)
    add_edges(edit lid_edges, lid)
    lids[index] = lid.map(triangle => mesh.face_of(triangle))
    filling.triangles.extend(lid)
    filling.hole_count += 1
    filling.area += lids[index].sum(face => face.area())
  }

  filling
}

// Lids that share no edge don't disturb each other.
proof fn stay_joined(earlier: [Triangle], lid: [Triangle], triangles: [Triangle]) {
  require are_joined(earlier, triangles), are_joined(lid, triangles)
  require every edge: Edge { user_count(earlier, edge) == 0 or user_count(lid, edge) == 0 }
  claim are_joined(earlier + lid, triangles)

  prove every edge: Edge {
    run_count(earlier, edge.low, edge.high) + run_count(earlier, edge.high, edge.low)
      == user_count(earlier, edge)
  }
}

fn add_edges(edit used: Set<Edge>, lid: [Triangle]) {
  claim every edge: Edge {
    used.has(edge) == ((old used).has(edge) or user_count(lid, edge) > 0)
  }

  for triangle in lid { used.extend(edges.sides(triangle)) }
}

// What a new lid has to fit among. The table and the tree have the mesh without any lids.
data Site {
  mesh: read Mesh,
  table: read EdgeTable,
  tree: read bvh.Tree,
  lid_edges: read Set<Edge>,
  other_lids: List<Face>,
}

fn Site.lid_for(self, rim: Rim) -> List<Triangle>? {
  proved require edges.is_table_of(@table, @mesh.triangles)
  claim if result is some(lid) {
    are_joined(lid, @mesh.triangles)
      and (every edge: Edge {
        if user_count(lid, edge) > 0 { not @lid_edges.has(edge) }
      })
      and every triangle in lid { spans(triangle, rim) }
  }

  ids = @points_around(rim)
  proposal = try spanning.find(
    ids.map(id => @mesh.points[id]),
    (a, b) => @is_unused(Edge.between(ids[a], ids[b])),
    tried => @faulty_triangles(tried, ids),
  )

  lid = proposal.map(corners => triangle_at(corners, ids))
  if @is_joined(lid) { lid } else { none }
}

// The rim's points in the order of a lid's corners, which is against that of the first neighbor's.
fn Site.points_around(self, rim: Rim) -> List<PointId> {
  claim every id in result { is_on(rim, id) }

  ids = rim.steps.map(step => step.from)
  first = rim.steps[0]
  runs_with_neighbor = (first.from == first.edge.low) == (@table[first.edge].upward > 0)
  if runs_with_neighbor { ids.reversed() } else { ids }
}

fn Site.is_unused(self, edge: Edge) -> Bool { not @table.has(edge) and not @lid_edges.has(edge) }

// Whether just one triangle would run each way along each of the lid's edges. That fails if the
// faces around the hole don't all face the same way.
fn Site.is_joined(self, lid: [Triangle]) -> Bool {
  proved require edges.is_table_of(@table, @mesh.triangles)
  claim if result {
    are_joined(lid, @mesh.triangles) and every edge: Edge {
      if user_count(lid, edge) > 0 { not @lid_edges.has(edge) }
    }
  }

  edges.tabulate(lid).all((edge, own) => {
    not @lid_edges.has(edge)
      and Int(own.upward) + (@table.get(edge)?.upward else 0) == 1
      and Int(own.downward) + (@table.get(edge)?.downward else 0) == 1
  })
}

// The triangles that have no area, or that cross the mesh, another lid or an earlier one of these.
fn Site.faulty_triangles(self, tried: [Corners], ids: [PointId]) -> List<Corners> {
  faces = tried.map(corners => @mesh.face_of(triangle_at(corners, ids)))
  var faulty = List<Corners>(), near = List<Int>()
  for index, face in faces {
    @tree.query_box(face.bounds(), edit near)
    is_clear = Facet.of(face) is some(facet)
      and not near.any(other => meets(facet, face, @mesh.face(other)))
      and not @other_lids.any(other => meets(facet, face, other))
      and not faces[..index].any(other => meets(facet, face, other))
    if not is_clear { faulty.push(tried[index]) }
  }

  faulty
}

fn meets(facet: Facet, face: Face, other: Face) -> Bool {
  face.bounds().intersects(other.bounds())
    and Facet.of(other) is some(theirs)
    and facet.crosses(theirs)
}

fn triangle_at(corners: Corners, ids: [PointId]) -> Triangle {
  Triangle { a: ids[corners.0], b: ids[corners.1], c: ids[corners.2], number: 0 }
}
