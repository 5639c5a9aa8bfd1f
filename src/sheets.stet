// Judges which way a sheet faces, from its own shape alone. facing.stet explains the terms.
import ./crossings { Fault }
import ./edges { Edge }
import ./mesh { Mesh }
import ./rims
import ./spikes
import ./volumes { Side }
import ./winding { Scatter, Surface, most_spots }

// Which camp is true and which is false is arbitrary.
pub type Camp = Bool

pub data Sheet {
  triangles: [Size],
  body: List<Size>,       // Its triangles, without spikes.
  witnesses: List<Size>,  // Those of them that are clearest of crossings.
  has_gaps: Bool,         // Whether it has an open or a branching edge.
  larger_camp: Camp,      // The one that has more of the witnesses' area.
  side: Side,             // The way that that camp faces.
}

// Turns the sheet's smaller camp over on the surface, so that all of it faces one way, and judges
// it so. There's a camp and a fault for each of the mesh's triangles, and `border` has its open and
// branching edges.
pub fn judge(
  triangles: [Size],
  camps: [Camp],
  faults: [Fault],
  border: Set<Edge>,
  edit surface: Surface,
) -> Sheet {
  from triangles

  mesh = surface.mesh
  body = spikes.body(mesh, triangles)
  witnesses = witnesses_of(body, faults)
  larger_camp = mesh.area(witnesses.filter(index => camps[index])) >= mesh.area(witnesses) / 2.0
  for index in triangles { surface.is_turned[index] = camps[index] != larger_camp }

  outline = outline_of(mesh, triangles, border)
  side = side_of(surface, triangles, witnesses, outline, faults)
  Sheet { triangles, body, witnesses, has_gaps: not outline.is_empty(), larger_camp, side }
}

// The camp that faces out of the solid. That's toward the sheet's own interior if it lines a
// cavity.
pub fn Sheet.right_camp(self, is_cavity: Bool) -> Camp {
  is_larger_inside_out = (@side == :inward) != is_cavity
  @larger_camp != is_larger_inside_out
}

// The triangles that a sheet is judged from: those that are clearest of its crossings.
fn witnesses_of(body: [Size], faults: [Fault]) -> List<Size> {
  for fault in [Fault.apart, Fault.beside] {
    chosen = body.filter(index => faults[index] == fault)
    if not chosen.is_empty() { return chosen }
  }

  body
}

fn side_of(
  surface: Surface,
  sheet: [Size],
  witnesses: [Size],
  outline: [Edge],
  faults: [Fault],
) -> Side {
  mesh = surface.mesh

  // What pokes through a sheet has a negative volume, which can be larger than the bone's. So one
  // with crossings is judged like an open one, if any of it is clear of them.
  is_partly_faulty =
    sheet.any(index => faults[index] == :faulty) and faults[witnesses[0]] != :faulty
  if outline.is_empty() and not is_partly_faulty {
    center = mesh.bounds(sheet).center()
    return volumes.enclosed(sheet, center, index => surface.face(index)).side
  }

  // A volume is no guide here, since a lid on a hole can cut off more than a thin bone holds.
  gap_area = rims.trace(outline).rims.sum(rim => rim.area(mesh.points))
  enclosed = enclosure(surface, sheet, witnesses)
  least = least_enclosure(gap_area, mesh.area(witnesses))
  if enclosed < -least { :inward } else if enclosed > least { :outward } else { :neither }
}

// How much of the view from behind the witnesses a sheet fills, on average. That's 1 if it's
// closed, 0.64 for a hemisphere and 0 if it's flat. It's negative if the sheet faces inward.
fn enclosure(surface: Surface, sheet: [Size], witnesses: [Size]) -> F64 {
  spots = Scatter(surface.mesh, witnesses).spots(surface.mesh, min(4 * sheet.size, most_spots))
  2.0 * surface.around(sheet, spots).sum() / F64(spots.size)
}

// How enclosed a sheet has to be to have an inside. Little is asked if its gaps are small, since a
// hole in a folded bone lays many layers bare. But gaps that measure large don't rule an inside
// out: a narrow strip that's missing all around a ring has two rims as wide as the ring.
fn least_enclosure(gap_area: F64, area: F64) -> F64 {
  if gap_area <= area / 8.0 { 0.1 } else { 0.55 }
}

fn outline_of(mesh: Mesh, sheet: [Size], border: Set<Edge>) -> List<Edge> {
  var outline = List<Edge>()
  for index in sheet {
    for edge in edges.sides(mesh.triangles[index]) {
      if border.has(edge) { outline.push(edge) }
    }
  }

  // Where rims touch, the order of their edges decides how they're traced.
  outline.sorted_by(edge => (edge.low, edge.high))
}
