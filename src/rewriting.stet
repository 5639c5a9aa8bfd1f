// Writes the mended copy of an OBJ file. It's made from the file's own lines, so that all that the
// mesh leaves out, such as colors and materials, survives.
import ./mending { Mended }
import ./mesh { Triangle }
import ./obj { byte_order_mark }

// `scan` is the file that the mended mesh was read from.
pub fn apply(scan: [u8], mended: Mended) -> List<u8> {
  numbers = new_numbers(mended)
  text = scan.strip_prefix(byte_order_mark) else scan
  var out = copy scan[..scan.size - text.size], rest = text
  var points_read = 0, faces_read = 0, faces_written = 0
  while not rest.is_empty() {
    line = rest.first_items(rest.find_or_end('\n') + 1)
    rest = rest[line.size..]
    keyword = obj.statement(line).words().first() else []
    if keyword == "v" {
      if numbers[points_read] is not none { out.extend(line) }
      points_read += 1
    } else if keyword == "f" {
      faces_read += 1
      triangle = mended.mesh.triangles.get(faces_written) else continue
      if triangle.number != faces_read { continue }
      add_face(edit out, line, renumbered(triangle, numbers), mended.is_turned[faces_written])
      faces_written += 1
    } else {
      out.extend(line)
    }
  }

  if not mended.lids.is_empty() {
    ending = if text.cut('\n').0.ends_with("\r") { "\r\n" } else { "\n" }
    if not out.ends_with("\n") { out.extend(ending) }
    out.extend("g filled{ending}")
    for triangle in mended.lids {
      corners = renumbered(triangle, numbers).map(number => "{number}")
      out.extend("f {corners.join(" ")}{ending}")
    }
  }

  out
}

// Counts the points that are in use from 1. A lid has only the points of other faces.
fn new_numbers(mended: Mended) -> List<u32?> {
  var count: u32 = 0
  mended.mesh.used_points().map(is_used => {
    if not is_used { return none }
    count += 1
    some(count)
  })
}

fn renumbered(triangle: Triangle, numbers: [u32?]) -> List<u32> {
  triangle.corners().map(id => numbers[id] else panic("a face's points are in use"))
}

// Copies a face's line with new corners, whose `numbers` are already in their new order.
fn add_face(edit out: List<u8>, line: [u8], numbers: [u32], is_turned: Bool) {
  corners = obj.statement(line).words().list()[1..]
  order = if is_turned { [0, 2, 1] } else { [0, 1, 2] }
  var rest = line
  for place, corner in corners {
    (before, some(after)) = rest.cut_bytes(corner) else panic("the corners come from the line")
    out.extend(before)
    out.extend("{numbers[place]}")
    out.extend(attributes(corners[order[place]], is_turned))
    rest = after
  }

  out.extend(rest)
}

// What follows the point in POINT/TEXTURE/NORMAL. A turned face's normals would point into the
// bone.
fn attributes(corner: [u8], is_turned: Bool) -> [u8] {
  all = corner[corner.find_or_end('/')..]
  if not is_turned { return all }
  texture = (all.strip_prefix("/") else all).cut('/').0
  if texture.is_empty() { texture } else { all[..1 + texture.size] }
}
