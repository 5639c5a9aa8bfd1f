import random
import ./doubles
import ./mesh { Mesh }
import ./samples

const points = "v 0 0 0\nv 6 0 0\nv 0 6 0\nv 0 0 6\n"
const three_faces = "f 1 3 2\nf 1 2 4\nf 1 4 3\n"

fn mended_text(scan: Str) -> Text {
  apply(scan, mending.mend(obj.parse(scan))).into_text() else panic("the scan was text")
}

test "a sound scan is copied byte for byte" {
  body =
    "# a bone\nmtllib a.mtl\n\n  v 0.0 -0 0e0 0.8 0.7 0.5 # f 1 2 3\nv\t6 0 0\nv 0 6 0\nv 0 0 +6\n"
      + "vt 0 1\nvn 0 0 1\ng f\n#v 1 1 1\nf  1/1/1\t3//1 2/1 # 1 3 2\nf 1 2 4#\n f 1 4 3 \nf 2 3 4"
  scan = (each("", "\u{feff}") + body + each("", "\n", "\n\n")).replace("\n", each("\n", "\r\n"))
  expect mended_text(scan) == scan
}

test "dropped faces and unused points lose their lines, and the rest are renumbered" {
  scan = "\u{feff}v 9 9 9 # unused\n{points}g bone\nf 2 4 3\nf 3 4 2 # a copy\nf 2 2 1\nv 8 8 8\n"
    + "f -5/-1 -4/-2 -2/-3\nf 2 5 4\nf 3//7 4//8 5//9\n# end\n"
  expect mended_text(scan)
    == "\u{feff}{points}g bone\nf 1 3 2\nf 1/-1 2/-2 4/-3\nf 1 4 3\nf 2//7 3//8 4//9\n# end\n"
}

table Turning | before: Str                | after: Str {
  plain       | "f 2 4 3"                  | "f 2 3 4"
  textures    | "f 2/7 4/8 3/9"            | "f 2/7 3/9 4/8"
  normals     | "f 2//7 4//8 3//9"         | "f 2 3 4"
  both        | "f 2/7/1 4/8/2 3/9/3"      | "f 2/7 3/9 4/8"
  mixed       | "f 2/ 4/8/ 3//1"           | "f 2 3 4/8"
  spaced      | "f\t2  4/2\u{c}3# 2 4 3\r" | "f\t2  3\u{c}4/2# 2 4 3\r"
}

test "a turned face swaps its last corners with their textures, and loses its normals" (
  face: Turning,
) {
  expect mended_text("{points}{three_faces}{face.before}\n")
    == "{points}{three_faces}{face.after}\n"
}

test "a welded point's faces get the first one's number" {
  scan = "{points}{three_faces}v 0 0 6.0\nf 2/1 3/2 5/3\n"
  var mesh = obj.parse(scan)
  doubles.weld(edit mesh)
  expect apply(scan, mending.mend(mesh)) == "{points}{three_faces}f 2/1 3/2 4/3\n".bytes
}

test "lids come last, in their own group, and their lines end as the scan's do" {
  ending = each("\n", "\r\n")
  scan = "v 9 9 9\n{points}f 2 4 3\nf 2 3 5\nf 2 5 4\n# end{each("", "\n")}".replace("\n", ending)
  lids = [Triangle { a: 2, b: 3, c: 4, number: 4 }]
  expect apply(scan, Mended { ..mending.mend(obj.parse(scan)), lids })
    == "{points}{three_faces}# end\ng filled\nf 2 3 4\n".replace("\n", ending).bytes
}

test "the copy reads back as the mended faces, each where it was" (
  faces: [[samples.FewPoints; 3]],
  seed: u32,
) {
  var rng = random.new(seed)
  mesh = samples.tangle(faces)
  if mesh.triangles.is_empty() { return }

  var scan = mesh.points.map(point => "v {point.x} {point.y} {point.z}\n").join("")
  for corners in faces {
    words = corners.map(id => "{if rng.chance(0.5) { Int(id) + 1 } else { Int(id) - 6 }}")
    scan.add("f {words.join(" ")}\n")
  }

  mended = mending.mend(obj.parse(scan), 1000.0 * rng.float())
  expected = Mesh { points: mesh.points, triangles: mended.mesh.triangles + mended.lids }
  written = obj.parse(apply(scan, mended))
  expect written.face_count() == expected.triangles.size and not written.used_points().has(false)
  for index in 0..expected.triangles.size { expect written.face(index) == expected.face(index) }
}
