// What --mend drops, turns and fills, and its report on the copy.
import vectors { vec3 }
import server/scenarios { CommandResult, read_file, run_command, write_file }
import ../main { expect_report, with_tool }
import ../samples { without }
import ./scans { box, chip, chipped, tetrahedron, text_of }

with scenarios

test "a mended copy gets the report that checking it gives, and a large hole stays" {
  with_tool(() => {
    summary = """
      Mended up to area 4.5
        0 spare faces dropped, 1 speck dropped, 1 face turned, 0 holes filled (area 0)


      """
    report = """
      NOT SOUND: 1 defect in 1 place
        1 hole
        8 points, 10 faces, 4 open edges

      Places, largest first (radius 2.59808)

      1. At (15, 15, 30), area 900: 1 hole
           hole  area 900  at (15, 15, 30)  points 5, 7, 8, 6

      Piece  Faces  Area  Center        Volume
      bone      10  4500  (15, 15, 15)  none (not closed)

      """
    write_file("chipped.obj", chipped)
    expect run_command("chipped.obj --mend mended.obj")
      == CommandResult { exit_code: 1, stdout: summary + report }
    expect run_command("mended.obj") == CommandResult { exit_code: 1, stdout: report }
    expect read_file("chipped.obj") == chipped
  })
}

test "--radius, --all and --json apply to the report on the copy" {
  with_tool(() => {
    flakes = List.filled_by(12, z => "v 90 0 {z}e-1\nv 99 0 {z}e-1\nv 90 9 {z}e-1\nf -3 -2 -1\n")
    scan = chipped + flakes.join("")
    options = "--radius 7 {each("", "--all")}"
    expect run_command("- --mend a.obj {options}", input: scan).stdout.cut_text("\n\n").1
      == run_command("a.obj {options}").stdout

    mended = run_command("- --mend b.obj --up-to 0.9 --json {options}", input: scan)
    summary = `"up_to":0.9,"spare_faces":0,"specks":1,"turned_faces":1,"filled_holes":0,`
      + `"filled_area":0`
    report = run_command("b.obj --json {options}").stdout.trim_suffix("}\n")
    expect mended == CommandResult { exit_code: 1, stdout: "{report},\"mended\":\{{summary}}}\n" }
  })
}

test "the JSON counts what each step of mending did" {
  bone = without(box("0 0 0", "12 6 3"), [3])
  spare_faces = "f 2 7 6\nf 2 2 3\n"
  scan = text_of([bone, chip("20 0 0", "21 1 1")]).replace("f 1 4 3\n", "f 3 4 1\n") + spare_faces
  json = `{"is_sound":true,"point_count":8,"face_count":12,"open_edge_count":0,"radius":1,`
    + `"pieces":[{"role":"bone","face_count":12,"center":{"x":6,"y":3,"z":1.5},"size":{"x":12,`
    + `"y":6,"z":3},"area":252,"volume":216,"is_closed":true,"has_crossings":false,`
    + `"has_spikes":false}],"places":[],"mended":{"up_to":36,"spare_faces":2,"specks":1,`
    + `"turned_faces":1,"filled_holes":1,"filled_area":36}}`
  expect_report(scan, "{json}\n", "--mend out.obj --up-to 36 --json --radius 1", exit_code: 0)
}

test "the copy is written even if nothing needed mending" {
  with_tool(() => {
    scan = "\u{feff}" + tetrahedron.replace("\n", "\r\n")
    summary = "Mended up to area 0\n"
      + "  0 spare faces dropped, 0 specks dropped, 0 faces turned, 0 holes filled (area 0)\n\n"
    expect run_command("- --mend out.obj --up-to={each("0", "-0")}", input: scan)
      == CommandResult { stdout: summary + run_command("sound.obj").stdout }
    expect read_file("out.obj") == scan
  })
}

test "a tooth above a coarse turntable stays, and a speck beside it goes" {
  var tooth = without(box("100 100 12", "104 104 16"), [6, 7])
  tooth.points.push(vec3(102.0, 102.0, 19.0))
  for (a, b) in [(3, 7), (7, 6), (6, 2), (2, 3)] { samples.add(edit tooth, u32(a), u32(b), 8) }
  copies = "f 18 21 20\nf 18 20 19\nf 18 19 23\n"
  scan = text_of([box("0 0 0", "300 300 10"), tooth, box("200 200 12", "202 202 14")]) + copies
  report = """
    Mended up to area 192
      3 spare faces dropped, 1 speck dropped, 0 faces turned, 0 holes filled (area 0)

    NOT SOUND: 1 defect in 1 place
      1 loose fragment
      17 points, 26 faces, 0 open edges

    Places, largest first (radius 21.2191)

    1. At (102, 100.667, 17), area 108.844: 1 loose fragment
         loose fragment  area 108.844  at (102, 100.667, 17)  faces 13, 14, 15, 16 and 10 more

    Piece     Faces     Area  Center            Volume
    bone         12   192000  (150, 150, 5)     900000
    fragment     14  108.844  (102, 102, 15.5)  80

    """
  expect_report(scan, report, options: "--mend out.obj")
}

test "a larger limit gets the block a lid, and makes it sound" {
  with_tool(() => {
    expected = """
      Mended up to area 900
        0 spare faces dropped, 1 speck dropped, 1 face turned, 1 hole filled (area 900)

      SOUND: no defects
        8 points, 12 faces, 0 open edges

      Piece  Faces  Area  Center        Volume
      bone      12  5400  (15, 15, 15)  27000

      """
    expect run_command("- --mend whole.obj --up-to 900", input: chipped)
      == CommandResult { stdout: expected }
  })
}

test "a hole stays open if something passes through it" {
  scan = text_of([without(box("0 0 0", "20 30 10"), [0, 1, 8, 9]), box("10 13 3", "50 17 7")])
  report = """
    Mended up to area 400
      0 spare faces dropped, 0 specks dropped, 0 faces turned, 1 hole filled (area 300)

    NOT SOUND: 2 defects in 2 places
      1 hole, 1 loose fragment
      16 points, 22 faces, 4 open edges

    Places, largest first (radius 1.87083)

    1. At (36.6667, 14.3333, 3), area 672: 1 loose fragment
         loose fragment  area 672  at (36.6667, 14.3333, 3)  faces 9, 10, 11, 12 and 8 more

    2. At (20, 15, 5), area 300: 1 hole
         hole  area 300  at (20, 15, 5)  points 5, 8, 7, 6

    Piece     Faces  Area  Center       Volume
    bone         10  1900  (10, 15, 5)  none (not closed)
    fragment     12   672  (30, 15, 5)  640

    """
  expect_report(scan, report, options: "--mend out.obj --up-to 400")
}

const l_block = """
  # An L-shaped block with no top.
  mtllib block.mtl
  v 0 0 0 0.8 0.7 0.5
  v 10 0 0 0.8 0.7 0.5
  v 20 0 0 0.8 0.7 0.5
  v 20 10 0 0.8 0.7 0.5
  v 10 10 0 0.8 0.7 0.5
  v 10 20 0 0.8 0.7 0.5
  v 0 20 0 0.8 0.7 0.5
  v 0 0 15 0.8 0.7 0.5
  v 10 0 15 0.8 0.7 0.5
  v 20 0 15 0.8 0.7 0.5
  v 20 10 15 0.8 0.7 0.5
  v 10 10 15 0.8 0.7 0.5
  v 10 20 15 0.8 0.7 0.5
  v 0 20 15 0.8 0.7 0.5
  v 0 0 0 0.8 0.7 0.5
  v 10 0 0 0.8 0.7 0.5
  v 20 0 0 0.8 0.7 0.5
  v 20 10 0 0.8 0.7 0.5
  v 10 10 0 0.8 0.7 0.5
  v 10 20 0 0.8 0.7 0.5
  v 0 20 0 0.8 0.7 0.5
  vt 0 0
  vt 1 0
  vt 0 1
  vn 0 0 -1
  g walls
  usemtl bone
  f 1/1 2/2 9/3
  f 1/1 9/2 8/3
  f 2/1 3/2 10/3
  f 9/1 10/2 2/3
  f 3/1 4/2 11/3
  f 3/1 11/2 10/3
  f 4/1 5/2 12/3
  f 4/1 12/2 11/3
  f 5/1 6/2 13/3
  f 5/1 13/2 12/3
  f 6/1 7/2 14/3
  f 6/1 14/2 13/3
  f 7/1 1/2 8/3
  f 7/1 8/2 14/3
  g floor
  f 19/1/1 16/2/1 15/3/1
  f 18/1/1 17/2/1 16/3/1
  f 19/1/1 18/2/1 16/3/1
  f 21/1/1 19/2/1 15/3/1
  f 21/1/1 20/2/1 19/3/1

  """

test "a welded block gets a concave lid, and keeps its colors, groups and materials" {
  with_tool(() => {
    expected = """
      Mended up to area 350
        0 spare faces dropped, 0 specks dropped, 1 face turned, 1 hole filled (area 300)

      SOUND: no defects
        14 points, 24 faces, 0 open edges

      Piece  Faces  Area  Center         Volume
      bone      24  1800  (10, 10, 7.5)  4500

      """
    expect run_command("- --weld --mend out.obj --up-to 350", input: l_block)
      == CommandResult { stdout: expected }

    written = read_file("out.obj") else panic("the copy was written")
    (bone, some(lid)) = written.cut_text("g filled\n") else panic("the lid has a group")
    expect bone.lines()[..16] == l_block.lines()[..16] and lid.lines().size == 5
    expect bone.contains("vn 0 0 -1\ng walls\nusemtl bone\n") and bone.contains("f 9/1 2/3 10/2\n")
    expect bone.contains("g floor\nf 5/1/1 2/2/1 1/3/1\n")
  })
}
