// These tests run the real main on a simulated machine.
import random
import vectors { vec3 }
import server/scenarios { CommandResult, read_file, run_command, start_command, write_file }
import ./mesh { Face }
import ./command/scans {
  backward, block, box, chip, cube_with_corner_at, listed, obj_text, text_of,
}
import ./samples { flipped, inverted, only, together, without }
import ./indexes

const tetrahedron = "v 0 0 0\nv 6 0 0\nv 0 6 0\nv 0 0 6\nf 1 3 2\nf 1 2 4\nf 1 4 3\nf 2 3 4\n"

fn with_tool(scene: fn()) {
  scenarios.run(main, autostart: false, files: [("sound.obj", tetrahedron)], scene)
}

test "reads a file or standard input" with scenarios {
  with_tool(() => {
    expected = """
      SOUND: no defects
        4 points, 4 faces, 0 open edges

      Piece  Faces     Area  Center     Volume
      bone       4  85.1769  (3, 3, 3)  36

      """
    expect run_command("sound.obj") == CommandResult { stdout: expected }
    expect run_command("-", input: tetrahedron) == run_command("sound.obj")
  })
}

test "a defect is in the JSON, and makes the exit code 1" with scenarios {
  with_tool(() => {
    at = `"at":{"x":1,"y":1,"z":0},"area":4.5`
    expected = `{"is_sound":false,"point_count":3,"face_count":1,"open_edge_count":3,"radius":2,`
      + `"pieces":[{"role":"bone","face_count":1,"center":{"x":1.5,"y":1.5,"z":0},`
      + `"size":{"x":3,"y":3,"z":0},"area":4.5,"is_closed":false,"has_crossings":false,`
      + `"has_spikes":false}],"places":[{`
      + at
      + `,"defects":[{"kind":"hole",`
      + at
      + `,"points":[1,3,2],"faces":[]}]}]}`
    expect run_command("--json --radius 2 -", input: "v 0 0 0\nv 3 0 0\nv 0 3 0\nf 1 2 3")
      == CommandResult { exit_code: 1, stdout: "{expected}\n" }
  })
}

test "a seam is open unless --weld joins it, and every face is counted" with scenarios {
  with_tool(() => {
    seam = tetrahedron.replace("f 2 3 4", "v 0 0 6\nf 2 3 5")
    write_file("seam.obj", seam)
    apart = run_command("seam.obj")
    expect apart.exit_code == 1
    expect apart.stdout.contains("  1 hole, 1 doubled point\n  5 points, 4 faces, 4 open edges\n")
    expect run_command("--weld seam.obj").stdout
      .starts_with("SOUND: no defects\n  5 points, 4 faces")

    collapsed = run_command("--weld -", input: "{seam}f 1 4 5")
    expect collapsed.exit_code == 1
    expect collapsed.stdout.contains("  1 face with no area\n  5 points, 5 faces, 0 open edges\n")
  })
}

test "a face is a copy if welding gives it the points of an earlier one" with scenarios {
  with_tool(() => {
    scan = tetrahedron.replace("f 2 3 4", "v 0 0 6\nf 1 2 5")
    expect run_command("--weld -", input: scan).stdout
      .contains("  1 hole, 1 crossing, 2 branching edges\n")
  })
}

test "a file that's cut short is never sound" with scenarios {
  with_tool(() => {
    for size in 0..tetrahedron.size - 1 {
      expect run_command("-", input: tetrahedron[..size]).exit_code is 1 | 2
    }
  })
}

test "a radius has to be a distance" with scenarios {
  with_tool(() => {
    expect run_command("sound.obj --radius -1")
      == refusal(2, "--radius: has to be a distance of 0 or more (see --help)")
    expect run_command("sound.obj --radius {each("nan", "inf", "x")}")
      == refusal(2, "--radius {not_a_number}")
  })
}

test "input that can't be read gets a message and no report" with scenarios {
  with_tool(() => {
    expect run_command("x") == refusal(2, "\"x\": no such file or folder")
    expect run_command("-", input: "") == refusal(2, "there are no triangles to inspect")
    expect run_command("--weld -", input: "v 0 0 0\nv 0 0 0\nv 1 0 0\nf 1 2 3")
      == refusal(2, "there are no triangles to inspect")
    expect run_command("-", input: "{tetrahedron}f 1 2 x")
      == refusal(2, "line 9: a corner has to be a point's number")
  })
}

// A run that's refused prints a message, and no report.
fn refusal(exit_code: Int, message: Str) -> CommandResult {
  CommandResult { exit_code, stderr: "fossilcheck: {message}\n" }
}

const not_a_number = "has to be a number, such as 0.5 or 1e-8 (see --help)"
const unjoined_seam = "the scan has an unjoined seam, and needs --weld to be mended"
const unwritten = "the mended copy wasn't written"

test "a report that can't be written ends with 3" with scenarios {
  with_tool(() => {
    process = start_command("sound.obj")
    process.close_output()
    expect process.wait_for_exit(1m) == 3
  })
}

fn expect_report(scan: Str, report: Str, options: Str = "", exit_code: u8 = 1) {
  with_tool(() => {
    expect run_command("- {options}", input: scan) == CommandResult { exit_code, stdout: report }
  })
}

fn blade() -> Mesh { box("0 0 0", "120 30 3") }
fn open_blade() -> Mesh { without(blade(), [10, 11]) }

// A rib that faces inward, with four rings of four points. It lacks the bottom of its middle third.
const inward_rib_faces = "1 3 4, 1 2 3, 1 6 2, 1 5 6, 2 7 3, 2 6 7, 3 8 4, 3 7 8, 4 5 1, 4 8 5, "
  + "6 11 7, 6 10 11, 7 12 8, 7 11 12, 8 9 5, 8 12 9, 9 14 10, 9 13 14, 10 15 11, 10 14 15, "
  + "11 16 12, 11 15 16, 12 13 9, 12 16 13, 13 15 14, 13 16 15"

test "a blade that lacks a side and faces inward is inside-out" with scenarios {
  scan = text_of([inverted(open_blade())])
  expect_report(scan, """
    NOT SOUND: 2 defects in 2 places
      1 hole, 1 inside-out patch
      8 points, 10 faces, 4 open edges

    Places, largest first (radius 6.18648)

    1. At (40, 20, 0), area 7740: 1 inside-out patch
         inside-out patch  area 7740  at (40, 20, 0)  faces 1, 2, 3, 4 and 6 more

    2. At (60, 0, 1.5), area 360: 1 hole
         hole  area 360  at (60, 0, 1.5)  points 1, 5, 8, 4

    Piece  Faces  Area  Center         Volume
    bone      10  7740  (60, 15, 1.5)  none (not closed)

    """)
}

test "a blade's two good faces aren't blamed for its eight bad ones" with scenarios {
  scan = text_of([flipped(open_blade(), indexes.below(8))])
  expect_report(scan, """
    NOT SOUND: 2 defects in 2 places
      1 hole, 1 inside-out patch
      8 points, 10 faces, 4 open edges

    Places, largest first (radius 6.18648)

    1. At (40, 20, 0), area 7650: 1 inside-out patch
         inside-out patch  area 7650  at (40, 20, 0)  faces 1, 2, 3, 4 and 4 more

    2. At (60, 0, 1.5), area 360: 1 hole
         hole  area 360  at (60, 0, 1.5)  points 1, 5, 8, 4

    Piece  Faces  Area  Center         Volume
    bone      10  7740  (60, 15, 1.5)  none (not closed)

    """)
}

test "a blade that faces outward has only its hole" with scenarios {
  scan = text_of([open_blade()])
  expect_report(scan, """
    NOT SOUND: 1 defect in 1 place
      1 hole
      8 points, 10 faces, 4 open edges

    Places, largest first (radius 6.18648)

    1. At (60, 0, 1.5), area 360: 1 hole
         hole  area 360  at (60, 0, 1.5)  points 1, 5, 8, 4

    Piece  Faces  Area  Center         Volume
    bone      10  7740  (60, 15, 1.5)  none (not closed)

    """)
}

test "a blade's two bad faces are its only inside-out ones" with scenarios {
  scan = text_of([flipped(open_blade(), [8, 9])])
  expect_report(scan, """
    NOT SOUND: 2 defects in 2 places
      1 hole, 1 inside-out patch
      8 points, 10 faces, 4 open edges

    Places, largest first (radius 6.18648)

    1. At (60, 0, 1.5), area 360: 1 hole
         hole  area 360  at (60, 0, 1.5)  points 1, 5, 8, 4

    2. At (120, 20, 1), area 90: 1 inside-out patch
         inside-out patch  area 90  at (120, 20, 1)  faces 9, 10

    Piece  Faces  Area  Center         Volume
    bone      10  7740  (60, 15, 1.5)  none (not closed)

    """)
}

test "a rib with a small hole that faces inward is inside-out" with scenarios {
  points = "0 0 0, 0 6 0, 0 6 6, 0 0 6, 60 0 0, 60 6 0, 60 6 6, 60 0 6, 90 0 0, 90 6 0, "
    + "90 6 6, 90 0 6, 300 0 0, 300 6 0, 300 6 6, 300 0 6"
  scan = obj_text(points, inward_rib_faces)
  expect_report(scan, """
    NOT SOUND: 2 defects in 2 places
      1 hole, 1 inside-out patch
      16 points, 26 faces, 4 open edges

    Places, largest first (radius 15.006)

    1. At (160, 4, 0), area 7092: 1 inside-out patch
         inside-out patch  area 7092  at (160, 4, 0)  faces 1, 2, 3, 4 and 22 more

    2. At (75, 3, 0), area 180: 1 hole
         hole  area 180  at (75, 3, 0)  points 5, 9, 10, 6

    Piece  Faces  Area  Center       Volume
    bone      26  7092  (150, 3, 3)  none (not closed)

    """)
}

test "a narrow cavity with a gap in its wall is still a cavity" with scenarios {
  rings = [30, 90, 120, 330].map(x => "{x} 12 18, {x} 18 18, {x} 18 24, {x} 12 24")
  bone = only(box("0 0 0", "360 60 60"), [0, 1, 2, 3, 4, 5, 6, 7, 10, 11, 8, 9])
  scan = text_of([bone, listed(rings.join(", "), inward_rib_faces)])
  expect_report(scan, """
    NOT SOUND: 1 defect in 1 place
      1 hole
      24 points, 38 faces, 4 open edges

    Places, largest first (radius 18.4932)

    1. At (105, 15, 18), area 180: 1 hole
         hole  area 180  at (105, 15, 18)  points 13, 17, 18, 14

    Piece   Faces   Area  Center         Volume
    bone       12  93600  (180, 30, 30)  1.296e+06
    cavity     26   7092  (180, 15, 21)  none (not closed)

    """)
}

test "a block that lacks a sixth of its surface still has an inside" with scenarios {
  scan = text_of([inverted(without(block(), [10, 11]))])
  expect_report(scan, """
    NOT SOUND: 2 defects in 2 places
      1 hole, 1 inside-out patch
      8 points, 10 faces, 4 open edges

    Places, largest first (radius 2.59808)

    1. At (0, 10, 20), area 4500: 1 inside-out patch
         inside-out patch  area 4500  at (0, 10, 20)  faces 1, 2, 3, 4 and 6 more

    2. At (15, 0, 15), area 900: 1 hole
         hole  area 900  at (15, 0, 15)  points 1, 5, 8, 4

    Piece  Faces  Area  Center        Volume
    bone      10  4500  (15, 15, 15)  none (not closed)

    """)
}

test "a flat sheet has no inside" with scenarios {
  scan = obj_text("0 0 0, 30 0 0, 30 30 0, 0 30 0", "1 3 2, 1 4 3")
  expect_report(scan, """
    NOT SOUND: 1 defect in 1 place
      1 hole
      4 points, 2 faces, 4 open edges

    Places, largest first (radius 2.12132)

    1. At (15, 15, 0), area 900: 1 hole
         hole  area 900  at (15, 15, 0)  points 2, 1, 4, 3

    Piece  Faces  Area  Center       Volume
    bone       2   900  (15, 15, 0)  none (not closed)

    """)
}

test "a copy that faces outward isn't inside-out, and leaves the hole beside it whole"
    with scenarios {
  scan = text_of([open_blade()]) + "f 1 4 3\n"
  expect_report(scan, """
    NOT SOUND: 4 defects in 2 places
      1 hole, 1 crossing, 2 branching edges
      8 points, 11 faces, 3 open edges

    Places, largest first (radius 6.18648)

    1. At (60, 0, 1.5), area 360: 1 hole
         hole  area 360  at (60, 0, 1.5)  points 1, 5, 8, 4

    2. At (0, 10, 2), area 90: 1 crossing, 2 branching edges
         crossing        area 90  at (0, 10, 2)    faces 1, 11
         branching edge  area 0   at (0, 15, 3)    points 3, 4
         branching edge  area 0   at (0, 15, 1.5)  points 1, 3

    Piece  Faces  Area  Center         Volume
    bone      11  7785  (60, 15, 1.5)  none (not closed)

    """)
}

test "a copy that faces inward is inside-out, and its face isn't" with scenarios {
  scan = text_of([open_blade()]) + "f 3 4 1\n"
  expect_report(
    scan,
    """
      NOT SOUND: 5 defects in 2 places
        1 hole, 1 inside-out patch, 1 crossing, 2 branching edges
        8 points, 11 faces, 3 open edges

      Places, largest first (radius 6.18648)

      1. At (60, 0, 1.5), area 360: 1 hole
           hole  area 360  at (60, 0, 1.5)  points 1, 5, 8, 4

      2. At (0, 10, 2), area 135: 1 inside-out patch, 1 crossing, 2 branching edges
           crossing          area 90  at (0, 10, 2)    faces 1, 11
           inside-out patch  area 45  at (0, 10, 2)    face 11
           branching edge    area 0   at (0, 15, 3)    points 3, 4
           branching edge    area 0   at (0, 15, 1.5)  points 1, 3

      Piece  Faces  Area  Center         Volume
      bone      11  7785  (60, 15, 1.5)  none (not closed)

      """,
    options: "--all",
  )
}

test "on an inside-out bone, a face is in the patch even if it has a copy" with scenarios {
  scan = text_of([backward(blade())]) + "f 1 4 3\n"
  expect_report(scan, """
    NOT SOUND: 5 defects in 3 places
      1 inside-out patch, 1 crossing, 3 branching edges
      8 points, 13 faces, 0 open edges

    Places, largest first (radius 6.18648)

    1. At (40, 20, 0), area 8100: 1 inside-out patch
         inside-out patch  area 8100  at (40, 20, 0)  faces 1, 2, 3, 4 and 8 more

    2. At (0, 10, 2), area 90: 1 crossing, 2 branching edges
         crossing        area 90  at (0, 10, 2)    faces 1, 13
         branching edge  area 0   at (0, 15, 3)    points 3, 4
         branching edge  area 0   at (0, 15, 1.5)  points 1, 3

    3. At (0, 0, 1.5), area 0: 1 branching edge
         branching edge  area 0  at (0, 0, 1.5)  points 1, 4

    Piece  Faces  Area  Center         Volume
    bone      13  8145  (60, 15, 1.5)  none (not closed)

    """)
}

test "a closed cube with a spike isn't sound, and its volume is unreliable" with scenarios {
  scan = text_of([cube_with_corner_at(9999.0)])
  expect_report(scan, """
    NOT SOUND: 1 defect in 1 place
      1 spike
      8 points, 12 faces, 0 open edges

    Places, largest first (radius 0.519615)

    1. At (3.6, 3.6, 2.4), area 102427: 1 spike
         spike  area 102427  at (3.6, 3.6, 2.4)  point 7

    Piece  Faces    Area  Center          Volume
    bone      12  102553  (3, 3, 4999.5)  60174 (unreliable: spike)

    """)
}

test "a shorter spike isn't found" with scenarios {
  scan = text_of([cube_with_corner_at(100.0)])
  expect_report(
    scan,
    """
      SOUND: no defects
        8 points, 12 faces, 0 open edges

      Piece  Faces     Area  Center      Volume
      bone      12  1161.21  (3, 3, 50)  780

      """,
    exit_code: 0,
  )
}

fn mirrored_bone() -> Mesh { backward(box("0 0 0", "90 60 45")) }
fn pore() -> Mesh { chip("30 21 15", "36 30 27") }

test "a mirrored bone keeps its cavity, whose wall is inside-out" with scenarios {
  scan = text_of([mirrored_bone(), pore()])
  expect_report(scan, """
    NOT SOUND: 2 defects in 2 places
      2 inside-out patches
      12 points, 16 faces, 0 open edges

    Places, largest first (radius 5.85769)

    1. At (30, 40, 0), area 24300: 1 inside-out patch
         inside-out patch  area 24300  at (30, 40, 0)  faces 1, 2, 3, 4 and 8 more

    2. At (32, 24, 19), area 187.292: 1 inside-out patch
         inside-out patch  area 187.292  at (32, 24, 19)  faces 13, 14, 15, 16

    Piece   Faces     Area  Center          Volume
    bone       12    24300  (45, 30, 22.5)  243000
    cavity      4  187.292  (33, 25.5, 21)  108

    """)
}

test "a speck in a mirrored bone is a fragment that's inside-out" with scenarios {
  scan = text_of([mirrored_bone(), backward(pore())])
  expect_report(scan, """
    NOT SOUND: 3 defects in 2 places
      2 inside-out patches, 1 loose fragment
      12 points, 16 faces, 0 open edges

    Places, largest first (radius 5.85769)

    1. At (30, 40, 0), area 24300: 1 inside-out patch
         inside-out patch  area 24300  at (30, 40, 0)  faces 1, 2, 3, 4 and 8 more

    2. At (32, 24, 19), area 374.584: 1 inside-out patch, 1 loose fragment
         inside-out patch  area 187.292  at (32, 24, 19)  faces 13, 14, 15, 16
         loose fragment    area 187.292  at (32, 24, 19)  faces 13, 14, 15, 16

    Piece     Faces     Area  Center          Volume
    bone         12    24300  (45, 30, 22.5)  243000
    fragment      4  187.292  (33, 25.5, 21)  108

    """)
}

test "a mirrored bone keeps its cavity even if it has a hole" with scenarios {
  scan = text_of([without(mirrored_bone(), [8]), pore()])
  expect_report(scan, """
    NOT SOUND: 3 defects in 3 places
      1 hole, 2 inside-out patches
      12 points, 15 faces, 3 open edges

    Places, largest first (radius 5.85769)

    1. At (30, 40, 0), area 22950: 1 inside-out patch
         inside-out patch  area 22950  at (30, 40, 0)  faces 1, 2, 3, 4 and 7 more

    2. At (90, 40, 15), area 1350: 1 hole
         hole  area 1350  at (90, 40, 15)  points 5, 7, 6

    3. At (32, 24, 19), area 187.292: 1 inside-out patch
         inside-out patch  area 187.292  at (32, 24, 19)  faces 12, 13, 14, 15

    Piece   Faces     Area  Center          Volume
    bone       11    22950  (45, 30, 22.5)  none (not closed)
    cavity      4  187.292  (33, 25.5, 21)  108

    """)
}

const chipped = """
  # A block with its top missing, one face flipped, and a speck above the gap.
  v 0 0 0
  v 30 0 0
  v 0 30 0
  v 30 30 0
  v 0 0 30
  v 30 0 30
  v 0 30 30
  v 30 30 30
  f 1 4 3
  f 1 4 2
  f 1 2 6
  f 1 6 5
  f 3 7 8
  f 3 8 4
  f 1 5 7
  f 1 7 3
  f 2 4 8
  f 2 8 6

  v 15 15 31
  v 15.6 15 31
  v 15 15.6 31
  v 15 15 31.6
  f 9 11 10
  f 9 10 12
  f 9 12 11
  f 10 11 12

  """

test "a mended copy gets the report that checking it gives, and a large hole stays" with scenarios {
  with_tool(() => {
    summary = """
      Mended up to area 4.5
        0 spare faces dropped, 1 speck dropped, 1 face turned, 0 holes filled (area 0)


      """
    report = """
      NOT SOUND: 1 defect in 1 place
        1 hole
        8 points, 10 faces, 4 open edges

      Places, largest first (radius 2.59808)

      1. At (15, 15, 30), area 900: 1 hole
           hole  area 900  at (15, 15, 30)  points 5, 7, 8, 6

      Piece  Faces  Area  Center        Volume
      bone      10  4500  (15, 15, 15)  none (not closed)

      """
    write_file("chipped.obj", chipped)
    expect run_command("chipped.obj --mend mended.obj")
      == CommandResult { exit_code: 1, stdout: summary + report }
    expect run_command("mended.obj") == CommandResult { exit_code: 1, stdout: report }
    expect read_file("chipped.obj") == chipped
  })
}

test "mending a mirrored bone keeps its cavity and a large fragment" with scenarios {
  (speck, bone) = (chip("20 30 70", "21 31 71"), box("0 0 0", "40 50 60"))
  (cavity, fragment) = (chip("10 10 10", "11 11 11"), chip("50 0 0", "56 9 12"))
  spare_faces = "f 5 6 10\nf 5 5 6\n"
  scan = text_of([backward(speck), backward(bone), cavity, backward(fragment)]) + spare_faces
  report = """
    Mended up to area 14.8
      2 spare faces dropped, 1 speck dropped, 20 faces turned, 0 holes filled (area 0)

    NOT SOUND: 1 defect in 1 place
      1 loose fragment
      16 points, 20 faces, 0 open edges

    Places, largest first (radius 4.38748)

    1. At (52, 3, 4), area 187.292: 1 loose fragment
         loose fragment  area 187.292  at (52, 3, 4)  faces 17, 18, 19, 20

    Piece     Faces     Area  Center              Volume
    bone         12    14800  (20, 25, 30)        120000
    fragment      4  187.292  (53, 4.5, 6)        108
    cavity        4  2.36603  (10.5, 10.5, 10.5)  0.166667

    """
  expect_report(scan, report, options: "--mend out.obj")
}

test "a spike stays, and doesn't raise the limit for specks" with scenarios {
  (speck, fragment) = (chip("-2 0 0", "-1.8 0.2 0.2"), chip("-4 0 0", "-3 1 1"))
  scan = text_of([cube_with_corner_at(9999.0), speck, fragment])
  report = """
    Mended up to area 0.126
      0 spare faces dropped, 1 speck dropped, 0 faces turned, 0 holes filled (area 0)

    NOT SOUND: 2 defects in 2 places
      1 loose fragment, 1 spike
      12 points, 16 faces, 0 open edges

    Places, largest first (radius 0.519615)

    1. At (3.6, 3.6, 2.4), area 102427: 1 spike
         spike  area 102427  at (3.6, 3.6, 2.4)  point 7

    2. At (-3.6667, 0.3333, 0.3333), area 2.36603: 1 loose fragment
         loose fragment  area 2.36603  at (-3.6667, 0.3333, 0.3333)  faces 13, 14, 15, 16

    Piece     Faces     Area  Center            Volume
    bone         12   102553  (3, 3, 4999.5)    60174 (unreliable: spike)
    fragment      4  2.36603  (-3.5, 0.5, 0.5)  0.166667

    """
  expect_report(scan, report, options: "--mend out.obj")
}

test "--radius, --all and --json apply to the report on the copy" with scenarios {
  with_tool(() => {
    flakes = List.filled_by(12, z => "v 90 0 {z}e-1\nv 99 0 {z}e-1\nv 90 9 {z}e-1\nf -3 -2 -1\n")
    scan = chipped + flakes.join("")
    options = "--radius 7 {each("", "--all")}"
    expect run_command("- --mend a.obj {options}", input: scan).stdout.cut_text("\n\n").1
      == run_command("a.obj {options}").stdout

    mended = run_command("- --mend b.obj --up-to 0.9 --json {options}", input: scan)
    summary = `"up_to":0.9,"spare_faces":0,"specks":1,"turned_faces":1,"filled_holes":0,`
      + `"filled_area":0`
    report = run_command("b.obj --json {options}").stdout.trim_suffix("}\n")
    expect mended == CommandResult { exit_code: 1, stdout: "{report},\"mended\":\{{summary}}}\n" }
  })
}

test "the copy is written even if nothing needed mending" with scenarios {
  with_tool(() => {
    scan = "\u{feff}" + tetrahedron.replace("\n", "\r\n")
    summary = "Mended up to area 0\n"
      + "  0 spare faces dropped, 0 specks dropped, 0 faces turned, 0 holes filled (area 0)\n\n"
    expect run_command("- --mend out.obj --up-to={each("0", "-0")}", input: scan)
      == CommandResult { stdout: summary + run_command("sound.obj").stdout }
    expect read_file("out.obj") == scan
  })
}

test "a bad scan or option ends with 2, and writes nothing" with scenarios {
  with_tool(() => {
    write_file("bad.obj", "{tetrahedron}f 1 2 x")
    write_file("collapsed.obj", "v 0 0 0\nv 0 0 0\nv 1 0 0\nf 1 2 3")
    dash = "- isn't accepted in place of a file. For a file with that name, write ./-"
    (command, message) = each(
      ("missing.obj --mend out.obj", "\"missing.obj\": no such file or folder"),
      ("bad.obj --mend out.obj", "line 9: a corner has to be a point's number"),
      ("collapsed.obj --weld --mend out.obj", "there are no triangles to inspect"),
      ("sound.obj --mend -", "--mend: {dash} (see --help)"),
      ("sound.obj --up-to 1", "--up-to needs --mend (see --help)"),
      (
        "sound.obj --mend out.obj --up-to -1",
        "--up-to: has to be an area of 0 or more (see --help)",
      ),
      ("sound.obj --mend out.obj --up-to nan", "--up-to {not_a_number}"),
      ("sound.obj --mend out.obj --up-to inf", "--up-to {not_a_number}"),
      ("sound.obj --mend out.obj --up-to x", "--up-to {not_a_number}"),
    )
    expect run_command(command) == refusal(2, message)
    expect file_names() == ["bad.obj", "collapsed.obj", "sound.obj"]
  })
}

fn file_names() -> List<Text> {
  scenarios.main_host().edit_disk(disk => disk.files.keys().sorted())
}

test "a file that exists is never replaced, even if it's the scan" with scenarios {
  with_tool(() => {
    write_file("chipped.obj", chipped)
    out = each("chipped.obj", "sound.obj")
    expect run_command("chipped.obj --mend {out} --up-to 900")
      == refusal(3, "{unwritten}: \"{out}\": it already exists")
    expect read_file("chipped.obj") == chipped and read_file("sound.obj") == tetrahedron
  })
}

test "a full disk ends with 3, and leaves no report and no file" with scenarios {
  with_tool(() => {
    scenarios.main_host().edit_disk(disk => disk.free_bytes = 10)
    expect run_command("sound.obj --mend out.obj")
      == refusal(3, "{unwritten}: \"out.obj\": the disk is full")
    expect file_names() == ["sound.obj"]
  })
}

test "whatever fails, the copy is whole or missing" with scenarios {
  with_tool(() => scenarios.check_all_or_nothing("sound.obj --mend out.obj"))
}

test "two runs that name one copy don't both write it" with scenarios {
  with_tool(() => {
    write_file("chipped.obj", chipped)
    scenarios.check_concurrent("sound.obj --mend out.obj", "chipped.obj --mend out.obj")
  })
}

test "a hole stays open if something passes through it" with scenarios {
  scan = text_of([without(box("0 0 0", "20 30 10"), [0, 1, 8, 9]), box("10 13 3", "50 17 7")])
  report = """
    Mended up to area 400
      0 spare faces dropped, 0 specks dropped, 0 faces turned, 1 hole filled (area 300)

    NOT SOUND: 2 defects in 2 places
      1 hole, 1 loose fragment
      16 points, 22 faces, 4 open edges

    Places, largest first (radius 1.87083)

    1. At (36.6667, 14.3333, 3), area 672: 1 loose fragment
         loose fragment  area 672  at (36.6667, 14.3333, 3)  faces 9, 10, 11, 12 and 8 more

    2. At (20, 15, 5), area 300: 1 hole
         hole  area 300  at (20, 15, 5)  points 5, 8, 7, 6

    Piece     Faces  Area  Center       Volume
    bone         10  1900  (10, 15, 5)  none (not closed)
    fragment     12   672  (30, 15, 5)  640

    """
  expect_report(scan, report, options: "--mend out.obj --up-to 400")
}

test "a larger limit gets the block a lid, and makes it sound" with scenarios {
  with_tool(() => {
    expected = """
      Mended up to area 900
        0 spare faces dropped, 1 speck dropped, 1 face turned, 1 hole filled (area 900)

      SOUND: no defects
        8 points, 12 faces, 0 open edges

      Piece  Faces  Area  Center        Volume
      bone      12  5400  (15, 15, 15)  27000

      """
    expect run_command("- --mend whole.obj --up-to 900", input: chipped)
      == CommandResult { stdout: expected }
  })
}

const l_block = """
  # An L-shaped block with no top.
  mtllib block.mtl
  v 0 0 0 0.8 0.7 0.5
  v 10 0 0 0.8 0.7 0.5
  v 20 0 0 0.8 0.7 0.5
  v 20 10 0 0.8 0.7 0.5
  v 10 10 0 0.8 0.7 0.5
  v 10 20 0 0.8 0.7 0.5
  v 0 20 0 0.8 0.7 0.5
  v 0 0 15 0.8 0.7 0.5
  v 10 0 15 0.8 0.7 0.5
  v 20 0 15 0.8 0.7 0.5
  v 20 10 15 0.8 0.7 0.5
  v 10 10 15 0.8 0.7 0.5
  v 10 20 15 0.8 0.7 0.5
  v 0 20 15 0.8 0.7 0.5
  v 0 0 0 0.8 0.7 0.5
  v 10 0 0 0.8 0.7 0.5
  v 20 0 0 0.8 0.7 0.5
  v 20 10 0 0.8 0.7 0.5
  v 10 10 0 0.8 0.7 0.5
  v 10 20 0 0.8 0.7 0.5
  v 0 20 0 0.8 0.7 0.5
  vt 0 0
  vt 1 0
  vt 0 1
  vn 0 0 -1
  g walls
  usemtl bone
  f 1/1 2/2 9/3
  f 1/1 9/2 8/3
  f 2/1 3/2 10/3
  f 9/1 10/2 2/3
  f 3/1 4/2 11/3
  f 3/1 11/2 10/3
  f 4/1 5/2 12/3
  f 4/1 12/2 11/3
  f 5/1 6/2 13/3
  f 5/1 13/2 12/3
  f 6/1 7/2 14/3
  f 6/1 14/2 13/3
  f 7/1 1/2 8/3
  f 7/1 8/2 14/3
  g floor
  f 19/1/1 16/2/1 15/3/1
  f 18/1/1 17/2/1 16/3/1
  f 19/1/1 18/2/1 16/3/1
  f 21/1/1 19/2/1 15/3/1
  f 21/1/1 20/2/1 19/3/1

  """

test "a welded block gets a concave lid, and keeps its colors, groups and materials"
    with scenarios {
  with_tool(() => {
    expected = """
      Mended up to area 350
        0 spare faces dropped, 0 specks dropped, 1 face turned, 1 hole filled (area 300)

      SOUND: no defects
        14 points, 24 faces, 0 open edges

      Piece  Faces  Area  Center         Volume
      bone      24  1800  (10, 10, 7.5)  4500

      """
    expect run_command("- --weld --mend out.obj --up-to 350", input: l_block)
      == CommandResult { stdout: expected }

    written = read_file("out.obj") else panic("the copy was written")
    (bone, some(lid)) = written.cut_text("g filled\n") else panic("the lid has a group")
    expect bone.lines()[..16] == l_block.lines()[..16] and lid.lines().size == 5
    expect bone.contains("vn 0 0 -1\ng walls\nusemtl bone\n") and bone.contains("f 9/1 2/3 10/2\n")
    expect bone.contains("g floor\nf 5/1/1 2/2/1 1/3/1\n")
  })
}

fn expect_seam_stops_mending(scan: Str, options: Str = "") {
  with_tool(() => {
    expect run_command("- --mend out.obj {options}", input: scan) == refusal(2, unjoined_seam)
    expect file_names() == ["sound.obj"]
  })
}

// Its tip is four faces, which are on their own copies of four points.
fn spine() -> Mesh {
  tip = listed("3000 0 0, 3000 2 0, 3000 2 2, 3000 0 2, 3002 1 1", "1 2 5, 2 3 5, 3 4 5, 4 1 5")
  together([without(box("0 0 0", "3000 2 2"), [8, 9]), tip])
}

test "a spine whose tip is on a seam is mended only with --weld, and keeps its tip" with scenarios {
  with_tool(() => {
    write_file("spine.obj", text_of([spine()]))
    expect run_command("spine.obj --mend out.obj") == refusal(2, unjoined_seam)
    expect file_names() == ["sound.obj", "spine.obj"]

    expected = """
      Mended up to area 24.0129
        0 spare faces dropped, 0 specks dropped, 0 faces turned, 0 holes filled (area 0)

      SOUND: no defects
        9 points, 14 faces, 0 open edges

      Piece  Faces     Area  Center        Volume
      bone      14  24012.9  (1501, 1, 1)  12002.7

      """
    expect run_command("spine.obj --mend out.obj --weld") == CommandResult { stdout: expected }

    // The seam is what's reported, though OUT now exists too.
    written = read_file("out.obj")
    expect run_command("spine.obj --mend out.obj") == refusal(2, unjoined_seam)
    expect read_file("out.obj") == written
  })
}

test "a scan whose faces each have their own points is refused, with no JSON" with scenarios {
  points = "0 0 0, 0 4 0, 3 0 0, 0 0 0, 3 0 0, 0 0 5, 3 0 0, 0 4 0, 0 0 5, 0 0 0, 0 0 5, 0 4 0"
  expect_seam_stops_mending(obj_text(points, "1 2 3, 4 5 6, 7 8 9, 10 11 12"), "--up-to 20 --json")
}

test "copies don't hide a seam, and it's refused even at a limit of 0" with scenarios {
  twice = Mesh { ..spine(), triangles: spine().triangles + spine().triangles }
  expect_seam_stops_mending(text_of([twice]), "--up-to 0")
}

test "a slit in one piece is a seam, though its sides share their ends" with scenarios {
  scan = text_of([block()])
    .replace("v 30 0 30\n", "v 30 0 30\nv 30 30 30\n")
    .replace("f 5 6 7\nf 5 7 8", "f 5 6 9\nf 5 9 8")
  expect_seam_stops_mending(scan)
}

test "loose faces that lie on each other have a seam, though the bone has none" with scenarios {
  expect_seam_stops_mending(chipped + "v 90 0 0\nv 99 0 0\nv 90 9 0\nf -3 -2 -1\n".repeat(12))
}

test "a speck whose doubled points make no seam is still dropped" with scenarios {
  // One touches the block's corner, and the other lies on one of its faces.
  (speck, option, limit) = each(
    (chip("30 30 30", "31 31 31"), "", "5.4"),
    (listed("0 0 0, 0 0 30, 0 30 30", "1 2 3"), "--up-to 450", "450"),
  )
  report = """
    Mended up to area {limit}
      0 spare faces dropped, 1 speck dropped, 0 faces turned, 0 holes filled (area 0)

    SOUND: no defects
      8 points, 12 faces, 0 open edges

    Piece  Faces  Area  Center        Volume
    bone      12  5400  (15, 15, 15)  27000

    """
  expect_report(text_of([block(), speck]), report, "--mend out.obj {option}", exit_code: 0)
}

fn faces_of(mesh: Mesh) -> List<Face> { mesh.triangles.map(triangle => mesh.face_of(triangle)) }

test "any copy that's made of a sound bone has just its faces, wherever its seams are" (
  shape: samples.Shape,
  seams: samples.Seams,
  seed: u32,
) with scenarios {
  set_time_limit(120s)
  var rng = random.new(seed)
  bone = samples.thin_bone(shape, edit rng)
  var scan = samples.with_seams(bone, seams, edit rng)
  if rng.chance(0.25) { scan = samples.with_copies(scan, edit rng) }
  limit = ["", "--up-to 0", "--up-to 10", "--up-to 1e9"][rng.below(4)]
  with_tool(() => {
    write_file("scan.obj", text_of([scan]))
    for out, weld in Map.of_pairs([("apart.obj", ""), ("welded.obj", "--weld")]) {
      result = run_command("scan.obj --mend {out} {weld} {limit}")
      match read_file(out) {
        some(written) => expect faces_of(obj.parse(written)) == faces_of(bone)
        none => expect weld == "" and result == refusal(2, unjoined_seam)
      }
    }
  })
}

// A block with a speck, and a hole that's too large for the default limit.
const specked_block =
  text_of([without(box("0 0 0", "40 20 10"), [9]), chip("10 10 12", "11 11 13")])

const specked_report = """
  Mended up to area 2.7
    0 spare faces dropped, 1 speck dropped, 0 faces turned, 0 holes filled (area 0)

  NOT SOUND: 1 defect in 1 place
    1 hole
    8 points, 11 faces, 3 open edges

  Places, largest first (radius 2.29129)

  1. At (40, 6.6667, 6.6667), area 100: 1 hole
       hole  area 100  at (40, 6.6667, 6.6667)  points 7, 5, 8

  Piece  Faces  Area  Center       Volume
  bone      11  2700  (20, 10, 5)  none (not closed)

  """

const not_a_scan = "This was never a scan.\n".repeat(20)

test "a second try at a limit takes the first one's place, but only with --replace" with scenarios {
  with_tool(() => {
    write_file("block.obj", specked_block)
    expect run_command("block.obj --mend out.obj --replace")
      == CommandResult { exit_code: 1, stdout: specked_report }
    expect run_command("block.obj --mend out.obj --up-to 100")
      == refusal(3, "{unwritten}: \"out.obj\": it already exists")

    summary = """
      Mended up to area 100
        0 spare faces dropped, 1 speck dropped, 0 faces turned, 1 hole filled (area 100)


      """
    report = """
      SOUND: no defects
        8 points, 12 faces, 0 open edges

      Piece  Faces  Area  Center       Volume
      bone      12  2800  (20, 10, 5)  8000

      """
    expect run_command("block.obj --mend out.obj --up-to 100 --replace")
      == CommandResult { stdout: summary + report }

    points = "0 0 0, 6 0 0, 0 6 0, 0 0 6, 0 0 0, 6 0 0, 0 6 0"
    write_file("seam.obj", obj_text(points, "5 7 6, 1 2 4, 2 3 4, 1 4 3"))
    expect run_command("seam.obj --mend out.obj --replace") == refusal(2, unjoined_seam)
    expect run_command("out.obj") == CommandResult { stdout: report }
  })
}

test "a scan from standard input replaces a file that was never a scan" with scenarios {
  with_tool(() => {
    write_file("out.obj", not_a_scan)
    expect run_command("- --replace --mend out.obj", input: specked_block)
      == CommandResult { exit_code: 1, stdout: specked_report }
  })
}

test "whatever OUT held, the copy and the report are as if it hadn't existed" with scenarios {
  with_tool(() => {
    write_file("block.obj", specked_block)
    if each(none, some(""), some(not_a_scan), some(specked_block)) is some(held) {
      write_file("out.obj", held)
    }

    command = "block.obj {each("", "--json", "--up-to 100")} --mend"
    expect run_command("{command} out.obj --replace") == run_command("{command} fresh.obj")
    expect read_file("out.obj") == read_file("fresh.obj")
    expect file_names() == ["block.obj", "fresh.obj", "out.obj", "sound.obj"]
  })
}

test "--replace needs --mend" with scenarios {
  with_tool(() => {
    expect run_command("sound.obj --replace") == refusal(2, "--replace needs --mend (see --help)")
  })
}

test "the old OUT stays if the scan can't be read" with scenarios {
  with_tool(() => {
    write_file("out.obj", not_a_scan)
    write_file("bad.obj", "{tetrahedron}f 1 2 x")
    (scan, message) = each(
      ("missing.obj", "\"missing.obj\": no such file or folder"),
      ("bad.obj", "line 9: a corner has to be a point's number"),
      ("out.obj", "line 1: expected a point (v X Y Z) or a triangle (f A B C)"),
    )
    expect run_command("{scan} --mend out.obj --replace") == refusal(2, message)
    expect read_file("out.obj") == not_a_scan
  })
}

test "a folder isn't replaced" with scenarios {
  with_tool(() => {
    write_file("block.obj", specked_block)
    write_file("copies/label.txt", "Tray 4\n")
    expect run_command("block.obj --mend copies --replace")
      == refusal(3, "{unwritten}: \"copies\": it's a folder")
    expect read_file("copies/label.txt") == "Tray 4\n"
  })
}

test "the old OUT stays if the disk is full" with scenarios {
  with_tool(() => {
    write_file("out.obj", not_a_scan)
    scenarios.main_host().edit_disk(disk => disk.free_bytes = 10)
    expect run_command("sound.obj --mend out.obj --replace")
      == refusal(3, "{unwritten}: \"out.obj\": the disk is full")
    expect read_file("out.obj") == not_a_scan and file_names() == ["out.obj", "sound.obj"]
  })
}

test "--replace never replaces the scan, however it's spelled" with scenarios {
  with_tool(() => {
    write_file("tray/block.obj", specked_block)
    out = each(
      "tray/block.obj",
      "./tray/block.obj",
      "tray/../tray/block.obj",
      "/here/tray/block.obj",
    )
    expect run_command("tray/block.obj --mend {out} --replace")
      == refusal(3, "{unwritten}: OUT is the scan's own file, which is never replaced")
    expect read_file("tray/block.obj") == specked_block
  })
}

test "whatever fails, OUT is the whole old file or the whole new copy" with scenarios {
  with_tool(() => {
    write_file("out.obj", not_a_scan)
    scenarios.check_all_or_nothing("sound.obj --mend out.obj --replace")
  })
}

test "two runs that name one copy act as if they took turns, if one may replace it" with scenarios {
  with_tool(() => {
    write_file("chipped.obj", chipped)
    if each(false, true) { write_file("out.obj", not_a_scan) }
    (first, second) = each(("--replace", "--replace"), ("--replace", ""), ("", "--replace"))

    // A run gives way to one without --replace that's in the middle of making OUT.
    busy: List<Text> = if first == "" { ["busy"] } else { [] }
    scenarios.check_concurrent(
      "sound.obj --mend out.obj {first}",
      "chipped.obj --mend out.obj {second}",
      busy: busy,
    )
  })
}

test "a tooth above a coarse turntable stays, and a speck beside it goes" with scenarios {
  var tooth = without(box("100 100 12", "104 104 16"), [6, 7])
  tooth.points.push(vec3(102.0, 102.0, 19.0))
  for (a, b) in [(3, 7), (7, 6), (6, 2), (2, 3)] { samples.add(edit tooth, u32(a), u32(b), 8) }
  copies = "f 18 21 20\nf 18 20 19\nf 18 19 23\n"
  scan = text_of([box("0 0 0", "300 300 10"), tooth, box("200 200 12", "202 202 14")]) + copies
  report = """
    Mended up to area 192
      3 spare faces dropped, 1 speck dropped, 0 faces turned, 0 holes filled (area 0)

    NOT SOUND: 1 defect in 1 place
      1 loose fragment
      17 points, 26 faces, 0 open edges

    Places, largest first (radius 21.2191)

    1. At (102, 100.667, 17), area 108.844: 1 loose fragment
         loose fragment  area 108.844  at (102, 100.667, 17)  faces 13, 14, 15, 16 and 10 more

    Piece     Faces     Area  Center            Volume
    bone         12   192000  (150, 150, 5)     900000
    fragment     14  108.844  (102, 102, 15.5)  80

    """
  expect_report(scan, report, options: "--mend out.obj")
}

test "a failed measurement in Windows' spelling is refused as nan is" with scenarios {
  (corner, failed, options) =
    each(("30 30 30", "30 30 1.#QNAN0", ""), ("0 0 30", "0 0 -1.#IND00", "--mend out.obj"))
  scan = text_of([block()]).replace("v {corner}\n", "v {failed}\n")
  line = if options == "" { 7 } else { 4 }
  with_tool(() => {
    expect run_command("- {options}", input: scan)
      == refusal(2, "line {line}: a point needs three numbers, as in: v 1.5 0 -2")
    expect file_names() == ["sound.obj"]
  })
}

test "such a spelling is no fault in a color, a normal or a comment" with scenarios {
  points = "0 0 0, 0 30 0 0.5 0.5 1.#QNAN0, 0 30 30, 0. 0. 30. # was 1.#INF00, 30 0 0, 30 30 0, "
    + "30 30 30#top\nvn -1.#IND00 -1.#IND00 -1.#IND00, 30 0 30"
  report = """
    SOUND: no defects
      8 points, 12 faces, 0 open edges

    Piece  Faces  Area  Center        Volume
    bone      12  5400  (15, 15, 15)  27000

    """
  expect_report(obj_text(points, scans.box_faces), report, exit_code: 0)
}

test "a cavity that breaks through the skin is a crossing, and stays a cavity" with scenarios {
  // Its first faces are the ones outside the bone.
  cavity = only(box("24 6 -1", "34 16 29"), [2, 3, 0, 1, 4, 5, 8, 9, 10, 11, 6, 7])
  scan = text_of([box("0 0 0", "40 40 40"), backward(cavity)])
  report = """
    NOT SOUND: 1 defect in 1 place
      1 crossing
      16 points, 24 faces, 0 open edges

    Places, largest first (radius 3.4641)

    1. At (24, 9.3333, 19), area 2000: 1 crossing
         crossing  area 2000  at (24, 9.3333, 19)  faces 4, 15, 16, 17 and 5 more

    Piece   Faces  Area  Center        Volume
    bone       12  9600  (20, 20, 20)  64000 (unreliable: faces cross)
    cavity     12  1400  (29, 11, 14)  3000 (unreliable: faces cross)

    """
  expect_report(scan, report)
}

test "mending keeps two cavities that overlap" with scenarios {
  first = backward(box("18 18 18", "19 19 19"))
  second = backward(box("18.75 18.125 18.625", "19.75 18.625 18.875"))
  scan =
    text_of([box("0 0 0", "40 40 40"), first, only(second, [0, 1, 2, 3, 4, 5, 6, 7, 10, 11, 8, 9])])
  report = """
    Mended up to area 9.6
      0 spare faces dropped, 0 specks dropped, 0 faces turned, 0 holes filled (area 0)

    NOT SOUND: 1 defect in 1 place
      1 crossing
      24 points, 36 faces, 0 open edges

    Places, largest first (radius 3.4641)

    1. At (19.0833, 18.625, 18.7917), area 2.5: 1 crossing
         crossing  area 2.5  at (19.0833, 18.625, 18.7917)  faces 21, 22, 27, 28 and 6 more

    Piece   Faces  Area  Center                  Volume
    bone       12  9600  (20, 20, 20)            64000
    cavity     12     6  (18.5, 18.5, 18.5)      1 (unreliable: faces cross)
    cavity     12  1.75  (19.25, 18.375, 18.75)  0.125 (unreliable: faces cross)

    """
  expect_report(scan, report, options: "--mend out.obj")
}

test "a stray patch above the bone is one loose fragment, and the cavities beneath it stay"
    with scenarios {
  (small, large) = (box("20 20 37", "21 21 38"), box("10 10 34", "14 14 38"))
  patch = without(box("-1 -1 29", "41 41 41"), [2, 3])
  scan = text_of([box("0 0 0", "40 40 40"), backward(small), backward(large), patch])
  report = """
    Mended up to area 9.6
      0 spare faces dropped, 0 specks dropped, 0 faces turned, 0 holes filled (area 0)

    NOT SOUND: 2 defects in 2 places
      1 hole, 1 loose fragment
      32 points, 46 faces, 4 open edges

    Places, largest first (radius 3.4641)

    1. At (13, 13, 41), area 3780: 1 loose fragment
         loose fragment  area 3780  at (13, 13, 41)  faces 37, 38, 39, 40 and 6 more

    2. At (20, 20, 29), area 1764: 1 hole
         hole  area 1764  at (20, 20, 29)  points 25, 29, 30, 26

    Piece     Faces  Area  Center              Volume
    bone         12  9600  (20, 20, 20)        64000
    fragment     10  3780  (20, 20, 35)        none (not closed)
    cavity       12    96  (12, 12, 36)        64
    cavity       12     6  (20.5, 20.5, 37.5)  1

    """
  expect_report(scan, report, options: "--mend out.obj")
}

// The point that's so many steps around a square of side 125.
fn around_square(steps: Int) -> Text {
  along = steps % 125
  ["{along} 0", "125 {along}", "{125 - along} 125", "0 {125 - along}"][steps / 125]
}

test "a rod in 500 strips has no spikes" with scenarios {
  rim = List.filled_by(500, strip => "{around_square(strip)} 0, {around_square(strip)} 2000")
  strips = List.filled_by(500, strip => {
    (own, next) = (3 + 2 * strip, 3 + (strip + 1) % 500 * 2)
    "1 {next} {own}, {own} {next} {next + 1}, {own} {next + 1} {own + 1}, 2 {own + 1} {next + 1}"
  })

  report = """
    SOUND: no defects
      1,002 points, 2,000 faces, 0 open edges

    Piece  Faces         Area  Center              Volume
    bone   2,000  1.03125e+06  (62.5, 62.5, 1000)  3.125e+07

    """
  scan = obj_text("60 60 0, 60 60 2000, {rim.join(", ")}", strips.join(", "))
  expect_report(scan, report, exit_code: 0)
}
