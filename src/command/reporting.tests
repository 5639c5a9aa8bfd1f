// What a report lists, as text and as JSON.
import server/scenarios { CommandResult, run_command, start_command }
import ../main { expect_report, with_tool }
import ../samples { without }
import ./scans { block, box, chip, obj_text, text_of }

with scenarios

test "a tunnel with a complete wall is no hole, and isn't in the volume" {
  points = "0 0 0, 30 0 0, 30 30 0, 0 30 0, 0 0 10, 30 0 10, 30 30 10, 0 30 10, 10 10 10, "
    + "20 10 10, 20 20 10, 10 20 10, 10 10 0, 20 10 0, 20 20 0, 10 20 0"
  faces = "1 2 6, 1 6 5, 2 3 7, 2 7 6, 3 4 8, 3 8 7, 4 1 5, 4 5 8, 5 6 10, 5 10 9, 6 7 11, "
    + "6 11 10, 7 8 12, 7 12 11, 8 5 9, 8 9 12, 9 10 14, 9 14 13, 10 11 15, 10 15 14, "
    + "11 12 16, 11 16 15, 12 9 13, 12 13 16, 13 14 2, 13 2 1, 14 15 3, 14 3 2, 15 16 4, "
    + "15 4 3, 16 13 1, 16 1 4"
  report = """
    SOUND: no defects
      16 points, 32 faces, 0 open edges

    Piece  Faces  Area  Center       Volume
    bone      32  3200  (15, 15, 5)  8000

    """
  expect_report(obj_text(points, faces), report, exit_code: 0)
}

test "a defect is in the JSON, and makes the exit code 1" {
  with_tool(() => {
    at = `"at":{"x":1,"y":1,"z":0},"area":4.5`
    expected = `{"is_sound":false,"point_count":3,"face_count":1,"open_edge_count":3,"radius":2,`
      + `"pieces":[{"role":"bone","face_count":1,"center":{"x":1.5,"y":1.5,"z":0},`
      + `"size":{"x":3,"y":3,"z":0},"area":4.5,"is_closed":false,"has_crossings":false,`
      + `"has_spikes":false}],"places":[{`
      + at
      + `,"defects":[{"kind":"hole",`
      + at
      + `,"points":[1,3,2],"faces":[]}]}]}`
    expect run_command("--json --radius 2 -", input: "v 0 0 0\nv 3 0 0\nv 0 3 0\nf 1 2 3")
      == CommandResult { exit_code: 1, stdout: "{expected}\n" }
  })
}

test "holes within the radius share a place, and the JSON lists each one's rim" {
  scan = text_of([without(box("0 0 0", "12 6 3"), [3, 4])])
  json = `{"is_sound":false,"point_count":8,"face_count":10,"open_edge_count":6,"radius":6,`
    + `"pieces":[{"role":"bone","face_count":10,"center":{"x":6,"y":3,"z":1.5},"size":{"x":12,`
    + `"y":6,"z":3},"area":198,"is_closed":false,"has_crossings":false,"has_spikes":false}],`
    + `"places":[{"at":{"x":8,"y":2,"z":0},"area":54,"defects":[{"kind":"hole","at":{"x":8,`
    + `"y":2,"z":0},"area":36,"points":[1,5,6],"faces":[]},{"kind":"hole","at":{"x":4,"y":6,`
    + `"z":2},"area":18,"points":[2,7,3],"faces":[]}]}]}`
  expect_report(scan, "{json}\n", options: "--json --radius 6")
}

test "the rarer defects are each listed, and doubled points come with advice" {
  flap = "v 15 -8 -6\nf 1 5 13\n"
  scan = text_of([block(), chip("30 30 30", "33 33 33")]) + flap + "f 4 4 8\n"
  expect_report(scan, """
    NOT SOUND: 6 defects in 5 places
      1 loose fragment, 2 open flap edges, 1 branching edge, 1 face with no area, 1 doubled point
      13 points, 18 faces, 2 open edges
      Doubled points can leave a seam open. Try --weld, which treats them as one.

    Places, largest first (radius 3.01662)

    1. At (31, 31, 31), area 21.2942: 1 loose fragment, 1 doubled point
         loose fragment  area 21.2942  at (31, 31, 31)  faces 13, 14, 15, 16
         doubled point   area 0        at (30, 30, 30)  points 7, 9

    2. At (22.5, -4, -3), area 0: 1 open flap edge
         open flap edge  area 0  at (22.5, -4, -3)  points 5, 13

    3. At (7.5, -4, -3), area 0: 1 open flap edge
         open flap edge  area 0  at (7.5, -4, -3)  points 1, 13

    4. At (15, 0, 0), area 0: 1 branching edge
         branching edge  area 0  at (15, 0, 0)  points 1, 5

    5. At (0, 0, 30), area 0: 1 face with no area
         face with no area  area 0  at (0, 0, 30)  face 18

    Piece     Faces     Area  Center              Volume
    bone         13     5550  (15, 11, 12)        none (not closed)
    fragment      4  21.2942  (31.5, 31.5, 31.5)  4.5

    """)
}

test "a brief report lists the largest defects and pieces, and counts the rest" {
  crumbs = List.filled_by(11, nth => {
    (x, size) = (40 * nth, 33 - 3 * nth)
    chip("{x} 0 110", "{x + size} {size} {110 + size}")
  })

  report = """
    NOT SOUND: 11 defects in 1 place
      11 loose fragments
      52 points, 56 faces, 0 open edges

    Places, largest first (radius 500)

    1. At (11, 11, 121), area 10774.9: 11 loose fragments
         loose fragment  area 2576.6   at (11, 11, 121)  faces 13, 14, 15, 16
         loose fragment  area 2129.42  at (50, 10, 120)  faces 17, 18, 19, 20
         loose fragment  area 1724.83  at (89, 9, 119)   faces 21, 22, 23, 24
         ... and 8 more defects (see --all)

    Piece     Faces     Area  Center                Volume
    bone         12    60000  (50, 50, 50)          1e+06
    fragment      4   2576.6  (16.5, 16.5, 126.5)   5989.5
    fragment      4  2129.42  (55, 15, 125)         4500
    fragment      4  1724.83  (93.5, 13.5, 123.5)   3280.5
    fragment      4  1362.83  (132, 12, 122)        2304
    fragment      4  1043.42  (170.5, 10.5, 120.5)  1543.5
    fragment      4  766.592  (209, 9, 119)         972
    fragment      4  532.356  (247.5, 7.5, 117.5)   562.5
    fragment      4  340.708  (286, 6, 116)         288
    fragment      4  191.648  (324.5, 4.5, 114.5)   121.5
    ... and 2 more pieces (see --all)

    """
  expect_report(text_of([box("0 0 0", "100 100 100")] + crumbs), report, options: "--radius 500")
}

test "a report that can't be written ends with 3" {
  with_tool(() => {
    process = start_command("sound.obj")
    process.close_output()
    expect process.wait_for_exit(1m) == 3
  })
}
