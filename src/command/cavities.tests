// Which shells are called cavities, and that mending keeps them.
import server/scenarios
import ../main { expect_report }
import ../mesh { Mesh }
import ../samples { only, without }
import ./scans { backward, box, chip, inward_rib_faces, listed, text_of }

with scenarios

test "a narrow cavity with a gap in its wall is still a cavity" {
  rings = [30, 90, 120, 330].map(x => "{x} 12 18, {x} 18 18, {x} 18 24, {x} 12 24")
  bone = only(box("0 0 0", "360 60 60"), [0, 1, 2, 3, 4, 5, 6, 7, 10, 11, 8, 9])
  scan = text_of([bone, listed(rings.join(", "), inward_rib_faces)])
  expect_report(scan, """
    NOT SOUND: 1 defect in 1 place
      1 hole
      24 points, 38 faces, 4 open edges

    Places, largest first (radius 18.4932)

    1. At (105, 15, 18), area 180: 1 hole
         hole  area 180  at (105, 15, 18)  points 13, 17, 18, 14

    Piece   Faces   Area  Center         Volume
    bone       12  93600  (180, 30, 30)  1.296e+06
    cavity     26   7092  (180, 15, 21)  none (not closed)

    """)
}

fn mirrored_bone() -> Mesh { backward(box("0 0 0", "90 60 45")) }
fn pore() -> Mesh { chip("30 21 15", "36 30 27") }

test "a mirrored bone keeps its cavity, whose wall is inside-out" {
  scan = text_of([mirrored_bone(), pore()])
  expect_report(scan, """
    NOT SOUND: 2 defects in 2 places
      2 inside-out patches
      12 points, 16 faces, 0 open edges

    Places, largest first (radius 5.85769)

    1. At (30, 40, 0), area 24300: 1 inside-out patch
         inside-out patch  area 24300  at (30, 40, 0)  faces 1, 2, 3, 4 and 8 more

    2. At (32, 24, 19), area 187.292: 1 inside-out patch
         inside-out patch  area 187.292  at (32, 24, 19)  faces 13, 14, 15, 16

    Piece   Faces     Area  Center          Volume
    bone       12    24300  (45, 30, 22.5)  243000
    cavity      4  187.292  (33, 25.5, 21)  108

    """)
}

test "a speck in a mirrored bone is a fragment that's inside-out" {
  scan = text_of([mirrored_bone(), backward(pore())])
  expect_report(scan, """
    NOT SOUND: 3 defects in 2 places
      2 inside-out patches, 1 loose fragment
      12 points, 16 faces, 0 open edges

    Places, largest first (radius 5.85769)

    1. At (30, 40, 0), area 24300: 1 inside-out patch
         inside-out patch  area 24300  at (30, 40, 0)  faces 1, 2, 3, 4 and 8 more

    2. At (32, 24, 19), area 374.584: 1 inside-out patch, 1 loose fragment
         inside-out patch  area 187.292  at (32, 24, 19)  faces 13, 14, 15, 16
         loose fragment    area 187.292  at (32, 24, 19)  faces 13, 14, 15, 16

    Piece     Faces     Area  Center          Volume
    bone         12    24300  (45, 30, 22.5)  243000
    fragment      4  187.292  (33, 25.5, 21)  108

    """)
}

test "a mirrored bone keeps its cavity even if it has a hole" {
  scan = text_of([without(mirrored_bone(), [8]), pore()])
  expect_report(scan, """
    NOT SOUND: 3 defects in 3 places
      1 hole, 2 inside-out patches
      12 points, 15 faces, 3 open edges

    Places, largest first (radius 5.85769)

    1. At (30, 40, 0), area 22950: 1 inside-out patch
         inside-out patch  area 22950  at (30, 40, 0)  faces 1, 2, 3, 4 and 7 more

    2. At (90, 40, 15), area 1350: 1 hole
         hole  area 1350  at (90, 40, 15)  points 5, 7, 6

    3. At (32, 24, 19), area 187.292: 1 inside-out patch
         inside-out patch  area 187.292  at (32, 24, 19)  faces 12, 13, 14, 15

    Piece   Faces     Area  Center          Volume
    bone       11    22950  (45, 30, 22.5)  none (not closed)
    cavity      4  187.292  (33, 25.5, 21)  108

    """)
}

test "a cavity between the two halves of a cut skin is still a cavity" {
  lower = without(box("0 0 0", "42 42 18"), [6, 7])
  upper = without(box("0 0 20", "42 42 44"), [2, 3])
  scan = text_of([lower, upper, backward(box("20 20 18.5", "21 21 19.5"))])
  expect_report(scan, """
    NOT SOUND: 3 defects in 2 places
      2 holes, 1 loose fragment
      24 points, 32 faces, 8 open edges

    Places, largest first (radius 3.20312)

    1. At (14, 28, 0), area 4788: 1 loose fragment
         loose fragment  area 4788  at (14, 28, 0)  faces 1, 2, 3, 4 and 6 more

    2. At (21, 21, 18), area 3528: 2 holes
         hole  area 1764  at (21, 21, 18)  points 3, 7, 8, 4
         hole  area 1764  at (21, 21, 20)  points 9, 13, 14, 10

    Piece     Faces  Area  Center            Volume
    bone         10  5796  (21, 21, 32)      none (not closed)
    fragment     10  4788  (21, 21, 9)       none (not closed)
    cavity       12     6  (20.5, 20.5, 19)  1

    """)
}

test "a shell in a cavity's hollow is a fragment, and a fragment may have a cavity" {
  scan = text_of([
    box("0 0 0", "60 60 60"),
    backward(box("15 15 15", "45 45 45")),
    backward(chip("27 27 27", "30 30 30")),
    box("75 0 0", "87 9 6"),
    backward(box("78 3 2", "80 5 4")),
  ])
  expect_report(scan, """
    NOT SOUND: 3 defects in 2 places
      1 inside-out patch, 2 loose fragments
      36 points, 52 faces, 0 open edges

    Places, largest first (radius 5.19615)

    1. At (79, 6, 0), area 468: 1 loose fragment
         loose fragment  area 468  at (79, 6, 0)  faces 29, 30, 31, 32 and 8 more

    2. At (28, 28, 28), area 42.5885: 1 inside-out patch, 1 loose fragment
         inside-out patch  area 21.2942  at (28, 28, 28)  faces 25, 26, 27, 28
         loose fragment    area 21.2942  at (28, 28, 28)  faces 25, 26, 27, 28

    Piece     Faces     Area  Center              Volume
    bone         12    21600  (30, 30, 30)        216000
    cavity       12     5400  (30, 30, 30)        27000
    fragment     12      468  (81, 4.5, 3)        648
    cavity       12       24  (79, 4, 3)          8
    fragment      4  21.2942  (28.5, 28.5, 28.5)  4.5

    """)
}

test "a cavity that breaks through the skin is a crossing, and stays a cavity" {
  // Its first faces are the ones outside the bone.
  cavity = only(box("24 6 -1", "34 16 29"), [2, 3, 0, 1, 4, 5, 8, 9, 10, 11, 6, 7])
  scan = text_of([box("0 0 0", "40 40 40"), backward(cavity)])
  report = """
    NOT SOUND: 1 defect in 1 place
      1 crossing
      16 points, 24 faces, 0 open edges

    Places, largest first (radius 3.4641)

    1. At (24, 9.3333, 19), area 2000: 1 crossing
         crossing  area 2000  at (24, 9.3333, 19)  faces 4, 15, 16, 17 and 5 more

    Piece   Faces  Area  Center        Volume
    bone       12  9600  (20, 20, 20)  64000 (unreliable: faces cross)
    cavity     12  1400  (29, 11, 14)  3000 (unreliable: faces cross)

    """
  expect_report(scan, report)
}

test "mending a mirrored bone keeps its cavity and a large fragment" {
  (speck, bone) = (chip("20 30 70", "21 31 71"), box("0 0 0", "40 50 60"))
  (cavity, fragment) = (chip("10 10 10", "11 11 11"), chip("50 0 0", "56 9 12"))
  spare_faces = "f 5 6 10\nf 5 5 6\n"
  scan = text_of([backward(speck), backward(bone), cavity, backward(fragment)]) + spare_faces
  report = """
    Mended up to area 14.8
      2 spare faces dropped, 1 speck dropped, 20 faces turned, 0 holes filled (area 0)

    NOT SOUND: 1 defect in 1 place
      1 loose fragment
      16 points, 20 faces, 0 open edges

    Places, largest first (radius 4.38748)

    1. At (52, 3, 4), area 187.292: 1 loose fragment
         loose fragment  area 187.292  at (52, 3, 4)  faces 17, 18, 19, 20

    Piece     Faces     Area  Center              Volume
    bone         12    14800  (20, 25, 30)        120000
    fragment      4  187.292  (53, 4.5, 6)        108
    cavity        4  2.36603  (10.5, 10.5, 10.5)  0.166667

    """
  expect_report(scan, report, options: "--mend out.obj")
}

test "mending keeps two cavities that overlap" {
  first = backward(box("18 18 18", "19 19 19"))
  second = backward(box("18.75 18.125 18.625", "19.75 18.625 18.875"))
  scan =
    text_of([box("0 0 0", "40 40 40"), first, only(second, [0, 1, 2, 3, 4, 5, 6, 7, 10, 11, 8, 9])])
  report = """
    Mended up to area 9.6
      0 spare faces dropped, 0 specks dropped, 0 faces turned, 0 holes filled (area 0)

    NOT SOUND: 1 defect in 1 place
      1 crossing
      24 points, 36 faces, 0 open edges

    Places, largest first (radius 3.4641)

    1. At (19.0833, 18.625, 18.7917), area 2.5: 1 crossing
         crossing  area 2.5  at (19.0833, 18.625, 18.7917)  faces 21, 22, 27, 28 and 6 more

    Piece   Faces  Area  Center                  Volume
    bone       12  9600  (20, 20, 20)            64000
    cavity     12     6  (18.5, 18.5, 18.5)      1 (unreliable: faces cross)
    cavity     12  1.75  (19.25, 18.375, 18.75)  0.125 (unreliable: faces cross)

    """
  expect_report(scan, report, options: "--mend out.obj")
}

test "a stray patch above the bone is one loose fragment, and the cavities beneath it stay" {
  (small, large) = (box("20 20 37", "21 21 38"), box("10 10 34", "14 14 38"))
  patch = without(box("-1 -1 29", "41 41 41"), [2, 3])
  scan = text_of([box("0 0 0", "40 40 40"), backward(small), backward(large), patch])
  report = """
    Mended up to area 9.6
      0 spare faces dropped, 0 specks dropped, 0 faces turned, 0 holes filled (area 0)

    NOT SOUND: 2 defects in 2 places
      1 hole, 1 loose fragment
      32 points, 46 faces, 4 open edges

    Places, largest first (radius 3.4641)

    1. At (13, 13, 41), area 3780: 1 loose fragment
         loose fragment  area 3780  at (13, 13, 41)  faces 37, 38, 39, 40 and 6 more

    2. At (20, 20, 29), area 1764: 1 hole
         hole  area 1764  at (20, 20, 29)  points 25, 29, 30, 26

    Piece     Faces  Area  Center              Volume
    bone         12  9600  (20, 20, 20)        64000
    fragment     10  3780  (20, 20, 35)        none (not closed)
    cavity       12    96  (12, 12, 36)        64
    cavity       12     6  (20.5, 20.5, 37.5)  1

    """
  expect_report(scan, report, options: "--mend out.obj")
}
