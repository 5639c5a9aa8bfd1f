// Which faces are called inside-out.
import server/scenarios
import ../indexes
import ../main { expect_report }
import ../mesh { Mesh }
import ../samples { flipped, inverted, without }
import ./scans { backward, block, box, inward_rib_faces, obj_text, text_of }

with scenarios

fn blade() -> Mesh { box("0 0 0", "120 30 3") }
fn open_blade() -> Mesh { without(blade(), [10, 11]) }

test "a blade that lacks a side and faces inward is inside-out" {
  scan = text_of([inverted(open_blade())])
  expect_report(scan, """
    NOT SOUND: 2 defects in 2 places
      1 hole, 1 inside-out patch
      8 points, 10 faces, 4 open edges

    Places, largest first (radius 6.18648)

    1. At (40, 20, 0), area 7740: 1 inside-out patch
         inside-out patch  area 7740  at (40, 20, 0)  faces 1, 2, 3, 4 and 6 more

    2. At (60, 0, 1.5), area 360: 1 hole
         hole  area 360  at (60, 0, 1.5)  points 1, 5, 8, 4

    Piece  Faces  Area  Center         Volume
    bone      10  7740  (60, 15, 1.5)  none (not closed)

    """)
}

test "a blade's two good faces aren't blamed for its eight bad ones" {
  scan = text_of([flipped(open_blade(), indexes.below(8))])
  expect_report(scan, """
    NOT SOUND: 2 defects in 2 places
      1 hole, 1 inside-out patch
      8 points, 10 faces, 4 open edges

    Places, largest first (radius 6.18648)

    1. At (40, 20, 0), area 7650: 1 inside-out patch
         inside-out patch  area 7650  at (40, 20, 0)  faces 1, 2, 3, 4 and 4 more

    2. At (60, 0, 1.5), area 360: 1 hole
         hole  area 360  at (60, 0, 1.5)  points 1, 5, 8, 4

    Piece  Faces  Area  Center         Volume
    bone      10  7740  (60, 15, 1.5)  none (not closed)

    """)
}

test "a blade that faces outward has only its hole" {
  scan = text_of([open_blade()])
  expect_report(scan, """
    NOT SOUND: 1 defect in 1 place
      1 hole
      8 points, 10 faces, 4 open edges

    Places, largest first (radius 6.18648)

    1. At (60, 0, 1.5), area 360: 1 hole
         hole  area 360  at (60, 0, 1.5)  points 1, 5, 8, 4

    Piece  Faces  Area  Center         Volume
    bone      10  7740  (60, 15, 1.5)  none (not closed)

    """)
}

test "a blade's two bad faces are its only inside-out ones" {
  scan = text_of([flipped(open_blade(), [8, 9])])
  expect_report(scan, """
    NOT SOUND: 2 defects in 2 places
      1 hole, 1 inside-out patch
      8 points, 10 faces, 4 open edges

    Places, largest first (radius 6.18648)

    1. At (60, 0, 1.5), area 360: 1 hole
         hole  area 360  at (60, 0, 1.5)  points 1, 5, 8, 4

    2. At (120, 20, 1), area 90: 1 inside-out patch
         inside-out patch  area 90  at (120, 20, 1)  faces 9, 10

    Piece  Faces  Area  Center         Volume
    bone      10  7740  (60, 15, 1.5)  none (not closed)

    """)
}

test "a rib with a small hole that faces inward is inside-out" {
  points = "0 0 0, 0 6 0, 0 6 6, 0 0 6, 60 0 0, 60 6 0, 60 6 6, 60 0 6, 90 0 0, 90 6 0, "
    + "90 6 6, 90 0 6, 300 0 0, 300 6 0, 300 6 6, 300 0 6"
  scan = obj_text(points, inward_rib_faces)
  expect_report(scan, """
    NOT SOUND: 2 defects in 2 places
      1 hole, 1 inside-out patch
      16 points, 26 faces, 4 open edges

    Places, largest first (radius 15.006)

    1. At (160, 4, 0), area 7092: 1 inside-out patch
         inside-out patch  area 7092  at (160, 4, 0)  faces 1, 2, 3, 4 and 22 more

    2. At (75, 3, 0), area 180: 1 hole
         hole  area 180  at (75, 3, 0)  points 5, 9, 10, 6

    Piece  Faces  Area  Center       Volume
    bone      26  7092  (150, 3, 3)  none (not closed)

    """)
}

test "a block that lacks a sixth of its surface still has an inside" {
  scan = text_of([inverted(without(block(), [10, 11]))])
  expect_report(scan, """
    NOT SOUND: 2 defects in 2 places
      1 hole, 1 inside-out patch
      8 points, 10 faces, 4 open edges

    Places, largest first (radius 2.59808)

    1. At (0, 10, 20), area 4500: 1 inside-out patch
         inside-out patch  area 4500  at (0, 10, 20)  faces 1, 2, 3, 4 and 6 more

    2. At (15, 0, 15), area 900: 1 hole
         hole  area 900  at (15, 0, 15)  points 1, 5, 8, 4

    Piece  Faces  Area  Center        Volume
    bone      10  4500  (15, 15, 15)  none (not closed)

    """)
}

test "a flat sheet has no inside" {
  scan = obj_text("0 0 0, 30 0 0, 30 30 0, 0 30 0", "1 3 2, 1 4 3")
  expect_report(scan, """
    NOT SOUND: 1 defect in 1 place
      1 hole
      4 points, 2 faces, 4 open edges

    Places, largest first (radius 2.12132)

    1. At (15, 15, 0), area 900: 1 hole
         hole  area 900  at (15, 15, 0)  points 2, 1, 4, 3

    Piece  Faces  Area  Center       Volume
    bone       2   900  (15, 15, 0)  none (not closed)

    """)
}

test "a copy that faces outward isn't inside-out, and leaves the hole beside it whole" {
  scan = text_of([open_blade()]) + "f 1 4 3\n"
  expect_report(scan, """
    NOT SOUND: 4 defects in 2 places
      1 hole, 1 crossing, 2 branching edges
      8 points, 11 faces, 3 open edges

    Places, largest first (radius 6.18648)

    1. At (60, 0, 1.5), area 360: 1 hole
         hole  area 360  at (60, 0, 1.5)  points 1, 5, 8, 4

    2. At (0, 10, 2), area 90: 1 crossing, 2 branching edges
         crossing        area 90  at (0, 10, 2)    faces 1, 11
         branching edge  area 0   at (0, 15, 3)    points 3, 4
         branching edge  area 0   at (0, 15, 1.5)  points 1, 3

    Piece  Faces  Area  Center         Volume
    bone      11  7785  (60, 15, 1.5)  none (not closed)

    """)
}

test "a copy that faces inward is inside-out, and its face isn't" {
  scan = text_of([open_blade()]) + "f 3 4 1\n"
  expect_report(
    scan,
    """
      NOT SOUND: 5 defects in 2 places
        1 hole, 1 inside-out patch, 1 crossing, 2 branching edges
        8 points, 11 faces, 3 open edges

      Places, largest first (radius 6.18648)

      1. At (60, 0, 1.5), area 360: 1 hole
           hole  area 360  at (60, 0, 1.5)  points 1, 5, 8, 4

      2. At (0, 10, 2), area 135: 1 inside-out patch, 1 crossing, 2 branching edges
           crossing          area 90  at (0, 10, 2)    faces 1, 11
           inside-out patch  area 45  at (0, 10, 2)    face 11
           branching edge    area 0   at (0, 15, 3)    points 3, 4
           branching edge    area 0   at (0, 15, 1.5)  points 1, 3

      Piece  Faces  Area  Center         Volume
      bone      11  7785  (60, 15, 1.5)  none (not closed)

      """,
    options: "--all",
  )
}

test "on an inside-out bone, a face is in the patch even if it has a copy" {
  scan = text_of([backward(blade())]) + "f 1 4 3\n"
  expect_report(scan, """
    NOT SOUND: 5 defects in 3 places
      1 inside-out patch, 1 crossing, 3 branching edges
      8 points, 13 faces, 0 open edges

    Places, largest first (radius 6.18648)

    1. At (40, 20, 0), area 8100: 1 inside-out patch
         inside-out patch  area 8100  at (40, 20, 0)  faces 1, 2, 3, 4 and 8 more

    2. At (0, 10, 2), area 90: 1 crossing, 2 branching edges
         crossing        area 90  at (0, 10, 2)    faces 1, 13
         branching edge  area 0   at (0, 15, 3)    points 3, 4
         branching edge  area 0   at (0, 15, 1.5)  points 1, 3

    3. At (0, 0, 1.5), area 0: 1 branching edge
         branching edge  area 0  at (0, 0, 1.5)  points 1, 4

    Piece  Faces  Area  Center         Volume
    bone      13  8145  (60, 15, 1.5)  none (not closed)

    """)
}
