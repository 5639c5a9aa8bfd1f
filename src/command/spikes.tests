// Which points are called spikes, and what mending makes of them.
import server/scenarios
import ../main { expect_report }
import ../mesh { Mesh }
import ./scans { box, chip, obj_text, text_of }

with scenarios

// A cube of side 6, with one of its top corners at that height.
fn cube_with_corner_at(height: F64) -> Mesh {
  var cube = box("0 0 0", "6 6 6")
  cube.points[6].z = height
  cube
}

test "a closed cube with a spike isn't sound, and its volume is unreliable" {
  scan = text_of([cube_with_corner_at(9999.0)])
  expect_report(scan, """
    NOT SOUND: 1 defect in 1 place
      1 spike
      8 points, 12 faces, 0 open edges

    Places, largest first (radius 0.519615)

    1. At (3.6, 3.6, 2.4), area 102427: 1 spike
         spike  area 102427  at (3.6, 3.6, 2.4)  point 7

    Piece  Faces    Area  Center          Volume
    bone      12  102553  (3, 3, 4999.5)  60174 (unreliable: spike)

    """)
}

test "a shorter spike isn't found" {
  scan = text_of([cube_with_corner_at(100.0)])
  expect_report(
    scan,
    """
      SOUND: no defects
        8 points, 12 faces, 0 open edges

      Piece  Faces     Area  Center      Volume
      bone      12  1161.21  (3, 3, 50)  780

      """,
    exit_code: 0,
  )
}

// The point that's so many steps around a square of side 125.
fn around_square(steps: Int) -> Text {
  along = steps % 125
  ["{along} 0", "125 {along}", "{125 - along} 125", "0 {125 - along}"][steps / 125]
}

test "a rod in 500 strips has no spikes" {
  rim = List.filled_by(500, strip => "{around_square(strip)} 0, {around_square(strip)} 2000")
  strips = List.filled_by(500, strip => {
    (own, next) = (3 + 2 * strip, 3 + (strip + 1) % 500 * 2)
    "1 {next} {own}, {own} {next} {next + 1}, {own} {next + 1} {own + 1}, 2 {own + 1} {next + 1}"
  })

  report = """
    SOUND: no defects
      1,002 points, 2,000 faces, 0 open edges

    Piece  Faces         Area  Center              Volume
    bone   2,000  1.03125e+06  (62.5, 62.5, 1000)  3.125e+07

    """
  scan = obj_text("60 60 0, 60 60 2000, {rim.join(", ")}", strips.join(", "))
  expect_report(scan, report, exit_code: 0)
}

test "a spike stays, and doesn't raise the limit for specks" {
  (speck, fragment) = (chip("-2 0 0", "-1.8 0.2 0.2"), chip("-4 0 0", "-3 1 1"))
  scan = text_of([cube_with_corner_at(9999.0), speck, fragment])
  report = """
    Mended up to area 0.126
      0 spare faces dropped, 1 speck dropped, 0 faces turned, 0 holes filled (area 0)

    NOT SOUND: 2 defects in 2 places
      1 loose fragment, 1 spike
      12 points, 16 faces, 0 open edges

    Places, largest first (radius 0.519615)

    1. At (3.6, 3.6, 2.4), area 102427: 1 spike
         spike  area 102427  at (3.6, 3.6, 2.4)  point 7

    2. At (-3.6667, 0.3333, 0.3333), area 2.36603: 1 loose fragment
         loose fragment  area 2.36603  at (-3.6667, 0.3333, 0.3333)  faces 13, 14, 15, 16

    Piece     Faces     Area  Center            Volume
    bone         12   102553  (3, 3, 4999.5)    60174 (unreliable: spike)
    fragment      4  2.36603  (-3.5, 0.5, 0.5)  0.166667

    """
  expect_report(scan, report, options: "--mend out.obj")
}
