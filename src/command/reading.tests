// Reading a scan and the options, and what is refused.
import server/scenarios { CommandResult, run_command, write_file }
import ../main { expect_report, file_names, refusal, with_tool }
import ./scans { block, box, box_faces, obj_text, tetrahedron, text_of }

with scenarios

test "reads a file or standard input" {
  with_tool(() => {
    expected = """
      SOUND: no defects
        4 points, 4 faces, 0 open edges

      Piece  Faces     Area  Center     Volume
      bone       4  85.1769  (3, 3, 3)  36

      """
    expect run_command("sound.obj") == CommandResult { stdout: expected }
    expect run_command("-", input: tetrahedron) == run_command("sound.obj")
  })
}

test "a file that's cut short is never sound" {
  with_tool(() => {
    for size in 0..tetrahedron.size - 1 {
      expect run_command("-", input: tetrahedron[..size]).exit_code is 1 | 2
    }
  })
}

test "input that can't be read gets a message and no report" {
  with_tool(() => {
    expect run_command("x") == refusal(2, "\"x\": no such file or folder")
    expect run_command("-", input: "") == refusal(2, "there are no triangles to inspect")
    expect run_command("--weld -", input: "v 0 0 0\nv 0 0 0\nv 1 0 0\nf 1 2 3")
      == refusal(2, "there are no triangles to inspect")
    expect run_command("-", input: "{tetrahedron}f 1 2 x")
      == refusal(2, "line 9: a corner has to be a point's number")
  })
}

test "a face with four corners is refused with its line's number" {
  scan = text_of([box("0 0 0", "6 6 6")]).replace("f 4 1 5\nf 4 5 8", "f 4 1 5 8")
  message = "line 19: a face needs exactly three corners, so export the scan as triangles"
  with_tool(() => { expect run_command("-", input: scan) == refusal(2, message) })
}

test "a failed measurement in Windows' spelling is refused as nan is" {
  (corner, failed, options) =
    each(("30 30 30", "30 30 1.#QNAN0", ""), ("0 0 30", "0 0 -1.#IND00", "--mend out.obj"))
  scan = text_of([block()]).replace("v {corner}\n", "v {failed}\n")
  line = if options == "" { 7 } else { 4 }
  with_tool(() => {
    expect run_command("- {options}", input: scan)
      == refusal(2, "line {line}: a point needs three numbers, as in: v 1.5 0 -2")
    expect file_names() == ["sound.obj"]
  })
}

test "a failed measurement is no fault in a color, a normal or a comment" {
  points = "0 0 0, 0 30 0 0.5 0.5 1.#QNAN0, 0 30 30, 0. 0. 30. # was 1.#INF00, 30 0 0, 30 30 0, "
    + "30 30 30#top\nvn -1.#IND00 -1.#IND00 -1.#IND00, 30 0 30"
  report = """
    SOUND: no defects
      8 points, 12 faces, 0 open edges

    Piece  Faces  Area  Center        Volume
    bone      12  5400  (15, 15, 15)  27000

    """
  expect_report(obj_text(points, box_faces), report, exit_code: 0)
}

const not_a_number = "has to be a number, such as 0.5 or 1e-8 (see --help)"

test "a radius has to be a distance" {
  with_tool(() => {
    expect run_command("sound.obj --radius -1")
      == refusal(2, "--radius: has to be a distance of 0 or more (see --help)")
    expect run_command("sound.obj --radius {each("nan", "inf", "x")}")
      == refusal(2, "--radius {not_a_number}")
  })
}

test "a bad scan or option ends with 2, and writes nothing" {
  with_tool(() => {
    write_file("bad.obj", "{tetrahedron}f 1 2 x")
    write_file("collapsed.obj", "v 0 0 0\nv 0 0 0\nv 1 0 0\nf 1 2 3")
    dash = "- isn't accepted in place of a file. For a file with that name, write ./-"
    (command, message) = each(
      ("missing.obj --mend out.obj", "\"missing.obj\": no such file or folder"),
      ("bad.obj --mend out.obj", "line 9: a corner has to be a point's number"),
      ("collapsed.obj --weld --mend out.obj", "there are no triangles to inspect"),
      ("sound.obj --mend -", "--mend: {dash} (see --help)"),
      ("sound.obj --up-to 1", "--up-to needs --mend (see --help)"),
      (
        "sound.obj --mend out.obj --up-to -1",
        "--up-to: has to be an area of 0 or more (see --help)",
      ),
      ("sound.obj --mend out.obj --up-to nan", "--up-to {not_a_number}"),
      ("sound.obj --mend out.obj --up-to inf", "--up-to {not_a_number}"),
      ("sound.obj --mend out.obj --up-to x", "--up-to {not_a_number}"),
    )
    expect run_command(command) == refusal(2, message)
    expect file_names() == ["bad.obj", "collapsed.obj", "sound.obj"]
  })
}

test "--replace needs --mend" {
  with_tool(() => {
    expect run_command("sound.obj --replace") == refusal(2, "--replace needs --mend (see --help)")
  })
}
