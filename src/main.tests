// These tests run the real main on a simulated machine.
import server/scenarios { CommandResult, run_command, start_command }

const tetrahedron = "v 0 0 0\nv 6 0 0\nv 0 6 0\nv 0 0 6\nf 1 3 2\nf 1 2 4\nf 1 4 3\nf 2 3 4\n"

fn with_tool(scene: fn()) {
  scenarios.run(main, autostart: false, files: [("sound.obj", tetrahedron)], scene)
}

test "reads a file or standard input" with scenarios {
  with_tool(() => {
    expected = """
      SOUND: no defects
        4 points, 4 faces, 0 open edges

      Piece  Faces     Area  Center     Volume
      bone       4  85.1769  (3, 3, 3)  36

      """
    expect run_command("sound.obj") == CommandResult { stdout: expected }
    expect run_command("-", input: tetrahedron) == run_command("sound.obj")
  })
}

test "a defect is in the JSON, and makes the exit code 1" with scenarios {
  with_tool(() => {
    at = `"at":{"x":1,"y":1,"z":0},"area":4.5`
    expected = `{"is_sound":false,"point_count":3,"face_count":1,"open_edge_count":3,"radius":2,`
      + `"pieces":[{"role":"bone","face_count":1,"center":{"x":1.5,"y":1.5,"z":0},`
      + `"size":{"x":3,"y":3,"z":0},"area":4.5,"is_closed":false,"has_crossings":false}],`
      + `"places":[{`
      + at
      + `,"defects":[{"kind":"hole",`
      + at
      + `,"points":[1,3,2],"faces":[]}]}]}`
    expect run_command("--json --radius 2 -", input: "v 0 0 0\nv 3 0 0\nv 0 3 0\nf 1 2 3")
      == CommandResult { exit_code: 1, stdout: "{expected}\n" }
  })
}

test "a radius has to be a distance" with scenarios {
  with_tool(() => {
    expect run_command("sound.obj --radius {each("-1", "nan", "inf", "x")}").exit_code == 2
  })
}

test "input that can't be read gets a message and no report" with scenarios {
  with_tool(() => {
    expect run_command("x") == refusal("\"x\": no such file or folder")
    expect run_command("-", input: "") == refusal("there are no triangles to inspect")
    expect run_command("--weld -", input: "v 0 0 0\nv 0 0 0\nv 1 0 0\nf 1 2 3")
      == refusal("there are no triangles to inspect")
    expect run_command("-", input: "{tetrahedron}f 1 2 x")
      == refusal("line 9: a corner has to be a point's number")
  })
}

fn refusal(message: Str) -> CommandResult {
  CommandResult { exit_code: 2, stderr: "fossilcheck: {message}\n" }
}

test "a report that can't be written ends with 3" with scenarios {
  with_tool(() => {
    process = start_command("sound.obj")
    process.close_output()
    expect process.wait_for_exit(1m) == 3
  })
}
