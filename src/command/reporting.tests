// What a report lists, as text and as JSON.
import server/scenarios { CommandResult, run_command, start_command }
import ../main { with_tool }

with scenarios

test "a defect is in the JSON, and makes the exit code 1" {
  with_tool(() => {
    at = `"at":{"x":1,"y":1,"z":0},"area":4.5`
    expected = `{"is_sound":false,"point_count":3,"face_count":1,"open_edge_count":3,"radius":2,`
      + `"pieces":[{"role":"bone","face_count":1,"center":{"x":1.5,"y":1.5,"z":0},`
      + `"size":{"x":3,"y":3,"z":0},"area":4.5,"is_closed":false,"has_crossings":false,`
      + `"has_spikes":false}],"places":[{`
      + at
      + `,"defects":[{"kind":"hole",`
      + at
      + `,"points":[1,3,2],"faces":[]}]}]}`
    expect run_command("--json --radius 2 -", input: "v 0 0 0\nv 3 0 0\nv 0 3 0\nf 1 2 3")
      == CommandResult { exit_code: 1, stdout: "{expected}\n" }
  })
}

test "a report that can't be written ends with 3" {
  with_tool(() => {
    process = start_command("sound.obj")
    process.close_output()
    expect process.wait_for_exit(1m) == 3
  })
}
