// Welding, and the unjoined seams that stop mending.
import random
import server/scenarios { CommandResult, read_file, run_command, write_file }
import ../main { expect_report, file_names, refusal, unjoined_seam, with_tool }
import ../mesh { Face, Mesh }
import ../obj
import ../samples { together, without }
import ./scans { block, box, chip, chipped, listed, obj_text, tetrahedron, text_of }

with scenarios

test "a seam is open unless --weld joins it, and every face is counted" {
  with_tool(() => {
    seam = tetrahedron.replace("f 2 3 4", "v 0 0 6\nf 2 3 5")
    write_file("seam.obj", seam)
    apart = run_command("seam.obj")
    expect apart.exit_code == 1
    expect apart.stdout.contains("  1 hole, 1 doubled point\n  5 points, 4 faces, 4 open edges\n")
    expect run_command("--weld seam.obj").stdout
      .starts_with("SOUND: no defects\n  5 points, 4 faces")

    collapsed = run_command("--weld -", input: "{seam}f 1 4 5")
    expect collapsed.exit_code == 1
    expect collapsed.stdout.contains("  1 face with no area\n  5 points, 5 faces, 0 open edges\n")
  })
}

test "a face is a copy if welding gives it the points of an earlier one" {
  with_tool(() => {
    scan = tetrahedron.replace("f 2 3 4", "v 0 0 6\nf 1 2 5")
    expect run_command("--weld -", input: scan).stdout
      .contains("  1 hole, 1 crossing, 2 branching edges\n")
  })
}

fn expect_seam_stops_mending(scan: Str, options: Str = "") {
  with_tool(() => {
    expect run_command("- --mend out.obj {options}", input: scan) == refusal(2, unjoined_seam)
    expect file_names() == ["sound.obj"]
  })
}

// Its tip is four faces, which are on their own copies of four points.
fn spine() -> Mesh {
  tip = listed("3000 0 0, 3000 2 0, 3000 2 2, 3000 0 2, 3002 1 1", "1 2 5, 2 3 5, 3 4 5, 4 1 5")
  together([without(box("0 0 0", "3000 2 2"), [8, 9]), tip])
}

test "a spine whose tip is on a seam is mended only with --weld, and keeps its tip" {
  with_tool(() => {
    write_file("spine.obj", text_of([spine()]))
    expect run_command("spine.obj --mend out.obj") == refusal(2, unjoined_seam)
    expect file_names() == ["sound.obj", "spine.obj"]

    expected = """
      Mended up to area 24.0129
        0 spare faces dropped, 0 specks dropped, 0 faces turned, 0 holes filled (area 0)

      SOUND: no defects
        9 points, 14 faces, 0 open edges

      Piece  Faces     Area  Center        Volume
      bone      14  24012.9  (1501, 1, 1)  12002.7

      """
    expect run_command("spine.obj --mend out.obj --weld") == CommandResult { stdout: expected }

    // The seam is what's reported, though OUT now exists too.
    written = read_file("out.obj")
    expect run_command("spine.obj --mend out.obj") == refusal(2, unjoined_seam)
    expect read_file("out.obj") == written
  })
}

test "a scan whose faces each have their own points is refused, with no JSON" {
  points = "0 0 0, 0 4 0, 3 0 0, 0 0 0, 3 0 0, 0 0 5, 3 0 0, 0 4 0, 0 0 5, 0 0 0, 0 0 5, 0 4 0"
  expect_seam_stops_mending(obj_text(points, "1 2 3, 4 5 6, 7 8 9, 10 11 12"), "--up-to 20 --json")
}

test "copies don't hide a seam, and it's refused even at a limit of 0" {
  twice = Mesh { ..spine(), triangles: spine().triangles + spine().triangles }
  expect_seam_stops_mending(text_of([twice]), "--up-to 0")
}

test "a slit in one piece is a seam, though its sides share their ends" {
  scan = text_of([block()])
    .replace("v 30 0 30\n", "v 30 0 30\nv 30 30 30\n")
    .replace("f 5 6 7\nf 5 7 8", "f 5 6 9\nf 5 9 8")
  expect_seam_stops_mending(scan)
}

test "loose faces that lie on each other have a seam, though the bone has none" {
  expect_seam_stops_mending(chipped + "v 90 0 0\nv 99 0 0\nv 90 9 0\nf -3 -2 -1\n".repeat(12))
}

test "a speck whose doubled points make no seam is still dropped" {
  // One touches the block's corner, and the other lies on one of its faces.
  (speck, option, limit) = each(
    (chip("30 30 30", "31 31 31"), "", "5.4"),
    (listed("0 0 0, 0 0 30, 0 30 30", "1 2 3"), "--up-to 450", "450"),
  )
  report = """
    Mended up to area {limit}
      0 spare faces dropped, 1 speck dropped, 0 faces turned, 0 holes filled (area 0)

    SOUND: no defects
      8 points, 12 faces, 0 open edges

    Piece  Faces  Area  Center        Volume
    bone      12  5400  (15, 15, 15)  27000

    """
  expect_report(text_of([block(), speck]), report, "--mend out.obj {option}", exit_code: 0)
}

fn faces_of(mesh: Mesh) -> List<Face> { mesh.triangles.map(triangle => mesh.face_of(triangle)) }

test "any copy that's made of a sound bone has just its faces, wherever its seams are" (
  shape: samples.Shape,
  seams: samples.Seams,
  seed: u32,
) {
  set_time_limit(120s)
  var rng = random.new(seed)
  bone = samples.thin_bone(shape, edit rng)
  var scan = samples.with_seams(bone, seams, edit rng)
  if rng.chance(0.25) { scan = samples.with_copies(scan, edit rng) }
  limit = ["", "--up-to 0", "--up-to 10", "--up-to 1e9"][rng.below(4)]
  with_tool(() => {
    write_file("scan.obj", text_of([scan]))
    for out, weld in Map.of_pairs([("apart.obj", ""), ("welded.obj", "--weld")]) {
      result = run_command("scan.obj --mend {out} {weld} {limit}")
      match read_file(out) {
        some(written) => expect faces_of(obj.parse(written)) == faces_of(bone)
        none => expect weld == "" and result == refusal(2, unjoined_seam)
      }
    }
  })
}
