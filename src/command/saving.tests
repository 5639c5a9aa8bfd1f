// Saving the mended copy, with and without --replace.
import server/scenarios { CommandResult, read_file, run_command, write_file }
import ../main { file_names, refusal, unjoined_seam, with_tool }
import ../samples { without }
import ./scans { box, chip, chipped, obj_text, tetrahedron, text_of }

with scenarios

const unwritten = "the mended copy wasn't written"

// A block with a speck, and a hole that's too large for the default limit.
const specked_block =
  text_of([without(box("0 0 0", "40 20 10"), [9]), chip("10 10 12", "11 11 13")])

const specked_report = """
  Mended up to area 2.7
    0 spare faces dropped, 1 speck dropped, 0 faces turned, 0 holes filled (area 0)

  NOT SOUND: 1 defect in 1 place
    1 hole
    8 points, 11 faces, 3 open edges

  Places, largest first (radius 2.29129)

  1. At (40, 6.6667, 6.6667), area 100: 1 hole
       hole  area 100  at (40, 6.6667, 6.6667)  points 7, 5, 8

  Piece  Faces  Area  Center       Volume
  bone      11  2700  (20, 10, 5)  none (not closed)

  """

const not_a_scan = "This was never a scan.\n".repeat(20)

test "a file that exists is never replaced, even if it's the scan" {
  with_tool(() => {
    write_file("chipped.obj", chipped)
    out = each("chipped.obj", "sound.obj")
    expect run_command("chipped.obj --mend {out} --up-to 900")
      == refusal(3, "{unwritten}: \"{out}\": it already exists")
    expect read_file("chipped.obj") == chipped and read_file("sound.obj") == tetrahedron
  })
}

test "a full disk ends with 3, and leaves no report and no file" {
  with_tool(() => {
    scenarios.main_host().edit_disk(disk => disk.free_bytes = 10)
    expect run_command("sound.obj --mend out.obj")
      == refusal(3, "{unwritten}: \"out.obj\": the disk is full")
    expect file_names() == ["sound.obj"]
  })
}

test "whatever fails, the copy is whole or missing" {
  with_tool(() => scenarios.check_all_or_nothing("sound.obj --mend out.obj"))
}

test "two runs that name one copy don't both write it" {
  with_tool(() => {
    write_file("chipped.obj", chipped)
    scenarios.check_concurrent("sound.obj --mend out.obj", "chipped.obj --mend out.obj")
  })
}

test "a second try at a limit takes the first one's place, but only with --replace" {
  with_tool(() => {
    write_file("block.obj", specked_block)
    expect run_command("block.obj --mend out.obj --replace")
      == CommandResult { exit_code: 1, stdout: specked_report }
    expect run_command("block.obj --mend out.obj --up-to 100")
      == refusal(3, "{unwritten}: \"out.obj\": it already exists")

    summary = """
      Mended up to area 100
        0 spare faces dropped, 1 speck dropped, 0 faces turned, 1 hole filled (area 100)


      """
    report = """
      SOUND: no defects
        8 points, 12 faces, 0 open edges

      Piece  Faces  Area  Center       Volume
      bone      12  2800  (20, 10, 5)  8000

      """
    expect run_command("block.obj --mend out.obj --up-to 100 --replace")
      == CommandResult { stdout: summary + report }

    points = "0 0 0, 6 0 0, 0 6 0, 0 0 6, 0 0 0, 6 0 0, 0 6 0"
    write_file("seam.obj", obj_text(points, "5 7 6, 1 2 4, 2 3 4, 1 4 3"))
    expect run_command("seam.obj --mend out.obj --replace") == refusal(2, unjoined_seam)
    expect run_command("out.obj") == CommandResult { stdout: report }
  })
}

test "a scan from standard input replaces a file that was never a scan" {
  with_tool(() => {
    write_file("out.obj", not_a_scan)
    expect run_command("- --replace --mend out.obj", input: specked_block)
      == CommandResult { exit_code: 1, stdout: specked_report }
  })
}

test "whatever OUT held, the copy and the report are as if it hadn't existed" {
  with_tool(() => {
    write_file("block.obj", specked_block)
    if each(none, some(""), some(not_a_scan), some(specked_block)) is some(held) {
      write_file("out.obj", held)
    }

    command = "block.obj {each("", "--json", "--up-to 100")} --mend"
    expect run_command("{command} out.obj --replace") == run_command("{command} fresh.obj")
    expect read_file("out.obj") == read_file("fresh.obj")
    expect file_names() == ["block.obj", "fresh.obj", "out.obj", "sound.obj"]
  })
}

test "the old OUT stays if the scan can't be read" {
  with_tool(() => {
    write_file("out.obj", not_a_scan)
    write_file("bad.obj", "{tetrahedron}f 1 2 x")
    (scan, message) = each(
      ("missing.obj", "\"missing.obj\": no such file or folder"),
      ("bad.obj", "line 9: a corner has to be a point's number"),
      ("out.obj", "line 1: expected a point (v X Y Z) or a triangle (f A B C)"),
    )
    expect run_command("{scan} --mend out.obj --replace") == refusal(2, message)
    expect read_file("out.obj") == not_a_scan
  })
}

test "a folder isn't replaced" {
  with_tool(() => {
    write_file("block.obj", specked_block)
    write_file("copies/label.txt", "Tray 4\n")
    expect run_command("block.obj --mend copies --replace")
      == refusal(3, "{unwritten}: \"copies\": it's a folder")
    expect read_file("copies/label.txt") == "Tray 4\n"
  })
}

test "the old OUT stays if the disk is full" {
  with_tool(() => {
    write_file("out.obj", not_a_scan)
    scenarios.main_host().edit_disk(disk => disk.free_bytes = 10)
    expect run_command("sound.obj --mend out.obj --replace")
      == refusal(3, "{unwritten}: \"out.obj\": the disk is full")
    expect read_file("out.obj") == not_a_scan and file_names() == ["out.obj", "sound.obj"]
  })
}

test "--replace never replaces the scan, however it's spelled" {
  with_tool(() => {
    write_file("tray/block.obj", specked_block)
    out = each(
      "tray/block.obj",
      "./tray/block.obj",
      "tray/../tray/block.obj",
      "/here/tray/block.obj",
    )
    expect run_command("tray/block.obj --mend {out} --replace")
      == refusal(3, "{unwritten}: OUT is the scan's own file, which is never replaced")
    expect read_file("tray/block.obj") == specked_block
  })
}

test "whatever fails, OUT is the whole old file or the whole new copy" {
  with_tool(() => {
    write_file("out.obj", not_a_scan)
    scenarios.check_all_or_nothing("sound.obj --mend out.obj --replace")
  })
}

test "two runs that name one copy act as if they took turns, if one may replace it" {
  with_tool(() => {
    write_file("chipped.obj", chipped)
    if each(false, true) { write_file("out.obj", not_a_scan) }
    (first, second) = each(("--replace", "--replace"), ("--replace", ""), ("", "--replace"))

    // A run gives way to one without --replace that's in the middle of making OUT.
    busy: List<Text> = if first == "" { ["busy"] } else { [] }
    scenarios.check_concurrent(
      "sound.obj --mend out.obj {first}",
      "chipped.obj --mend out.obj {second}",
      busy: busy,
    )
  })
}
