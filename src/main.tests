// Runs the real main on a simulated machine, for the tests in command/, which has a file for each
// subject.
import server/scenarios { CommandResult, run_command }
import ./command/scans { tetrahedron }

pub fn with_tool(scene: fn()) {
  scenarios.run(main, autostart: false, files: [("sound.obj", tetrahedron)], scene)
}

// Gives the scan on standard input, and expects just that report.
pub fn expect_report(scan: Str, report: Str, options: Str = "", exit_code: u8 = 1) {
  with_tool(() => {
    expect run_command("- {options}", input: scan) == CommandResult { exit_code, stdout: report }
  })
}

// A run that's refused prints a message, and no report.
pub fn refusal(exit_code: Int, message: Str) -> CommandResult {
  CommandResult { exit_code, stderr: "fossilcheck: {message}\n" }
}

pub const unjoined_seam = "the scan has an unjoined seam, and needs --weld to be mended"

pub fn file_names() -> List<Text> {
  scenarios.main_host().edit_disk(disk => disk.files.keys().sorted())
}
