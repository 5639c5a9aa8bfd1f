// The command line. Only this module reads, writes or prints anything.
import cli
import file_changes
import format { Flat }
import io
import json { Json }
import system
import ./doubles
import ./mending { Summary }
import ./mesh { Mesh }
import ./obj
import ./report { Report }
import ./rewriting
import ./text_report

const exit_defects = 1
const exit_refused = 2  // The scan can't be read, or has a seam that stops mending.
const exit_output_lost = 3

// Inspects a scanned fossil's triangle surface. Exits with 0 if it's sound, and 1 if it has
// defects.
data Options {
  file: cli.FileOrDash,  // an OBJ file of points and triangles, or - for standard input
  weld: Bool,            // treat points with exactly the same coordinates as one
  radius: Radius?,       // how far a place reaches, in the file's units (default: 5% of the bone)
  all: Bool,             // list every place, defect and piece, and not just the largest
  json: Bool,            // print everything as JSON
  mend: cli.File?,       // write a mended copy to this new file, and report on that
  replace: Bool,         // let the mended copy replace OUT if it exists, unless that's the scan
  up_to: Area?,          // the largest speck or hole to mend (default: a thousandth of the bone)
}
  where up_to is none or mend is not none, "--up-to needs --mend",
    not replace or mend is not none, "--replace needs --mend"

type Radius = F64 where it.is_finite() and it >= 0.0, "has to be a distance of 0 or more"
type Area = F64 where it.is_finite() and it >= 0.0, "has to be an area of 0 or more"

Options is cli.Cli {
  file as "FILE", mend as "--mend OUT", up_to as "--up-to AREA"
}

// The mesh to report on, and if it's a mended copy, what was done to it.
data Subject { mesh: Mesh, mended: Summary? = none }

data MendedReport is Json { report: Flat<Report>, mended: Summary }

data Unwritten { error: io.Error }

data OutIsScan {}

data OutIsReport {}

fn read_mesh(file: Path?, should_weld: Bool) -> Mesh {
  // No line is refused, and no read fails, without the whole file being refused.
  claim if succeeds {
    obj.Parser.add_line never failed and io.Reader.each_line returned _
  }

  var parser = obj.Parser()
  io.reader_or_stdin(file).each_line(line => parser.add_line(line))
  welded(parser.finish(), should_weld)
}

fn welded(take mesh: Mesh, should_weld: Bool) -> Mesh {
  if should_weld { doubles.weld(edit mesh) }

  // Welding may have collapsed the last of them.
  if mesh.triangles.is_empty() { fail obj.Invalid.no_triangles }
  mesh
}

// This leads to the scan's file, if standard input is redirected from one.
fn stdin_path() -> Path { "/dev/stdin" }

// And this leads to the report's, if standard output is redirected to one.
fn stdout_path() -> Path { "/dev/stdout" }

fn is_discarded(out: Path) -> Bool { out.display() == "/dev/null" }

fn save_copy(options: Options, out: Path, text: [u8]) {
  // It writes those bytes once, all or nothing, and hides no failure.
  claim never uses files except [
    io.is_same_file,
    io.stat,
    io.save_new,
    file_changes.save_by_writer,
    file_changes.Writer.add,
  ]
  claim io.save_new.calls.size + file_changes.save_by_writer.calls.size <= 1
  claim before io.save_new(_, saved) { saved == text }
  claim before file_changes.Writer.add(_, saved) { saved == text }
  claim file_changes.Writer.add.calls.size <= 1
  claim if succeeds {
    io.save_new returned _
      or (file_changes.save_by_writer returned _ and file_changes.Writer.add returned _)
      or (options.replace and is_discarded(out))
  }

  if options.replace {
    if io.is_same_file(options.file.path() else stdin_path(), out) { fail OutIsScan {} }
    if io.stat(out)?.kind == :file and io.is_same_file(stdout_path(), out) { fail OutIsReport {} }
    if is_discarded(out) { return }

    // io.save would write in place to a path such as /dev/fd/3, and a claim can't see what
    // io.save_with is given.
    file_changes.save_by_writer(out, writer => writer.add(text))
  } else {
    io.save_new(out, text)
  }
}

fn write_mended(options: Options, out: Path) -> Subject {
  scan = io.reader_or_stdin(options.file.path()).read_all()
  mended = mending.mend(welded(obj.parse(scan), options.weld), options.up_to)
  text = rewriting.apply(scan, mended)

  // Reading the copy back makes its report the one that a later check of the file gives.
  mesh = obj.parse(text) catch e { panic("the mended copy can't be read: {e.message()}") }
  save_copy(options, out, text) catch io.Error(error) { fail Unwritten { error } }
  Subject { mesh, mended: mended.summary }
}

fn subject_of(options: Options) -> Subject {
  match options.mend {
    some(out) => write_mended(options, out.path())
    none => Subject { mesh: read_mesh(options.file.path(), options.weld) }
  }
}

fn output_of(findings: Report, mended: Summary?, options: Options) -> Text {
  match mended {
    none if options.json => "{json.encode(findings)}\n"
    none => text_report.write(findings, options.all)
    some(summary) if options.json =>
      "{json.encode(MendedReport { report: Flat(findings), mended: summary })}\n"
    some(summary) =>
      "{text_report.write_mending_summary(summary)}\n{text_report.write(findings, options.all)}"
  }
}

fn report_error(exit_code: u8, message: Str) -> u8 {
  io.report(exit_code, "fossilcheck: {system.unquoted_line(message)}")
}

fn main() -> u8 {
  // The report is on the file that was read, or with --mend, on the very bytes that were saved.
  claim before report.on(inspected, _) {
    any cli.read<Options>(_, _, _, _, _) returned asked {
      if asked.mend is none {
        last read_mesh returned scan and identical(inspected, scan)
      } else {
        last save_copy(_, _, saved) returned _
          and last obj.parse(text) returned written
          and text == saved
          and identical(inspected, written)
      }
    }
  }

  // The only file that's written is the mended copy, and only with --mend.
  claim never uses files except [
    io.reader_or_stdin,
    io.Reader.each_line,
    io.Reader.read_all,
    save_copy,
  ]
  claim save_copy.calls.size <= 1 and if result == exit_refused { save_copy never called }
  claim before save_copy(_, _, saved) {
    (any cli.read<Options>(_, _, _, _, _) returned asked { asked.mend is not none })
      and last io.Reader.read_all returned scan
      and last mending.mend returned mended
      and saved == rewriting.apply(scan, mended)
  }

  // Without --replace, no file is replaced. With it, OUT has first been found not to be the scan.
  claim before file_changes.save_by_writer(replaced) {
    any cli.read<Options>(_, _, _, _, _) returned asked {
      asked.replace
        and asked.mend is some(out)
        and replaced == out.path()
        and last io.is_same_file(asked.file.path() else stdin_path(), replaced) returned false
    }
  }

  // Nor is it an ordinary file that the report would go to.
  claim before file_changes.save_by_writer(replaced) {
    last io.stat(replaced) returned found
      and (found?.kind != :file or last io.is_same_file(stdout_path(), replaced) returned false)
  }

  // A scan that mending refuses gets no report, and ends with 2 even if OUT exists too.
  claim if mending.mend failed _ { result == exit_refused and io.write_stdout never called }

  // Nor does a copy that wasn't saved, which ends with 3.
  claim if save_copy failed _ { result == exit_output_lost and io.write_stdout never called }

  // The output is that report.
  claim before io.write_stdout(written) {
    last report.on returned given and any cli.read<Options>(_, _, _, _, _) returned asked {
      if asked.mend is not none {
        last mending.mend returned mended
          and written == output_of(given, mended.summary, asked).bytes
      } else if asked.json {
        written == "{json.encode(given)}\n".bytes
      } else {
        written == text_report.write(given, asked.all).bytes
      }
    }
  }

  // Apart from --help, it exits with 0 exactly when it has written a report that says sound.
  claim if cli.report never called {
    (result == 0)
      == (io.write_stdout returned _ and last report.on returned given and given.is_sound)
  }

  // And it exits with 1 exactly when it has written one that doesn't.
  claim if cli.report never called {
    (result == exit_defects)
      == (io.write_stdout returned _ and last report.on returned given and not given.is_sound)
  }

  options = cli.read<Options>("fossilcheck") catch e { return cli.report(e) }
  subject = subject_of(options) catch e {
    return match e {
      obj.Invalid(invalid) => report_error(exit_refused, invalid.message())
      io.Error(error) => report_error(exit_refused, "{error}")
      mending.UnjoinedSeam(_) =>
        report_error(exit_refused, "the scan has an unjoined seam, and needs --weld to be mended")
      Unwritten(unwritten) =>
        report_error(exit_output_lost, "the mended copy wasn't written: {unwritten.error}")
      OutIsScan(_) => report_error(
        exit_output_lost,
        "the mended copy wasn't written: OUT is the scan's own file, which is never replaced",
      )
      OutIsReport(_) => report_error(
        exit_output_lost,
        "the mended copy wasn't written: OUT is the file that the report would go to",
      )
    }
  }

  findings = report.on(subject.mesh, options.radius)
  io.write_stdout(output_of(findings, subject.mended, options)) catch e {
    return report_error(exit_output_lost, "the report is incomplete: {e}")
  }

  if findings.is_sound { 0 } else { exit_defects }
}
