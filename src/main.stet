// The command line. Only this module reads or prints anything.
import cli
import io
import json
import system
import ./doubles
import ./mesh { Mesh }
import ./obj
import ./report
import ./text_report

const exit_defects = 1
const exit_unreadable = 2
const exit_output_lost = 3

// Inspects a scanned fossil's triangle surface. Exits with 0 if it's sound, and 1 if it has
// defects.
data Options {
  file: cli.FileOrDash,  // an OBJ file of points and triangles, or - for standard input
  weld: Bool,            // treat points with exactly the same coordinates as one
  radius: Radius?,       // how far a place reaches, in the file's units (default: 5% of the bone)
  all: Bool,             // list every place, defect and piece, and not just the largest
  json: Bool,            // print everything as JSON
}

type Radius = F64 where it.is_finite() and it >= 0.0, "has to be a distance of 0 or more"

Options is cli.Cli { file as "FILE" }

fn read_mesh(file: Path?, should_weld: Bool) -> Mesh {
  // No line is refused, and no read fails, without the whole file being refused.
  claim if succeeds {
    obj.Parser.add_line never failed and io.Reader.each_line returned _
  }

  var parser = obj.Parser()
  io.reader_or_stdin(file).each_line(line => parser.add_line(line))
  var mesh = parser.finish()
  if should_weld { doubles.weld(edit mesh) }

  // Welding may have collapsed the last of them.
  if mesh.triangles.is_empty() { fail obj.Invalid.no_triangles }
  mesh
}

fn report_error(exit_code: u8, message: Str) -> u8 {
  io.report(exit_code, "fossilcheck: {system.unquoted_line(message)}")
}

fn main() -> u8 {
  // The only thing that's inspected is the file that was read, and the output is its report.
  claim before report.on(inspected, _) {
    last read_mesh returned scan and identical(inspected, scan)
  }

  claim before io.write_stdout(written) {
    last report.on returned given and any cli.read<Options>(_, _, _, _, _) returned asked {
      if asked.json {
        written == "{json.encode(given)}\n".bytes
      } else {
        written == text_report.write(given, asked.all).bytes
      }
    }
  }

  // Apart from --help, it exits with 0 exactly when it has written a report that says sound.
  claim if cli.report never called {
    (result == 0)
      == (io.write_stdout returned _ and last report.on returned given and given.is_sound)
  }

  // And it exits with 1 exactly when it has written one that doesn't.
  claim if cli.report never called {
    (result == exit_defects)
      == (io.write_stdout returned _ and last report.on returned given and not given.is_sound)
  }

  options = cli.read<Options>("fossilcheck") catch e { return cli.report(e) }
  mesh = read_mesh(options.file.path(), options.weld) catch e {
    return match e {
      obj.Invalid(invalid) => report_error(exit_unreadable, invalid.message())
      io.Error(error) => report_error(exit_unreadable, "{error}")
    }
  }

  findings = report.on(mesh, options.radius)
  output = if options.json {
    "{json.encode(findings)}\n"
  } else {
    text_report.write(findings, options.all)
  }

  io.write_stdout(output) catch e {
    return report_error(exit_output_lost, "the report is incomplete: {e}")
  }

  if findings.is_sound { 0 } else { exit_defects }
}
