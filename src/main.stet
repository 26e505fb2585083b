// radio-paths [FILE] [--from MAST] [--to MAST] [--ground]
//
// Exits with 0 once it has printed a report, whatever the verdicts. It exits with 1 for a mistake
// in the drawing, 2 for a wrong command line or unreadable input, and 3 if output was lost.
import cli
import io
import system
import ./limits
import ./report
import ./views

// Reads side views of a valley from FILE or standard input, and says which radio links are clear.
data Options {
  file: cli.FileOrDash?,
  from: Text?,   // only the links and chains that start at this mast
  to: Text?,     // only those that end at this mast
  ground: Bool,  // also list the distance and the heights that were read for each column
} where from is none or from != to, "--from and --to name the same mast"

Options is cli.Cli { file as "FILE", from as "--from MAST", to as "--to MAST" }

fn report_error(exit_code: u8, message: Str) -> u8 {
  io.report(exit_code, "radio-paths: {system.unquoted_line(message)}")
}

fn main() -> u8 {
  options = cli.read<Options>("radio-paths") catch e { return cli.report(e) }
  input = io.reader_or_stdin(options.file?.path()).read_all() catch e {
    return report_error(2, "{e}")
  }

  text = input.utf8() else return report_error(2, "the input isn't UTF-8 text")
  all_views = views.read(text) catch mistake { return report_error(1, mistake.describe()) }
  _ = limits.read(text, all_views) catch mistake { return report_error(1, mistake.describe()) }
  request = report.Request { from: options.from, to: options.to, shows_ground: options.ground }
  output = report.write(all_views, request) catch unknown {
    return report_error(2, "no mast is called {unknown.name}")
  }

  io.with_stdout(add => add(output)) catch e {
    return report_error(3, "the output is incomplete: {e}")
  }

  0
}
