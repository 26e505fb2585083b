// radio-paths [FILE]
//
// Exits with 0 once it has printed a report, whatever the verdicts. It exits with 1 for a mistake
// in the drawing, 2 for a wrong command line or unreadable input, and 3 if output was lost.
import cli
import io
import system
import ./report
import ./views

// Reads side views of a valley from FILE or standard input, and says which radio links are clear.
data Options { file: cli.FileOrDash? }

Options is cli.Cli { file as "FILE" }

fn report_error(exit_code: u8, message: Str) -> u8 {
  io.report(exit_code, "radio-paths: {system.unquoted_line(message)}")
}

fn main() -> u8 {
  options = cli.read<Options>("radio-paths") catch e { return cli.report(e) }
  input = io.reader_or_stdin(options.file?.path()).read_all() catch e {
    return report_error(2, "{e}")
  }

  text = input.utf8() else return report_error(2, "the input isn't UTF-8 text")
  all_views = views.read(text) catch mistake { return report_error(1, mistake.describe()) }
  output = report.write(all_views)
  io.with_stdout(add => add(output)) catch e {
    return report_error(3, "the output is incomplete: {e}")
  }

  0
}
