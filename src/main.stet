// radio-paths [FILE] [--from MAST] [--to MAST] [--ground] [--plan LIMIT]
//
// Exits with 0 once it has printed a report, whatever the verdicts. It exits with 1 for a mistake
// in the drawing, 2 for a wrong command line or unreadable input, and 3 if output was lost.
import cli
import io
import system
import ./inputs
import ./limits { Limit, Limits }
import ./mistakes { Mistake }
import ./report

// Reads side views of a valley from FILE or standard input, and says which radio links are clear.
data Options {
  file: cli.FileOrDash?,
  from: Text?,   // only the links and chains that start at this mast
  to: Text?,     // only those that end at this mast
  ground: Bool,  // also list the distance and the heights that were read for each column
  plan: Limit?,  // plan which masts to raise, to this height at most, for each pair with no chain
} where from is none or from != to, "--from and --to name the same mast"

Options is cli.Cli {
  file as "FILE", from as "--from MAST", to as "--to MAST", plan as "--plan LIMIT"
}

fn report_error(exit_code: u8, message: Str) -> u8 {
  io.report(exit_code, "radio-paths: {system.unquoted_line(message)}")
}

// This is pub so that any module's tests can run the command.
pub fn main() -> u8 {
  options = cli.read<Options>("radio-paths") catch e { return cli.report(e) }
  bytes = io.reader_or_stdin(options.file?.path()).read_all() catch e {
    return report_error(2, "{e}")
  }

  text = bytes.utf8() else return report_error(2, "the input isn't UTF-8 text")
  input = inputs.read(text) catch mistake { return report_error(1, mistake.describe()) }
  request = report.Request {
    from: options.from,
    to: options.to,
    shows_ground: options.ground,
    plan_limits: options.plan.map(general => Limits { general, by_mast: input.limits_by_mast }),
  }

  output = report.write(input.all_views, request) catch e {
    return match e {
      Mistake(mistake) => report_error(1, mistake.describe())
      report.UnknownMast(unknown) => report_error(2, "no mast is called {unknown.name}")
    }
  }

  io.with_stdout(add => add(output)) catch e {
    return report_error(3, "the output is incomplete: {e}")
  }

  0
}
