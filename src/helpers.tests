// What the tests of several modules share.
import server/scenarios { CommandResult }
import ./inputs
import ./main
import ./mistakes { Mistake }
import ./views { View }

// The settings that most tests' drawings have.
pub const head = "column: 100 m\nrow: 10 m\nfrequency: 5.8 GHz\n"

// The place and the message of the mistake that's found, or "accepted" if there's none.
pub fn refusal<T>(attempt: fn() -> T fails Mistake) -> Text {
  _ = attempt() catch mistake { return mistake.describe() }
  "accepted"
}

pub fn views_in(text: Str) -> List<View> { inputs.read(text).all_views }

// Reads a drawing whose first column's ground is at 0 m, under a `trees:` line if one is given.
pub fn view_of(drawing: Str, trees: Str? = none) -> View {
  setting = trees.map(value => "trees: {value}\n") else ""
  views_in("{head}{setting}{drawing}\n0m")[0]
}

// The top of each tree and roof that's listed for such a drawing, in metres, from west to east.
pub fn cover_tops(drawing: Str, trees: Str? = none) -> Text {
  view_of(drawing, trees).features
    .filter(feature => feature.kind != :ground)
    .map(feature => "{feature.kind.name} {feature.top / 1_000}")
    .join(", ")
}

// Runs the real command on a simulated machine, so the test has to be `with scenarios`.
pub fn run_tool(input: Str, options: Str = "") -> CommandResult {
  var outcome: CommandResult? = none
  scenarios.run(main.main, autostart: false, () => {
    outcome = scenarios.run_command(options, input: input)
  })

  outcome else panic("the command was run")
}

// What the command prints for a file that it has to accept.
pub fn report_on(input: Str, options: Str = "") -> Text {
  outcome = run_tool(input, options)
  expect outcome.exit_code == 0 and outcome.stderr == ""
  outcome.stdout
}

// The height of each mast's antenna in metres, from west to east.
pub fn antennas(view: View) -> List<Int> { view.masts.map(mast => mast.antenna / 1_000) }
