import server/scenarios { CommandResult }
import ./helpers { antennas, head, refusal, report_on, run_tool, views_in }

fn check_file(drawings: Str) { check_views_agree(views_in(head + drawings)) }

test "a mast that's read at two heights is refused where it first differs" {
  short = "Ash\n|\n_\nview: next\n"
  expect refusal(() => check_file("{short}{short} Ash\n |\n |\n__\nview: last\nAsh\n|_"))
    == "line 13, column 2: Ash is read as 20 m here and 10 m in an earlier view, "
      + "so write its height after its name"

  expect refusal(() => check_file("{short}row: 5 m\nAsh\n|\n_"))
    .contains("Ash is read as 5 m here and 10 m")
}

test "a mast may be drawn differently if it comes to one height, or that's written in any view" {
  expect refusal(() => check_file("Ash\n|\n_\nrow: 5 m\nAsh\n|\n|\n_\n70m")) == "accepted"
  expect refusal(() => check_file("Ash\n|\n_\nview: two\nAsh\n|_\nview: three\nAsh 7m\n|_"))
    == "accepted"
}

test "a mast's height is written once for all views" {
  views = views_in("{head}A\n|\n_\nview: second\nA 25m\n|_")
  expect views.map(antennas) == [[25], [25]]
  expect refusal(() => views_in("{head}A 9m\n|_\nview: second\nA 25m\n|_"))
    == "line 8, column 1: A has a different height in an earlier view"
}

test "a roof's label lowers the mast on it, unless the mast's height is written, and never lifts it" {
  views = views_in(
    head + `
         A     B      C 25m
      3m |  40m|   3m |
      ####  ####   ####
      _________________
      0m
      `
  )

  expect antennas(views[0]) == [13, 20, 25]
}

test "a mast on a roof stands no higher than the roof's written height" with scenarios {
  text = report_on(
    head + `
             A
        6m   |             B 30m
        ^^^^^^^    25m     |
        #######    ***     |
      ______________________
      100m
      `
  )

  expect text.contains("  A          0 m    16 m  100 m\n")
  expect text.contains("A - B, 1.4 km: blocked\n")
}

test "a mast with two heights is refused, whatever is asked for" with scenarios {
  drawings = `
    view: One
    Ash 10m   Elm
    |         |
    ___________
    view: Two
    Elm
    |         Oak 10m
    |         |
    ___________
    `

  options = each("", "--plan 30m", "--ground", "--from Ash --to Oak")
  expect run_tool(head + drawings, options) == CommandResult {
    exit_code: 1,
    stderr: "radio-paths: line 10, column 1: Elm is read as 20 m here and 10 m in an earlier view, so write its height after its name\n",
  }
}

test "a chain can't use one mast at two heights" with scenarios {
  input = `
    view: one
    Ash 20m   Hub
    |         |
    ___________
    820m
    row: 50 m
    view: two
    Hub   20m   Elm 20m
    |     *     |
    _____________
    820m
    `

  expect run_tool(head + input) == CommandResult {
    exit_code: 1,
    stderr: "radio-paths: line 12, column 1: Hub is read as 50 m here and 10 m in an earlier view, so write its height after its name\n",
  }
}
