// These tests run the real main on a simulated machine.
import tasks
import server/scenarios { CommandResult, run_command, start_command }
import ./helpers { head, run_tool, views_in }

const valley: Str = embed "../examples/valley.txt"
const valley_report: Str = embed "../examples/valley.out"

fn with_tool(scene: fn()) {
  scenarios.run(main, autostart: false, files: [("valley.txt", valley)], scene)
}

test "reports on the example, from a file or from standard input" with scenarios {
  with_tool(() => {
    expect run_command("valley.txt") == CommandResult { stdout: valley_report }
    expect run_command("", input: valley) == CommandResult { stdout: valley_report }
    expect run_command("-", input: valley) == CommandResult { stdout: valley_report }
  })
}

test "each kind of failure has its exit code, and prints no report" with scenarios {
  with_tool(() => {
    expect run_command("", input: valley.replace("Birch 15m", "Birch 15%")) == CommandResult {
      exit_code: 1,
      stderr: "radio-paths: line 9, column 55: expected a height such as 820m, or a distance such as <--2km--> or ~2km~\n",
    }

    expect run_command("x")
      == CommandResult { exit_code: 2, stderr: "radio-paths: \"x\": no such file or folder\n" }

    scenarios.write_file("latin1", [u8(0xf6)])
    expect run_command("latin1")
      == CommandResult { exit_code: 2, stderr: "radio-paths: the input isn't UTF-8 text\n" }

    expect run_command("--help").stdout.contains("usage")
  })
}

test "a reader that goes away ends the tool with 141" with scenarios {
  with_tool(() => {
    process = start_command("valley.txt")
    process.close_output()
    expect process.wait_for_exit(1m) == 141
  })
}

const alphabet = " \n_/\\|*#^~<>-.:09mkAé"

type Damage = replace | insert | remove

test "a damaged drawing is reported on or refused, with no panic" (edits: [(Damage, u16, u8); 3]) {
  var chars = valley.char_list()
  letters = alphabet.char_list()
  for (damage, position, letter) in edits {
    at = Int(position) % chars.size
    match damage {
      :replace => chars[at] = letters[Int(letter) % letters.size]
      :insert => chars.insert(at, letters[Int(letter) % letters.size])
      :remove => _ = chars.remove(at)
    }

    text = chars.map(char => "{char}").join("")
    printed = report.write(views_in(text)) catch Mistake(mistake) {
      expect mistake.span.line <= text.lines().size
      continue
    }

    expect printed.contains("Relay chains")
  }
}

test "asking from either end gives the same link, and the same chain reversed" with scenarios {
  with_tool(() => {
    there = run_command("valley.txt --from Alder --to Birch").stdout
    back = run_command("valley.txt --from Birch --to Alder").stdout
    expect there.contains("Alder - Birch, 7.8 km: blocked") and not there.contains("- Crag")
    expect there.ends_with("Relay chains\n  Alder to Birch: Alder > Crag > Birch (2 hops)\n")
    expect back == there.replace(
      "Alder to Birch: Alder > Crag > Birch",
      "Birch to Alder: Birch > Crag > Alder",
    )
  })
}

test "one mast can be asked about, if it exists" with scenarios {
  with_tool(() => {
    expect run_command("valley.txt --to Crag").stdout.ends_with("""
      Relay chains
        Alder to Crag: Alder > Crag (1 hop)
        Birch to Crag: Birch > Crag (1 hop)
        Dale to Crag: Dale > Birch > Crag (2 hops)

      """)

    expect run_command("valley.txt --from Elm")
      == CommandResult { exit_code: 2, stderr: "radio-paths: no mast is called Elm\n" }

    expect run_command("valley.txt --from Crag --to Crag").exit_code == 2
  })
}

test "a limit changes no report, and a wrong one is refused even with no plan" with scenarios {
  with_tool(() => {
    expect run_command("", input: "{valley}limit: Crag 2 m\n")
      == CommandResult { stdout: valley_report }

    expect run_command("", input: "limit: Oak 12 m\n{valley}") == CommandResult {
      exit_code: 1,
      stderr: "radio-paths: line 1, column 1: no mast is called Oak\n",
    }
  })
}

test "a limit that isn't a height from 0 to 300 m is a wrong option" with scenarios {
  with_tool(() => {
    for value in ["", "30", "-1m", "300.01m", "0.1km"] {
      outcome = run_command("valley.txt --plan {value}")
      expect outcome.exit_code == 2 and outcome.stdout == "" and outcome.stderr.contains("--plan")
    }
  })
}

test "--to has to name a mast" with scenarios {
  input = `
    Ash 9m    Elm 9m
    |         |
    ___________
    820m
    `

  expect run_tool(head + input, "--to Oak")
    == CommandResult { exit_code: 2, stderr: "radio-paths: no mast is called Oak\n" }
}

test "of several mistakes, a drawing's comes first, then a limit's, then a mast's two heights"
    with scenarios {
  two_heights = "Ash\n|\n_\nview: next\nAsh\n|\n|\n_\n"
  (input, message) = each(
    ("limit: Oak 9m\n{two_heights}view: last\n_ _", "the ground line is broken"),
    ("{two_heights}limit: Oak 9m", "no mast is called Oak"),
    (copy two_heights, "Ash is read as 20 m here"),
  )

  outcome = run_tool(head + input, "--to Elm")
  expect outcome.exit_code == 1 and outcome.stdout == "" and outcome.stderr.contains(message)
}
