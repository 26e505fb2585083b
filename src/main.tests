// These tests run the real main on a simulated machine.
import tasks
import server/scenarios { CommandResult, run_command, start_command }

const valley: Str = embed "../examples/valley.txt"
const valley_report: Str = embed "../examples/valley.out"

fn with_tool(scene: fn()) {
  scenarios.run(main, autostart: false, files: [("valley.txt", valley)], scene)
}

test "reports on the example, from a file or from standard input" with scenarios {
  with_tool(() => {
    expect run_command("valley.txt") == CommandResult { stdout: valley_report }
    expect run_command("", input: valley) == CommandResult { stdout: valley_report }
    expect run_command("-", input: valley) == CommandResult { stdout: valley_report }
  })
}

test "each kind of failure has its exit code, and prints no report" with scenarios {
  with_tool(() => {
    expect run_command("", input: valley.replace("Birch 15m", "Birch 15%")) == CommandResult {
      exit_code: 1,
      stderr: "radio-paths: line 9, column 55: expected a height such as 820m, or a distance such as <--2km--> or ~2km~\n",
    }

    expect run_command("x")
      == CommandResult { exit_code: 2, stderr: "radio-paths: \"x\": no such file or folder\n" }

    scenarios.write_file("latin1", [u8(0xf6)])
    expect run_command("latin1")
      == CommandResult { exit_code: 2, stderr: "radio-paths: the input isn't UTF-8 text\n" }

    expect run_command("--help").stdout.contains("usage")
  })
}

test "a reader that goes away ends the tool with 141" with scenarios {
  with_tool(() => {
    process = start_command("valley.txt")
    process.close_output()
    expect process.wait_for_exit(1m) == 141
  })
}

const alphabet = " \n_/\\|*#^~<>-.:09mkAé"

type Damage = replace | insert | remove

test "a damaged drawing is reported on or refused, with no panic" (edits: [(Damage, u16, u8); 3]) {
  var chars = valley.char_list()
  letters = alphabet.char_list()
  for (damage, position, letter) in edits {
    at = Int(position) % chars.size
    match damage {
      :replace => chars[at] = letters[Int(letter) % letters.size]
      :insert => chars.insert(at, letters[Int(letter) % letters.size])
      :remove => _ = chars.remove(at)
    }

    text = chars.map(char => "{char}").join("")
    all_views = views.read(text) catch mistake {
      expect mistake.span.line <= text.lines().size
      continue
    }

    expect report.write(all_views).contains("Relay chains")
  }
}

test "asking from either end gives the same link, and the same chain reversed" with scenarios {
  with_tool(() => {
    there = run_command("valley.txt --from Alder --to Birch").stdout
    back = run_command("valley.txt --from Birch --to Alder").stdout
    expect there.contains("Alder - Birch, 7.8 km: blocked") and not there.contains("- Crag")
    expect there.ends_with("Relay chains\n  Alder to Birch: Alder > Crag > Birch (2 hops)\n")
    expect back == there.replace(
      "Alder to Birch: Alder > Crag > Birch",
      "Birch to Alder: Birch > Crag > Alder",
    )
  })
}

test "one mast can be asked about, if it exists" with scenarios {
  with_tool(() => {
    expect run_command("valley.txt --to Crag").stdout.ends_with("""
      Relay chains
        Alder to Crag: Alder > Crag (1 hop)
        Birch to Crag: Birch > Crag (1 hop)
        Dale to Crag: Dale > Birch > Crag (2 hops)

      """)

    expect run_command("valley.txt --from Elm")
      == CommandResult { exit_code: 2, stderr: "radio-paths: no mast is called Elm\n" }

    expect run_command("valley.txt --from Crag --to Crag").exit_code == 2
  })
}

test "a limit changes no report, and a wrong one is refused even with no plan" with scenarios {
  with_tool(() => {
    expect run_command("", input: "{valley}limit: Crag 2 m\n")
      == CommandResult { stdout: valley_report }

    expect run_command("", input: "limit: Oak 12 m\n{valley}") == CommandResult {
      exit_code: 1,
      stderr: "radio-paths: line 1, column 1: no mast is called Oak\n",
    }
  })
}

const head = "column: 100 m\nrow: 10 m\nfrequency: 5.8 GHz\n"
const mill: Str = embed "../examples/mill.txt"
const mill_report: Str = embed "../examples/mill.out"

// Checks that `--plan` adds just a blank line and this section to the report.
fn check_plans(limit: Str, options: Str, input: Str, section: Str) {
  with_tool(() => {
    plain = run_command(options, input: input).stdout
    expect run_command("--plan {limit} {options}", input: input)
      == CommandResult { stdout: "{plain}\n{section}" }
  })
}

test "each pair with no chain gets a plan, from today's heights" with scenarios {
  with_tool(() => {
    expect run_command("--plan 30m", input: mill) == CommandResult { stdout: mill_report }
  })
}

test "a site's own limit holds, whether it's higher or lower" with scenarios {
  limited = "limit: Knoll 9.5 m\nlimit: Alder 40m\n{mill}"
  check_plans("30m", "--from Birch", limited, """
    Plans (limit 30 m)
      Birch to Alder: Birch > Knoll > Alder (2 hops), +33 m in all
        raise Birch to 28 m (+19 m)
        raise Knoll to 9 m (+3 m)
        raise Alder to 19 m (+11 m)
      Birch to Knoll: Birch > Knoll (1 hop), +22 m in all
        raise Birch to 28 m (+19 m)
        raise Knoll to 9 m (+3 m)

    """)

  check_plans(
    "0m",
    "--to Knoll",
    "{mill}limit: Knoll 23m",
    """
      Plans (limit 0 m)
        Alder to Knoll: Alder > Knoll (1 hop), +13 m in all
          raise Knoll to 19 m (+13 m)
        Birch to Knoll: no plan within the limits

      """,
  )
}

test "a pair may have no plan within the limits" with scenarios {
  drawings = `
    view: Meadow
              12m
    Ash 10m   ***   Elm 10m
    |         ***         |
    _______________________
    400m
    view: Too tall
              30m
    Elm       ***   Oak 10m
    |         ***         |
    _______________________
    400m
    `

  check_plans("20m", "", head + drawings, """
    Plans (limit 20 m)
      Ash to Elm: Ash > Elm (1 hop), +11 m in all
        raise Ash to 14 m (+4 m)
        raise Elm to 17 m (+7 m)
      Ash to Oak: no plan within the limits
      Elm to Oak: no plan within the limits

    """)
}

test "a raised mast is that tall in every view, and may reach its limit" with scenarios {
  drawings = `
    view: In winter
    Ash 10m            Elm 12.5m
    |       9m         |
    |       **         |
    ____________________
    400m
    view: In summer
    Elm                Ash
    |   14m            |
    |   ***            |
    ____________________
    400m
    frequency: 2.4 GHz
    view: To the church
                          Church 45m
                          |
                   31m    #
    Elm            ***    #
    |              ***    #
    ________________________
    400m
    limit: Church 20 m
    `

  check_plans("20.5m", "", head + drawings, """
    Plans (limit 20.5 m)
      Ash to Elm: Ash > Elm (1 hop), +8 m in all
        raise Elm to 20.5 m (+8 m)
      Ash to Church: Ash > Elm > Church (2 hops), +8 m in all
        raise Elm to 20.5 m (+8 m)
      Elm to Church: Elm > Church (1 hop), +6 m in all
        raise Elm to 18.5 m (+6 m)

    """)
}

test "a plan may go by masts that weren't asked about, or not be needed" with scenarios {
  drawings = `
    view: Direct
    Ash 10m   14m       Elm 10m
    |         ***       |
    ______________________
    400m
    view: Out to the farm
    Ash                 Farm 10m
    |                   |
    ______________________
    400m
    view: Back from the farm
    Farm      9m        Elm
    |         **        |
    ______________________
    400m
    `

  check_plans("25m", "--from Elm --to Ash", head + drawings, """
    Plans (limit 25 m)
      Elm to Ash: Elm > Farm > Ash (2 hops), +5 m in all
        raise Farm to 15 m (+5 m)

    """)

  check_plans("0m", "--from Ash --to Farm", head + drawings, "Plans (limit 0 m)\n  none needed\n")
}

test "a mast with two heights is refused only when plans are asked for" with scenarios {
  drawings = `
    view: One
    Ash 10m   Elm
    |         |
    ___________
    view: Two
    Elm
    |         Oak 10m
    |         |
    ___________
    `

  with_tool(() => {
    expect run_command("", input: head + drawings).exit_code == 0
    expect run_command("--plan 30m", input: head + drawings) == CommandResult {
      exit_code: 1,
      stderr: "radio-paths: line 10, column 1: Elm is read as 20 m here and 10 m in an earlier view, so write its height after its name\n",
    }
  })
}

test "a limit that isn't a height from 0 to 300 m is a wrong option" with scenarios {
  with_tool(() => {
    for value in ["", "30", "-1m", "300.01m", "0.1km"] {
      outcome = run_command("valley.txt --plan {value}")
      expect outcome.exit_code == 2 and outcome.stdout == "" and outcome.stderr.contains("--plan")
    }
  })
}
