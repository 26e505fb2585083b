// These tests run the real main on a simulated machine.
import tasks
import server/scenarios { CommandResult, run_command, start_command }
import ./helpers { head, report_on, run_tool, views_in }

const valley: Str = embed "../examples/valley.txt"
const valley_report: Str = embed "../examples/valley.out"

fn with_tool(scene: fn()) {
  scenarios.run(main, autostart: false, files: [("valley.txt", valley)], scene)
}

test "reports on the example, from a file or from standard input" with scenarios {
  with_tool(() => {
    expect run_command("valley.txt") == CommandResult { stdout: valley_report }
    expect run_command("", input: valley) == CommandResult { stdout: valley_report }
    expect run_command("-", input: valley) == CommandResult { stdout: valley_report }
  })
}

test "each kind of failure has its exit code, and prints no report" with scenarios {
  with_tool(() => {
    expect run_command("", input: valley.replace("Birch 15m", "Birch 15%")) == CommandResult {
      exit_code: 1,
      stderr: "radio-paths: line 9, column 55: expected a height such as 820m, or a distance such as <--2km--> or ~2km~\n",
    }

    expect run_command("x")
      == CommandResult { exit_code: 2, stderr: "radio-paths: \"x\": no such file or folder\n" }

    scenarios.write_file("latin1", [u8(0xf6)])
    expect run_command("latin1")
      == CommandResult { exit_code: 2, stderr: "radio-paths: the input isn't UTF-8 text\n" }

    expect run_command("--help").stdout.contains("usage")
  })
}

test "a reader that goes away ends the tool with 141" with scenarios {
  with_tool(() => {
    process = start_command("valley.txt")
    process.close_output()
    expect process.wait_for_exit(1m) == 141
  })
}

const alphabet = " \n_/\\|*#^~<>-.:09mkAé"

type Damage = replace | insert | remove

test "a damaged drawing is reported on or refused, with no panic" (edits: [(Damage, u16, u8); 3]) {
  var chars = valley.char_list()
  letters = alphabet.char_list()
  for (damage, position, letter) in edits {
    at = Int(position) % chars.size
    match damage {
      :replace => chars[at] = letters[Int(letter) % letters.size]
      :insert => chars.insert(at, letters[Int(letter) % letters.size])
      :remove => _ = chars.remove(at)
    }

    text = chars.map(char => "{char}").join("")
    printed = report.write(views_in(text)) catch Mistake(mistake) {
      expect mistake.span.line <= text.lines().size
      continue
    }

    expect printed.contains("Relay chains")
  }
}

test "asking from either end gives the same link, and the same chain reversed" with scenarios {
  with_tool(() => {
    there = run_command("valley.txt --from Alder --to Birch").stdout
    back = run_command("valley.txt --from Birch --to Alder").stdout
    expect there.contains("Alder - Birch, 7.8 km: blocked") and not there.contains("- Crag")
    expect there.ends_with("Relay chains\n  Alder to Birch: Alder > Crag > Birch (2 hops)\n")
    expect back == there.replace(
      "Alder to Birch: Alder > Crag > Birch",
      "Birch to Alder: Birch > Crag > Alder",
    )
  })
}

test "one mast can be asked about, if it exists" with scenarios {
  with_tool(() => {
    expect run_command("valley.txt --to Crag").stdout.ends_with("""
      Relay chains
        Alder to Crag: Alder > Crag (1 hop)
        Birch to Crag: Birch > Crag (1 hop)
        Dale to Crag: Dale > Birch > Crag (2 hops)

      """)

    expect run_command("valley.txt --from Elm")
      == CommandResult { exit_code: 2, stderr: "radio-paths: no mast is called Elm\n" }

    expect run_command("valley.txt --from Crag --to Crag").exit_code == 2
  })
}

test "a limit changes no report, and a wrong one is refused even with no plan" with scenarios {
  with_tool(() => {
    expect run_command("", input: "{valley}limit: Crag 2 m\n")
      == CommandResult { stdout: valley_report }

    expect run_command("", input: "limit: Oak 12 m\n{valley}") == CommandResult {
      exit_code: 1,
      stderr: "radio-paths: line 1, column 1: no mast is called Oak\n",
    }
  })
}

const mill: Str = embed "../examples/mill.txt"
const mill_report: Str = embed "../examples/mill.out"

// Checks that `--plan` adds just a blank line and this section to the report.
fn check_plans(limit: Str, options: Str, input: Str, section: Str) {
  expect report_on(input, "--plan {limit} {options}") == "{report_on(input, options)}\n{section}"
}

test "each pair with no chain gets a plan, from today's heights" with scenarios {
  expect report_on(mill, "--plan 30m") == mill_report
}

test "a site's own limit holds, whether it's higher or lower" with scenarios {
  limited = "limit: Knoll 9.5 m\nlimit: Alder 40m\n{mill}"
  check_plans("30m", "--from Birch", limited, """
    Plans (limit 30 m)
      Birch to Alder: Birch > Knoll > Alder (2 hops), +33 m in all
        raise Birch to 28 m (+19 m)
        raise Knoll to 9 m (+3 m)
        raise Alder to 19 m (+11 m)
      Birch to Knoll: Birch > Knoll (1 hop), +22 m in all
        raise Birch to 28 m (+19 m)
        raise Knoll to 9 m (+3 m)

    """)

  check_plans(
    "0m",
    "--to Knoll",
    "{mill}limit: Knoll 23m",
    """
      Plans (limit 0 m)
        Alder to Knoll: Alder > Knoll (1 hop), +13 m in all
          raise Knoll to 19 m (+13 m)
        Birch to Knoll: no plan within the limits

      """,
  )
}

test "a pair may have no plan within the limits" with scenarios {
  drawings = `
    view: Meadow
              12m
    Ash 10m   ***   Elm 10m
    |         ***         |
    _______________________
    400m
    view: Too tall
              30m
    Elm       ***   Oak 10m
    |         ***         |
    _______________________
    400m
    `

  check_plans("20m", "", head + drawings, """
    Plans (limit 20 m)
      Ash to Elm: Ash > Elm (1 hop), +11 m in all
        raise Ash to 14 m (+4 m)
        raise Elm to 17 m (+7 m)
      Ash to Oak: no plan within the limits
      Elm to Oak: no plan within the limits

    """)
}

test "a raised mast is that tall in every view, and may reach its limit" with scenarios {
  drawings = `
    view: In winter
    Ash 10m            Elm 12.5m
    |       9m         |
    |       **         |
    ____________________
    400m
    view: In summer
    Elm                Ash
    |   14m            |
    |   ***            |
    ____________________
    400m
    frequency: 2.4 GHz
    view: To the church
                          Church 45m
                          |
                   31m    #
    Elm            ***    #
    |              ***    #
    ________________________
    400m
    limit: Church 20 m
    `

  check_plans("20.5m", "", head + drawings, """
    Plans (limit 20.5 m)
      Ash to Elm: Ash > Elm (1 hop), +8 m in all
        raise Elm to 20.5 m (+8 m)
      Ash to Church: Ash > Elm > Church (2 hops), +8 m in all
        raise Elm to 20.5 m (+8 m)
      Elm to Church: Elm > Church (1 hop), +6 m in all
        raise Elm to 18.5 m (+6 m)

    """)
}

test "a plan may go by masts that weren't asked about, or not be needed" with scenarios {
  drawings = `
    view: Direct
    Ash 10m   14m       Elm 10m
    |         ***       |
    ______________________
    400m
    view: Out to the farm
    Ash                 Farm 10m
    |                   |
    ______________________
    400m
    view: Back from the farm
    Farm      9m        Elm
    |         **        |
    ______________________
    400m
    `

  check_plans("25m", "--from Elm --to Ash", head + drawings, """
    Plans (limit 25 m)
      Elm to Ash: Elm > Farm > Ash (2 hops), +5 m in all
        raise Farm to 15 m (+5 m)

    """)

  check_plans("0m", "--from Ash --to Farm", head + drawings, "Plans (limit 0 m)\n  none needed\n")
}

test "a limit that isn't a height from 0 to 300 m is a wrong option" with scenarios {
  with_tool(() => {
    for value in ["", "30", "-1m", "300.01m", "0.1km"] {
      outcome = run_command("valley.txt --plan {value}")
      expect outcome.exit_code == 2 and outcome.stdout == "" and outcome.stderr.contains("--plan")
    }
  })
}

test "a plan clears trees of the setting's height" with scenarios {
  input = `
    trees: 18 m

    Alder 8m            Knoll 6m           Birch 9m
    |                   |                  |
    |       ***        ___    **           |
    __________________/   \_________________
    820m               830m   820m
    `

  expect report_on(head + input, "--plan 30m") == `
    View 1 (5.8 GHz, band 60% of the Fresnel zone)

    Alder 8m            Knoll 6m           Birch 9m
    |                   |                  |
    |       ***        ___    **           |
    __________________/   \_________________
    820m               830m   820m

    o-------XXX---------o                     Alder - Knoll
    o-------XXX-------XXXXX---XX-----------o  Alder - Birch
                        o-----XX-----------o  Knoll - Birch
    (o mast, - clear, x in the band, X across the line of sight)

    Masts
      name   distance  height  ground
      Alder       0 m     8 m  820 m
      Knoll      2 km     6 m  830 m
      Birch    3.9 km     9 m  820 m

    Links
      Alder - Knoll, 2 km: blocked
        tree in columns 9-11, 750 m to 1.05 km from Alder: 10.1 m into the band, cuts the line of sight
        to clear it, raise Alder to 26.8 m (+18.8 m)
        or raise Knoll to 32.7 m (+26.7 m)
        or raise Alder to 18.1 m and Knoll to 16.1 m (+10.1 m each)
      Alder - Birch, 3.9 km: blocked
        tree in columns 9-11, 750 m to 1.05 km from Alder: 13.7 m into the band, cuts the line of sight
        ground in columns 19-23, 1.75 km to 2.25 km from Alder: 6.1 m into the band, cuts the line of sight
        tree in columns 27-28, 2.55 km to 2.75 km from Alder: 13.7 m into the band, cuts the line of sight
        to clear it, raise Alder to 53.4 m (+45.4 m)
        or raise Birch to 78.2 m (+69.2 m)
        or raise Alder to 21.7 m and Birch to 22.7 m (+13.7 m each)
      Knoll - Birch, 1.9 km: blocked
        tree in columns 27-28, 550 m to 750 m from Knoll: 7.8 m into the band, cuts the line of sight
        to clear it, raise Knoll to 18.8 m (+12.8 m)
        or raise Birch to 32.4 m (+23.4 m)
        or raise Knoll to 13.8 m and Birch to 16.8 m (+7.8 m each)

    Relay chains
      Alder to Knoll: no chain
      Alder to Birch: no chain
      Knoll to Birch: no chain

    Plans (limit 30 m)
      Alder to Knoll: Alder > Knoll (1 hop), +19 m in all
        raise Alder to 27 m (+19 m)
      Alder to Birch: Alder > Knoll > Birch (2 hops), +22 m in all
        raise Alder to 16 m (+8 m)
        raise Knoll to 20 m (+14 m)
      Knoll to Birch: Knoll > Birch (1 hop), +13 m in all
        raise Knoll to 19 m (+13 m)

    `
}

test "a tree beside one mast asks no more of the other than it needs" with scenarios {
  input = `
    Ash 21.7m     Elm 40m
    |             |
    |*            |
    _____~25km~____
    820m
    limit: Ash 21.7 m
    `

  expect report_on(head + input, "--plan 100m") == `
    View 1 (5.8 GHz, band 60% of the Fresnel zone)

    Ash 21.7m     Elm 40m
    |             |
    |*            |
    _____~25km~____
    820m

    ox------------o  Ash - Elm
    (o mast, - clear, x in the band, X across the line of sight)

    Masts
      name  distance  height  ground
      Ash        0 m  21.7 m  820 m
      Elm    25.8 km    40 m  820 m

    Links
      Ash - Elm, 25.8 km: band obstructed
        tree in column 2, 50 m to 150 m from Ash: 0.1 m into the band
        to clear it, raise Ash to 21.8 m (+0.1 m)
        or raise Elm to 55 m (+15 m)
        or raise Ash to 21.8 m and Elm to 40.1 m (+0.1 m each)

    Relay chains
      Ash to Elm: no chain

    Plans (limit 100 m)
      Ash to Elm: Ash > Elm (1 hop), +15 m in all
        raise Elm to 55 m (+15 m)

    `
}

test "a link that climbs isn't obstructed by level ground that it clears" with scenarios {
  input = `
    column: 250 m
    row: 500 m
    frequency: 868 MHz
                  Top 20m
                  |
    Dale 3m       /
    |            /
    ___~31km~___/
    800m          2300m
    `

  expect report_on(input) == `
    View 1 (868 MHz, band 60% of the Fresnel zone)

                  Top 20m
                  |
    Dale 3m       /
    |            /
    ___~31km~___/
    800m          2300m

    o-------------o  Dale - Top
    (o mast, - clear, x in the band, X across the line of sight)

    Masts
      name  distance  height  ground
      Dale       0 m     3 m  800 m
      Top      33 km    20 m  2300 m

    Links
      Dale - Top, 33 km: clear

    Relay chains
      Dale to Top: Dale > Top (1 hop)

    `
}

test "an arrow inside another gives its own link's length" with scenarios {
  input = `
    view: Arrows
               Crag 9m
               |
    Ash 14m   ___            Elm 16m
    |        /   \           |
    ________/     \____~______
    600m      625m           600m
    <---1.5km-->
    <----------6km----------->
    `

  expected = `
    Arrows (5.8 GHz, band 60% of the Fresnel zone)

               Crag 9m
               |
    Ash 14m   ___            Elm 16m
    |        /   \           |
    ________/     \____~______
    600m      625m           600m
    <---1.5km-->
    <----------6km----------->

    o----------o                Ash - Crag
               o-------------o  Crag - Elm
    (o mast, - clear, x in the band, X across the line of sight)

    Masts
      name  distance  height  ground
      Ash        0 m    14 m  600 m
      Crag    1.5 km     9 m  625 m
      Elm       6 km    16 m  600 m

    Links
      Ash - Crag, 1.5 km: clear
      Crag - Elm, 4.5 km: clear

    Relay chains
      Ash to Crag: Ash > Crag (1 hop)
      Elm to Crag: Elm > Crag (1 hop)

    `

  with_tool(() => {
    scenarios.write_file("ridge.txt", head + input)
    expect run_command("ridge.txt --to Crag") == CommandResult { stdout: expected }
  })
}

test "with no clearance, a link below sea level needs only its line of sight" with scenarios {
  input = `
    column: 50 m
    row: 2 m
    frequency: 868 MHz
    clearance: 0%
    note: only the line of sight
    Pump 3m            Dyke 2.5m
    |        __        |
    ________/  \________
    -4.5m    -1.6m     -4m
    Polder
    `

  expect report_on(input) == `
    View 1 (868 MHz, band 0% of the Fresnel zone)

    Pump 3m            Dyke 2.5m
    |        __        |
    ________/  \________
    -4.5m    -1.6m     -4m
    Polder

    o------------------o  Pump - Dyke
    (o mast, - clear, x in the band, X across the line of sight)

    Masts
      name  distance  height  ground
      Pump       0 m     3 m  -4.5 m
      Dyke     950 m   2.5 m  -4 m

    Links
      Pump - Dyke, 950 m: clear

    Relay chains
      Pump to Dyke: Pump > Dyke (1 hop)

    `
}

test "--to has to name a mast" with scenarios {
  input = `
    Ash 9m    Elm 9m
    |         |
    ___________
    820m
    `

  expect run_tool(head + input, "--to Oak")
    == CommandResult { exit_code: 2, stderr: "radio-paths: no mast is called Oak\n" }
}

test "a break with no distance is refused, and nothing is reported" with scenarios {
  input = `
    Ash 9m    Elm 9m
    |         |
    ____~~_____
    820m
    `

  expect run_tool(head + input) == CommandResult {
    exit_code: 1,
    stderr: "radio-paths: line 6, column 5: this break needs a distance, as in ~2km~, or an arrow across it\n",
  }
}

test "arrows that partly overlap are refused, and nothing is reported" with scenarios {
  input = `
    Ash 9m    Elm 9m    Oak 9m
    |         |         |
    _____________________
    820m
    <---2km--->
         <-----3km------>
    `

  expect run_tool(head + input) == CommandResult {
    exit_code: 1,
    stderr: "radio-paths: line 8, column 1: this distance partly overlaps the one in line 9\n",
  }
}

test "of several mistakes, a drawing's comes first, then a limit's, then a mast's two heights"
    with scenarios {
  two_heights = "Ash\n|\n_\nview: next\nAsh\n|\n|\n_\n"
  (input, message) = each(
    ("limit: Oak 9m\n{two_heights}view: last\n_ _", "the ground line is broken"),
    ("{two_heights}limit: Oak 9m", "no mast is called Oak"),
    (copy two_heights, "Ash is read as 20 m here"),
  )

  outcome = run_tool(head + input, "--to Elm")
  expect outcome.exit_code == 1 and outcome.stdout == "" and outcome.stderr.contains(message)
}
