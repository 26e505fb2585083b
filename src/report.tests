import server/scenarios
import ./helpers { head, report_on }

test "marks each obstructed column, and lists adjoining ones together" with scenarios {
  expect report_on(
    head + `
      A 20m           B 20m
      |   19m     25m |
      |   **   *  ^   |
      _________*_______
      0m
      `
  )
    .contains(`
      o---xx---X--X---o  A - B
      (o mast, - clear, x in the band, X across the line of sight)
      `)
}

test "a link can be obstructed while its masts see each other" with scenarios {
  text = report_on(head + "A 1m   B 1m\n|______|\n0m")
  expect text.contains("A - B, 700 m: band obstructed\n")
  expect text.contains("ground in columns 2-7, 50 m to 650 m from A: 0.9 m into the band\n")
  expect text.contains("A to B: no chain\n")
}

test "a view may have no masts" with scenarios {
  expect report_on(head + "__")
    .ends_with("__\n\nMasts\n  none\n\nLinks\n  none\n\nRelay chains\n  none\n")
}

test "a title can't send control characters to the terminal" with scenarios {
  expect report_on(head + "view: a\u{1b}[2J\n_").starts_with("a\u{fffd}[2J (")
}

test "the ground table shows how each column was read" with scenarios {
  text = report_on(head + "   8m\n_/\\*\n5m", "--ground")
  expect text.contains("""
    Ground
      column  distance  ground        top
           1       0 m  5 m
           2     100 m  5 m to 15 m
           3     200 m  -5 m to 15 m
           4     300 m  -5 m to 15 m  tree 23 m
    """)
}

// The line that gives the verdict on a drawing of two masts, at 100 m to a column and 10 m to a
// row.
fn verdict_on(settings: Str, drawing: Str) -> Text {
  text = report_on("column: 100 m\nrow: 10 m\n{settings}\n{drawing}")
  text.lines().first_where(line => line.starts_with("  A - B, "))?.trim() else "no link"
}

test "the band is as wide as the frequency and the clearance say" with scenarios {
  drawing = "A 3m      B 3m\n|_________|\n100m"
  expect verdict_on("frequency: 5.8 GHz", drawing) == "A - B, 1 km: clear"
  expect verdict_on("frequency: 900 MHz", drawing) == "A - B, 1 km: band obstructed"
  expect verdict_on("frequency: 900 MHz\nclearance: 30%", drawing) == "A - B, 1 km: clear"
  expect verdict_on("frequency: 5.8 GHz\nclearance: 100%", drawing)
    == "A - B, 1 km: band obstructed"
}

test "the earth's curve lifts a long break into the band" with scenarios {
  expect verdict_on("frequency: 5.8 GHz", "A 10m    B 10m\n|_~2km~__|\n100m")
    == "A - B, 2.4 km: clear"
  expect verdict_on("frequency: 5.8 GHz", "A 10m    B 10m\n|_~20km~_|\n100m")
    == "A - B, 20.3 km: band obstructed"
  expect verdict_on("frequency: 5.8 GHz", "A 10m    B 10m\n|_~40km~_|\n100m")
    == "A - B, 40.3 km: blocked"
}

test "one mast isn't raised to a height that couldn't be written" with scenarios {
  text = report_on(head + "A 9m\n|9999m\n|*       B 9m\n|_~20km~_|\n0m")
  expect text.contains("to clear it, raise A to ") and text.contains("or raise A to ")
  expect not text.contains("raise B")
}

test "a clearance holds for the next view too" with scenarios {
  drawings = `
    clearance: 100%
    view: West
    Ash 6m    Elm 4m
    |         |
    ___________
    100m
    view: East
    Elm                 Oak 4m
    |                   |
    _____________________
    100m
    `

  expect report_on(head + drawings) == `
    West (5.8 GHz, band 100% of the Fresnel zone)

    Ash 6m    Elm 4m
    |         |
    ___________
    100m

    o---------o  Ash - Elm
    (o mast, - clear, x in the band, X across the line of sight)

    Masts
      name  distance  height  ground
      Ash        0 m     6 m  100 m
      Elm       1 km     4 m  100 m

    Links
      Ash - Elm, 1 km: clear

    East (5.8 GHz, band 100% of the Fresnel zone)

    Elm                 Oak 4m
    |                   |
    _____________________
    100m

    o---xxxxxxxxxxxxx---o  Elm - Oak
    (o mast, - clear, x in the band, X across the line of sight)

    Masts
      name  distance  height  ground
      Elm        0 m     4 m  100 m
      Oak       2 km     4 m  100 m

    Links
      Elm - Oak, 2 km: band obstructed
        ground in columns 5-17, 350 m to 1.65 km from Elm: 1.2 m into the band
        to clear it, raise Elm to 6.7 m (+2.7 m)
        or raise Oak to 6.7 m (+2.7 m)
        or raise Elm to 5.2 m and Oak to 5.2 m (+1.2 m each)

    Relay chains
      Ash to Elm: Ash > Elm (1 hop)
      Ash to Oak: no chain
      Elm to Oak: no chain

    `
}
