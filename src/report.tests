import server/scenarios
import ./helpers { head, report_on }

test "marks each obstructed column, and lists adjoining ones together" with scenarios {
  expect report_on(
    head + `
      A 20m           B 20m
      |   19m     25m |
      |   **   *  ^   |
      _________*_______
      0m
      `
  )
    .contains(`
      o---xx---X--X---o  A - B
      (o mast, - clear, x in the band, X across the line of sight)
      `)
}

test "a link can be obstructed while its masts see each other" with scenarios {
  text = report_on(head + "A 1m   B 1m\n|______|\n0m")
  expect text.contains("A - B, 700 m: band obstructed\n")
  expect text.contains("ground in columns 2-7, 50 m to 650 m from A: 0.9 m into the band\n")
  expect text.contains("A to B: no chain\n")
}

test "a mast on ground of unknown height may be below that ground" with scenarios {
  text = report_on(head + "A 5m   B 25m\n|______|")
  expect text.contains("5 m  0 m to 10 m\n")
  expect text.contains("\nXXX----o  A - B\n")
  expect not text.contains("raise B")
}

test "a view may have no masts" with scenarios {
  expect report_on(head + "__")
    .ends_with("__\n\nMasts\n  none\n\nLinks\n  none\n\nRelay chains\n  none\n")
}

test "a title can't send control characters to the terminal" with scenarios {
  expect report_on(head + "view: a\u{1b}[2J\n_").starts_with("a\u{fffd}[2J (")
}

test "the ground table shows how each column was read" with scenarios {
  text = report_on(head + "   8m\n_/\\*\n5m", "--ground")
  expect text.contains("""
    Ground
      column  distance  ground        top
           1       0 m  5 m
           2     100 m  5 m to 15 m
           3     200 m  -5 m to 15 m
           4     300 m  -5 m to 15 m  tree 23 m
    """)
}

test "a label that fits the scale doesn't shrink another hill" with scenarios {
  drawing = `
               Ash 25m       Elm 25m
       /\      |      /\     |
      /  \     |     /  \    |
    _/    \_________/    \______
    100m       100m          100m
       121m
    `

  expect report_on(head + drawing) == """
    View 1 (5.8 GHz, band 60% of the Fresnel zone)

    {drawing}

               o------XX-----o    Ash - Elm
    (o mast, - clear, x in the band, X across the line of sight)

    Masts
      name  distance  height  ground
      Ash        0 m    25 m  100 m
      Elm     1.4 km    25 m  100 m

    Links
      Ash - Elm, 1.4 km: blocked
        ground in columns 19-20, 650 m to 850 m from Ash: 7.6 m into the band, cuts the line of sight
        to clear it, raise Ash to 44.2 m (+19.2 m)
        or raise Elm to 41.4 m (+16.4 m)
        or raise Ash to 32.6 m and Elm to 32.6 m (+7.6 m each)

    Relay chains
      Ash to Elm: no chain

    """
}

test "a mast's unlabelled ground is as low as the labels allow" with scenarios {
  drawing = `
    Ash 20m        Elm 20m
    |              |
    |      /\      |
    ______/  \______
    109m
           125m
    `

  expect report_on(head + drawing, "--ground") == """
    View 1 (5.8 GHz, band 60% of the Fresnel zone)

    {drawing}

    o------xx------o  Ash - Elm
    (o mast, - clear, x in the band, X across the line of sight)

    Ground
      column  distance  ground          top
           1       0 m  109 m
           2     100 m  109 m
           3     200 m  109 m
           4     300 m  109 m
           5     400 m  109 m
           6     500 m  109 m
           7     600 m  109 m to 119 m
           8     700 m  125 m
           9     800 m  115 m to 125 m
          10     900 m  105 m to 119 m
          11      1 km  105 m to 119 m
          12    1.1 km  105 m to 119 m
          13    1.2 km  105 m to 119 m
          14    1.3 km  105 m to 119 m
          15    1.4 km  105 m to 119 m
          16    1.5 km  105 m to 119 m

    Masts
      name  distance  height  ground
      Ash        0 m    20 m  109 m
      Elm     1.5 km    20 m  105 m to 119 m

    Links
      Ash - Elm, 1.5 km: band obstructed
        ground in columns 8-9, 650 m to 850 m from Ash: 1 m into the band
        to clear it, raise Ash to 22.2 m (+2.2 m)
        or raise Elm to 21.7 m (+1.7 m)
        or raise Ash to 21 m and Elm to 21 m (+1 m each)

    Relay chains
      Ash to Elm: no chain

    """
}

test "an unlabelled tree reaches the highest top of its row" with scenarios {
  drawing = `
    Ash 38m *        Elm 38m
    |      /\        |
    |     /  \       |
    _____/    \_______
    100m   121m      100m
    `

  expect report_on(head + drawing) == """
    View 1 (5.8 GHz, band 60% of the Fresnel zone)

    {drawing}

    o-------X--------o  Ash - Elm
    (o mast, - clear, x in the band, X across the line of sight)

    Masts
      name  distance  height  ground
      Ash        0 m    38 m  100 m
      Elm     1.7 km    38 m  100 m

    Links
      Ash - Elm, 1.7 km: blocked
        tree in column 9, 750 m to 850 m from Ash: 4.9 m into the band, cuts the line of sight
        to clear it, raise Ash to 47.8 m (+9.8 m)
        or raise Elm to 49 m (+11 m)
        or raise Ash to 42.9 m and Elm to 42.9 m (+4.9 m each)

    Relay chains
      Ash to Elm: no chain

    """
}

test "labels that squeeze the rows leave other ground its range by the scale" with scenarios {
  drawing = `
    A 12m         B 12m
    |  /\    /\   |
    | /  \  /  \  |
    _/    \/    \__
    100m          100m
       103m
    `

  expect report_on(head + drawing, "--ground") == """
    View 1 (5.8 GHz, band 60% of the Fresnel zone)
    Warning: 100 m in column 1 and 103 m in column 4 don't fit rows of 10 m, so unlabelled ground may be higher than it was read.

    {drawing}

    o--------XX---o  A - B
    (o mast, - clear, x in the band, X across the line of sight)

    Ground
      column  distance  ground          top
           1       0 m  100 m
           2     100 m  100 m to 101 m
           3     200 m  100 m to 103 m
           4     300 m  103 m
           5     400 m  102 m to 103 m
           6     500 m  100 m to 103 m
           7     600 m  90 m to 101 m
           8     700 m  90 m to 101 m
           9     800 m  100 m to 103 m
          10     900 m  102 m to 113 m
          11      1 km  102 m to 113 m
          12    1.1 km  100 m to 103 m
          13    1.2 km  100 m to 101 m
          14    1.3 km  100 m
          15    1.4 km  100 m

    Masts
      name  distance  height  ground
      A          0 m    12 m  100 m
      B       1.4 km    12 m  100 m

    Links
      A - B, 1.4 km: blocked
        ground in columns 10-11, 850 m to 1.05 km from A: 3.6 m into the band, cuts the line of sight
        to clear it, raise A to 25 m (+13 m)
        or raise B to 17.8 m (+5.8 m)
        or raise A to 15.6 m and B to 15.6 m (+3.6 m each)

    Relay chains
      A to B: no chain

    """
}

test "labels that stretch the rows raise an unlabelled hill" with scenarios {
  drawing = `
               Ash 25m       Elm 25m
       /\      |      /\     |
      /  \     |     /  \    |
    _/    \_________/    \______
    100m       100m          100m
       190m
    `

  expect report_on(head + drawing) == """
    View 1 (5.8 GHz, band 60% of the Fresnel zone)
    Warning: 100 m in column 1 and 190 m in column 4 don't fit rows of 10 m, so unlabelled ground may be higher than it was read.

    {drawing}

               o----XXXXXX---o    Ash - Elm
    (o mast, - clear, x in the band, X across the line of sight)

    Masts
      name  distance  height  ground
      Ash        0 m    25 m  100 m
      Elm     1.4 km    25 m  100 m

    Links
      Ash - Elm, 1.4 km: blocked
        ground in columns 17-22, 450 m to 1.05 km from Ash: 67.6 m into the band, cuts the line of sight
        to clear it, raise Ash to 196.9 m (+171.9 m)
        or raise Elm to 170.6 m (+145.6 m)
        or raise Ash to 92.6 m and Elm to 92.6 m (+67.6 m each)

    Relay chains
      Ash to Elm: no chain

    """
}

test "a label on the hill between the masts can clear the link" with scenarios {
  drawing = `
               Ash 25m       Elm 25m
       /\      |      /\     |
      /  \     |     /  \    |
    _/    \_________/    \______
    100m       100m          100m
                      121m
    `

  expect report_on(head + drawing) == """
    View 1 (5.8 GHz, band 60% of the Fresnel zone)

    {drawing}

               o-------------o    Ash - Elm
    (o mast, - clear, x in the band, X across the line of sight)

    Masts
      name  distance  height  ground
      Ash        0 m    25 m  100 m
      Elm     1.4 km    25 m  100 m

    Links
      Ash - Elm, 1.4 km: clear

    Relay chains
      Ash to Elm: Ash > Elm (1 hop)

    """
}

test "a label on a hillside doesn't flatten the plateau above it" with scenarios {
  drawing = `
    Ash 12m              Elm 12m
    |       ______       |
    _______/      \_______
    100m   103m          100m
    `

  expect report_on(head + drawing) == """
    View 1 (5.8 GHz, band 60% of the Fresnel zone)

    {drawing}

    o-------XXXXXXx------o  Ash - Elm
    (o mast, - clear, x in the band, X across the line of sight)

    Masts
      name  distance  height  ground
      Ash        0 m    12 m  100 m
      Elm     2.1 km    12 m  100 m

    Links
      Ash - Elm, 2.1 km: blocked
        ground in columns 9-15, 750 m to 1.45 km from Ash: 11.2 m into the band, cuts the line of sight
        to clear it, raise Ash to 43 m (+31 m)
        or raise Elm to 43 m (+31 m)
        or raise Ash to 23.2 m and Elm to 23.2 m (+11.2 m each)

    Relay chains
      Ash to Elm: no chain

    """
}

test "a label on a falling slope caps neither the plateau nor the ground beyond" with scenarios {
  drawing = `
    Ash 12m     Elm 12m
    |    ___    |
    ____/   \____
    100m    103m
                100m
    `

  expect report_on(head + drawing, "--ground") == """
    View 1 (5.8 GHz, band 60% of the Fresnel zone)

    {drawing}

    o---xXXX----o  Ash - Elm
    (o mast, - clear, x in the band, X across the line of sight)

    Ground
      column  distance  ground          top
           1       0 m  100 m
           2     100 m  100 m
           3     200 m  100 m
           4     300 m  100 m
           5     400 m  100 m to 110 m
           6     500 m  103 m to 120 m
           7     600 m  103 m to 120 m
           8     700 m  103 m to 120 m
           9     800 m  103 m
          10     900 m  100 m
          11      1 km  100 m
          12    1.1 km  100 m
          13    1.2 km  100 m

    Masts
      name  distance  height  ground
      Ash        0 m    12 m  100 m
      Elm     1.2 km    12 m  100 m

    Links
      Ash - Elm, 1.2 km: blocked
        ground in columns 5-8, 350 m to 750 m from Ash: 10.4 m into the band, cuts the line of sight
        to clear it, raise Ash to 39.5 m (+27.5 m)
        or raise Elm to 39.5 m (+27.5 m)
        or raise Ash to 22.4 m and Elm to 22.4 m (+10.4 m each)

    Relay chains
      Ash to Elm: no chain

    """
}

test "a break between two labelled slopes is no lower than either" with scenarios {
  drawing = `
    Ash 12m              Elm 12m
    |       ~2km~_       |
    _______/      \_______
    100m   103m   106m   100m
    `

  expect report_on(head + drawing, "--ground") == """
    View 1 (5.8 GHz, band 60% of the Fresnel zone)

    {drawing}

    o-------XXXXXX-------o  Ash - Elm
    (o mast, - clear, x in the band, X across the line of sight)

    Ground
      column  distance  ground          top
           1       0 m  100 m
           2     100 m  100 m
           3     200 m  100 m
           4     300 m  100 m
           5     400 m  100 m
           6     500 m  100 m
           7     600 m  100 m
           8     700 m  103 m
           9     950 m  106 m to 120 m
          10   1.35 km  106 m to 120 m
          11   1.75 km  106 m to 120 m
          12   2.15 km  106 m to 120 m
          13   2.55 km  106 m to 120 m
          14    2.8 km  106 m to 120 m
          15    2.9 km  106 m
          16      3 km  100 m
          17    3.1 km  100 m
          18    3.2 km  100 m
          19    3.3 km  100 m
          20    3.4 km  100 m
          21    3.5 km  100 m
          22    3.6 km  100 m

    Masts
      name  distance  height  ground
      Ash        0 m    12 m  100 m
      Elm     3.6 km    12 m  100 m

    Links
      Ash - Elm, 3.6 km: blocked
        ground in columns 9-14, 750 m to 2.85 km from Ash: 12.3 m into the band, cuts the line of sight
        to clear it, raise Ash to 67 m (+55 m)
        or raise Elm to 67 m (+55 m)
        or raise Ash to 24.3 m and Elm to 24.3 m (+12.3 m each)

    Relay chains
      Ash to Elm: no chain

    """
}

test "trees in the line above a labelled slope stand on the plateau" with scenarios {
  drawing = `
            5m
    Ash 15m **           Elm 15m
    |       **____       |
    _______/      \_______
    100m   103m          100m
    `

  expect report_on(head + drawing) == """
    View 1 (5.8 GHz, band 60% of the Fresnel zone)

    {drawing}

    o-------XXXXXX-------o  Ash - Elm
    (o mast, - clear, x in the band, X across the line of sight)

    Masts
      name  distance  height  ground
      Ash        0 m    15 m  100 m
      Elm     2.1 km    15 m  100 m

    Links
      Ash - Elm, 2.1 km: blocked
        ground in columns 9-14, 750 m to 1.35 km from Ash: 8.2 m into the band, cuts the line of sight
        tree in columns 9-10, 750 m to 950 m from Ash: 13.2 m into the band, cuts the line of sight
        to clear it, raise Ash to 39.1 m (+24.1 m)
        or raise Elm to 51.6 m (+36.6 m)
        or raise Ash to 28.2 m and Elm to 28.2 m (+13.2 m each)

    Relay chains
      Ash to Elm: no chain

    """
}

test "a plateau's own label fixes it right up to a labelled slope" with scenarios {
  drawing = `
            Ash 6m
            |            Elm 20m
           ______        |
    ______/      \________
    100m  103m           100m
               118m
    `

  expect report_on(head + drawing, "--ground") == """
    View 1 (5.8 GHz, band 60% of the Fresnel zone)

    {drawing}

            o------------o  Ash - Elm
    (o mast, - clear, x in the band, X across the line of sight)

    Ground
      column  distance  ground          top
           1       0 m  100 m
           2     100 m  100 m
           3     200 m  100 m
           4     300 m  100 m
           5     400 m  100 m
           6     500 m  100 m
           7     600 m  103 m
           8     700 m  118 m
           9     800 m  118 m
          10     900 m  118 m
          11      1 km  118 m
          12    1.1 km  118 m
          13    1.2 km  118 m
          14    1.3 km  100 m to 118 m
          15    1.4 km  100 m
          16    1.5 km  100 m
          17    1.6 km  100 m
          18    1.7 km  100 m
          19    1.8 km  100 m
          20    1.9 km  100 m
          21      2 km  100 m
          22    2.1 km  100 m

    Masts
      name  distance  height  ground
      Ash        0 m     6 m  118 m
      Elm     1.3 km    20 m  100 m

    Links
      Ash - Elm, 1.3 km: clear

    Relay chains
      Ash to Elm: Ash > Elm (1 hop)

    """
}

test "a label on one half of a peak caps the other" with scenarios {
  drawing = `
    Ash 8m               Elm 8m
    |                    |
    ________/\____________
    100m    103m         100m
    `

  expect report_on(head + drawing) == """
    View 1 (5.8 GHz, band 60% of the Fresnel zone)

    {drawing}

    o--------------------o  Ash - Elm
    (o mast, - clear, x in the band, X across the line of sight)

    Masts
      name  distance  height  ground
      Ash        0 m     8 m  100 m
      Elm     2.1 km     8 m  100 m

    Links
      Ash - Elm, 2.1 km: clear

    Relay chains
      Ash to Elm: Ash > Elm (1 hop)

    """
}

// The line that gives the verdict on a drawing of two masts, at 100 m to a column and 10 m to a
// row.
fn verdict_on(settings: Str, drawing: Str) -> Text {
  text = report_on("column: 100 m\nrow: 10 m\n{settings}\n{drawing}")
  text.lines().first_where(line => line.starts_with("  A - B, "))?.trim() else "no link"
}

test "the band is as wide as the frequency and the clearance say" with scenarios {
  drawing = "A 3m      B 3m\n|_________|\n100m"
  expect verdict_on("frequency: 5.8 GHz", drawing) == "A - B, 1 km: clear"
  expect verdict_on("frequency: 900 MHz", drawing) == "A - B, 1 km: band obstructed"
  expect verdict_on("frequency: 900 MHz\nclearance: 30%", drawing) == "A - B, 1 km: clear"
  expect verdict_on("frequency: 5.8 GHz\nclearance: 100%", drawing)
    == "A - B, 1 km: band obstructed"
}

test "the earth's curve lifts a long break into the band" with scenarios {
  expect verdict_on("frequency: 5.8 GHz", "A 10m    B 10m\n|_~2km~__|\n100m")
    == "A - B, 2.4 km: clear"
  expect verdict_on("frequency: 5.8 GHz", "A 10m    B 10m\n|_~20km~_|\n100m")
    == "A - B, 20.3 km: band obstructed"
  expect verdict_on("frequency: 5.8 GHz", "A 10m    B 10m\n|_~40km~_|\n100m")
    == "A - B, 40.3 km: blocked"
}

test "one mast isn't raised to a height that couldn't be written" with scenarios {
  text = report_on(head + "A 9m\n|9999m\n|*       B 9m\n|_~20km~_|\n0m")
  expect text.contains("to clear it, raise A to ") and text.contains("or raise A to ")
  expect not text.contains("raise B")
}

test "a mast on a roof stands no higher than the roof's written height" with scenarios {
  text = report_on(
    head + `
             A
        6m   |             B 30m
        ^^^^^^^    25m     |
        #######    ***     |
      ______________________
      100m
      `
  )

  expect text.contains("  A          0 m    16 m  100 m\n")
  expect text.contains("A - B, 1.4 km: blocked\n")
}

test "a tree that's drawn taller than a labelled neighbour isn't read as lower" with scenarios {
  drawing = `
    Ash 60m             Elm 25m
    |                   |
    |   40m*********    |
    |   ************    |
    _____________________
    100m
    `

  expect report_on(head + drawing) == """
    View 1 (5.8 GHz, band 60% of the Fresnel zone)

    {drawing}

    o---------xXXXXX----o  Ash - Elm
    (o mast, - clear, x in the band, X across the line of sight)

    Masts
      name  distance  height  ground
      Ash        0 m    60 m  100 m
      Elm       2 km    25 m  100 m

    Links
      Ash - Elm, 2 km: blocked
        tree in columns 11-16, 950 m to 1.55 km from Ash: 9.8 m into the band, cuts the line of sight
        to clear it, raise Ash to 103.2 m (+43.2 m)
        or raise Elm to 37.6 m (+12.6 m)
        or raise Ash to 69.8 m and Elm to 34.8 m (+9.8 m each)

    Relay chains
      Ash to Elm: no chain

    """
}

test "a label is a floor for its whole wood or building, and lifts no mast" with scenarios {
  drawing = `
    Ash 90m                  Elm
    |                 5m     |
    |   6m*    35m*   ######## 45m
    |   ****   ****** ############
    ______________________________
    100m
    `

  expect report_on(head + drawing, "--ground") == """
    View 1 (5.8 GHz, band 60% of the Fresnel zone)

    {drawing}

    o-------------------XXXXXX      Ash - Elm
    (o mast, - clear, x in the band, X across the line of sight)

    Ground
      column  distance  ground  top
           1       0 m  100 m
           2     100 m  100 m
           3     200 m  100 m
           4     300 m  100 m
           5     400 m  100 m   tree 106 m
           6     500 m  100 m   tree 106 m
           7     600 m  100 m   tree 130 m
           8     700 m  100 m   tree 120 m
           9     800 m  100 m
          10     900 m  100 m
          11      1 km  100 m
          12    1.1 km  100 m   tree 135 m
          13    1.2 km  100 m   tree 135 m
          14    1.3 km  100 m   tree 135 m
          15    1.4 km  100 m   tree 135 m
          16    1.5 km  100 m   tree 135 m
          17    1.6 km  100 m   tree 135 m
          18    1.7 km  100 m
          19    1.8 km  100 m   roof 105 m
          20    1.9 km  100 m   roof 105 m
          21      2 km  100 m   roof 145 m
          22    2.1 km  100 m   roof 145 m
          23    2.2 km  100 m   roof 145 m
          24    2.3 km  100 m   roof 145 m
          25    2.4 km  100 m   roof 145 m
          26    2.5 km  100 m   roof 145 m
          27    2.6 km  100 m   roof 145 m
          28    2.7 km  100 m   roof 145 m
          29    2.8 km  100 m   roof 145 m
          30    2.9 km  100 m   roof 145 m

    Masts
      name  distance  height  ground
      Ash        0 m    90 m  100 m
      Elm     2.5 km    15 m  100 m

    Links
      Ash - Elm, 2.5 km: blocked
        roof in columns 21-26, 1.95 km to 2.5 km from Ash: 30.2 m into the band, cuts the line of sight
        to clear it, raise Elm to 45.3 m (+30.3 m)
        or raise Ash to 120.2 m and Elm to 45.2 m (+30.2 m each)

    Relay chains
      Ash to Elm: no chain

    """
}

test "labels that contradict the scale get a warning, and are read all the same" with scenarios {
  drawing = `
                Ash 20m    Elm 20m
       /\       |    /\    |
      /  \      |   /  \   |
    _/    \________/    \___
    100m        100m       100m
       103m
    `

  expect report_on(head + drawing) == """
    View 1 (5.8 GHz, band 60% of the Fresnel zone)
    Warning: 100 m in column 1 and 103 m in column 4 don't fit rows of 10 m, so unlabelled ground may be higher than it was read.

    {drawing}

                o----------o  Ash - Elm
    (o mast, - clear, x in the band, X across the line of sight)

    Masts
      name  distance  height  ground
      Ash        0 m    20 m  100 m
      Elm     1.1 km    20 m  100 m

    Links
      Ash - Elm, 1.1 km: clear

    Relay chains
      Ash to Elm: Ash > Elm (1 hop)

    """
}

test "labels may miss by exactly one row, and each view gets its own warning" with scenarios {
  drawings = `
    view: Just fits
    Ash 30m       Elm 30m
    |     __      |
    _____/  \______
    100m  120m

    view: Just misses
    Elm           Oak 30m
    |     __      |
    _____/  \______
    100m  120.01m 100m
    `

  expect report_on(head + drawings, "--from Ash --to Elm") == `
    Just fits (5.8 GHz, band 60% of the Fresnel zone)

    Ash 30m       Elm 30m
    |     __      |
    _____/  \______
    100m  120m

    o-------------o  Ash - Elm
    (o mast, - clear, x in the band, X across the line of sight)

    Masts
      name  distance  height  ground
      Ash        0 m    30 m  100 m
      Elm     1.4 km    30 m  100 m to 120 m

    Links
      Ash - Elm, 1.4 km: clear

    Just misses (5.8 GHz, band 60% of the Fresnel zone)
    Warning: 100 m in column 1 and 120.01 m in column 7 don't fit rows of 10 m, so unlabelled ground may be higher than it was read.

    Elm           Oak 30m
    |     __      |
    _____/  \______
    100m  120.01m 100m

    Masts
      name  distance  height  ground
      Elm        0 m    30 m  100 m
      Oak     1.4 km    30 m  100 m

    Links
      none

    Relay chains
      Ash to Elm: Ash > Elm (1 hop)

    `
}

test "a clearance holds for the next view too" with scenarios {
  drawings = `
    clearance: 100%
    view: West
    Ash 6m    Elm 4m
    |         |
    ___________
    100m
    view: East
    Elm                 Oak 4m
    |                   |
    _____________________
    100m
    `

  expect report_on(head + drawings) == `
    West (5.8 GHz, band 100% of the Fresnel zone)

    Ash 6m    Elm 4m
    |         |
    ___________
    100m

    o---------o  Ash - Elm
    (o mast, - clear, x in the band, X across the line of sight)

    Masts
      name  distance  height  ground
      Ash        0 m     6 m  100 m
      Elm       1 km     4 m  100 m

    Links
      Ash - Elm, 1 km: clear

    East (5.8 GHz, band 100% of the Fresnel zone)

    Elm                 Oak 4m
    |                   |
    _____________________
    100m

    o---xxxxxxxxxxxxx---o  Elm - Oak
    (o mast, - clear, x in the band, X across the line of sight)

    Masts
      name  distance  height  ground
      Elm        0 m     4 m  100 m
      Oak       2 km     4 m  100 m

    Links
      Elm - Oak, 2 km: band obstructed
        ground in columns 5-17, 350 m to 1.65 km from Elm: 1.2 m into the band
        to clear it, raise Elm to 6.7 m (+2.7 m)
        or raise Oak to 6.7 m (+2.7 m)
        or raise Elm to 5.2 m and Oak to 5.2 m (+1.2 m each)

    Relay chains
      Ash to Elm: Ash > Elm (1 hop)
      Ash to Oak: no chain
      Elm to Oak: no chain

    `
}
