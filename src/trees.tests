import server/scenarios
import ./helpers { cover_tops, head, report_on, run_tool, view_of }
import ./report

test "a tree is as tall as the trees: setting, however it's drawn, and a roof isn't" {
  drawing = `
      *
      |
     *| #
    *____
    `

  expect cover_tops(drawing, trees: "drawn") == "tree 10, tree 20, tree 40, roof 20"
  expect cover_tops(drawing, trees: "25 m") == "tree 25, tree 25, tree 25, roof 20"
  expect cover_tops(drawing, trees: "3 m") == "tree 3, tree 3, tree 3, roof 20"
}

test "a tree keeps its own label, and the rest of its wood takes the greater height" {
  drawing = `
    9m *
    **** *
    ______
    `

  expect cover_tops(drawing, trees: "25 m") == "tree 9, tree 9, tree 25, tree 25, tree 25"
  expect cover_tops(drawing, trees: "3 m") == "tree 9, tree 9, tree 9, tree 9, tree 3"
  expect cover_tops(drawing.replace("9m", "0m"), trees: "3 m")
    == "tree 0, tree 0, tree 3, tree 3, tree 3"
}

test "the trees: setting may lower a mast that's in a tree, but never lifts it above its rows" {
  drawing = `
    A  B 35m
    |  |      C
    *  *  9m  |
    *  *  *****
    ___________
    `

  (setting, heights) = each(("drawn", [30, 35, 19]), ("3 m", [13, 35, 19]), ("50 m", [30, 35, 20]))
  expect view_of(drawing, trees: setting).masts.map(mast => mast.height() / 1_000) == heights
}

test "a roof that's drawn under a tree isn't lowered with the tree" {
  drawing = `
    A 15m *     B 15m
    |     *     |
    |     #     |
    _____________
    `

  expect cover_tops(drawing, trees: "drawn") == "tree 40"
  expect cover_tops(drawing, trees: "25 m") == "tree 25"
  expect cover_tops(drawing, trees: "20 m") == "tree 20"
  printed = report.write([view_of(drawing, trees: "3 m")], report.Request { shows_ground: true })
  expect printed.contains("0 m     roof 20 m\n")
  expect printed.contains("A - B, 1.2 km: blocked\n    roof in column 7, ")
  expect not printed.contains("tree")
}

test "a tree that's drawn under a roof is as tall as the trees: setting" {
  drawing = "8m\n^^\n#*\n__"
  expect cover_tops(drawing, trees: "drawn") == "roof 8, roof 8, tree 20"
  expect cover_tops(drawing, trees: "3 m") == "roof 8, roof 8"
  expect cover_tops(drawing, trees: "25 m") == "roof 8, roof 8, tree 25"
}

test "a wood that's drawn as one row is as tall as the trees: setting" with scenarios {
  input = `
    trees: 25 m

    Alder 24m        Birch 24m
    |                |
    |       ***      |
    __________________
    820m
    `

  expect report_on(head + input) == `
    View 1 (5.8 GHz, band 60% of the Fresnel zone)

    Alder 24m        Birch 24m
    |                |
    |       ***      |
    __________________
    820m

    o-------XXX------o  Alder - Birch
    (o mast, - clear, x in the band, X across the line of sight)

    Masts
      name   distance  height  ground
      Alder       0 m    24 m  820 m
      Birch    1.7 km    24 m  820 m

    Links
      Alder - Birch, 1.7 km: blocked
        tree in columns 9-11, 750 m to 1.05 km from Alder: 3.9 m into the band, cuts the line of sight
        to clear it, raise Alder to 33.9 m (+9.9 m)
        or raise Birch to 32.7 m (+8.7 m)
        or raise Alder to 27.9 m and Birch to 27.9 m (+3.9 m each)

    Relay chains
      Alder to Birch: no chain

    `
}

test "the trees: setting may shorten trees, and leaves a roof alone" with scenarios {
  input = `
    trees: 12.5m

    Alder 20m              Birch 20m
    |          **          |
    |          **          |
    |          **     ##   |
    ________________________
    820m
    `

  expect report_on(head + input) == `
    View 1 (5.8 GHz, band 60% of the Fresnel zone)

    Alder 20m              Birch 20m
    |          **          |
    |          **          |
    |          **     ##   |
    ________________________
    820m

    o-----------------XX---o  Alder - Birch
    (o mast, - clear, x in the band, X across the line of sight)

    Masts
      name   distance  height  ground
      Alder       0 m    20 m  820 m
      Birch    2.3 km    20 m  820 m

    Links
      Alder - Birch, 2.3 km: blocked
        roof in columns 19-20, 1.75 km to 1.95 km from Alder: 2.9 m into the band, cuts the line of sight
        to clear it, raise Alder to 35.8 m (+15.8 m)
        or raise Birch to 23.8 m (+3.8 m)
        or raise Alder to 22.9 m and Birch to 22.9 m (+2.9 m each)

    Relay chains
      Alder to Birch: no chain

    `
}

test "the trees: setting carries on from view to view, until it's set back" with scenarios {
  input = `
    trees: 25 m
    view: West
    Ash 24m     Beck 24m
    |           |
    |    **     |
    _____________
    500m
    view: Middle
    Beck        Cove 24m
    |           |
    |     **    |
    _____________
    500m
    trees: drawn
    view: East
    Cove        Dale 24m
    |           |
    |      **   |
    _____________
    500m
    `

  expect report_on(head + input) == `
    West (5.8 GHz, band 60% of the Fresnel zone)

    Ash 24m     Beck 24m
    |           |
    |    **     |
    _____________
    500m

    o----XX-----o  Ash - Beck
    (o mast, - clear, x in the band, X across the line of sight)

    Masts
      name  distance  height  ground
      Ash        0 m    24 m  500 m
      Beck    1.2 km    24 m  500 m

    Links
      Ash - Beck, 1.2 km: blocked
        tree in columns 6-7, 450 m to 650 m from Ash: 3.4 m into the band, cuts the line of sight
        to clear it, raise Ash to 31.4 m (+7.4 m)
        or raise Beck to 32.9 m (+8.9 m)
        or raise Ash to 27.4 m and Beck to 27.4 m (+3.4 m each)

    Middle (5.8 GHz, band 60% of the Fresnel zone)

    Beck        Cove 24m
    |           |
    |     **    |
    _____________
    500m

    o-----XX----o  Beck - Cove
    (o mast, - clear, x in the band, X across the line of sight)

    Masts
      name  distance  height  ground
      Beck       0 m    24 m  500 m
      Cove    1.2 km    24 m  500 m

    Links
      Beck - Cove, 1.2 km: blocked
        tree in columns 7-8, 550 m to 750 m from Beck: 3.4 m into the band, cuts the line of sight
        to clear it, raise Beck to 32.9 m (+8.9 m)
        or raise Cove to 31.4 m (+7.4 m)
        or raise Beck to 27.4 m and Cove to 27.4 m (+3.4 m each)

    East (5.8 GHz, band 60% of the Fresnel zone)

    Cove        Dale 24m
    |           |
    |      **   |
    _____________
    500m

    o-----------o  Cove - Dale
    (o mast, - clear, x in the band, X across the line of sight)

    Masts
      name  distance  height  ground
      Cove       0 m    24 m  500 m
      Dale    1.2 km    24 m  500 m

    Links
      Cove - Dale, 1.2 km: clear

    Relay chains
      Ash to Beck: no chain
      Ash to Cove: no chain
      Ash to Dale: no chain
      Beck to Cove: no chain
      Beck to Dale: no chain
      Cove to Dale: Cove > Dale (1 hop)

    `
}

test "a mast in a tree counts from the trees: setting" with scenarios {
  input = `
    trees: 12 m

    Oak
    |
    *                Birch 30m
    *                |
    *        *       |
    __________________
    820m
    `

  expect report_on(head + input) == `
    View 1 (5.8 GHz, band 60% of the Fresnel zone)

    Oak
    |
    *                Birch 30m
    *                |
    *        *       |
    __________________
    820m

    o----------------o  Oak - Birch
    (o mast, - clear, x in the band, X across the line of sight)

    Masts
      name   distance  height  ground
      Oak         0 m    22 m  820 m
      Birch    1.7 km    30 m  820 m

    Links
      Oak - Birch, 1.7 km: clear

    Relay chains
      Oak to Birch: Oak > Birch (1 hop)

    `
}

test "the ground table shows a tree's top above its column's highest ground" with scenarios {
  input = `
    trees: 100 m

    Alder 30m           Birch 30m
    |        **         |
    |       ____        |
    _______/    \________
    820m
    `

  expect report_on(head + input, "--ground") == `
    View 1 (5.8 GHz, band 60% of the Fresnel zone)

    Alder 30m           Birch 30m
    |        **         |
    |       ____        |
    _______/    \________
    820m

    o--------XX---------o  Alder - Birch
    (o mast, - clear, x in the band, X across the line of sight)

    Ground
      column  distance  ground          top
           1       0 m  820 m
           2     100 m  820 m
           3     200 m  820 m
           4     300 m  820 m
           5     400 m  820 m
           6     500 m  820 m
           7     600 m  820 m
           8     700 m  820 m to 830 m
           9     800 m  820 m to 840 m
          10     900 m  820 m to 840 m  tree 940 m
          11      1 km  820 m to 840 m  tree 940 m
          12    1.1 km  820 m to 840 m
          13    1.2 km  810 m to 830 m
          14    1.3 km  810 m to 830 m
          15    1.4 km  810 m to 830 m
          16    1.5 km  810 m to 830 m
          17    1.6 km  810 m to 830 m
          18    1.7 km  810 m to 830 m
          19    1.8 km  810 m to 830 m
          20    1.9 km  810 m to 830 m
          21      2 km  810 m to 830 m

    Masts
      name   distance  height  ground
      Alder       0 m    30 m  820 m
      Birch      2 km    30 m  810 m to 830 m

    Links
      Alder - Birch, 2 km: blocked
        tree in columns 10-11, 850 m to 1.05 km from Alder: 98.4 m into the band, cuts the line of sight
        to clear it, raise Alder to 237.1 m (+207.1 m)
        or raise Birch to 259 m (+229 m)
        or raise Alder to 128.4 m and Birch to 128.4 m (+98.4 m each)

    Relay chains
      Alder to Birch: no chain

    `
}

test "a trees: line is refused if it's too high, or has no drawing below it" with scenarios {
  drawing = `
    Alder 24m        Birch 24m
    |                |
    |       ***      |
    __________________
    820m
    `

  (input, line) = each(("trees: 100.01 m\n\n{drawing}", 4), ("\n{drawing}\ntrees: 25 m\n", 10))
  outcome = run_tool(head + input)
  expect outcome.exit_code == 1 and outcome.stdout == ""
  expect outcome.stderr.starts_with("radio-paths: line {line}, ")
}
