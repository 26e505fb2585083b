import server/scenarios
import ./helpers { cover_tops, head, report_on, view_of }

test "a floor passes a mast, even one on a roof, and adds nothing to its column" {
  drawing = `
         A
         | B
    40m  | |
    *****#*|* *
    ___________
    `

  expect cover_tops(drawing) == "{"tree 40, ".repeat(5)}roof 20, tree 40, tree 40, tree 20"
}

test "a floor ends at a label on its own material, and not at one on the other" {
  drawing = `
        5m
    40m **   9m
    ############
    ____________
    `

  expect cover_tops(drawing)
    == "{"roof 40, ".repeat(4)}{"tree 5, roof 40, ".repeat(2)}{"roof 40, ".repeat(3)}roof 9, roof 9, roof 9"
}

test "what's drawn under another thing is no shorter than its own nearest label" {
  expect cover_tops("40m* *\n#### #\n______", trees: "3 m")
    == "roof 40, roof 40, roof 40, tree 3, roof 40, tree 3, roof 20"
  expect cover_tops("^ ^40m\n* ****\n______", trees: "3 m")
    == "roof 30, roof 30, tree 40, tree 40, tree 40, tree 40"
}

test "a floor changes no mast's height" {
  drawing = `
        A
        |
    30m *
    *****
    *****
    _____
    `

  expect cover_tops(drawing, trees: "12 m") == "tree 30, tree 30, tree 30, tree 30, tree 30"
  expect view_of(drawing, trees: "12 m").masts[0].height() == 22_000
}

test "a tree that's drawn taller than a labelled neighbour isn't read as lower" with scenarios {
  drawing = `
    Ash 60m             Elm 25m
    |                   |
    |   40m*********    |
    |   ************    |
    _____________________
    100m
    `

  expect report_on(head + drawing) == """
    View 1 (5.8 GHz, band 60% of the Fresnel zone)

    {drawing}

    o---------xXXXXX----o  Ash - Elm
    (o mast, - clear, x in the band, X across the line of sight)

    Masts
      name  distance  height  ground
      Ash        0 m    60 m  100 m
      Elm       2 km    25 m  100 m

    Links
      Ash - Elm, 2 km: blocked
        tree in columns 11-16, 950 m to 1.55 km from Ash: 9.8 m into the band, cuts the line of sight
        to clear it, raise Ash to 103.2 m (+43.2 m)
        or raise Elm to 37.6 m (+12.6 m)
        or raise Ash to 69.8 m and Elm to 34.8 m (+9.8 m each)

    Relay chains
      Ash to Elm: no chain

    """
}

test "a label is a floor for its whole wood or building, and lifts no mast" with scenarios {
  drawing = `
    Ash 90m                  Elm
    |                 5m     |
    |   6m*    35m*   ######## 45m
    |   ****   ****** ############
    ______________________________
    100m
    `

  expect report_on(head + drawing, "--ground") == """
    View 1 (5.8 GHz, band 60% of the Fresnel zone)

    {drawing}

    o-------------------XXXXXX      Ash - Elm
    (o mast, - clear, x in the band, X across the line of sight)

    Ground
      column  distance  ground  top
           1       0 m  100 m
           2     100 m  100 m
           3     200 m  100 m
           4     300 m  100 m
           5     400 m  100 m   tree 106 m
           6     500 m  100 m   tree 106 m
           7     600 m  100 m   tree 130 m
           8     700 m  100 m   tree 120 m
           9     800 m  100 m
          10     900 m  100 m
          11      1 km  100 m
          12    1.1 km  100 m   tree 135 m
          13    1.2 km  100 m   tree 135 m
          14    1.3 km  100 m   tree 135 m
          15    1.4 km  100 m   tree 135 m
          16    1.5 km  100 m   tree 135 m
          17    1.6 km  100 m   tree 135 m
          18    1.7 km  100 m
          19    1.8 km  100 m   roof 105 m
          20    1.9 km  100 m   roof 105 m
          21      2 km  100 m   roof 145 m
          22    2.1 km  100 m   roof 145 m
          23    2.2 km  100 m   roof 145 m
          24    2.3 km  100 m   roof 145 m
          25    2.4 km  100 m   roof 145 m
          26    2.5 km  100 m   roof 145 m
          27    2.6 km  100 m   roof 145 m
          28    2.7 km  100 m   roof 145 m
          29    2.8 km  100 m   roof 145 m
          30    2.9 km  100 m   roof 145 m

    Masts
      name  distance  height  ground
      Ash        0 m    90 m  100 m
      Elm     2.5 km    15 m  100 m

    Links
      Ash - Elm, 2.5 km: blocked
        roof in columns 21-26, 1.95 km to 2.5 km from Ash: 30.2 m into the band, cuts the line of sight
        to clear it, raise Elm to 45.3 m (+30.3 m)
        or raise Ash to 120.2 m and Elm to 45.2 m (+30.2 m each)

    Relay chains
      Ash to Elm: no chain

    """
}

test "a building's label reaches past a tree that's drawn over it" with scenarios {
  input = `
          Ash 45m      Elm 20m
     40m* |            |
     #########         |
    ____________________
    820m
    `

  expect report_on(head + input, "--ground") == `
    View 1 (5.8 GHz, band 60% of the Fresnel zone)

          Ash 45m      Elm 20m
     40m* |            |
     #########         |
    ____________________
    820m

          o-xX---------o  Ash - Elm
    (o mast, - clear, x in the band, X across the line of sight)

    Ground
      column  distance  ground  top
           1       0 m  820 m
           2     100 m  820 m   roof 860 m
           3     200 m  820 m   roof 860 m
           4     300 m  820 m   roof 860 m
           5     400 m  820 m   roof 860 m
           6     500 m  820 m   roof 860 m
           7     600 m  820 m   roof 860 m
           8     700 m  820 m   roof 860 m
           9     800 m  820 m   roof 860 m
          10     900 m  820 m   roof 860 m
          11      1 km  820 m
          12    1.1 km  820 m
          13    1.2 km  820 m
          14    1.3 km  820 m
          15    1.4 km  820 m
          16    1.5 km  820 m
          17    1.6 km  820 m
          18    1.7 km  820 m
          19    1.8 km  820 m
          20    1.9 km  820 m

    Masts
      name  distance  height  ground
      Ash        0 m    45 m  820 m
      Elm     1.3 km    20 m  820 m

    Links
      Ash - Elm, 1.3 km: blocked
        roof in columns 9-10, 150 m to 350 m from Ash: 4 m into the band, cuts the line of sight
        to clear it, raise Ash to 50.4 m (+5.4 m)
        or raise Elm to 34.7 m (+14.7 m)
        or raise Ash to 49 m and Elm to 24 m (+4 m each)

    Relay chains
      Ash to Elm: no chain

    `
}

test "a wood's label reaches past a mast that's drawn through it" with scenarios {
  input = `
                Mid 43m
                |       Elm 20m
           40m  |       |
           *****|***    |
    _____________________
    820m
    `

  expect report_on(head + input) == `
    View 1 (5.8 GHz, band 60% of the Fresnel zone)

                Mid 43m
                |       Elm 20m
           40m  |       |
           *****|***    |
    _____________________
    820m

                oXXX----o  Mid - Elm
    (o mast, - clear, x in the band, X across the line of sight)

    Masts
      name  distance  height  ground
      Mid        0 m    43 m  820 m
      Elm      800 m    20 m  820 m

    Links
      Mid - Elm, 800 m: blocked
        tree in columns 14-16, 50 m to 350 m from Mid: 9 m into the band, cuts the line of sight
        to clear it, raise Mid to 59 m (+16 m)
        or raise Elm to 40.6 m (+20.6 m)
        or raise Mid to 52 m and Elm to 29 m (+9 m each)

    Relay chains
      Mid to Elm: no chain

    `
}
