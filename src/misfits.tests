// Ground labels that contradict `row:`: the warning, and how the ground is read all the same.
import server/scenarios
import ./helpers { head, report_on }

test "labels that contradict the scale get a warning, and are read all the same" with scenarios {
  drawing = `
                Ash 20m    Elm 20m
       /\       |    /\    |
      /  \      |   /  \   |
    _/    \________/    \___
    100m        100m       100m
       103m
    `

  expect report_on(head + drawing) == """
    View 1 (5.8 GHz, band 60% of the Fresnel zone)
    Warning: 100 m in column 1 and 103 m in column 4 don't fit rows of 10 m, so unlabelled ground may be higher than it was read.

    {drawing}

                o----------o  Ash - Elm
    (o mast, - clear, x in the band, X across the line of sight)

    Masts
      name  distance  height  ground
      Ash        0 m    20 m  100 m
      Elm     1.1 km    20 m  100 m

    Links
      Ash - Elm, 1.1 km: clear

    Relay chains
      Ash to Elm: Ash > Elm (1 hop)

    """
}

test "labels that squeeze the rows leave other ground its range by the scale" with scenarios {
  drawing = `
    A 12m         B 12m
    |  /\    /\   |
    | /  \  /  \  |
    _/    \/    \__
    100m          100m
       103m
    `

  expect report_on(head + drawing, "--ground") == """
    View 1 (5.8 GHz, band 60% of the Fresnel zone)
    Warning: 100 m in column 1 and 103 m in column 4 don't fit rows of 10 m, so unlabelled ground may be higher than it was read.

    {drawing}

    o--------XX---o  A - B
    (o mast, - clear, x in the band, X across the line of sight)

    Ground
      column  distance  ground          top
           1       0 m  100 m
           2     100 m  100 m to 101 m
           3     200 m  100 m to 103 m
           4     300 m  103 m
           5     400 m  102 m to 103 m
           6     500 m  100 m to 103 m
           7     600 m  90 m to 101 m
           8     700 m  90 m to 101 m
           9     800 m  100 m to 103 m
          10     900 m  102 m to 113 m
          11      1 km  102 m to 113 m
          12    1.1 km  100 m to 103 m
          13    1.2 km  100 m to 101 m
          14    1.3 km  100 m
          15    1.4 km  100 m

    Masts
      name  distance  height  ground
      A          0 m    12 m  100 m
      B       1.4 km    12 m  100 m

    Links
      A - B, 1.4 km: blocked
        ground in columns 10-11, 850 m to 1.05 km from A: 3.6 m into the band, cuts the line of sight
        to clear it, raise A to 25 m (+13 m)
        or raise B to 17.8 m (+5.8 m)
        or raise A to 15.6 m and B to 15.6 m (+3.6 m each)

    Relay chains
      A to B: no chain

    """
}

test "labels that stretch the rows raise an unlabelled hill" with scenarios {
  drawing = `
               Ash 25m       Elm 25m
       /\      |      /\     |
      /  \     |     /  \    |
    _/    \_________/    \______
    100m       100m          100m
       190m
    `

  expect report_on(head + drawing) == """
    View 1 (5.8 GHz, band 60% of the Fresnel zone)
    Warning: 100 m in column 1 and 190 m in column 4 don't fit rows of 10 m, so unlabelled ground may be higher than it was read.

    {drawing}

               o----XXXXXX---o    Ash - Elm
    (o mast, - clear, x in the band, X across the line of sight)

    Masts
      name  distance  height  ground
      Ash        0 m    25 m  100 m
      Elm     1.4 km    25 m  100 m

    Links
      Ash - Elm, 1.4 km: blocked
        ground in columns 17-22, 450 m to 1.05 km from Ash: 67.6 m into the band, cuts the line of sight
        to clear it, raise Ash to 196.9 m (+171.9 m)
        or raise Elm to 170.6 m (+145.6 m)
        or raise Ash to 92.6 m and Elm to 92.6 m (+67.6 m each)

    Relay chains
      Ash to Elm: no chain

    """
}

test "labels may miss by exactly one row, and each view gets its own warning" with scenarios {
  drawings = `
    view: Just fits
    Ash 30m       Elm 30m
    |     __      |
    _____/  \______
    100m  120m

    view: Just misses
    Elm           Oak 30m
    |     __      |
    _____/  \______
    100m  120.01m 100m
    `

  expect report_on(head + drawings, "--from Ash --to Elm") == `
    Just fits (5.8 GHz, band 60% of the Fresnel zone)

    Ash 30m       Elm 30m
    |     __      |
    _____/  \______
    100m  120m

    o-------------o  Ash - Elm
    (o mast, - clear, x in the band, X across the line of sight)

    Masts
      name  distance  height  ground
      Ash        0 m    30 m  100 m
      Elm     1.4 km    30 m  100 m to 120 m

    Links
      Ash - Elm, 1.4 km: clear

    Just misses (5.8 GHz, band 60% of the Fresnel zone)
    Warning: 100 m in column 1 and 120.01 m in column 7 don't fit rows of 10 m, so unlabelled ground may be higher than it was read.

    Elm           Oak 30m
    |     __      |
    _____/  \______
    100m  120.01m 100m

    Masts
      name  distance  height  ground
      Elm        0 m    30 m  100 m
      Oak     1.4 km    30 m  100 m

    Links
      none

    Relay chains
      Ash to Elm: Ash > Elm (1 hop)

    `
}
