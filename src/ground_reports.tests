// Whole reports that turn on how high the ground is read. heights.tests has the ranges alone.
import server/scenarios
import ./helpers { head, report_on }

test "a mast on ground of unknown height may be below that ground" with scenarios {
  text = report_on(head + "A 5m   B 25m\n|______|")
  expect text.contains("5 m  0 m to 10 m\n")
  expect text.contains("\nXXX----o  A - B\n")
  expect not text.contains("raise B")
}

test "with no ground labels, a short mast may be buried in its own ground" with scenarios {
  input = `
    Ash 5m      Elm
    |           |
    |           |
    |    /\     |
    ____/  \_____
    `

  expect report_on(head + input, "--ground") == `
    View 1 (5.8 GHz, band 60% of the Fresnel zone)

    Ash 5m      Elm
    |           |
    |           |
    |    /\     |
    ____/  \_____

    XXXx-XX-----o  Ash - Elm
    (o mast, - clear, x in the band, X across the line of sight)

    Ground
      column  distance  ground        top
           1       0 m  0 m to 10 m
           2     100 m  0 m to 10 m
           3     200 m  0 m to 10 m
           4     300 m  0 m to 10 m
           5     400 m  0 m to 10 m
           6     500 m  10 m to 20 m
           7     600 m  10 m to 20 m
           8     700 m  0 m to 10 m
           9     800 m  0 m to 10 m
          10     900 m  0 m to 10 m
          11      1 km  0 m to 10 m
          12    1.1 km  0 m to 10 m
          13    1.2 km  0 m to 10 m

    Masts
      name  distance  height  ground
      Ash        0 m     5 m  0 m to 10 m
      Elm     1.2 km    30 m  0 m to 10 m

    Links
      Ash - Elm, 1.2 km: blocked
        ground in columns 1-4, 0 m to 350 m from Ash: 5.3 m into the band, cuts the line of sight
        ground in columns 6-7, 450 m to 650 m from Ash: 8 m into the band, cuts the line of sight
        to clear it, raise Ash to 17.7 m (+12.7 m)
        or raise Ash to 13 m and Elm to 38 m (+8 m each)

    Relay chains
      Ash to Elm: no chain

    `
}

test "a label that fits the scale doesn't shrink another hill" with scenarios {
  drawing = `
               Ash 25m       Elm 25m
       /\      |      /\     |
      /  \     |     /  \    |
    _/    \_________/    \______
    100m       100m          100m
       121m
    `

  expect report_on(head + drawing) == """
    View 1 (5.8 GHz, band 60% of the Fresnel zone)

    {drawing}

               o------XX-----o    Ash - Elm
    (o mast, - clear, x in the band, X across the line of sight)

    Masts
      name  distance  height  ground
      Ash        0 m    25 m  100 m
      Elm     1.4 km    25 m  100 m

    Links
      Ash - Elm, 1.4 km: blocked
        ground in columns 19-20, 650 m to 850 m from Ash: 7.6 m into the band, cuts the line of sight
        to clear it, raise Ash to 44.2 m (+19.2 m)
        or raise Elm to 41.4 m (+16.4 m)
        or raise Ash to 32.6 m and Elm to 32.6 m (+7.6 m each)

    Relay chains
      Ash to Elm: no chain

    """
}

test "a mast's unlabelled ground is as low as the labels allow" with scenarios {
  drawing = `
    Ash 20m        Elm 20m
    |              |
    |      /\      |
    ______/  \______
    109m
           125m
    `

  expect report_on(head + drawing, "--ground") == """
    View 1 (5.8 GHz, band 60% of the Fresnel zone)

    {drawing}

    o------xx------o  Ash - Elm
    (o mast, - clear, x in the band, X across the line of sight)

    Ground
      column  distance  ground          top
           1       0 m  109 m
           2     100 m  109 m
           3     200 m  109 m
           4     300 m  109 m
           5     400 m  109 m
           6     500 m  109 m
           7     600 m  109 m to 119 m
           8     700 m  125 m
           9     800 m  115 m to 125 m
          10     900 m  105 m to 119 m
          11      1 km  105 m to 119 m
          12    1.1 km  105 m to 119 m
          13    1.2 km  105 m to 119 m
          14    1.3 km  105 m to 119 m
          15    1.4 km  105 m to 119 m
          16    1.5 km  105 m to 119 m

    Masts
      name  distance  height  ground
      Ash        0 m    20 m  109 m
      Elm     1.5 km    20 m  105 m to 119 m

    Links
      Ash - Elm, 1.5 km: band obstructed
        ground in columns 8-9, 650 m to 850 m from Ash: 1 m into the band
        to clear it, raise Ash to 22.2 m (+2.2 m)
        or raise Elm to 21.7 m (+1.7 m)
        or raise Ash to 21 m and Elm to 21 m (+1 m each)

    Relay chains
      Ash to Elm: no chain

    """
}

test "a label on the hill between the masts can clear the link" with scenarios {
  drawing = `
               Ash 25m       Elm 25m
       /\      |      /\     |
      /  \     |     /  \    |
    _/    \_________/    \______
    100m       100m          100m
                      121m
    `

  expect report_on(head + drawing) == """
    View 1 (5.8 GHz, band 60% of the Fresnel zone)

    {drawing}

               o-------------o    Ash - Elm
    (o mast, - clear, x in the band, X across the line of sight)

    Masts
      name  distance  height  ground
      Ash        0 m    25 m  100 m
      Elm     1.4 km    25 m  100 m

    Links
      Ash - Elm, 1.4 km: clear

    Relay chains
      Ash to Elm: Ash > Elm (1 hop)

    """
}

test "a label on a hillside doesn't flatten the plateau above it" with scenarios {
  drawing = `
    Ash 12m              Elm 12m
    |       ______       |
    _______/      \_______
    100m   103m          100m
    `

  expect report_on(head + drawing) == """
    View 1 (5.8 GHz, band 60% of the Fresnel zone)

    {drawing}

    o-------XXXXXXx------o  Ash - Elm
    (o mast, - clear, x in the band, X across the line of sight)

    Masts
      name  distance  height  ground
      Ash        0 m    12 m  100 m
      Elm     2.1 km    12 m  100 m

    Links
      Ash - Elm, 2.1 km: blocked
        ground in columns 9-15, 750 m to 1.45 km from Ash: 11.2 m into the band, cuts the line of sight
        to clear it, raise Ash to 43 m (+31 m)
        or raise Elm to 43 m (+31 m)
        or raise Ash to 23.2 m and Elm to 23.2 m (+11.2 m each)

    Relay chains
      Ash to Elm: no chain

    """
}

test "a label on a falling slope caps neither the plateau nor the ground beyond" with scenarios {
  drawing = `
    Ash 12m     Elm 12m
    |    ___    |
    ____/   \____
    100m    103m
                100m
    `

  expect report_on(head + drawing, "--ground") == """
    View 1 (5.8 GHz, band 60% of the Fresnel zone)

    {drawing}

    o---xXXX----o  Ash - Elm
    (o mast, - clear, x in the band, X across the line of sight)

    Ground
      column  distance  ground          top
           1       0 m  100 m
           2     100 m  100 m
           3     200 m  100 m
           4     300 m  100 m
           5     400 m  100 m to 110 m
           6     500 m  103 m to 120 m
           7     600 m  103 m to 120 m
           8     700 m  103 m to 120 m
           9     800 m  103 m
          10     900 m  100 m
          11      1 km  100 m
          12    1.1 km  100 m
          13    1.2 km  100 m

    Masts
      name  distance  height  ground
      Ash        0 m    12 m  100 m
      Elm     1.2 km    12 m  100 m

    Links
      Ash - Elm, 1.2 km: blocked
        ground in columns 5-8, 350 m to 750 m from Ash: 10.4 m into the band, cuts the line of sight
        to clear it, raise Ash to 39.5 m (+27.5 m)
        or raise Elm to 39.5 m (+27.5 m)
        or raise Ash to 22.4 m and Elm to 22.4 m (+10.4 m each)

    Relay chains
      Ash to Elm: no chain

    """
}

test "a break between two labelled slopes is no lower than either" with scenarios {
  drawing = `
    Ash 12m              Elm 12m
    |       ~2km~_       |
    _______/      \_______
    100m   103m   106m   100m
    `

  expect report_on(head + drawing, "--ground") == """
    View 1 (5.8 GHz, band 60% of the Fresnel zone)

    {drawing}

    o-------XXXXXX-------o  Ash - Elm
    (o mast, - clear, x in the band, X across the line of sight)

    Ground
      column  distance  ground          top
           1       0 m  100 m
           2     100 m  100 m
           3     200 m  100 m
           4     300 m  100 m
           5     400 m  100 m
           6     500 m  100 m
           7     600 m  100 m
           8     700 m  103 m
           9     950 m  106 m to 120 m
          10   1.35 km  106 m to 120 m
          11   1.75 km  106 m to 120 m
          12   2.15 km  106 m to 120 m
          13   2.55 km  106 m to 120 m
          14    2.8 km  106 m to 120 m
          15    2.9 km  106 m
          16      3 km  100 m
          17    3.1 km  100 m
          18    3.2 km  100 m
          19    3.3 km  100 m
          20    3.4 km  100 m
          21    3.5 km  100 m
          22    3.6 km  100 m

    Masts
      name  distance  height  ground
      Ash        0 m    12 m  100 m
      Elm     3.6 km    12 m  100 m

    Links
      Ash - Elm, 3.6 km: blocked
        ground in columns 9-14, 750 m to 2.85 km from Ash: 12.3 m into the band, cuts the line of sight
        to clear it, raise Ash to 67 m (+55 m)
        or raise Elm to 67 m (+55 m)
        or raise Ash to 24.3 m and Elm to 24.3 m (+12.3 m each)

    Relay chains
      Ash to Elm: no chain

    """
}

test "trees in the line above a labelled slope stand on the plateau" with scenarios {
  drawing = `
            5m
    Ash 15m **           Elm 15m
    |       **____       |
    _______/      \_______
    100m   103m          100m
    `

  expect report_on(head + drawing) == """
    View 1 (5.8 GHz, band 60% of the Fresnel zone)

    {drawing}

    o-------XXXXXX-------o  Ash - Elm
    (o mast, - clear, x in the band, X across the line of sight)

    Masts
      name  distance  height  ground
      Ash        0 m    15 m  100 m
      Elm     2.1 km    15 m  100 m

    Links
      Ash - Elm, 2.1 km: blocked
        ground in columns 9-14, 750 m to 1.35 km from Ash: 8.2 m into the band, cuts the line of sight
        tree in columns 9-10, 750 m to 950 m from Ash: 13.2 m into the band, cuts the line of sight
        to clear it, raise Ash to 39.1 m (+24.1 m)
        or raise Elm to 51.6 m (+36.6 m)
        or raise Ash to 28.2 m and Elm to 28.2 m (+13.2 m each)

    Relay chains
      Ash to Elm: no chain

    """
}

test "a plateau's own label fixes it right up to a labelled slope" with scenarios {
  drawing = `
            Ash 6m
            |            Elm 20m
           ______        |
    ______/      \________
    100m  103m           100m
               118m
    `

  expect report_on(head + drawing, "--ground") == """
    View 1 (5.8 GHz, band 60% of the Fresnel zone)

    {drawing}

            o------------o  Ash - Elm
    (o mast, - clear, x in the band, X across the line of sight)

    Ground
      column  distance  ground          top
           1       0 m  100 m
           2     100 m  100 m
           3     200 m  100 m
           4     300 m  100 m
           5     400 m  100 m
           6     500 m  100 m
           7     600 m  103 m
           8     700 m  118 m
           9     800 m  118 m
          10     900 m  118 m
          11      1 km  118 m
          12    1.1 km  118 m
          13    1.2 km  118 m
          14    1.3 km  100 m to 118 m
          15    1.4 km  100 m
          16    1.5 km  100 m
          17    1.6 km  100 m
          18    1.7 km  100 m
          19    1.8 km  100 m
          20    1.9 km  100 m
          21      2 km  100 m
          22    2.1 km  100 m

    Masts
      name  distance  height  ground
      Ash        0 m     6 m  118 m
      Elm     1.3 km    20 m  100 m

    Links
      Ash - Elm, 1.3 km: clear

    Relay chains
      Ash to Elm: Ash > Elm (1 hop)

    """
}

test "a label on one half of a peak caps the other" with scenarios {
  drawing = `
    Ash 8m               Elm 8m
    |                    |
    ________/\____________
    100m    103m         100m
    `

  expect report_on(head + drawing) == """
    View 1 (5.8 GHz, band 60% of the Fresnel zone)

    {drawing}

    o--------------------o  Ash - Elm
    (o mast, - clear, x in the band, X across the line of sight)

    Masts
      name  distance  height  ground
      Ash        0 m     8 m  100 m
      Elm     2.1 km     8 m  100 m

    Links
      Ash - Elm, 2.1 km: clear

    Relay chains
      Ash to Elm: Ash > Elm (1 hop)

    """
}
