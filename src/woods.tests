import server/scenarios
import ./helpers { cover_tops, head, refusal, report_on, views_in }

test "a wooded break is as tall as the taller side, above its own ground" {
  drawing = `
             9m
    4m       **
    **       __
    __~~3km~~
             12m
    `

  expect cover_tops(drawing) == "tree 4, tree 4{", tree 9".repeat(7)}, tree 21, tree 21"
}

test "a break is bare beside a bare column, a mast, a roof, another break or the drawing's edge" {
  expect cover_tops("*       *\n__~3km~__") == "tree 20, tree 20"
  expect cover_tops("A\n|     *\n_~3km~_") == "tree 20"
  expect cover_tops("#     *\n_~3km~_") == "roof 20, tree 20"
  expect cover_tops("#     #\n_~3km~_") == "roof 20, roof 20"
  expect cover_tops("*\n_~3km~     *\n      ~3km~_") == "tree 20, tree 10"
  expect cover_tops("     *\n~3km~_~3km~") == "tree 20"
}

test "a tree under a roof makes a break wooded, and only the tree's floor crosses it" {
  drawing = `
    90m     #
    ###     #
    ***     *
    ___~3km~_
    `

  expect cover_tops(drawing) == "{"roof 90, ".repeat(3)}{"tree 20, ".repeat(5)}roof 40"
  expect cover_tops("40m\n***     *\n___~3km~_") == "{"tree 40, ".repeat(8)}tree 40"
}

test "a label isn't the exact height of what's beyond a wooded break" {
  expect cover_tops("9m\n**     *\n__~3km~_") == "tree 9, tree 9{", tree 20".repeat(6)}"
}

test "nothing may be drawn on a wooded break" {
  expect refusal(() => views_in("{head}*  *  *\n_~3km~_"))
    .starts_with("line 4, column 4: nothing can stand on a break")
}

test "a break is wooded if there's a tree next to it on both sides" with scenarios {
  input = `
    trees: 25 m
    view: One long wood
    Ash 28m     Elm 28m
    |           |
    | **     ** |
    ____~3km~____
    820m
    view: Two copses
    Elm         Oak 28m
    |           |
    | *      ** |
    ____~3km~____
    820m
    `

  expect report_on(head + input) == `
    One long wood (5.8 GHz, band 60% of the Fresnel zone)

    Ash 28m     Elm 28m
    |           |
    | **     ** |
    ____~3km~____
    820m

    o---xxxxx---o  Ash - Elm
    (o mast, - clear, x in the band, X across the line of sight)

    Masts
      name  distance  height  ground
      Ash        0 m    28 m  820 m
      Elm     3.7 km    28 m  820 m

    Links
      Ash - Elm, 3.7 km: band obstructed
        tree in columns 5-9, 350 m to 3.35 km from Ash: 1.4 m into the band
        to clear it, raise Ash to 31.3 m (+3.3 m)
        or raise Elm to 31.3 m (+3.3 m)
        or raise Ash to 29.4 m and Elm to 29.4 m (+1.4 m each)

    Two copses (5.8 GHz, band 60% of the Fresnel zone)

    Elm         Oak 28m
    |           |
    | *      ** |
    ____~3km~____
    820m

    o-----------o  Elm - Oak
    (o mast, - clear, x in the band, X across the line of sight)

    Masts
      name  distance  height  ground
      Elm        0 m    28 m  820 m
      Oak     3.7 km    28 m  820 m

    Links
      Elm - Oak, 3.7 km: clear

    Relay chains
      Ash to Elm: no chain
      Ash to Oak: no chain
      Elm to Oak: Elm > Oak (1 hop)

    `
}

test "two breaks that touch, in different rows, both stay bare" with scenarios {
  input = `
    trees: 25 m
    Ash 45m          Elm 45m
    |                |
    |**              |
    ___~2km~     ****|
            ~2km~_____
    830m           820m
    `

  expect report_on(head + input, "--ground") == `
    View 1 (5.8 GHz, band 60% of the Fresnel zone)

    Ash 45m          Elm 45m
    |                |
    |**              |
    ___~2km~     ****|
            ~2km~_____
    830m           820m

    o----------------o  Ash - Elm
    (o mast, - clear, x in the band, X across the line of sight)

    Ground
      column  distance  ground  top
           1       0 m  830 m
           2     100 m  830 m   tree 855 m
           3     200 m  830 m   tree 855 m
           4     450 m  830 m
           5     850 m  830 m
           6   1.25 km  830 m
           7   1.65 km  830 m
           8   2.05 km  830 m
           9   2.45 km  820 m
          10   2.85 km  820 m
          11   3.25 km  820 m
          12   3.65 km  820 m
          13   4.05 km  820 m
          14    4.3 km  820 m   tree 845 m
          15    4.4 km  820 m   tree 845 m
          16    4.5 km  820 m   tree 845 m
          17    4.6 km  820 m   tree 845 m
          18    4.7 km  820 m

    Masts
      name  distance  height  ground
      Ash        0 m    45 m  830 m
      Elm     4.7 km    45 m  820 m

    Links
      Ash - Elm, 4.7 km: clear

    Relay chains
      Ash to Elm: Ash > Elm (1 hop)

    `
}

test "a wooded break takes its height from the labels beside it, or from a tree under a roof"
    with scenarios {
  input = `
    trees: 25 m
    view: Labels on both sides
    Ash 20m           Elm 20m
    |   9m     12m    |
    |   **     ***    |
    ______~2km~________
    820m
    view: A tree under a roof
    Elm               Oak 20m
    |   6m            |
    |   ^^            |
    |   **     *      |
    ______~2km~________
    820m
    `

  expect report_on(head + input) == `
    Labels on both sides (5.8 GHz, band 60% of the Fresnel zone)

    Ash 20m           Elm 20m
    |   9m     12m    |
    |   **     ***    |
    ______~2km~________
    820m

    o-----------------o  Ash - Elm
    (o mast, - clear, x in the band, X across the line of sight)

    Masts
      name  distance  height  ground
      Ash        0 m    20 m  820 m
      Elm     3.3 km    20 m  820 m

    Links
      Ash - Elm, 3.3 km: clear

    A tree under a roof (5.8 GHz, band 60% of the Fresnel zone)

    Elm               Oak 20m
    |   6m            |
    |   ^^            |
    |   **     *      |
    ______~2km~________
    820m

    o---XXXXXXXX------o  Elm - Oak
    (o mast, - clear, x in the band, X across the line of sight)

    Masts
      name  distance  height  ground
      Elm        0 m    20 m  820 m
      Oak     3.3 km    20 m  820 m

    Links
      Elm - Oak, 3.3 km: blocked
        tree in columns 5-12, 350 m to 2.65 km from Elm: 9.1 m into the band, cuts the line of sight
        to clear it, raise Elm to 61.8 m (+41.8 m)
        or raise Oak to 90.5 m (+70.5 m)
        or raise Elm to 29.1 m and Oak to 29.1 m (+9.1 m each)

    Relay chains
      Ash to Elm: Ash > Elm (1 hop)
      Ash to Oak: no chain
      Elm to Oak: no chain

    `
}
