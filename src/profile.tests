import server/scenarios
import ./helpers { cover_tops, head, report_on }

test "a tree that has a label's height doesn't hide the roof under it" {
  expect cover_tops("9m\n***\n###\n___", trees: each("drawn", "3 m"))
    == "tree 9, roof 20, tree 9, roof 20, tree 9, roof 20"
}

test "a roof counts under a tree that has a label" with scenarios {
  input = `
             12m
    Ash 30m  *****          Elm 30m
    |        ****#          |
    |        ****#          |
    |        ****#          |
    _________________________
    820m
    `

  expect report_on(head + input) == `
    View 1 (5.8 GHz, band 60% of the Fresnel zone)

             12m
    Ash 30m  *****          Elm 30m
    |        ****#          |
    |        ****#          |
    |        ****#          |
    _________________________
    820m

    o------------X----------o  Ash - Elm
    (o mast, - clear, x in the band, X across the line of sight)

    Masts
      name  distance  height  ground
      Ash        0 m    30 m  820 m
      Elm     2.4 km    30 m  820 m

    Links
      Ash - Elm, 2.4 km: blocked
        roof in column 14, 1.25 km to 1.35 km from Ash: 13.5 m into the band, cuts the line of sight
        to clear it, raise Ash to 60.7 m (+30.7 m)
        or raise Elm to 55.8 m (+25.8 m)
        or raise Ash to 43.5 m and Elm to 43.5 m (+13.5 m each)

    Relay chains
      Ash to Elm: no chain

    `
}

test "a labelled tree hides no roof, and a labelled roof no tree" with scenarios {
  input = `
    view: Tree over a roof
              9m
    Ash 30m   **     Elm 30m
    |         ##     |
    |         ##     |
    |         ##     |
    __________________
    820m
    view: Roof over a tree
              9m
    Elm       ^^     Oak 30m
    |         **     |
    |         **     |
    __________________
    820m
    `

  expect report_on(head + input, "--from Elm") == `
    Tree over a roof (5.8 GHz, band 60% of the Fresnel zone)

              9m
    Ash 30m   **     Elm 30m
    |         ##     |
    |         ##     |
    |         ##     |
    __________________
    820m

    o---------XX-----o  Ash - Elm
    (o mast, - clear, x in the band, X across the line of sight)

    Masts
      name  distance  height  ground
      Ash        0 m    30 m  820 m
      Elm     1.7 km    30 m  820 m

    Links
      Ash - Elm, 1.7 km: blocked
        roof in columns 11-12, 950 m to 1.15 km from Ash: 12.9 m into the band, cuts the line of sight
        to clear it, raise Ash to 69.2 m (+39.2 m)
        or raise Elm to 53 m (+23 m)
        or raise Ash to 42.9 m and Elm to 42.9 m (+12.9 m each)

    Roof over a tree (5.8 GHz, band 60% of the Fresnel zone)

              9m
    Elm       ^^     Oak 30m
    |         **     |
    |         **     |
    __________________
    820m

    o---------XX-----o  Elm - Oak
    (o mast, - clear, x in the band, X across the line of sight)

    Masts
      name  distance  height  ground
      Elm        0 m    30 m  820 m
      Oak     1.7 km    30 m  820 m

    Links
      Elm - Oak, 1.7 km: blocked
        tree in columns 11-12, 950 m to 1.15 km from Elm: 2.9 m into the band, cuts the line of sight
        to clear it, raise Elm to 38.3 m (+8.3 m)
        or raise Oak to 35.1 m (+5.1 m)
        or raise Elm to 32.9 m and Oak to 32.9 m (+2.9 m each)

    Relay chains
      Elm to Ash: no chain
      Elm to Oak: no chain

    `
}
