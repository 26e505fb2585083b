import server/scenarios
import ./helpers { head, report_on, views_in }
import ./terrain { Kind }

test "a roof reaches the least top that the labels give its row, unless its height is written" {
  hill = `
       #
      /\
    _/  \_
    100m
      111m
    `

  (drawing, roof) = each((copy hill, 130_000), ("   2m\n{hill}", 113_000))
  features = views_in(head + drawing)[0].features.filter(feature => feature.column == 3)
  expect features.map(feature => (feature.kind, Int(feature.top)))
    == [(Kind.ground, 111_000), (Kind.roof, roof)]
}

test "an unlabelled tree reaches the highest top of its row" with scenarios {
  drawing = `
    Ash 38m *        Elm 38m
    |      /\        |
    |     /  \       |
    _____/    \_______
    100m   121m      100m
    `

  expect report_on(head + drawing) == """
    View 1 (5.8 GHz, band 60% of the Fresnel zone)

    {drawing}

    o-------X--------o  Ash - Elm
    (o mast, - clear, x in the band, X across the line of sight)

    Masts
      name  distance  height  ground
      Ash        0 m    38 m  100 m
      Elm     1.7 km    38 m  100 m

    Links
      Ash - Elm, 1.7 km: blocked
        tree in column 9, 750 m to 850 m from Ash: 4.9 m into the band, cuts the line of sight
        to clear it, raise Ash to 47.8 m (+9.8 m)
        or raise Elm to 49 m (+11 m)
        or raise Ash to 42.9 m and Elm to 42.9 m (+4.9 m each)

    Relay chains
      Ash to Elm: no chain

    """
}
