import server/scenarios
import ./helpers { head, report_on }
import ./terrain { Kind }

const metre = 1_000
const wifi_band: BandFactor = clearance.band_factor(5_800_000, 60)

type Metres = Int where 0 <= it <= 100

// In these tests, every column is 100 m wide.
fn feature_in(column: Size, kind: Kind, top: Metres) -> Feature {
  from = column * 100 * metre
  Feature { column, kind, from, to: from + 100 * metre, top: top * metre }
}

fn mast_in(column: Size, antenna: Int) -> Mast {
  Mast { name: "mast {column}", line: 1, column, at: (column * 100 + 50) * metre, foot: 0, antenna }
}

test "tells what cuts the line of sight from what only enters the band" {
  features = [feature_in(3, :ground, 10), feature_in(5, :tree, 19), feature_in(7, :roof, 21)]
  link = test_link(features, wifi_band, mast_in(0, 20 * metre), mast_in(10, 20 * metre))
  expect link.obstructions.map(found => (found.feature.kind, found.cuts_line))
    == [(Kind.tree, false), (Kind.roof, true)]
}

test "a hill behind a mast doesn't matter" {
  features = [feature_in(0, :ground, 100), feature_in(11, :ground, 100)]
  link = test_link(features, wifi_band, mast_in(1, 20 * metre), mast_in(10, 20 * metre))
  expect link.is_clear() and link.suggestions.is_empty()
}

test "a mast that's buried has to be raised itself" {
  link = test_link([feature_in(0, :roof, 30)], wifi_band, mast_in(0, 20 * metre), mast_in(10, 0))
  expect link.suggestions.map(fix => fix.ends) == [Ends.west, Ends.both]
}

test "each suggestion clears the link, and a tenth of a metre less doesn't" (
  tops: [Metres; 8],
  west: Metres,
  east: Metres,
) {
  features = List.filled_by(8, column => feature_in(column, :ground, tops[column]))
  link = test_link(features, wifi_band, mast_in(0, west * metre), mast_in(7, east * metre))
  for fix in link.suggestions {
    for rise in [fix.rise, fix.rise - 100] {
      raised_west = mast_in(0, west * metre + if fix.ends == :east { 0 } else { rise })
      raised_east = mast_in(7, east * metre + if fix.ends == :west { 0 } else { rise })
      expect test_link(features, wifi_band, raised_east, raised_west).is_clear()
        == (rise == fix.rise)
    }
  }
}

test "raising one mast alone is suggested if any height that could be written would do" (
  tops: [Metres; 8],
  west: Metres,
  east: Metres,
) {
  features = List.filled_by(8, column => feature_in(column, :ground, tops[column]))
  (first, second) = (mast_in(0, west * metre), mast_in(7, east * metre))
  link = test_link(features, wifi_band, first, second)
  if link.is_clear() { return }
  expect link.suggestions.any(fix => fix.ends == :west)
    == is_clear(features, wifi_band, mast_in(0, units.max_length), second)
  expect link.suggestions.any(fix => fix.ends == :east)
    == is_clear(features, wifi_band, first, mast_in(7, units.max_length))
}

test "the quick verdict is the full test's, from either end" (
  tops: [Metres; 8],
  west: Metres,
  east: Metres,
) {
  features = List.filled_by(8, column => feature_in(column, :ground, tops[column] / 2))
  (first, second) = (mast_in(1, west * metre), mast_in(6, east * metre))
  verdict = test_link(features, wifi_band, first, second).is_clear()
  expect is_clear(features, wifi_band, first, second) == verdict
  expect is_clear(features, wifi_band, second, first) == verdict
}

// The line that gives the verdict on a drawing of two masts, at 100 m to a column and 10 m to a
// row.
fn verdict_on(settings: Str, drawing: Str) -> Text {
  text = report_on("column: 100 m\nrow: 10 m\n{settings}\n{drawing}")
  text.lines().first_where(line => line.starts_with("  A - B, "))?.trim() else "no link"
}

test "the band is as wide as the frequency and the clearance say" with scenarios {
  drawing = "A 3m      B 3m\n|_________|\n100m"
  expect verdict_on("frequency: 5.8 GHz", drawing) == "A - B, 1 km: clear"
  expect verdict_on("frequency: 900 MHz", drawing) == "A - B, 1 km: band obstructed"
  expect verdict_on("frequency: 900 MHz\nclearance: 30%", drawing) == "A - B, 1 km: clear"
  expect verdict_on("frequency: 5.8 GHz\nclearance: 100%", drawing)
    == "A - B, 1 km: band obstructed"
}

test "the earth's curve lifts a long break into the band" with scenarios {
  expect verdict_on("frequency: 5.8 GHz", "A 10m    B 10m\n|_~2km~__|\n100m")
    == "A - B, 2.4 km: clear"
  expect verdict_on("frequency: 5.8 GHz", "A 10m    B 10m\n|_~20km~_|\n100m")
    == "A - B, 20.3 km: band obstructed"
  expect verdict_on("frequency: 5.8 GHz", "A 10m    B 10m\n|_~40km~_|\n100m")
    == "A - B, 40.3 km: blocked"
}

test "one mast isn't raised to a height that couldn't be written" with scenarios {
  text = report_on(head + "A 9m\n|9999m\n|*       B 9m\n|_~20km~_|\n0m")
  expect text.contains("to clear it, raise A to ") and text.contains("or raise A to ")
  expect not text.contains("raise B")
}

test "a tree beside one mast asks no more of the other than it needs" with scenarios {
  input = `
    Ash 21.7m     Elm 40m
    |             |
    |*            |
    _____~25km~____
    820m
    limit: Ash 21.7 m
    `

  expect report_on(head + input, "--plan 100m") == `
    View 1 (5.8 GHz, band 60% of the Fresnel zone)

    Ash 21.7m     Elm 40m
    |             |
    |*            |
    _____~25km~____
    820m

    ox------------o  Ash - Elm
    (o mast, - clear, x in the band, X across the line of sight)

    Masts
      name  distance  height  ground
      Ash        0 m  21.7 m  820 m
      Elm    25.8 km    40 m  820 m

    Links
      Ash - Elm, 25.8 km: band obstructed
        tree in column 2, 50 m to 150 m from Ash: 0.1 m into the band
        to clear it, raise Ash to 21.8 m (+0.1 m)
        or raise Elm to 55 m (+15 m)
        or raise Ash to 21.8 m and Elm to 40.1 m (+0.1 m each)

    Relay chains
      Ash to Elm: no chain

    Plans (limit 100 m)
      Ash to Elm: Ash > Elm (1 hop), +15 m in all
        raise Elm to 55 m (+15 m)

    `
}

test "a link that climbs isn't obstructed by level ground that it clears" with scenarios {
  input = `
    column: 250 m
    row: 500 m
    frequency: 868 MHz
                  Top 20m
                  |
    Dale 3m       /
    |            /
    ___~31km~___/
    800m          2300m
    `

  expect report_on(input) == `
    View 1 (868 MHz, band 60% of the Fresnel zone)

                  Top 20m
                  |
    Dale 3m       /
    |            /
    ___~31km~___/
    800m          2300m

    o-------------o  Dale - Top
    (o mast, - clear, x in the band, X across the line of sight)

    Masts
      name  distance  height  ground
      Dale       0 m     3 m  800 m
      Top      33 km    20 m  2300 m

    Links
      Dale - Top, 33 km: clear

    Relay chains
      Dale to Top: Dale > Top (1 hop)

    `
}

test "with no clearance, a link below sea level needs only its line of sight" with scenarios {
  input = `
    column: 50 m
    row: 2 m
    frequency: 868 MHz
    clearance: 0%
    note: only the line of sight
    Pump 3m            Dyke 2.5m
    |        __        |
    ________/  \________
    -4.5m    -1.6m     -4m
    Polder
    `

  expect report_on(input) == `
    View 1 (868 MHz, band 0% of the Fresnel zone)

    Pump 3m            Dyke 2.5m
    |        __        |
    ________/  \________
    -4.5m    -1.6m     -4m
    Polder

    o------------------o  Pump - Dyke
    (o mast, - clear, x in the band, X across the line of sight)

    Masts
      name  distance  height  ground
      Pump       0 m     3 m  -4.5 m
      Dyke     950 m   2.5 m  -4 m

    Links
      Pump - Dyke, 950 m: clear

    Relay chains
      Pump to Dyke: Pump > Dyke (1 hop)

    `
}
