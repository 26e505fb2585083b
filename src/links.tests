import ./terrain { Kind }

const metre = 1_000
const wifi_band: BandFactor = clearance.band_factor(5_800_000, 60)

type Metres = Int where 0 <= it <= 100

// In these tests, every column is 100 m wide.
fn feature_in(column: Size, kind: Kind, top: Metres) -> Feature {
  from = column * 100 * metre
  Feature { column, kind, from, to: from + 100 * metre, top: top * metre }
}

fn mast_in(column: Size, antenna: Int) -> Mast {
  Mast { name: "mast {column}", line: 1, column, at: (column * 100 + 50) * metre, foot: 0, antenna }
}

test "tells what cuts the line of sight from what only enters the band" {
  features = [feature_in(3, :ground, 10), feature_in(5, :tree, 19), feature_in(7, :roof, 21)]
  link = test_link(features, wifi_band, mast_in(0, 20 * metre), mast_in(10, 20 * metre))
  expect link.obstructions.map(found => (found.feature.kind, found.cuts_line))
    == [(Kind.tree, false), (Kind.roof, true)]
}

test "a hill behind a mast doesn't matter" {
  features = [feature_in(0, :ground, 100), feature_in(11, :ground, 100)]
  link = test_link(features, wifi_band, mast_in(1, 20 * metre), mast_in(10, 20 * metre))
  expect link.is_clear() and link.suggestions.is_empty()
}

test "a mast that's buried has to be raised itself" {
  link = test_link([feature_in(0, :roof, 30)], wifi_band, mast_in(0, 20 * metre), mast_in(10, 0))
  expect link.suggestions.map(fix => fix.ends) == [Ends.west, Ends.both]
}

test "each suggestion clears the link, and a tenth of a metre less doesn't" (
  tops: [Metres; 8],
  west: Metres,
  east: Metres,
) {
  features = List.filled_by(8, column => feature_in(column, :ground, tops[column]))
  link = test_link(features, wifi_band, mast_in(0, west * metre), mast_in(7, east * metre))
  for fix in link.suggestions {
    for rise in [fix.rise, fix.rise - 100] {
      raised_west = mast_in(0, west * metre + if fix.ends == :east { 0 } else { rise })
      raised_east = mast_in(7, east * metre + if fix.ends == :west { 0 } else { rise })
      expect test_link(features, wifi_band, raised_east, raised_west).is_clear()
        == (rise == fix.rise)
    }
  }
}

test "raising one mast alone is suggested if any height that could be written would do" (
  tops: [Metres; 8],
  west: Metres,
  east: Metres,
) {
  features = List.filled_by(8, column => feature_in(column, :ground, tops[column]))
  (first, second) = (mast_in(0, west * metre), mast_in(7, east * metre))
  link = test_link(features, wifi_band, first, second)
  if link.is_clear() { return }
  expect link.suggestions.any(fix => fix.ends == :west)
    == is_clear(features, wifi_band, mast_in(0, units.max_length), second)
  expect link.suggestions.any(fix => fix.ends == :east)
    == is_clear(features, wifi_band, first, mast_in(7, units.max_length))
}

test "the quick verdict is the full test's, from either end" (
  tops: [Metres; 8],
  west: Metres,
  east: Metres,
) {
  features = List.filled_by(8, column => feature_in(column, :ground, tops[column] / 2))
  (first, second) = (mast_in(1, west * metre), mast_in(6, east * metre))
  verdict = test_link(features, wifi_band, first, second).is_clear()
  expect is_clear(features, wifi_band, first, second) == verdict
  expect is_clear(features, wifi_band, second, first) == verdict
}
