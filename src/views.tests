import ./helpers { head, refusal, views_in }

fn all_tops(view: View) -> Text {
  view.features.map(feature => "{feature.kind.name} {feature.top / 1_000}").join(", ")
}

fn antennas(view: View) -> List<Int> { view.masts.map(mast => mast.antenna / 1_000) }

test "what's only drawn counts at the top of its row, and an antenna at the bottom" {
  view = views_in(
    head + `
      A   B
      |*  |
      |* ^|
      __*/_
      `
  )[0]

  expect all_tops(view)
    == "ground 10, ground 10, tree 30, ground 10, tree 10, ground 10, roof 20, ground 10"

  expect antennas(view) == [20, 20]
  expect view.masts.map(mast => mast.at) == [50_000, 450_000]
}

test "written heights replace drawn ones, and a mast's counts from the ground" {
  view = views_in(
    head + `
      A 7m
      |
      |8m
      ##  *
      ____|*_
      500m
      `
  )[0]

  expect view.features.filter(each => each.kind != :ground).map(each => each.top / 1_000)
    == [508, 508, 520, 510]

  expect antennas(view) == [507]
}

test "a roof reaches the least top that the labels give its row, unless its height is written" {
  hill = `
       #
      /\
    _/  \_
    100m
      111m
    `

  expect all_tops(views_in(head + hill)[0]).contains("ground 111, roof 130,")
  expect all_tops(views_in("{head}   2m\n{hill}")[0]).contains("ground 111, roof 113,")
}

test "a mast's height is written once for all views" {
  views = views_in("{head}A\n|\n_\nview: second\nA 25m\n|_")
  expect views.map(antennas) == [[25], [25]]
  expect refusal(() => views_in("{head}A 9m\n|_\nview: second\nA 25m\n|_"))
    == "line 8, column 1: A has a different height in an earlier view"
}

test "refuses heights that are out of range" {
  expect refusal(() => views_in("{head}_/\n1000000m"))
    == "line 4, column 2: this comes out more than 1000 km up or down"
}

test "of several things that are out of range, the westmost is refused, whatever it is" {
  expect refusal(() => views_in("{head}A\n|*\n__/\n1000000m"))
    .starts_with("line 5, column 1: this comes out")
  expect refusal(() => views_in("{head} A\n*|\n__/\n1000000m"))
    .starts_with("line 5, column 1: this comes out")
  expect refusal(() => views_in("{head}#\n*\n_\n1000000m"))
    .starts_with("line 4, column 1: this comes out")
  expect refusal(() => views_in("{head}*\n#\n_\n1000000m"))
    .starts_with("line 4, column 1: this comes out")
}

test "a roof's label lowers the mast on it, unless the mast's height is written, and never lifts it" {
  views = views_in(
    head + `
         A     B      C 25m
      3m |  40m|   3m |
      ####  ####   ####
      _________________
      0m
      `
  )

  expect antennas(views[0]) == [13, 20, 25]
}

test "a label that rests on two separate buildings, or two woods, is the height of both" {
  view = views_in(head + "6.5m\n#  #\n#  #\n____\n0m".replace("#", each("#", "*")))[0]
  expect view.features.filter(found => found.kind != :ground).map(found => Int(found.top))
    == [6_500, 6_500]
}
