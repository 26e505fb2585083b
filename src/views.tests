import ./helpers { antennas, head, refusal, views_in }

test "what's only drawn counts at the top of its row, and an antenna at the bottom" {
  view = views_in(
    head + `
      A   B
      |*  |
      |* ^|
      __*/_
      `
  )[0]

  expect view.features.map(feature => "{feature.kind.name} {feature.top / 1_000}").join(", ")
    == "ground 10, ground 10, tree 30, ground 10, tree 10, ground 10, roof 20, ground 10"

  expect antennas(view) == [20, 20]
  expect view.masts.map(mast => mast.at) == [50_000, 450_000]
}

test "written heights replace drawn ones, and a mast's counts from the ground" {
  view = views_in(
    head + `
      A 7m
      |
      |8m
      ##  *
      ____|*_
      500m
      `
  )[0]

  expect view.features.filter(each => each.kind != :ground).map(each => each.top / 1_000)
    == [508, 508, 520, 510]

  expect antennas(view) == [507]
}

test "refuses heights that are out of range" {
  expect refusal(() => views_in("{head}_/\n1000000m"))
    == "line 4, column 2: this comes out more than 1000 km up or down"
}

test "of several things that are out of range, the westmost is refused, whatever it is" {
  expect refusal(() => views_in("{head}A\n|*\n__/\n1000000m"))
    .starts_with("line 5, column 1: this comes out")
  expect refusal(() => views_in("{head} A\n*|\n__/\n1000000m"))
    .starts_with("line 5, column 1: this comes out")
  expect refusal(() => views_in("{head}#\n*\n_\n1000000m"))
    .starts_with("line 4, column 1: this comes out")
  expect refusal(() => views_in("{head}*\n#\n_\n1000000m"))
    .starts_with("line 4, column 1: this comes out")
}
