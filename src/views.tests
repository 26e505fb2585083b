const head = "column: 100 m\nrow: 10 m\nfrequency: 5.8 GHz\n"

fn refusal(text: Str) -> Text {
  _ = read(text) catch mistake { return mistake.describe() }
  "accepted"
}

fn tops(view: View) -> Text {
  view.features.map(feature => "{feature.kind.name} {feature.top / 1_000}").join(", ")
}

fn antennas(view: View) -> List<Int> { view.masts.map(mast => mast.antenna / 1_000) }

test "what's only drawn counts at the top of its row, and an antenna at the bottom" {
  view = read(
    head + `
      A   B
      |*  |
      |* ^|
      __*/_
      `
  )[0]

  expect tops(view)
    == "ground 10, ground 10, tree 30, ground 10, tree 10, ground 10, roof 20, ground 10"

  expect antennas(view) == [20, 20]
  expect view.masts.map(mast => mast.at) == [50_000, 450_000]
}

test "written heights replace drawn ones, and a mast's counts from the ground" {
  view = read(
    head + `
      A 7m
      |
      |8m
      ##  *
      ____|*_
      500m
      `
  )[0]

  expect view.features.filter(each => each.kind != :ground).map(each => each.top / 1_000)
    == [508, 508, 520, 510]

  expect antennas(view) == [507]
}

test "a roof reaches the least top that the labels give its row, unless its height is written" {
  hill = `
       #
      /\
    _/  \_
    100m
      111m
    `

  expect tops(read(head + hill)[0]).contains("ground 111, roof 130,")
  expect tops(read("{head}   2m\n{hill}")[0]).contains("ground 111, roof 113,")
}

test "a mast's height is written once for all views" {
  views = read("{head}A\n|\n_\nview: second\nA 25m\n|_")
  expect views.map(antennas) == [[25], [25]]
  expect refusal("{head}A 9m\n|_\nview: second\nA 25m\n|_")
    == "line 8, column 1: A has a different height in an earlier view"
}

test "refuses heights that are out of range" {
  expect refusal("{head}_/\n1000000m")
    == "line 4, column 2: this comes out more than 1000 km up or down"
}

test "a roof's label lowers the mast on it, unless the mast's height is written, and never lifts it" {
  views = read(
    head + `
         A     B      C 25m
      3m |  40m|   3m |
      ####  ####   ####
      _________________
      0m
      `
  )

  expect antennas(views[0]) == [13, 20, 25]
}

test "a label that rests on two separate buildings, or two woods, is the height of both" {
  view = read(head + "6.5m\n#  #\n#  #\n____\n0m".replace("#", each("#", "*")))[0]
  expect view.features.filter(found => found.kind != :ground).map(found => Int(found.top))
    == [6_500, 6_500]
}

fn cover_tops(drawing: Str) -> Text {
  view = read("{head}{drawing}\n0m")[0]
  view.features
    .filter(feature => feature.kind != :ground)
    .map(feature => "{feature.kind.name} {feature.top / 1_000}")
    .join(", ")
}

test "a floor passes a mast, even one on a roof, and adds nothing to its column" {
  drawing = `
         A
         | B
    40m  | |
    *****#*|* *
    ___________
    `

  expect cover_tops(drawing) == "{"tree 40, ".repeat(5)}roof 20, tree 40, tree 40, tree 20"
}

test "a label isn't the exact height of what's beyond a mast" {
  expect cover_tops("   A\n9m |\n***|*\n_____") == "tree 9, tree 9, tree 9, tree 20"
}

test "a floor ends at a label on its own material, and not at one on the other" {
  drawing = `
        5m
    40m **   9m
    ############
    ____________
    `

  expect cover_tops(drawing)
    == "{"roof 40, ".repeat(4)}{"tree 5, roof 40, ".repeat(2)}{"roof 40, ".repeat(3)}roof 9, roof 9, roof 9"
}
