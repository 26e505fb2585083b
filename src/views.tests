import ./helpers { cover_tops, head, refusal, views_in }

fn all_tops(view: View) -> Text {
  view.features.map(feature => "{feature.kind.name} {feature.top / 1_000}").join(", ")
}

fn antennas(view: View) -> List<Int> { view.masts.map(mast => mast.antenna / 1_000) }

test "what's only drawn counts at the top of its row, and an antenna at the bottom" {
  view = views_in(
    head + `
      A   B
      |*  |
      |* ^|
      __*/_
      `
  )[0]

  expect all_tops(view)
    == "ground 10, ground 10, tree 30, ground 10, tree 10, ground 10, roof 20, ground 10"

  expect antennas(view) == [20, 20]
  expect view.masts.map(mast => mast.at) == [50_000, 450_000]
}

test "written heights replace drawn ones, and a mast's counts from the ground" {
  view = views_in(
    head + `
      A 7m
      |
      |8m
      ##  *
      ____|*_
      500m
      `
  )[0]

  expect view.features.filter(each => each.kind != :ground).map(each => each.top / 1_000)
    == [508, 508, 520, 510]

  expect antennas(view) == [507]
}

test "a roof reaches the least top that the labels give its row, unless its height is written" {
  hill = `
       #
      /\
    _/  \_
    100m
      111m
    `

  expect all_tops(views_in(head + hill)[0]).contains("ground 111, roof 130,")
  expect all_tops(views_in("{head}   2m\n{hill}")[0]).contains("ground 111, roof 113,")
}

test "a mast's height is written once for all views" {
  views = views_in("{head}A\n|\n_\nview: second\nA 25m\n|_")
  expect views.map(antennas) == [[25], [25]]
  expect refusal(() => views_in("{head}A 9m\n|_\nview: second\nA 25m\n|_"))
    == "line 8, column 1: A has a different height in an earlier view"
}

test "refuses heights that are out of range" {
  expect refusal(() => views_in("{head}_/\n1000000m"))
    == "line 4, column 2: this comes out more than 1000 km up or down"
}

test "of several things that are out of range, the westmost is refused, whatever it is" {
  expect refusal(() => views_in("{head}A\n|*\n__/\n1000000m"))
    .starts_with("line 5, column 1: this comes out")
  expect refusal(() => views_in("{head} A\n*|\n__/\n1000000m"))
    .starts_with("line 5, column 1: this comes out")
  expect refusal(() => views_in("{head}#\n*\n_\n1000000m"))
    .starts_with("line 4, column 1: this comes out")
  expect refusal(() => views_in("{head}*\n#\n_\n1000000m"))
    .starts_with("line 4, column 1: this comes out")
}

test "a roof's label lowers the mast on it, unless the mast's height is written, and never lifts it" {
  views = views_in(
    head + `
         A     B      C 25m
      3m |  40m|   3m |
      ####  ####   ####
      _________________
      0m
      `
  )

  expect antennas(views[0]) == [13, 20, 25]
}

test "a label that rests on two separate buildings, or two woods, is the height of both" {
  view = views_in(head + "6.5m\n#  #\n#  #\n____\n0m".replace("#", each("#", "*")))[0]
  expect view.features.filter(found => found.kind != :ground).map(found => Int(found.top))
    == [6_500, 6_500]
}

test "a floor passes a mast, even one on a roof, and adds nothing to its column" {
  drawing = `
         A
         | B
    40m  | |
    *****#*|* *
    ___________
    `

  expect cover_tops(drawing) == "{"tree 40, ".repeat(5)}roof 20, tree 40, tree 40, tree 20"
}

test "a label isn't the exact height of what's beyond a mast" {
  expect cover_tops("   A\n9m |\n***|*\n_____") == "tree 9, tree 9, tree 9, tree 20"
}

test "a floor ends at a label on its own material, and not at one on the other" {
  drawing = `
        5m
    40m **   9m
    ############
    ____________
    `

  expect cover_tops(drawing)
    == "{"roof 40, ".repeat(4)}{"tree 5, roof 40, ".repeat(2)}{"roof 40, ".repeat(3)}roof 9, roof 9, roof 9"
}

test "a wooded break is as tall as the taller side, above its own ground" {
  drawing = `
             9m
    4m       **
    **       __
    __~~3km~~
             12m
    `

  expect cover_tops(drawing) == "tree 4, tree 4{", tree 9".repeat(7)}, tree 21, tree 21"
}

test "a break is bare beside a bare column, a mast, a roof, another break or the drawing's edge" {
  expect cover_tops("*       *\n__~3km~__") == "tree 20, tree 20"
  expect cover_tops("A\n|     *\n_~3km~_") == "tree 20"
  expect cover_tops("#     *\n_~3km~_") == "roof 20, tree 20"
  expect cover_tops("#     #\n_~3km~_") == "roof 20, roof 20"
  expect cover_tops("*\n_~3km~     *\n      ~3km~_") == "tree 20, tree 10"
  expect cover_tops("     *\n~3km~_~3km~") == "tree 20"
}

test "a tree under a roof makes a break wooded, and only the tree's floor crosses it" {
  drawing = `
    90m     #
    ###     #
    ***     *
    ___~3km~_
    `

  expect cover_tops(drawing) == "{"roof 90, ".repeat(3)}{"tree 20, ".repeat(5)}roof 40"
  expect cover_tops("40m\n***     *\n___~3km~_") == "{"tree 40, ".repeat(8)}tree 40"
}

test "a label isn't the exact height of what's beyond a wooded break" {
  expect cover_tops("9m\n**     *\n__~3km~_") == "tree 9, tree 9{", tree 20".repeat(6)}"
}

test "nothing may be drawn on a wooded break" {
  expect refusal(() => views_in("{head}*  *  *\n_~3km~_"))
    .starts_with("line 4, column 4: nothing can stand on a break")
}
