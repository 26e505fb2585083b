import ./helpers { cover_tops, view_of }
import ./report

test "a tree is as tall as the setting, however it's drawn, and a roof isn't" {
  drawing = `
      *
      |
     *| #
    *____
    `

  expect cover_tops(drawing, trees: "drawn") == "tree 10, tree 20, tree 40, roof 20"
  expect cover_tops(drawing, trees: "25 m") == "tree 25, tree 25, tree 25, roof 20"
  expect cover_tops(drawing, trees: "3 m") == "tree 3, tree 3, tree 3, roof 20"
}

test "a tree keeps its own label, and the rest of its wood takes the greater height" {
  drawing = `
    9m *
    **** *
    ______
    `

  expect cover_tops(drawing, trees: "25 m") == "tree 9, tree 9, tree 25, tree 25, tree 25"
  expect cover_tops(drawing, trees: "3 m") == "tree 9, tree 9, tree 9, tree 9, tree 3"
  expect cover_tops(drawing.replace("9m", "0m"), trees: "3 m")
    == "tree 0, tree 0, tree 3, tree 3, tree 3"
}

test "the setting may lower a mast that's in a tree, but never lifts it above its rows" {
  drawing = `
    A  B 35m
    |  |      C
    *  *  9m  |
    *  *  *****
    ___________
    `

  (setting, heights) = each(("drawn", [30, 35, 19]), ("3 m", [13, 35, 19]), ("50 m", [30, 35, 20]))
  expect view_of(drawing, trees: setting).masts.map(mast => mast.height() / 1_000) == heights
}

test "a roof that's drawn under a tree isn't lowered with the tree" {
  drawing = `
    A 15m *     B 15m
    |     *     |
    |     #     |
    _____________
    `

  expect cover_tops(drawing, trees: "drawn") == "tree 40"
  expect cover_tops(drawing, trees: "25 m") == "tree 25"
  expect cover_tops(drawing, trees: "20 m") == "tree 20"
  printed = report.write([view_of(drawing, trees: "3 m")], report.Request { shows_ground: true })
  expect printed.contains("0 m     roof 20 m\n")
  expect printed.contains("A - B, 1.2 km: blocked\n    roof in column 7, ")
  expect not printed.contains("tree")
}

test "a tree that's drawn under a roof is as tall as the setting" {
  drawing = "8m\n^^\n#*\n__"
  expect cover_tops(drawing, trees: "drawn") == "roof 8, roof 8, tree 20"
  expect cover_tops(drawing, trees: "3 m") == "roof 8, roof 8"
  expect cover_tops(drawing, trees: "25 m") == "roof 8, roof 8, tree 25"
}

test "a tree that has a label's height doesn't hide the roof under it" {
  expect cover_tops("9m\n***\n###\n___", trees: each("drawn", "3 m"))
    == "tree 9, roof 20, tree 9, roof 20, tree 9, roof 20"
}
