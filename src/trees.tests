import ./views { View }

fn view_of(setting: Str, drawing: Str) -> View {
  views.read("column: 100 m\nrow: 10 m\nfrequency: 5.8 GHz\ntrees: {setting}\n{drawing}\n0m")[0]
}

fn tops(setting: Str, drawing: Str) -> Text {
  view_of(setting, drawing).features
    .filter(feature => feature.kind != :ground)
    .map(feature => "{feature.kind.name} {feature.top / 1_000}")
    .join(", ")
}

test "a tree is as tall as the setting, however it's drawn, and a roof isn't" {
  drawing = `
      *
      |
     *| #
    *____
    `.trim_end()

  expect tops("drawn", drawing) == "tree 10, tree 20, tree 40, roof 20"
  expect tops("25 m", drawing) == "tree 25, tree 25, tree 25, roof 20"
  expect tops("3 m", drawing) == "tree 3, tree 3, tree 3, roof 20"
}

test "a tree keeps its own label, and the rest of its wood takes the greater height" {
  drawing = `
    9m *
    **** *
    ______
    `.trim_end()

  expect tops("25 m", drawing) == "tree 9, tree 9, tree 25, tree 25, tree 25"
  expect tops("3 m", drawing) == "tree 9, tree 9, tree 9, tree 9, tree 3"
  expect tops("3 m", drawing.replace("9m", "0m")) == "tree 0, tree 0, tree 3, tree 3, tree 3"
}

test "the setting may lower a mast that's in a tree, but never lifts it above its rows" {
  drawing = `
    A  B 35m
    |  |      C
    *  *  9m  |
    *  *  *****
    ___________
    `.trim_end()

  (setting, heights) = each(("drawn", [30, 35, 19]), ("3 m", [13, 35, 19]), ("50 m", [30, 35, 20]))
  expect view_of(setting, drawing).masts.map(mast => mast.height() / 1_000) == heights
}
