import ./helpers { head, refusal, views_in }

fn labelled(lines: [Str]) -> List<Column> {
  drawn = marks.read(1, lines)
  var drawing = sketch.assemble(drawn, mistakes.cell(1, 0))
  attach(edit drawing, drawn)
  drawing.columns
}

test "a mast takes the name that rests on it, and the height after that" {
  columns = labelled([
    "Alder 12m   Fir",
    "  |           |",
    " ______________",
    "Alderton 820m",
  ])

  expect columns[1].mast_name == "Alder" and columns[1].mast?.height == 12_000
  expect columns[13].mast_name == "Fir" and columns[13].mast?.height is none
  expect columns.find_where(column => column.ground_height == 820_000) == 8
}

test "a height under the line is the ground's, even right after a mast's name" {
  columns = labelled([
    "      _____",
    " Dale/120m",
    "____|",
  ])

  expect columns[4].mast_name == "Dale" and columns[4].mast?.height is none
  expect columns[6].ground_height == 120_000
}

test "refuses a mast with no name, and a name with no mast of its own" {
  expect refusal(() => labelled(["_|_"]))
    == "line 1, column 2: this mast needs a name, written just above it"
  expect refusal(() => labelled([" T", "___"]))
    == "line 1, column 2: 'T' has to rest on the top of exactly one mast"
  expect refusal(() => labelled(["Ash", "|_|"])).contains("exactly one mast")
  expect refusal(() => labelled(["A A", "|_|"]))
    == "line 1, column 3: this view already has a mast called A"
}

test "refuses a height whose owner isn't plain" {
  expect refusal(() => labelled(["820m", "____"]))
    .contains("the ground's height goes under the line")
  expect refusal(() => labelled(["A 9m", "|_*_"]))
    .contains("could be the height of A, or of what it rests on")
  expect refusal(() => labelled([" ___", "820m"])).contains("has to start under the ground")
  expect refusal(() => labelled(["___", "1m", "2m"]))
    == "line 3, column 1: this column already has a height"
  expect refusal(() => labelled(["A -9m", "|____"]))
    .contains("only the ground's height can be negative")
}

test "a height isn't a mast's if something stands between it and the name" {
  thing = each("*", "#", "^")
  expect refusal(() => labelled(["Ash{thing}45m", "|  {thing}", "________"]))
    .starts_with("line 1, column 5: this rests on no")
  expect refusal(() => labelled(["Ash_45m", "|__ ___"]))
    .starts_with("line 1, column 5: this rests on no")
  expect refusal(() => labelled(["   B", "Ash|45m", "|__|___"]))
    .starts_with("line 2, column 5: this rests on no")

  columns = labelled(["Ash*45m", "|__****"])
  expect columns[0].mast?.height is none and columns[4].tree?.label == 45_000
}

test "a house's label can't overhang the wood beside it" {
  expect refusal(() => labelled([
    "Ash 15m   6m        Elm 15m",
    "|         ^****     |",
    "|         #****     |",
    "_____________________",
    "100m",
  ])) == "line 1, column 11: this rests on a tree and a roof, and could be the height of either"
}

type Top = nothing | tree | wall | ridge

test "a label is accepted only if it rests on one kind of thing" (tops: [Top; 6], indent: Bool) {
  skyline = tops.map(top => ["_", "*", "#", "^"][Int(top)]).join("")
  first = if indent { 1 } else { 0 }
  under = tops[first..first + 4]
  has_roof = under.has(:wall) or under.has(:ridge)
  verdict = refusal(() => labelled(["{" ".repeat(first)}12 m", "{skyline}_"]))
  if under.has(:tree) != has_roof {
    expect verdict == "accepted"
  } else {
    expect verdict.starts_with("line 1, column {first + 1}: ")
    expect verdict.ends_with("the height of either") == has_roof
  }
}

test "a name can't be used twice, even if the second mast is taller" {
  expect refusal(() => labelled([
    "          Ash", "Ash       |", "|         |", "___________", "100m",
  ])) == "line 2, column 1: this view already has a mast called Ash"
}

type Name = ash | elm | fir | oak
type Rows = Int where 1 <= it <= 3

test "masts of any heights are accepted only if their names differ" (masts: [(Name, Rows); 3]) {
  var lines = List<Text>()
  for row in reverse 1..=4 {
    cells = masts.map(((name, rows)) => {
      (if row > rows + 1 { "" } else if row > rows { name.name } else { "|" }).pad_end(4)
    })

    lines.push(cells.join(""))
  }

  lines.push("_".repeat(12))
  verdict = refusal(() => labelled(lines.map(line => line[..])))
  if Set.of(masts.map(mast => mast.0)).size == masts.size {
    expect verdict == "accepted"
  } else {
    expect verdict.contains("this view already has a mast called ")
  }
}

test "a label that rests on two separate buildings, or two woods, is the height of both" {
  view = views_in(head + "6.5m\n#  #\n#  #\n____\n0m".replace("#", each("#", "*")))[0]
  expect view.features.filter(found => found.kind != :ground).map(found => Int(found.top))
    == [6_500, 6_500]
}
