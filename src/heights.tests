import ./labels
import ./marks { Slope, Stroke }
import ./mistakes

// The bounds of each column in metres, at 10 m to a row.
fn bounds_of(picture: Str) -> Text {
  drawn = marks.read(1, picture.lines())
  var drawing = sketch.assemble(drawn, mistakes.cell(1, 0))
  labels.attach(edit drawing, drawn)
  restore(drawing.columns, 10_000).map(each => "{each.low / 1_000}-{each.high / 1_000}").join(" ")
}

test "with no labels, each character could be anywhere in its row" {
  expect bounds_of(`
      /\
    _/  \_
    `)
    == "0-10 0-10 10-20 10-20 0-10 0-10"
}

test "a label fixes its flat stretch, and no other" {
  expect bounds_of(`
    __/\__
    80m
    `)
    == "80-80 80-80 80-90 70-90 70-90 70-90"
}

test "a flat stretch with two labels lies between them" {
  expect bounds_of(`
    ______
    80m 95m
    `)
    == "80-80 80-95 80-95 80-95 95-95 95-95"
}

test "labels stretch or shrink the rows between them" {
  hill = `
       /\
      /  \
    _/    \_
    `

  expect bounds_of("{hill}\n0m 90m") == "0-0 0-30 30-60 90-90 60-90 30-60 0-30 0-30"
  expect bounds_of("{hill}\n0m 3m") == "0-0 0-1 0-3 3-3 2-3 0-3 -10-1 -10-1"
}

test "above the labels, a row is as tall as the scale or the labels say" {
  expect bounds_of(`
         /\
       _/
    __/
    0m 50m
    `)
    == "0-0 0-0 0-50 50-50 50-100 50-150 50-150"
}

test "a labelled peak caps its own slopes, and an unlabelled one could be as high as any" {
  expect bounds_of(`
    /\_/\_/\
    20m   90m
    `)
    == "20-20 10-20 10-20 10-90 10-90 10-90 90-90 10-90"
}

test "a labelled slope is a floor for whatever is drawn in the line above it" {
  for stretch in ["___", "~~~", "***", "#^#", "*_#"] {
    expect bounds_of(" {stretch}\n/   \\\n13m") == "13-13 13-33 13-33 13-33 3-23"
    expect bounds_of(" {stretch}\n/   \\\n    13m") == "3-23 13-33 13-33 13-33 13-13"
  }

  expect bounds_of(" A\n |_\n/\n13m") == "13-13 13-33 13-33"
}

test "a labelled slope doesn't cap the ground beyond its plateau" {
  expect bounds_of(`
     __
    /  \_
    13m
    `)
    == "13-13 13-33 13-33 3-23 3-23"
}

test "a stretch between labelled slopes is no lower than either, and can reach its row's top" {
  expect bounds_of(" ___\n/   \\\n13m 16m") == "13-13 16-33 16-33 16-33 16-16"
  expect bounds_of(" ___\n/   \\\n16m 13m") == "16-16 16-33 16-33 16-33 13-13"
}

test "a stretch's own label fixes all of it, even against the slopes' labels" {
  expect bounds_of(" _______\n/       \\\n13m 9m  16m") == "13-13 {"9-9 ".repeat(7)}16-16"
}

test "a labelled slope still caps a flat stretch in its own row" {
  expect bounds_of("/__\n13m") == "13-13 3-13 3-13"
}

type Metres = Int where -50 <= it <= 50
type Step = Int where -1 <= it <= 1

fn mirror(column: Column) -> Column {
  slope: Slope = match column.ground.slope {
    :flat => :flat
    :rising => :falling
    :falling => :rising
  }

  Column { ..column, ground: Stroke { ..column.ground, slope } }
}

test "any labels are kept, and leave the same bounds from either side" (
  steps: [(Step, Slope, Metres?); 10],
) {
  var columns = List<Column>(), line = 20
  for number, (step, slope, metres) in steps {
    line += step
    ground = Stroke { span: mistakes.cell(line, number), slope }
    columns.push(Column { ground, ground_height: metres.map(height => height * 1_000) })
  }

  found = restore(columns, 10_000)
  expect restore(columns.reversed().map(mirror), 10_000).reversed() == found
  for index, column in columns {
    expect found[index].low <= found[index].high
    if column.ground_height is some(written) { expect found[index] == between(written, written) }
  }
}

test "labels that agree with the drawing never rule out the line as it's drawn" (
  steps: [(Step, Slope, Bool); 10],
) {
  var columns = List<Column>(), line = 20
  for number, (step, slope, is_labelled) in steps {
    line += step
    var column = Column { ground: Stroke { span: mistakes.cell(line, number), slope } }
    if is_labelled or number == 0 { column.ground_height = column.drawn_level() * 10_000 }
    columns.push(column)
  }

  for index, found in restore(columns, 10_000) {
    column = columns[index]
    expect found.high >= column.drawn_level() * 10_000
    if column.ground_height is none { expect found.low <= column.bottom_level() * 10_000 }
  }
}
