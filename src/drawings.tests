// Draws random valleys as text, and checks the rules on what the program makes of that text.
import ./links { Link }
import ./marks { Slope }
import ./units
import ./views

const head = "column: 100 m\nrow: 10 m\nfrequency: 5.8 GHz\n"
const width = 12
const sky_rows = 24  // the rows above the first column's ground

type Rows = Int where 1 <= it <= 6
type Metres = Int where 0 <= it <= 150
type Thing = nothing | tree(Rows) | roof(Rows) | mast(Rows)

data Step { slope: Slope, thing: Thing, label: Metres? }

// `row` counts up from the first column's ground, and masts are named by `letter`.
data Cell { row: Int, ground: Char, thing: Thing, letter: Char, label: Int? }

fn cells_of(steps: [Step; width], first_mast: Rows, last_mast: Rows) -> List<Cell> {
  var cells = List<Cell>(), level = 0
  for index, step in steps {
    if step.slope == :falling { level -= 1 }
    ground: Char = match step.slope {
      :flat => '_'
      :rising => '/'
      :falling => '\\'
    }

    letter = Char(u8(65 + index))
    cells.push(Cell { row: level, ground, thing: step.thing, letter, label: step.label })
    if step.slope == :rising { level += 1 }
  }

  // Two names in neighbouring columns would run together, so only every other column has a mast.
  for index in 0..width {
    if cells[index].thing is :mast(_) and (index % 2 == 1 or index == width - 2) {
      cells[index].thing = :nothing
    }
  }

  cells[0].thing = :mast(first_mast)
  cells[width - 1].thing = :mast(last_mast)
  cells
}

fn mirrored(cells: [Cell]) -> List<Cell> {
  cells.reversed().map(cell => {
    ground: Char = match cell.ground {
      '/' => '\\'
      '\\' => '/'
      else => '_'
    }

    Cell { ..cell, ground }
  })
}

fn draw(cells: [Cell]) -> Text {
  var grid = List.filled(2 * sky_rows, List.filled(width, Char(' '))), labels = ""
  for column, cell in cells {
    line = sky_rows - cell.row
    grid[line][column] = cell.ground
    (char, rows): (Char, Int) = match cell.thing {
      :nothing => (' ', 0)
      :tree(rows) => ('*', rows)
      :roof(rows) => ('#', rows)
      :mast(rows) => ('|', rows)
    }

    for above in 1..=rows { grid[line - above][column] = char }
    if char == '|' { grid[line - rows - 1][column] = cell.letter }
    if cell.label is some(metres) { labels.add("{" ".repeat(column)}{metres}m\n") }
  }

  "{head}{grid.map(row => row.map(char => "{char}").join("")).join("\n")}\n{labels}"
}

// The links of the first view, by the names of their masts in alphabetical order.
fn links_in(text: Str) -> Map<(Text, Text), Link> {
  view = views.read(text)[0]
  var found = Map<(Text, Text), Link>()
  for first in view.masts {
    for second in view.masts.filter(mast => mast.name > first.name) {
      found[(first.name, second.name)] = links.test_link(view.features, view.band(), first, second)
    }
  }

  found
}

// How many metres the top of a column's highest character reaches into the band, by plain physics.
fn model_depth(cells: [Cell], west: Size, east: Size, column: Size) -> F64 {
  (:mast(west_rows), :mast(east_rows)) =
    (cells[west].thing, cells[east].thing) else panic("a link is between masts")

  start = 10.0 * F64(cells[west].row + west_rows)
  end = 10.0 * F64(cells[east].row + east_rows)
  cover_rows = match cells[column].thing {
    :tree(rows) | :roof(rows) => rows
    :nothing | :mast(_) => 0
  }

  top = 10.0 * F64(cells[column].row + cover_rows + 1)
  length = 100 * (east - west)
  var depth = -F64.infinity()
  for metre in max(100 * (column - west) - 50, 0)..=min(100 * (column - west) + 50, length) {
    (near, far, total) = (F64(metre), F64(length - metre), F64(length))
    band = 0.6 * (0.299792458 / 5.8 * near * far / total).sqrt()
    bulge = near * far / (2.0 * 6_371_000.0 * 4.0 / 3.0)
    depth = max(depth, top + bulge + band - (start + (end - start) * near / total))
  }

  depth
}

test "the obstructed columns are those of a plain model" (steps: [Step; width], a: Rows, b: Rows) {
  cells = cells_of(steps, a, b).map(cell => Cell { ..cell, label: none })
  for _, link in links_in(draw(cells)) {
    (west, east) = (link.west.column, link.east.column)
    expect link.obstructions.all(found => west <= found.feature.column <= east)
    for column in west..=east {
      model = max(model_depth(cells, west, east, column), 0.0)
      here = link.obstructions.filter(found => found.feature.column == column)
      depth = F64(here.map(found => found.depth).max() else 0) / 1_000.0

      // Never too little, and too much by no more than the line climbs in 1/256 of its length.
      slack = F64((link.east.antenna - link.west.antenna).abs()) / 256_000.0 + 0.005
      expect model <= depth <= model + slack
    }
  }
}

test "a mirrored drawing has the same obstructions and suggestions" (
  steps: [Step; width],
  a: Rows,
  b: Rows,
  metres: u16,
) {
  cells = cells_of(steps, a, b)
  arrow = "<{Int(metres) + 1}m".pad_end(width - 1, '-') + ">"
  mirror = links_in(draw(mirrored(cells)) + arrow)
  for names, link in links_in(draw(cells) + arrow) {
    other = mirror[names]
    expect link.obstructions
        .map(found => (Int(found.feature.column), found.depth, found.cuts_line))
        .sorted()
      == other.obstructions
        .map(found => (width - 1 - found.feature.column, found.depth, found.cuts_line))
        .sorted()

    expect link.suggestions.map(fix => fix.rise).sorted()
      == other.suggestions.map(fix => fix.rise).sorted()
  }
}

test "writing in the suggested heights clears the link" (steps: [Step; width], a: Rows, b: Rows) {
  text = draw(cells_of(steps, a, b))
  link = links_in(text)[("A", "L")]
  for fix in link.suggestions {
    west = link.west.height() + if fix.ends == :east { 0 } else { fix.rise }
    east = link.east.height() + if fix.ends == :west { 0 } else { fix.rise }
    written = "view: A\nA {units.metres(west)}\n|_\nview: L\nL {units.metres(east)}\n|_"
    expect links_in(text + written)[("A", "L")].is_clear()
  }
}

type Offset = Int where 0 <= it <= 10  // in metres, from the bottom of a row

// Ground that the cells show to scale: the height of each, in metres above the bottom of row 0.
fn true_heights(cells: [Cell], offsets: [Offset; width]) -> List<Int> {
  var truth = List.filled_by(width, index => 10 * cells[index].row + offsets[index])

  // Ground is no higher than a neighbour in its own row that it runs level with or climbs to.
  // Nothing ties it to a neighbour in another row, so a flat stretch may be well above the slope up
  // to it.
  for east in 1..width {
    if cells[east].row == cells[east - 1].row and cells[east].ground != '/' {
      truth[east] = min(truth[east], truth[east - 1])
    }
  }

  for west in reverse 0..width - 1 {
    if cells[west].row == cells[west + 1].row and cells[west].ground != '\\' {
      truth[west] = min(truth[west], truth[west + 1])
    }
  }

  truth
}

test "drawn to scale, any true labels leave every true height in range" (
  steps: [Step; width],
  offsets: [Offset; width],
  base: Metres,
  labelled: u8,
) {
  var cells = cells_of(steps, 1, 1)
  truth = true_heights(cells, offsets).map(height => base + height)
  for index in 0..width {
    is_labelled = cells[index].label is not none or index == Int(labelled) % width
    cells[index].label = if is_labelled { truth[index] } else { none }
  }

  view = views.read(draw(cells))[0]
  for index, cell in cells {
    (ground, height) = (view.stations[index].ground, truth[index] * 1_000)
    expect ground.low <= height <= ground.high
    if cell.label is not none { expect ground.low == ground.high }

    // A tree or a roof could reach the very top of its highest row.
    highest = match cell.thing {
      :tree(rows) | :roof(rows) => (base + 10 * (cell.row + rows + 1)) * 1_000
      :nothing | :mast(_) => height
    }

    expect view.features.any(feature => feature.column == index and feature.top >= highest)
  }

  for mast in view.masts { expect mast.foot <= truth[mast.column] * 1_000 }
}
