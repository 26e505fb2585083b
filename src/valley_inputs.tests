// Makes random valleys for valley_checks.tests, and draws them as text.
import ./marks { Slope }
import ./units { Kilohertz, Percent }

pub const step_count = 16
const sky_rows = 24  // the rows above the first column's ground, and as many below it

pub type Rows = Int where 1 <= it <= 6
pub type Metres = Int where 0 <= it <= 150
pub type Thing = nothing | tree(Rows) | roof(Rows) | mast(Rows)

type ColumnCentimetres = Int where 1 <= it <= 600_000
type RowCentimetres = Int where 1 <= it <= 5_000
pub type TreeCentimetres = Int where 1 <= it <= 10_000

pub data Setup {
  column: ColumnCentimetres,
  row: RowCentimetres,
  kilohertz: Kilohertz,
  share: Percent,
}

// A scale and a frequency that are like those of a real drawing.
pub const usual = Setup { column: 10_000, row: 1_000, kilohertz: 5_800_000, share: 60 }

pub data Step { slope: Slope, thing: Thing, label: Metres? }

const break_columns = 11

type StepIndex = Int where 1 <= it < step_count
type BreakMetres = Int where 1 <= it <= 5_000
type Indent = Int where 0 <= it <= 2

// A break that comes before one of the steps, and how wide each of its columns really is.
pub data Gap { before: StepIndex, column: BreakMetres }

// An arrow, whose heads are some steps inside those of the one around it. `column` is the real
// width of the columns that it has to itself. It may also be what gives a break its length.
pub data ArrowRecipe { west: Indent, east: Indent, column: ColumnCentimetres, measures_break: Bool }

// Which of the steps' labels are written.
pub table Labels | every_nth: Int? {
  many           | 1
  few            | 5
  unlabelled     | none
}

// The random choices that a valley is made from. With no setup, it has the usual one.
pub data Recipe {
  setup: Setup?,
  steps: [Step; step_count],
  first_mast: Rows,
  last_mast: Rows,
  labels: Labels,
  heights: [Metres?; step_count],  // those to write on the steps' things, where there's room
  gaps: [Gap?; 2],
  outer: ArrowRecipe?,
  inner: ArrowRecipe?,
  trees: TreeCentimetres?,
  lower_rows: [Rows?; step_count],  // those to draw as a roof under a tree, or a tree under a roof
}

// One column. `row` counts up from the first column's ground. `label` is the ground's written
// height in metres, and `height` is the one that rests on its thing. The `lower_rows` of a tree are
// drawn as a roof, and those of a roof as a tree.
pub data Cell {
  row: Int,
  ground: Char,
  thing: Thing = :nothing,
  label: Int? = none,
  height: Int? = none,
  lower_rows: Int = 0,
}

// The row of the column's highest character, apart from any writing.
pub fn Cell.top_row(self) -> Int {
  match @thing {
    :nothing => @row
    :tree(rows) | :roof(rows) | :mast(rows) => @row + rows
  }
}

// Some text in the drawing, which reads the same way in a mirrored one.
pub data Writing { row: Int, first: Size, text: Text }

// The real distances come first, and what's written is worked out from them.
pub data Valley {
  setup: Setup,
  trees: TreeCentimetres?,
  cells: List<Cell> = [],
  halves: List<Int?> = [],  // each half column's real width in millimetres, unless it's to scale
  writings: List<Writing> = [],
}

// The first mast is called A, and the last Z. `spare` is a number of centimetres that's added to
// what each distance says, so that it doesn't divide evenly among its columns.
pub fn Valley.new(recipe: Recipe, spare: Size = 0) -> Valley {
  var valley = Valley { setup: recipe.setup else usual, trees: recipe.trees }
  var level = 0, columns = List<Size>()
  for index, step in recipe.steps {
    if recipe.gaps.filter_map(gap => gap).first_where(gap => gap.before == index) is some(gap) {
      valley.add_break(level, gap.column, spare)
    }

    if step.slope == :falling { level -= 1 }
    columns.push(valley.cells.size)
    label = if recipe.labels.every_nth is some(nth) and index % nth == 0 {
      step.label
    } else {
      none
    }

    valley.add_step(level, Step { ..step, thing: thing_at(recipe, index), label }, index)
    if step.slope == :rising { level += 1 }
  }

  for index, height in recipe.heights {
    if height is some(metres) { valley.add_height(columns[index], metres) }
  }

  for index, column in columns {
    edit cell = valley.cells[column]
    if cell.thing is :tree(rows) | :roof(rows) {
      cell.lower_rows = min(recipe.lower_rows[index] else 0, rows - 1)
    }
  }

  var arrows = List<(Size, Size, ArrowRecipe)>(), west = 0, east = step_count - 1
  for arrow in [recipe.outer, recipe.inner].filter_map(arrow => arrow) {
    west += arrow.west
    east -= arrow.east
    arrows.push((columns[west], columns[east], arrow))
  }

  for depth, (first, last, arrow) in arrows.reversed() {
    valley.add_arrow(depth, first, last, arrow, 3 * (depth + 1) * spare)
  }

  valley
}

fn Valley.add_step(edit self, row: Int, step: Step, index: Size) {
  ground: Char = match step.slope {
    :flat => '_'
    :rising => '/'
    :falling => '\\'
  }

  cell = Cell { row, ground, thing: step.thing, label: step.label }
  if cell.thing is :mast(_) {
    name = if index == step_count - 1 { Char('Z') } else { Char(u8(65 + index)) }
    @writings.push(Writing { row: cell.top_row() + 1, first: @cells.size, text: "{name}" })
  }

  @cells.push(cell)
  @halves.grow_by(2, none)
}

fn Valley.add_break(edit self, row: Int, column_metres: Int, spare: Size) {
  length = length_text(100 * break_columns * column_metres + spare)
  text = "~{length}~".pad_end(break_columns, '~')
  @writings.push(Writing { row, first: @cells.size, text })
  @cells.grow_by(break_columns, Cell { row, ground: '~' })
  @halves.grow_by(2 * break_columns, 500 * column_metres)
}

// Writes a height on the thing in a column, if there's room. One for a tree or a roof may rest on
// its neighbours too, but not on both a tree and a roof.
fn Valley.add_height(edit self, column: Size, metres: Int) {
  cell = copy @cells[column]
  if cell.thing == :nothing { return }
  row = cell.top_row() + 1
  name = @writings.find_where(
    each => each.row == row and each.first == column and cell.thing is :mast(_)
  )
  text = if name is some(index) { "{@writings[index].text} {metres}m" } else { "{metres}m" }
  first = min(column, @cells.size - text.size)
  end = first + text.size
  for index, other in @writings {
    if index == name or other.row != row { continue }

    // A length that has only spaces between it and two breaks would be read as part of one.
    if other.text.starts_with("~") { return }
    if other.first < end + 2 and first < other.first + other.text.size + 2 { return }
  }

  var owners = List<Size>()
  for index in first..end {
    if @cells[index].top_row() >= row { return }
    if @cells[index].top_row() == row - 1 and @cells[index].thing != :nothing { owners.push(index) }
  }

  trees = owners.count(index => @cells[index].thing is :tree(_))
  if 0 < trees < owners.size { return }

  if name is some(index) {
    if owners.size > 1 { return }
    @writings.remove(index)
  }

  @writings.push(Writing { row, first, text })
  for index in owners { @cells[index].height = metres }
}

// Adds an arrow between the middles of two columns, if there's room for its text, and if the arrow
// inside it doesn't have the same heads.
fn Valley.add_arrow(
  edit self,
  depth: Size,
  first: Size,
  last: Size,
  arrow: ArrowRecipe,
  spare: Size,
) {
  (from, to) = (2 * first + 1, 2 * last + 1)
  if @halves[from..to].all(half => half is not none) { return }

  // A break that's inside the inner arrow has ground beside it that's measured already.
  var valley = copy self, unmarked: Size? = none
  if arrow.measures_break
      and @writings.find_where(each => {
        each.text.starts_with("~")
          and first < each.first < last
          and @halves[2 * each.first - 1] is none
      }) is some(index) {
    unmarked = valley.writings.remove(index).first
  }

  // A stretch that's longer than it's drawn is to scale, apart from a break that has no length.
  is_to_scale = unmarked is not none and arrow.column >= @setup.column
  for half in from..to {
    if unmarked is some(start) and start <= half / 2 < start + break_columns {
      valley.halves[half] = 5 * arrow.column
    } else if @halves[half] is none {
      valley.halves[half] = 5 * if is_to_scale { @setup.column } else { arrow.column }
    }
  }

  length = length_text(valley.halves[from..to].sum(half => half else 0) / 10 + spare)
  if length.size + 2 > last - first + 1 { return }
  text = "<{length}".pad_end(last - first, '-') + ">"
  valley.writings.push(Writing { row: depth + 1 - sky_rows, first, text })
  self = valley
}

// Two names in neighbouring columns would run together, so only every other column has a mast.
fn thing_at(recipe: Recipe, index: Size) -> Thing {
  if index == 0 { return :mast(recipe.first_mast) }
  if index == step_count - 1 { return :mast(recipe.last_mast) }
  thing = recipe.steps[index].thing
  if thing is :mast(_) and (index % 2 == 1 or index == step_count - 2) { :nothing } else { thing }
}

// Each mast's name and column, from west to east.
pub fn Valley.masts(self) -> List<(Text, Size)> {
  @writings
    .filter_map(each => {
      if not each.text[0].is_letter() { return none }
      under = try @cells[each.first..].find_where(
        cell => cell.thing is :mast(_) and cell.top_row() == each.row - 1
      )
      (copy each.text[..1], Size(each.first + under))
    })
    .sorted()
}

pub fn Valley.mirrored(self) -> Valley {
  cells = @cells.reversed().map(cell => {
    ground: Char = match cell.ground {
      '/' => '\\'
      '\\' => '/'
      else => cell.ground
    }

    Cell { ..cell, ground }
  })

  writings =
    @writings.map(each => Writing { ..each, first: cells.size - each.first - each.text.size })
  Valley { ..self, cells, halves: @halves.reversed(), writings }
}

pub fn Valley.draw(self) -> Text {
  var grid = List.filled(2 * sky_rows, List.filled(@cells.size, u8(' '))), labels = ""
  for column, cell in @cells {
    grid[sky_rows - cell.row][column] = u8(Int(cell.ground))
    for row in cell.row + 1..=cell.top_row() {
      is_lower = row <= cell.row + cell.lower_rows
      grid[sky_rows - row][column] = match cell.thing {
        :tree(_) => if is_lower { '#' } else { '*' }
        :roof(_) => if is_lower { '*' } else { '#' }
        :mast(_) | :nothing => '|'
      }
    }

    if cell.label is some(metres) { labels.add("{" ".repeat(column)}{metres}m\n") }
  }

  for writing in @writings {
    for offset, byte in writing.text.bytes {
      grid[sky_rows - writing.row][writing.first + offset] = byte
    }
  }

  trees = @trees.map(height => "trees: {length_text(height)}\n") else ""
  "{@setup.text()}{trees}{grid.map(row => row.utf8_lossy()).join("\n")}\n{labels}"
}

fn Setup.text(self) -> Text {
  """
    column: {length_text(@column)}
    row: {length_text(@row)}
    frequency: {@kilohertz / 1_000}.{(@kilohertz % 1_000).zero_pad(3)} MHz
    clearance: {@share}%

    """
}

fn length_text(centimetres: Int) -> Text {
  if centimetres % 100 == 0 { return "{centimetres / 100}m" }
  "{centimetres / 100}.{(centimetres % 100).zero_pad(2)}m"
}
