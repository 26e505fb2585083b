// Makes random valleys, and draws them as text.
import ./marks { Slope }
import ./units { Kilohertz, Percent }

pub const step_count = 12
const sky_rows = 24  // the rows above the first column's ground

pub type Rows = Int where 1 <= it <= 6
pub type Metres = Int where 0 <= it <= 150
pub type Thing = nothing | tree(Rows) | roof(Rows) | mast(Rows)

type ColumnCentimetres = Int where 1 <= it <= 600_000
type RowCentimetres = Int where 1 <= it <= 5_000

pub data Setup {
  column: ColumnCentimetres,
  row: RowCentimetres,
  kilohertz: Kilohertz,
  share: Percent,
}

// A scale and a frequency that are like those of a real drawing.
pub const usual = Setup { column: 10_000, row: 1_000, kilohertz: 5_800_000, share: 60 }

pub data Step { slope: Slope, thing: Thing, label: Metres? }

// The random choices that a valley is made from. With no setup, it has the usual one.
pub data Plan { setup: Setup?, steps: [Step; step_count], first_mast: Rows, last_mast: Rows }

// One column. `row` counts up from the first column's ground, and `label` is in metres.
pub data Cell { row: Int, ground: Char, thing: Thing, label: Int? }

// The row of the column's highest character, apart from any writing.
pub fn Cell.top_row(self) -> Int {
  match @thing {
    :nothing => @row
    :tree(rows) | :roof(rows) | :mast(rows) => @row + rows
  }
}

// Some text in the drawing, which reads the same way in a mirrored one.
pub data Writing { row: Int, first: Size, text: Text }

pub data Valley { setup: Setup, cells: List<Cell> = [], writings: List<Writing> = [] }

// The first mast is called A, and the last Z.
pub fn Valley.new(plan: Plan) -> Valley {
  var valley = Valley { setup: plan.setup else usual }, level = 0
  for index, step in plan.steps {
    if step.slope == :falling { level -= 1 }
    ground: Char = match step.slope {
      :flat => '_'
      :rising => '/'
      :falling => '\\'
    }

    cell = Cell { row: level, ground, thing: thing_at(plan, index), label: step.label }
    if cell.thing is :mast(_) {
      name = if index == step_count - 1 { Char('Z') } else { Char(u8(65 + index)) }
      valley.writings.push(Writing { row: cell.top_row() + 1, first: index, text: "{name}" })
    }

    valley.cells.push(cell)
    if step.slope == :rising { level += 1 }
  }

  valley
}

// Two names in neighbouring columns would run together, so only every other column has a mast.
fn thing_at(plan: Plan, index: Size) -> Thing {
  if index == 0 { return :mast(plan.first_mast) }
  if index == step_count - 1 { return :mast(plan.last_mast) }
  thing = plan.steps[index].thing
  if thing is :mast(_) and (index % 2 == 1 or index == step_count - 2) { :nothing } else { thing }
}

pub fn Valley.mirrored(self) -> Valley {
  cells = @cells.reversed().map(cell => {
    ground: Char = match cell.ground {
      '/' => '\\'
      '\\' => '/'
      else => '_'
    }

    Cell { ..cell, ground }
  })

  writings =
    @writings.map(each => Writing { ..each, first: cells.size - each.first - each.text.size })
  Valley { setup: @setup, cells, writings }
}

pub fn Valley.draw(self) -> Text {
  var grid = List.filled(2 * sky_rows, List.filled(@cells.size, u8(' '))), labels = ""
  for column, cell in @cells {
    grid[sky_rows - cell.row][column] = u8(Int(cell.ground))
    for row in cell.row + 1..=cell.top_row() {
      grid[sky_rows - row][column] = match cell.thing {
        :tree(_) => '*'
        :roof(_) => '#'
        :mast(_) | :nothing => '|'
      }
    }

    if cell.label is some(metres) { labels.add("{" ".repeat(column)}{metres}m\n") }
  }

  for writing in @writings {
    for offset, byte in writing.text.bytes {
      grid[sky_rows - writing.row][writing.first + offset] = byte
    }
  }

  "{@setup.text()}{grid.map(row => row.utf8_lossy()).join("\n")}\n{labels}"
}

fn Setup.text(self) -> Text {
  """
    column: {length_text(@column)}
    row: {length_text(@row)}
    frequency: {@kilohertz / 1_000}.{(@kilohertz % 1_000).zero_pad(3)} MHz
    clearance: {@share}%

    """
}

fn length_text(centimetres: Int) -> Text {
  if centimetres % 100 == 0 { return "{centimetres / 100}m" }
  "{centimetres / 100}.{(centimetres % 100).zero_pad(2)}m"
}
