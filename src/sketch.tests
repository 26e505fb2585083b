import ./helpers { refusal }

fn sketch_of(lines: [Str]) -> Sketch { assemble(marks.read(1, lines), mistakes.cell(1, 0)) }

test "follows the ground line over a hill and down a step" {
  sketch = sketch_of([`    _`, `  _/ \_`, `       _`])

  expect sketch.columns.map(column => column.drawn_level()) == [-2, -1, -1, -1, -2, -3]
  expect sketch.index_of(2) == 0 and sketch.index_of(7) == 5
  expect sketch.index_of(each(1, 8)) is none
}

test "things stand on the line or in it, and a mast may stand on a roof" {
  columns = sketch_of([`|     |`, `| *** ^`, `|  |  #`, `___|__#_`]).columns

  expect columns.map(column => column.mast.map(mast => column.rows_to(mast.span)) else -1)
    == [3, -1, -1, -1, -1, -1, 3, -1]

  expect columns.map(column => column.upper().map(cover => column.rows_to(cover.span)) else -1)
    == [-1, -1, 2, 2, 2, -1, 2, -1]

  expect columns[3].upper_kind() == :tree and columns[6].upper_kind() == :roof
}

test "a column keeps both its tree and its roof, each up to its highest character" {
  columns = sketch_of([`*#`, `#*`, `*#`, `__`]).columns
  expect columns.map(column => column.upper_kind()) == [CoverKind.tree, :roof]
  expect columns.map(column => column.tree?.span.line else 0) == [1, 2]
  expect columns.map(column => column.roof?.span.line else 0) == [2, 1]
}

test "refuses a ground line that's missing, doubled or broken" {
  expect refusal(() => sketch_of([" |"])) == "line 1, column 1: this drawing has no ground line"
  expect refusal(() => sketch_of(["__", " _"]))
    == "line 2, column 2: this column already has ground, in line 1"
  expect refusal(() => sketch_of(["_ _"]))
    == "line 1, column 3: the ground line is broken just before here"
  expect refusal(() => sketch_of(["_", "", " _"]))
    == "line 3, column 2: the ground line is broken just before here"
}

test "refuses a height that has only spaces between it and two breaks" {
  expect refusal(() => sketch_of([`~  9m  ~`, ` \ ** / `, `  \__/  `]))
    == "line 2, column 2: this column already has ground, in line 1"
}

test "refuses what's buried, or hangs over a hole" {
  expect refusal(() => sketch_of(["___", " *"])) == "line 2, column 2: this is under the ground"
  expect refusal(() => sketch_of([" |", "_ _"])) == "line 1, column 2: there's no ground under this"
  expect refusal(() => sketch_of(["|", " __"])) == "line 1, column 1: there's no ground under this"
  expect refusal(() => sketch_of([" |", `/ \`])) == "accepted"
}
