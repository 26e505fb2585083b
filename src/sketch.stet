// Puts a drawing's marks together as columns: the ground in each, and what stands on it.
import ./marks { Marks, Material, Piece, Slope, Stroke }
import ./mistakes { Span }
import ./units { Elevation, Length }

// A tree, a roof or a mast. `span` is its highest character, and `height` is what's written for it,
// in a label or a `trees:` line. `floor` is the least that a tree or a roof counts as, going by the
// labels on either side of it.
pub data Upright { span: Span, material: Material, height: Length? = none, floor: Length = 0 }

// The indexes of the two columns that are next to a break.
pub data Sides { west: Size, east: Size }

// `hidden` is a roof that's drawn under the column's tree, or a tree under its roof. Both count,
// but a label or a mast rests only on the cover.
pub data Column {
  ground: Stroke,
  ground_height: Elevation? = none,
  cover: Upright? = none,  // a tree or a roof
  hidden: Upright? = none,
  mast: Upright? = none,
  mast_name: Text? = none,
  wood: Sides? = none,  // for a column of a wooded break
}

// The column's number in the file.
pub fn Column.number(self) -> Size { @ground.span.first }

// The column's tree or its roof, whether that's its cover or is hidden.
pub fn Column.made_of(self, material: Material) -> edit Upright? {
  if @cover?.material == material { return @cover }
  if @hidden?.material == material { @hidden } else { none }
}

// How many rows the upright reaches above the one that the ground is drawn in.
pub fn Column.rows_of(self, upright: Upright) -> Int { @ground.span.line - upright.span.line }

// Levels number the boundaries between rows, going up. This one is the bottom of the ground's row.
pub fn Column.bottom_level(self) -> Int { -@ground.span.line }

pub fn Column.west_level(self) -> Int {
  @bottom_level() + if @ground.slope == :falling { 1 } else { 0 }
}

pub fn Column.east_level(self) -> Int {
  @bottom_level() + if @ground.slope == :rising { 1 } else { 0 }
}

// The highest level that the ground's character is drawn at.
pub fn Column.drawn_level(self) -> Int { max(@west_level(), @east_level()) }

// The columns are next to each other, from west to east.
pub data Sketch { columns: List<Column> } where columns.size > 0

// Returns the index in `columns` for a column of the file, if there's ground in it.
pub fn Sketch.index_of(self, number: Int) -> Size? {
  index = number - @columns[0].number()
  if 0 <= index < @columns.size { index } else { none }
}

// `start` is where the drawing begins, for a mistake that has no better place.
pub fn assemble(drawn: Marks, start: Span) -> Sketch {
  claim if succeeds and marks.is_top_down(drawn.pieces) { keeps_marks(result.columns, drawn) }
  claim if succeeds {
    every column in result.columns { is_bare(column) and column.wood is none }
  }

  if drawn.strokes.is_empty() { fail start.mistake("this drawing has no ground line") }
  strokes = drawn.strokes.group_by(stroke => stroke.span.first)
  pieces = drawn.pieces.group_by(piece => piece.span.first)
  numbers = Set.of(strokes.keys() + pieces.keys()).keys().sorted()

  var columns = List<Column>()
  for done, number in numbers {
    invariant columns.size == done and are_adjacent(columns)
    invariant every index, column in columns {
      (every stroke in drawn.strokes {
        if stroke.span.first == numbers[index] { column.ground == stroke }
      })
        and if marks.is_top_down(drawn.pieces) {
          every piece in drawn.pieces {
            if piece.span.first == numbers[index] { reaches(column, piece) }
          }
        }
    }

    column = stack(strokes.get(number) else [], pieces.get(number) else [])
    spec own = pieces.get(number) else []
    prove own == drawn.pieces.filter(piece => piece.span.first == number)
    prove column.number() == number
    prove if marks.is_top_down(drawn.pieces) { marks.is_top_down(own) }
    prove if marks.is_top_down(drawn.pieces) {
      every piece in drawn.pieces {
        if piece.span.first == number { own.has(piece) and reaches(column, piece) }
      }
    }

    if columns.last() is some(previous) {
      check_joined(previous, column)
      if not strokes.has(number) { check_supported(column, previous.east_level()) }
      if not strokes.has(previous.number()) { check_supported(previous, column.west_level()) }
    }

    columns.push(column)
  }

  prove every stroke in drawn.strokes { numbers.has(stroke.span.first) }
  prove every piece in drawn.pieces { numbers.has(piece.span.first) }
  Sketch { columns }
}

// Whether the columns leave none out, and each character that was drawn is accounted for in its
// own.
pub spec fn keeps_marks(columns: [Column], drawn: Marks) -> Bool {
  are_adjacent(columns)
    and (every stroke in drawn.strokes {
      any column in columns { column.ground == stroke }
    })
    and every piece in drawn.pieces {
      any column in columns { reaches(column, piece) }
    }
}

// Whether the column's mast has no name yet, and its tree or roof no height.
pub spec fn is_bare(column: Column) -> Bool {
  column.mast_name is none
    and if column.cover is some(cover) { cover.height is none and cover.floor == 0 }
    and is_covered(column)
}

// Whether any cover is a tree or a roof, and anything that's hidden is the other, with no height
// yet.
pub spec fn is_covered(column: Column) -> Bool {
  column.cover?.material != :mast
    and if column.hidden is some(hidden) {
      hidden.height is none
        and hidden.material != :mast
        and column.cover is some(cover)
        and cover.material != hidden.material
    }
}

spec fn are_adjacent(columns: [Column]) -> Bool {
  every index, column in columns { column.number() == columns[0].number() + index }
}

// Whether the piece is in this column, and its tree, roof or mast is at least as high. A '|' may be
// a trunk.
spec fn reaches(column: Column, piece: Piece) -> Bool {
  column.number() == piece.span.first
    and ((column.cover is some(cover) and cover.span.line <= piece.span.line)
      or (piece.material == :mast
        and column.mast is some(mast)
        and mast.span.line <= piece.span.line))
    and (piece.material == :mast or is_part(piece, column.cover) or is_part(piece, column.hidden))
}

// Whether the upright is of the piece's own material, and at least as high.
spec fn is_part(piece: Piece, upright: Upright?) -> Bool {
  upright is some(whole) and whole.material == piece.material and whole.span.line <= piece.span.line
}

// Makes a column from its characters, which are in order from the top down.
fn stack(strokes: [Stroke], pieces: [Piece]) -> Column {
  claim if succeeds { is_bare(result) and result.wood is none }
  claim if succeeds {
    every stroke in strokes { result.ground == stroke }
  }

  claim if succeeds and marks.is_top_down(pieces) {
    every piece in pieces {
      if piece.span.first == result.number() { reaches(result, piece) }
    }
  }

  claim if succeeds {
    strokes.has(result.ground) or any piece in pieces { piece.span == result.ground.span }
  }

  if strokes is [upper, lower, ..] {
    fail lower.span.mistake("this column already has ground, in line {upper.span.line}")
  }

  // A thing may be drawn in the line itself, as in __|__, and then it stands on flat ground.
  ground = strokes.first() else Stroke { span: pieces[pieces.size - 1].span, slope: :flat }
  if pieces.first_where(piece => piece.span.line > ground.span.line) is some(buried) {
    fail buried.span.mistake("this is under the ground")
  }

  // A '|' that's under a tree or a roof is its trunk or its wall.
  uprights = pieces.map(piece => Upright { span: piece.span, material: piece.material })
  cover = uprights.first_where(upright => upright.material != :mast)
  Column {
    ground,
    cover,
    hidden: uprights.first_where(
      upright => upright.material != :mast and upright.material != cover?.material
    ),
    mast: if uprights.first() is some(top) and top.material == :mast { top } else { none },
  }
}

fn check_joined(west: Column, east: Column) {
  if east.number() != west.number() + 1 or (east.bottom_level() - west.bottom_level()).abs() > 1 {
    fail east.ground.span.mistake("the ground line is broken just before here")
  }
}

// Ground that's only implied may not be above its neighbour's, or a mast that's drawn over a hole
// in the line would gain a row.
fn check_supported(column: Column, neighbour_level: Int) {
  if column.bottom_level() > neighbour_level {
    fail column.ground.span.mistake("there's no ground under this")
  }
}
