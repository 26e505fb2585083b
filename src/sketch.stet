// Puts a drawing's marks together as columns: the ground in each, and what stands on it.
import ./marks { Marks, Material, Piece, Slope, Stroke }
import ./mistakes { Span }
import ./units { Elevation, Length }

pub type CoverKind = tree | roof

pub fn CoverKind.other(self) -> CoverKind {
  if self == :tree { :roof } else { :tree }
}

// A tree or a roof. `span` is its highest character. covers.stet works out its height.
pub data Cover {
  span: Span,
  label: Length? = none,  // the height that rests on it
  inherited: Length? = none,  // from a neighbour's label or `trees:`, in place of its rows
  floor: Length = 0,  // the least that it counts as, going by the nearest label on each side
}

// The height that it has in place of its rows, if any.
pub fn Cover.given_height(self) -> Length? {
  claim if @label is none { result == @inherited } else { result == @label }

  @label else @inherited
}

// `span` is the mast's highest character, and `height` is the one that's written after its name.
pub data DrawnMast { span: Span, height: Length? = none }

// The indexes of the two columns that are next to a break.
pub data Sides { west: Size, east: Size }

// A column may have both a tree and a roof, one drawn over the other, and then both count.
pub data Column {
  ground: Stroke,
  ground_height: Elevation? = none,
  tree: Cover? = none,
  roof: Cover? = none,
  mast: DrawnMast? = none,
  mast_name: Text? = none,
  wood: Sides? = none,  // for a column of a wooded break
}

// The column's number in the file.
pub fn Column.number(self) -> Size { @ground.span.first }

pub fn Column.cover(self, kind: CoverKind) -> edit Cover? {
  if kind == :tree { @tree } else { @roof }
}

// Which of the column's tree and roof is drawn higher. A label or a mast rests only on that one.
pub fn Column.upper_kind(self) -> CoverKind? {
  claim (result is none) == (@tree is none and @roof is none)
  claim if result == :tree {
    @tree is some(tree) and if @roof is some(roof) { tree.span.line <= roof.span.line }
  }

  claim if result == :roof {
    @roof is some(roof) and if @tree is some(tree) { roof.span.line < tree.span.line }
  }

  match (@tree?.span.line, @roof?.span.line) {
    (some(tree), some(roof)) => if tree <= roof { :tree } else { :roof }
    (some(_), none) => :tree
    (none, some(_)) => :roof
    (none, none) => none
  }
}

pub fn Column.upper(self) -> edit Cover? {
  if @upper_kind() == :tree { @tree } else { @roof }
}

// Other modules' claims call `cover` and `upper`, as their code does, so a slip in either would go
// unseen without this.
pub proof fn picks_the_right_cover(column: Column) {
  claim column.cover(:tree) == column.tree and column.cover(:roof) == column.roof
  claim column.upper() == if column.upper_kind() is some(kind) { column.cover(kind) } else { none }
}

// How many rows a character is above the one that the ground is drawn in.
pub fn Column.rows_to(self, span: Span) -> Int { @ground.span.line - span.line }

// Levels number the boundaries between rows, going up. This one is the bottom of the ground's row.
pub fn Column.bottom_level(self) -> Int { -@ground.span.line }

pub fn Column.west_level(self) -> Int {
  @bottom_level() + if @ground.slope == :falling { 1 } else { 0 }
}

pub fn Column.east_level(self) -> Int {
  @bottom_level() + if @ground.slope == :rising { 1 } else { 0 }
}

// The highest level that the ground's character is drawn at.
pub fn Column.drawn_level(self) -> Int { max(@west_level(), @east_level()) }

// The columns are next to each other, from west to east.
pub data Sketch { columns: List<Column> } where columns.size > 0

// Returns the index in `columns` for a column of the file, if there's ground in it.
pub fn Sketch.index_of(self, number: Int) -> Size? {
  index = number - @columns[0].number()
  if 0 <= index < @columns.size { index } else { none }
}

// `start` is where the drawing begins, for a mistake that has no better place.
pub fn assemble(drawn: Marks, start: Span) -> Sketch {
  claim if succeeds and marks.is_top_down(drawn.pieces) { keeps_marks(result.columns, drawn) }
  claim if succeeds {
    every column in result.columns { is_bare(column) and column.wood is none }
  }

  if drawn.strokes.is_empty() { fail start.mistake("this drawing has no ground line") }
  strokes = drawn.strokes.group_by(stroke => stroke.span.first)
  pieces = drawn.pieces.group_by(piece => piece.span.first)
  numbers = Set.of(strokes.keys() + pieces.keys()).keys().sorted()

  var columns = List<Column>()
  for done, number in numbers {
    invariant columns.size == done and are_adjacent(columns)
    invariant every index, column in columns {
      (every stroke in drawn.strokes {
        if stroke.span.first == numbers[index] { column.ground == stroke }
      })
        and if marks.is_top_down(drawn.pieces) {
          every piece in drawn.pieces {
            if piece.span.first == numbers[index] { reaches(column, piece) }
          }
        }
    }

    column = stack(strokes.get(number) else [], pieces.get(number) else [])
    spec own = pieces.get(number) else []
    prove own == drawn.pieces.filter(piece => piece.span.first == number)
    prove column.number() == number
    prove if marks.is_top_down(drawn.pieces) { marks.is_top_down(own) }
    prove if marks.is_top_down(drawn.pieces) {
      every piece in drawn.pieces {
        if piece.span.first == number { own.has(piece) and reaches(column, piece) }
      }
    }

    if columns.last() is some(previous) {
      check_joined(previous, column)
      if not strokes.has(number) { check_supported(column, previous.east_level()) }
      if not strokes.has(previous.number()) { check_supported(previous, column.west_level()) }
    }

    columns.push(column)
  }

  prove every stroke in drawn.strokes { numbers.has(stroke.span.first) }
  prove every piece in drawn.pieces { numbers.has(piece.span.first) }
  Sketch { columns }
}

// Whether the columns leave none out, and each character that was drawn is accounted for in its
// own.
pub spec fn keeps_marks(columns: [Column], drawn: Marks) -> Bool {
  are_adjacent(columns)
    and (every stroke in drawn.strokes {
      any column in columns { column.ground == stroke }
    })
    and every piece in drawn.pieces {
      any column in columns { reaches(column, piece) }
    }
}

// Whether the column's mast has no name yet, and its tree and roof no height.
pub spec fn is_bare(column: Column) -> Bool {
  column.mast_name is none and every kind: CoverKind {
    if column.cover(kind) is some(cover) { cover == Cover { span: cover.span } }
  }
}

// Whether all that's changed is some floors and inherited heights.
pub spec fn only_fills_in(before: [Column], after: [Column]) -> Bool {
  after.size == before.size and every index, now in after {
    was = before[index]
    now == Column { ..was, tree: now.tree, roof: now.roof } and every kind: CoverKind {
      now.cover(kind)?.span == was.cover(kind)?.span
        and now.cover(kind)?.label == was.cover(kind)?.label
    }
  }
}

spec fn are_adjacent(columns: [Column]) -> Bool {
  every index, column in columns { column.number() == columns[0].number() + index }
}

// Whether the piece is in this column, and its tree, roof or mast is at least as high. A '|' may be
// a trunk or a wall.
spec fn reaches(column: Column, piece: Piece) -> Bool {
  column.number() == piece.span.first and match piece.material {
    :tree => is_up_to(column.tree?.span, piece)
    :roof => is_up_to(column.roof?.span, piece)
    :mast => is_up_to(column.mast?.span, piece) or is_up_to(column.upper()?.span, piece)
  }
}

spec fn is_up_to(top: Span?, piece: Piece) -> Bool {
  top is some(span) and span.line <= piece.span.line
}

// Makes a column from its characters, which are in order from the top down.
fn stack(strokes: [Stroke], pieces: [Piece]) -> Column {
  claim if succeeds { is_bare(result) and result.wood is none }
  claim if succeeds {
    every stroke in strokes { result.ground == stroke }
  }

  claim if succeeds and marks.is_top_down(pieces) {
    every piece in pieces {
      if piece.span.first == result.number() { reaches(result, piece) }
    }
  }

  claim if succeeds {
    strokes.has(result.ground) or any piece in pieces { piece.span == result.ground.span }
  }

  if strokes is [upper, lower, ..] {
    fail lower.span.mistake("this column already has ground, in line {upper.span.line}")
  }

  // A thing may be drawn in the line itself, as in __|__, and then it stands on flat ground.
  ground = strokes.first() else Stroke { span: pieces[pieces.size - 1].span, slope: :flat }
  if pieces.first_where(piece => piece.span.line > ground.span.line) is some(buried) {
    fail buried.span.mistake("this is under the ground")
  }

  // A '|' that's under a tree or a roof is its trunk or its wall.
  top = pieces.first()
  Column {
    ground,
    tree: highest_of(pieces, :tree),
    roof: highest_of(pieces, :roof),
    mast: if top is some(piece) and piece.material == :mast {
      DrawnMast { span: piece.span }
    } else {
      none
    },
  }
}

fn highest_of(pieces: [Piece], material: Material) -> Cover? {
  Cover { span: (try pieces.first_where(piece => piece.material == material)).span }
}

fn check_joined(west: Column, east: Column) {
  if east.number() != west.number() + 1 or (east.bottom_level() - west.bottom_level()).abs() > 1 {
    fail east.ground.span.mistake("the ground line is broken just before here")
  }
}

// Ground that's only implied may not be above its neighbour's, or a mast that's drawn over a hole
// in the line would gain a row.
fn check_supported(column: Column, neighbour_level: Int) {
  if column.bottom_level() > neighbour_level {
    fail column.ground.span.mistake("there's no ground under this")
  }
}
