// Finds the breaks that stand for a stretch of wood, and how tall their trees are.
import ./covers
import ./heights { Bounds, Scale }
import ./marks { Break }
import ./sketch { Column, Sides, Sketch }
import ./terrain { Station }
import ./units { Length }

pub fn mark(edit drawing: Sketch, breaks: [Break]) {
  proved require every column in drawing.columns { column.wood is none }
  claim only_marks(old drawing.columns, drawing.columns)
  claim are_marked(drawing.columns, breaks)

  for done, gap in breaks {
    invariant are_marked(drawing.columns, breaks[..done])

    west = tree_at(drawing, gap.span.first - 1) else continue
    east = tree_at(drawing, gap.span.last + 1) else continue
    spec before = drawing.columns
    for index in west + 1..east {
      invariant only_marks(before, drawing.columns)

      drawing.columns[index].wood = Sides { west, east }
    }
  }
}

// Returns the index for a column of the file, if it has a tree, even under a roof.
fn tree_at(drawing: Sketch, number: Int) -> Size? {
  index = try drawing.index_of(number)
  if drawing.columns[index].tree is none { none } else { index }
}

// The trees of a wooded break are as tall as the taller of the two that are next to it.
pub fn height(
  columns: [Column],
  stations: [Station],
  sides: Sides,
  row_height: Length,
  scale: Scale?,
) -> Int {
  claim result >= least_tree(columns, stations, sides.west, row_height)
  claim result >= least_tree(columns, stations, sides.east, row_height)

  max(
    side_height(columns[sides.west], stations[sides.west].ground, row_height, scale),
    side_height(columns[sides.east], stations[sides.east].ground, row_height, scale),
  )
}

// How far the column's tree reaches above its highest ground, even if it's under a roof.
fn side_height(column: Column, ground: Bounds, row_height: Length, scale: Scale?) -> Int {
  tree = column.tree else panic("a wooded break has a tree on each side")
  covers.top(column, tree, ground, row_height, scale) - ground.high
}

// How far a column's tree could reach above its highest ground, or 0 if it has none.
pub spec fn least_tree(columns: [Column], stations: [Station], index: Int, row_height: Int) -> Int {
  (some(column), some(station)) = (columns.get(index), stations.get(index)) else return 0
  tree = column.tree else return 0
  covers.least_top(column, tree, station.ground, row_height) - station.ground.high
}

// Whether just the columns of the wooded breaks are marked, each with its own break's sides.
pub spec fn are_marked(columns: [Column], breaks: [Break]) -> Bool {
  every index, column in columns {
    if column.wood is some(sides) {
      any gap in breaks {
        is_wooded_by(columns, gap, index)
          and sides.west == west_of(columns, gap)
          and sides.east == east_of(columns, gap)
      }
    } else {
      every gap in breaks { not is_wooded_by(columns, gap, index) }
    }
  }
}

// Whether the column is in this break, and the columns next to that on both sides have a tree.
spec fn is_wooded_by(columns: [Column], gap: Break, index: Int) -> Bool {
  (west, east) = (west_of(columns, gap), east_of(columns, gap))
  west < index < east and has_tree(columns, west) and has_tree(columns, east)
}

spec fn west_of(columns: [Column], gap: Break) -> Int {
  gap.span.first - 1 - (columns.first()?.number() else 0)
}

spec fn east_of(columns: [Column], gap: Break) -> Int {
  gap.span.last + 1 - (columns.first()?.number() else 0)
}

spec fn has_tree(columns: [Column], index: Int) -> Bool { columns.get(index)?.tree is not none }

spec fn only_marks(before: [Column], after: [Column]) -> Bool {
  after.size == before.size
    and every index, now in after { now == Column { ..before[index], wood: now.wood } }
}

// The marks stay right while the columns keep their places and their trees.
pub proof fn marks_stay(before: [Column], after: [Column], breaks: [Break]) {
  require are_marked(before, breaks), after.size == before.size
  require every index, now in after {
    was = before[index]
    now.ground == was.ground and now.wood == was.wood and now.tree?.span == was.tree?.span
  }

  claim are_marked(after, breaks)
}
