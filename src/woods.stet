// Finds the breaks that stand for a stretch of wood.
import ./marks { Break }
import ./sketch { Column, Sides, Sketch }

pub fn mark(edit drawing: Sketch, breaks: [Break]) {
  proved require every column in drawing.columns { column.wood is none }
  claim only_marks(old drawing.columns, drawing.columns)
  claim are_marked(drawing.columns, breaks)

  for done, gap in breaks {
    invariant are_marked(drawing.columns, breaks[..done])

    west = tree_at(drawing, gap.span.first - 1) else continue
    east = tree_at(drawing, gap.span.last + 1) else continue
    spec before = drawing.columns
    for index in west + 1..east {
      invariant only_marks(before, drawing.columns)

      drawing.columns[index].wood = Sides { west, east }
    }
  }
}

// Returns the index for a column of the file, if it has a tree, even under a roof.
fn tree_at(drawing: Sketch, number: Int) -> Size? {
  index = try drawing.index_of(number)
  if drawing.columns[index].tree is none { none } else { index }
}

// Whether just the columns of the wooded breaks are marked, each with its own break's sides.
pub spec fn are_marked(columns: [Column], breaks: [Break]) -> Bool {
  every index, column in columns {
    if column.wood is some(sides) {
      any gap in breaks {
        is_wooded_by(columns, gap, index)
          and sides.west == west_of(columns, gap)
          and sides.east == east_of(columns, gap)
      }
    } else {
      every gap in breaks { not is_wooded_by(columns, gap, index) }
    }
  }
}

// Whether the column is in this break, and the columns next to that on both sides have a tree.
spec fn is_wooded_by(columns: [Column], gap: Break, index: Int) -> Bool {
  (west, east) = (west_of(columns, gap), east_of(columns, gap))
  west < index < east and has_tree(columns, west) and has_tree(columns, east)
}

spec fn west_of(columns: [Column], gap: Break) -> Int {
  gap.span.first - 1 - (columns.first()?.number() else 0)
}

spec fn east_of(columns: [Column], gap: Break) -> Int {
  gap.span.last + 1 - (columns.first()?.number() else 0)
}

spec fn has_tree(columns: [Column], index: Int) -> Bool { columns.get(index)?.tree is not none }

spec fn only_marks(before: [Column], after: [Column]) -> Bool {
  after.size == before.size
    and every index, now in after { now == Column { ..before[index], wood: now.wood } }
}
