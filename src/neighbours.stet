// Gives each label on a tree or a roof to its neighbours too, as their exact height.
import ./floors
import ./sketch { Column, Cover, CoverKind }

// A label is also the height of the covers of its kind that adjoin it, up to the first that's
// labelled, drawn taller or drawn under the other kind. Where two labels reach, the greater holds.
pub fn share_labels(edit columns: [Column]) {
  proved require floors.are_floored(columns)
  claim only_shares(old columns, columns)

  for source in 0..columns.size {
    share_one_way(edit columns, source, -1)
    share_one_way(edit columns, source, 1)
  }
}

fn share_one_way(edit columns: [Column], source: Size, step: Int) {
  proved require step.abs() == 1 and floors.are_floored(columns)
  claim only_shares(old columns, columns) and floors.are_floored(columns)

  (some(kind), some(cover)) = (columns[source].upper_kind(), columns[source].upper()) else return
  height = cover.label else return
  rows = columns[source].rows_to(cover.span)
  var index = source + step
  while columns.get(index) is some(other) and can_inherit(other, kind, rows) {
    invariant only_shares(old columns, columns)
    invariant every done in min(source, index) + 1..max(source, index) {
      0 <= done < columns.size and can_inherit((old columns)[done], kind, rows)
    }

    edit neighbour = columns[index].cover(kind) else panic("only a tree or a roof can inherit")
    neighbour.inherited = max(height, neighbour.inherited else height)
    index += step
  }
}

// Whether the column takes the label of a tree or a roof beside it, which is drawn `rows` tall.
fn can_inherit(column: Column, kind: CoverKind, rows: Int) -> Bool {
  column.upper_kind() == kind
    and column.cover(kind) is some(cover)
    and cover.label is none
    and column.rows_to(cover.span) <= rows
}

// Whether all that's changed is that some unlabelled upper covers have inherited a height, which is
// no more than their floor.
spec fn only_shares(before: [Column], after: [Column]) -> Bool {
  after.size == before.size and every index, now in after {
    was = before[index]
    now == Column { ..was, tree: now.tree, roof: now.roof } and every kind: CoverKind {
      now.cover(kind) == was.cover(kind)
        or (was.upper_kind() == kind
          and was.cover(kind) is some(cover)
          and cover.label is none
          and now.cover(kind)?.inherited is some(shared)
          and shared <= cover.floor
          and now.cover(kind) == Cover { ..cover, inherited: shared })
    }
  }
}
