// Carries each label on a tree or a roof along its wood or building, as a floor.
import ./sketch { Column, Cover, CoverKind }
import ./units { Length }

pub fn spread(edit columns: [Column]) {
  claim only_raises_floors(old columns, columns)
  claim are_floored(columns)

  spread_both_ways(edit columns, :tree)
  spread_both_ways(edit columns, :roof)
}

fn spread_both_ways(edit columns: [Column], kind: CoverKind) {
  claim only_raises_floors(old columns, columns)
  claim every source in 0..columns.size {
    every index in 0..columns.size { is_floored(columns, kind, source, index) }
  }

  spread_one_way(edit columns, kind, 1)
  spread_one_way(edit columns, kind, -1)
}

fn spread_one_way(edit columns: [Column], kind: CoverKind, step: Int) {
  claim only_raises_floors(old columns, columns)
  claim every source in 0..columns.size {
    every index in 0..columns.size {
      if (source < index) == (step > 0) { is_floored(columns, kind, source, index) }
    }
  }

  var floor: Length = 0
  for done in 0..columns.size {
    // `floor` is the label that reaches the last column that's done, if any does.
    invariant every source in 0..columns.size {
      if nth(columns, step, source) < done
          and label_at(columns, kind, source) is some(height)
          and reaches(columns, kind, source, nth(columns, step, done - 1)) {
        floor == height
      }
    }

    invariant every source in 0..columns.size {
      every reached in 0..columns.size {
        if (source < reached) == (step > 0) and nth(columns, step, reached) < done {
          is_floored(columns, kind, source, reached)
        }
      }
    }

    index = nth(columns, step, done)
    edit column = columns[index]
    if not carries(column, kind) { floor = 0 }
    edit cover = column.cover(kind) else continue
    if cover.label is some(label) { floor = label } else { cover.floor = max(floor, cover.floor) }
  }
}

// The index of the column that's `count` steps from the end where a walk starts.
fn nth(columns: [Column], step: Int, count: Int) -> Int {
  if step > 0 { count } else { columns.size - 1 - count }
}

// Whether a floor of this kind runs on through the column.
fn carries(column: Column, kind: CoverKind) -> Bool {
  column.cover(kind) is not none
    or column.mast is not none
    or (kind == :tree and column.wood is not none)
}

// Whether each label is a floor for the trees or roofs that it reaches.
pub spec fn are_floored(columns: [Column]) -> Bool {
  every source in 0..columns.size {
    every index in 0..columns.size {
      is_floored(columns, :tree, source, index) and is_floored(columns, :roof, source, index)
    }
  }
}

spec fn is_floored(columns: [Column], kind: CoverKind, source: Int, index: Int) -> Bool {
  if label_at(columns, kind, source) is some(height)
      and index != source
      and reaches(columns, kind, source, index)
      and columns.get(index) is some(column)
      and column.cover(kind) is some(cover) {
    cover.floor >= height
  }
}

// Whether only columns that carry a floor, and have no label for it, lead from `source` to `index`.
spec fn reaches(columns: [Column], kind: CoverKind, source: Int, index: Int) -> Bool {
  every other in min(source, index)..=max(source, index) {
    other == source
      or (columns.get(other) is some(column)
        and carries(column, kind)
        and label_at(columns, kind, other) is none)
  }
}

spec fn label_at(columns: [Column], kind: CoverKind, index: Int) -> Length? {
  (try columns.get(index)).cover(kind)?.label
}

pub spec fn only_raises_floors(before: [Column], after: [Column]) -> Bool {
  after.size == before.size and every index, now in after {
    was = before[index]
    now == Column { ..was, tree: now.tree, roof: now.roof }
      and every kind: CoverKind { only_raises_floor(was.cover(kind), now.cover(kind)) }
  }
}

// What has a label of its own gets no floor.
spec fn only_raises_floor(before: Cover?, after: Cover?) -> Bool {
  was = before else return after is none
  after is some(now)
    and now == Cover { ..was, floor: now.floor }
    and if was.label is none { now.floor >= was.floor } else { now.floor == was.floor }
}
