// Works out how tall each tree and roof is. A cover is either of those.
//
// One that a label rests on is exactly that tall. Any other is as tall as the greater of:
// - the height that it inherits from a neighbour's label (neighbours.stet) or from `trees:`
//   (trees.stet), or if it inherits none, the rows that it's drawn with
// - its floor, which is the greater of the nearest labels on each side in the same wood or building
//   (floors.stet)
import ./floors
import ./heights { Bounds, Scale }
import ./neighbours
import ./sketch { Column, Cover, CoverKind }
import ./trees
import ./units { Length }

// Finds the floor and any inherited height of each tree and roof that has no label. The labels have
// to be attached first, and the wooded breaks marked, since a floor crosses those.
pub fn fill_in_heights(edit columns: [Column], tree_height: Length?) {
  proved require every column in columns { inherits_nothing(column) }
  claim sketch.only_fills_in(old columns, columns)
  claim floors.are_floored(columns)
  claim every column in columns { trees.follows(column, tree_height) }

  // Each step only reads labels and keeps the greater height, so any order gives the same answer.
  // The floors go first for the proof that a neighbour's label is never more than the floor.
  floors.spread(edit columns)
  neighbours.share_labels(edit columns)
  if tree_height is some(height) { trees.set_heights(edit columns, height) }
}

// How high a tree or a roof counts as reaching.
pub fn top(column: Column, cover: Cover, ground: Bounds, row_height: Length, scale: Scale?) -> Int {
  claim result >= least_top(column, cover, ground, row_height)
  claim if cover.given_height() is none and scale is some(rows) {
    result >= rows.top_at_zero - cover.span.line * rows.row_height
  }

  if cover.label is some(written) { return ground.high + written }
  height = cover.inherited else (drawn_top(column, cover, ground, row_height, scale) - ground.high)
  ground.high + max(height, cover.floor)
}

// The top of the cover's highest character. That's measured from the ground's lowest bound too,
// since a label can leave the ground's own row empty. The labels elsewhere in the view may allow
// that character's row to be higher still.
fn drawn_top(
  column: Column,
  cover: Cover,
  ground: Bounds,
  row_height: Length,
  scale: Scale?,
) -> Int {
  drawn = column.rows_to(cover.span) * row_height + max(ground.high, ground.low + row_height)
  rows = scale else return drawn
  max(drawn, rows.top(column.bottom_level() + column.rows_to(cover.span)))
}

// How high a tree or a roof could reach from ground that's anywhere within the bounds.
pub spec fn least_top(column: Column, cover: Cover, ground: Bounds, row_height: Int) -> Int {
  if cover.label is some(written) { return ground.high + written }
  if cover.inherited is some(height) { return ground.high + max(height, cover.floor) }
  rows = column.ground.span.line - cover.span.line
  max(ground.high + max(rows * row_height, cover.floor), ground.low + (rows + 1) * row_height)
}

spec fn inherits_nothing(column: Column) -> Bool {
  every kind: CoverKind { column.cover(kind)?.inherited is none }
}
