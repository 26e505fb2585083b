import ./helpers { cover_tops }
import ./labels
import ./marks
import ./mistakes

// The height that each column's tree or roof is given, or else 0.
fn cover_metres(lines: [Str]) -> List<Int> {
  drawn = marks.read(1, lines)
  var drawing = sketch.assemble(drawn, mistakes.cell(1, 0))
  labels.attach(edit drawing, drawn)
  floors.spread(edit drawing.columns)
  share_labels(edit drawing.columns)
  drawing.columns.map(column => (column.upper()?.given_height() else 0) / 1_000)
}

test "a label is the height of the rest of its wood, but not of a taller tree or a roof" {
  expect cover_metres([
    "  9m   *",
    "  **   *",
    "#*********_*",
  ]) == [0, 9, 9, 9, 9, 9, 9, 0, 0, 0, 0, 0]
}

test "a tree that two labels reach takes the greater" {
  expect cover_metres(["9m  4m", "*******_"]) == [9, 9, 9, 9, 4, 4, 4, 0]
}

test "a label isn't the exact height of what's beyond a mast" {
  expect cover_tops("   A\n9m |\n***|*\n_____") == "tree 9, tree 9, tree 9, tree 20"
}
