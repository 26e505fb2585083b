// Gives the trees the height from a `trees:` line.
import ./sketch { Column }
import ./units { Length }

// The setting is like one more label, which reaches every tree that has none of its own. `labelled`
// has the columns as they were before any label's height was shared.
pub fn set_heights(edit columns: [Column], labelled: [Column], height: Length) {
  for index, edit column in columns {
    edit cover = column.cover else continue
    if cover.material == :tree and labelled[index].cover?.height is none {
      cover.height = max(height, cover.height else height)
    }
  }
}
