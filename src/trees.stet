// Gives the trees the height from a `trees:` line.
import ./marks { Material }
import ./sketch { Column }
import ./units { Length }

// The setting is like one more label, which reaches every tree that has none of its own. `labelled`
// has the columns as they were before any label's height was shared.
pub fn set_heights(edit columns: [Column], labelled: [Column], height: Length) {
  for index, edit column in columns {
    edit cover = column.cover else continue
    if edit column.hidden is some(hidden) {
      // A tree that has a label's height doesn't get any lower, so it still stands for its roof.
      column.is_exposed = cover.material == :roof or cover.height is none
      if hidden.material == :tree { hidden.height = height }
    }

    if cover.material == :tree and labelled[index].cover?.height is none {
      cover.height = max(height, cover.height else height)
    }
  }

  for material in [Material.tree, :roof] {
    raise_floors(edit columns, labelled, material, 1)
    raise_floors(edit columns, labelled, material, -1)
  }
}

// Goes along the columns one way, and carries each label to the hidden parts of its wood or
// building.
fn raise_floors(edit columns: [Column], labelled: [Column], material: Material, step: Int) {
  var floor: Length = 0
  for done in 0..columns.size {
    index = if step > 0 { done } else { columns.size - 1 - done }
    if labelled[index].cover is some(cover) and cover.material == material {
      floor = cover.height else floor
    } else if edit columns[index].hidden is some(hidden) {
      hidden.floor = max(floor, hidden.floor)
    } else {
      floor = 0
    }
  }
}
