// Gives the trees the height from a `trees:` line.
import ./sketch { Column, Upright }
import ./units { Length }

// The setting is like one more label, which reaches every tree that has none of its own. `labelled`
// has the columns as they were before any label's height was shared.
pub fn set_heights(edit columns: [Column], labelled: [Column], height: Length) {
  proved require labelled.size == columns.size
  claim columns.size == (old columns).size
  claim every index, column in columns {
    is_given((old columns)[index], column, labelled[index].cover?.height is none, height)
  }

  claim every index, column in columns { keeps_ground_and_roofs((old columns)[index], column) }

  for index, edit column in columns {
    if edit column.hidden is some(hidden) and hidden.material == :tree { hidden.height = height }
    edit cover = column.cover else continue
    if cover.material == :tree and labelled[index].cover?.height is none {
      cover.height = max(height, cover.height else height)
    }
  }
}

// Whether the column's tree has the setting's height, even under a roof, unless it has a label of
// its own.
pub spec fn follows(column: Column, has_label: Bool, setting: Length?) -> Bool {
  height = setting else return column.hidden?.height is none
  (if column.cover is some(cover) and cover.material == :tree {
    has_label or is_set(cover, height)
  }) and if column.hidden is some(hidden) and hidden.material == :tree { is_set(hidden, height) }
}

// Whether the tree comes out as tall as the setting, or as its floor if that's more.
spec fn is_set(tree: Upright, height: Length) -> Bool {
  tree.height is some(given) and height <= given <= max(height, tree.floor)
}

// Whether the setting's height went to the column's tree, and nothing else changed.
spec fn is_given(was: Column, now: Column, is_unlabelled: Bool, height: Length) -> Bool {
  now == Column { ..was, cover: now.cover, hidden: now.hidden }
    and (if was.cover is some(cover) and cover.material == :tree and is_unlabelled {
      now.cover == Upright { ..cover, height: max(height, cover.height else height) }
    } else {
      now.cover == was.cover
    })
    and if was.hidden is some(hidden) and hidden.material == :tree {
      now.hidden == Upright { ..hidden, height }
    } else {
      now.hidden == was.hidden
    }
}

// Whether the ground and any roof are as they were, even a roof that's under a tree.
spec fn keeps_ground_and_roofs(was: Column, now: Column) -> Bool {
  now.ground == was.ground
    and now.ground_height == was.ground_height
    and (if was.cover?.material == :roof { now.cover == was.cover })
    and if was.hidden?.material == :roof { now.hidden == was.hidden }
}
