// Gives the trees the height from a `trees:` line.
import ./marks { Material }
import ./sketch { Column, Upright }
import ./units { Length }

// The setting is like one more label, which reaches every tree that has none of its own. `labelled`
// has the columns as they were before any label's height was shared.
pub fn set_heights(edit columns: [Column], labelled: [Column], height: Length) {
  proved require labelled.size == columns.size
  claim columns.size == (old columns).size
  claim every index, column in columns {
    is_given((old columns)[index], column, labelled[index].cover?.height is none, height)
  }

  claim every index, column in columns { keeps_ground_and_roofs((old columns)[index], column) }

  for index, edit column in columns {
    edit cover = column.cover else continue
    if edit column.hidden is some(hidden) {
      // A tree that has a label's height doesn't get any lower, so it still stands for its roof.
      column.is_exposed = cover.material == :roof or cover.height is none
      if hidden.material == :tree { hidden.height = height }
    }

    if cover.material == :tree and labelled[index].cover?.height is none {
      cover.height = max(height, cover.height else height)
    }
  }

  for material in [Material.tree, :roof] {
    raise_floors(edit columns, labelled, material, 1)
    raise_floors(edit columns, labelled, material, -1)
  }
}

// Whether the column's tree has the setting's height, even under a roof, unless it has a label of
// its own. With no setting, nothing is exposed.
pub spec fn follows(column: Column, has_label: Bool, setting: Length?) -> Bool {
  height = setting else return not column.is_exposed
  (if column.cover is some(cover) and cover.material == :tree {
    has_label or is_set(cover, height)
  })
    and if column.hidden is some(hidden) and hidden.material == :tree {
      column.cover is not none and column.is_exposed and is_set(hidden, height)
    }
}

// Whether the tree comes out as tall as the setting, or as its floor if that's more.
spec fn is_set(tree: Upright, height: Length) -> Bool {
  tree.height is some(given) and height <= given <= max(height, tree.floor)
}

// Whether the setting's height went to the column's tree, and nothing else changed but what's
// exposed and its floor.
spec fn is_given(was: Column, now: Column, is_unlabelled: Bool, height: Length) -> Bool {
  now == Column { ..was, cover: now.cover, hidden: now.hidden, is_exposed: now.is_exposed }
    and (if was.cover is some(cover) and cover.material == :tree and is_unlabelled {
      now.cover == Upright { ..cover, height: max(height, cover.height else height) }
    } else {
      now.cover == was.cover
    })
    and if was.cover is not none and was.hidden is some(hidden) {
      now.hidden is some(after)
        and after.span == hidden.span
        and after.material == hidden.material
        and after.height == (if hidden.material == :tree { some(height) } else { hidden.height })
        and if was.cover?.material == :roof { now.is_exposed }
    } else {
      (now.hidden is none) == (was.hidden is none)
    }
}

// Whether the ground and any roof are as they were. A roof that's under a tree has to be exposed,
// unless the tree that stood for it is no lower than before.
spec fn keeps_ground_and_roofs(was: Column, now: Column) -> Bool {
  now.ground == was.ground
    and now.ground_height == was.ground_height
    and if was.cover is some(cover) {
      if cover.material == :roof {
        now.cover == cover
      } else if was.hidden is some(roof) {
        now.exposed()?.span == roof.span
          or (cover.height is some(before)
            and now.cover is some(tree)
            and tree.height is some(after)
            and after >= before
            and tree.floor == cover.floor)
      }
    }
}

// Goes along the columns one way, and carries each label to the hidden parts of its wood or
// building.
fn raise_floors(edit columns: [Column], labelled: [Column], material: Material, step: Int) {
  proved require labelled.size == columns.size
  claim columns.size == (old columns).size
  claim every index, column in columns { only_raises_floor((old columns)[index], column) }

  var floor: Length = 0
  for done in 0..columns.size {
    index = if step > 0 { done } else { columns.size - 1 - done }
    if labelled[index].cover is some(cover) and cover.material == material {
      floor = cover.height else floor
    } else if edit columns[index].hidden is some(hidden) {
      hidden.floor = max(floor, hidden.floor)
    } else {
      floor = 0
    }
  }
}

spec fn only_raises_floor(was: Column, now: Column) -> Bool {
  hidden = was.hidden else return now == was
  now.hidden is some(after)
    and after.floor >= hidden.floor
    and now == Column { ..was, hidden: Upright { ..hidden, floor: after.floor } }
}
