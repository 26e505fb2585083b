// Gives the trees the height from a `trees:` line.
import ./sketch { Column, Cover, CoverKind }
import ./units { Length }

// The setting is like one more label, which reaches every tree that has none of its own.
pub fn set_heights(edit columns: [Column], height: Length) {
  claim columns.size == (old columns).size
  claim every index, column in columns { is_given((old columns)[index].tree, column.tree, height) }

  // The ground and any roof are as they were, even a roof that's under a tree.
  claim every index, column in columns {
    column == Column { ..(old columns)[index], tree: column.tree }
  }

  for edit column in columns {
    edit tree = column.tree else continue
    if tree.label is none { tree.inherited = max(height, tree.inherited else height) }
  }
}

// Whether the column's tree has the setting's height, even under a roof, unless it has a label of
// its own. With no setting, what's drawn under the other inherits no height.
pub spec fn follows(column: Column, setting: Length?) -> Bool {
  height = setting else return every kind: CoverKind {
    column.upper_kind() == kind or column.cover(kind)?.inherited is none
  }

  if column.tree is some(tree) and tree.label is none { is_set(tree, height) }
}

// Whether the tree comes out as tall as the setting, or as its floor if that's more.
spec fn is_set(tree: Cover, height: Length) -> Bool {
  tree.inherited is some(given) and height <= given <= max(height, tree.floor)
}

// Whether the setting's height went to an unlabelled tree, and nothing else about it changed.
spec fn is_given(was: Cover?, now: Cover?, height: Length) -> Bool {
  if was is some(tree) and tree.label is none {
    now == Cover { ..tree, inherited: max(height, tree.inherited else height) }
  } else {
    now == was
  }
}
