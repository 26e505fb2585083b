// Gives each mast its one height. A name means the same mast in every view, so a file is refused if
// it writes two heights for one, or if it writes none and two views read it differently.
import ./drafts { Draft }
import ./mistakes
import ./sketch { Column, DrawnMast }
import ./terrain { Mast }
import ./units { Length, metres }
import ./views { View }

// A height that's written once holds in every view.
pub fn written_in(all_drafts: [Draft]) -> Map<Text, Length> {
  claim if succeeds {
    every draft in all_drafts {
      every column in draft.drawing.columns {
        if column.mast_name is some(name) and column.mast?.height is some(height) {
          result.get(name) == height
        }
      }
    }
  }

  claim if succeeds {
    every name, _ in result {
      any draft in all_drafts {
        any column in draft.drawing.columns { written_height(column, name) is not none }
      }
    }
  }

  var written = Map<Text, Length>()
  for draft in all_drafts {
    for column in draft.drawing.columns {
      (some(mast), some(name)) = (column.mast, column.mast_name) else continue
      height = mast.height else continue
      if written.get_or_insert(name, height) != height {
        fail mast.span.mistake("{name} has a different height in an earlier view")
      }
    }
  }

  written
}

// The height that a column gives the mast of this name.
pub spec fn written_height(column: Column, name: Str) -> Length? {
  if column.mast_name == name { column.mast?.height } else { none }
}

// The height of a mast that has none written. A label on the roof under it can only lower it, since
// that label may have come from a taller part of the building.
pub fn as_drawn(column: Column, mast: DrawnMast, row_height: Length) -> Int {
  from_ground = column.rows_to(mast.span) * row_height
  cover = column.upper() else return from_ground
  given = cover.given_height() else return from_ground
  min(from_ground, given + (column.rows_to(mast.span) - column.rows_to(cover.span)) * row_height)
}

// A mast with no written height is read afresh in each view. This is apart from `written_in`
// because it needs the measured views, and its mistake is reported after those in `limit:` lines.
pub fn check_views_agree(all_views: [View]) {
  claim succeeds == have_one_height(all_views)

  var heights = Map<Text, Int>()
  for index, view in all_views {
    invariant every name, height in heights { is_read_as(all_views, name, height) }
    invariant every done in all_views[..index] { are_listed(heights, done.masts) }

    for position, mast in view.masts {
      invariant every name, height in heights { is_read_as(all_views, name, height) }
      invariant every done in all_views[..index] { are_listed(heights, done.masts) }
      invariant are_listed(heights, view.masts[..position])

      earlier = heights.get_or_insert(mast.name, mast.height())
      if earlier != mast.height() {
        readings = "{metres(mast.height())} here and {metres(earlier)} in an earlier view"
        fail mistakes.cell(mast.line, mast.column)
          .mistake("{mast.name} is read as {readings}, so write its height after its name")
      }
    }
  }
}

pub spec fn have_one_height(all_views: [View]) -> Bool {
  every view in all_views {
    every mast in view.masts { has_height(all_views, mast.name, mast.height()) }
  }
}

pub spec fn has_height(all_views: [View], name: Str, height: Int) -> Bool {
  every view in all_views {
    every mast in view.masts {
      if mast.name == name { mast.height() == height }
    }
  }
}

spec fn is_read_as(all_views: [View], name: Str, height: Int) -> Bool {
  any view in all_views {
    any mast in view.masts { mast.name == name and mast.height() == height }
  }
}

spec fn are_listed(heights: Map<Text, Int>, masts: [Mast]) -> Bool {
  every mast in masts { heights.get(mast.name) == mast.height() }
}
