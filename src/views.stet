// Measures a file's drawings as side views, in true distances and heights.
part safety

import ./clearance
import ./covers
import ./drafts { Draft }
import ./heights { Bounds, Misfit }
import ./labels
import ./links { Link, Suggestion }
import ./marks { HeightLabel }
import ./mast_heights
import ./profile { fills, has_feature, has_wood, is_counted, is_part_of }
import ./sections { Section, Settings }
import ./sketch { Column, Cover, CoverKind, DrawnMast }
import ./terrain { Feature, Mast, Station }
import ./units { Length }
import ./woods

// The lists run from west to east. `draft` is what it was measured from, for the claims to speak
// of.
pub type View {
  pub readonly section: Section,
  pub readonly stations: List<Station>,
  pub readonly features: List<Feature>,
  pub readonly masts: List<Mast>,
  pub readonly misfit: Misfit?,
  draft: ProofOnly<Draft>,
}
  claim @section == @draft.section and @stations.size == @columns().size
  claim every index, station in @stations {
    station.extent == @draft.extents[index] and station.column == @columns()[index].number()
  }

  // Every column's ground, tree and roof is a feature, as wide as the column and as high as it
  // could be.
  claim every index, column in @columns() {
    has_feature(@features, @stations[index], :ground, @stations[index].ground.high)
      and every kind: CoverKind {
        if column.cover(kind) is some(cover) {
          top = covers.least_top(
            column,
            cover,
            @stations[index].ground,
            @section.settings.row_height,
          )
          is_counted(@features, column, @stations[index], kind, top)
        }
      }
  }

  // Each column of a wooded break has a tree, which is no shorter than the one on either side.
  claim every index, column in @columns() {
    if column.wood is some(sides) {
      has_wood(
        @features,
        @stations[index],
        @columns(),
        @stations,
        sides,
        @section.settings.row_height,
      )
    }
  }

  // There are no other features. A label is the exact height of what it rests on, and an inherited
  // height is raised only by a floor.
  claim every feature in @features {
    any index, column in @columns() { is_part_of(feature, column, @stations[index]) }
  }

  // Every mast that's drawn is listed, and stands on the lowest ground of its column.
  claim every index, column in @columns() {
    column.mast is none or any mast in @masts { stands_on(mast, column, @stations[index]) }
  }

  claim every mast in @masts {
    any index, column in @columns() { stands_on(mast, column, @stations[index]) }
  }

  // A height that's written for the ground is the one that's used.
  claim every index, column in @columns() {
    if column.ground_height is some(written) {
      @stations[index].ground == Bounds { low: written, high: written }
    }
  }

  claim (@misfit is none) == @fits_scale()

  // Drawn to scale, the true ground is within the bounds, and a tree or a roof that has no written
  // height counts up to the very top of its highest row.
  claim every base: Int {
    every truth: [Int] {
      if heights.is_to_scale(@columns(), @section.settings.row_height, base, truth) {
        every index, column in @columns() {
          @stations[index].ground.low <= truth[index] <= @stations[index].ground.high
            and every kind: CoverKind {
              if column.cover(kind) is some(cover) and cover.given_height() is none {
                top = row_top(cover, base, @section.settings.row_height)
                is_counted(@features, column, @stations[index], kind, top)
              }
            }
        }
      }
    }
  }

spec fn View.columns(self) -> [Column] { @draft.drawing.columns }

// Whether the ground's labels can all lie in their rows at the drawing's scale.
pub spec fn View.fits_scale(self) -> Bool {
  heights.can_fit(@columns(), @section.settings.row_height)
}

// The top of the row that holds the cover's highest character, if level 0 is `base` high.
spec fn row_top(cover: Cover, base: Int, row_height: Int) -> Int {
  base + (1 - cover.span.line) * row_height
}

spec fn stands_on(mast: Mast, column: Column, station: Station) -> Bool {
  column.mast is not none
    and column.mast_name == mast.name
    and mast.column == station.column
    and mast.at == station.extent.middle
    and mast.foot == station.ground.low
}

// Tests the link between two of the view's masts, which may come in either order. safety.stet has
// what a clear one promises.
pub fn View.link(self, first: Mast, second: Mast) -> Link {
  require first.at != second.at
  claim result.is_clear() == @joins(first, second)

  links.test_link(@features, @band(), first, second)
}

pub fn View.is_clear(self, first: Mast, second: Mast) -> Bool {
  require first.at != second.at
  claim result == @joins(first, second)

  links.is_clear(@features, @band(), first, second)
}

// Whether the link between the two masts is called clear.
pub spec fn View.joins(self, first: Mast, second: Mast) -> Bool {
  links.is_clear_between(@features, @band(), first, second)
}

pub fn View.band(self) -> clearance.BandFactor {
  clearance.band_factor(@section.settings.frequency, @section.settings.share)
}

// The number of columns up to the east end of the ground.
pub fn View.width(self) -> Size { @stations[@stations.size - 1].column + 1 }

// A name is listed once for each view that has it.
pub fn mast_names(all_views: [View]) -> List<Text> {
  all_views.flat_map(view => view.masts.map(mast => mast.name))
}

pub fn read(all_sections: [Section]) -> List<View> {
  claim if succeeds { all_sections == result.map(view => view.section) }
  claim if succeeds {
    every view in result { view.draft.drawn == drafts.marks_of(view.section) }
  }

  // A mast's written height holds in every view.
  claim if succeeds {
    every source in result {
      every column in source.columns() {
        every view in result {
          every mast in view.masts {
            if mast_heights.written_height(column, mast.name) is some(height) {
              mast.height() == height
            }
          }
        }
      }
    }
  }

  // Any other mast is as tall as it's drawn, but never floats above a roof's written height.
  claim if succeeds {
    every view in result {
      every mast in view.masts {
        (is_as_drawn(view, mast) and is_supported(view, mast)) or any source in result {
          any column in source.columns() {
            mast_heights.written_height(column, mast.name) is not none
          }
        }
      }
    }
  }

  all_drafts = all_sections.map(drafts.read)
  written = mast_heights.written_in(all_drafts)
  all_views = all_drafts.map(draft => measure(draft, written))

  // Each view has the columns of its draft, so the written heights are those of the views.
  prove every index, draft in all_drafts { all_views[index].draft == draft }

  all_views
}

spec fn is_as_drawn(view: View, mast: Mast) -> Bool {
  any column in view.columns() {
    column.number() == mast.column
      and column.mast is some(drawn)
      and fits_rows(mast.height(), column, drawn, view.section.settings.row_height)
  }
}

// Whether a mast's height counts its rows from the ground, or comes to less by counting them from
// the written height of what's under it.
spec fn fits_rows(height: Int, column: Column, mast: DrawnMast, row_height: Int) -> Bool {
  from_ground = (column.ground.span.line - mast.span.line) * row_height
  height == from_ground
    or (height < from_ground
      and column.upper() is some(cover)
      and cover.given_height() is some(written)
      and height == written + (cover.span.line - mast.span.line) * row_height)
}

// Whether the mast rises above any height that's written for what's under it by no more than the
// rows that are drawn above that.
spec fn is_supported(view: View, mast: Mast) -> Bool {
  every column in view.columns() {
    if column.number() == mast.column
        and column.mast is some(drawn)
        and column.upper() is some(cover)
        and cover.given_height() is some(written) {
      mast.height() - written
        <= (cover.span.line - drawn.span.line) * view.section.settings.row_height
    }
  }
}

fn measure(draft: Draft, written_heights: Map<Text, Length>) -> View {
  claim if succeeds { result.draft == draft }
  claim if succeeds {
    every mast in result.masts {
      if written_heights.get(mast.name) is some(height) {
        mast.height() == height
      } else {
        is_as_drawn(result, mast) and is_supported(result, mast)
      }
    }
  }

  columns = draft.drawing.columns
  row_height = draft.section.settings.row_height
  scale = heights.scale_of(columns, row_height)
  grounds = heights.restore(columns, row_height)
  stations = List.filled_by(grounds.size, index => Station {
    column: columns[index].number(),
    extent: draft.extents[index],
    ground: grounds[index],
  })

  // These share a loop so that of several things that are out of range, the westmost is refused.
  var features = List<Feature>(), masts = List<Mast>()
  for index, column in columns {
    invariant every done in 0..index {
      profile.has_column(features, columns, stations, done, row_height, scale)
    }

    invariant every feature in features {
      any done in 0..index { is_part_of(feature, columns[done], stations[done]) }
    }

    invariant every mast in masts {
      any done in 0..index {
        is_mast_in(mast, columns[done], stations[done], written_heights, row_height)
      }
    }

    profile.add_column(edit features, columns, stations, index, row_height, scale)
    if mast_in(column, stations[index], written_heights, row_height) is some(mast) {
      masts.push(mast)
    }
  }

  misfit = heights.worst_misfit(columns, row_height)
  View { section: draft.section, stations, features, masts, misfit, draft: proof_only(draft) }
}

fn mast_in(
  column: Column,
  station: Station,
  written_heights: Map<Text, Length>,
  row_height: Length,
) -> Mast? {
  (drawn, name) = (try column.mast, try column.mast_name)
  height = written_heights.get(name) else mast_heights.as_drawn(column, drawn, row_height)
  Mast {
    name,
    line: drawn.span.line,
    column: station.column,
    at: station.extent.middle,
    foot: terrain.elevation(station.ground.low, drawn.span),
    antenna: terrain.elevation(station.ground.low + height, drawn.span),
  }
}

spec fn is_mast_in(
  mast: Mast,
  column: Column,
  station: Station,
  written_heights: Map<Text, Length>,
  row_height: Length,
) -> Bool {
  stands_on(mast, column, station)
    and column.mast is some(drawn)
    and if written_heights.get(mast.name) is some(height) {
      mast.height() == height
    } else {
      mast.height() == mast_heights.as_drawn(column, drawn, row_height)
    }
}
