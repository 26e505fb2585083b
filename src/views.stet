// Reads a file as side views, in true distances and heights.
part safety

import ./clearance
import ./covers
import ./distances { Extent }
import ./drafts { Draft }
import ./heights { Bounds, Misfit, Scale }
import ./labels
import ./links { Link, Suggestion }
import ./marks { HeightLabel }
import ./mast_heights
import ./mistakes { Span }
import ./sections { Section, Settings }
import ./sketch { Column, Cover, CoverKind, DrawnMast, Sides }
import ./terrain { Feature, Kind, Mast }
import ./units { Elevation, Length }

// The ground in one column.
pub data Station { column: Size, extent: Extent, ground: Bounds }

// The lists run from west to east. `draft` is what it was measured from, for the claims to speak
// of.
pub type View {
  pub readonly section: Section,
  pub readonly stations: List<Station>,
  pub readonly features: List<Feature>,
  pub readonly masts: List<Mast>,
  pub readonly misfit: Misfit?,
  draft: ProofOnly<Draft>,
}
  claim @section == @draft.section and @stations.size == @columns().size
  claim every index, station in @stations {
    station.extent == @draft.extents[index] and station.column == @columns()[index].number()
  }

  // Every column's ground, tree and roof is a feature, as wide as the column and as high as it
  // could be.
  claim every index, column in @columns() {
    has_feature(@features, @stations[index], :ground, @stations[index].ground.high)
      and every kind: CoverKind {
        if column.cover(kind) is some(cover) {
          top = covers.least_top(
            column,
            cover,
            @stations[index].ground,
            @section.settings.row_height,
          )
          is_counted(@features, column, @stations[index], kind, top)
        }
      }
  }

  // Each column of a wooded break has a tree, which is no shorter than the one on either side.
  claim every index, column in @columns() {
    if column.wood is some(sides) {
      has_wood(
        @features,
        @stations[index],
        @columns(),
        @stations,
        sides,
        @section.settings.row_height,
      )
    }
  }

  // There are no other features. A label is the exact height of what it rests on, and an inherited
  // height is raised only by a floor.
  claim every feature in @features {
    any index, column in @columns() { is_part_of(feature, column, @stations[index]) }
  }

  // Every mast that's drawn is listed, and stands on the lowest ground of its column.
  claim every index, column in @columns() {
    column.mast is none or any mast in @masts { stands_on(mast, column, @stations[index]) }
  }

  claim every mast in @masts {
    any index, column in @columns() { stands_on(mast, column, @stations[index]) }
  }

  // A height that's written for the ground is the one that's used.
  claim every index, column in @columns() {
    if column.ground_height is some(written) {
      @stations[index].ground == Bounds { low: written, high: written }
    }
  }

  claim (@misfit is none) == @fits_scale()

  // Drawn to scale, the true ground is within the bounds, and a tree or a roof that has no written
  // height counts up to the very top of its highest row.
  claim every base: Int {
    every truth: [Int] {
      if heights.is_to_scale(@columns(), @section.settings.row_height, base, truth) {
        every index, column in @columns() {
          @stations[index].ground.low <= truth[index] <= @stations[index].ground.high
            and every kind: CoverKind {
              if column.cover(kind) is some(cover) and cover.given_height() is none {
                top = row_top(cover, base, @section.settings.row_height)
                is_counted(@features, column, @stations[index], kind, top)
              }
            }
        }
      }
    }
  }

spec fn View.columns(self) -> [Column] { @draft.drawing.columns }

// Whether the ground's labels can all lie in their rows at the drawing's scale.
pub spec fn View.fits_scale(self) -> Bool {
  heights.can_fit(@columns(), @section.settings.row_height)
}

spec fn is_part_of(feature: Feature, column: Column, station: Station) -> Bool {
  feature.from == station.extent.from
    and feature.to == station.extent.to
    and if feature.kind == :ground {
      feature.top == station.ground.high
    } else {
      (any kind: CoverKind { is_top_of(feature, column, kind, station) })
        or (column.wood is not none and feature.column == station.column and feature.kind == :tree)
    }
}

spec fn is_top_of(feature: Feature, column: Column, kind: CoverKind, station: Station) -> Bool {
  column.cover(kind) is some(cover)
    and feature.column == station.column
    and feature.kind == kind_of(kind)
    and if cover.label is some(written) {
      feature.top == station.ground.high + written
    } else if cover.inherited is some(height) {
      feature.top == station.ground.high + max(height, cover.floor)
    } else {
      true
    }
}

// Whether the column's tree or roof counts at least up to `top`. It has a feature of its own,
// unless it's drawn under the other and that one's is as high.
spec fn is_counted(
  features: [Feature],
  column: Column,
  station: Station,
  kind: CoverKind,
  top: Int,
) -> Bool {
  has_feature(features, station, kind_of(kind), top)
    or (column.upper_kind() is some(upper) and has_feature(features, station, kind_of(upper), top))
}

spec fn has_wood(
  features: [Feature],
  station: Station,
  columns: [Column],
  stations: [Station],
  sides: Sides,
  row_height: Int,
) -> Bool {
  height = max(
    least_tree(columns, stations, sides.west, row_height),
    least_tree(columns, stations, sides.east, row_height),
  )
  has_feature(features, station, :tree, station.ground.high + height)
}

// How far a column's tree could reach above its highest ground, or 0 if it has none.
spec fn least_tree(columns: [Column], stations: [Station], index: Int, row_height: Int) -> Int {
  (some(column), some(station)) = (columns.get(index), stations.get(index)) else return 0
  tree = column.tree else return 0
  covers.least_top(column, tree, station.ground, row_height) - station.ground.high
}

spec fn has_feature(features: [Feature], station: Station, kind: Kind, top: Int) -> Bool {
  any feature in features { feature.kind == kind and fills(feature, station, top) }
}

// Whether the feature fills the station's column from side to side, at least up to `top`.
spec fn fills(feature: Feature, station: Station, top: Int) -> Bool {
  feature.column == station.column
    and feature.from == station.extent.from
    and feature.to == station.extent.to
    and feature.top >= top
}

spec fn kind_of(kind: CoverKind) -> Kind {
  if kind == :tree { :tree } else { :roof }
}

// The top of the row that holds the cover's highest character, if level 0 is `base` high.
spec fn row_top(cover: Cover, base: Int, row_height: Int) -> Int {
  base + (1 - cover.span.line) * row_height
}

spec fn stands_on(mast: Mast, column: Column, station: Station) -> Bool {
  column.mast is not none
    and column.mast_name == mast.name
    and mast.column == station.column
    and mast.at == station.extent.middle
    and mast.foot == station.ground.low
}

// Tests the link between two of the view's masts, which may come in either order. safety.stet has
// what a clear one promises.
pub fn View.link(self, first: Mast, second: Mast) -> Link {
  require first.at != second.at
  claim result.is_clear() == @joins(first, second)

  links.test_link(@features, @band(), first, second)
}

pub fn View.is_clear(self, first: Mast, second: Mast) -> Bool {
  require first.at != second.at
  claim result == @joins(first, second)

  links.is_clear(@features, @band(), first, second)
}

// Whether the link between the two masts is called clear.
pub spec fn View.joins(self, first: Mast, second: Mast) -> Bool {
  links.is_clear_between(@features, @band(), first, second)
}

pub fn View.band(self) -> clearance.BandFactor {
  clearance.band_factor(@section.settings.frequency, @section.settings.share)
}

// The number of columns up to the east end of the ground.
pub fn View.width(self) -> Size { @stations[@stations.size - 1].column + 1 }

// A name is listed once for each view that has it.
pub fn mast_names(all_views: [View]) -> List<Text> {
  all_views.flat_map(view => view.masts.map(mast => mast.name))
}

pub fn read(text: Str) -> List<View> {
  claim if succeeds { sections.split(text) == result.map(view => view.section) }
  claim if succeeds {
    every view in result { view.draft.drawn == drafts.marks_of(view.section) }
  }

  // A mast's written height holds in every view.
  claim if succeeds {
    every source in result {
      every column in source.columns() {
        every view in result {
          every mast in view.masts {
            if mast_heights.written_height(column, mast.name) is some(height) {
              mast.height() == height
            }
          }
        }
      }
    }
  }

  // Any other mast is as tall as it's drawn, but never floats above a roof's written height.
  claim if succeeds {
    every view in result {
      every mast in view.masts {
        (is_as_drawn(view, mast) and is_supported(view, mast)) or any source in result {
          any column in source.columns() {
            mast_heights.written_height(column, mast.name) is not none
          }
        }
      }
    }
  }

  all_drafts = sections.split(text).map(drafts.read)
  written = mast_heights.written_in(all_drafts)
  all_views = all_drafts.map(draft => measure(draft, written))

  // Each view has the columns of its draft, so the written heights are those of the views.
  prove every index, draft in all_drafts { all_views[index].draft == draft }

  all_views
}

spec fn is_as_drawn(view: View, mast: Mast) -> Bool {
  any column in view.columns() {
    column.number() == mast.column
      and column.mast is some(upright)
      and fits_rows(mast.height(), column, upright, view.section.settings.row_height)
  }
}

// Whether a mast's height counts its rows from the ground, or comes to less by counting them from
// the written height of what's under it.
spec fn fits_rows(height: Int, column: Column, mast: DrawnMast, row_height: Int) -> Bool {
  from_ground = (column.ground.span.line - mast.span.line) * row_height
  height == from_ground
    or (height < from_ground
      and column.upper() is some(cover)
      and cover.given_height() is some(written)
      and height == written + (cover.span.line - mast.span.line) * row_height)
}

// Whether the mast rises above any height that's written for what's under it by no more than the
// rows that are drawn above that.
spec fn is_supported(view: View, mast: Mast) -> Bool {
  every column in view.columns() {
    if column.number() == mast.column
        and column.mast is some(upright)
        and column.upper() is some(cover)
        and cover.given_height() is some(written) {
      mast.height() - written
        <= (cover.span.line - upright.span.line) * view.section.settings.row_height
    }
  }
}

fn measure(draft: Draft, written_heights: Map<Text, Length>) -> View {
  claim if succeeds { result.draft == draft }
  claim if succeeds {
    every mast in result.masts {
      if written_heights.get(mast.name) is some(height) {
        mast.height() == height
      } else {
        is_as_drawn(result, mast) and is_supported(result, mast)
      }
    }
  }

  row_height = draft.section.settings.row_height
  scale = heights.scale_of(draft.drawing.columns, row_height)
  grounds = heights.restore(draft.drawing.columns, row_height)
  stations = List.filled_by(grounds.size, index => Station {
    column: draft.drawing.columns[index].number(),
    extent: draft.extents[index],
    ground: grounds[index],
  })

  var features = List<Feature>(), masts = List<Mast>()
  for index, station in stations {
    // Each tree and roof so far reaches as high as its own ground allows, and as the labels do.
    invariant every done, column in draft.drawing.columns[..index] {
      every kind: CoverKind {
        if column.cover(kind) is some(cover) {
          top = covers.least_top(column, cover, stations[done].ground, row_height)
          is_counted(features, column, stations[done], kind, top)
            and if cover.given_height() is none and scale is some(rows) {
              row = rows.ceiling - cover.span.line * rows.row_height
              is_counted(features, column, stations[done], kind, row)
            }
        }
      }
    }

    invariant every done, column in draft.drawing.columns[..index] {
      if column.wood is some(sides) {
        has_wood(features, stations[done], draft.drawing.columns, stations, sides, row_height)
      }
    }

    invariant every mast in masts {
      any done in 0..index {
        column = draft.drawing.columns[done]
        stands_on(mast, column, stations[done])
          and column.mast is some(upright)
          and mast.height()
            == (written_heights.get(mast.name)
              else mast_heights.as_drawn(column, upright, row_height))
      }
    }

    // Every feature so far comes from a column that's done.
    invariant every feature in features {
      any done in 0..index {
        is_part_of(feature, draft.drawing.columns[done], stations[done])
      }
    }

    column = draft.drawing.columns[index]
    Station { column: number, extent, ground } = station

    top = elevation(ground.high, column.ground.span)
    feature = Feature { column: number, kind: :ground, from: extent.from, to: extent.to, top }
    features.push(feature)
    if column.upper_kind() is some(upper) {
      for kind in [upper, upper.other()] {
        cover = column.cover(kind) else continue
        covered =
          standing_on(feature, kind, cover, covers.top(column, cover, ground, row_height, scale))
        if kind == upper or covered.top > features[features.size - 1].top { features.push(covered) }
      }
    }

    if column.wood is some(sides) {
      tallest = wood_height(draft.drawing.columns, stations, sides, row_height, scale)
      treetop = elevation(ground.high + tallest, column.ground.span)
      features.push(Feature { ..feature, kind: :tree, top: treetop })
    }

    (some(mast), some(name)) = (column.mast, column.mast_name) else continue
    height = written_heights.get(name) else mast_heights.as_drawn(column, mast, row_height)
    masts.push(Mast {
      name,
      line: mast.span.line,
      column: number,
      at: extent.middle,
      foot: elevation(ground.low, mast.span),
      antenna: elevation(ground.low + height, mast.span),
    })
  }

  misfit = heights.worst_misfit(draft.drawing.columns, row_height)
  View { section: draft.section, stations, features, masts, misfit, draft: proof_only(draft) }
}

// The feature for a tree or a roof, in the same column as the feature for its ground.
fn standing_on(ground: Feature, kind: CoverKind, cover: Cover, top: Int) -> Feature {
  Feature {
    ..ground,
    kind: if kind == :tree { :tree } else { :roof },
    top: elevation(top, cover.span),
  }
}

// The trees of a wooded break are as tall as the taller of the two that are next to it.
fn wood_height(
  columns: [Column],
  stations: [Station],
  sides: Sides,
  row_height: Length,
  scale: Scale?,
) -> Int {
  claim result >= least_tree(columns, stations, sides.west, row_height)
  claim result >= least_tree(columns, stations, sides.east, row_height)

  max(
    tree_height(columns[sides.west], stations[sides.west].ground, row_height, scale),
    tree_height(columns[sides.east], stations[sides.east].ground, row_height, scale),
  )
}

// How far the column's tree reaches above its highest ground, even if it's under a roof.
fn tree_height(column: Column, ground: Bounds, row_height: Length, scale: Scale?) -> Int {
  tree = column.tree else panic("a wooded break has a tree on each side")
  covers.top(column, tree, ground, row_height, scale) - ground.high
}

fn elevation(height: Int, span: Span) -> Elevation {
  Elevation.of(height) else fail span.mistake("this comes out more than 1000 km up or down")
}
