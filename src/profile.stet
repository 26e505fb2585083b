// Turns each column into the features that a link has to clear: its ground, its tree and its roof,
// or the trees of a wooded break.
import ./covers
import ./heights { Scale }
import ./mistakes { Span }
import ./sketch { Column, CoverKind, Sides }
import ./terrain { Feature, Kind, Station }
import ./units { Length }
import ./woods

// Adds the features of the column at `index`, from the lowest up.
pub fn add_column(
  edit features: List<Feature>,
  columns: [Column],
  stations: [Station],
  index: Size,
  row_height: Length,
  scale: Scale?,
) {
  require index < columns.size, index < stations.size
  claim every feature in old features { features.has(feature) }
  claim every feature in features {
    (old features).has(feature) or is_part_of(feature, columns[index], stations[index])
  }

  claim if succeeds {
    has_column(features, columns, stations, index, row_height, scale)
  }

  column = columns[index]
  station = stations[index]
  features.push(feature_in(station, :ground, station.ground.high, column.ground.span))
  add_covers(edit features, column, station, row_height, scale)
  sides = column.wood else return
  treetop = station.ground.high + woods.height(columns, stations, sides, row_height, scale)
  features.push(feature_in(station, :tree, treetop, column.ground.span))
}

// The one that's drawn under the other is listed only if it comes out higher.
fn add_covers(
  edit features: List<Feature>,
  column: Column,
  station: Station,
  row_height: Length,
  scale: Scale?,
) {
  kind = column.upper_kind() else return
  upper = cover_feature(column, kind, station, row_height, scale) else panic("it was drawn")
  features.push(upper)
  lower = cover_feature(column, kind.other(), station, row_height, scale) else return
  if lower.top > upper.top { features.push(lower) }
}

fn cover_feature(
  column: Column,
  kind: CoverKind,
  station: Station,
  row_height: Length,
  scale: Scale?,
) -> Feature? {
  cover = try column.cover(kind)
  top = covers.top(column, cover, station.ground, row_height, scale)
  feature_in(station, if kind == :tree { :tree } else { :roof }, top, cover.span)
}

fn feature_in(station: Station, kind: Kind, top: Int, span: Span) -> Feature {
  Feature {
    column: station.column,
    kind,
    from: station.extent.from,
    to: station.extent.to,
    top: terrain.elevation(top, span),
  }
}

// Whether all that's in the column counts, as high as its own ground allows and as the labels do.
pub spec fn has_column(
  features: [Feature],
  columns: [Column],
  stations: [Station],
  index: Int,
  row_height: Int,
  scale: Scale?,
) -> Bool {
  (some(column), some(station)) = (columns.get(index), stations.get(index)) else return false
  has_feature(features, station, :ground, station.ground.high)
    and (every kind: CoverKind {
      if column.cover(kind) is some(cover) {
        top = covers.least_top(column, cover, station.ground, row_height)
        is_counted(features, column, station, kind, top)
          and if cover.given_height() is none and scale is some(rows) {
            row_top = rows.top_at_zero - cover.span.line * rows.row_height
            is_counted(features, column, station, kind, row_top)
          }
      }
    })
    and if column.wood is some(sides) {
      has_wood(features, station, columns, stations, sides, row_height)
    }
}

// Whether the column's tree or roof counts at least up to `top`. It has a feature of its own,
// unless it's drawn under the other and that one's is as high.
pub spec fn is_counted(
  features: [Feature],
  column: Column,
  station: Station,
  kind: CoverKind,
  top: Int,
) -> Bool {
  has_feature(features, station, kind_of(kind), top)
    or (column.upper_kind() is some(upper) and has_feature(features, station, kind_of(upper), top))
}

pub spec fn has_wood(
  features: [Feature],
  station: Station,
  columns: [Column],
  stations: [Station],
  sides: Sides,
  row_height: Int,
) -> Bool {
  height = max(
    woods.least_tree(columns, stations, sides.west, row_height),
    woods.least_tree(columns, stations, sides.east, row_height),
  )
  has_feature(features, station, :tree, station.ground.high + height)
}

pub spec fn has_feature(features: [Feature], station: Station, kind: Kind, top: Int) -> Bool {
  any feature in features { feature.kind == kind and fills(feature, station, top) }
}

// Whether the feature fills the station's column from side to side, at least up to `top`.
pub spec fn fills(feature: Feature, station: Station, top: Int) -> Bool {
  feature.column == station.column
    and feature.from == station.extent.from
    and feature.to == station.extent.to
    and feature.top >= top
}

pub spec fn is_part_of(feature: Feature, column: Column, station: Station) -> Bool {
  feature.from == station.extent.from
    and feature.to == station.extent.to
    and if feature.kind == :ground {
      feature.top == station.ground.high
    } else {
      (any kind: CoverKind { is_top_of(feature, column, kind, station) })
        or (column.wood is not none and feature.column == station.column and feature.kind == :tree)
    }
}

spec fn is_top_of(feature: Feature, column: Column, kind: CoverKind, station: Station) -> Bool {
  column.cover(kind) is some(cover)
    and feature.column == station.column
    and feature.kind == kind_of(kind)
    and if cover.label is some(written) {
      feature.top == station.ground.high + written
    } else if cover.inherited is some(height) {
      feature.top == station.ground.high + max(height, cover.floor)
    } else {
      true
    }
}

spec fn kind_of(kind: CoverKind) -> Kind {
  if kind == :tree { :tree } else { :roof }
}
