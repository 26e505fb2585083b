// What a clear link promises, from the columns of a drawing through to the band in the air. This
// joins the claims on the ground's heights, on a view's features and on the link test.
part of views

// The straight line between two antennas.
pub spec data Sightline { west_at: Int, west: Int, east_at: Int, east: Int }

// The link's line once its masts are raised as `fix` says, if they stand on ground of these
// heights.
pub spec fn sightline(link: Link, fix: Suggestion, west_foot: Int, east_foot: Int) -> Sightline {
  Sightline {
    west_at: link.west.at,
    west: west_foot + link.west.height() + if fix.ends == :east { 0 } else { fix.rise },
    east_at: link.east.at,
    east: east_foot + link.east.height() + if fix.ends == :west { 0 } else { fix.rise },
  }
}

// Whether the link is said to work once `fix` is carried out. A clear one needs no rise.
pub spec fn is_promised(link: Link, fix: Suggestion) -> Bool {
  link.suggestions.has(fix) or (link.is_clear() and fix == Suggestion { ends: :both, rise: 0 })
}

// Whether the band that the settings ask for stays above `top`, over every millimetre of
// `from..=to` that's between the antennas.
spec fn passes_above(settings: Settings, line: Sightline, from: Int, to: Int, top: Int) -> Bool {
  line.west_at < line.east_at and every at in from..=to {
    if line.west_at <= at <= line.east_at { is_above(settings, line, at, top) }
  }
}

spec fn is_above(settings: Settings, line: Sightline, at: Int, top: Int) -> Bool {
  (near, far) = (at - line.west_at, line.east_at - at)
  height = if near + far > 0 {
    (line.west * far + line.east * near).floor_div(near + far)
  } else {
    line.west
  }

  clearance.is_out_of_band(settings.frequency, settings.share, near, far, height - top)
}

// In any drawing, a promised link passes above the highest ground, tree and roof that each column
// could have, from masts that stand on their lowest ground.
pub proof fn clears_every_column(view: View, link: Link, fix: Suggestion, index: Size) {
  require link.west.at < link.east.at,
    link == view.link(link.west, link.east),
    is_promised(link, fix)
  require index < view.columns().size

  spec settings = view.section.settings
  spec line = sightline(link, fix, link.west.foot, link.east.foot)
  spec column = view.columns()[index]
  spec station = view.stations[index]
  claim passes_above(settings, line, station.extent.from, station.extent.to, station.ground.high)
  claim every kind: CoverKind {
    if column.cover(kind) is some(cover) {
      top = covers.least_top(column, cover, station.ground, settings.row_height)
      passes_above(settings, line, station.extent.from, station.extent.to, top)
    }
  } by {
    if column.cover(kind) is some(cover) {
      top = covers.least_top(column, cover, station.ground, settings.row_height)
      clears_station(view, link, fix, line, station, top)
    }
  }

  clears_station(view, link, fix, line, station, station.ground.high)
}

// It also passes above the trees of a wooded break, which are no shorter than those on either side.
pub proof fn clears_a_wooded_break(
  view: View,
  link: Link,
  fix: Suggestion,
  index: Size,
  side: Size,
) {
  require link.west.at < link.east.at,
    link == view.link(link.west, link.east),
    is_promised(link, fix)
  require index < view.columns().size
  require view.columns()[index].wood is some(sides) and (side == sides.west or side == sides.east)

  spec settings = view.section.settings
  spec line = sightline(link, fix, link.west.foot, link.east.foot)
  spec station = view.stations[index]
  spec top =
    station.ground.high + woods.least_tree(view.columns(), view.stations, side, settings.row_height)
  claim passes_above(settings, line, station.extent.from, station.extent.to, top)

  clears_station(view, link, fix, line, station, top)
}

// A tree that no label rests on is at least as tall as the `trees:` line says, even under a roof.
pub proof fn reaches_the_setting(view: View, index: Size, height: Length) {
  require view.section.settings.tree_height is some(given) and given == height
  require index < view.columns().size

  spec column = view.columns()[index]
  spec station = view.stations[index]
  claim if column.tree is not none
      and not labels.is_labelled(view.draft.drawing, view.draft.drawn, :tree, index) {
    is_counted(view.features, column, station, :tree, station.ground.high + height)
  }
}

// An unlabelled tree or roof is never read as shorter than the nearest label on either side of it
// in the same wood or building, whatever's drawn over it or through it.
pub proof fn reaches_the_nearest_label(
  view: View,
  label: HeightLabel,
  kind: CoverKind,
  source: Size,
  index: Size,
) {
  require labels.is_nearest_label(view.draft.drawing, view.draft.drawn, label, kind, source, index)

  spec station = view.stations[index]
  spec column = view.columns()[index]
  claim if column.cover(kind) is some(cover) {
    cover.floor >= label.height
      and is_counted(view.features, column, station, kind, station.ground.high + label.height)
  }
}

// If the drawing is to scale, a promised link works in the real valley: from masts on their true
// ground, it passes above the true ground, and above any tree or roof that fits what was drawn.
pub proof fn clears_the_true_valley(
  view: View,
  link: Link,
  fix: Suggestion,
  base: Int,
  truth: [Int],
  west: Size,
  east: Size,
  index: Size,
) {
  require link.west.at < link.east.at,
    link == view.link(link.west, link.east),
    is_promised(link, fix)
  require heights.is_to_scale(view.columns(), view.section.settings.row_height, base, truth)
  require west < truth.size, stands_on(link.west, view.columns()[west], view.stations[west])
  require east < truth.size, stands_on(link.east, view.columns()[east], view.stations[east])
  require index < truth.size

  spec settings = view.section.settings
  spec line = sightline(link, fix, truth[west], truth[east])
  spec extent = view.stations[index].extent
  claim passes_above(settings, line, extent.from, extent.to, truth[index])
  claim every kind: CoverKind {
    if view.columns()[index].cover(kind) is some(cover) {
      top = true_top(cover, truth[index], base, settings.row_height)
      passes_above(settings, line, extent.from, extent.to, top)
    }
  } by {
    if view.columns()[index].cover(kind) is some(cover) {
      top = true_top(cover, truth[index], base, settings.row_height)
      clears_station(view, link, fix, line, view.stations[index], top)
    }
  }

  // The west mast's true ground is no lower than the foot that was read for it.
  is_within_bounds(view, base, truth, west)

  // Nor is the east mast's.
  is_within_bounds(view, base, truth, east)

  clears_station(view, link, fix, line, view.stations[index], truth[index])
}

proof fn is_within_bounds(view: View, base: Int, truth: [Int], index: Size) {
  require heights.is_to_scale(view.columns(), view.section.settings.row_height, base, truth)
  require index < truth.size
  claim view.stations[index].ground.low <= truth[index] <= view.stations[index].ground.high
}

// The highest that a tree or a roof could really be, on ground of a known height.
spec fn true_top(cover: Cover, ground: Int, base: Int, row_height: Int) -> Int {
  if cover.given_height() is some(written) {
    ground + written
  } else {
    row_top(cover, base, row_height)
  }
}

// Whether the line is nowhere below the link's own, once `fix` is carried out.
spec fn is_no_lower(line: Sightline, link: Link, fix: Suggestion) -> Bool {
  own = sightline(link, fix, link.west.foot, link.east.foot)
  line.west_at == own.west_at
    and line.east_at == own.east_at
    and line.west >= own.west
    and line.east >= own.east
}

proof fn clears_station(
  view: View,
  link: Link,
  fix: Suggestion,
  line: Sightline,
  station: Station,
  top: Int,
) {
  require link.west.at < link.east.at,
    link == view.link(link.west, link.east),
    is_promised(link, fix)
  require is_no_lower(line, link, fix),
    any feature in view.features { fills(feature, station, top) }
  claim passes_above(view.section.settings, line, station.extent.from, station.extent.to, top)

  prove every feature in view.features {
    every at in feature.from..=feature.to {
      if top <= feature.top and line.west_at <= at <= line.east_at {
        is_above(view.section.settings, line, at, top)
      }
    }
  } by {
    clears_point(view.section.settings, link, fix, line, feature, at, top)
  }
}

proof fn clears_point(
  settings: Settings,
  link: Link,
  fix: Suggestion,
  line: Sightline,
  feature: Feature,
  at: Length,
  top: Int,
) {
  require is_no_lower(line, link, fix), top <= feature.top
  require feature.from <= at <= feature.to, link.west.at <= at <= link.east.at
  require links.passes_over(
    link.west,
    link.east,
    clearance.band_factor(settings.frequency, settings.share),
    fix,
    feature,
  )
  claim is_above(settings, line, at, top)

  (near, far) = (at - link.west.at, link.east.at - at)
  band = clearance.band_factor(settings.frequency, settings.share)
  path = clearance.RadioPath {
    length: near + far,
    west: link.west.antenna,
    east: link.east.antenna,
    band,
  }

  height = (line.west * far + line.east * near).floor_div(near + far)
  clearance.headroom_is_enough(path, settings.frequency, settings.share, near, height - top)
}
