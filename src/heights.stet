// Works out how low and how high the ground in each column could be. A character stands for any
// ground within its row, until a written height says more.
part symmetry

import ./sketch { Column }
import ./units { Elevation, Length }

pub data Bounds { low: Int, high: Int }

// Returns the bounds of the ground in each column.
pub fn restore(columns: [Column], row_height: Length) -> List<Bounds> {
  require columns.size > 0
  claim result.size == columns.size

  // A height that's written is the one that's used.
  claim every index, column in columns {
    if column.ground_height is some(written) {
      result[index].low == written and result[index].high == written
    }
  }

  // On ground that's drawn to scale, any true labels leave each true height within its bounds.
  claim every base: Int {
    every truth: [Int] {
      if is_to_scale(columns, row_height, base, truth) {
        every index, height in truth { result[index].low <= height <= result[index].high }
      }
    }
  }

  // With no labels, each range is its character's whole row, and the lowest row starts at 0.
  claim if is_unlabelled(columns) {
    any lowest: Int {
      is_lowest(columns, lowest) and every index, column in columns {
        result[index].low == (column.bottom_level() - lowest) * row_height
          and result[index].high == result[index].low + row_height
      }
    }
  }

  // This lets symmetry.stet compare two calls.
  claim Ruler(columns, row_height) returns _ and every index, column in columns {
    from_west = trail_after(columns, true, index + 1)
    from_east = trail_after(columns.reversed(), false, columns.size - index)
    (ruler, scale) = (Ruler(columns, row_height), scale_of(columns, row_height))
    bounds_in(column, ruler, scale, from_west, from_east) returns _
      and result[index] == bounds_in(column, ruler, scale, from_west, from_east)
  }

  ruler = Ruler(columns, row_height)
  scale = scale_of(columns, row_height)
  from_west = trails(columns, is_eastward: true)
  from_east = trails(columns.reversed(), is_eastward: false).reversed()
  prove every truth: [Int] {
    if fits_line(columns, truth, true) {
      every index, height in truth { allows(from_east[index], height) }
    }
  } by {
    prove fits_line(columns.reversed(), truth.reversed(), false)
  }

  List.filled_by(columns.size, index => {
    bounds_in(columns[index], ruler, scale, from_west[index], from_east[index])
  })
}

fn bounds_in(
  column: Column,
  ruler: Ruler,
  scale: Scale?,
  from_west: Trail?,
  from_east: Trail?,
) -> Bounds {
  if column.ground_height is some(written) { return Bounds { low: written, high: written } }
  narrow(
    row_bounds(column.bottom_level(), ruler, scale),
    [from_west, from_east].filter_map(trail => trail),
  )
}

// The bounds of the row whose bottom is at a level.
fn row_bounds(level: Int, ruler: Ruler, scale: Scale?) -> Bounds {
  row = Bounds { low: ruler.at(level).low, high: ruler.at(level + 1).high }

  // The ruler takes each label to be exactly at its drawn level, so it can make a row too narrow.
  rows = scale else return row
  Bounds { low: min(row.low, rows.bottom(level)), high: max(row.high, rows.top(level)) }
}

spec fn is_unlabelled(columns: [Column]) -> Bool {
  every column in columns { column.ground_height is none }
}

spec fn is_lowest(columns: [Column], level: Int) -> Bool {
  (any column in columns { column.bottom_level() == level })
    and every column in columns { column.bottom_level() >= level }
}

// Whether the drawing shows ground of the true heights to scale, with labels that are all true.
pub spec fn is_to_scale(columns: [Column], row_height: Int, base: Int, truth: [Int]) -> Bool {
  opaque

  claim if result { truth.size == columns.size }

  fits_rows(columns, row_height, base, truth) and fits_line(columns, truth, true)
}

// Whether each of the true heights is in its character's row, if level 0 is `base` high and rows
// are as tall as the scale says. It takes a label to tell what `base` is.
spec fn fits_rows(columns: [Column], row_height: Int, base: Int, truth: [Int]) -> Bool {
  truth.size == columns.size
    and (any column in columns { column.ground_height is not none })
    and every index, column in columns {
      0 <= truth[index] - (base + column.bottom_level() * row_height) <= row_height
    }
}

// Whether the labels are true, and the true heights climb and fall as the line does. Both lists run
// in the direction that's given.
spec fn fits_line(columns: [Column], truth: [Int], is_eastward: Bool) -> Bool {
  truth.size == columns.size
    and (every index, column in columns {
      if column.ground_height is some(written) { truth[index] == written }
    })
    and every index in 1..columns.size {
      if is_eastward {
        fits_step(columns[index - 1], truth[index - 1], columns[index], truth[index])
      } else {
        fits_step(columns[index], truth[index], columns[index - 1], truth[index - 1])
      }
    }
}

// A column's height is that of its highest ground. If a character is highest where it meets its
// neighbour, and the neighbour is neither drawn lower there nor in a lower row, it's no higher than
// the neighbour.
spec fn fits_step(west: Column, west_height: Int, east: Column, east_height: Int) -> Bool {
  rise = east.bottom_level() - west.bottom_level()
  west_is_capped = rise >= 0 and west.drawn_level() <= west.east_level() <= east.west_level()
  east_is_capped = rise <= 0 and east.drawn_level() <= east.west_level() <= west.east_level()
  (if west_is_capped { west_height <= east_height })
    and if east_is_capped { east_height <= west_height }
}

// Where the ground's labels put the rows, counting by `row:`. Each label could be anywhere in its
// character's row. `bottom_at_zero` and `top_at_zero` are the lowest bottom and the highest top
// that all of them allow for the row at level 0. If the labels contradict the scale, those may even
// cross.
pub type Scale {
  pub readonly row_height: Length,
  bottom_at_zero: Int,
  pub readonly top_at_zero: Int,
}

// Counting rows by `row:`, where the column's ground label would be in the row at level 0.
fn label_at_zero(column: Column, row_height: Length) -> Int? {
  (try column.ground_height) - column.bottom_level() * row_height
}

// Returns none if no ground is labelled.
pub fn scale_of(columns: [Column], row_height: Length) -> Scale? {
  claim (result is none) == columns.all(column => column.ground_height is none)
  claim every base: Int {
    every truth: [Int] {
      if is_to_scale(columns, row_height, base, truth) {
        result is some(scale)
          and scale.row_height == row_height
          and scale.bottom_at_zero <= base
          and scale.top_at_zero >= base + row_height
      }
    }
  }

  at_zero = columns.filter_map(column => label_at_zero(column, row_height))
  Scale {
    row_height,
    bottom_at_zero: (try at_zero.max()) - row_height,
    top_at_zero: (try at_zero.min()) + row_height,
  }
}

// The highest that the top of a row could be. A row goes by the level of its bottom.
pub fn Scale.top(self, row: Int) -> Int { @top_at_zero + row * @row_height }

fn Scale.bottom(self, row: Int) -> Int { @bottom_at_zero + row * @row_height }

// A height that's written for the ground in a column of the file. `at_zero` is from
// `label_at_zero`.
pub data GroundLabel { column: Size, height: Elevation, at_zero: Int }

// Two labels that can't both lie in their rows.
pub data Misfit { west: GroundLabel, east: GroundLabel }

// Returns the pair that misses by the most, with the westmost columns on a tie.
pub fn worst_misfit(columns: [Column], row_height: Length) -> Misfit? {
  claim (result is none) == can_fit(columns, row_height)

  written = columns.filter_map(column => GroundLabel {
    column: column.number(),
    height: try column.ground_height,
    at_zero: try label_at_zero(column, row_height),
  })

  lowest = try written.min_by(label => label.at_zero)
  highest = try written.max_by(label => label.at_zero)
  if highest.at_zero - lowest.at_zero <= row_height {
    prove are_in_rows(columns, row_height, lowest.at_zero)
    return none
  }

  (west, east) = if lowest.column < highest.column { (lowest, highest) } else { (highest, lowest) }
  Misfit { west, east }
}

// Whether the ground's labels can all lie in their rows, for some height of level 0.
pub spec fn can_fit(columns: [Column], row_height: Int) -> Bool {
  any base: Int { are_in_rows(columns, row_height, base) }
}

spec fn are_in_rows(columns: [Column], row_height: Int, base: Int) -> Bool {
  every column in columns {
    if column.ground_height is some(written) {
      0 <= written - (base + column.bottom_level() * row_height) <= row_height
    }
  }
}

// What the written heights say about one level.
data Rung { level: Int, bounds: Bounds }

// Turns levels into heights. The rungs run from the lowest level up.
type Ruler { rungs: List<Rung>, row_height: Length } where rungs.size > 0

fn Ruler.new(columns: [Column], row_height: Length) -> Ruler {
  claim if is_unlabelled(columns) {
    result.row_height == row_height
      and result.rungs is [rung]
      and is_lowest(columns, rung.level)
      and rung.bounds == Bounds { low: 0, high: 0 }
  }

  written = columns.filter_map(level_and_height).sorted()
  if not written.is_empty() { return Ruler.through(written, row_height) }
  lowest = columns.map(column => column.bottom_level()).min() else panic("there's a column")
  Ruler { rungs: [Rung { level: lowest, bounds: Bounds { low: 0, high: 0 } }], row_height }
}

fn level_and_height(column: Column) -> (Int, Int)? {
  (column.drawn_level(), Int(try column.ground_height))
}

// `written` has each label's level and height, from the lowest level up.
fn Ruler.through(written: [(Int, Int)], row_height: Length) -> Ruler {
  // Labels can disagree about a level. It's then as high as any label at or below it, and as low as
  // any at or above it.
  rungs = Set.of(written.map(((level, _)) => level)).keys().sorted().map(level => {
    low = written.filter(label => label.0 >= level).map(label => label.1).min()
    high = written.filter(label => label.0 <= level).map(label => label.1).max()
    (some(lowest), some(highest)) = (low, high) else panic("this level has a label")
    Rung { level, bounds: Bounds { low: lowest, high: highest } }
  })

  Ruler { rungs, row_height }
}

fn Ruler.at(self, level: Int) -> Bounds {
  next = @rungs.partition_point(rung => rung.level <= level)
  if next == 0 { return @beyond(@rungs[0], level) }
  if next == @rungs.size { return @beyond(@rungs[next - 1], level) }
  along(@rungs[next - 1], @rungs[next], level)
}

// Follows the straight line through two rungs to a level.
fn along(lower: Rung, upper: Rung, level: Int) -> Bounds {
  rows = upper.level - lower.level
  climbed = level - lower.level
  Bounds {
    low: lower.bounds.low + ((upper.bounds.low - lower.bounds.low) * climbed).floor_div(rows),
    high: lower.bounds.high + ((upper.bounds.high - lower.bounds.high) * climbed).ceil_div(rows),
  }
}

// Past the last label, rows could be as tall as the scale says, or as tall as the labels made them.
fn Ruler.beyond(self, last: Rung, level: Int) -> Bounds {
  climb = (level - last.level) * @row_height
  scaled = Bounds { low: last.bounds.low + climb, high: last.bounds.high + climb }
  if @rungs.size == 1 { return scaled }
  stretched = along(@rungs[0], @rungs[@rungs.size - 1], level)
  Bounds { low: min(scaled.low, stretched.low), high: max(scaled.high, stretched.high) }
}

// How the line has run since a written height, and the level that it has come to.
data Trail { written: Int, level: Int, has_climbed: Bool = false, has_fallen: Bool = false }

fn Trail.go_to(edit self, level: Int) {
  if level > @level { @has_climbed = true }
  if level < @level { @has_fallen = true }
  @level = level
}

// Whether a height agrees with the way that the line has run since the latest label.
spec fn allows(latest: Trail?, height: Int) -> Bool {
  if latest is some(trail) {
    (trail.has_climbed or height <= trail.written) and (trail.has_fallen or height >= trail.written)
  }
}

// Walks through the columns, and returns the trail from the latest label to the far side of each.
fn trails(columns: [Column], is_eastward: Bool) -> List<Trail?> {
  claim result.size == columns.size
  claim every index, trail in result { trail == trail_after(columns, is_eastward, index + 1) }
  claim if is_unlabelled(columns) {
    every trail in result { trail is none }
  }

  claim every truth: [Int] {
    if fits_line(columns, truth, is_eastward) {
      every index, trail in result { allows(trail, truth[index]) }
    }
  }

  var found = List<Trail?>(), latest: Trail? = none
  for done, column in columns {
    invariant found.size == done
    invariant latest == if done == 0 { none } else { found[done - 1] }

    (west, east) = (column.west_level(), column.east_level())
    (near, far) = if is_eastward { (west, east) } else { (east, west) }
    if column.ground_height is some(written) {
      latest = Trail { written, level: column.drawn_level() }
    } else if edit latest is some(trail) {
      trail.go_to(near)

      // A slope's upper end is drawn level with a flat stretch in the row above, but may be lower.
      if column.bottom_level() > columns[done - 1].bottom_level() { trail.has_climbed = true }
    }

    if edit latest is some(trail) { trail.go_to(far) }
    found.push(latest)
  }

  found
}

// Applies what the nearest label on each side says about a column.
fn narrow(row: Bounds, nearest: [Trail]) -> Bounds {
  claim every height in row.low..=row.high {
    if nearest.all(trail => allows(trail, height)) { result.low <= height <= result.high }
  }

  // A flat stretch is at its label's height, or between its two labels.
  level = nearest.filter(trail => not trail.has_climbed and not trail.has_fallen)
  if (level.first(), level.last()) is (some(west), some(east)) {
    return between(west.written, east.written)
  }

  // Ground that only falls from a label is no higher than it, and likewise for ground that climbs.
  at_most = nearest.filter(trail => not trail.has_climbed).map(trail => trail.written).min()
  at_least = nearest.filter(trail => not trail.has_fallen).map(trail => trail.written).max()
  limits = match (at_least, at_most) {
    (some(low), some(high)) => between(low, high)  // The labels may be against the drawn slope.
    (some(low), none) => Bounds { low, high: Int.max_value() }
    (none, some(high)) => Bounds { low: Int.min_value(), high }
    (none, none) => return row
  }

  Bounds {
    low: row.low.clamp(limits.low, limits.high),
    high: row.high.clamp(limits.low, limits.high),
  }
}

fn between(first: Int, second: Int) -> Bounds {
  Bounds { low: min(first, second), high: max(first, second) }
}
