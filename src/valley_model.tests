// A plain model of a valley's links, in floating point. It's written from the rules in README.md
// and NOTES.md, and uses none of the program's code. Lengths are in millimetres.
import ./valley_inputs { Cell, Thing, Valley }

// How a column is read. `low` and `high` bound its ground, and `cover` is the top of its tree or
// roof. `lower` is the top of the one that's drawn under that, if it comes out higher. `tree` is
// the top of its tree, whichever of those that is, and even if it's the lower.
pub data Reading {
  from: Int,
  middle: Int,
  to: Int,
  low: Int,
  high: Int,
  cover: Int?,
  lower: Int?,
  tree: Int?,
  antenna: Int?,
}

fn Reading.top(self) -> Int { max(@high, @lower else @cover else @high) }

pub fn readings(valley: Valley) -> List<Reading> {
  var all = drawn_readings(valley)
  for index in 0..all.size {
    (west, east) = sides_of_wood(valley.cells, index) else continue
    tallest = [west, east].filter_map(side => (try all[side].tree) - all[side].high).max()
    all[index].cover = tallest.map(height => all[index].high + height)
  }

  all
}

// If the column is in a break that has a tree next to it on both sides, the columns of those two.
fn sides_of_wood(cells: [Cell], index: Size) -> (Int, Int)? {
  if cells[index].ground != '~' { return none }
  west = try cells[..index].find_last_where(cell => cell.ground != '~')
  east = index + try cells[index..].find_where(cell => cell.ground != '~')
  if has(cells[west], :tree(1)) and has(cells[east], :tree(1)) { (west, east) } else { none }
}

fn drawn_readings(valley: Valley) -> List<Reading> {
  row_height = 10 * valley.setup.row
  halves = valley.halves.map(half => half else (5 * valley.setup.column))
  labelled = valley.cells.filter(cell => cell.label is not none)

  // A floor crosses a wooded break as if its trees were drawn.
  planted = List.filled_by(valley.cells.size, index => {
    cell = valley.cells[index]
    if sides_of_wood(valley.cells, index) is none { cell } else { Cell { ..cell, thing: :tree(1) } }
  })

  List.filled_by(valley.cells.size, index => {
    cell = valley.cells[index]
    (low, high) = ground_range(valley.cells, index, row_height)
    var reading = Reading {
      from: halves[..2 * index].sum(),
      middle: halves[..2 * index + 1].sum(),
      to: halves[..2 * index + 2].sum(),
      low,
      high,
      cover: none,
      lower: none,
      tree: none,
      antenna: none,
    }

    drawn = (cell.top_row() - cell.row) * row_height
    match cell.thing {
      :nothing => {}
      :mast(_) => reading.antenna = low + (cell.height.map(metres => 1_000 * metres) else drawn)
      :tree(_) | :roof(_) => if cover_metres(valley.cells, index) is some(metres) {
        reading.cover = high + 1_000 * metres
      } else {
        reading.cover = drawn_top(labelled, reading, cell, cell.top_row(), row_height)
      }
    }

    if valley.trees is some(centimetres) and cell.thing is :tree(_) and cell.height is none {
      reading.cover = high + 10 * centimetres
    }

    floor = high + 1_000 * nearest_label(planted, index, cell.thing)
    if cell.height is none { reading.cover = reading.cover.map(top => max(top, floor)) }
    if cell.thing is :tree(_) { reading.tree = reading.cover }

    if cell.lower_rows > 0 {
      own = if cell.thing is :roof(_) and valley.trees is some(centimetres) {
        high + 10 * centimetres
      } else {
        drawn_top(labelled, reading, cell, cell.row + cell.lower_rows, row_height)
      }

      lower: Thing = if cell.thing is :tree(_) { :roof(1) } else { :tree(1) }
      top = max(own, high + 1_000 * nearest_label(planted, index, lower))
      if top > reading.top() { reading.lower = top }
      if lower is :tree(_) { reading.tree = top }
    }

    reading
  })
}

// The top of a tree or a roof that has no height, and is drawn up to this row.
fn drawn_top(labelled: [Cell], reading: Reading, cell: Cell, row: Int, row_height: Int) -> Int {
  own = (row - cell.row) * row_height + max(reading.high, reading.low + row_height)
  max(own, row_top(labelled, row, row_height) else own)
}

// The greater of the nearest labels on each side, in the wood or building that's like `thing`, or
// else 0. That runs through whatever has its material at any height, and through any mast.
fn nearest_label(cells: [Cell], index: Size, thing: Thing) -> Int {
  [copy cells[index..], cells[..=index].reversed()]
      .filter_map(way => {
        end = way.find_where(each => not has(each, thing) and each.thing is not :mast(_))
          else way.size
        way[..end]
          .filter(each => is_alike(each.thing, thing))
          .filter_map(each => each.height)
          .first()
      })
      .max()
    else 0
}

fn has(cell: Cell, thing: Thing) -> Bool { is_alike(cell.thing, thing) or cell.lower_rows > 0 }

fn is_alike(one: Thing, other: Thing) -> Bool {
  (one, other) is (:tree(_), :tree(_)) | (:roof(_), :roof(_))
}

// The height that's written for a tree or a roof, or else the greatest that reaches it.
fn cover_metres(cells: [Cell], index: Size) -> Int? {
  cells[index].height
    else [copy cells[..=index], cells[index..].reversed()]
      .filter_map(way => {
        start = try way.find_last_where(each => each.height is not none)
        if way[start + 1..].all(each => is_within(each.thing, way[start].thing)) {
          way[start].height
        } else {
          none
        }
      })
      .max()
}

fn is_within(thing: Thing, labelled: Thing) -> Bool {
  match (thing, labelled) {
    (:tree(rows), :tree(most)) | (:roof(rows), :roof(most)) => rows <= most
    else => false
  }
}

fn written(cell: Cell) -> Int { 1_000 * (cell.label else panic("this cell has a label")) }

// The level of the cell's highest ground, where level 0 is the bottom of row 0.
fn level(cell: Cell) -> Int {
  cell.row + if cell.ground is '/' | '\\' { 1 } else { 0 }
}

// The least of the tops that the labels allow a row, counting by `row:`.
fn row_top(labelled: [Cell], row: Int, row_height: Int) -> Int? {
  labelled.map(cell => written(cell) + (row - cell.row + 1) * row_height).min()
}

fn row_bottom(labelled: [Cell], row: Int, row_height: Int) -> Int? {
  labelled.map(cell => written(cell) + (row - cell.row - 1) * row_height).max()
}

// The columns of the two ground labels that miss the scale by the most, if that's over a row.
pub fn misfit(valley: Valley) -> (Int, Int)? {
  row_height = 10 * valley.setup.row
  var worst: (Int, Int)? = none, most = row_height
  for west, left in valley.cells {
    for east, right in valley.cells {
      if east <= west or left.label is none or right.label is none { continue }
      (upper, lower) = if left.row > right.row { (left, right) } else { (right, left) }
      miss = (written(upper) - written(lower) - (upper.row - lower.row) * row_height).abs()
      if miss > most {
        worst = (west, east)
        most = miss
      }
    }
  }

  worst
}

fn ground_range(cells: [Cell], index: Size, row_height: Int) -> (Int, Int) {
  cell = cells[index]
  if cell.label is not none { return (written(cell), written(cell)) }
  labelled = cells.filter(each => each.label is not none)
  (some(bottom), some(top)) = (
    row_bottom(labelled, cell.row, row_height),
    row_top(labelled, cell.row, row_height),
  ) else {
    low = (cell.row - (cells.map(each => each.row).min() else 0)) * row_height
    return (low, low + row_height)
  }

  // The lowest that a level could be is the highest that it could be in an upside-down valley.
  heights = labelled.map(each => (level(each), written(each)))
  low = min(
    bottom,
    -highest_at(heights.map(((at, height)) => (-at, -height)), -cell.row, row_height),
  )
  high = max(top, highest_at(heights, cell.row + 1, row_height))

  var floors = List<Int>(), ceilings = List<Int>(), flats = List<Int>()
  for (way, up, down) in [
    (copy cells[..=index], '/', '\\'),
    (cells[index..].reversed(), '\\', '/'),
  ] {
    start = way.find_last_where(each => each.label is not none) else continue
    falls = way[start..].any(each => each.ground == down)
    climbs = way[start + 1..].any(each => each.ground == up or each.row > way[start].row)
    if not falls { floors.push(written(way[start])) }
    if not climbs { ceilings.push(written(way[start])) }
    if not falls and not climbs { flats.push(written(way[start])) }
  }

  if (flats.min(), flats.max()) is (some(least), some(most)) { return (least, most) }
  (floor, ceiling) = (floors.max() else Int.min_value(), ceilings.min() else Int.max_value())
  (least, most) = (min(floor, ceiling), max(floor, ceiling))
  (low.clamp(least, most), high.clamp(least, most))
}

// The highest that a level could be, given some levels' heights.
fn highest_at(heights: [(Int, Int)], wanted: Int, row_height: Int) -> Int {
  points = heights
    .map(((at, _)) => {
      (at, heights.filter(other => other.0 <= at).map(other => other.1).max() else 0)
    })
    .sorted()

  (first, last) = (points[0], points[points.size - 1])
  if first.0 < wanted < last.0 {
    above = points.find_where(point => point.0 > wanted) else panic("the last one is")
    return along(points[above - 1], points[above], wanted)
  }

  nearest = if wanted <= first.0 { first } else { last }
  to_scale = nearest.1 + (wanted - nearest.0) * row_height
  if first == last { to_scale } else { max(to_scale, along(first, last, wanted)) }
}

fn along(lower: (Int, Int), upper: (Int, Int), wanted: Int) -> Int {
  (lower.1 * (upper.0 - wanted) + upper.1 * (wanted - lower.0)).ceil_div(upper.0 - lower.0)
}

// The path between two masts. Its band is like a Fresnel zone of the given wavelength.
pub data Beam { west: Reading, east: Reading, wavelength: F64 }

pub fn beam(valley: Valley, west: Reading, east: Reading) -> Beam {
  share = F64(valley.setup.share) / 100.0
  Beam { west, east, wavelength: share * share * 299_792_458.0 / F64(valley.setup.kilohertz) }
}

// Returns how far a column reaches into the band, and the most that the program may make of that.
pub fn Beam.depth(self, reading: Reading) -> (F64, F64) {
  // The program rounds the earth's curve, the band and the depth up to a millimetre each.
  (@deepest(reading, 0.0), @deepest(reading, 1.0) + 4.0)
}

fn antenna(reading: Reading) -> Int { reading.antenna else panic("a link is between masts") }

// The depth is concave along the path, so a search that narrows in on its peak finds it.
fn Beam.deepest(self, reading: Reading, rounding: F64) -> F64 {
  var from = F64(max(reading.from, @west.middle) - @west.middle)
  var to = F64(min(reading.to, @east.middle) - @west.middle)
  at_edges = max(@depth_at(from, reading.top(), rounding), @depth_at(to, reading.top(), rounding))
  for _ in 0..30 {
    (left, right) = (from + (to - from) * 0.49, from + (to - from) * 0.51)
    if @depth_at(left, reading.top(), rounding) < @depth_at(right, reading.top(), rounding) {
      from = left
    } else {
      to = right
    }
  }

  // The rule is about whole millimetres, and the deepest of those is next to the peak.
  var deepest = at_edges
  for near in [from.floor(), from.ceil(), to.ceil()] {
    deepest = max(deepest, @depth_at(near, reading.top(), rounding))
  }

  deepest
}

// A `rounding` of 1 adds what the program's whole micrometres and millimetres can add to the band.
fn Beam.depth_at(self, near: F64, top: Int, rounding: F64) -> F64 {
  total = F64(@east.middle - @west.middle)
  far = total - near
  band = ((@wavelength + rounding / 1_000.0) * (near * far / total + rounding)).sqrt()
  bulge = near * far / (2.0 * 6_371_000_000.0 * 4.0 / 3.0)
  line = F64(antenna(@west)) + F64(antenna(@east) - antenna(@west)) * near / total
  F64(top) + bulge + band - line
}
