// Restores true distances from a drawing's scale, its break marks and its arrows. Masts and arrow
// heads are at the middles of columns, so the work is done on half columns.
import ./marks { Break, Marks }
import ./mistakes { Span }
import ./sketch { Sketch }
import ./units { Length }

// Where a column lies, measured from the west edge of the drawing.
pub data Extent { from: Length, middle: Length, to: Length }

// A written distance, and the halves `from..to` that it covers.
data Measure { span: Span, from: Size, to: Size, length: Length }

// Returns an extent for each of the drawing's columns.
pub fn restore(drawing: Sketch, drawn: Marks, column_width: Length) -> List<Extent> {
  claim if succeeds {
    result.size == drawing.columns.size and are_end_to_end(result)
  }

  claim if succeeds { keeps_distances(drawing, drawn, result) }

  break_at = breaks_by_column(drawing, drawn.breaks)
  written = measures(drawing, drawn, break_at)
  var halves = List<Length?>.filled(2 * drawing.columns.size, none)
  half_width = column_width / 2

  // Inner distances go first, and each outer one shares out what they've left.
  inner_first = written.sorted_by(measure => measure.to - measure.from)
  for done, measure in inner_first {
    invariant every earlier in inner_first[..done] { adds_up(halves, earlier) }

    if written.first_where(other => crosses(measure, other)) is some(other) {
      fail measure.span.mistake("this distance partly overlaps the one in line {other.span.line}")
    }

    apply(edit halves, measure, break_at, half_width)
  }

  prove every measure in written { adds_up(halves, measure) }

  var extents = List<Extent>(), from: Length = 0
  for index, column in drawing.columns {
    invariant extents.size == index and from == distance_to(halves, half_width, 2 * index)
    invariant every done, extent in extents {
      extent.from == distance_to(halves, half_width, 2 * done)
        and extent.middle == distance_to(halves, half_width, 2 * done + 1)
        and extent.to == distance_to(halves, half_width, 2 * done + 2)
    }

    if break_at[index] is some(gap) and halves[2 * index] is none {
      fail gap.mistake("this break needs a distance, as in ~2km~, or an arrow across it")
    }

    middle = from + (halves[2 * index] else half_width)
    to = Length.of(middle + (halves[2 * index + 1] else half_width))
      else fail column.ground.span.mistake("the view is over 1000 km long by here")

    extents.push(Extent { from, middle, to })
    from = to
  }

  prove every measure in written {
    distance_to(halves, half_width, measure.to) - distance_to(halves, half_width, measure.from)
      == measure.length
  } by {
    spans(halves, half_width, measure.from, measure.to)
  }

  extents
}

// Whether the columns leave no gap between them, and each one's middle is inside it.
pub spec fn are_end_to_end(extents: [Extent]) -> Bool {
  (every extent in extents { extent.from <= extent.middle <= extent.to })
    and every index in 1..extents.size { extents[index].from == extents[index - 1].to }
}

// Whether each arrow's heads are as far apart as it says, and each break is as long as it says.
pub spec fn keeps_distances(drawing: Sketch, drawn: Marks, extents: [Extent]) -> Bool {
  origin = drawing.columns[0].number()
  (every arrow in drawn.arrows {
    (first, last) = (arrow.span.first - origin, arrow.span.last - origin)
    0 <= first
      and last < extents.size
      and extents[last].middle - extents[first].middle == arrow.length
  })
    and every gap in drawn.breaks {
      (first, last) = (gap.span.first - origin, gap.span.last - origin)
      if gap.length is some(length) {
        0 <= first and last < extents.size and extents[last].to - extents[first].from == length
      }
    }
}

// The sum of the lengths that have been given so far.
spec fn total(halves: [Length?]) -> Int { halves.sum(half => half else 0) }

// Whether every half under the measure has its length, and they add up to it.
spec fn adds_up(halves: [Length?], measure: Measure) -> Bool {
  measure.from <= measure.to <= halves.size
    and (every half in measure.from..measure.to { halves[half] is not none })
    and total(halves[measure.from..measure.to]) == measure.length
}

// How far from the west edge the first `count` halves end.
spec fn distance_to(halves: [Length?], half_width: Int, count: Int) -> Int {
  if count <= 0 or count > halves.size { return 0 }
  distance_to(halves, half_width, count - 1) + (halves[count - 1] else half_width)
}

proof fn spans(halves: [Length?], half_width: Int, from: Int, to: Int) {
  require 0 <= from <= to <= halves.size, every half in from..to { halves[half] is not none }
  claim distance_to(halves, half_width, to) - distance_to(halves, half_width, from)
    == total(halves[from..to])

  if from < to { spans(halves, half_width, from, to - 1) }
}

fn breaks_by_column(drawing: Sketch, breaks: [Break]) -> List<Span?> {
  var break_at = List<Span?>.filled(drawing.columns.size, none)
  for gap in breaks {
    for number in gap.span.first..=gap.span.last {
      index = drawing.index_of(number) else panic("a break is part of the ground line")
      column = drawing.columns[index]
      if (column.mast?.span else column.upper()?.span) is some(top) {
        fail top.mistake("nothing can stand on a break, since its place would be unknown")
      }

      break_at[index] = gap.span
    }
  }

  break_at
}

fn measures(drawing: Sketch, drawn: Marks, break_at: [Span?]) -> List<Measure> {
  spec origin = drawing.columns[0].number()
  claim if succeeds {
    every arrow in drawn.arrows {
      any measure in result {
        measure.length == arrow.length
          and measure.from == 2 * (arrow.span.first - origin) + 1
          and measure.to == 2 * (arrow.span.last - origin) + 1
      }
    }
  }

  claim if succeeds {
    every gap in drawn.breaks {
      if gap.length is some(length) {
        any measure in result {
          measure.length == length
            and measure.from == 2 * (gap.span.first - origin)
            and measure.to == 2 * (gap.span.last - origin) + 2
        }
      }
    }
  }

  claim if succeeds {
    every measure in result { measure.from <= measure.to }
  }

  var found = List<Measure>()
  for gap in drawn.breaks {
    length = gap.length else continue
    first = drawing.index_of(gap.span.first) else panic("a break is part of the ground line")
    last = first + gap.span.last - gap.span.first
    found.push(Measure { span: gap.span, from: 2 * first, to: 2 * last + 2, length })
  }

  for arrow in drawn.arrows {
    span = arrow.span
    (some(first), some(last)) = (drawing.index_of(span.first), drawing.index_of(span.last))
      else fail span.mistake("this arrow reaches past the end of the ground")

    if break_at[first] is not none or break_at[last] is not none {
      fail span.mistake("an arrow can't end at a break")
    }

    found.push(Measure { span, from: 2 * first + 1, to: 2 * last + 1, length: arrow.length })
  }

  found
}

fn crosses(west: Measure, east: Measure) -> Bool { west.from < east.from < west.to < east.to }

// Gives a length to each half under the measure that has none yet, so that they all add up to it.
fn apply(edit halves: [Length?], measure: Measure, break_at: [Span?], half_width: Length) {
  require measure.from <= measure.to <= halves.size
  claim if succeeds { adds_up(halves, measure) }
  claim every half, length in old halves { length is none or halves[half] == length }

  var open = List<Size>(), left: Int = measure.length
  for half in measure.from..measure.to {
    invariant left == measure.length - total(halves[measure.from..half])
    invariant are_open(halves, open) and every each in open { measure.from <= each < half }
    invariant every each in measure.from..half { halves[each] is not none or open.has(each) }

    if halves[half] is some(length) { left -= length } else { open.push(half) }
  }

  if left < open.size or (open.is_empty() and left > 0) {
    fail measure.span.mistake("this distance doesn't fit the columns and other distances inside it")
  }

  if Set.of(open.filter_map(half => break_at[half / 2])).size > 1 {
    fail measure.span.mistake("this arrow crosses several breaks, and only one may lack a distance")
  }

  // What was left out of the drawing belongs to its break. If nothing was, every column gives way.
  in_break = open.filter(half => break_at[half / 2] is not none)
  if not in_break.is_empty() and left >= open.size * half_width {
    to_scale = open.filter(half => break_at[half / 2] is none)
    share(edit halves, to_scale, to_scale.size * half_width)
    share(edit halves, in_break, left - to_scale.size * half_width)
  } else {
    share(edit halves, open, left)
  }
}

// Whether `open` lists halves that have no length yet, from west to east.
spec fn are_open(halves: [Length?], open: [Size]) -> Bool {
  (every half in open { half < halves.size and halves[half] is none })
    and every later in 0..open.size {
      every earlier in 0..later { open[earlier] < open[later] }
    }
}

spec fn are_under(halves: [Length?], measure: Measure, open: [Size]) -> Bool {
  measure.from <= measure.to <= halves.size
    and every half in open { measure.from <= half < measure.to }
}

// Divides a length evenly among the open halves.
fn share(edit halves: [Length?], open: [Size], length: Length) {
  proved require are_open(halves, open) and (open.size > 0 or length == 0)
  claim every measure: Measure {
    if are_under(halves, measure, open) {
      total(halves[measure.from..measure.to])
        == total((old halves)[measure.from..measure.to]) + length
    }
  }

  claim every half in open { halves[half] is not none }
  claim every half in 0..halves.size { open.has(half) or halves[half] == (old halves)[half] }

  for position, half in open {
    invariant every measure: Measure {
      if are_under(halves, measure, open) {
        total(halves[measure.from..measure.to])
          == total((old halves)[measure.from..measure.to])
            + if position == 0 { 0 } else { boundary(length, open.size, position) }
      }
    }

    invariant every each in open[position..] { halves[each] is none }

    halves[half] = boundary(length, open.size, position + 1) - boundary(length, open.size, position)
  }
}

// Where the first `done` of `count` equal parts end. It rounds the same way from both ends, so that
// a mirrored drawing has mirrored distances.
fn boundary(length: Length, count: Size, done: Size) -> Int {
  if 2 * done <= count { length * done / count } else { length - length * (count - done) / count }
}
