// Restores true distances from a drawing's scale, its break marks and its arrows. Masts and arrow
// heads are at the middles of columns, so the work is done on half columns.
import ./marks { Break, Marks }
import ./mistakes { Span }
import ./sketch { Sketch }
import ./units { Length }

// Where a column lies, measured from the west edge of the drawing.
pub data Extent { from: Length, middle: Length, to: Length }

// A written distance, and the halves `from..to` that it covers.
data Measure { span: Span, from: Size, to: Size, length: Length }

// Returns an extent for each of the drawing's columns.
pub fn restore(drawing: Sketch, drawn: Marks, column_width: Length) -> List<Extent> {
  break_at = breaks_by_column(drawing, drawn.breaks)
  written = measures(drawing, drawn, break_at)
  var halves = List<Length?>.filled(2 * drawing.columns.size, none)
  half_width = column_width / 2

  // Inner distances go first, and each outer one shares out what they've left.
  for measure in written.sorted_by(measure => measure.to - measure.from) {
    if written.first_where(other => crosses(measure, other)) is some(other) {
      fail measure.span.mistake("this distance partly overlaps the one in line {other.span.line}")
    }

    apply(edit halves, measure, break_at, half_width)
  }

  var extents = List<Extent>(), from: Length = 0
  for index, column in drawing.columns {
    if break_at[index] is some(gap) and halves[2 * index] is none {
      fail gap.mistake("this break needs a distance, as in ~2km~, or an arrow across it")
    }

    middle = from + (halves[2 * index] else half_width)
    to = Length.of(middle + (halves[2 * index + 1] else half_width))
      else fail column.ground.span.mistake("the view is over 1000 km long by here")

    extents.push(Extent { from, middle, to })
    from = to
  }

  extents
}

fn breaks_by_column(drawing: Sketch, breaks: [Break]) -> List<Span?> {
  var break_at = List<Span?>.filled(drawing.columns.size, none)
  for gap in breaks {
    for number in gap.span.first..=gap.span.last {
      index = drawing.index_of(number) else panic("a break is part of the ground line")
      column = drawing.columns[index]
      if (column.mast else column.cover) is some(upright) {
        fail upright.span.mistake("nothing can stand on a break, since its place would be unknown")
      }

      break_at[index] = gap.span
    }
  }

  break_at
}

fn measures(drawing: Sketch, drawn: Marks, break_at: [Span?]) -> List<Measure> {
  var found = List<Measure>()
  for gap in drawn.breaks {
    length = gap.length else continue
    first = drawing.index_of(gap.span.first) else panic("a break is part of the ground line")
    last = first + gap.span.last - gap.span.first
    found.push(Measure { span: gap.span, from: 2 * first, to: 2 * last + 2, length })
  }

  for arrow in drawn.arrows {
    span = arrow.span
    (some(first), some(last)) = (drawing.index_of(span.first), drawing.index_of(span.last))
      else fail span.mistake("this arrow reaches past the end of the ground")

    if break_at[first] is not none or break_at[last] is not none {
      fail span.mistake("an arrow can't end at a break")
    }

    found.push(Measure { span, from: 2 * first + 1, to: 2 * last + 1, length: arrow.length })
  }

  found
}

fn crosses(west: Measure, east: Measure) -> Bool { west.from < east.from < west.to < east.to }

// Gives a length to each half under the measure that has none yet, so that they all add up to it.
fn apply(edit halves: [Length?], measure: Measure, break_at: [Span?], half_width: Length) {
  var open = List<Size>(), left: Int = measure.length
  for half in measure.from..measure.to {
    if halves[half] is some(length) { left -= length } else { open.push(half) }
  }

  if left < open.size or (open.is_empty() and left > 0) {
    fail measure.span.mistake("this distance doesn't fit the columns and other distances inside it")
  }

  if Set.of(open.filter_map(half => break_at[half / 2])).size > 1 {
    fail measure.span.mistake("this arrow crosses several breaks, and only one may lack a distance")
  }

  // What was left out of the drawing belongs to its break. If nothing was, every column gives way.
  in_break = open.filter(half => break_at[half / 2] is not none)
  if not in_break.is_empty() and left >= open.size * half_width {
    for half in open { halves[half] = half_width }
    left -= (open.size - in_break.size) * half_width
    open = in_break
  }

  for position, half in open {
    halves[half] = boundary(left, open.size, position + 1) - boundary(left, open.size, position)
  }
}

// Where the first `done` of `count` equal parts end. It rounds the same way from both ends, so that
// a mirrored drawing has mirrored distances.
fn boundary(total: Length, count: Size, done: Size) -> Int {
  if 2 * done <= count { total * done / count } else { total - total * (count - done) / count }
}
