// Splits the lines of a drawing into marks. What a mark means in its place is worked out later.
import unicode
import ./mistakes { Span, cell }
import ./units { Elevation, Length }

pub type Slope = flat | rising | falling

// One character of the ground line. Each column of a break mark is a flat one.
pub data Stroke { span: Span, slope: Slope }

pub type Material = mast | tree | roof

// One character of something that stands on the ground.
pub data Piece { span: Span, material: Material }

pub data Word { span: Span, text: Text }
pub data HeightLabel { span: Span, height: Elevation }

// A flat stretch that was drawn shorter than it is.
pub data Break { span: Span, length: Length? }

// The distance between the middles of the columns that its two heads are in.
pub data Arrow { span: Span, length: Length }

pub data Marks {
  strokes: List<Stroke> = [],
  pieces: List<Piece> = [],
  words: List<Word> = [],
  heights: List<HeightLabel> = [],
  breaks: List<Break> = [],
  arrows: List<Arrow> = [],
}

const length_rule = "more than 0 and at most 1000 km, in whole centimetres"

pub fn read(first_line: Size, lines: [Str]) -> Marks {
  claim if succeeds { is_top_down(result.pieces) }

  var marks = Marks {}
  for offset, text in lines {
    invariant is_top_down(marks.pieces)
      and every piece in marks.pieces { piece.span.line <= first_line + offset }

    row = Row { line: first_line + offset, chars: text.char_list() }
    row.check_widths()
    var at = 0
    while at < row.chars.size {
      invariant is_top_down(marks.pieces)
        and every piece in marks.pieces { piece.span.line <= row.line }

      at = marks.read_one(row, at).last + 1
    }
  }

  marks
}

pub spec fn is_top_down(pieces: [Piece]) -> Bool {
  every later in 0..pieces.size {
    every earlier in 0..later { pieces[earlier].span.line <= pieces[later].span.line }
  }
}

type Row { line: Size, chars: List<Char> }

// A character of any other width would shift the rest of its line out of step with the others.
fn Row.check_widths(self) {
  at = @chars.find_where(char => unicode.char_width(char) != 1) else return
  if @chars[at] == '\t' {
    fail cell(@line, at).mistake("a tab has no fixed width, so use spaces")
  }

  fail cell(@line, at).mistake("this character isn't one column wide")
}

// Returns the first column, from `start` on, whose character isn't wanted.
fn Row.skip(self, start: Size, is_wanted: fn(Char) -> Bool) -> Size {
  var at = start
  while at < @chars.size and is_wanted(@chars[at]) { at += 1 }
  at
}

fn Row.span(self, start: Size, end: Size) -> Span {
  Span { line: @line, first: start, last: end - 1 }
}

fn Row.text(self, start: Size, end: Size) -> Text {
  var text = ""
  for char in @chars[start..end] { text.push_char(char) }
  text
}

// Where the unit of a number would start, since one space may come between them.
fn Row.unit_start(self, digits_end: Size) -> Size {
  if @chars.get(digits_end) == ' ' { digits_end + 1 } else { digits_end }
}

// Whether the number that ends here is followed by a unit of length, and not by a longer word.
fn Row.has_unit(self, digits_end: Size) -> Bool {
  start = @unit_start(digits_end)
  @text(start, @skip(start, unicode.is_lower)) is "m" | "km"
}

// Reads the mark that starts at a column, and returns the columns that it takes.
fn Marks.read_one(edit self, row: Row, at: Size) -> Span {
  span = cell(row.line, at)
  match row.chars[at] {
    ' ' => {}
    '_' => @strokes.push(Stroke { span, slope: :flat })
    '/' => @strokes.push(Stroke { span, slope: :rising })
    '\\' => @strokes.push(Stroke { span, slope: :falling })
    '|' => @pieces.push(Piece { span, material: :mast })
    '*' => @pieces.push(Piece { span, material: :tree })
    '#' | '^' => @pieces.push(Piece { span, material: :roof })
    '~' => return @read_break(row, at)
    '<' => return @read_arrow(row, at)
    '0'..='9' | '-' => return @read_height(row, at)
    char if unicode.is_letter(char) => return @read_word(row, at)
    char => fail span.mistake("'{char}' means nothing in a drawing")
  }

  span
}

fn Marks.read_word(edit self, row: Row, start: Size) -> Span {
  end = row.skip(start + 1, char => unicode.is_letter(char) or char is '0'..='9' | '-' | '.' | '\'')
  span = row.span(start, end)
  for at in start..end {
    if row.chars[at].is_digit() and row.has_unit(at + 1) {
      fail span.mistake("this name runs into a height or a distance, so write them apart")
    }
  }

  @words.push(Word { span, text: row.text(start, end) })
  span
}

fn Marks.read_height(edit self, row: Row, start: Size) -> Span {
  if row.chars[start] == '-' and row.chars.get(start - 1) == 'm' {
    fail cell(row.line, start)
      .mistake("this could be a dash or a minus sign, so put a space before a negative height")
  }

  digits_end = row.skip(start + 1, char => char is '0'..='9' | '.')
  end = row.skip(row.unit_start(digits_end), unicode.is_letter)
  span = row.span(start, end)
  height = units.parse_elevation(row.text(start, end)) else fail span.mistake(
    "expected a height such as 820m, or a distance such as <--2km--> or ~2km~"
  )

  @heights.push(HeightLabel { span, height })
  span
}

fn Marks.read_arrow(edit self, row: Row, start: Size) -> Span {
  head = row.skip(start, char => char != '>')
  if head == row.chars.size {
    fail cell(row.line, start).mistake("this arrow has no '>' to end it")
  }

  span = row.span(start, head + 1)
  length = units.parse_length(row.text(start + 1, head).trim_chars(ascii_set("- ")))
    else fail span.mistake("an arrow holds a distance, as in <--2km-->, of {length_rule}")

  @arrows.push(Arrow { span, length })
  span
}

fn Marks.read_break(edit self, row: Row, start: Size) -> Span {
  tildes_end = row.skip(start, char => char == '~')
  closing = row.skip(tildes_end, char => char != '~')
  length = if closing < row.chars.size {
    units.parse_length(row.text(tildes_end, closing).trim())
  } else {
    none
  }

  end = if length is none { tildes_end } else { row.skip(closing, char => char == '~') }
  span = row.span(start, end)
  if length is none and row.chars.get(end) is some(next) and next.is_digit() {
    fail span.mistake("a break mark holds a distance, as in ~2km~, of {length_rule}")
  }

  @breaks.push(Break { span, length })
  for column in start..end {
    @strokes.push(Stroke { span: cell(row.line, column), slope: :flat })
  }

  span
}
