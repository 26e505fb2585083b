// Splits a file into drawings, each with the settings that stand above it, and `limit:` lines.
import ./mistakes { Span, cell }
import ./units { Kilohertz, Length, Percent }

pub type TreeHeight = Int where 0 < it <= 100 * units.metre

pub data Settings {
  column_width: Length,
  row_height: Length,
  frequency: Kilohertz,
  share: Percent,
  tree_height: TreeHeight? = none,  // With none, trees are read as they're drawn.
}

// One drawing, without the blank lines above and below it.
pub data Section { title: Text?, settings: Settings, first_line: Size, lines: List<Text> }

// What follows the colon of a `limit:` line. It belongs to the whole file, and not to a drawing.
pub data LimitLine { span: Span, value: Text }

pub data Outline { sections: List<Section>, limit_lines: List<LimitLine> }

type Key = view | column | row | frequency | clearance | note | limit | trees

// What the lines with a colon have said so far. The settings carry over from one drawing to the
// next, but the title doesn't.
data Preamble {
  title: Text? = none,
  column_width: Length? = none,
  row_height: Length? = none,
  frequency: Kilohertz? = none,
  share: Percent = 60,
  tree_height: TreeHeight? = none,
  unused: Map<Key, Span> = Map(),  // those that no drawing has followed yet
  limit_lines: List<LimitLine> = [],
}

// A line with a colon is a setting, and each run of other lines is a drawing.
pub fn split(text: Str) -> Outline {
  var sections = List<Section>(), preamble = Preamble {}, next_line = 1
  for run in text.lines().chunks_by(line => line.has(':')) {
    if run[0].has(':') {
      for offset, line in run { preamble.set(cell(next_line + offset, 0), line) }
    } else if run.find_where(is_drawn) is some(first) {
      last = run.find_last_where(is_drawn) else panic("there's a first")
      sections.push(preamble.apply_to(next_line + first, run[first..last + 1]))
    }

    next_line += run.size
  }

  if sections.is_empty() {
    fail cell(next_line, 0).mistake("the input ends with no drawing")
  }

  if preamble.unused.values().first() is some(span) {
    fail span.mistake("a setting is for the drawings below it, and there are none")
  }

  Outline { sections, limit_lines: preamble.limit_lines }
}

fn is_drawn(line: Str) -> Bool { not line.is_blank() }

fn Preamble.set(edit self, span: Span, line: Str) {
  (name, some(rest)) = line.cut(':') else panic("a setting has a colon")
  key = Key.from_name(name.trim()) else fail span.mistake(
    "a line with a colon starts with one of: {Key.all.map(each => each.name).join(", ")}"
  )

  value = rest.trim()
  bad_length = span.mistake("expected a length such as 50 m, from 0.01 m to 1000 km")
  match key {
    :note => return
    :limit => {
      @limit_lines.push(LimitLine { span, value })
      return
    }
    :view => @title = value
    :column => @column_width = units.parse_length(value) else fail bad_length
    :row => @row_height = units.parse_length(value) else fail bad_length
    :frequency => @frequency = units.parse_frequency(value)
      else fail span.mistake("expected a frequency such as 5.8 GHz, from 1 MHz to 1000 GHz")
    :clearance => @share = units.parse_percent(value)
      else fail span.mistake("expected a whole percentage, from 0% to 100%")
    :trees if value == "drawn" => @tree_height = none
    :trees => @tree_height = parse_tree_height(value)
      else fail span.mistake("expected 'drawn', or a height such as 25 m, from 0.01 m to 100 m")
  }

  if @unused.get(key) is some(earlier) {
    fail span.mistake("'{key.name}' was just set in line {earlier.line}, with no drawing since")
  }

  @unused[key] = span
}

fn parse_tree_height(text: Str) -> TreeHeight? { TreeHeight.of(try units.parse_elevation(text)) }

fn Preamble.apply_to(edit self, first_line: Size, lines: [Str]) -> Section {
  start = cell(first_line, 0)
  settings = Settings {
    column_width: @column_width else fail missing(start, "column: 100 m"),
    row_height: @row_height else fail missing(start, "row: 10 m"),
    frequency: @frequency else fail missing(start, "frequency: 5.8 GHz"),
    share: @share,
    tree_height: @tree_height,
  }

  @unused.clear()
  Section {
    title: @title.take(),
    settings,
    first_line,
    lines: lines.map(line => copy line.trim_end()),
  }
}

fn missing(start: Span, example: Str) -> mistakes.Mistake {
  start.mistake("above the drawing, there has to be a line such as '{example}'")
}
