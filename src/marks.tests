import ./helpers { refusal }

fn marks_in(line: Str) -> Marks { read(1, [line]) }

test "reads the ground and what stands on it" {
  marks = read(1, [`_/\ |*#^`])
  expect marks.strokes.map(stroke => stroke.slope) == [Slope.flat, :rising, :falling]
  expect marks.pieces.map(piece => piece.material) == [Material.mast, :tree, :roof, :roof]
}

test "counts columns in characters, and not in bytes" {
  marks = read(7, ["Höhe-2 -12.5 m_"])
  expect marks.words == [Word { span: Span { line: 7, first: 0, last: 5 }, text: "Höhe-2" }]
  expect marks.heights
    == [HeightLabel { span: Span { line: 7, first: 7, last: 13 }, height: -12_500 }]
  expect marks.strokes[0].span == cell(7, 14)
}

test "reads breaks with and without a length, and arrows" {
  marks = read(1, ["~~_~ 2 km ~~_~", " <-- 300m ->"])
  expect marks.breaks.map(each => (each.span.first, each.span.last, each.length else 0))
    == [(0, 1, 0), (3, 11, 2_000_000), (13, 13, 0)]

  expect marks.strokes.size == 14
  expect marks.arrows == [Arrow { span: Span { line: 2, first: 1, last: 11 }, length: 300_000 }]
}

test "refuses what it can't read, and says where" {
  expect refusal(() => marks_in("__@")) == "line 1, column 3: '@' means nothing in a drawing"
  expect refusal(() => marks_in(each("_\t_", "~\t2km~")))
    == "line 1, column 2: a tab has no fixed width, so use spaces"
  expect refusal(() => marks_in(each("a山", "e\u{301}")))
    == "line 1, column 2: this character isn't one column wide"
  expect refusal(() => marks_in(" <--2km")) == "line 1, column 2: this arrow has no '>' to end it"
  expect refusal(() => marks_in(each("<-->", "<2>", "<0m>"))).contains("an arrow holds a distance")
  expect refusal(() => marks_in(each("~2km", "~2~", "~2000km~")))
    .contains("a break mark holds a distance")
  expect refusal(() => marks_in(each("820", "2km", "1,200m", "1 200m", "--", "12mast")))
    .contains("expected a height")
}

const fragments = [
  " ",
  "_",
  "/",
  `\`,
  "|",
  "*",
  "#",
  "^",
  "~",
  "~2km~",
  "<-9m->",
  "8m",
  "-1 m",
  "Aé",
  ".",
]

test "each character of a line that's accepted is in exactly one mark" (picks: [u8; 6]) {
  line = picks.map(pick => fragments[Int(pick) % fragments.size]).join("")
  marks = read(1, [line]) catch mistake {
    expect mistake.span.line == 1 and mistake.span.last < line.char_count()
    return
  }

  // A break's characters are strokes too.
  spans = marks.strokes.map(each => each.span)
    + marks.pieces.map(each => each.span)
    + marks.words.map(each => each.span)
    + marks.heights.map(each => each.span)
    + marks.arrows.map(each => each.span)

  for column, char in line.char_list() {
    count = spans.count(span => span.first <= column <= span.last)
    expect count == 1 or (count == 0 and char == ' ')
  }
}

test "refuses a name that runs into a height or a distance" {
  expect refusal(
    () => marks_in(each("Crag168m", "Crag168 m", "Crag-20m", "Dale---20km---Crag", "Ash-5.5m"))
  ) == "line 1, column 1: this name runs into a height or a distance, so write them apart"

  expect refusal(() => marks_in(each("K2 168m", "B12mast", "M1 mill", "Farm-2", "Ham")))
    == "accepted"
}

test "refuses a dash between two heights" {
  expect refusal(() => marks_in("820m-830m"))
    == "line 1, column 5: this could be a dash or a minus sign, so put a space before a negative height"

  expect refusal(() => marks_in(each("820m -830m", "820m830m", `\-5m`))) == "accepted"
}

type Metres = Int where 0 <= it <= 9_000
type Writing = name | numbered_name | height(Metres) | spaced_height(Metres) | distance(Metres)

table Joint | text: Str {
  space     | " "
  nothing   | ""
  dash      | "-"
  dashes    | "---"
  dot       | "."
  ground    | "_"
}

test "however writing is joined, each length is read as it was written, or the line is refused" (
  parts: [(Writing, Joint); 3],
) {
  var line = "", heights = List<Int>(), is_plain = true
  for (writing, joint) in parts {
    line.add(match writing {
      :name => "Crag"
      :numbered_name => "K2"
      :height(metres) => "{metres}m"
      :spaced_height(metres) => "{metres} m"
      :distance(metres) => "{metres}km"
    })

    line.add(joint.text)
    if writing is :height(metres) | :spaced_height(metres) { heights.push(1_000 * metres) }
    if writing is :distance(_) or joint is not (:space | :ground) { is_plain = false }
  }

  marks = read(1, [line]) catch _ {
    expect not is_plain
    return
  }

  // A distance means nothing outside an arrow or a break.
  expect not parts.any(part => part.0 is :distance(_))
  expect marks.heights.map(label => Int(label.height)) == heights
}
