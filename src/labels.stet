// Gives each written name and height to the thing that it's about. Above the line, a label belongs
// to what it rests on. Below the line, a height belongs to the ground over its first character.
import ./marks { HeightLabel, Marks, Word }
import ./mistakes { Span }
import ./sketch { Column, Sketch, Upright }
import ./units { Length }

pub fn attach(edit drawing: Sketch, drawn: Marks) {
  var used = Set<Span>()
  for word in drawn.words {
    if is_underground(drawing, word.span) { continue }  // It's a place name, for people to read.

    // The line itself may be what parts a name from the next label, as in Dale/820m.
    height = drawn.heights.first_where(label => {
      follows(label, word) and not is_underground(drawing, label.span)
    })

    name_mast(edit drawing, word, height)
    if height is some(label) { used.add(label.span) }
  }

  for column in drawing.columns {
    if column.mast is some(mast) and column.mast_name is none {
      fail mast.span.mistake("this mast needs a name, written just above it")
    }
  }

  for label in drawn.heights {
    if used.has(label.span) { continue }
    if is_underground(drawing, label.span) {
      label_ground(edit drawing, label)
    } else {
      label_cover(edit drawing, label)
    }
  }

  share_cover_heights(edit drawing.columns)
}

fn follows(label: HeightLabel, word: Word) -> Bool {
  label.span.line == word.span.line and label.span.first == word.span.last + 2
}

// Returns the indexes of the columns that a span passes through.
fn columns_of(drawing: Sketch, span: Span) -> List<Size> {
  var indexes = List<Size>()
  for number in span.first..=span.last {
    if drawing.index_of(number) is some(index) { indexes.push(index) }
  }

  indexes
}

fn is_underground(drawing: Sketch, span: Span) -> Bool {
  columns_of(drawing, span).any(index => span.line > drawing.columns[index].ground.span.line)
}

fn rests_on(span: Span, upright: Upright?) -> Bool {
  upright is some(thing) and thing.span.line == span.line + 1
}

fn covers_under(drawing: Sketch, span: Span) -> List<Size> {
  columns_of(drawing, span).filter(index => rests_on(span, drawing.columns[index].cover))
}

fn upright_height(label: HeightLabel) -> Length {
  Length.of(label.height) else fail label.span.mistake("only the ground's height can be negative")
}

fn name_mast(edit drawing: Sketch, word: Word, height: HeightLabel?) {
  caption = Span { ..word.span, last: height?.span.last else word.span.last }
  under =
    columns_of(drawing, caption).filter(index => rests_on(caption, drawing.columns[index].mast))
  [index] =
    under else fail caption.mistake("'{word.text}' has to rest on the top of exactly one mast")

  if drawing.columns.any(column => column.mast_name == word.text) {
    fail caption.mistake("this view already has a mast called {word.text}")
  }

  drawing.columns[index].mast_name = word.text
  label = height else return
  if not covers_under(drawing, label.span).is_empty() {
    fail label.span.mistake("this could be the height of {word.text}, or of what it rests on")
  }

  edit mast = drawing.columns[index].mast else panic("the caption rests on a mast")
  mast.height = upright_height(label)
}

fn label_ground(edit drawing: Sketch, label: HeightLabel) {
  index = drawing.index_of(label.span.first)
    else fail label.span.mistake("a height has to start under the ground that it's for")

  edit column = drawing.columns[index]
  if column.ground_height is not none {
    fail label.span.mistake("this column already has a height")
  }

  column.ground_height = label.height
}

fn label_cover(edit drawing: Sketch, label: HeightLabel) {
  under = covers_under(drawing, label.span)
  if under.is_empty() {
    fail label.span.mistake(
      "this rests on no tree or roof, and the ground's height goes under the line"
    )
  }

  for index in under {
    edit cover = drawing.columns[index].cover else panic("the label rests on a tree or a roof")
    cover.height = upright_height(label)
  }
}

// One label serves a whole wood or building: it reaches the adjoining columns of the same material
// that have no label and are drawn no taller. Where two labels reach, the greater holds.
fn share_cover_heights(edit columns: [Column]) {
  labelled = copy columns
  for source, column in labelled {
    cover = column.cover else continue
    height = cover.height else continue
    for step in [-1, 1] {
      var index = source + step
      while labelled.get(index) is some(other) and can_share(column, cover, other) {
        edit neighbour = columns[index].cover else panic("only a column with cover can share")
        neighbour.height = max(height, neighbour.height else height)
        index += step
      }
    }
  }
}

fn can_share(column: Column, cover: Upright, other: Column) -> Bool {
  other.cover is some(neighbour)
    and neighbour.material == cover.material
    and neighbour.height is none
    and other.rows_of(neighbour) <= column.rows_of(cover)
}
