// Gives each written name and height to the thing that it's about. Above the line, a label belongs
// to what it rests on. Below the line, a height belongs to the ground over its first character.
import ./marks { HeightLabel, Marks, Word }
import ./mistakes { Span }
import ./sketch { Column, Cover, CoverKind, Sketch }
import ./units { Length }

pub fn attach(edit drawing: Sketch, drawn: Marks) {
  proved require every column in drawing.columns { sketch.is_bare(column) }
  claim only_adds(old drawing.columns, drawing.columns)
  claim if succeeds {
    keeps_labels(drawing, drawn) and has_distinct_names(drawing.columns)
  }

  var used = Set<HeightLabel>()
  for word in drawn.words {
    invariant only_adds(old drawing.columns, drawing.columns)

    if is_underground(drawing, word.span) { continue }  // It's a place name, for people to read.

    // Only a space joins a name to its height. In Dale/820m or Ash*18m, the label stands alone.
    height = drawn.heights.first_where(label => {
      follows(label, word)
        and not is_drawn_at(drawn, word.span.line, word.span.last + 1)
        and not is_underground(drawing, label.span)
    })

    spec before = drawing
    name_mast(edit drawing, word, height)
    proof still_kept(before, drawing, drawn)
    if height is some(label) { used.add(label) }
  }

  for column in drawing.columns {
    if column.mast is some(mast) and column.mast_name is none {
      fail mast.span.mistake("this mast needs a name, written just above it")
    }
  }

  for label in drawn.heights {
    invariant every each in used { is_kept(drawing, drawn, each) }
    invariant has_no_stray_labels(drawing, drawn)

    if used.has(label) { continue }
    spec before = drawing
    if is_underground(drawing, label.span) {
      label_ground(edit drawing, label)
    } else {
      label_cover(edit drawing, label)
    }

    proof still_kept(before, drawing, drawn)
  }
}

// Whether every written height is held by what it's about, every word is a mast's name or a place
// name, every mast has a name, and no tree or roof has a label that wasn't written on it.
pub spec fn keeps_labels(drawing: Sketch, drawn: Marks) -> Bool {
  (every label in drawn.heights { is_kept(drawing, drawn, label) })
    and has_no_stray_labels(drawing, drawn)
    and (every column in drawing.columns { column.mast is none or column.mast_name is not none })
    and every word in drawn.words {
      is_under_line(drawing, word.span) or is_a_name(drawing, word)
    }
}

// A height is about one kind of thing: the ground, trees, roofs or a mast.
spec fn is_kept(drawing: Sketch, drawn: Marks, label: HeightLabel) -> Bool {
  if is_under_line(drawing, label.span) { return is_on_ground(drawing, label) }
  is_on_covers(drawing, label) or any word in drawn.words {
    is_on_mast(drawing, word, label) and is_open_between(drawn, word.span, label.span)
  }
}

// Whether no ground, tree, roof or mast is drawn between two marks in one line.
spec fn is_open_between(drawn: Marks, west: Span, east: Span) -> Bool {
  (every stroke in drawn.strokes { not is_between(west, stroke.span, east) })
    and every piece in drawn.pieces { not is_between(west, piece.span, east) }
}

spec fn is_between(west: Span, middle: Span, east: Span) -> Bool {
  middle.line == west.line and west.last < middle.first < east.first
}

spec fn is_on_ground(drawing: Sketch, label: HeightLabel) -> Bool {
  index = label.span.first - drawing.columns[0].number()
  0 <= index < drawing.columns.size and drawing.columns[index].ground_height == label.height
}

// Whether the label rests on some trees or on some roofs, and all of them have its height.
spec fn is_on_covers(drawing: Sketch, label: HeightLabel) -> Bool {
  any first, owner in drawing.columns {
    is_resting(drawing, label.span, first) and every index, column in drawing.columns {
      if is_resting(drawing, label.span, index) and column.upper() is some(cover) {
        column.upper_kind() == owner.upper_kind()
          and cover.label is some(height)
          and height == label.height
      }
    }
  }
}

// Whether the label comes right after the word and rests on no tree or roof, and the mast of that
// name has its height.
spec fn is_on_mast(drawing: Sketch, word: Word, label: HeightLabel) -> Bool {
  word.span.line == label.span.line
    and word.span.last + 2 == label.span.first
    and (every index in 0..drawing.columns.size { not is_resting(drawing, label.span, index) })
    and any column in drawing.columns {
      column.mast_name == word.text
        and column.mast is some(mast)
        and mast.height is some(height)
        and height == label.height
    }
}

// Whether the span is right on top of this column's tree or roof.
spec fn is_resting(drawing: Sketch, span: Span, index: Int) -> Bool {
  crosses(drawing, span, index) and drawing.columns.get(index)?.upper()?.span.line == span.line + 1
}

spec fn has_no_stray_labels(drawing: Sketch, drawn: Marks) -> Bool {
  every index, column in drawing.columns {
    every kind: CoverKind {
      column.cover(kind)?.label is none or is_labelled(drawing, drawn, kind, index)
    }
  }
}

// Whether the label, on the column `source`, is the nearest one on that side of an unlabelled tree
// or roof, in the same wood or building. That runs on through every column that has its kind at any
// height, and through any that has a mast. A wood also runs through a wooded break.
pub spec fn is_nearest_label(
  drawing: Sketch,
  drawn: Marks,
  label: HeightLabel,
  kind: CoverKind,
  source: Int,
  index: Int,
) -> Bool {
  labels_cover(drawing, drawn, label, kind, source)
    and index != source
    and every other in min(source, index)..=max(source, index) {
      drawing.columns.get(other) is some(column)
        and (column.cover(kind) is not none
          or column.mast is not none
          or (kind == :tree and column.wood is not none))
        and (other == source or not is_labelled(drawing, drawn, kind, other))
    }
}

// Whether a label rests on the column's tree, or on its roof.
pub spec fn is_labelled(drawing: Sketch, drawn: Marks, kind: CoverKind, index: Int) -> Bool {
  any label in drawn.heights { labels_cover(drawing, drawn, label, kind, index) }
}

spec fn labels_cover(
  drawing: Sketch,
  drawn: Marks,
  label: HeightLabel,
  kind: CoverKind,
  index: Int,
) -> Bool {
  drawn.heights.has(label)
    and not is_under_line(drawing, label.span)
    and is_resting(drawing, label.span, index)
    and drawing.columns.get(index)?.upper_kind() == kind
}

pub spec fn has_distinct_names(columns: [Column]) -> Bool {
  every east in 0..columns.size {
    every west in 0..east {
      columns[west].mast_name is none or columns[west].mast_name != columns[east].mast_name
    }
  }
}

spec fn is_a_name(drawing: Sketch, word: Word) -> Bool {
  any column in drawing.columns {
    column.mast_name == word.text and column.mast?.span.line == word.span.line + 1
  }
}

spec fn is_under_line(drawing: Sketch, span: Span) -> Bool {
  any index, column in drawing.columns {
    crosses(drawing, span, index) and span.line > column.ground.span.line
  }
}

spec fn crosses(drawing: Sketch, span: Span, index: Int) -> Bool {
  span.first <= drawing.columns[0].number() + index <= span.last
}

// Whether all that's changed is that some names and heights have been filled in.
pub spec fn only_adds(before: [Column], after: [Column]) -> Bool {
  after.size == before.size and every index in 0..before.size {
    (was, now) = (before[index], after[index])
    now.ground == was.ground
      and now.wood == was.wood
      and (was.ground_height is none or now.ground_height == was.ground_height)
      and (was.mast_name is none or now.mast_name == was.mast_name)
      and now.mast?.span == was.mast?.span
      and (was.mast?.height is none or now.mast == was.mast)
      and every kind: CoverKind { only_adds_label(was.cover(kind), now.cover(kind)) }
  }
}

spec fn only_adds_label(before: Cover?, after: Cover?) -> Bool {
  was = before else return after is none
  after is some(now)
    and now == Cover { ..was, label: now.label }
    and (was.label is none or now.label == was.label)
}

// What has been attached stays attached.
proof fn still_kept(before: Sketch, after: Sketch, drawn: Marks) {
  require only_adds(before.columns, after.columns)
  claim every span: Span { is_under_line(after, span) == is_under_line(before, span) }
  claim every word: Word {
    if is_a_name(before, word) { is_a_name(after, word) }
  }

  claim every label: HeightLabel {
    if is_kept(before, drawn, label) { is_kept(after, drawn, label) }
  }
}

// The labels stay with their owners when the other trees and roofs get their heights.
pub proof fn labels_stay(before: Sketch, after: Sketch, drawn: Marks) {
  require keeps_labels(before, drawn), sketch.only_fills_in(before.columns, after.columns)
  claim keeps_labels(after, drawn)

  prove every index, column in after.columns {
    was = before.columns[index]
    column.upper_kind() == was.upper_kind()
      and column.upper()?.span == was.upper()?.span
      and column.upper()?.label == was.upper()?.label
  }

  prove every span: Span { is_under_line(after, span) == is_under_line(before, span) }
  prove every label in drawn.heights {
    if is_on_covers(before, label) { is_on_covers(after, label) }
  }

  prove every label in drawn.heights {
    every word in drawn.words {
      if is_on_mast(before, word, label) { is_on_mast(after, word, label) }
    }
  }
}

fn follows(label: HeightLabel, word: Word) -> Bool {
  label.span.line == word.span.line and label.span.first == word.span.last + 2
}

fn is_drawn_at(drawn: Marks, line: Size, column: Int) -> Bool {
  drawn.strokes.any(stroke => stroke.span.line == line and stroke.span.first == column)
    or drawn.pieces.any(piece => piece.span.line == line and piece.span.first == column)
}

// Returns the indexes of the columns that a span passes through.
fn columns_of(drawing: Sketch, span: Span) -> List<Size> {
  claim every index in result {
    index < drawing.columns.size and crosses(drawing, span, index)
  }

  claim every index in 0..drawing.columns.size {
    if crosses(drawing, span, index) { result.has(index) }
  }

  var indexes = List<Size>()
  for number in span.first..=span.last {
    if drawing.index_of(number) is some(index) { indexes.push(index) }
  }

  indexes
}

fn is_underground(drawing: Sketch, span: Span) -> Bool {
  claim result == is_under_line(drawing, span)

  columns_of(drawing, span).any(index => span.line > drawing.columns[index].ground.span.line)
}

fn rests_on(span: Span, top: Span?) -> Bool { top?.line == span.line + 1 }

fn covers_under(drawing: Sketch, span: Span) -> List<Size> {
  columns_of(drawing, span).filter(index => rests_on(span, drawing.columns[index].upper()?.span))
}

fn set_height(edit height: Length?, label: HeightLabel) {
  if height is not none { panic("labels in one line can't overlap") }
  height =
    Length.of(label.height) else fail label.span.mistake("only the ground's height can be negative")
}

fn name_mast(edit drawing: Sketch, word: Word, height: HeightLabel?) {
  claim only_adds(old drawing.columns, drawing.columns)
  claim every index, column in drawing.columns {
    every kind: CoverKind {
      column.cover(kind) == (old drawing.columns)[index].cover(kind)
    }
  }

  claim if has_distinct_names(old drawing.columns) { has_distinct_names(drawing.columns) }
  claim if succeeds { is_a_name(drawing, word) }
  claim if succeeds and height is some(label) and follows(label, word) {
    is_on_mast(drawing, word, label)
  }

  caption = Span { ..word.span, last: height?.span.last else word.span.last }
  under = columns_of(drawing, caption)
    .filter(index => rests_on(caption, drawing.columns[index].mast?.span))
  [index] =
    under else fail caption.mistake("'{word.text}' has to rest on the top of exactly one mast")

  if drawing.columns.any(column => column.mast_name == word.text) {
    fail caption.mistake("this view already has a mast called {word.text}")
  }

  if drawing.columns[index].mast_name is not none { panic("captions in one line can't overlap") }
  drawing.columns[index].mast_name = word.text
  label = height else return
  if not covers_under(drawing, label.span).is_empty() {
    fail label.span.mistake("this could be the height of {word.text}, or of what it rests on")
  }

  edit mast = drawing.columns[index].mast else panic("the caption rests on a mast")
  set_height(edit mast.height, label)
}

fn label_ground(edit drawing: Sketch, label: HeightLabel) {
  claim only_adds(old drawing.columns, drawing.columns)
  claim if succeeds { is_on_ground(drawing, label) }

  index = drawing.index_of(label.span.first)
    else fail label.span.mistake("a height has to start under the ground that it's for")

  edit column = drawing.columns[index]
  if column.ground_height is not none {
    fail label.span.mistake("this column already has a height")
  }

  column.ground_height = label.height
}

fn label_cover(edit drawing: Sketch, label: HeightLabel) {
  claim only_adds(old drawing.columns, drawing.columns)
  claim if succeeds { is_on_covers(drawing, label) }
  claim every index, column in drawing.columns {
    every kind: CoverKind {
      column.cover(kind) == (old drawing.columns)[index].cover(kind)
        or (is_resting(drawing, label.span, index) and column.upper_kind() == kind)
    }
  }

  under = covers_under(drawing, label.span)
  if under.is_empty() {
    fail label.span.mistake(
      "this rests on no tree or roof, and the ground's height goes under the line"
    )
  }

  kind = drawing.columns[under[0]].upper_kind()
  if under.any(index => drawing.columns[index].upper_kind() != kind) {
    fail label.span.mistake("this rests on a tree and a roof, and could be the height of either")
  }

  for done, index in under {
    invariant every earlier in under[..done] {
      drawing.columns[earlier].upper()?.label is some(height) and height == label.height
    }

    edit cover = drawing.columns[index].upper() else panic("the label rests on a tree or a roof")
    set_height(edit cover.label, label)
  }
}
