// Reads one drawing as far as it can be read alone. A mast's height may be written in another, so
// views.stet measures the drafts only once it has them all.
import ./covers
import ./distances { Extent }
import ./floors
import ./labels
import ./marks { Marks }
import ./mistakes
import ./sections { Section }
import ./sketch { Sketch }
import ./trees
import ./woods

// One drawing, with its labels attached and its distances restored.
pub type Draft {
  pub readonly section: Section,
  pub readonly drawn: ProofOnly<Marks>,
  pub readonly drawing: Sketch,
  pub readonly extents: List<Extent>,
}
  claim @extents.size == @drawing.columns.size and distances.are_end_to_end(@extents)
  claim sketch.keeps_marks(@drawing.columns, @drawn)
  claim woods.are_marked(@drawing.columns, @drawn.breaks)
  claim labels.keeps_labels(@drawing, @drawn) and floors.are_floored(@drawing.columns)
  claim every column in @drawing.columns { trees.follows(column, @section.settings.tree_height) }
  claim labels.has_distinct_names(@drawing.columns)
  claim distances.keeps_distances(@drawing, @drawn, @extents)

pub fn read(section: Section) -> Draft {
  claim if succeeds {
    result.section == section and result.drawn == marks_of(section)
  }

  drawn = marks_of(section)
  var drawing = sketch.assemble(drawn, mistakes.cell(section.first_line, 0))
  woods.mark(edit drawing, drawn.breaks)
  spec marked = drawing.columns
  labels.attach(edit drawing, drawn)
  spec attached = drawing
  covers.fill_in_heights(edit drawing.columns, section.settings.tree_height)
  proof labels.labels_stay(attached, drawing, drawn)
  proof woods.marks_stay(marked, drawing.columns, drawn.breaks)
  extents = distances.restore(drawing, drawn, section.settings.column_width)
  Draft { section, drawn: proof_only(drawn), drawing, extents }
}

pub fn marks_of(section: Section) -> Marks {
  marks.read(section.first_line, section.lines.map(line => line[..]))
}
