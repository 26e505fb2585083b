// Reads a file as side views, in true distances and heights.
import ./clearance { BandFactor }
import ./distances { Extent }
import ./heights { Bounds, Scale }
import ./labels
import ./marks
import ./mistakes { Span }
import ./sections { Section }
import ./sketch { Column, Sketch, Upright }
import ./terrain { Feature, Mast }
import ./units { Elevation, Length }

// The ground in one column.
pub data Station { column: Size, extent: Extent, ground: Bounds }

// The lists run from west to east.
pub data View {
  section: Section,
  stations: List<Station> = [],
  features: List<Feature> = [],
  masts: List<Mast> = [],
}

pub fn View.band(self) -> BandFactor {
  clearance.band_factor(@section.settings.frequency, @section.settings.share)
}

// The number of columns up to the east end of the ground.
pub fn View.width(self) -> Size { @stations[@stations.size - 1].column + 1 }

pub fn read(text: Str) -> List<View> {
  drafts = sections.split(text).map(read_section)
  mast_heights = written_mast_heights(drafts)
  drafts.map(draft => measure(draft, mast_heights))
}

data Draft { section: Section, drawing: Sketch, extents: List<Extent> }

fn read_section(section: Section) -> Draft {
  drawn = marks.read(section.first_line, section.lines.map(line => line[..]))
  var drawing = sketch.assemble(drawn, mistakes.cell(section.first_line, 0))
  labels.attach(edit drawing, drawn)
  extents = distances.restore(drawing, drawn, section.settings.column_width)
  Draft { section, drawing, extents }
}

// A name means the same mast in every view, so a height that's written once holds in all of them.
fn written_mast_heights(drafts: [Draft]) -> Map<Text, Length> {
  var written = Map<Text, Length>()
  for draft in drafts {
    for column in draft.drawing.columns {
      (some(mast), some(name)) = (column.mast, column.mast_name) else continue
      height = mast.height else continue
      if written.get_or_insert(name, height) != height {
        fail mast.span.mistake("{name} has a different height in an earlier view")
      }
    }
  }

  written
}

fn measure(draft: Draft, mast_heights: Map<Text, Length>) -> View {
  row_height = draft.section.settings.row_height
  scale = heights.scale_of(draft.drawing.columns, row_height)
  var view = View { section: draft.section }
  for index, ground in heights.restore(draft.drawing.columns, row_height) {
    column = draft.drawing.columns[index]
    extent = draft.extents[index]
    number = column.number()
    view.stations.push(Station { column: number, extent, ground })

    top = elevation(ground.high, column.ground.span)
    feature = Feature { column: number, kind: :ground, from: extent.from, to: extent.to, top }
    view.features.push(feature)
    if column.cover is some(cover) {
      view.features.push(Feature {
        ..feature,
        kind: if cover.material == :tree { :tree } else { :roof },
        top: elevation(cover_top(column, cover, ground, row_height, scale), cover.span),
      })
    }

    (some(mast), some(name)) = (column.mast, column.mast_name) else continue
    height = mast_heights.get(name) else (column.rows_of(mast) * row_height)
    view.masts.push(Mast {
      name,
      column: number,
      at: extent.middle,
      foot: elevation(ground.low, mast.span),
      antenna: elevation(ground.low + height, mast.span),
    })
  }

  view
}

// A tree or a roof with no written height reaches the top of its highest character. That's measured
// from the ground's lowest bound too, since a label can leave the ground's own row empty. The
// labels elsewhere in the view may allow that character's row to be higher still.
fn cover_top(
  column: Column,
  cover: Upright,
  ground: Bounds,
  row_height: Length,
  scale: Scale?,
) -> Int {
  if cover.height is some(written) { return ground.high + written }
  top = column.rows_of(cover) * row_height + max(ground.high, ground.low + row_height)
  rows = scale else return top
  max(top, rows.top(column.bottom_level() + column.rows_of(cover)))
}

fn elevation(height: Int, span: Span) -> Elevation {
  Elevation.of(height) else fail span.mistake("this comes out more than 1000 km up or down")
}
