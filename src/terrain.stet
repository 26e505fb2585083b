// What's in a side view, in true distances and heights. Distances run east from the drawing's left
// edge, and columns count from 0, as in the lines of the file.
import ./distances { Extent }
import ./heights { Bounds }
import ./mistakes { Span }
import ./units { Elevation, Length }

// The ground in one column.
pub data Station { column: Size, extent: Extent, ground: Bounds }

pub type Kind = ground | tree | roof

// The ground, tree or roof in one column, with the highest top that it could have.
pub data Feature { column: Size, kind: Kind, from: Length, to: Length, top: Elevation }
  where from <= to

// `foot` is the lowest that the ground under the mast could be, and `antenna` is at its top, which
// is drawn in the file's line `line`.
pub data Mast {
  name: Text,
  line: Size,
  column: Size,
  at: Length,
  foot: Elevation,
  antenna: Elevation,
}

pub fn Mast.height(self) -> Int { @antenna - @foot }

pub fn Mast.raised(self, metres: Size) -> Mast {
  Mast { ..self, antenna: @antenna + metres * units.metre }
}

// `span` is what's refused if the height is out of range.
pub fn elevation(height: Int, span: Span) -> Elevation {
  Elevation.of(height) else fail span.mistake("this comes out more than 1000 km up or down")
}
