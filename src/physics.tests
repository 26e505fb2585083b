// A plain model of a valley's links, in floating point. It's written from the rules in NOTES.md,
// and uses none of the program's code. Lengths are in millimetres.
import ./valleys { Valley }

// How a column is read. `top` is that of its ground, or of its tree or roof if it has one.
pub data Site { from: Int, middle: Int, to: Int, top: Int, antenna: Int? }

pub fn sites(valley: Valley) -> List<Site> {
  row_height = 10 * valley.setup.row
  halves = valley.halves.map(half => half else (5 * valley.setup.column))
  lowest = valley.cells.map(cell => cell.row).min() else panic("a valley has ground")
  List.filled_by(valley.cells.size, index => {
    cell = valley.cells[index]
    low = (cell.row - lowest) * row_height
    site = Site {
      from: halves[..2 * index].sum(),
      middle: halves[..2 * index + 1].sum(),
      to: halves[..2 * index + 2].sum(),
      top: low + row_height,
      antenna: none,
    }

    match cell.thing {
      :nothing => site
      :tree(rows) | :roof(rows) => Site { ..site, top: site.top + rows * row_height }
      :mast(rows) => Site { ..site, antenna: low + rows * row_height }
    }
  })
}

// The path between two masts. Its band is like a Fresnel zone of the given wavelength.
pub data Beam { west: Site, east: Site, wavelength: F64 }

pub fn beam(valley: Valley, west: Site, east: Site) -> Beam {
  share = F64(valley.setup.share) / 100.0
  Beam { west, east, wavelength: share * share * 299_792_458.0 / F64(valley.setup.kilohertz) }
}

// Returns how far a site reaches into the band, and the most that the program may make of that.
pub fn Beam.depth(self, site: Site) -> (F64, F64) {
  climb = F64((antenna(@east) - antenna(@west)).abs())
  piece = max(1.0 / 256.0, 1.0 / F64(@east.middle - @west.middle))

  // The program rounds the earth's curve, the band and the depth up to a millimetre each.
  (@deepest(site, 0.0), @deepest(site, 1.0) + climb * piece + 4.0)
}

fn antenna(site: Site) -> Int { site.antenna else panic("a link is between masts") }

// The depth is concave along the path, so a search that narrows in on its peak finds it.
fn Beam.deepest(self, site: Site, rounding: F64) -> F64 {
  var from = F64(max(site.from, @west.middle) - @west.middle)
  var to = F64(min(site.to, @east.middle) - @west.middle)
  at_edges = max(@depth_at(from, site.top, rounding), @depth_at(to, site.top, rounding))
  for _ in 0..30 {
    (left, right) = (from + (to - from) * 0.49, from + (to - from) * 0.51)
    if @depth_at(left, site.top, rounding) < @depth_at(right, site.top, rounding) {
      from = left
    } else {
      to = right
    }
  }

  max(at_edges, @depth_at(from, site.top, rounding))
}

// A `rounding` of 1 adds what the program's whole micrometres and millimetres can add to the band.
fn Beam.depth_at(self, near: F64, top: Int, rounding: F64) -> F64 {
  total = F64(@east.middle - @west.middle)
  far = total - near
  band = ((@wavelength + rounding / 1_000.0) * (near * far / total + rounding)).sqrt()
  bulge = near * far / (2.0 * 6_371_000_000.0 * 4.0 / 3.0)
  line = F64(antenna(@west)) + F64(antenna(@east) - antenna(@west)) * near / total
  F64(top) + bulge + band - line
}
