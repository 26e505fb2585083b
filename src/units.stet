// Lengths and frequencies. Every length is a whole number of millimetres, so no verdict depends on
// how floating point rounds.

pub const metre = 1_000

// This is 1,000 km, far beyond any line of sight. It keeps a product of two lengths inside an Int.
pub const max_length = 1_000_000_000

pub type Length = Int where 0 <= it <= max_length
pub type Elevation = Int where -max_length <= it <= max_length
pub type Kilohertz = Int where 1_000 <= it <= 1_000_000_000
pub type Percent = Int where 0 <= it <= 100

type Metres = Decimal(2)
type Kilometres = Decimal(5)
type Megahertz = Decimal(3)
type Gigahertz = Decimal(6)

// Reads a text such as "-12.5 m". Lengths are written to the centimetre at most.
pub fn parse_elevation(text: Str) -> Elevation? {
  number = (try text.strip_suffix("m")).trim_end()

  // Even a third place of 0 is refused, since 2.500m may well mean 2500 m.
  if number.cut('.').1 is some(places) and places.size > 2 { return none }
  metres = try Metres.read(number)
  Elevation.of(try metres.units.checked_mul(10))
}

// Reads a text such as "300m" or "2.4 km", which has to be more than 0.
pub fn parse_length(text: Str) -> Length? {
  millimetres = if text.strip_suffix("km") is some(number) {
    try (try Kilometres.read(number.trim_end())).units.checked_mul(10)
  } else {
    try parse_elevation(text)
  }

  if millimetres > 0 { Length.of(millimetres) } else { none }
}

pub fn parse_frequency(text: Str) -> Kilohertz? {
  if text.strip_suffix("GHz") is some(number) {
    return Kilohertz.of((try Gigahertz.read(number.trim_end())).units)
  }

  Kilohertz.of((try Megahertz.read((try text.strip_suffix("MHz")).trim_end())).units)
}

pub fn parse_percent(text: Str) -> Percent? {
  Percent.of(try (try text.strip_suffix("%")).trim_end().to_int())
}

// Writes millimetres as metres, with nothing rounded away.
pub fn metres(millimetres: Int) -> Text { "{thousandths(millimetres)} m" }

// Writes a distance of a kilometre or more to the nearest metre, and a shorter one to a tenth.
pub fn distance(millimetres: Length) -> Text {
  if millimetres < 1_000_000 { return metres((millimetres + 50) / 100 * 100) }
  "{thousandths((millimetres + 500) / 1_000)} km"
}

pub fn frequency(kilohertz: Kilohertz) -> Text {
  if kilohertz < 1_000_000 { return "{thousandths(kilohertz)} MHz" }
  "{Gigahertz.units(kilohertz).text().without_trailing_zeros()} GHz"
}

type Thousandths = Decimal(3)

fn thousandths(count: Int) -> Text { Thousandths.units(count).text().without_trailing_zeros() }
