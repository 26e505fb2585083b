// Lengths and frequencies. Every length is a whole number of millimetres, so no verdict depends on
// how floating point rounds.

// This is 1,000 km, far beyond any line of sight. It keeps a product of two lengths inside an Int.
pub const max_length = 1_000_000_000

pub type Length = Int where 0 <= it <= max_length
pub type Elevation = Int where -max_length <= it <= max_length
pub type Kilohertz = Int where 1_000 <= it <= 1_000_000_000
pub type Percent = Int where 0 <= it <= 100
