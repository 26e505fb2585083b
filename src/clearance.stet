// The geometry of one radio path: how far it has to stay above an obstacle, and how much higher its
// ends must be to do so. All rounding is toward "blocked".
import ./units { Elevation, Kilohertz, Length, Percent }

const light_speed = 299_792_458  // in metres a second

// Twice the earth's radius, times the usual 4/3 for the way that air bends radio waves.
const effective_diameter = 16_989_333_333

// Sets the width of the clearance band. At d1 and d2 from the two ends, the band's radius is
// sqrt(factor * d1 * d2 / (d1 + d2)), as for a Fresnel zone whose wavelength is the factor. It's in
// micrometres, and 0 leaves the bare line of sight.
pub type BandFactor = Int where 0 <= it <= 300_000_000

// Returns the factor for a band that's `share` of the first Fresnel zone's radius.
pub fn band_factor(frequency: Kilohertz, share: Percent) -> BandFactor {
  claim (result - 1) * 10 * frequency < share * share * light_speed <= result * 10 * frequency

  (share * share * light_speed).ceil_div(10 * frequency)
}

// The straight line between two antennas, whose elevations are `west` and `east`.
pub data RadioPath { length: Length, west: Elevation, east: Elevation, band: BandFactor }
  where length > 0

// Something with a flat top, which reaches between two distances from the path's west end.
pub data Obstacle { from: Length, to: Length, top: Elevation } where from <= to

// Which antennas are raised.
pub type Ends = west | east | both

// The product of the distances to the two ends, which is greatest at the middle of the path.
type Centrality = Int where 0 <= it <= 250_000_000_000_000_000

fn RadioPath.centrality(self, at: Length) -> Centrality {
  require at <= @length

  at * (@length - at)
}

// How far the earth's curve lifts the ground toward the path.
fn bulge(centrality: Centrality) -> Int {
  claim (result - 1) * effective_diameter < centrality <= result * effective_diameter

  centrality.ceil_div(effective_diameter)
}

fn ceil_sqrt(square: Int) -> Int {
  require square >= 0
  claim result >= 0 and result * result >= square
  claim result == 0 or (result - 1) * (result - 1) < square

  root = square.isqrt()
  if root * root == square { root } else { root + 1 }
}

fn RadioPath.band_radius(self, centrality: Centrality) -> Int {
  claim result >= 0 and result * result * 1_000 * @length >= @band * centrality

  reach = centrality.ceil_div(@length)
  radius = ceil_sqrt((@band * reach).ceil_div(1_000))
  proof mul_monotonic(centrality, reach * @length, @band)
  radius
}

// How far the line has to be above anything that's `at` from its west end.
pub fn RadioPath.headroom(self, at: Length) -> Int {
  require at <= @length

  centrality = @centrality(at)
  bulge(centrality) + @band_radius(centrality)
}

// The headroom only grows toward the middle, and it's the same at equal distances from the two
// ends.
pub proof fn widest_at_the_middle(path: RadioPath, outer: Length, inner: Length) {
  require outer <= path.length, inner <= path.length
  require (2 * inner - path.length).abs() <= (2 * outer - path.length).abs()
  claim path.headroom(outer) <= path.headroom(inner)

  low = path.centrality(outer)
  high = path.centrality(inner)
  prove low <= high
  prove bulge(low) <= bulge(high)
  prove low.ceil_div(path.length) <= high.ceil_div(path.length)
  ceil_sqrt_grows(
    (path.band * low.ceil_div(path.length)).ceil_div(1_000),
    (path.band * high.ceil_div(path.length)).ceil_div(1_000),
  )
}

proof fn ceil_sqrt_grows(low: Int, high: Int) {
  require 0 <= low <= high <= Int.max_value()
  claim ceil_sqrt(low) <= ceil_sqrt(high)
}

// The line's elevation at one point, times the path's length, once `ends` are raised by `rise`.
spec fn line_at(path: RadioPath, ends: Ends, rise: Int, at: Int) -> Int {
  west = path.west + if ends == :east { 0 } else { rise }
  east = path.east + if ends == :west { 0 } else { rise }
  west * (path.length - at) + east * at
}

// Whether the path keeps its headroom over one point, once `ends` have been raised by `rise`.
pub spec fn clears(path: RadioPath, ends: Ends, rise: Int, at: Length, top: Int) -> Bool {
  at <= path.length and line_at(path, ends, rise, at) >= (top + path.headroom(at)) * path.length
}

pub spec fn clears_all(path: RadioPath, ends: Ends, rise: Int, obstacle: Obstacle) -> Bool {
  every at in obstacle.from..=obstacle.to { clears(path, ends, rise, at, obstacle.top) }
}

// Whether a rise is as much as is needed. Nothing meets a need of none.
pub spec fn meets(rise: Int, need: Int?) -> Bool { need is some(least) and rise >= least }

// Returns how far to raise `ends` for the line to be at least `level` high at one point. That's
// none if the point is right at the end that stays where it is.
fn RadioPath.rise_to_reach(self, ends: Ends, at: Length, level: Int) -> Int? {
  require at <= @length
  claim if ends == :both { result is not none }
  claim every rise: Int {
    if rise >= 0 {
      (line_at(self, ends, rise, at) >= level * @length) == meets(rise, result)
    }
  }

  shortfall = level * @length - (@west * (@length - at) + @east * at)
  if shortfall <= 0 { return 0 }
  leverage = match ends {
    :west => @length - at
    :east => at
    :both => @length
  }

  if leverage == 0 { none } else { shortfall.ceil_div(leverage) }
}

// The rise that meets two needs, if both can be met.
fn greater_rise(first: Int?, second: Int?) -> Int? { max(try first, try second) }

// A rise that's enough, and may be more than that. It takes the obstacle to need, all along, the
// headroom of its point nearest the path's middle.
fn RadioPath.rough_rise(self, ends: Ends, obstacle: Obstacle) -> Int? {
  require obstacle.to <= @length
  claim every rise: Int {
    if rise >= 0 and meets(rise, result) { clears_all(self, ends, rise, obstacle) }
  }

  widest = (@length / 2).clamp(obstacle.from, obstacle.to)
  level = obstacle.top + @headroom(widest)
  needed = greater_rise(
    @rise_to_reach(ends, obstacle.from, level),
    @rise_to_reach(ends, obstacle.to, level),
  )

  prove every rise: Int {
    every at in obstacle.from..=obstacle.to {
      if rise >= 0 and meets(rise, needed) { clears(self, ends, rise, at, obstacle.top) }
    }
  } by {
    widest_at_the_middle(self, at, widest)
    lowest_at_an_edge(self, ends, rise, obstacle.from, at, obstacle.to)
  }

  needed
}

proof fn lowest_at_an_edge(path: RadioPath, ends: Ends, rise: Int, from: Int, at: Int, to: Int) {
  require from <= at <= to
  claim line_at(path, ends, rise, at)
    >= min(line_at(path, ends, rise, from), line_at(path, ends, rise, to))
}

// The rise that clears the obstacle's first and last millimetre, which may be too little for those
// between them.
fn RadioPath.edge_rise(self, ends: Ends, obstacle: Obstacle) -> Int? {
  require obstacle.to <= @length
  claim if ends == :both { result is not none }
  claim every rise: Int {
    if rise >= 0 {
      meets(rise, result)
        == (clears(self, ends, rise, obstacle.from, obstacle.top)
          and clears(self, ends, rise, obstacle.to, obstacle.top))
    }
  }

  greater_rise(
    @rise_to_reach(ends, obstacle.from, obstacle.top + @headroom(obstacle.from)),
    @rise_to_reach(ends, obstacle.to, obstacle.top + @headroom(obstacle.to)),
  )
}

// Cuts the obstacle in two, unless there's nothing between its edges.
fn Obstacle.halves(self) -> (Obstacle, Obstacle)? {
  if @to - @from <= 1 { return none }
  middle = (@from + @to) / 2
  (Obstacle { ..self, to: middle }, Obstacle { ..self, from: middle })
}

// Returns how far to raise `ends` to clear the obstacle, or `at_least` if that's enough. That's
// none if it crowds the other antenna, so that only raising that one can help. It's what testing
// every millimetre would give, but a piece is only cut up if it might need more than has been
// found.
pub fn RadioPath.rise_to_clear(self, ends: Ends, obstacle: Obstacle, at_least: Int = 0) -> Int? {
  require obstacle.to <= @length, at_least >= 0
  claim if ends == :both { result is not none }
  claim if result is some(least) { least >= at_least }

  // A rise clears every millimetre of the obstacle if it's at least the result, and only then.
  claim every rise: Int {
    if rise >= at_least {
      clears_all(self, ends, rise, obstacle) == meets(rise, result)
    }
  }

  rough = @rough_rise(ends, obstacle)
  if rough is some(most) and most <= at_least { return at_least }
  least = max(at_least, try @edge_rise(ends, obstacle))
  if rough == least { return least }
  (west_half, east_half) = obstacle.halves() else return least
  @rise_to_clear(ends, east_half, try @rise_to_clear(ends, west_half, least))
}

// Whether the obstacle needs no rise. This stops at the first point that's in the band.
pub fn RadioPath.is_clear_of(self, obstacle: Obstacle) -> Bool {
  require obstacle.to <= @length
  claim result == clears_all(self, :both, 0, obstacle)

  if @rough_rise(:both, obstacle) == 0 { return true }
  if @edge_rise(:both, obstacle) != 0 { return false }
  (west_half, east_half) = obstacle.halves() else return true
  @is_clear_of(west_half) and @is_clear_of(east_half)
}

// A point that's cleared stays cleared when either antenna goes up.
pub proof fn higher_still_clears(path: RadioPath, higher: RadioPath, at: Length, top: Int) {
  require higher.length == path.length, higher.band == path.band
  require higher.west >= path.west, higher.east >= path.east
  require clears(path, :both, 0, at, top)
  claim clears(higher, :both, 0, at, top)
}

pub spec fn Ends.mirrored(self) -> Ends {
  match self {
    :west => :east
    :east => :west
    :both => :both
  }
}

// Seen from its other side, a point is cleared by the very same rises.
pub proof fn mirror_clears_the_same(
  path: RadioPath,
  mirror: RadioPath,
  ends: Ends,
  rise: Int,
  at: Length,
  top: Int,
) {
  require mirror == RadioPath { ..path, west: path.east, east: path.west }, at <= path.length
  claim clears(path, ends, rise, at, top)
    == clears(mirror, ends.mirrored(), rise, path.length - at, top)
}

// Whether a line of sight that's `gap` above a point keeps it out of the band, where the point is
// `near` and `far` from the two ends. This is the textbook rule, and shares nothing with the code:
// the earth bulges by near * far / (2 * 4/3 * its radius), and the band's radius is `share` percent
// of sqrt(wavelength * near * far / (near + far)).
pub spec fn is_out_of_band(frequency: Int, share: Int, near: Int, far: Int, gap: Int) -> Bool {
  room = gap - (3 * near * far).ceil_div(8 * 6_371_000_000)
  room >= 0
    and room * room * 10_000 * frequency * (near + far) >= share * share * 299_792_458 * near * far
}

// The headroom is at least what the textbook asks for.
pub proof fn headroom_is_enough(
  path: RadioPath,
  frequency: Kilohertz,
  share: Percent,
  at: Length,
  gap: Int,
) {
  require at <= path.length, path.band == band_factor(frequency, share), gap >= path.headroom(at)
  claim is_out_of_band(frequency, share, at, path.length - at, gap)

  centrality = path.centrality(at)
  radius = path.band_radius(centrality)
  room = gap - (3 * centrality).ceil_div(8 * 6_371_000_000)
  prove room >= radius
  prove room * room >= radius * radius
  mul_monotonic(path.band * centrality, room * room * 1_000 * path.length, 10 * frequency)
}
