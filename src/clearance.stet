// The geometry of one radio path: how far it has to stay above an obstacle, and how much higher its
// ends must be to do so. All rounding is toward "blocked".
import ./units { Elevation, Kilohertz, Length, Percent }

const light_speed = 299_792_458  // in metres a second

// Twice the earth's radius, times the usual 4/3 for the way that air bends radio waves.
const effective_diameter = 16_989_333_333

// A long obstacle is tested in pieces that are no longer than the path divided by this.
const pieces_per_path = 256

// Sets the width of the clearance band. At d1 and d2 from the two ends, the band's radius is
// sqrt(factor * d1 * d2 / (d1 + d2)), as for a Fresnel zone whose wavelength is the factor. It's in
// micrometres, and 0 leaves the bare line of sight.
pub type BandFactor = Int where 0 <= it <= 300_000_000

// Returns the factor for a band that's `share` of the first Fresnel zone's radius.
pub fn band_factor(frequency: Kilohertz, share: Percent) -> BandFactor {
  claim (result - 1) * 10 * frequency < share * share * light_speed <= result * 10 * frequency

  (share * share * light_speed).ceil_div(10 * frequency)
}

// The straight line between two antennas, whose elevations are `west` and `east`.
pub data RadioPath { length: Length, west: Elevation, east: Elevation, band: BandFactor }
  where length > 0

// Something with a flat top, which reaches between two distances from the path's west end.
pub data Obstacle { from: Length, to: Length, top: Elevation } where from <= to

// Which antennas are raised.
pub type Ends = west | east | both

// The product of the distances to the two ends, which is greatest at the middle of the path.
type Centrality = Int where 0 <= it <= 250_000_000_000_000_000

fn RadioPath.centrality(self, at: Length) -> Centrality {
  require at <= @length

  at * (@length - at)
}

// How far the earth's curve lifts the ground toward the path.
fn bulge(centrality: Centrality) -> Int {
  claim (result - 1) * effective_diameter < centrality <= result * effective_diameter

  centrality.ceil_div(effective_diameter)
}

fn ceil_sqrt(square: Int) -> Int {
  require square >= 0
  claim result >= 0 and result * result >= square
  claim result == 0 or (result - 1) * (result - 1) < square

  root = square.isqrt()
  if root * root == square { root } else { root + 1 }
}

fn RadioPath.band_radius(self, centrality: Centrality) -> Int {
  claim result >= 0 and result * result * 1_000 * @length >= @band * centrality

  reach = centrality.ceil_div(@length)
  radius = ceil_sqrt((@band * reach).ceil_div(1_000))
  proof mul_monotonic(centrality, reach * @length, @band)
  radius
}

// How far the line has to be above anything that's `at` from its west end.
pub fn RadioPath.headroom(self, at: Length) -> Int {
  require at <= @length

  centrality = @centrality(at)
  bulge(centrality) + @band_radius(centrality)
}

// The headroom only grows toward the middle, and it's the same at equal distances from the two
// ends.
pub proof fn widest_at_the_middle(path: RadioPath, outer: Length, inner: Length) {
  require outer <= path.length, inner <= path.length
  require (2 * inner - path.length).abs() <= (2 * outer - path.length).abs()
  claim path.headroom(outer) <= path.headroom(inner)

  low = path.centrality(outer)
  high = path.centrality(inner)
  prove low <= high
  prove bulge(low) <= bulge(high)
  prove low.ceil_div(path.length) <= high.ceil_div(path.length)
  ceil_sqrt_grows(
    (path.band * low.ceil_div(path.length)).ceil_div(1_000),
    (path.band * high.ceil_div(path.length)).ceil_div(1_000),
  )
}

proof fn ceil_sqrt_grows(low: Int, high: Int) {
  require 0 <= low <= high <= Int.max_value()
  claim ceil_sqrt(low) <= ceil_sqrt(high)
}

// The line's elevation at one point, times the path's length, once `ends` are raised by `rise`.
spec fn line_at(path: RadioPath, ends: Ends, rise: Int, at: Int) -> Int {
  west = path.west + if ends == :east { 0 } else { rise }
  east = path.east + if ends == :west { 0 } else { rise }
  west * (path.length - at) + east * at
}

// Whether the path keeps its headroom over one point, once `ends` have been raised by `rise`.
pub spec fn clears(path: RadioPath, ends: Ends, rise: Int, at: Length, top: Int) -> Bool {
  at <= path.length and line_at(path, ends, rise, at) >= (top + path.headroom(at)) * path.length
}

pub spec fn clears_all(path: RadioPath, ends: Ends, rise: Int, obstacle: Obstacle) -> Bool {
  every at in obstacle.from..=obstacle.to { clears(path, ends, rise, at, obstacle.top) }
}

// Whether a rise is as much as is needed. Nothing meets a need of none.
pub spec fn meets(rise: Int, need: Int?) -> Bool { need is some(least) and rise >= least }

// Returns how far to raise `ends` for the line to be at least `level` high at one point. That's
// none if the point is right at the end that stays where it is.
fn RadioPath.rise_to_reach(self, ends: Ends, at: Length, level: Int) -> Int? {
  require at <= @length
  claim if result is some(least) {
    every rise: Int {
      if rise >= least { line_at(self, ends, rise, at) >= level * @length }
    }
  }

  shortfall = level * @length - (@west * (@length - at) + @east * at)
  if shortfall <= 0 { return 0 }
  leverage = match ends {
    :west => @length - at
    :east => at
    :both => @length
  }

  if leverage == 0 { none } else { shortfall.ceil_div(leverage) }
}

// The rise that meets two needs, if both can be met.
pub fn greater_rise(first: Int?, second: Int?) -> Int? { max(try first, try second) }

// Takes the obstacle to need, all along, the headroom of its point nearest the path's middle.
fn RadioPath.rough_rise(self, ends: Ends, obstacle: Obstacle) -> Int? {
  require obstacle.to <= @length
  claim if ends == :both { result is not none }
  claim if result is some(least) { least >= 0 and suffices(self, ends, least, obstacle) }

  widest = (@length / 2).clamp(obstacle.from, obstacle.to)
  level = obstacle.top + @headroom(widest)
  needed = greater_rise(
    @rise_to_reach(ends, obstacle.from, level),
    @rise_to_reach(ends, obstacle.to, level),
  )

  least = try needed
  prove every rise: Int {
    every at in obstacle.from..=obstacle.to {
      if rise >= least { clears(self, ends, rise, at, obstacle.top) }
    }
  } by {
    widest_at_the_middle(self, at, widest)
    lowest_at_an_edge(self, ends, rise, obstacle.from, at, obstacle.to)
  }

  least
}

proof fn lowest_at_an_edge(path: RadioPath, ends: Ends, rise: Int, from: Int, at: Int, to: Int) {
  require from <= at <= to
  claim line_at(path, ends, rise, at)
    >= min(line_at(path, ends, rise, from), line_at(path, ends, rise, to))
}

// Whether any rise of at least `least` clears every point of the obstacle.
pub spec fn suffices(path: RadioPath, ends: Ends, least: Int, obstacle: Obstacle) -> Bool {
  every rise: Int {
    every at in obstacle.from..=obstacle.to {
      if rise >= least { clears(path, ends, rise, at, obstacle.top) }
    }
  }
}

// Returns how far to raise `ends` to clear the obstacle, which is 0 if it's cleared already. That's
// none if it crowds the other antenna, so that only raising that one can help.
pub fn RadioPath.rise_to_clear(self, ends: Ends, obstacle: Obstacle) -> Int? {
  require obstacle.to <= @length
  claim if ends == :both { result is not none }
  claim if result is some(least) { least >= 0 and suffices(self, ends, least, obstacle) }
  claim result == rise_by_pieces(self, ends, obstacle)

  // A rise clears every millimetre of the obstacle if it's at least the result, and only then.
  claim every rise: Int {
    if rise >= 0 {
      clears_all(self, ends, rise, obstacle) == meets(rise, result)
    }
  }

  rough = @rough_rise(ends, obstacle)
  width = obstacle.to - obstacle.from
  if rough == 0 or width <= 1 or width * pieces_per_path <= @length { return rough }

  // The halves of an odd width overlap, so that a mirrored obstacle is cut at the mirrored places.
  half = width.ceil_div(2)
  greater_rise(
    @rise_to_clear(ends, Obstacle { ..obstacle, to: obstacle.from + half }),
    @rise_to_clear(ends, Obstacle { ..obstacle, from: obstacle.to - half }),
  )
}

// What `rise_to_clear` returns, in a form that lets a proof compare two calls.
pub spec fn rise_by_pieces(path: RadioPath, ends: Ends, obstacle: Obstacle) -> Int? {
  claim if result is some(least) { least >= 0 }
  decreases obstacle.to - obstacle.from

  if obstacle.to > path.length { return none }
  rough = path.rough_rise(ends, obstacle)
  width = obstacle.to - obstacle.from
  if rough == 0 or width <= 1 or width * pieces_per_path <= path.length { return rough }
  (west_half, east_half) = halves_of(obstacle)
  max(try rise_by_pieces(path, ends, west_half), try rise_by_pieces(path, ends, east_half))
}

spec fn halves_of(obstacle: Obstacle) -> (Obstacle, Obstacle) {
  half = (obstacle.to - obstacle.from).ceil_div(2)
  (
    Obstacle { ..obstacle, to: obstacle.from + half },
    Obstacle { ..obstacle, from: obstacle.to - half },
  )
}

// An obstacle that's cleared stays cleared when either antenna goes up.
pub proof fn higher_still_clears(path: RadioPath, higher: RadioPath, obstacle: Obstacle) {
  require higher.length == path.length, higher.band == path.band
  require higher.west >= path.west, higher.east >= path.east
  require rise_by_pieces(path, :both, obstacle) == 0
  claim rise_by_pieces(higher, :both, obstacle) == 0
  decreases obstacle.to - obstacle.from

  if path.rough_rise(:both, obstacle) == 0 {
    widest = (path.length / 2).clamp(obstacle.from, obstacle.to)
    level = obstacle.top + path.headroom(widest)
    higher_still_reaches(path, higher, obstacle.from, level)
    higher_still_reaches(path, higher, obstacle.to, level)
  } else {
    higher_still_clears(path, higher, halves_of(obstacle).0)
    higher_still_clears(path, higher, halves_of(obstacle).1)
  }
}

proof fn higher_still_reaches(path: RadioPath, higher: RadioPath, at: Length, level: Int) {
  require higher.length == path.length, higher.west >= path.west, higher.east >= path.east
  require at <= path.length, line_at(path, :both, 0, at) >= level * path.length
  claim line_at(higher, :both, 0, at) >= level * path.length
}

pub spec fn Ends.mirrored(self) -> Ends {
  match self {
    :west => :east
    :east => :west
    :both => :both
  }
}

// Seen from its other side, an obstacle needs the very same rise.
pub proof fn mirror_needs_the_same(
  path: RadioPath,
  mirror: RadioPath,
  ends: Ends,
  obstacle: Obstacle,
  image: Obstacle,
) {
  require mirror == RadioPath { ..path, west: path.east, east: path.west },
    obstacle.to <= path.length
  require image.from == path.length - obstacle.to,
    image.to == path.length - obstacle.from,
    image.top == obstacle.top
  claim rise_by_pieces(path, ends, obstacle) == rise_by_pieces(mirror, ends.mirrored(), image)
  decreases obstacle.to - obstacle.from

  widest = (path.length / 2).clamp(obstacle.from, obstacle.to)
  image_widest = (path.length / 2).clamp(image.from, image.to)
  prove path.centrality(widest) == mirror.centrality(image_widest)
  prove path.headroom(widest) == mirror.headroom(image_widest)
  level = obstacle.top + path.headroom(widest)
  prove path.rise_to_reach(ends, obstacle.from, level)
    == mirror.rise_to_reach(ends.mirrored(), image.to, level)
  prove path.rise_to_reach(ends, obstacle.to, level)
    == mirror.rise_to_reach(ends.mirrored(), image.from, level)
  if obstacle.to - obstacle.from > 1 {
    mirror_needs_the_same(path, mirror, ends, halves_of(obstacle).0, halves_of(image).1)
    mirror_needs_the_same(path, mirror, ends, halves_of(obstacle).1, halves_of(image).0)
  }
}

// Whether a line of sight that's `gap` above a point keeps it out of the band, where the point is
// `near` and `far` from the two ends. This is the textbook rule, and shares nothing with the code:
// the earth bulges by near * far / (2 * 4/3 * its radius), and the band's radius is `share` percent
// of sqrt(wavelength * near * far / (near + far)).
pub spec fn is_out_of_band(frequency: Int, share: Int, near: Int, far: Int, gap: Int) -> Bool {
  room = gap - (3 * near * far).ceil_div(8 * 6_371_000_000)
  room >= 0
    and room * room * 10_000 * frequency * (near + far) >= share * share * 299_792_458 * near * far
}

// The headroom is at least what the textbook asks for.
pub proof fn headroom_is_enough(
  path: RadioPath,
  frequency: Kilohertz,
  share: Percent,
  at: Length,
  gap: Int,
) {
  require at <= path.length, path.band == band_factor(frequency, share), gap >= path.headroom(at)
  claim is_out_of_band(frequency, share, at, path.length - at, gap)

  centrality = path.centrality(at)
  radius = path.band_radius(centrality)
  room = gap - (3 * centrality).ceil_div(8 * 6_371_000_000)
  prove room >= radius
  prove room * room >= radius * radius
  mul_monotonic(path.band * centrality, room * room * 1_000 * path.length, 10 * frequency)
}
