const metre = 1_000
const km = 1_000_000

fn level_path(length: Length, height: Elevation, band: BandFactor) -> RadioPath {
  RadioPath { length, west: height, east: height, band }
}

test "headroom matches the textbook figures" {
  // The first Fresnel zone of a 10 km path at 2.4 GHz is 17.67 m in radius, over a 1.47 m bulge.
  expect level_path(10 * km, 0, band_factor(2_400_000, 100)).headroom(5 * km) == 17_672 + 1_472
  expect level_path(10 * km, 0, band_factor(2_400_000, 60)).headroom(5 * km) == 10_603 + 1_472
  expect level_path(40 * km, 0, 0).headroom(20 * km) == 23_545
  expect level_path(10 * km, 0, band_factor(2_400_000, 100)).headroom(each(0, 10 * km)) == 0
}

test "an obstacle may touch the band, and may not enter it by a millimetre" {
  path = level_path(10 * km, 12_075, band_factor(2_400_000, 60))
  expect path.rise_to_clear(:both, Obstacle { from: 0, to: 10 * km, top: 0 }) == 0
  expect path.rise_to_clear(:both, Obstacle { from: 0, to: 10 * km, top: 1 }) == 1
}

test "the mast nearer an obstacle needs less" {
  path = level_path(100 * metre, 0, 0)
  wall = Obstacle { from: 25 * metre, to: 25 * metre, top: 2_999 }
  expect Ends.all.map(ends => path.rise_to_clear(ends, wall)) == [4 * metre, 12 * metre, 3 * metre]
}

test "raising one mast can't clear what buries the other" {
  roof = Obstacle { from: 0, to: 10 * metre, top: 5 * metre }
  expect level_path(km, 0, 0).rise_to_clear(:east, roof) is none
}

test "the largest numbers don't overflow" {
  longest = units.max_length
  path = level_path(longest, -longest, band_factor(1_000, 100))
  obstacle = Obstacle { from: 1, to: longest - 1, top: longest }
  expect path.rise_to_clear(each(Ends.all), obstacle) is some(rise) and rise > 2 * longest
}

test "a mirrored path needs the same rise" (path: RadioPath, a: Length, b: Length, top: Elevation) {
  (first, second) = (a % (path.length + 1), b % (path.length + 1))
  obstacle = Obstacle { from: min(first, second), to: max(first, second), top }
  mirror = RadioPath { ..path, west: path.east, east: path.west }
  mirrored = Obstacle { from: path.length - obstacle.to, to: path.length - obstacle.from, top }
  expect path.rise_to_clear(:both, obstacle) == mirror.rise_to_clear(:both, mirrored)
  expect path.rise_to_clear(:west, obstacle) == mirror.rise_to_clear(:east, mirrored)
}

type Metres = Int where 0 <= it <= 300
type Kilometres = Int where 1 <= it <= 30

test "the rise is close to that of a floating-point model" (
  length: Kilometres,
  west: Metres,
  east: Metres,
  top: Metres,
  a: Percent,
  b: Percent,
) {
  total = F64(length) * 1_000.0
  var model = 0.0
  for step in min(a, b) * 100..=max(a, b) * 100 {
    near = total * F64(step) / 10_000.0
    far = total - near
    line = F64(west) + F64(east - west) * near / total
    fresnel = (0.299792458 / 5.8 * near * far / total).sqrt()
    bulge = near * far / (2.0 * 6_371_000.0 * 4.0 / 3.0)
    model = max(model, F64(top) + bulge + 0.6 * fresnel - line)
  }

  band = band_factor(5_800_000, 60)
  path = RadioPath { length: length * km, west: west * metre, east: east * metre, band }
  hundredth = path.length / 100
  obstacle = Obstacle { from: min(a, b) * hundredth, to: max(a, b) * hundredth, top: top * metre }
  rise = path.rise_to_clear(:both, obstacle) else panic("raising both ends always helps")

  // The band, the earth's curve and the rise are each rounded up to a millimetre.
  expect model - 0.000_001 <= F64(rise) / 1_000.0 <= model + 0.005
}

// Tests every millimetre of the obstacle.
fn slow_rise(path: RadioPath, ends: Ends, obstacle: Obstacle) -> Int? {
  var least = 0
  for at in obstacle.from..=obstacle.to {
    far = path.length - at
    missing = (obstacle.top + path.headroom(at)) * path.length - path.west * far - path.east * at
    lift = (if ends == :east { 0 } else { far }) + (if ends == :west { 0 } else { at })
    if missing <= 0 { continue }
    if lift == 0 { return none }
    least = max(least, missing.ceil_div(lift))
  }

  least
}

fn check_every_millimetre(path: RadioPath, obstacle: Obstacle) {
  for ends in Ends.all {
    expect path.rise_to_clear(ends, obstacle) == slow_rise(path, ends, obstacle)
  }

  expect path.is_clear_of(obstacle) == (slow_rise(path, :both, obstacle) == 0)
}

type Width = Int where 0 <= it <= 2_000

test "the rise is what testing every millimetre gives" (
  path: RadioPath,
  start: Length,
  width: Width,
  top: Elevation,
) {
  from = start % (path.length + 1)
  check_every_millimetre(path, Obstacle { from, to: min(from + width, path.length), top })
}

type ShortLength = Int where 1 <= it <= km

test "the rise is exact even where the band's edge runs along the obstacle" (
  length: ShortLength,
  band: BandFactor,
  start: Length,
  width: Width,
  depth: i8,
) {
  level = level_path(length, 0, band)
  from = start % length
  to = min(from + width + 1, length)
  climb = (level.headroom(to) - level.headroom(from)) * length / (to - from)
  top = climb * from / length - level.headroom(from) + depth
  check_every_millimetre(RadioPath { ..level, east: climb }, Obstacle { from, to, top })
}
