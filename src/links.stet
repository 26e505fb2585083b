// Tests the link between two masts: what obstructs it, and which taller masts would clear it.
part mirrors

import ./clearance { BandFactor, Ends, Obstacle, RadioPath }
import ./terrain { Feature, Mast }
import ./units

const rise_step = 100  // Suggestions come in tenths of a metre.

// `depth` is how far the feature reaches into the band. It may still be under the line of sight.
pub data Obstruction { feature: Feature, depth: Int, cuts_line: Bool }

pub data Suggestion { ends: Ends, rise: Int }

pub data Link {
  west: Mast,
  east: Mast,
  obstructions: List<Obstruction>,
  suggestions: List<Suggestion>,
}

pub fn Link.is_clear(self) -> Bool { @obstructions.is_empty() }

// Whether the band passes over every millimetre of the feature that lies between the masts, once
// they've been raised as `fix` says.
pub spec fn passes_over(
  west: Mast,
  east: Mast,
  band: BandFactor,
  fix: Suggestion,
  feature: Feature,
) -> Bool {
  west.at < east.at and every at in feature.from..=feature.to {
    if west.at <= at <= east.at {
      clearance.clears(
        RadioPath { length: east.at - west.at, west: west.antenna, east: east.antenna, band },
        fix.ends,
        fix.rise,
        at - west.at,
        feature.top,
      )
    }
  }
}

spec fn passes_over_all(
  west: Mast,
  east: Mast,
  band: BandFactor,
  fix: Suggestion,
  features: [Feature],
) -> Bool {
  every feature in features { passes_over(west, east, band, fix, feature) }
}

const as_built = Suggestion { ends: :both, rise: 0 }

// Whether the depth is the least rise of both masts that clears the feature, and it's said to cut
// the line of sight only if it does.
spec fn is_true_of(west: Mast, east: Mast, band: BandFactor, found: Obstruction) -> Bool {
  found.depth > 0
    and found.cuts_line != passes_over(west, east, 0, as_built, found.feature)
    and every rise: Int {
      if rise >= 0 {
        passes_over(west, east, band, Suggestion { ends: :both, rise }, found.feature)
          == (rise >= found.depth)
      }
    }
}

// Returns how far to raise `ends` to clear one feature, or `at_least` if that's enough. That's none
// if no height would do.
fn rise_over(
  west: Mast,
  east: Mast,
  band: BandFactor,
  ends: Ends,
  feature: Feature,
  at_least: Int = 0,
) -> Int? {
  require west.at < east.at, at_least >= 0
  claim if ends == :both { result is not none }
  claim if result is some(least) { least >= at_least }
  claim every rise: Int {
    if rise >= at_least {
      passes_over(west, east, band, Suggestion { ends, rise }, feature)
        == clearance.meets(rise, result)
    }
  }

  if feature.to < west.at or feature.from > east.at { return at_least }
  path_between(west, east, band).rise_to_clear(ends, part_between(west, east, feature), at_least)
}

fn is_clear_of(west: Mast, east: Mast, band: BandFactor, feature: Feature) -> Bool {
  require west.at < east.at
  claim result == passes_over(west, east, band, as_built, feature)

  if feature.to < west.at or feature.from > east.at { return true }
  path_between(west, east, band).is_clear_of(part_between(west, east, feature))
}

fn path_between(west: Mast, east: Mast, band: BandFactor) -> RadioPath {
  RadioPath { length: east.at - west.at, west: west.antenna, east: east.antenna, band }
}

fn part_between(west: Mast, east: Mast, feature: Feature) -> Obstacle {
  Obstacle {
    from: max(feature.from, west.at) - west.at,
    to: min(feature.to, east.at) - west.at,
    top: feature.top,
  }
}

// Returns the greatest rise that any of the features needs, or none if one can't be cleared.
fn rise_over_all(
  west: Mast,
  east: Mast,
  band: BandFactor,
  ends: Ends,
  features: [Feature],
) -> Int? {
  require west.at < east.at
  claim if ends == :both { result is not none }
  claim if result is some(least) { least >= 0 }
  claim every rise: Int {
    if rise >= 0 {
      passes_over_all(west, east, band, Suggestion { ends, rise }, features)
        == clearance.meets(rise, result)
    }
  }

  var least = 0
  for done, feature in features {
    invariant least >= 0 and every rise: Int {
      if rise >= 0 {
        passes_over_all(west, east, band, Suggestion { ends, rise }, features[..done])
          == (rise >= least)
      }
    }

    least = try rise_over(west, east, band, ends, feature, least)
  }

  least
}

fn obstruction(west: Mast, east: Mast, band: BandFactor, feature: Feature) -> Obstruction? {
  require west.at < east.at
  claim (result is none) == passes_over(west, east, band, as_built, feature)
  claim if result is some(found) {
    found.feature == feature and is_true_of(west, east, band, found)
  }

  depth = rise_over(west, east, band, :both, feature) else panic("raising both ends always helps")
  if depth == 0 { return none }
  Obstruction { feature, depth, cuts_line: not is_clear_of(west, east, 0, feature) }
}

// Whether the suggestion wouldn't do if it were a tenth of a metre lower.
spec fn is_least(
  west: Mast,
  east: Mast,
  band: BandFactor,
  fix: Suggestion,
  features: [Feature],
) -> Bool {
  fix.rise >= 100
    and not passes_over_all(west, east, band, Suggestion { ..fix, rise: fix.rise - 100 }, features)
}

fn suggest(
  west: Mast,
  east: Mast,
  band: BandFactor,
  ends: Ends,
  features: [Feature],
) -> Suggestion? {
  require west.at < east.at
  claim if ends == :both { result is not none }
  claim if result is some(fix) {
    fix.ends == ends and passes_over_all(west, east, band, fix, features)
  }

  claim if result is some(fix) and fix.rise != 0 { is_least(west, east, band, fix, features) }

  least = try rise_over_all(west, east, band, ends, features)
  rise = least.round_up(rise_step)
  if ends == :west and not can_raise(west, rise) { return none }
  if ends == :east and not can_raise(east, rise) { return none }
  Suggestion { ends, rise }
}

// Something tall right beside one mast can ask more of the other than a drawing may say.
fn can_raise(mast: Mast, rise: Int) -> Bool {
  rise <= units.max_length - max(mast.height(), mast.antenna)
}

// The masts may come in either order.
pub fn test_link(features: [Feature], band: BandFactor, first: Mast, second: Mast) -> Link {
  require first.at != second.at
  claim (result.west, result.east) == (first, second)
    or (result.west, result.east) == (second, first)

  claim result.is_clear() == is_clear_between(features, band, first, second)

  // Nothing reaches into the band of a link that's called clear.
  claim if result.is_clear() {
    every feature in features {
      passes_over(result.west, result.east, band, as_built, feature)
    }
  }

  // On any link, whatever isn't listed as an obstruction stays out of the band.
  claim every feature in features {
    passes_over(result.west, result.east, band, as_built, feature)
      or any found in result.obstructions { found.feature == feature }
  }

  // An obstructed link gets a suggestion, and each suggestion clears everything.
  claim result.is_clear() == result.suggestions.is_empty()
  claim every fix in result.suggestions {
    every feature in features { passes_over(result.west, result.east, band, fix, feature) }
  }

  // Whatever is listed reaches into the band by just its depth, and no suggestion would do if it
  // were a step lower.
  claim every found in result.obstructions {
    features.has(found.feature) and is_true_of(result.west, result.east, band, found)
  }

  claim every fix in result.suggestions { is_least(result.west, result.east, band, fix, features) }

  (west, east) = if first.at < second.at { (first, second) } else { (second, first) }
  obstructions = features.filter_map(feature => obstruction(west, east, band, feature))
  var suggestions = List<Suggestion>()
  if not obstructions.is_empty() {
    suggestions = Ends.all.filter_map(ends => suggest(west, east, band, ends, features))
    prove every fix in suggestions { fix.rise != 0 } by {
      no_rise_is_as_built(west, east, band, fix.ends, obstructions[0].feature)
    }
  }

  Link { west, east, obstructions, suggestions }
}

proof fn no_rise_is_as_built(
  west: Mast,
  east: Mast,
  band: BandFactor,
  ends: Ends,
  feature: Feature,
) {
  claim if passes_over(west, east, band, Suggestion { ends, rise: 0 }, feature) {
    passes_over(west, east, band, as_built, feature)
  }
}

// The verdict of `test_link` alone, which is much quicker to find.
pub fn is_clear(features: [Feature], band: BandFactor, first: Mast, second: Mast) -> Bool {
  require first.at != second.at
  claim result == is_clear_between(features, band, first, second)

  (west, east) = if first.at < second.at { (first, second) } else { (second, first) }
  features.all(feature => is_clear_of(west, east, band, feature))
}

// Whether nothing reaches into the band between two masts, which may come in either order.
pub spec fn is_clear_between(
  features: [Feature],
  band: BandFactor,
  first: Mast,
  second: Mast,
) -> Bool {
  (west, east) = if first.at < second.at { (first, second) } else { (second, first) }
  west.at < east.at and passes_over_all(west, east, band, as_built, features)
}

// Raising masts never blocks a link.
pub proof fn taller_is_clear(
  features: [Feature],
  band: BandFactor,
  masts: (Mast, Mast),
  taller: (Mast, Mast),
) {
  require taller.0.at == masts.0.at, taller.0.antenna >= masts.0.antenna
  require taller.1.at == masts.1.at, taller.1.antenna >= masts.1.antenna
  require is_clear_between(features, band, masts.0, masts.1)
  claim is_clear_between(features, band, taller.0, taller.1)

  (west, east) = if masts.0.at < masts.1.at { masts } else { (masts.1, masts.0) }
  (tall_west, tall_east) = if masts.0.at < masts.1.at { taller } else { (taller.1, taller.0) }
  (path, higher) = (path_between(west, east, band), path_between(tall_west, tall_east, band))
  prove every feature in features {
    every at in feature.from..=feature.to {
      if west.at <= at <= east.at {
        clearance.clears(higher, :both, 0, at - west.at, feature.top)
      }
    }
  } by {
    clearance.higher_still_clears(path, higher, at - west.at, feature.top)
  }
}

pub proof fn either_end_agrees(features: [Feature], band: BandFactor, first: Mast, second: Mast) {
  require first.at != second.at
  claim test_link(features, band, first, second) == test_link(features, band, second, first)
}
