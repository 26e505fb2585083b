// A link that's clear once its two masts have been raised at least this much.
data Way { one: Size, one_rise: Size, other: Size, other_rise: Size }

fn is_clear(ways: [Way], near: Size, near_rise: Size, far: Size, far_rise: Size) -> Bool {
  ways.any(way => {
    ((way.one, way.other) == (near, far)
        and way.one_rise <= near_rise
        and way.other_rise <= far_rise)
      or ((way.one, way.other) == (far, near)
        and way.one_rise <= far_rise
        and way.other_rise <= near_rise)
  })
}

fn choices_of(max_rises: [Size], ways: [Way]) -> List<Choices> {
  List.filled_by(max_rises.size, near => {
    var links = Map<Size, Needs>()
    for far, most in max_rises {
      if far == near { continue }
      far_rises = List<Size>.filled_by(most + 1, rise => rise)
      links[far] = List.filled_by(max_rises[near] + 1, rise => {
        far_rises.find_where(far_rise => is_clear(ways, near, rise, far, far_rise))
      })
    }

    Choices { max_rise: max_rises[near], links }
  })
}

// The best rises that join masts 0 and 1, out of four that can each go up by 9 m.
fn best_of(listed: [(Size, Size, Size, Size)]) -> List<Size>? {
  ways =
    listed.map(((one, one_rise, other, other_rise)) => Way { one, one_rise, other, other_rise })
  masts = choices_of([9, 9, 9, 9], ways)
  expect best_rises(masts, 0)[1] == best_rises(masts, 1)[0]
  best_rises(masts, 0)[1]
}

test "a relay's rise is paid for once, and serves both of its links" {
  expect best_of([(0, 0, 1, 6), (0, 1, 2, 0), (0, 0, 2, 4), (2, 5, 1, 0)]) == [0, 0, 5, 0]
}

test "a mast may reach its limit, and not pass it" {
  expect best_of([(0, 9, 1, 9)]) == [9, 9, 0, 0]
  expect best_of([(0, 0, 1, 10)]) is none
}

test "a tie goes to the fewest masts, then the fewest hops, then the least for the first mast" {
  expect best_of([(0, 1, 1, 3), (0, 4, 2, 0), (2, 0, 1, 0)]) == [4, 0, 0, 0]
  expect best_of([(0, 4, 1, 0), (0, 0, 2, 4), (2, 0, 1, 0)]) == [4, 0, 0, 0]
  expect best_of([(0, 3, 1, 1), (0, 1, 1, 3), (0, 2, 1, 2)]) == [1, 3, 0, 0]
  expect best_of([(0, 0, 2, 4), (2, 0, 1, 0), (0, 0, 3, 4), (3, 0, 1, 0)]) == [0, 0, 0, 4]
}

const mast_count = 5

type Number = Int where 0 <= it < mast_count
type Rise = Int where 0 <= it <= 2

// The fewest hops from `start` to each mast, once the rises are built.
fn hops_from(ways: [Way], rises: [Size], start: Size) -> Map<Size, Int> {
  var hops = Map<Size, Int>()
  hops[start] = 0
  for count in 1..mast_count {
    for near in hops.keys() {
      for far, rise in rises {
        if is_clear(ways, near, rises[near], far, rise) { _ = hops.get_or_insert(far, count) }
      }
    }
  }

  hops
}

test "the rises are the best of all that the limits allow" (
  limits: [Rise; mast_count],
  listed: [(Number, Rise, Number, Rise); 14],
  start: Number,
) {
  ways =
    listed[..].map(((one, one_rise, other, other_rise)) => Way { one, one_rise, other, other_rise })
  max_rises = limits[..].map(limit => Size(2 - limit))
  var allowed: List<List<Size>> = [[]]
  for most in max_rises {
    allowed = allowed.flat_map(rises => List.filled_by(most + 1, rise => rises + [rise]))
  }

  built = allowed.map(rises => (rises, hops_from(ways, rises, start)))
  for end, found in best_rises(choices_of(max_rises, ways), start) {
    ranked = built.filter_map(((rises, hops)) => {
      (rises.sum(), rises.count(rise => rise > 0), try hops.get(end), copy rises)
    })

    expect found == ranked.min()?.3
  }
}
