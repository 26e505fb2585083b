// A plain model of the best plan, which tries every set of rises. It takes each link's verdict and
// each chain from the program.
import ./helpers { views_in }
import ./plan_inputs { District, Name }
import ./report { Request }
import ./terrain { Mast }
import ./views { View }

fn allowed_rises(district: District) -> List<List<Int>> {
  var allowed: List<List<Int>> = [[]]
  for name in district.masts() {
    limit = district.own_limits[Int(name)] else district.general
    own = [0, 1, 2, 3].filter(rise => rise == 0 or district.heights[Int(name)] + 2 * rise <= limit)
    allowed = allowed.flat_map(rises => own.map(rise => rises + [rise]))
  }

  allowed
}

// Whether each pair of masts that share a view is clear in all of theirs, at each pair of rises.
pub type Verdicts = Map<(Size, Int, Size, Int), Bool>

pub fn verdicts_of(all_views: [View], masts: [Name]) -> Verdicts {
  var verdicts: Verdicts = Map()
  for view in all_views {
    versions = view.masts.flat_map(mast => {
      number = masts.find_where(each => each.name == mast.name) else panic("it was drawn")
      [0, 1, 2, 3].map(
        rise => (number, rise, Mast { ..mast, antenna: mast.antenna + 1_000 * rise })
      )
    })

    for (near, near_rise, first) in versions {
      for (far, far_rise, second) in versions {
        if near == far { continue }
        edit is_clear = verdicts.get_or_insert((near, near_rise, far, far_rise), true)
        is_clear = is_clear and view.link(first, second).is_clear()
      }
    }
  }

  verdicts
}

fn fewest_hops(verdicts: Verdicts, rises: [Int], start: Size, end: Size) -> Int? {
  var reached: List<Size> = [start]
  for hops in 1..rises.size {
    for near in copy reached {
      for far, rise in rises {
        if verdicts.get((near, rises[near], far, rise)) == true { reached.push_unique(far) }
      }
    }

    if reached.has(end) { return hops }
  }

  none
}

pub fn chains_in(printed: Str) -> List<Str> {
  (printed.cut_text("\nRelay chains\n").1 else panic("a report has chains")).lines()
}

// The entry for a pair such as "  a to b". Its chain comes from a report on the raised masts.
pub fn entry(district: District, verdicts: Verdicts, pair: Str) -> Text {
  masts = district.masts()
  ends = pair.words().filter_map(word => masts.find_where(each => each.name == word))
  ranked = allowed_rises(district).filter_map(rises => {
    hops = try fewest_hops(verdicts, rises, ends[0], ends[1])
    (rises.sum(), rises.count(rise => rise > 0), hops, copy rises)
  })

  (total, _, _, best) = ranked.min() else return "{pair}: no plan within the limits\n"
  rises = Map.of_pairs(List.filled_by(masts.size, number => (masts[number], best[number])))
  request = Request { from: masts[ends[0]].name, to: masts[ends[1]].name }
  rebuilt = report.write(views_in(district.draw(rises)), request)
  route = chains_in(rebuilt)[0]
  var text = "{route}, +{total} m in all\n"
  for name in route.trim_prefix(pair).words().filter_map(word => Name.from_name(word)) {
    rise = rises[name]
    if rise > 0 {
      text.add("    raise {name.name} to {district.height(name, rise)} m (+{rise} m)\n")
    }
  }

  text
}
