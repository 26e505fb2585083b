// Checks the plans for random networks against a plain model, which tries every set of rises.
import ./helpers { views_in }
import ./inputs { Input }
import ./limits { Limit, Limits }
import ./report { Request }
import ./terrain { Mast }
import ./views { View }

// Heights are in half metres here. They're close together, so that a metre often settles a link.
type MastHeight = Int where 18 <= it <= 22
type WoodHeight = Int where 16 <= it <= 22
type LimitHeight = Int where 20 <= it <= 25

type Name = a | b | c | d | e

// A mast, and the wood that's east of it.
data Plot { name: Name, wood: WoodHeight }

data District {
  drawings: [[Plot; 3]; 4],
  heights: [MastHeight; 5],
  general: LimitHeight,
  own_limits: [LimitHeight?; 5],
}

fn in_metres(halves: Int) -> Text { "{halves / 2}{if halves % 2 == 1 { ".5" } else { "" }}" }

// The masts in the order of their first mention. Lists of rises are in this order too.
fn District.masts(self) -> List<Name> {
  Set.of(@drawings.flat_map(plots => plots.map(plot => plot.name))).keys()
}

fn District.height(self, name: Name, rise: Int) -> Text {
  in_metres(@heights[Int(name)] + 2 * rise)
}

fn District.draw(self, rises: Map<Name, Int> = Map()) -> Text {
  var text = "column: 20 m\nrow: 10 m\nfrequency: 5.8 GHz\n"
  for plots in @drawings {
    var labels = "", things = "", seen = Set<Name>()
    for plot in plots {
      if not seen.add(plot.name) { continue }
      caption = "{plot.name.name} {@height(plot.name, rises.get(plot.name) else 0)}m"
      labels.add("{caption.pad_end(9)}{in_metres(plot.wood)}m".pad_end(18))
      things.add("|        *".pad_end(18))
    }

    text.add("view: next\n{labels}\n{things}\n{"_".repeat(things.size)}\n400m\n")
  }

  for name in @masts() {
    limit = @own_limits[Int(name)] else continue
    text.add("limit: {name.name} {in_metres(limit)} m\n")
  }

  text
}

fn District.allowed_rises(self) -> List<List<Int>> {
  var allowed: List<List<Int>> = [[]]
  for name in @masts() {
    limit = @own_limits[Int(name)] else @general
    own = [0, 1, 2, 3].filter(rise => rise == 0 or @heights[Int(name)] + 2 * rise <= limit)
    allowed = allowed.flat_map(rises => own.map(rise => rises + [rise]))
  }

  allowed
}

// Whether each pair of masts that share a view is clear in all of theirs, at each pair of rises.
type Verdicts = Map<(Size, Int, Size, Int), Bool>

fn verdicts_of(all_views: [View], masts: [Name]) -> Verdicts {
  var verdicts: Verdicts = Map()
  for view in all_views {
    versions = view.masts.flat_map(mast => {
      number = masts.find_where(each => each.name == mast.name) else panic("it was drawn")
      [0, 1, 2, 3].map(
        rise => (number, rise, Mast { ..mast, antenna: mast.antenna + 1_000 * rise })
      )
    })

    for (near, near_rise, first) in versions {
      for (far, far_rise, second) in versions {
        if near == far { continue }
        edit is_clear = verdicts.get_or_insert((near, near_rise, far, far_rise), true)
        is_clear = is_clear and view.link(first, second).is_clear()
      }
    }
  }

  verdicts
}

fn fewest_hops(verdicts: Verdicts, rises: [Int], start: Size, end: Size) -> Int? {
  var reached: List<Size> = [start]
  for hops in 1..rises.size {
    for near in copy reached {
      for far, rise in rises {
        if verdicts.get((near, rises[near], far, rise)) == true { reached.push_unique(far) }
      }
    }

    if reached.has(end) { return hops }
  }

  none
}

fn chains_in(printed: Str) -> List<Str> {
  (printed.cut_text("\nRelay chains\n").1 else panic("a report has chains")).lines()
}

// The entry for a pair such as "  a to b". Its chain comes from a report on the raised masts.
fn District.entry(self, verdicts: Verdicts, pair: Str) -> Text {
  masts = @masts()
  ends = pair.words().filter_map(word => masts.find_where(each => each.name == word))
  ranked = @allowed_rises().filter_map(rises => {
    hops = try fewest_hops(verdicts, rises, ends[0], ends[1])
    (rises.sum(), rises.count(rise => rise > 0), hops, copy rises)
  })

  (total, _, _, best) = ranked.min() else return "{pair}: no plan within the limits\n"
  rises = Map.of_pairs(List.filled_by(masts.size, number => (masts[number], best[number])))
  request = Request { from: masts[ends[0]].name, to: masts[ends[1]].name }
  rebuilt = report.write(views_in(@draw(rises)), request)
  route = chains_in(rebuilt)[0]
  var text = "{route}, +{total} m in all\n"
  for name in route.trim_prefix(pair).words().filter_map(word => Name.from_name(word)) {
    rise = rises[name]
    if rise > 0 {
      text.add("    raise {name.name} to {@height(name, rise)} m (+{rise} m)\n")
    }
  }

  text
}

test "each plan is the best of all, and its chain is the one that's listed once it's built" (
  district: District,
) {
  Input { all_views, limits_by_mast } = inputs.read(district.draw())
  verdicts = verdicts_of(all_views, district.masts())
  allowed = Limits { general: Limit { height: 500 * district.general }, by_mast: limits_by_mast }

  asked = district.drawings[1][0].name.name
  for request in [Request {}, Request { from: asked }, Request { to: asked }] {
    plain = report.write(all_views, request)
    pairs = chains_in(plain).filter_map(line => line.strip_suffix(": no chain"))
    entries = pairs.map(pair => district.entry(verdicts, pair)).join("")
    expect report.write(all_views, Request { ..request, plan_limits: allowed })
      == "{plain}\nPlans (limit {in_metres(district.general)} m)\n"
        + if pairs.is_empty() { "  none needed\n" } else { entries }
  }
}
