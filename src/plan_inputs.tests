// Makes random networks for plan_checks.tests, and draws them as text.

// Heights are in half metres here. They're close together, so that a metre often settles a link.
pub type MastHeight = Int where 18 <= it <= 22
pub type WoodHeight = Int where 16 <= it <= 22
pub type LimitHeight = Int where 20 <= it <= 25

pub type Name = a | b | c | d | e

// A mast, and the wood that's east of it.
pub data Plot { name: Name, wood: WoodHeight }

pub data District {
  drawings: [[Plot; 3]; 4],
  heights: [MastHeight; 5],
  general: LimitHeight,
  own_limits: [LimitHeight?; 5],
}

pub fn in_metres(halves: Int) -> Text { "{halves / 2}{if halves % 2 == 1 { ".5" } else { "" }}" }

// The masts in the order of their first mention. Lists of rises are in this order too.
pub fn District.masts(self) -> List<Name> {
  Set.of(@drawings.flat_map(plots => plots.map(plot => plot.name))).keys()
}

pub fn District.height(self, name: Name, rise: Int) -> Text {
  in_metres(@heights[Int(name)] + 2 * rise)
}

pub fn District.draw(self, rises: Map<Name, Int> = Map()) -> Text {
  var text = "column: 20 m\nrow: 10 m\nfrequency: 5.8 GHz\n"
  for plots in @drawings {
    var labels = "", things = "", seen = Set<Name>()
    for plot in plots {
      if not seen.add(plot.name) { continue }
      caption = "{plot.name.name} {@height(plot.name, rises.get(plot.name) else 0)}m"
      labels.add("{caption.pad_end(9)}{in_metres(plot.wood)}m".pad_end(18))
      things.add("|        *".pad_end(18))
    }

    text.add("view: next\n{labels}\n{things}\n{"_".repeat(things.size)}\n400m\n")
  }

  for name in @masts() {
    limit = @own_limits[Int(name)] else continue
    text.add("limit: {name.name} {in_metres(limit)} m\n")
  }

  text
}
