// Joins the views into one network, in which a name is the same mast wherever it's drawn.
import ./links { Link }
import ./relays { Hop }

pub type Network {
  numbers: Map<Text, Size>,
  is_usable: Map<(Size, Size), Bool>,  // for each tested pair, with the lower number first
}

// Masts are numbered in the order of their first mention.
pub fn Network.new(names: [Text]) -> Network {
  var numbers = Map<Text, Size>()
  for name in names { _ = numbers.get_or_insert(name, numbers.size) }
  Network { numbers, is_usable: Map() }
}

fn Network.number(self, name: Str) -> Size {
  @numbers.get(name) else panic("every mast has a number")
}

// A pair that's drawn in several views has to be clear in all of them.
pub fn Network.record(edit self, link: Link) {
  (west, east) = (@number(link.west.name), @number(link.east.name))
  edit is_usable = @is_usable.get_or_insert((min(west, east), max(west, east)), true)
  if not link.is_clear() { is_usable = false }
}

// Two masts, and a chain with the fewest hops from the first to the second, if there is one.
pub data Route { start: Text, end: Text, chain: List<Text>? }

pub fn Route.reversed(self) -> Route {
  Route { start: @end, end: @start, chain: @chain.map(masts => masts.reversed()) }
}

// Returns one route for each pair of masts that's wanted. It always starts from the earlier mast,
// so that a tie between chains goes the same way whichever end was asked about.
pub fn Network.routes(self, is_wanted: fn(Str, Str) -> Bool) -> List<Route> {
  var hops = List<Hop>()
  for (low, high), is_usable in @is_usable {
    if is_usable {
      hops.extend([Hop { from: low, to: high }, Hop { from: high, to: low }])
    }
  }

  names = @numbers.keys()
  var routes = List<Route>()
  for start in 0..names.size {
    var ends = List<Size>()
    for end in start + 1..names.size {
      if is_wanted(names[start], names[end]) { ends.push(end) }
    }

    if ends.is_empty() { continue }
    chains = relays.chains_from(start, names.size, hops)
    for end in ends {
      chain = chains[end].map(masts => masts.map(mast => names[mast]))
      routes.push(Route { start: names[start], end: names[end], chain })
    }
  }

  routes
}
