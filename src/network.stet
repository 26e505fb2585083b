// Joins the views into one network, in which a name is the same mast wherever it's drawn.
import ./links { Link }
import ./relays { Hop }

pub type Network {
  numbers: Map<Text, Size>,
  is_usable: Map<(Size, Size), Bool>,  // for each tested pair, with the lower number first
}
  claim every number, name in @numbers.keys() { @numbers.get(name) == number }
  claim every (low, high), _ in @is_usable { low <= high < @numbers.size }

// Whether the pair's link was clear each time that it was recorded, or none if it never was.
pub spec fn Network.status(self, first: Str, second: Str) -> Bool? {
  (one, other) = (try @numbers.get(first), try @numbers.get(second))
  @is_usable.get((min(one, other), max(one, other)))
}

pub spec fn Network.knows(self, name: Str) -> Bool { @numbers.has(name) }

// Masts are numbered in the order of their first mention.
pub fn Network.new(names: [Text]) -> Network {
  claim every name in names { result.knows(name) }
  claim every first: Text {
    every second: Text { result.status(first, second) is none }
  }

  var numbers = Map<Text, Size>()
  for name in names { _ = numbers.get_or_insert(name, numbers.size) }

  Network { numbers, is_usable: Map() }
}

pub fn Network.names(self) -> List<Text> {
  claim every name: Text { result.has(name) == @knows(name) }
  claim every j in 0..result.size {
    every i in 0..j { result[i] != result[j] }
  }

  @numbers.keys()
}

fn Network.number(self, name: Str) -> Size {
  @numbers.get(name) else panic("every mast has a number")
}

// A pair that's drawn in several views has to be clear in all of them.
pub fn Network.record(edit self, link: Link) {
  claim every name: Text { @knows(name) == (old self).knows(name) }
  claim every first: Text {
    every second: Text {
      before = (old self).status(first, second)
      @status(first, second)
        == if is_pair(first, second, link.west.name, link.east.name) {
          before != false and link.is_clear()
        } else {
          before
        }
    }
  }

  (west, east) = (@number(link.west.name), @number(link.east.name))
  edit is_usable = @is_usable.get_or_insert((min(west, east), max(west, east)), true)
  if not link.is_clear() { is_usable = false }
}

pub spec fn is_pair(first: Str, second: Str, one: Str, other: Str) -> Bool {
  (first == one and second == other) or (first == other and second == one)
}

// Whether the masts lead from `start` to `end` by usable links.
pub spec fn Network.is_chain(self, masts: [Text], start: Str, end: Str) -> Bool {
  masts.size > 0
    and masts[0] == start
    and masts[masts.size - 1] == end
    and every i in 1..masts.size { @status(masts[i - 1], masts[i]) == true }
}

// Whether the route has a chain if there's any, and one with the fewest hops.
pub spec fn Network.is_best(self, route: Route) -> Bool {
  (if route.chain is some(chain) { @is_chain(chain, route.start, route.end) })
    and every rival: [Text] {
      if @is_chain(rival, route.start, route.end) {
        route.chain is some(chain) and chain.size <= rival.size
      }
    }
}

// Two masts, and a chain with the fewest hops from the first to the second, if there is one.
pub data Route { start: Text, end: Text, chain: List<Text>? }

pub fn Route.reversed(self) -> Route {
  Route { start: @end, end: @start, chain: @chain.map(masts => masts.reversed()) }
}

// A link serves both ways, so a best route is still one from its other end.
pub proof fn best_both_ways(network: Network, route: Route) {
  require network.is_best(route)
  claim network.is_best(route.reversed())

  prove every rival: [Text] {
    if network.is_chain(rival, route.end, route.start) {
      route.chain is some(chain) and chain.size <= rival.size
    }
  } by {
    prove network.is_chain(rival.reversed(), route.start, route.end)
  }
}

// Returns one route for each pair of masts that's wanted. It always starts from the earlier mast,
// so that a tie between chains goes the same way whichever end was asked about.
pub fn Network.routes(self, is_wanted: fn(Str, Str) -> Bool) -> List<Route> {
  claim every route in result { @is_best(route) }
  claim every start, earlier in @numbers {
    every end, later in @numbers {
      if earlier < later and is_wanted(start, end) { has_route(result, start, end) }
    }
  }

  hops = @hops()
  names = @numbers.keys()
  var routes = List<Route>()
  for start in 0..names.size {
    var ends = List<Size>()
    for end in start + 1..names.size {
      invariant every done in start + 1..end {
        if is_wanted(names[start], names[done]) { ends.has(done) }
      }

      if is_wanted(names[start], names[end]) { ends.push(end) }
    }

    if ends.is_empty() { continue }
    chains = relays.chains_from(start, names.size, hops)
    for position, end in ends {
      invariant every done in ends[..position] { has_route(routes, names[start], names[done]) }

      chain = chains[end].map(masts => masts.map(mast => names[mast]))
      route = Route { start: names[start], end: names[end], chain }
      prove if route.chain is some(found) { @is_chain(found, route.start, route.end) }
      prove every rival: [Text] {
        if @is_chain(rival, route.start, route.end) {
          chains[end] is some(found) and found.size <= rival.size
        }
      } by {
        numbered_chain(self, hops, rival, start, end)
      }

      routes.push(route)
    }
  }

  routes
}

pub spec fn has_route(routes: [Route], start: Str, end: Str) -> Bool {
  any route in routes { route.start == start and route.end == end }
}

// Each usable link, in both directions.
fn Network.hops(self) -> List<Hop> {
  claim lists_hops(self, result)

  var hops = List<Hop>()
  for (low, high), is_usable in @is_usable {
    if is_usable {
      hops.extend([Hop { from: low, to: high }, Hop { from: high, to: low }])
    }
  }

  hops
}

// What `hops` would be if every link were usable, in the same order.
pub fn Network.possible_hops(self) -> List<Hop> {
  spec names = @numbers.keys()
  claim every hop in result {
    hop.from < names.size
      and hop.to < names.size
      and @status(names[hop.from], names[hop.to]) is not none
  }

  claim every from, near in names {
    every to, far in names {
      if @status(near, far) is not none { result.has(Hop { from, to }) }
    }
  }

  var cleared = copy self
  for _, edit is_usable in cleared.is_usable { is_usable = true }
  cleared.hops()
}

spec fn lists_hops(network: Network, hops: [Hop]) -> Bool {
  (every hop in hops {
    network.is_usable.get((min(hop.from, hop.to), max(hop.from, hop.to))) == true
  })
    and every (low, high), is_usable in network.is_usable {
      if is_usable {
        hops.has(Hop { from: low, to: high }) and hops.has(Hop { from: high, to: low })
      }
    }
}

spec fn Network.numbered(self, masts: [Text]) -> [Size] {
  masts.map(name => @numbers.get(name) else 0)
}

// A chain of names is a chain of numbers too, so the search has weighed it.
proof fn numbered_chain(network: Network, hops: [Hop], masts: [Text], start: Size, end: Size) {
  require lists_hops(network, hops), start < network.numbers.size, end < network.numbers.size
  require network.is_chain(masts, network.numbers.keys()[start], network.numbers.keys()[end])
  claim relays.is_chain(hops, network.numbered(masts), start, end)
    and network.numbered(masts).size == masts.size
}
