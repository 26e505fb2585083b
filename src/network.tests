import ./terrain { Feature, Mast }

type Name = a | b | c | d | e

fn link_between(west: Name, east: Name, is_clear: Bool) -> Link {
  hill = Feature { column: 1, kind: :ground, from: 1, to: 2, top: if is_clear { -99 } else { 99 } }
  mast = Mast { name: west.name, line: 1, column: 0, at: 0, foot: 0, antenna: 0 }
  links.test_link([hill], 0, mast, Mast { ..mast, name: east.name, at: 3 })
}

fn routes_of(tested: [(Name, Name, Bool)]) -> List<Route> {
  var network = Network(Name.all.map(each => copy each.name) + ["a"])
  for (west, east, is_clear) in tested { network.record(link_between(west, east, is_clear)) }
  network.routes((_, _) => true)
}

test "a link that's blocked in any view isn't used" {
  is_clear_first = each(true, false)
  routes = routes_of([
    (:a, :b, is_clear_first),
    (:b, :a, not is_clear_first),
    (:c, :a, true),
    (:b, :c, true),
  ])
  expect routes[0] == Route { start: "a", end: "b", chain: ["a", "c", "b"] }
  expect routes[0].reversed() == Route { start: "b", end: "a", chain: ["b", "c", "a"] }
  expect routes[2] == Route { start: "a", end: "d", chain: none }
}

test "every pair gets a chain of clear links, as short as a plain search finds" (
  tested: List<(Name, Name, Bool)>,
) {
  var usable = Set<(Text, Text)>()
  for (west, east, _) in tested {
    if not tested.has((west, east, false)) and not tested.has((east, west, false)) {
      usable.extend([(west.name, east.name), (east.name, west.name)])
    }
  }

  routes = routes_of(tested)
  expect routes.size == 10
  for route in routes {
    var reached = Set.of([route.start]), masts = 1
    while masts <= 5 and not reached.has(route.end) {
      reached.extend(usable.filter(pair => reached.has(pair.0)).map(pair => pair.1))
      masts += 1
    }

    expect route.chain?.size == if reached.has(route.end) { masts } else { none }
    chain = route.chain else continue
    expect chain.first() == route.start and chain.last() == route.end
    for i in 1..chain.size { expect usable.has((chain[i - 1], chain[i])) }
  }
}
