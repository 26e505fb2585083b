fn hops_of(pairs: [(Size, Size)]) -> List<Hop> { pairs.map(((from, to)) => Hop { from, to }) }

test "a shorter chain replaces one that was found first" {
  chains = chains_from(0, 6, hops_of([(0, 1), (1, 2), (2, 3), (4, 3), (0, 4)]))
  expect chains[3] == [0, 4, 3]
  expect chains[0] == [0]
  expect chains[5] is none
}

test "a chain is found whatever the order of its hops" {
  expect chains_from(3, 4, hops_of([(1, 0), (2, 1), (3, 2), (2, 3)]))[0] == [3, 2, 1, 0]
}
