import server/scenarios
import ./helpers { head, report_on }

test "marks each obstructed column, and lists adjoining ones together" with scenarios {
  expect report_on(
    head + `
      A 20m           B 20m
      |   19m     25m |
      |   **   *  ^   |
      _________*_______
      0m
      `
  )
    .contains(`
      o---xx---X--X---o  A - B
      (o mast, - clear, x in the band, X across the line of sight)
      `)
}

test "a link can be obstructed while its masts see each other" with scenarios {
  text = report_on(head + "A 1m   B 1m\n|______|\n0m")
  expect text.contains("A - B, 700 m: band obstructed\n")
  expect text.contains("ground in columns 2-7, 50 m to 650 m from A: 0.9 m into the band\n")
  expect text.contains("A to B: no chain\n")
}

test "a view may have no masts" with scenarios {
  expect report_on(head + "__")
    .ends_with("__\n\nMasts\n  none\n\nLinks\n  none\n\nRelay chains\n  none\n")
}

test "a title can't send control characters to the terminal" with scenarios {
  expect report_on(head + "view: a\u{1b}[2J\n_").starts_with("a\u{fffd}[2J (")
}

test "the ground table shows how each column was read" with scenarios {
  text = report_on(head + "   8m\n_/\\*\n5m", "--ground")
  expect text.contains("""
    Ground
      column  distance  ground        top
           1       0 m  5 m
           2     100 m  5 m to 15 m
           3     200 m  -5 m to 15 m
           4     300 m  -5 m to 15 m  tree 23 m
    """)
}
