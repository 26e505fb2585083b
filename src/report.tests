const head = "column: 100 m\nrow: 10 m\nfrequency: 5.8 GHz\n"

fn report_on(drawing: Str) -> Text { write(views.read(head + drawing)) }

test "marks each obstructed column, and lists adjoining ones together" {
  expect report_on(`
    A 20m           B 20m
    |   19m     25m |
    |   **   *  ^   |
    _________*_______
    0m
    `)
    .contains(`
      o---xx---X--X---o  A - B
      (o mast, - clear, x in the band, X across the line of sight)
      `)
}

test "a link can be obstructed while its masts see each other" {
  text = report_on("A 1m   B 1m\n|______|\n0m")
  expect text.contains("A - B, 700 m: band obstructed\n")
  expect text.contains("ground in columns 2-7, 50 m to 650 m from A: 0.9 m into the band\n")
  expect text.contains("A to B: no chain\n")
}

test "a mast on ground of unknown height may be below that ground" {
  text = report_on("A 5m   B 25m\n|______|")
  expect text.contains("5 m  0 m to 10 m\n")
  expect text.contains("\nXXX----o  A - B\n")
  expect not text.contains("raise B")
}

test "a view may have no masts" {
  expect report_on("__").ends_with("__\n\nMasts\n  none\n\nLinks\n  none\n\nRelay chains\n  none\n")
}

test "a title can't send control characters to the terminal" {
  expect report_on("view: a\u{1b}[2J\n_").starts_with("a\u{fffd}[2J (")
}

test "the ground table shows how each column was read" {
  text = write(views.read(head + "   8m\n_/\\*\n5m"), Request { shows_ground: true })
  expect text.contains("""
    Ground
      column  distance  ground       top
           1       0 m  5 m
           2     100 m  5 m to 15 m
           3     200 m  5 m to 15 m
           4     300 m  5 m to 15 m  tree 23 m
    """)
}
