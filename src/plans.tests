import ./helpers { head, views_in }
import ./limits { Limit }

// Two masts 2 km apart on level ground, with a wood halfway between them.
fn wood_between(west: Str, wood_metres: Int, east: Str) -> Text {
  "view: a\n{west.pad_end(10)}{"{wood_metres}m".pad_end(10)}{east}\n"
    + "|         ***       |\n_____________________\n400m\n"
}

fn plan(drawings: [Text], limit: Str, start: Str, end: Str) -> Text? {
  all_views = views_in(head + drawings.join(""))
  var whole = Network(views.mast_names(all_views))
  for view in all_views { whole.record(view.link(view.masts[0], view.masts[1])) }
  allowed = Limits { general: Limit.read(limit) else panic("a good limit"), by_mast: Map() }
  stops = try Planner(all_views, whole, allowed).plans_from(start, [end])[0].stops
  stops.map(stop => "{stop.name}+{stop.rise}").join(" ")
}

test "the rise is shared between the ends as far as the limit makes it" {
  wood = [wood_between("A 10m", 14, "B 10m")]
  expect plan(wood, "25m", "A", "B") == "A+0 B+15"
  expect plan(wood, "20m", "A", "B") == "A+5 B+10"
  expect plan(wood, "20m", "B", "A") == "B+10 A+5"
  expect plan(wood, "17m", "A", "B") is none
}

test "a pair has to be clear in every view that it shares" {
  (first, second) = each((1, 14), (14, 1))
  expect plan(
    [wood_between("A 10m", first, "B 10m"), wood_between("A", second, "B")],
    "25m",
    "A",
    "B",
  ) == "A+0 B+15"
}

test "masts that no views connect have no plan" {
  expect plan([wood_between("A", 1, "B"), wood_between("C", 1, "D")], "300m", "A", "D") is none
}

test "a mast that's above its limit still relays" {
  expect plan([wood_between("A 5m", 14, "B 25m"), wood_between("B", 1, "C 10m")], "10m", "A", "C")
    == "A+5 B+0 C+0"
}

test "where two chains tie, either end gets the one that's found from the earlier mast" {
  ring = [
    wood_between("A 1m", 9, "D 20m"),
    wood_between("A", 9, "B 20m"),
    wood_between("B", 1, "C 20m"),
    wood_between("C", 1, "Z 20m"),
    wood_between("D", 1, "E 20m"),
    wood_between("E", 1, "Z"),
  ]

  expect plan(ring, "20m", "A", "Z") == "A+4 B+0 C+0 Z+0"
  expect plan(ring, "20m", "Z", "A") == "Z+0 C+0 B+0 A+4"
}
