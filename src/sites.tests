const head = "column: 100 m\nrow: 10 m\nfrequency: 5.8 GHz\n"

fn max_rise(drawing: Str, limit: Str) -> Size {
  Site(views.read(head + drawing), "Ash", Limit.read(limit) else panic("a good limit")).max_rise
}

fn refusal(drawing: Str) -> Text {
  check_heights(views.read(head + drawing)) catch mistake { return mistake.describe() }
  "accepted"
}

test "a mast rises by whole metres, up to its limit exactly" {
  expect max_rise("Ash 12.5m\n|_\n400m", "20.5m") == 8
  expect max_rise("Ash 12.5m\n|_\n400m", "20.49m") == 7
  expect max_rise("Ash\n|_", "300m") == 300
}

test "a mast that's at or above its limit stays as it is" {
  expect max_rise("Ash 45m\n|_", each("45m", "20m", "0m")) == 0
}

test "no antenna is raised past 1,000 km in any view" {
  expect max_rise("Ash 5m\n|_\n0m\nview: high\nAsh\n|_\n999990m", "30m") == 5
}

test "a mast that's read at two heights is refused where it first differs" {
  short = "Ash\n|\n_\nview: next\n"
  expect refusal("{short}{short} Ash\n |\n |\n__\nview: last\nAsh\n|_")
    == "line 13, column 2: Ash is read as 20 m here and 10 m in an earlier view, "
      + "so write its height after its name"

  expect refusal("{short}row: 5 m\nAsh\n|\n_").contains("Ash is read as 5 m here and 10 m")
}

test "a mast may be drawn differently if it comes to one height, or that's written in any view" {
  expect refusal("Ash\n|\n_\nrow: 5 m\nAsh\n|\n|\n_\n70m") == "accepted"
  expect refusal("Ash\n|\n_\nview: two\nAsh\n|_\nview: three\nAsh 7m\n|_") == "accepted"
}
