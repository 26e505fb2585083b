import ./helpers { head, views_in }

fn max_rise(drawing: Str, limit: Str) -> Size {
  Site(views_in(head + drawing), "Ash", Limit.read(limit) else panic("a good limit")).max_rise
}

test "a mast rises by whole metres, up to its limit exactly" {
  expect max_rise("Ash 12.5m\n|_\n400m", "20.5m") == 8
  expect max_rise("Ash 12.5m\n|_\n400m", "20.49m") == 7
  expect max_rise("Ash\n|_", "300m") == 300
}

test "a mast that's at or above its limit stays as it is" {
  expect max_rise("Ash 45m\n|_", each("45m", "20m", "0m")) == 0
}

test "no antenna is raised past 1,000 km in any view" {
  expect max_rise("Ash 5m\n|_\n0m\nview: high\nAsh\n|_\n999990m", "30m") == 5
}
