import ./helpers { head, refusal, views_in }

fn check_file(drawings: Str) { check_views_agree(views_in(head + drawings)) }

test "a mast that's read at two heights is refused where it first differs" {
  short = "Ash\n|\n_\nview: next\n"
  expect refusal(() => check_file("{short}{short} Ash\n |\n |\n__\nview: last\nAsh\n|_"))
    == "line 13, column 2: Ash is read as 20 m here and 10 m in an earlier view, "
      + "so write its height after its name"

  expect refusal(() => check_file("{short}row: 5 m\nAsh\n|\n_"))
    .contains("Ash is read as 5 m here and 10 m")
}

test "a mast may be drawn differently if it comes to one height, or that's written in any view" {
  expect refusal(() => check_file("Ash\n|\n_\nrow: 5 m\nAsh\n|\n|\n_\n70m")) == "accepted"
  expect refusal(() => check_file("Ash\n|\n_\nview: two\nAsh\n|_\nview: three\nAsh 7m\n|_"))
    == "accepted"
}
