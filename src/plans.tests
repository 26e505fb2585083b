import server/scenarios
import ./helpers { head, report_on, views_in }
import ./limits { Limit }

// Two masts 2 km apart on level ground, with a wood halfway between them.
fn wood_between(west: Str, wood_metres: Int, east: Str) -> Text {
  "view: a\n{west.pad_end(10)}{"{wood_metres}m".pad_end(10)}{east}\n"
    + "|         ***       |\n_____________________\n400m\n"
}

fn plan(drawings: [Text], limit: Str, start: Str, end: Str) -> Text? {
  all_views = views_in(head + drawings.join(""))
  var whole = Network(views.mast_names(all_views))
  for view in all_views { whole.record(view.link(view.masts[0], view.masts[1])) }
  allowed = Limits { general: Limit.read(limit) else panic("a good limit"), by_mast: Map() }
  stops = try Planner(all_views, whole, allowed).plans_from(start, [end])[0].stops
  stops.map(stop => "{stop.name}+{stop.rise}").join(" ")
}

test "the rise is shared between the ends as far as the limit makes it" {
  wood = [wood_between("A 10m", 14, "B 10m")]
  expect plan(wood, "25m", "A", "B") == "A+0 B+15"
  expect plan(wood, "20m", "A", "B") == "A+5 B+10"
  expect plan(wood, "20m", "B", "A") == "B+10 A+5"
  expect plan(wood, "17m", "A", "B") is none
}

test "a pair has to be clear in every view that it shares" {
  (first, second) = each((1, 14), (14, 1))
  expect plan(
    [wood_between("A 10m", first, "B 10m"), wood_between("A", second, "B")],
    "25m",
    "A",
    "B",
  ) == "A+0 B+15"
}

test "masts that no views connect have no plan" {
  expect plan([wood_between("A", 1, "B"), wood_between("C", 1, "D")], "300m", "A", "D") is none
}

test "a mast that's above its limit still relays" {
  expect plan([wood_between("A 5m", 14, "B 25m"), wood_between("B", 1, "C 10m")], "10m", "A", "C")
    == "A+5 B+0 C+0"
}

test "where two chains tie, either end gets the one that's found from the earlier mast" {
  ring = [
    wood_between("A 1m", 9, "D 20m"),
    wood_between("A", 9, "B 20m"),
    wood_between("B", 1, "C 20m"),
    wood_between("C", 1, "Z 20m"),
    wood_between("D", 1, "E 20m"),
    wood_between("E", 1, "Z"),
  ]

  expect plan(ring, "20m", "A", "Z") == "A+4 B+0 C+0 Z+0"
  expect plan(ring, "20m", "Z", "A") == "Z+0 C+0 B+0 A+4"
}

const mill: Str = embed "../examples/mill.txt"
const mill_report: Str = embed "../examples/mill.out"

// Checks that `--plan` adds just a blank line and this section to the report.
fn check_plans(limit: Str, options: Str, input: Str, section: Str) {
  expect report_on(input, "--plan {limit} {options}") == "{report_on(input, options)}\n{section}"
}

test "each pair with no chain gets a plan, from today's heights" with scenarios {
  expect report_on(mill, "--plan 30m") == mill_report
}

test "a site's own limit holds, whether it's higher or lower" with scenarios {
  limited = "limit: Knoll 9.5 m\nlimit: Alder 40m\n{mill}"
  check_plans("30m", "--from Birch", limited, """
    Plans (limit 30 m)
      Birch to Alder: Birch > Knoll > Alder (2 hops), +33 m in all
        raise Birch to 28 m (+19 m)
        raise Knoll to 9 m (+3 m)
        raise Alder to 19 m (+11 m)
      Birch to Knoll: Birch > Knoll (1 hop), +22 m in all
        raise Birch to 28 m (+19 m)
        raise Knoll to 9 m (+3 m)

    """)

  check_plans(
    "0m",
    "--to Knoll",
    "{mill}limit: Knoll 23m",
    """
      Plans (limit 0 m)
        Alder to Knoll: Alder > Knoll (1 hop), +13 m in all
          raise Knoll to 19 m (+13 m)
        Birch to Knoll: no plan within the limits

      """,
  )
}

test "a pair may have no plan within the limits" with scenarios {
  drawings = `
    view: Meadow
              12m
    Ash 10m   ***   Elm 10m
    |         ***         |
    _______________________
    400m
    view: Too tall
              30m
    Elm       ***   Oak 10m
    |         ***         |
    _______________________
    400m
    `

  check_plans("20m", "", head + drawings, """
    Plans (limit 20 m)
      Ash to Elm: Ash > Elm (1 hop), +11 m in all
        raise Ash to 14 m (+4 m)
        raise Elm to 17 m (+7 m)
      Ash to Oak: no plan within the limits
      Elm to Oak: no plan within the limits

    """)
}

test "a raised mast is that tall in every view, and may reach its limit" with scenarios {
  drawings = `
    view: In winter
    Ash 10m            Elm 12.5m
    |       9m         |
    |       **         |
    ____________________
    400m
    view: In summer
    Elm                Ash
    |   14m            |
    |   ***            |
    ____________________
    400m
    frequency: 2.4 GHz
    view: To the church
                          Church 45m
                          |
                   31m    #
    Elm            ***    #
    |              ***    #
    ________________________
    400m
    limit: Church 20 m
    `

  check_plans("20.5m", "", head + drawings, """
    Plans (limit 20.5 m)
      Ash to Elm: Ash > Elm (1 hop), +8 m in all
        raise Elm to 20.5 m (+8 m)
      Ash to Church: Ash > Elm > Church (2 hops), +8 m in all
        raise Elm to 20.5 m (+8 m)
      Elm to Church: Elm > Church (1 hop), +6 m in all
        raise Elm to 18.5 m (+6 m)

    """)
}

test "a plan may go by masts that weren't asked about, or not be needed" with scenarios {
  drawings = `
    view: Direct
    Ash 10m   14m       Elm 10m
    |         ***       |
    ______________________
    400m
    view: Out to the farm
    Ash                 Farm 10m
    |                   |
    ______________________
    400m
    view: Back from the farm
    Farm      9m        Elm
    |         **        |
    ______________________
    400m
    `

  check_plans("25m", "--from Elm --to Ash", head + drawings, """
    Plans (limit 25 m)
      Elm to Ash: Elm > Farm > Ash (2 hops), +5 m in all
        raise Farm to 15 m (+5 m)

    """)

  check_plans("0m", "--from Ash --to Farm", head + drawings, "Plans (limit 0 m)\n  none needed\n")
}

test "a plan clears trees of the height that trees: gives" with scenarios {
  input = `
    trees: 18 m

    Alder 8m            Knoll 6m           Birch 9m
    |                   |                  |
    |       ***        ___    **           |
    __________________/   \_________________
    820m               830m   820m
    `

  expect report_on(head + input, "--plan 30m") == `
    View 1 (5.8 GHz, band 60% of the Fresnel zone)

    Alder 8m            Knoll 6m           Birch 9m
    |                   |                  |
    |       ***        ___    **           |
    __________________/   \_________________
    820m               830m   820m

    o-------XXX---------o                     Alder - Knoll
    o-------XXX-------XXXXX---XX-----------o  Alder - Birch
                        o-----XX-----------o  Knoll - Birch
    (o mast, - clear, x in the band, X across the line of sight)

    Masts
      name   distance  height  ground
      Alder       0 m     8 m  820 m
      Knoll      2 km     6 m  830 m
      Birch    3.9 km     9 m  820 m

    Links
      Alder - Knoll, 2 km: blocked
        tree in columns 9-11, 750 m to 1.05 km from Alder: 10.1 m into the band, cuts the line of sight
        to clear it, raise Alder to 26.8 m (+18.8 m)
        or raise Knoll to 32.7 m (+26.7 m)
        or raise Alder to 18.1 m and Knoll to 16.1 m (+10.1 m each)
      Alder - Birch, 3.9 km: blocked
        tree in columns 9-11, 750 m to 1.05 km from Alder: 13.7 m into the band, cuts the line of sight
        ground in columns 19-23, 1.75 km to 2.25 km from Alder: 6.1 m into the band, cuts the line of sight
        tree in columns 27-28, 2.55 km to 2.75 km from Alder: 13.7 m into the band, cuts the line of sight
        to clear it, raise Alder to 53.4 m (+45.4 m)
        or raise Birch to 78.2 m (+69.2 m)
        or raise Alder to 21.7 m and Birch to 22.7 m (+13.7 m each)
      Knoll - Birch, 1.9 km: blocked
        tree in columns 27-28, 550 m to 750 m from Knoll: 7.8 m into the band, cuts the line of sight
        to clear it, raise Knoll to 18.8 m (+12.8 m)
        or raise Birch to 32.4 m (+23.4 m)
        or raise Knoll to 13.8 m and Birch to 16.8 m (+7.8 m each)

    Relay chains
      Alder to Knoll: no chain
      Alder to Birch: no chain
      Knoll to Birch: no chain

    Plans (limit 30 m)
      Alder to Knoll: Alder > Knoll (1 hop), +19 m in all
        raise Alder to 27 m (+19 m)
      Alder to Birch: Alder > Knoll > Birch (2 hops), +22 m in all
        raise Alder to 16 m (+8 m)
        raise Knoll to 20 m (+14 m)
      Knoll to Birch: Knoll > Birch (1 hop), +13 m in all
        raise Knoll to 19 m (+13 m)

    `
}
