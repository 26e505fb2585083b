import server/scenarios
import ./helpers { head, refusal, report_on }

// The three lines that every drawing needs above it.
const required = "column: 50 m\nrow: 5m\nfrequency: 2.4 GHz\n"

test "settings carry over to later drawings, and a title doesn't" {
  sections = split(
    "{required}view: North: upper\n\n__  \n\n1m\n\nclearance: 100%\n___\nnote: bye\n"
  ).sections
  settings = Settings { column_width: 50_000, row_height: 5_000, frequency: 2_400_000, share: 60 }
  expect sections == [
    Section { title: "North: upper", settings, first_line: 6, lines: ["__", "", "1m"] },
    Section {
      title: none,
      settings: Settings { ..settings, share: 100 },
      first_line: 11,
      lines: ["___"],
    },
  ]
}

test "reads a file from Windows" {
  expect split("\u{feff}{required}__\n".replace("\n", "\r\n")) == split("{required}__\n")
}

test "never guesses the scale or the frequency" {
  expect refusal(() => split("__"))
    == "line 1, column 1: above the drawing, there has to be a line such as 'column: 100 m'"
  expect refusal(() => split("column: 1m\n__")).contains("'row: 10 m'")
  expect refusal(() => split("column: 1m\nrow: 1m\n__")).contains("'frequency: 5.8 GHz'")
}

test "refuses a setting that's wrong, or would have no effect" {
  expect refusal(() => split("scale: 1m"))
    .contains("one of: view, column, row, frequency, clearance, note")
  expect refusal(() => split(each("row: 0m", "column: 5"))).contains("expected a length")
  expect refusal(() => split("frequency: 5")).contains("expected a frequency")
  expect refusal(() => split("clearance: 0.6")).contains("expected a whole percentage")
  expect refusal(() => split("{required}row: 1m\n__"))
    == "line 4, column 1: 'row' was just set in line 2, with no drawing since"
  expect refusal(() => split("{required}__\nrow: 1m"))
    .starts_with("line 5, column 1: a setting is for the drawings below")
  expect refusal(() => split(each("", required))).contains("the input ends with no drawing")
}

test "the trees' height is in metres, to the centimetre, above 0 and up to 100" {
  (value, height) = each(("0.01 m", 10), ("12.5m", 12_500), ("100 m", 100_000))
  expect split("{required}trees: {value}\n__").sections[0].settings.tree_height == height
}

test "refuses a trees: line that's neither 'drawn' nor a height from 0.01 m to 100 m" {
  value = each("", "25", "0 m", "-5 m", "100.01 m", "2.500 m", "0.025 km", "Drawn", "drawn 25 m")
  expect refusal(() => split("{required}trees: {value}\n__"))
    == "line 4, column 1: expected 'drawn', or a height such as 25 m, from 0.01 m to 100 m"
}

test "refuses a trees: line that would have no effect" {
  line = "trees: {each("drawn", "25 m")}\n"
  expect refusal(() => split("{required}{line}trees: {each("drawn", "25 m")}\n__"))
    == "line 5, column 1: 'trees' was just set in line 4, with no drawing since"
  expect refusal(() => split("{required}__\n{line}"))
    .starts_with("line 5, column 1: a setting is for the drawings below")
}

type Amount = Int where 1 <= it <= 100

type Trees = drawn | metres(Amount)

// The lines that come before one drawing.
data Change {
  column: Amount?,
  row: Amount?,
  megahertz: Amount?,
  share: Amount?,
  trees: Trees?,
  has_title: Bool,
}

test "each drawing has the latest value of every setting above it" (changes: [Change; 4]) {
  var text = "{required}_\n", expected = List<Settings>()
  var latest = Settings { column_width: 50_000, row_height: 5_000, frequency: 2_400_000, share: 60 }
  for change in changes {
    text.add(if change.has_title { "view: next\n" } else { "note: next\n" })
    if change.column is some(metres) {
      text.add("column: {metres} m\n")
      latest.column_width = metres * 1_000
    }

    if change.row is some(metres) {
      text.add("row: {metres} m\n")
      latest.row_height = metres * 1_000
    }

    if change.megahertz is some(megahertz) {
      text.add("frequency: {megahertz} MHz\n")
      latest.frequency = megahertz * 1_000
    }

    if change.share is some(share) {
      text.add("clearance: {share}%\n")
      latest.share = share
    }

    match change.trees {
      none => {}
      some(:drawn) => {
        text.add("trees: drawn\n")
        latest.tree_height = none
      }
      some(:metres(metres)) => {
        text.add("trees: {metres} m\n")
        latest.tree_height = metres * 1_000
      }
    }

    text.add("_\n")
    expected.push(latest)
  }

  expect split(text).sections[1..].map(section => section.settings) == expected
}

test "a clearance holds for the next view too" with scenarios {
  drawings = `
    clearance: 100%
    view: West
    Ash 6m    Elm 4m
    |         |
    ___________
    100m
    view: East
    Elm                 Oak 4m
    |                   |
    _____________________
    100m
    `

  expect report_on(head + drawings) == `
    West (5.8 GHz, band 100% of the Fresnel zone)

    Ash 6m    Elm 4m
    |         |
    ___________
    100m

    o---------o  Ash - Elm
    (o mast, - clear, x in the band, X across the line of sight)

    Masts
      name  distance  height  ground
      Ash        0 m     6 m  100 m
      Elm       1 km     4 m  100 m

    Links
      Ash - Elm, 1 km: clear

    East (5.8 GHz, band 100% of the Fresnel zone)

    Elm                 Oak 4m
    |                   |
    _____________________
    100m

    o---xxxxxxxxxxxxx---o  Elm - Oak
    (o mast, - clear, x in the band, X across the line of sight)

    Masts
      name  distance  height  ground
      Elm        0 m     4 m  100 m
      Oak       2 km     4 m  100 m

    Links
      Elm - Oak, 2 km: band obstructed
        ground in columns 5-17, 350 m to 1.65 km from Elm: 1.2 m into the band
        to clear it, raise Elm to 6.7 m (+2.7 m)
        or raise Oak to 6.7 m (+2.7 m)
        or raise Elm to 5.2 m and Oak to 5.2 m (+1.2 m each)

    Relay chains
      Ash to Elm: Ash > Elm (1 hop)
      Ash to Oak: no chain
      Elm to Oak: no chain

    `
}
