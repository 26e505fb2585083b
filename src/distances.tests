import server/scenarios { CommandResult }
import ./helpers { head, refusal, report_on, run_tool }

fn extents_of(lines: [Str], column_width: Length = 100_000) -> List<Extent> {
  drawn = marks.read(1, lines)
  restore(sketch.assemble(drawn, mistakes.cell(1, 0)), drawn, column_width)
}

// The middle of each column in metres, at 100 m to a column.
fn middles(lines: [Str]) -> List<Int> { extents_of(lines).map(extent => extent.middle / 1_000) }

test "a break is as long as it says" {
  expect middles(["_~5km~_"]) == [50, 600, 1600, 2600, 3600, 4600, 5150]
}

test "an arrow stretches or shrinks the columns between its heads" {
  expect middles(["_______", " <4km>"]) == [50, 150, 1150, 2150, 3150, 4150, 4250]
  expect middles(["_______", " <40m>"]) == [50, 150, 160, 170, 180, 190, 290]
}

test "a break takes whatever its arrow has beyond the scale" {
  expect middles(["__~__", "<4km>"]) == [50, 150, 2050, 3950, 4050]
  expect middles(["__~__", "<40m>"]) == [50, 60, 70, 80, 90]
}

test "an outer arrow shares out what the inner distances leave" {
  expect middles(["_______", "<-6km->", "<2km>"]) == [50, 550, 1050, 1550, 2050, 4050, 6050]
  expect middles(["_~1km~_~_", "<--9km-->"]).last() == 9050
}

type Columns = Int where 0 <= it <= 20
type Metres = Int where 1 <= it <= 50_000

test "written distances hold exactly at any scale" (
  scale: Metres,
  inner: Metres,
  extra: Metres,
  indent: Columns,
  dashes: Columns,
  has_break: Bool,
) {
  arrow = "<{"-".repeat(dashes)}{inner}m>"
  width = indent + arrow.size + 12
  ground = "{"_".repeat(width - 3)}{if has_break { "~" } else { "_" }}__"
  extents = extents_of(
    [ground, " ".repeat(indent) + arrow, "<{inner + extra}m".pad_end(width - 1, '-') + ">"],
    scale * 1_000,
  )

  expect extents[indent + arrow.size - 1].middle - extents[indent].middle == inner * 1_000
  expect extents[width - 1].middle - extents[0].middle == (inner + extra) * 1_000
  expect extents.all(extent => extent.from < extent.middle < extent.to)
}

test "refuses distances that are missing or contradict each other" {
  expect refusal(() => extents_of(["_~~_"]))
    .starts_with("line 1, column 2: this break needs a distance")
  expect refusal(() => extents_of(["_~_~_", "<9km>"])).contains("crosses several breaks")
  expect refusal(() => extents_of(["_______", "<1km>", "  <1km>"]))
    .contains("partly overlaps the one in line 3")
  expect refusal(() => extents_of(["_______", "<-1km->", "<2km>"])).contains("doesn't fit")
  expect refusal(() => extents_of(["_____", "<1km>", each("<2km>", "<50m>")]))
    .contains("doesn't fit")
  expect refusal(() => extents_of(["_____", "<1km>", "<1km>"])) == "accepted"
  expect refusal(() => extents_of(["_~1000km~"])).contains("over 1000 km long")
}

test "refuses a tree on a break, and an arrow that ends at a break or past the ground" {
  expect refusal(() => extents_of(["  *", "_~1km~_"]))
    .starts_with("line 1, column 3: nothing can stand on a break")
  expect refusal(() => extents_of(["____~_", "<1km>"])).contains("can't end at a break")
  expect refusal(() => extents_of(["____", "<1km>"])).contains("past the end of the ground")
}

test "a break with no distance is refused, and nothing is reported" with scenarios {
  input = `
    Ash 9m    Elm 9m
    |         |
    ____~~_____
    820m
    `

  expect run_tool(head + input) == CommandResult {
    exit_code: 1,
    stderr: "radio-paths: line 6, column 5: this break needs a distance, as in ~2km~, or an arrow across it\n",
  }
}

test "arrows that partly overlap are refused, and nothing is reported" with scenarios {
  input = `
    Ash 9m    Elm 9m    Oak 9m
    |         |         |
    _____________________
    820m
    <---2km--->
         <-----3km------>
    `

  expect run_tool(head + input) == CommandResult {
    exit_code: 1,
    stderr: "radio-paths: line 8, column 1: this distance partly overlaps the one in line 9\n",
  }
}

test "an arrow inside another gives its own link's length" with scenarios {
  input = `
    view: Arrows
               Crag 9m
               |
    Ash 14m   ___            Elm 16m
    |        /   \           |
    ________/     \____~______
    600m      625m           600m
    <---1.5km-->
    <----------6km----------->
    `

  expect report_on(head + input, "--to Crag") == `
    Arrows (5.8 GHz, band 60% of the Fresnel zone)

               Crag 9m
               |
    Ash 14m   ___            Elm 16m
    |        /   \           |
    ________/     \____~______
    600m      625m           600m
    <---1.5km-->
    <----------6km----------->

    o----------o                Ash - Crag
               o-------------o  Crag - Elm
    (o mast, - clear, x in the band, X across the line of sight)

    Masts
      name  distance  height  ground
      Ash        0 m    14 m  600 m
      Crag    1.5 km     9 m  625 m
      Elm       6 km    16 m  600 m

    Links
      Ash - Crag, 1.5 km: clear
      Crag - Elm, 4.5 km: clear

    Relay chains
      Ash to Crag: Ash > Crag (1 hop)
      Elm to Crag: Elm > Crag (1 hop)

    `
}
