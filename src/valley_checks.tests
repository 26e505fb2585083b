// Checks the rules on what the program makes of random valleys. valley_inputs.tests draws them, and
// valley_model.tests says how they should be read.
import ./helpers { views_in }
import ./links { Link }
import ./mistakes { Mistake }
import ./report
import ./units
import ./valley_inputs { Cell, Metres, Recipe, Rows, TreeCentimetres, Valley, step_count }
import ./valley_model { Beam, Reading }
import ./views

// The links of the first view, by the names of their masts in alphabetical order.
fn links_in(text: Str) -> Map<(Text, Text), Link> {
  view = views_in(text)[0]
  var found = Map<(Text, Text), Link>()
  for first in view.masts {
    for second in view.masts.filter(mast => mast.name > first.name) {
      found[(first.name, second.name)] = view.link(first, second)
    }
  }

  found
}

fn check_columns(valley: Valley) {
  view = views_in(valley.draw())[0]
  for index, reading in valley_model.readings(valley) {
    (extent, ground) = (view.stations[index].extent, view.stations[index].ground)
    expect extent.from == reading.from
      and extent.middle == reading.middle
      and extent.to == reading.to
    expect (ground.low, ground.high) == (reading.low, reading.high)
    expect view.features.filter(each => each.column == index).map(each => Int(each.top))
      == [reading.high] + [reading.cover, reading.lower].filter_map(top => top)

    expect view.masts.first_where(mast => mast.column == index).map(mast => Int(mast.antenna))
      == reading.antenna
  }
}

test "each column is read as a plain model reads it" (recipe: Recipe) {
  check_columns(Valley(recipe))
}

test "a long wood or building with labels here and there is read as the model reads it" (
  recipe: Recipe,
  rows: [Rows; step_count],
  is_wood: Bool,
) {
  var steps = recipe.steps
  for index, edit step in steps {
    step.thing = if is_wood { :tree(rows[index]) } else { :roof(rows[index]) }
  }

  check_columns(Valley(Recipe { ..recipe, steps }))
}

test "woods and buildings that are drawn over each other are read as the model reads them" (
  recipe: Recipe,
  things: [(Bool, Rows); step_count],
  trees: TreeCentimetres,
) {
  var steps = recipe.steps
  for index, (is_tree, rows) in things {
    steps[index].thing = if is_tree { :tree(rows) } else { :roof(rows) }
  }

  check_columns(Valley(Recipe { ..recipe, steps, trees }))
  check_columns(Valley(Recipe { ..recipe, steps, trees: none }))
}

test "a wood or a building with masts drawn through it is read as the model reads it" (
  recipe: Recipe,
  rows: [Rows; step_count],
  is_wood: Bool,
) {
  var steps = recipe.steps
  for index, edit step in steps {
    step.thing = if is_wood { :tree(rows[index]) } else { :roof(rows[index]) }
    if index % 4 == 0 { step.thing = :mast(rows[index]) }
  }

  check_columns(Valley(Recipe { ..recipe, steps }))
}

fn highest_top(view: views.View, column: Size) -> Int {
  view.features.filter(each => each.column == column).map(each => each.top).max()
    else panic("there's ground")
}

test "a trees: line lowers no ground and no roof" (recipe: Recipe, trees: TreeCentimetres) {
  valley = Valley(Recipe { ..recipe, trees: none })
  before = views_in(valley.draw())[0]
  after = views_in(Valley { ..valley, trees }.draw())[0]
  expect after.stations == before.stations
  for feature in before.features {
    // A roof that's under a tree is only listed while it's the higher of the two.
    is_overgrown = feature.kind == :roof
      and valley.cells[feature.column].thing is :tree(_)
      and after.features.any(tree => {
        tree.kind == :tree and tree.column == feature.column and tree.top >= feature.top
      })

    expect feature.kind == :tree or after.features.has(feature) != is_overgrown
  }

  // A roof that's under a tree could reach the top of its row, whatever the tree's height.
  for index, cell in valley.cells {
    if cell.thing is not :tree(_) or cell.lower_rows == 0 { continue }
    roof = before.stations[index].ground.low + (cell.lower_rows + 1) * 10 * valley.setup.row
    expect highest_top(after, index) >= roof and highest_top(before, index) >= roof
  }
}

test "trees: drawn gives the same report as no trees: line" (recipe: Recipe) {
  text = Valley(Recipe { ..recipe, trees: none }).draw()
  request = report.Request { shows_ground: true }
  expect report.write(views_in("trees: drawn\n{text}"), request)
    == report.write(views_in(text), request)
}

test "the obstructed columns are those of a plain model" (recipe: Recipe) {
  valley = Valley(recipe)
  readings = valley_model.readings(valley)
  for _, link in links_in(valley.draw()) {
    (west, east) = (link.west.column, link.east.column)
    beam = valley_model.beam(valley, readings[west], readings[east])
    expect link.obstructions.all(found => west <= found.feature.column <= east)
    for column in west..=east {
      (least, most) = beam.depth(readings[column])
      here = link.obstructions.filter(found => found.feature.column == column)
      expect least <= F64(here.map(found => found.depth).max() else 0) <= max(most, 0.0)
    }
  }
}

test "a mirrored drawing has the same obstructions and suggestions" (recipe: Recipe, spare: u8) {
  valley = Valley(recipe, spare)
  width = valley.cells.size
  mirror = links_in(valley.mirrored().draw())
  for names, link in links_in(valley.draw()) {
    other = mirror[names]
    expect link.obstructions
        .map(found => (Int(found.feature.column), found.depth, found.cuts_line))
        .sorted()
      == other.obstructions
        .map(found => (width - 1 - found.feature.column, found.depth, found.cuts_line))
        .sorted()

    expect link.suggestions.map(fix => fix.rise).sorted()
      == other.suggestions.map(fix => fix.rise).sorted()
  }
}

test "writing in the suggested heights clears the link" (recipe: Recipe) {
  var heights = recipe.heights
  heights[0] = none
  heights[step_count - 1] = none
  text = Valley(Recipe { ..recipe, heights }).draw()
  link = links_in(text)[("A", "Z")]
  printed = report.write(views_in(text), report.Request { from: "A", to: "Z" })
  fixes = printed.lines().filter_map(line => line.cut_text(" raise ").1)
  expect fixes.size == link.suggestions.size

  // A fix such as "A to 9 m and Z to 8 m (+2 m each)" is written in as a view for each mast.
  for fix in fixes {
    raised = fix.cut_text(" (").0.split_text(" and ")
    written = raised.map(mast => "view: raised\n{mast.replace(" to ", " ")}\n|_\n").join("")
    expect links_in(text + written)[("A", "Z")].is_clear()
  }
}

// The verdicts that the model allows, which are several only if something all but touches the band.
fn verdicts_of(beam: Beam, readings: [Reading]) -> List<Str> {
  band = readings.map(reading => beam.depth(reading))
  line = readings.map(reading => Beam { ..beam, wavelength: 0.0 }.depth(reading))
  var allowed = List<Str>()
  if band.all(((least, _)) => least <= 0.0) { allowed.push("clear") }
  if band.any(((_, most)) => most > 0.0) and line.all(((least, _)) => least <= 0.0) {
    allowed.push("band obstructed")
  }

  if line.any(((_, most)) => most > 0.0) { allowed.push("blocked") }
  allowed
}

// Checks a report's verdicts, and returns the pairs of masts that are clear wherever they're drawn.
fn checked_links(printed: Str, drawn: [Valley]) -> Set<(Text, Text)> {
  var clear = Set<(Text, Text)>(), obstructed = Set<(Text, Text)>()
  sections = printed.split_text("\nLinks\n").list()[1..]
  for number, valley in drawn {
    readings = valley_model.readings(valley)
    masts = valley.masts()
    for index, (west_name, west) in masts {
      for (east_name, east) in masts[index + 1..] {
        line = sections[number].lines()
          .first_where(line => line.starts_with("  {west_name} - {east_name}, "))
        verdict = line?.cut_text(": ").1 else "missing"
        beam = valley_model.beam(valley, readings[west], readings[east])
        expect verdicts_of(beam, readings[west..=east]).has(verdict)
        edit pairs = if verdict == "clear" { clear } else { obstructed }
        pairs.extend([(west_name, east_name), (east_name, west_name)])
      }
    }
  }

  clear.difference(obstructed)
}

// A mast can't have two written heights, so these have none.
fn valleys_of(recipes: [Recipe]) -> List<Valley> {
  recipes.map(recipe => Valley(Recipe { ..recipe, heights: [none; step_count] }))
}

fn file_of(drawn: [Valley]) -> Text {
  drawn
    .map(valley => "{if valley.trees is none { "trees: drawn\n" } else { "" }}{valley.draw()}")
    .join("")
}

test "a file is refused only if the model reads a mast at two heights, and always then" (
  recipes: [Recipe; 2],
) {
  drawn = valleys_of(recipes)
  mast_heights = Set.of(drawn.flat_map(valley => {
    readings = valley_model.readings(valley)
    valley.masts()
      .map(((name, at)) => (copy name, readings[at].antenna.map(top => top - readings[at].low)))
  }))

  has_one_height = mast_heights.size == Set.of(mast_heights.map(mast => mast.0)).size
  all_views = views_in(file_of(drawn))
  _ = report.write(all_views) catch Mistake(mistake) {
    expect not has_one_height and mistake.describe().contains(" is read as ")
    return
  }

  expect has_one_height
}

test "the report's verdicts are the model's, and its chains are the shortest that they allow" (
  recipes: [Recipe; 3],
  heights: [Metres; 26],
) {
  // Each mast has to have one height, which is written in a view of its own.
  var drawn = valleys_of(recipes), written = ""
  for edit valley in drawn {
    for (name, column) in valley.masts() {
      height = heights[name[0] - 'A']
      valley.cells[column].height = height
      written.add("view: height\n{name} {height}m\n|_\n")
    }
  }

  printed = report.write(views_in(file_of(drawn) + written))
  usable = checked_links(printed, drawn)

  names = Set.of(drawn.flat_map(valley => valley.masts().map(mast => mast.0))).keys()
  routes = (printed.cut_text("\nRelay chains\n").1 else "").lines()
  expect routes.size == names.size * (names.size - 1) / 2
  for index, start in names {
    for end in names[index + 1..] {
      var reached = Set.of([start]), hops = 0
      while hops < names.size and not reached.has(end) {
        reached.extend(usable.filter(pair => reached.has(pair.0)).map(pair => pair.1))
        hops += 1
      }

      route = routes.filter_map(line => line.strip_prefix("  {start} to {end}: ")).first() else ""
      if not reached.has(end) {
        expect route == "no chain"
        continue
      }

      (masts, count) = route.cut_text(" (")
      chain = masts.split_text(" > ").map(name => copy name)
      expect count == (if hops == 1 { "1 hop)" } else { "{hops} hops)" })
      expect chain.size == hops + 1 and chain[0] == start and chain[hops] == end
      for hop in 0..hops { expect usable.has((chain[hop], chain[hop + 1])) }
    }
  }
}

type Offset = Int where 0 <= it <= 10  // in metres, from the bottom of a row

// Ground that the cells show to scale: the height of each, in metres above the bottom of row 0.
fn true_heights(cells: [Cell], offsets: [Offset; step_count]) -> List<Int> {
  var truth =
    List.filled_by(cells.size, index => 10 * cells[index].row + offsets[index % step_count])

  // Ground is no higher than a neighbour in its own row that it runs level with or climbs to.
  // Nothing ties it to a neighbour in another row, so a flat stretch may be well above the slope up
  // to it.
  for east in 1..cells.size {
    if cells[east].row == cells[east - 1].row and cells[east].ground != '/' {
      truth[east] = min(truth[east], truth[east - 1])
    }
  }

  for west in reverse 0..cells.size - 1 {
    if cells[west].row == cells[west + 1].row and cells[west].ground != '\\' {
      truth[west] = min(truth[west], truth[west + 1])
    }
  }

  truth
}

test "drawn to scale, any true labels leave every true height in range" (
  recipe: Recipe,
  offsets: [Offset; step_count],
  base: Metres,
  labelled: u8,
) {
  var valley = Valley(Recipe { ..recipe, setup: none, heights: [none; step_count] })
  edit cells = valley.cells
  truth = true_heights(cells, offsets).map(height => base + height)
  for index in 0..cells.size {
    is_labelled = cells[index].label is not none or index == Int(labelled) % cells.size
    cells[index].label = if is_labelled { truth[index] } else { none }
  }

  view = views_in(valley.draw())[0]
  for index, cell in valley.cells {
    (ground, height) = (view.stations[index].ground, truth[index] * 1_000)
    expect ground.low <= height <= ground.high
    if cell.label is not none { expect ground.low == ground.high }

    // A tree or a roof could reach the very top of its highest row, unless its height is given.
    highest = match cell.thing {
      :tree(_) if valley.trees is some(centimetres) => height + 10 * centimetres
      :tree(rows) | :roof(rows) => (base + 10 * (cell.row + rows + 1)) * 1_000
      :nothing | :mast(_) => height
    }

    expect view.features.any(feature => feature.column == index and feature.top >= highest)
  }

  for mast in view.masts { expect mast.foot <= truth[mast.column] * 1_000 }
}

fn check_warning(valley: Valley, request: report.Request) {
  lines = report.write(views_in(valley.draw()), request).lines().map(line => copy line)
  warnings = lines.filter(line => line.starts_with("Warning"))
  (west, east) = valley_model.misfit(valley) else {
    expect warnings.is_empty() and lines[1] == ""
    return
  }

  named = [west, east].map(at => "{valley.cells[at].label else 0} m in column {at + 1}")
  expect warnings == [lines[1]]
  expect lines[1]
    == "Warning: {named.join(" and ")} don't fit rows of {units.metres(10 * valley.setup.row)}, "
      + "so unlabelled ground may be higher than it was read."
}

test "a view warns of the labels that a plain model finds worst, whatever is asked for" (
  recipe: Recipe,
  shows_ground: Bool,
  is_one_link: Bool,
) {
  check_warning(Valley(recipe), report.Request {
    from: if is_one_link { "Z" } else { none },
    to: if is_one_link { "A" } else { none },
    shows_ground,
  })
}

// These are at the ends of a row or just outside it, so that ties and near misses are common.
table Place | metres: Int {
  bottom    | 0
  top       | 10
  below     | -1
  above     | 11
}

test "a view's warning is the model's when its labels only just fit, or only just miss" (
  recipe: Recipe,
  places: [Place; step_count],
) {
  var valley = Valley(Recipe { ..recipe, setup: none })
  for index, edit cell in valley.cells {
    if cell.label is not none {
      cell.label = 10 * cell.row + places[index % step_count].metres
    }
  }

  check_warning(valley, report.Request {})
}
