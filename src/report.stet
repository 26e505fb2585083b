// Tests every link in the views, and words the results.
part chains

import printf
import unicode
import ./heights { Bounds, GroundLabel }
import ./limits { Limits }
import ./links { Link, Obstruction, Suggestion }
import ./mast_heights
import ./mistakes { Mistake }
import ./network { Network, Route }
import ./plans { Plan, Planner }
import ./terrain { Kind, Mast }
import ./units { distance, metres }
import ./views { View }

// What to report on. `from` and `to` keep only the links and chains that end at those masts. With
// `plan_limits`, each of those pairs that has no chain gets a plan.
pub data Request {
  from: Text? = none,
  to: Text? = none,
  shows_ground: Bool = false,
  plan_limits: Limits? = none,
}

pub data UnknownMast { name: Text }

fn Request.names(self) -> List<Text> { [@from, @to].filter_map(name => name) }

fn Request.wants(self, first: Str, second: Str) -> Bool {
  @names().all(name => name == first or name == second)
}

pub fn write(all_views: [View], request: Request = Request {}) -> Text {
  // Whatever is asked for, nothing is reported unless each mast has one height in all its views,
  // and only a file that fails that is refused here as a mistake.
  claim (fails Mistake) != mast_heights.have_one_height(all_views)

  // Each chain uses only links that are clear in every view that has them, no such chain has fewer
  // hops, and there's said to be none only if there's none.
  claim before describe_route(route) { is_best_route(all_views, route) }

  // Each plan is within the limits and clears its chain in every view, no such plan has less total
  // rise, and there's said to be none only if there's none.
  claim before describe_plan(planner, plan) {
    identical(planner.all_views, all_views)
      and request.plan_limits is some(allowed)
      and plans.is_best(all_views, allowed, plan)
  }

  mast_heights.check_views_agree(all_views)
  names = views.mast_names(all_views)
  for name in request.names() {
    if not names.has(name) { fail UnknownMast { name } }
  }

  var whole = Network(names), parts = List<Text>()
  for index, view in all_views {
    invariant sums_up(whole, all_views[..index])

    parts.push(survey(view, view.section.title else "View {index + 1}", request, edit whole))
  }

  found = whole.routes((start, end) => request.wants(start, end))
  prove every route in found { whole.is_best(route.reversed()) } by {
    network.best_both_ways(whole, route)
  }

  routes = found.map(route => {
    if route.end == request.from or route.start == request.to { route.reversed() } else { route }
  })

  prove every route in routes { is_best_route(all_views, route) } by {
    best_in_views(whole, all_views, route)
  }

  parts.push(titled("Relay chains", routes.map(describe_route).join("")))
  if request.plan_limits is some(allowed) {
    proof has_all_links(whole, all_views)
    unjoined = routes.filter(route => route.chain is none)
    entries = if unjoined.is_empty() {
      "none needed"
    } else {
      list_plans(Planner(all_views, whole, allowed), request, unjoined)
    }

    parts.push(titled("Plans (limit {allowed.general})", entries))
  }

  parts.join("\n")
}

// Every link is recorded in the network, since a chain may use those that weren't asked for.
fn survey(view: View, title: Str, request: Request, edit whole: Network) -> Text {
  claim has_gained(old whole, whole, view, all_of(view))
  claim every name: Text { whole.knows(name) == (old whole).knows(name) }
  claim before describe_link(link) {
    view.masts.has(link.west)
      and view.masts.has(link.east)
      and link.west.at < link.east.at
      and link == view.link(link.west, link.east)
  }

  var verdicts = "", strips = ""
  for index, west in view.masts {
    invariant has_gained(old whole, whole, view, Progress { west: index, east: 0 })

    for offset, east in view.masts[index + 1..] {
      invariant has_gained(old whole, whole, view, Progress {
        west: index,
        east: index + 1 + offset,
      })

      link = view.link(west, east)
      whole.record(link)
      if not request.wants(west.name, east.name) { continue }
      verdicts.add(describe_link(link))
      strips.add("{strip(link, view.width())}  {west.name} - {east.name}\n")
    }
  }

  var parts: List<Text> = [
    heading(view, title) + warning(view),
    "{view.section.lines.join("\n")}\n",
  ]
  if not strips.is_empty() { parts.push(strips + strip_key) }
  if request.shows_ground { parts.push(titled("Ground", ground_table(view))) }
  parts.push(titled("Masts", mast_table(view)))
  parts.push(titled("Links", verdicts))
  parts.join("\n")
}

fn titled(title: Str, body: Str) -> Text {
  lines = if body.is_empty() { "none".lines() } else { body.lines() }
  "{title}\n{lines.map(line => "  {line}\n").join("")}"
}

fn heading(view: View, raw_title: Str) -> Text {
  settings = view.section.settings
  title = printf.replace_control_chars(raw_title)
  "{title} ({units.frequency(settings.frequency)}, band {settings.share}% of the Fresnel zone)\n"
}

fn warning(view: View) -> Text {
  claim result.is_empty() == view.fits_scale()

  misfit = view.misfit else return ""
  pair = "{describe_label(misfit.west)} and {describe_label(misfit.east)}"
  rows = "rows of {metres(view.section.settings.row_height)}"
  "Warning: {pair} don't fit {rows}, so unlabelled ground may be higher than it was read.\n"
}

fn describe_label(label: GroundLabel) -> Text {
  "{metres(label.height)} in column {label.column + 1}"
}

const strip_key = "(o mast, - clear, x in the band, X across the line of sight)\n"

// Draws a link as one line that goes under the drawing, with a mark in each obstructed column.
fn strip(link: Link, width: Size) -> Text {
  var cells = List.filled(width, u8(' '))
  for column in link.west.column..link.east.column { cells[column] = '-' }
  cells[link.west.column] = 'o'
  cells[link.east.column] = 'o'
  for found in link.obstructions {
    edit cell = cells[found.feature.column]
    cell = if found.cuts_line or cell == 'X' { 'X' } else { 'x' }
  }

  cells.into_text() else panic("the marks are ASCII")
}

fn height_range(bounds: Bounds) -> Text {
  if bounds.low == bounds.high { return metres(bounds.low) }
  "{metres(bounds.low.floor_div(100) * 100)} to {metres(bounds.high.round_up(100))}"
}

// Shows how each column was read. Its distance is that of its middle, from the first column's. If
// a column has both a tree and a roof, the later feature is the higher.
fn ground_table(view: View) -> Text {
  covers = Map.of(view.features.filter(each => each.kind != :ground), each => (each.column, each))
  var rows: List<List<Text>> = [["column", "distance", "ground", "top"]]
  for station in view.stations {
    rows.push([
      "{station.column + 1}",
      distance(station.extent.middle - view.stations[0].extent.middle),
      height_range(station.ground),
      if covers.get(station.column) is some(cover) {
        "{cover.kind.name} {metres(cover.top.round_up(100))}"
      } else {
        ""
      },
    ])
  }

  unicode.format_table(rows, [:right, :right])
}

// Distances in the table start at the first mast.
fn mast_table(view: View) -> Text {
  origin = view.masts.first() else return ""
  var rows: List<List<Text>> = [["name", "distance", "height", "ground"]]
  for mast in view.masts {
    ground = view.stations[mast.column - view.stations[0].column].ground
    rows.push([
      mast.name,
      distance(mast.at - origin.at),
      metres(mast.height()),
      height_range(ground),
    ])
  }

  unicode.format_table(rows, [:left, :right, :right])
}

fn describe_link(link: Link) -> Text {
  spec start = "{link.west.name} - {link.east.name}, {distance(link.east.at - link.west.at)}: "
  spec cuts_line = any found in link.obstructions { found.cuts_line }
  claim result.starts_with("{start}clear\n") == link.obstructions.is_empty()
  claim if cuts_line { result.starts_with("{start}blocked\n") }
  claim if not cuts_line and link.obstructions.size > 0 {
    result.starts_with("{start}band obstructed\n")
  }

  verdict = if link.is_clear() {
    "clear"
  } else if link.obstructions.any(found => found.cuts_line) {
    "blocked"
  } else {
    "band obstructed"
  }

  var text =
    "{link.west.name} - {link.east.name}, {distance(link.east.at - link.west.at)}: {verdict}\n"
  for run in runs(link.obstructions) { text.add("  {describe_run(link, run)}\n") }
  for index, fix in link.suggestions {
    text.add("  {if index == 0 { "to clear it," } else { "or" }} raise {describe_fix(link, fix)}\n")
  }

  text
}

// Joins the obstructions of one kind that are in adjoining columns, so that a hill is listed once.
fn runs(obstructions: [Obstruction]) -> List<List<Obstruction>> {
  var joined = List<List<Obstruction>>()
  for kind in Kind.all {
    var next_column: Int? = none
    for found in obstructions.filter(each => each.feature.kind == kind) {
      if found.feature.column != next_column { joined.push([]) }
      joined[joined.size - 1].push(found)
      next_column = found.feature.column + 1
    }
  }

  joined.sorted_by(run => run[0].feature.column)
}

fn describe_run(link: Link, run: [Obstruction]) -> Text {
  (first, last) = (run[0].feature, run[run.size - 1].feature)
  columns = if run.size == 1 {
    "column {first.column + 1}"
  } else {
    "columns {first.column + 1}-{last.column + 1}"
  }

  from = distance(max(first.from, link.west.at) - link.west.at)
  to = distance(min(last.to, link.east.at) - link.west.at)
  depth = run.map(found => found.depth).max() else panic("a run isn't empty")
  cut = if run.any(found => found.cuts_line) { ", cuts the line of sight" } else { "" }
  place = "{columns}, {from} to {to} from {link.west.name}"
  "{first.kind.name} in {place}: {metres(depth.round_up(100))} into the band{cut}"
}

fn describe_fix(link: Link, fix: Suggestion) -> Text {
  match fix.ends {
    :west => "{raised(link.west, fix.rise)} (+{metres(fix.rise)})"
    :east => "{raised(link.east, fix.rise)} (+{metres(fix.rise)})"
    :both =>
      "{raised(link.west, fix.rise)} and {raised(link.east, fix.rise)} (+{metres(fix.rise)} each)"
  }
}

fn raised(mast: Mast, rise: Int) -> Text { "{mast.name} to {metres(mast.height() + rise)}" }

fn describe_route(route: Route) -> Text {
  chain = route.chain else return "{route.start} to {route.end}: no chain\n"
  "{route.start} to {route.end}: {describe_chain(chain)}\n"
}

fn describe_chain(chain: [Text]) -> Text {
  "{chain.join(" > ")} ({(chain.size - 1).with_noun("hop", "hops")})"
}

// One search serves all the pairs that start at a mast, or that end at the one that was asked for.
fn list_plans(planner: Planner, request: Request, routes: [Route]) -> Text {
  claim before describe_plan(used, plan) {
    identical(used, planner) and plans.is_best(planner.all_views, planner.allowed, plan)
  }

  var text = ""
  for group in routes.chunks_by(route => request.to else route.start) {
    found = if request.to is some(end) {
      planner.plans_to(group.map(route => route.start), end)
    } else {
      planner.plans_from(group[0].start, group.map(route => route.end))
    }

    for plan in found { text.add(describe_plan(planner, plan)) }
  }

  text
}

fn describe_plan(planner: Planner, plan: Plan) -> Text {
  stops = plan.stops else return "{plan.start} to {plan.end}: no plan within the limits\n"
  chain = describe_chain(stops.map(stop => stop.name))
  var text = "{plan.start} to {plan.end}: {chain}, +{stops.sum(stop => stop.rise)} m in all\n"
  for stop in stops.filter(each => each.rise > 0) {
    text.add("  raise {stop.name} to {metres(planner.height_of(stop))} (+{stop.rise} m)\n")
  }

  text
}
