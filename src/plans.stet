// Plans which masts to raise, so that a chain joins two of them.
part promises, tables

import ./limits { Limits }
import ./links
import ./mast_heights
import ./network { Network }
import ./relays { Hop }
import ./search { Choices, Needs, State }
import ./sites { Site }
import ./terrain { Mast }
import ./units
import ./views { View }

// One mast of a plan's chain, and how many metres it's raised by.
pub data Stop { name: Text, rise: Size }

// Two masts, and the best way to join the first to the second, if the limits allow any.
pub data Plan { start: Text, end: Text, stops: List<Stop>? }

fn Plan.reversed(self) -> Plan {
  Plan { start: @end, end: @start, stops: @stops.map(stops => stops.reversed()) }
}

// The lists are in the order of the network's masts, and `hops` is in the order of its links.
// `all_views` and `allowed` are what it was made from, for the claims to speak of.
pub type Planner {
  sites: List<Site>,
  choices: List<Choices>,
  hops: List<Hop>,
  pub readonly all_views: ProofOnly<List<View>>,
  pub readonly allowed: ProofOnly<Limits>,
}
  claim are_sites_of(@sites, @all_views, @allowed)
  claim are_choices_of(@choices, @all_views, @sites)
  claim search.are_sound(@choices)

pub fn Planner.new(all_views: [View], whole: Network, allowed: Limits) -> Planner {
  proved require mast_heights.have_one_height(all_views), has_links_of(whole, all_views)
  claim identical(result.all_views, all_views) and identical(result.allowed, allowed)

  all_sites = whole.names().map(name => Site(all_views, name, allowed.of(name)))
  hops = whole.possible_hops()
  var choices = all_sites.map(site => Choices { max_rise: site.max_rise, links: Map() })
  for done, hop in hops {
    invariant are_true_choices(choices, all_views, all_sites) and search.are_sound(choices)
    invariant every earlier in hops[..done] { choices[earlier.from].links.has(earlier.to) }

    choices[hop.from].links[hop.to] = needs_of(all_views, all_sites[hop.from], all_sites[hop.to])
  }

  Planner {
    sites: all_sites,
    choices,
    hops,
    all_views: proof_only(all_views),
    allowed: proof_only(allowed),
  }
}

// Two masts as one view has them.
data Sighting { view: Size, near: Mast, far: Mast }

fn sightings_of(all_views: [View], near_name: Str, far_name: Str) -> List<Sighting> {
  claim are_sightings_of(result, all_views, near_name, far_name)

  var sightings = List<Sighting>()
  for index, view in all_views {
    for near in view.masts {
      if near.name != near_name { continue }
      for far in view.masts {
        if far.name == far_name { sightings.push(Sighting { view: index, near, far }) }
      }
    }
  }

  sightings
}

fn are_clear(all_views: [View], sightings: [Sighting], near_rise: Size, far_rise: Size) -> Bool {
  proved require every seen in sightings { seen.view < all_views.size }
  claim result == every seen in sightings {
    is_clear_in(all_views[seen.view], seen.near, near_rise, seen.far, far_rise)
  }

  sightings.all(seen => {
    all_views[seen.view].is_clear(seen.near.raised(near_rise), seen.far.raised(far_rise))
  })
}

// A taller mast never blocks a link, so what the far one needs only falls as the near one rises.
fn needs_of(all_views: [View], near: Site, far: Site) -> Needs {
  proved require sites.has_room(all_views, near.name, near.max_rise)
  proved require sites.has_room(all_views, far.name, far.max_rise)
  claim result.size == near.max_rise + 1 and are_needs_of(result, all_views, near, far)
  claim every need in result {
    if need is some(least) { least <= far.max_rise }
  }

  sightings = sightings_of(all_views, near.name, far.name)
  var needs = List<Size?>(), least = far.max_rise + 1
  for rise in 0..near.max_rise + 1 {
    // The walk goes on from the far rise that was enough when the near mast was a metre lower.
    invariant least > far.max_rise
      or is_clear_everywhere(all_views, near.name, rise - 1, far.name, least)

    prove if least <= far.max_rise {
      is_clear_everywhere(all_views, near.name, rise, far.name, least)
    } by {
      stays_clear(all_views, near.name, far.name, (rise - 1, least), (rise, least))
    }

    while least > 0 and are_clear(all_views, sightings, rise, least - 1) {
      invariant 0 <= least <= far.max_rise + 1
      invariant least > far.max_rise
        or is_clear_everywhere(all_views, near.name, rise, far.name, least)

      least -= 1
    }

    proof is_threshold(all_views, near, far, rise, least)
    needs.push(if least <= far.max_rise { least } else { none })
  }

  needs
}

pub fn Planner.knows(self, name: Str) -> Bool { @sites.any(site => site.name == name) }

fn Planner.number(self, name: Str) -> Size {
  @sites.find_where(site => site.name == name) else panic("every mast has a site")
}

// How tall the stop's mast is once it's raised.
pub fn Planner.height_of(self, stop: Stop) -> Int {
  claim mast_heights.has_height(@all_views, stop.name, result - 1_000 * stop.rise)

  @sites[@number(stop.name)].height + stop.rise * units.metre
}

// Returns the best plan from `start` to each of the `ends`.
pub fn Planner.plans_from(self, start: Str, ends: [Text]) -> List<Plan> {
  require @knows(start), ends.all(end => @knows(end))
  claim every plan in result { is_best(@all_views, @allowed, plan) }

  from = @number(start)
  best = search.best_rises(@choices, from)
  ends.map(end => {
    to = @number(end)
    @plan(best[to], from, to)
  })
}

pub fn Planner.plans_to(self, starts: [Text], end: Str) -> List<Plan> {
  claim every plan in result { is_best(@all_views, @allowed, plan) }

  found = @plans_from(end, starts)
  prove every plan in found { is_best(@all_views, @allowed, plan.reversed()) } by {
    best_both_ways(@all_views, @allowed, plan)
  }

  found.map(plan => plan.reversed())
}

// As in the report, the chain is sought from the earlier mast, so a tie goes one way for both ends.
fn Planner.plan(self, found: List<Size>?, from: Size, to: Size) -> Plan {
  proved require search.is_unbeaten(@choices, found, from, to)
  proved require if found is some(rises) { search.are_allowed(@choices, rises) }
  claim is_best(@all_views, @allowed, result)

  (start, end) = (@sites[from].name, @sites[to].name)
  prove every rival: [Stop] {
    if is_plan(@all_views, @allowed, rival, start, end) {
      found is some(least) and least.sum() <= total_rise(rival)
    }
  } by {
    is_weighed(self, found, rival, from, to)
  }

  rises = found else return Plan { start, end, stops: none }
  if from <= to { return Plan { start, end, stops: @stops(rises, from, to) } }
  stops = @stops(rises, to, from)
  proof plan_both_ways(@all_views, @allowed, stops, end, start)
  Plan { start, end, stops: stops.reversed() }
}

// The chain that the report would find once the rises were built, from the same hops in the same
// order.
fn Planner.stops(self, rises: [Size], from: Size, to: Size) -> List<Stop> {
  require from < @sites.size, to < @sites.size
  proved require search.are_allowed(@choices, rises)
  claim is_plan(@all_views, @allowed, result, @sites[from].name, @sites[to].name)
  claim has_no_repeats(result) and total_rise(result) <= rises.sum()

  usable = @hops.filter(hop => search.is_usable(@choices, rises, hop.from, hop.to))
  chains = relays.chains_from(from, @sites.size, usable)
  chain = chains[to] else panic("the best rises join the two masts")
  stops = chain.map(mast => Stop { name: @sites[mast].name, rise: rises[mast] })
  proof relays.shortest_has_no_repeats(usable, chain, from, to)
  proof pays_once(rises, chain, stops)
  prove every i, stop in stops { is_within(@all_views, @allowed, stop) } by {
    limits_agree(self, State { mast: chain[i], rise: stop.rise })
  }

  prove every i in 1..stops.size { is_usable(@all_views, stops[i - 1], stops[i]) } by {
    (near, far) = (chain[i - 1], chain[i])
    tables_agree(
      self,
      State { mast: near, rise: rises[near] },
      State { mast: far, rise: rises[far] },
    )
  }

  stops
}
