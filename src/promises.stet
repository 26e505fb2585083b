// What a plan promises, in terms of the views, their links and the limits.
part of plans

// Whether the plan has stops if any within the limits would do, and none have less total rise. No
// mast is listed twice, so each has one height to write in.
pub spec fn is_best(all_views: [View], allowed: Limits, plan: Plan) -> Bool {
  (if plan.stops is some(stops) {
    is_plan(all_views, allowed, stops, plan.start, plan.end) and has_no_repeats(stops)
  })
    and every rival: [Stop] {
      if is_plan(all_views, allowed, rival, plan.start, plan.end) {
        plan.stops is some(stops) and total_rise(stops) <= total_rise(rival)
      }
    }
}

spec fn total_rise(stops: [Stop]) -> Int { stops.sum(stop => stop.rise) }

spec fn has_no_repeats(stops: [Stop]) -> Bool {
  every j in 0..stops.size {
    every i in 0..j { stops[i].name != stops[j].name }
  }
}

spec fn is_plan(all_views: [View], allowed: Limits, stops: [Stop], start: Str, end: Str) -> Bool {
  stops.size > 0
    and stops[0].name == start
    and stops[stops.size - 1].name == end
    and (every stop in stops { is_within(all_views, allowed, stop) })
    and every i in 1..stops.size { is_usable(all_views, stops[i - 1], stops[i]) }
}

spec fn is_within(all_views: [View], allowed: Limits, stop: Stop) -> Bool {
  limit = allowed.by_mast.get(stop.name) else allowed.general
  sites.may_rise(all_views, stop.name, limit, stop.rise)
}

// Whether the two masts share a view, and once raised, are clear in every view that they share.
spec fn is_usable(all_views: [View], near: Stop, far: Stop) -> Bool {
  share_a_view(all_views, near.name, far.name)
    and is_clear_everywhere(all_views, near.name, near.rise, far.name, far.rise)
}

// A link serves both ways, so a plan is still one from its other end.
proof fn plan_both_ways(all_views: [View], allowed: Limits, stops: [Stop], start: Str, end: Str) {
  require is_plan(all_views, allowed, stops, start, end)
  claim is_plan(all_views, allowed, stops.reversed(), end, start)
  claim total_rise(stops.reversed()) == total_rise(stops)

  prove every i in 1..stops.size { is_usable(all_views, stops[i], stops[i - 1]) } by {
    usable_both_ways(all_views, stops[i - 1], stops[i])
  }
}

proof fn usable_both_ways(all_views: [View], near: Stop, far: Stop) {
  require is_usable(all_views, near, far)
  claim is_usable(all_views, far, near)
}

proof fn best_both_ways(all_views: [View], allowed: Limits, plan: Plan) {
  require is_best(all_views, allowed, plan)
  claim is_best(all_views, allowed, plan.reversed())

  prove every rival: [Stop] {
    if is_plan(all_views, allowed, rival, plan.end, plan.start) {
      plan.stops is some(stops) and total_rise(stops) <= total_rise(rival)
    }
  } by {
    plan_both_ways(all_views, allowed, rival, plan.end, plan.start)
  }
}

spec fn state_of(all_sites: [Site], stop: Stop) -> State {
  State { mast: all_sites.find_where(site => site.name == stop.name) else 0, rise: stop.rise }
}

// Any plan is a way through the search's states, so the search has weighed it.
proof fn is_weighed(planner: Planner, found: List<Size>?, rival: [Stop], start: Size, end: Size) {
  require start < planner.sites.size, end < planner.sites.size
  require search.is_unbeaten(planner.choices, found, start, end)
  require is_plan(
    planner.all_views,
    planner.allowed,
    rival,
    planner.sites[start].name,
    planner.sites[end].name,
  )
  claim found is some(rises) and rises.sum() <= total_rise(rival)

  way = rival.map(stop => state_of(planner.sites, stop))
  prove every i, stop in rival {
    any site in planner.sites { site.name == stop.name }
  } by {
    if i > 0 { prove is_usable(planner.all_views, rival[i - 1], stop) }
  }

  prove every i, state in way {
    state.mast < planner.sites.size and planner.sites[state.mast].name == rival[i].name
  }

  prove every state in way { search.is_allowed(planner.choices, state) }
  prove every i in 1..way.size { search.is_linked(planner.choices, way[i - 1], way[i]) } by {
    tables_agree(planner, way[i - 1], way[i])
  }

  prove search.is_way(planner.choices, way, start, end)
  prove way.sum(state => state.rise) == total_rise(rival)
}

proof fn limits_agree(planner: Planner, state: State) {
  require search.is_allowed(planner.choices, state)

  spec site = planner.sites[state.mast]
  claim is_within(planner.all_views, planner.allowed, Stop { name: site.name, rise: state.rise })
}

proof fn tables_agree(planner: Planner, near: State, far: State) {
  require search.is_allowed(planner.choices, near), search.is_allowed(planner.choices, far)
  claim search.is_linked(planner.choices, near, far) == is_usable(
    planner.all_views,
    Stop { name: planner.sites[near.mast].name, rise: near.rise },
    Stop { name: planner.sites[far.mast].name, rise: far.rise },
  )
}

// A chain that repeats no mast pays for each rise once at most.
proof fn pays_once(rises: [Size], chain: [Size], stops: [Stop]) {
  require relays.has_no_repeats(chain), stops.size == chain.size
  require every i, mast in chain { mast < rises.size and stops[i].rise == rises[mast] }
  claim total_rise(stops) <= rises.sum()
  decreases chain.size

  if chain.last() is some(mast) {
    pays_once(rises.with_item_at(mast, 0), chain[..chain.size - 1], stops[..chain.size - 1])
  }
}
