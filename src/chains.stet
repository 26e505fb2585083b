// What the report's relay chains promise, in terms of the views and their links.
part of report

// Whether the route has a chain if there's any, and one with the fewest hops.
spec fn is_best_route(all_views: [View], route: Route) -> Bool {
  (if route.chain is some(chain) { is_relay(all_views, chain, route.start, route.end) })
    and every rival: [Text] {
      if is_relay(all_views, rival, route.start, route.end) {
        route.chain is some(chain) and chain.size <= rival.size
      }
    }
}

spec fn is_relay(all_views: [View], masts: [Text], start: Str, end: Str) -> Bool {
  masts.size > 0
    and masts[0] == start
    and masts[masts.size - 1] == end
    and every i in 1..masts.size { is_usable(all_views, masts[i - 1], masts[i]) }
}

// Whether the two masts share a view, and their link is clear in every view that they share.
spec fn is_usable(all_views: [View], first: Str, second: Str) -> Bool {
  (any view in all_views { shares(view, first, second, all_of(view)) })
    and every view in all_views { is_clear_in(view, first, second, all_of(view)) }
}

// A survey takes a view's pairs of masts in order. These are the positions of the next pair.
spec data Progress { west: Int, east: Int }

spec fn all_of(view: View) -> Progress { Progress { west: view.masts.size, east: 0 } }

spec fn Progress.is_past(self, west: Int, east: Int) -> Bool {
  west < @west or (west == @west and east < @east)
}

spec fn shares(view: View, first: Str, second: Str, reached: Progress) -> Bool {
  any west in 0..view.masts.size {
    any east in west + 1..view.masts.size {
      reached.is_past(west, east) and are_named(view, west, east, first, second)
    }
  }
}

spec fn is_clear_in(view: View, first: Str, second: Str, reached: Progress) -> Bool {
  every west in 0..view.masts.size {
    every east in west + 1..view.masts.size {
      if reached.is_past(west, east) and are_named(view, west, east, first, second) {
        is_clear(view, west, east)
      }
    }
  }
}

spec fn is_clear(view: View, west: Int, east: Int) -> Bool {
  0 <= west < east < view.masts.size
    and view.masts[west].at != view.masts[east].at
    and view.link(view.masts[west], view.masts[east]).is_clear()
}

spec fn are_named(view: View, west: Int, east: Int, first: Str, second: Str) -> Bool {
  0 <= west < east < view.masts.size
    and network.is_pair(first, second, view.masts[west].name, view.masts[east].name)
}

// Whether the network holds just the links of these views.
spec fn sums_up(whole: Network, all_views: [View]) -> Bool {
  every first: Text {
    every second: Text {
      status = whole.status(first, second)
      (status is not none) == (any view in all_views { shares(view, first, second, all_of(view)) })
        and (status != false)
          == every view in all_views { is_clear_in(view, first, second, all_of(view)) }
    }
  }
}

proof fn best_in_views(whole: Network, all_views: [View], route: Route) {
  require sums_up(whole, all_views), whole.is_best(route)
  claim is_best_route(all_views, route)
}

// Whether the network has gained just those of the view's links that a survey has reached.
spec fn has_gained(before: Network, after: Network, view: View, reached: Progress) -> Bool {
  every first: Text {
    every second: Text {
      (was, now) = (before.status(first, second), after.status(first, second))
      (now is not none) == (was is not none or shares(view, first, second, reached))
        and (now != false) == (was != false and is_clear_in(view, first, second, reached))
    }
  }
}

proof fn has_all_links(whole: Network, all_views: [View]) {
  require sums_up(whole, all_views)
  require every view in all_views {
    every mast in view.masts { whole.knows(mast.name) }
  }

  claim plans.has_links_of(whole, all_views)
}
