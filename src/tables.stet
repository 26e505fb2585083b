// Why the tables that the search is given say just what the views and the limits do.
part of plans

pub spec fn share_a_view(all_views: [View], first: Str, second: Str) -> Bool {
  any view in all_views {
    (any mast in view.masts { mast.name == first })
      and any mast in view.masts { mast.name == second }
  }
}

spec fn is_clear_everywhere(
  all_views: [View],
  first: Str,
  near_rise: Int,
  second: Str,
  far_rise: Int,
) -> Bool {
  every view in all_views {
    every near in view.masts {
      every far in view.masts {
        if near.name == first and far.name == second {
          is_clear_in(view, near, near_rise, far, far_rise)
        }
      }
    }
  }
}

spec fn is_clear_in(view: View, near: Mast, near_rise: Int, far: Mast, far_rise: Int) -> Bool {
  (near_top, far_top) = (near.antenna + 1_000 * near_rise, far.antenna + 1_000 * far_rise)
  near.antenna <= near_top <= units.max_length
    and far.antenna <= far_top <= units.max_length
    and view.joins(Mast { ..near, antenna: near_top }, Mast { ..far, antenna: far_top })
}

// Whether the network has every mast, and a link for just the pairs that share a view.
pub spec fn has_links_of(whole: Network, all_views: [View]) -> Bool {
  (every view in all_views {
    every mast in view.masts { whole.knows(mast.name) }
  })
    and every first: Text {
      every second: Text {
        if whole.status(first, second) is none {
          first == second or not share_a_view(all_views, first, second)
        } else {
          share_a_view(all_views, first, second)
        }
      }
    }
}

// Whether there's one site for each mast.
spec fn are_sites_of(all_sites: [Site], all_views: [View], allowed: Limits) -> Bool {
  (every site in all_sites { site.fits(all_views, allowed.of(site.name)) })
    and (every j in 0..all_sites.size {
      every i in 0..j { all_sites[i].name != all_sites[j].name }
    })
    and every view in all_views {
      every mast in view.masts {
        any site in all_sites { site.name == mast.name }
      }
    }
}

spec fn are_sightings_of(
  sightings: [Sighting],
  all_views: [View],
  first: Str,
  second: Str,
) -> Bool {
  (every seen in sightings {
    seen.view < all_views.size
      and all_views[seen.view].masts.has(seen.near)
      and all_views[seen.view].masts.has(seen.far)
      and seen.near.name == first
      and seen.far.name == second
  })
    and every index, view in all_views {
      every near in view.masts {
        every far in view.masts {
          if near.name == first and far.name == second {
            sightings.has(Sighting { view: index, near, far })
          }
        }
      }
    }
}

spec fn are_needs_of(needs: [Size?], all_views: [View], near: Site, far: Site) -> Bool {
  every rise, need in needs {
    every far_rise in 0..=far.max_rise {
      (need is some(least) and least <= far_rise)
        == is_clear_everywhere(all_views, near.name, rise, far.name, far_rise)
    }
  }
}

// Whether the choices have each site's limit, and the needs of each pair that shares a view.
spec fn are_choices_of(choices: [Choices], all_views: [View], all_sites: [Site]) -> Bool {
  are_true_choices(choices, all_views, all_sites) and every from, near in all_sites {
    every to, far in all_sites {
      if from != to and share_a_view(all_views, near.name, far.name) { choices[from].links.has(to) }
    }
  }
}

spec fn are_true_choices(choices: [Choices], all_views: [View], all_sites: [Site]) -> Bool {
  choices.size == all_sites.size and every from, near in all_sites {
    choices[from].max_rise == near.max_rise and every to, far in all_sites {
      if choices[from].links.get(to) is some(needs) {
        share_a_view(all_views, near.name, far.name)
          and needs.size == near.max_rise + 1
          and are_needs_of(needs, all_views, near, far)
      }
    }
  }
}

proof fn stays_clear(
  all_views: [View],
  first: Str,
  second: Str,
  rises: (Int, Int),
  more: (Int, Int),
) {
  require is_clear_everywhere(all_views, first, rises.0, second, rises.1)
  require rises.0 <= more.0, sites.has_room(all_views, first, more.0)
  require rises.1 <= more.1, sites.has_room(all_views, second, more.1)
  claim is_clear_everywhere(all_views, first, more.0, second, more.1)

  prove every view in all_views {
    every near in view.masts {
      every far in view.masts {
        if near.name == first and far.name == second {
          is_clear_in(view, near, more.0, far, more.1)
        }
      }
    }
  } by {
    prove is_clear_in(view, near, rises.0, far, rises.1)
    links.taller_is_clear(
      view.features,
      view.band(),
      (
        Mast { ..near, antenna: near.antenna + 1_000 * rises.0 },
        Mast { ..far, antenna: far.antenna + 1_000 * rises.1 },
      ),
      (
        Mast { ..near, antenna: near.antenna + 1_000 * more.0 },
        Mast { ..far, antenna: far.antenna + 1_000 * more.1 },
      ),
    )
  }
}

// A link that's clear at `least`, and not a metre below, is clear from there up and nowhere else.
proof fn is_threshold(all_views: [View], near: Site, far: Site, rise: Int, least: Int) {
  require 0 <= rise <= near.max_rise, sites.has_room(all_views, near.name, near.max_rise)
  require 0 <= least <= far.max_rise + 1, sites.has_room(all_views, far.name, far.max_rise)
  require least > far.max_rise or is_clear_everywhere(all_views, near.name, rise, far.name, least)
  require least == 0 or not is_clear_everywhere(all_views, near.name, rise, far.name, least - 1)
  claim every far_rise in 0..=far.max_rise {
    (least <= far_rise) == is_clear_everywhere(all_views, near.name, rise, far.name, far_rise)
  } by {
    if least <= far_rise {
      stays_clear(all_views, near.name, far.name, (rise, least), (rise, far_rise))
    } else if is_clear_everywhere(all_views, near.name, rise, far.name, far_rise) {
      stays_clear(all_views, near.name, far.name, (rise, far_rise), (rise, least - 1))
    }
  }
}
