// Each mast as a plan sees it: how tall it is today, and how far it may be raised.
import ./limits { Limit }
import ./mast_heights
import ./units
import ./views { View }

// `max_rise` is in whole metres.
pub data Site { name: Text, height: Int, max_rise: Size }

pub fn Site.new(all_views: [View], name: Str, limit: Limit) -> Site {
  require all_views.any(view => view.masts.any(mast => mast.name == name))
  claim result.name == name
  claim if mast_heights.have_one_height(all_views) { result.fits(all_views, limit) }

  drawn = all_views.flat_map(view => view.masts.filter(mast => mast.name == name))
  highest = drawn.max_by(mast => mast.antenna) else panic("it's drawn in some view")

  // A drawing is refused if an antenna comes out more than 1,000 km up.
  room = min(limit.height - highest.height(), units.max_length - highest.antenna)
  Site { name, height: highest.height(), max_rise: max(room, 0) / units.metre }
}

// Whether the mast could be that many metres taller, and still be in range in every view.
pub spec fn has_room(all_views: [View], name: Str, rise: Int) -> Bool {
  every view in all_views {
    every mast in view.masts {
      if mast.name == name { mast.antenna + 1_000 * rise <= units.max_length }
    }
  }
}

pub spec fn may_rise(all_views: [View], name: Str, limit: Limit, rise: Int) -> Bool {
  has_room(all_views, name, rise) and every view in all_views {
    every mast in view.masts {
      if mast.name == name { rise == 0 or mast.height() + 1_000 * rise <= limit.height }
    }
  }
}

// Whether the site has its mast's height, and the greatest rise that the limit allows.
pub spec fn Site.fits(self, all_views: [View], limit: Limit) -> Bool {
  mast_heights.has_height(all_views, @name, @height)
    and may_rise(all_views, @name, limit, @max_rise)
    and not may_rise(all_views, @name, limit, @max_rise + 1)
}
