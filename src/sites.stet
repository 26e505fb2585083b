// Each mast as a plan sees it: how tall it is today, and how far it may be raised.
import ./limits { Limit }
import ./mistakes
import ./units { metres }
import ./views { View }

// `max_rise` is in whole metres.
pub data Site { name: Text, height: Int, max_rise: Size }

// A plan needs one height to start from, but a mast with none written is read afresh in each view.
pub fn check_heights(all_views: [View]) {
  var heights = Map<Text, Int>()
  for view in all_views {
    for mast in view.masts {
      earlier = heights.get_or_insert(mast.name, mast.height())
      if earlier != mast.height() {
        readings = "{metres(mast.height())} here and {metres(earlier)} in an earlier view"
        fail mistakes.cell(mast.line, mast.column)
          .mistake("{mast.name} is read as {readings}, so write its height after its name")
      }
    }
  }
}

pub fn Site.new(all_views: [View], name: Str, limit: Limit) -> Site {
  drawn = all_views.flat_map(view => view.masts.filter(mast => mast.name == name))
  highest = drawn.max_by(mast => mast.antenna) else panic("every site is drawn in some view")

  // A drawing is refused if an antenna comes out more than 1,000 km up.
  room = min(limit.height - highest.height(), units.max_length - highest.antenna)
  Site { name, height: highest.height(), max_rise: max(room, 0) / units.metre }
}
