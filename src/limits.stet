// How tall a plan may make each mast.
import ./sections { LimitLine }
import ./units
import ./views { View }

type Height = Int where 0 <= it <= 300_000

// The greatest height that a mast may be raised to, counted from its ground.
pub data Limit { height: Height }

pub Limit is Shown {
  fn text(self) -> Text { units.metres(@height) }
}

pub Limit is FromText {
  misfit = "must be a height such as 30m, from 0 m to 300 m"

  fn read(text: Str) -> Limit? {
    Limit { height: try Height.of(try units.parse_elevation(text)) }
  }
}

// `general` is for the masts that have no limit of their own.
pub data Limits { general: Limit, by_mast: Map<Text, Limit> }

pub fn Limits.of(self, name: Str) -> Limit { @by_mast.get(name) else @general }

// Reads the file's `limit:` lines, and returns each limit by the name of its mast.
pub fn read(lines: [LimitLine], all_views: [View]) -> Map<Text, Limit> {
  names = Set.of(views.mast_names(all_views))
  var by_mast = Map<Text, Limit>()
  for line in lines {
    LimitLine { span, value } = line
    name = value.words().first() else ""
    limit = Limit.read(value.trim_prefix(name).trim())
      else fail span.mistake("expected a mast and a height such as Knoll 9.5 m, from 0 m to 300 m")

    if not names.has(name) { fail span.mistake("no mast is called {name}") }
    if by_mast.has(name) { fail span.mistake("{name} already has a limit") }
    by_mast[name] = limit
  }

  by_mast
}
