// Reads a whole file: first its drawings, and then the `limit:` lines that name their masts.
import ./limits { Limit }
import ./sections
import ./views { View }

pub data Input { all_views: List<View>, limits_by_mast: Map<Text, Limit> }

pub fn read(text: Str) -> Input {
  claim if succeeds {
    sections.split(text).sections == result.all_views.map(view => view.section)
  }

  outline = sections.split(text)
  all_views = views.read(outline.sections)
  limits_by_mast = limits.read(outline.limit_lines, all_views)
  Input { all_views, limits_by_mast }
}
