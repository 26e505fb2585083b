// What the tests of several modules share.
import ./inputs
import ./views { View }

pub fn views_in(text: Str) -> List<View> { inputs.read(text).all_views }
