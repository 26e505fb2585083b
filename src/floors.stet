// Carries each label on a tree or a roof along its wood or building, as a floor.
import ./marks { Material }
import ./sketch { Column, Upright }
import ./units { Length }

// Only the trees and roofs that a label rests on may have a height yet.
pub fn spread(edit columns: [Column]) {
  claim only_raises_floors(old columns, columns)

  for material in [Material.tree, :roof] {
    spread_one_way(edit columns, material, 1)
    spread_one_way(edit columns, material, -1)
  }
}

// Goes along the columns one way, and carries each label to the hidden parts of its wood or
// building.
fn spread_one_way(edit columns: [Column], material: Material, step: Int) {
  claim only_raises_floors(old columns, columns)

  var floor: Length = 0
  for done in 0..columns.size {
    index = if step > 0 { done } else { columns.size - 1 - done }
    if columns[index].cover is some(cover) and cover.material == material {
      floor = cover.height else floor
    } else if edit columns[index].hidden is some(hidden) {
      hidden.floor = max(floor, hidden.floor)
    } else {
      floor = 0
    }
  }
}

pub spec fn only_raises_floors(before: [Column], after: [Column]) -> Bool {
  after.size == before.size
    and every index, column in after { only_raises_floor(before[index], column) }
}

spec fn only_raises_floor(was: Column, now: Column) -> Bool {
  hidden = was.hidden else return now == was
  now.hidden is some(after)
    and after.floor >= hidden.floor
    and now == Column { ..was, hidden: Upright { ..hidden, floor: after.floor } }
}
