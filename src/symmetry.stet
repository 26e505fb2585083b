// Proves that a mirrored drawing gives mirrored ranges.
part of heights

// Whether `image` is the same column, with its slope turned round.
spec fn is_image(column: Column, image: Column) -> Bool {
  image.ground_height == column.ground_height
    and image.bottom_level() == column.bottom_level()
    and image.west_level() == column.east_level()
    and image.east_level() == column.west_level()
}

spec fn are_images(columns: [Column], images: [Column]) -> Bool {
  images.size == columns.size
    and every index in 0..columns.size { is_image(columns[index], images[index]) }
}

pub proof fn mirror_has_the_same_ranges(columns: [Column], mirror: [Column], row_height: Length) {
  require columns.size > 0, are_images(columns.reversed(), mirror)
  claim if restore(columns, row_height) returns ranges {
    if restore(mirror, row_height) returns images { images == ranges.reversed() }
  }

  same_ruler(columns, mirror, row_height)
  same_scale(columns, mirror, row_height)
  if restore(columns, row_height) returns ranges {
    if restore(mirror, row_height) returns images {
      prove every index in 0..columns.size {
        images[index] == ranges[columns.size - 1 - index]
      } by {
        // A walk east through one drawing is a walk west through the other.
        same_trail(columns.reversed(), mirror, false, index + 1)

        // So it is the other way round.
        same_trail(columns, mirror.reversed(), true, columns.size - index)
        same_bounds(
          columns[columns.size - 1 - index],
          mirror[index],
          Ruler(columns, row_height),
          scale_of(columns, row_height),
          trail_after(columns, true, columns.size - index),
          trail_after(columns.reversed(), false, index + 1),
        )
      }
    }
  }
}

proof fn same_bounds(
  column: Column,
  image: Column,
  ruler: Ruler,
  scale: Scale?,
  west: Trail?,
  east: Trail?,
) {
  require is_image(column, image)
  claim if bounds_in(column, ruler, scale, west, east) returns bounds {
    if bounds_in(image, ruler, scale, east, west) returns mirrored { mirrored == bounds }
  }

  if (west, east) is (some(one), some(other)) {
    prove [west, east].filter_map(trail => trail) == [one, other]
    prove [east, west].filter_map(trail => trail) == [other, one]
    if row_bounds(column.bottom_level(), ruler, scale) returns row { either_order(row, one, other) }
  }
}

proof fn either_order(row: Bounds, one: Trail, other: Trail) {
  claim narrow(row, [one, other]) == narrow(row, [other, one])
}

proof fn same_scale(columns: [Column], mirror: [Column], row_height: Length) {
  require are_images(columns.reversed(), mirror), are_images(columns, mirror.reversed())
  claim scale_of(mirror, row_height) == scale_of(columns, row_height)

  each_has_an_image(columns, mirror)
  each_has_an_image(mirror, columns)
}

proof fn each_has_an_image(columns: [Column], mirror: [Column]) {
  require are_images(columns.reversed(), mirror)
  claim every column in columns {
    any image in mirror { is_image(column, image) }
  }
}

proof fn same_labels(columns: [Column], mirror: [Column]) {
  require are_images(columns.reversed(), mirror)
  claim is_permutation(mirror.filter_map(level_and_height), columns.filter_map(level_and_height))

  if columns.size > 0 {
    (rest, last) = (columns[..columns.size - 1], columns[columns.size - 1])
    same_labels(rest, mirror[1..])
    prove columns == rest + [last] and mirror == [mirror[0]] + mirror[1..]
  }
}

proof fn same_ruler(columns: [Column], mirror: [Column], row_height: Length) {
  require columns.size > 0,
    are_images(columns.reversed(), mirror),
    are_images(columns, mirror.reversed())
  claim if Ruler(columns, row_height) returns ruler {
    if Ruler(mirror, row_height) returns mirrored { mirrored == ruler }
  }

  same_labels(columns, mirror)
  each_has_an_image(columns, mirror)
  each_has_an_image(mirror, columns)
  permutation_sorted(
    mirror.filter_map(level_and_height).sorted(),
    columns.filter_map(level_and_height).sorted(),
    (one, other) => one < other,
  )
  prove mirror.filter_map(level_and_height).sorted()
    == columns.filter_map(level_and_height).sorted()
  prove mirror.map(column => column.bottom_level()).min()
    == columns.map(column => column.bottom_level()).min()
}

proof fn same_trail(columns: [Column], images: [Column], is_eastward: Bool, count: Int) {
  require are_images(columns, images)
  claim trail_after(images, not is_eastward, count) == trail_after(columns, is_eastward, count)

  if count > 0 { same_trail(columns, images, is_eastward, count - 1) }
}

// What `trails` gives for the last of the first `count` columns, in a form that lets a proof
// compare two calls.
spec fn trail_after(columns: [Column], is_eastward: Bool, count: Int) -> Trail? {
  if count <= 0 or count > columns.size { return none }
  column = columns[count - 1]
  (west, east) = (column.west_level(), column.east_level())
  (near, far) = if is_eastward { (west, east) } else { (east, west) }
  if column.ground_height is some(written) {
    return Trail { written, level: far, has_fallen: far < near }
  }

  if count == 1 { return none }
  trail = try trail_after(columns, is_eastward, count - 1)
  is_higher = column.bottom_level() > columns[count - 2].bottom_level()
  Trail {
    written: trail.written,
    level: far,
    has_climbed: trail.has_climbed or is_higher or near > trail.level or far > near,
    has_fallen: trail.has_fallen or near < trail.level or far < near,
  }
}
