// Proves that a link is the same from the other side of the valley. Unlike `either_end_agrees`,
// this measures everything from the other mast.
part of links

// What a link is tested on.
pub data Scene { features: List<Feature>, band: BandFactor, west: Mast, east: Mast }

// Whether each scene is the other one, turned round in a view that's `width` long.
spec fn are_mirrors(scene: Scene, mirror: Scene, width: Int) -> Bool {
  scene.west.at < scene.east.at
    and scene.band == mirror.band
    and is_mast_image(scene.west, mirror.east, width)
    and is_mast_image(scene.east, mirror.west, width)
    and has_images(scene.features, mirror.features, width)
    and has_images(mirror.features, scene.features, width)
}

spec fn has_images(features: [Feature], images: [Feature], width: Int) -> Bool {
  every feature in features {
    any image in images { is_image(feature, image, width) }
  }
}

spec fn is_image(feature: Feature, image: Feature, width: Int) -> Bool {
  image.from == width - feature.to and image.to == width - feature.from and image.top == feature.top
}

spec fn is_mast_image(mast: Mast, image: Mast, width: Int) -> Bool {
  image.at == width - mast.at and image.foot == mast.foot and image.antenna == mast.antenna
}

// Both have the same verdict, the same obstructions and the same suggestions.
pub proof fn mirror_agrees(scene: Scene, mirror: Scene, width: Int) {
  require are_mirrors(scene, mirror, width)

  spec link = test_link(scene.features, scene.band, scene.west, scene.east)
  spec other = test_link(mirror.features, mirror.band, mirror.west, mirror.east)
  claim link.is_clear() == other.is_clear()
  claim has_obstructions(link, other, width) and has_obstructions(other, link, width)
  claim has_suggestions(link, other) and has_suggestions(other, link)

  // Each obstruction of the link has its image in the other.
  obstructions_carry_over(scene, mirror, width)

  // So it is the other way round, and that makes the verdicts the same.
  obstructions_carry_over(mirror, scene, width)

  // Each suggestion for the link is made for the other too, with its ends swapped.
  suggestions_carry_over(scene, mirror, width)

  // So it is the other way round.
  suggestions_carry_over(mirror, scene, width)
}

spec fn has_obstructions(link: Link, other: Link, width: Int) -> Bool {
  every found in link.obstructions {
    any image in other.obstructions {
      is_image(found.feature, image.feature, width)
        and image.depth == found.depth
        and image.cuts_line == found.cuts_line
    }
  }
}

spec fn has_suggestions(link: Link, other: Link) -> Bool {
  every fix in link.suggestions { other.suggestions.has(turned(fix)) }
}

spec fn turned(fix: Suggestion) -> Suggestion { Suggestion { ..fix, ends: fix.ends.mirrored() } }

proof fn obstructions_carry_over(scene: Scene, mirror: Scene, width: Int) {
  require are_mirrors(scene, mirror, width)

  spec link = test_link(scene.features, scene.band, scene.west, scene.east)
  spec other = test_link(mirror.features, mirror.band, mirror.west, mirror.east)
  claim has_obstructions(link, other, width)

  prove every found in link.obstructions {
    any image in other.obstructions {
      is_image(found.feature, image.feature, width)
        and image.depth == found.depth
        and image.cuts_line == found.cuts_line
    }
  } by {
    prove scene.features.has(found.feature)
      and obstruction(scene.west, scene.east, scene.band, found.feature) == found
    if mirror.features.first_where(image => is_image(found.feature, image, width)) is some(image) {
      prove every rise: Int {
        passes_over(
          scene.west,
          scene.east,
          scene.band,
          Suggestion { ends: :both, rise },
          found.feature,
        )
          == passes_over(
            mirror.west,
            mirror.east,
            scene.band,
            Suggestion { ends: :both, rise },
            image,
          )
      } by {
        passes_the_same(
          scene,
          mirror,
          width,
          scene.band,
          Suggestion { ends: :both, rise },
          found.feature,
          image,
        )
      }

      passes_the_same(scene, mirror, width, 0, as_built, found.feature, image)
      prove obstruction(mirror.west, mirror.east, mirror.band, image)
        == Obstruction { ..found, feature: image }
    }
  }
}

proof fn suggestions_carry_over(scene: Scene, mirror: Scene, width: Int) {
  require are_mirrors(scene, mirror, width)

  spec link = test_link(scene.features, scene.band, scene.west, scene.east)
  spec other = test_link(mirror.features, mirror.band, mirror.west, mirror.east)
  claim if not other.is_clear() { has_suggestions(link, other) }

  prove every fix in link.suggestions {
    if not other.is_clear() { other.suggestions.has(turned(fix)) }
  } by {
    prove suggest(scene.west, scene.east, scene.band, fix.ends, scene.features) == fix
    needs_no_more(scene, mirror, width, fix.ends)
    needs_no_more(mirror, scene, width, fix.ends.mirrored())
    prove suggest(mirror.west, mirror.east, mirror.band, fix.ends.mirrored(), mirror.features)
      == turned(fix)
  }
}

proof fn needs_no_more(scene: Scene, mirror: Scene, width: Int, ends: Ends) {
  require are_mirrors(scene, mirror, width)

  spec theirs =
    rise_over_all(mirror.west, mirror.east, mirror.band, ends.mirrored(), mirror.features)
  claim if theirs is some(most) {
    rise_over_all(scene.west, scene.east, scene.band, ends, scene.features) is some(least)
      and least <= most
  }

  if theirs is some(most) {
    fix = Suggestion { ends, rise: most }
    prove every feature in scene.features {
      passes_over(scene.west, scene.east, scene.band, fix, feature)
    } by {
      if mirror.features.first_where(image => is_image(feature, image, width)) is some(image) {
        passes_the_same(scene, mirror, width, scene.band, fix, feature, image)
      }
    }
  }
}

proof fn passes_the_same(
  scene: Scene,
  mirror: Scene,
  width: Int,
  band: BandFactor,
  fix: Suggestion,
  feature: Feature,
  image: Feature,
) {
  require are_mirrors(scene, mirror, width), is_image(feature, image, width)
  claim passes_over(scene.west, scene.east, band, fix, feature)
    == passes_over(mirror.west, mirror.east, band, turned(fix), image)

  if passes_over(scene.west, scene.east, band, fix, feature) {
    image_is_passed(scene, mirror, width, band, fix, feature, image)
  }

  if passes_over(mirror.west, mirror.east, band, turned(fix), image) {
    image_is_passed(mirror, scene, width, band, turned(fix), image, feature)
  }
}

proof fn image_is_passed(
  scene: Scene,
  mirror: Scene,
  width: Int,
  band: BandFactor,
  fix: Suggestion,
  feature: Feature,
  image: Feature,
) {
  require are_mirrors(scene, mirror, width), is_image(feature, image, width)
  require passes_over(scene.west, scene.east, band, fix, feature)
  claim passes_over(mirror.west, mirror.east, band, turned(fix), image)

  path = path_between(scene.west, scene.east, band)
  other = path_between(mirror.west, mirror.east, band)
  prove every at in image.from..=image.to {
    if mirror.west.at <= at <= mirror.east.at {
      clearance.clears(other, fix.ends.mirrored(), fix.rise, at - mirror.west.at, image.top)
    }
  } by {
    clearance.mirror_clears_the_same(
      path,
      other,
      fix.ends,
      fix.rise,
      (width - at) - scene.west.at,
      feature.top,
    )
  }
}
