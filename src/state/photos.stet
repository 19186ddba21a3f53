// Saving and removing a product's photos.
part of state

// Adds a color, or replaces its photo. That voids the whole draft, since any one photo can set the
// scale of the others. Returns whether the color is new.
pub fn State.put_photo(edit self, product: Name, colorway: Colorway) -> Bool {
  claim fails
    == (((old @releases).row(product) is some(release) and release.set.contradicts(colorway.photo))
      or ((old self).colorways_of(product).size >= max_colors
        and (old self).photo_of(product, colorway.color) is none))
  claim if succeeds {
    @photo_of(product, colorway.color) == colorway.photo and @drafts.row(product) is none
  }

  claim if succeeds { @differs_only_in_color(old self, product, colorway.color) }
  claim @kept.differs_only_at(old @kept, product) or identical(@kept, old @kept)
  claim if succeeds and (old @kept).row(product) is some(was) {
    @kept.row(product) is some(now) and now.has_noted(was, colorway.photo)
  }

  if @releases.get(product) is some(release) and release.set.contradicts(colorway.photo) {
    fail error.conflict(
      "that image is being served at another size, so give this one a new reference",
      code: "image_in_use",
    )
  }

  var colorways = @products.get(product)?.colorways else []
  position = colorways.find_where(other => other.color == colorway.color)
  if position is some(at) {
    colorways[at] = colorway
  } else if colorways.size < max_colors {
    colorways.push(colorway)
  } else {
    fail error.conflict("a product has at most {max_colors} colors", code: "too_many_colors")
  }

  @products.put(product, Product { colorways })
  @drafts.remove(product)
  @note_size(product, colorway.photo)
  position is none
}

// Removes a color, which voids the draft too. The product goes with its last one, unless it's being
// served, since staff would then lose sight of it.
pub fn State.remove_photo(edit self, product: Name, color: Name) {
  claim fails == ((old self).photo_of(product, color) is none)
  claim if succeeds {
    @photo_of(product, color) is none and @drafts.row(product) is none
  }

  claim if succeeds { @differs_only_in_color(old self, product, color) }
  claim identical(@kept, old @kept)

  var colorways = error.found(@products.get(product)).colorways
  _ = colorways.remove(error.found(colorways.find_where(other => other.color == color)))
  @drafts.remove(product)
  if colorways.is_empty() and not @releases.has(product) {
    @products.remove(product)
  } else {
    @products.put(product, Product { colorways })
  }
}

spec fn State.colorways_of(self, product: Str) -> [Colorway] {
  @products.row(product)?.colorways else []
}

spec fn State.photo_of(self, product: Str, color: Str) -> Photo? {
  @colorways_of(product).first_where(colorway => colorway.color == color)?.photo
}

// The product's other colors, the other products and all of the releases are as they were.
spec fn State.differs_only_in_color(self, was: State, product: Str, color: Str) -> Bool {
  every other: Colorway {
    other.color == color
      or @colorways_of(product).has(other) == was.colorways_of(product).has(other)
  }
    and @products.differs_only_at(was.products, product)
    and @drafts.differs_only_at(was.drafts, product)
    and identical(@releases, was.releases)
}
