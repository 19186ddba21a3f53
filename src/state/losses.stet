// The shapes and the colors that a release or an undo would take off the storefront.
part of state

pub data WouldDropShapes { shapes: List<Name> }

pub data WouldDropColors { colors: List<Name> }

// The refusal lists every color that would go, and not just those that weren't named, so that it
// can be sent back as `drop_colors`.
fn check_lost_colors(served: CropSet, next: CropSet, drop_colors: [Text]) {
  lost = served.colorways.map(colorway => colorway.color).filter(color => not next.has_color(color))
  if not lost.all(color => drop_colors.has(color)) { fail WouldDropColors { colors: lost } }
}

spec fn names_lost_colors(served: CropSet, next: CropSet, drop_colors: [Text]) -> Bool {
  every colorway in served.colorways {
    drop_colors.has(colorway.color) or any other in next.colorways { other.color == colorway.color }
  }
}

// A live product loses no shape, unless it was named or has been removed.
spec fn State.loses_only_named_shapes(self, was: State, product: Str, drop: [Text]) -> Bool {
  earlier = was.releases.row(product) else return true
  @releases.row(product) is some(now) and every served in earlier.set.shapes {
    now.set.has_shape(served.name)
      or drop.has(served.name)
      or every shape in @shapes { shape.name != served.name }
  }
}

// Any color that the storefront had for the product and no longer has was named.
spec fn State.loses_only_named_colors(self, was: State, product: Str, drop_colors: [Text]) -> Bool {
  every color: Name {
    @serves_color(product, color) or not was.serves_color(product, color) or drop_colors.has(color)
  }
}

spec fn State.serves_color(self, product: Str, color: Name) -> Bool {
  @releases.row(product) is some(release)
    and any colorway in release.set.colorways { colorway.color == color }
}
