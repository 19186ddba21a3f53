// The shapes and the colors that a release or an undo would take off the storefront.
part of state

// The names of those that an art director has agreed to lose. Any other text is ignored.
pub data Droppable { shapes: [Text] = [], colors: [Text] = [] }

// It lists all that would go, and not just those that weren't named, so that it can be sent back.
pub type WouldDrop = shapes(List<Name>) | colors(List<Name>)

// Refuses to serve `next` in place of `served` if that loses more than it may. A shape that has
// been removed isn't a loss.
fn State.check_losses(self, served: CropSet, next: CropSet, droppable: Droppable) {
  claim succeeds == @may_replace(served, next, droppable)

  shapes = @shapes
    .map(shape => shape.name)
    .filter(name => served.has_shape(name) and not next.has_shape(name))
  if not shapes.all(name => @optional.has(name) and droppable.shapes.has(name)) {
    fail WouldDrop.shapes(shapes)
  }

  colors =
    served.colorways.map(colorway => colorway.color).filter(color => not next.has_color(color))
  if not colors.all(color => droppable.colors.has(color)) { fail WouldDrop.colors(colors) }
}

// Each current shape that would be lost is optional and named, and each color is named.
spec fn State.may_replace(self, served: CropSet, next: CropSet, droppable: Droppable) -> Bool {
  every shape in @shapes {
    (any other in next.shapes { other.name == shape.name })
      or (every known in served.shapes { known.name != shape.name })
      or (@optional.has(shape.name) and droppable.shapes.has(shape.name))
  }
    and every colorway in served.colorways {
      droppable.colors.has(colorway.color)
        or any other in next.colorways { other.color == colorway.color }
    }
}

// A live product loses no shape, unless it was named or has been removed.
spec fn State.loses_only_named_shapes(
  self,
  was: State,
  product: Str,
  droppable: Droppable,
) -> Bool {
  earlier = was.releases.row(product) else return true
  @releases.row(product) is some(now) and every served in earlier.set.shapes {
    now.set.has_shape(served.name)
      or droppable.shapes.has(served.name)
      or every shape in @shapes { shape.name != served.name }
  }
}

// Any color that the storefront had for the product and no longer has was named.
spec fn State.loses_only_named_colors(
  self,
  was: State,
  product: Str,
  droppable: Droppable,
) -> Bool {
  every color: Name {
    @serves_color(product, color)
      or not was.serves_color(product, color)
      or droppable.colors.has(color)
  }
}

spec fn State.serves_color(self, product: Str, color: Name) -> Bool {
  @releases.row(product) is some(release)
    and any colorway in release.set.colorways { colorway.color == color }
}
