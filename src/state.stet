// The stored data, and the rules that every change to it has to follow.
import error
import server/saved_state { Tx }
import server/store
import ./access { director_role }
import ./names { Name }
import ./photo { Colorway, max_colors }
import ./shape { Shape, max_shapes, starting_shapes }

// The current photo of each color, in the order that the colors were first submitted.
pub data Product { colorways: List<Colorway> }

pub type State {
  pub readonly shapes: List<Shape> = starting_shapes,
  pub readonly products: store.Table<Text, Product> = store.Table(),
}

pub State is store.Tables

pub const database = saved_state.Database<State>.new()

// Adds a color, or replaces its photo. Returns whether the color is new.
pub fn State.put_photo(edit self, product: Name, colorway: Colorway) -> Bool {
  var colorways = @products.get(product)?.colorways else []
  position = colorways.find_where(other => other.color == colorway.color)
  if position is some(at) {
    colorways[at] = colorway
  } else if colorways.size < max_colors {
    colorways.push(colorway)
  } else {
    fail error.conflict("a product has at most {max_colors} colors", code: "too_many_colors")
  }

  @products.put(product, Product { colorways })
  position is none
}

// Removes a color, and the product with its last one.
pub fn State.remove_photo(edit self, product: Name, color: Name) {
  var colorways = error.found(@products.get(product)).colorways
  _ = colorways.remove(error.found(colorways.find_where(other => other.color == color)))
  if colorways.is_empty() {
    @products.remove(product)
  } else {
    @products.put(product, Product { colorways })
  }
}

// Adds a shape, or replaces the one of that name. Returns whether it's new.
pub fn State.put_shape(edit self, shape: Shape) -> Bool {
  position = @shapes.find_where(other => other.name == shape.name)
  if position is some(at) {
    @shapes[at] = shape
  } else if @shapes.size < max_shapes {
    @shapes.push(shape)
  } else {
    fail error.conflict("there can be at most {max_shapes} shapes", code: "too_many_shapes")
  }

  position is none
}

pub fn State.remove_shape(edit self, name: Name) {
  at = error.found(@shapes.find_where(shape => shape.name == name))
  if @shapes.size == 1 {
    fail error.conflict("the last shape can't be removed", code: "last_shape")
  }

  _ = @shapes.remove(at)
}

pub State is saved_state.Stored {
  fn rules(before: State, after: State, edit tx: Tx) {
    State { shapes, products: _ } = after  // A new table won't compile until it's listed here.
    is_director = tx.role >= director_role

    tx.guard_rule("only an art director changes the shapes", is_director or shapes == before.shapes)
  }
}
