// The stored data, and the rules that every change to it has to follow.
import error
import server/saved_state { Tx }
import server/store
import ./names { Name }
import ./photo { Colorway, max_colors }

// The current photo of each color, in the order that the colors were first submitted.
pub data Product { colorways: List<Colorway> }

pub type State { pub products: store.Table<Text, Product> = store.Table() }
pub State is store.Tables

pub const database = saved_state.Database<State>.new()

// Adds a color, or replaces its photo. Returns whether the color is new.
pub fn State.put_photo(edit self, product: Name, colorway: Colorway) -> Bool {
  var colorways = @products.get(product)?.colorways else []
  position = colorways.find_where(other => other.color == colorway.color)
  if position is some(at) {
    colorways[at] = colorway
  } else if colorways.size < max_colors {
    colorways.push(colorway)
  } else {
    fail error.conflict("a product has at most {max_colors} colors", code: "too_many_colors")
  }

  @products.put(product, Product { colorways })
  position is none
}

// Removes a color, and the product with its last one.
pub fn State.remove_photo(edit self, product: Name, color: Name) {
  var colorways = error.found(@products.get(product)).colorways
  _ = colorways.remove(error.found(colorways.find_where(other => other.color == color)))
  if colorways.is_empty() {
    @products.remove(product)
  } else {
    @products.put(product, Product { colorways })
  }
}

pub State is saved_state.Stored {
  fn rules(_before: State, after: State, edit _tx: Tx) { State { products: _ } = after }
}
