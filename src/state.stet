// The stored data. The parts have the actions on it, each with the spec functions for its claims at
// the end, and the rules that every change has to follow.
part state/photos, state/shapes, state/drafts, state/releases, state/undo
part state/losses, state/resizes, state/rules

import error
import server/saved_state { Tx }
import server/store
import ./access { director_role }
import ./crop_set { CropSet }
import ./geometry { Length }
import ./names { Name }
import ./photo {
  Colorway, ImageRef, Photo, have_distinct_colors, have_one_size_per_image, max_colors,
}
import ./set_view { look_alike }
import ./shape { Ratio, Shape, have_distinct_names, max_shapes, max_shorter_term, starting_shapes }
import ./shortfall { LeftOut, Shortfall, explain_each, explains_each, shortfall_in }

// The current photo of each color, in the order that the colors were first submitted.
pub type Product { pub readonly colorways: List<Colorway> }
  // allow(slow-guard): there are at most 100 colors.
  claim have_distinct_colors(@colorways)

pub Product is Equal, store.Row

// Crops that are waiting for an art director.
pub data Draft { id: Text, set: CropSet, made_by: Text, made_at: Moment }

// The crops that the storefront gets. They're one row, so all of the colors switch together. It has
// the id of the draft that it was.
pub data Release { id: Text, set: CropSet, released_by: Text, released_at: Moment }

// The release that was served until the storefront last changed, which an undo goes back to.
pub data Kept {
  release: Release,
  // Its images whose latest submission since it was made had another size. Replacing such a photo
  // doesn't put the file back, so the current photos can't tell.
  resized: List<ImageRef> = [],
}

// Each table's key is a product's name.
pub type State {
  pub readonly shapes: List<Shape> = starting_shapes,
  // The shapes that a set may do without. This isn't part of a Shape, since changing one of those
  // voids every draft, and the storefront is sent them.
  pub readonly optional: List<Name> = [],
  pub readonly products: store.Table<Text, Product> = store.Table(),
  pub readonly drafts: store.Table<Text, Draft> = store.Table(),
  pub readonly releases: store.Table<Text, Release> = store.Table(),
  pub readonly kept: store.Table<Text, Kept> = store.Table(),
}

pub State is store.Tables

pub const database = saved_state.Database<State>.new()

// A route that takes a Director has already refused anyone else, but the rules' proofs can't see
// that.
fn check_director(tx: Tx) {
  if tx.role < director_role { fail error.forbidden() }
}
