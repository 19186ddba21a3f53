// The stored data, and the rules that every change to it has to follow.
part state/photos, state/shapes, state/drafts

import error
import server/saved_state { Tx }
import server/store
import ./access { director_role }
import ./crop_set { CropSet }
import ./geometry { Length }
import ./names { Name }
import ./photo {
  Colorway, ImageRef, Photo, have_distinct_colors, have_one_size_per_image, max_colors,
}
import ./set_view { look_alike }
import ./shape { Ratio, Shape, have_distinct_names, max_shapes, max_shorter_term, starting_shapes }
import ./shortfall { LeftOut, Shortfall, explain_each, explains_each, shortfall_in }

// The current photo of each color, in the order that the colors were first submitted.
pub type Product { pub readonly colorways: List<Colorway> }
  // allow(slow-guard): there are at most 100 colors.
  claim have_distinct_colors(@colorways)

pub Product is Equal, store.Row

// Crops that are waiting for an art director.
pub data Draft { id: Text, set: CropSet, made_by: Text, made_at: Moment }

// The crops that the storefront gets. They're one row, so all of the colors switch together. It has
// the id of the draft that it was.
pub data Release { id: Text, set: CropSet, released_by: Text, released_at: Moment }

// The release that was served until the storefront last changed, which an undo goes back to.
pub data Kept {
  release: Release,
  // Its images whose latest submission since it was made had another size. Replacing such a photo
  // doesn't put the file back, so the current photos can't tell.
  resized: List<ImageRef> = [],
}

// Each table's key is a product's name.
pub type State {
  pub readonly shapes: List<Shape> = starting_shapes,
  // The shapes that a set may do without. This isn't part of a Shape, since changing one of those
  // voids every draft, and the storefront is sent them.
  pub readonly optional: List<Name> = [],
  pub readonly products: store.Table<Text, Product> = store.Table(),
  pub readonly drafts: store.Table<Text, Draft> = store.Table(),
  pub readonly releases: store.Table<Text, Release> = store.Table(),
  pub readonly kept: store.Table<Text, Kept> = store.Table(),
}

pub State is store.Tables

pub const database = saved_state.Database<State>.new()

// Records whether the photo resizes an image of the kept release, or puts one back.
fn State.note_size(edit self, product: Name, photo: Photo) {
  is_resized = @kept.read(product, kept => kept.release.set.contradicts(photo)) else return
  if @kept.read(product, kept => kept.resized.has(photo.image)) == is_resized { return }
  _ = @kept.update(product, kept => {
    if is_resized {
      kept.resized.push(photo.image)
    } else {
      kept.resized.retain(image => image != photo.image)
    }
  })
}

// The photo's image is listed just if it's at another size, and the other images are as they were.
spec fn Kept.has_noted(self, was: Kept, photo: Photo) -> Bool {
  @resized.has(photo.image) == @release.set.contradicts(photo) and every other: ImageRef {
    other == photo.image or @resized.has(other) == was.resized.has(other)
  }
}

pub data WouldDropShapes { shapes: List<Name> }
pub data WouldDropColors { colors: List<Name> }

// Puts that draft in place of the product's release, which is kept for an undo unless the two look
// alike. `drop` has to name each served shape that the draft leaves out, and `drop_colors` each
// served color that it lacks. Asking again for the one that's being served changes nothing.
pub fn State.release(
  edit self,
  tx: Tx,
  product: Name,
  draft_id: Str,
  drop: [Text] = [],
  drop_colors: [Text] = [],
) -> Release {
  claim if succeeds {
    result.id == draft_id and @releases.row(product) == some(result)
  }

  claim succeeds
    == (tx.role >= director_role
      and (old self).can_release(product, draft_id)
      and (old self).names_each_loss(product, draft_id, drop, drop_colors))
  claim if fails { identical(self, old self) }
  claim @loses_only_named_shapes(old self, product, drop)
  claim @loses_only_named_colors(old self, product, drop_colors)
  claim @releases.differs_only_at(old @releases, product) or identical(@releases, old @releases)
  claim @kept.differs_only_at(old @kept, product) or identical(@kept, old @kept)
  claim if succeeds and (old @releases).row(product) is some(was) {
    if was.id == draft_id {
      identical(self, old self)
    } else if look_alike(was.set, result.set) {
      identical(@kept, old @kept)
    } else {
      @kept.row(product) == Kept { release: was }
    }
  }

  check_director(tx)
  if @releases.get(product) is some(serving) and serving.id == draft_id { return serving }
  if not @products.has(product) { fail error.not_found() }
  draft = @current_draft(product) else fail void_draft()
  if draft.id != draft_id { fail void_draft() }
  check_image_sizes(draft.set.colorways)  // A saved draft may be older than this rule.

  if @releases.get(product) is some(serving) {
    lost = draft.set.left_out().map(shape => shape.name).filter(name => serving.set.has_shape(name))
    if not lost.all(name => drop.has(name)) { fail WouldDropShapes { shapes: lost } }
    check_lost_colors(serving.set, draft.set, drop_colors)
    if not look_alike(serving.set, draft.set) { @kept.put(product, Kept { release: serving }) }
  }

  release = Release { id: draft.id, set: draft.set, released_by: tx.user_id, released_at: tx.now }
  @releases.put(product, release)
  @drafts.remove(product)
  release
}

// A live product loses no shape, unless it was named or has been removed.
spec fn State.loses_only_named_shapes(self, was: State, product: Str, drop: [Text]) -> Bool {
  earlier = was.releases.row(product) else return true
  @releases.row(product) is some(now) and every served in earlier.set.shapes {
    now.set.has_shape(served.name)
      or drop.has(served.name)
      or every shape in @shapes { shape.name != served.name }
  }
}

// Any color that the storefront had for the product and no longer has was named.
spec fn State.loses_only_named_colors(self, was: State, product: Str, drop_colors: [Text]) -> Bool {
  every color: Name {
    @serves_color(product, color) or not was.serves_color(product, color) or drop_colors.has(color)
  }
}

spec fn State.serves_color(self, product: Str, color: Name) -> Bool {
  @releases.row(product) is some(release)
    and any colorway in release.set.colorways { colorway.color == color }
}

// It's the draft that's being served, or a current one that gives each image one size.
spec fn State.can_release(self, product: Str, draft_id: Str) -> Bool {
  (@releases.row(product) is some(serving) and serving.id == draft_id)
    or (@drafts.row(product) is some(draft)
      and draft.id == draft_id
      and @is_current(product, draft.set)
      and have_one_size_per_image(draft.set.colorways))
}

// `drop` has each served shape that this draft would take off the storefront, and `drop_colors`
// each color.
spec fn State.names_each_loss(
  self,
  product: Str,
  draft_id: Str,
  drop: [Text],
  drop_colors: [Text],
) -> Bool {
  serving = @releases.row(product) else return true
  draft = @drafts.row(product) else return true
  if serving.id == draft_id { return true }
  names_lost_colors(serving.set, draft.set, drop_colors) and every shape in @shapes {
    draft.set.shapes.has(shape)
      or drop.has(shape.name)
      or every served in serving.set.shapes { served.name != shape.name }
  }
}

spec fn names_lost_colors(served: CropSet, next: CropSet, drop_colors: [Text]) -> Bool {
  every colorway in served.colorways {
    drop_colors.has(colorway.color) or any other in next.colorways { other.color == colorway.color }
  }
}

pub data ImageSize { image: ImageRef, width: Length, height: Length }
pub data ImageResized { images: List<ImageSize> }

// Returns the images that stop an undo, each at the size that this release has it.
fn Kept.images_to_put_back(self, current: [Colorway]) -> List<ImageSize> {
  claim @lists_resized(result, current)
  claim result.is_empty() == every known in @release.set.colorways {
    not @resized.has(known.photo.image)
      and every other in current { not other.photo.contradicts(known.photo) }
  }

  var images = List<ImageSize>()
  for Colorway { photo, .. } in @release.set.colorways {
    if @resized.has(photo.image) or current.any(other => other.photo.contradicts(photo)) {
      images.push_unique(ImageSize { image: photo.image, width: photo.width, height: photo.height })
    }
  }

  images
}

// It has each of the release's images that's remembered as resized, or that a current photo gives
// another size, and no others.
spec fn Kept.lists_resized(self, images: [ImageSize], current: [Colorway]) -> Bool {
  every entry: ImageSize {
    is_kept = any known in @release.set.colorways {
      (known.photo.image, known.photo.width, known.photo.height)
        == (entry.image, entry.width, entry.height)
    }

    is_disputed = any other in current {
      other.photo.image == entry.image
        and (other.photo.width, other.photo.height) != (entry.width, entry.height)
    }

    images.has(entry) == (is_kept and (@resized.has(entry.image) or is_disputed))
  }
}

// Serves the kept release in place of the one that's named, and returns it. Each current shape that
// this takes off the storefront has to be optional and named in `drop`, and each color has to be
// named in `drop_colors`.
pub fn State.undo(
  edit self,
  tx: Tx,
  product: Name,
  release_id: Str,
  drop: [Text] = [],
  drop_colors: [Text] = [],
) -> Release {
  claim succeeds
    == (tx.role >= director_role and (old self).can_undo(product, release_id, drop, drop_colors))
  claim if fails { identical(self, old self) }
  claim if succeeds {
    (old @kept).row(product)?.release == result
      and @releases.row(product) == result
      and @kept.row(product) is none
      and @releases.differs_only_at(old @releases, product)
      and @kept.differs_only_at(old @kept, product)
  }

  claim if (fails ImageResized { images }) {
    (old @kept).row(product) is some(kept)
      and not images.is_empty()
      and kept.lists_resized(images, (old self).colorways_of(product))
  }

  claim identical(self, State { ..old self, releases: @releases, kept: @kept })
  claim @loses_only_named_shapes(old self, product, drop)
  claim @loses_only_named_colors(old self, product, drop_colors)

  check_director(tx)
  serving = error.found(@releases.get(product))
  if serving.id != release_id {
    fail error.conflict("that isn't the release that's being served", code: "not_serving")
  }

  kept = @kept.get(product)
    else fail error.conflict("there's no earlier release to go back to", code: "nothing_to_undo")

  release = kept.release
  check_image_sizes(release.set.colorways)  // A saved release may be older than this rule.
  images = kept.images_to_put_back(@products.get(product)?.colorways else [])
  if not images.is_empty() { fail ImageResized { images } }

  lost = @shapes
    .map(shape => shape.name)
    .filter(name => serving.set.has_shape(name) and not release.set.has_shape(name))
  if not lost.all(name => @optional.has(name) and drop.has(name)) {
    fail WouldDropShapes { shapes: lost }
  }

  check_lost_colors(serving.set, release.set, drop_colors)
  @releases.put(product, release)
  @kept.remove(product)
  release
}

spec fn State.can_undo(
  self,
  product: Str,
  release_id: Str,
  drop: [Text],
  drop_colors: [Text],
) -> Bool {
  serving = @releases.row(product) else return false
  kept = @kept.row(product) else return false
  serving.id == release_id
    and have_one_size_per_image(kept.release.set.colorways)
    and every known in kept.release.set.colorways { not kept.resized.has(known.photo.image) }
    and every current in @colorways_of(product) {
      every known in kept.release.set.colorways {
        known.photo.image != current.photo.image
          or (known.photo.width, known.photo.height) == (current.photo.width, current.photo.height)
      }
    }
    and every shape in @shapes {
      (any other in kept.release.set.shapes { other.name == shape.name })
        or (every served in serving.set.shapes { served.name != shape.name })
        or (@optional.has(shape.name) and drop.has(shape.name))
    }
    and names_lost_colors(serving.set, kept.release.set, drop_colors)
}

// The refusal lists every color that would go, and not just those that weren't named, so that it
// can be sent back as `drop_colors`.
fn check_lost_colors(served: CropSet, next: CropSet, drop_colors: [Text]) {
  lost = served.colorways.map(colorway => colorway.color).filter(color => not next.has_color(color))
  if not lost.all(color => drop_colors.has(color)) { fail WouldDropColors { colors: lost } }
}

// A route that takes a Director has already refused anyone else, but the rules' proofs can't see
// that.
fn check_director(tx: Tx) {
  if tx.role < director_role { fail error.forbidden() }
}

fn void_draft() -> error.Error {
  error.conflict("that isn't the product's current draft", code: "void_draft")
}

pub State is saved_state.Stored {
  fn rules(before: State, after: State, edit tx: Tx) {
    // A new table won't compile until it's listed here.
    State { shapes, optional, products, drafts, releases, kept } = after
    is_director = tx.role >= director_role

    may_reshape = is_director or (shapes == before.shapes and optional == before.optional)
    kept_may_reshape = tx.keeps_rule("only an art director changes the shapes", may_reshape)
    proved require kept_may_reshape

    // A proof starts from any stored shapes, so `new_state_is_valid` completes the next three.
    stay_distinct = have_distinct_names(shapes) or not have_distinct_names(before.shapes)
    kept_stay_distinct = tx.keeps_rule("no two shapes have the same name", stay_distinct)
    proved require kept_stay_distinct

    one_required = after.has_required_shape() or not before.has_required_shape()
    kept_one_required = tx.keeps_rule("at least one shape is required", one_required)
    proved require kept_one_required

    // So a shape that's added is required, even if an optional one once had its name.
    forgets = after.has_each_optional_shape() or not before.has_each_optional_shape()
    kept_forgets = tx.keeps_rule("only a current shape is optional", forgets)
    proved require kept_forgets

    // This isn't a claim on Shape, since a saved one that broke it would stop the data from
    // opening.
    are_usable = shapes.all(shape => {
      ratio = shape.layout.ratio
      ratio.width <= max_shorter_term
        or ratio.height <= max_shorter_term
        or before.shapes.has(shape)
    })

    kept_are_usable = tx.keeps_rule("no new shape's ratio is too fine", are_usable)
    proved require kept_are_usable

    voids_draft = products.all_changes(before.products, (product, _, _) => not drafts.has(product))
    kept_voids_draft = tx.keeps_rule("a change of photos voids the draft", voids_draft)
    proved require kept_voids_draft

    is_fresh = drafts.all_changes(before.drafts, (product, _, new) => {
      if new is some(draft) { after.is_up_to_date(product, draft.set) } else { true }
    })

    kept_is_fresh = tx.keeps_rule("a draft is made from the current photos and shapes", is_fresh)
    proved require kept_is_fresh

    by_director = releases.all_changes(before.releases, (_, _, _) => is_director)
    kept_by_director = tx.keeps_rule("only an art director changes what's served", by_director)
    proved require kept_by_director

    is_complete = releases.all_changes(before.releases, (product, _, new) => {
      if new is some(release) and not after.went_back(before, product) {
        shapes.all(shape => optional.has(shape.name) or release.set.shapes.has(shape))
      } else {
        true
      }
    })

    kept_is_complete = tx.keeps_rule("a release has every required shape", is_complete)
    proved require kept_is_complete

    // This goes by name, since an undo may bring back an older layout.
    stays_whole = releases.all_changes(before.releases, (_, was, new) => {
      if was is some(served) and new is some(release) {
        shapes.all(shape => {
          optional.has(shape.name)
            or release.set.has_shape(shape.name)
            or not served.set.has_shape(shape.name)
        })
      } else {
        true
      }
    })

    kept_stays_whole = tx.keeps_rule("a live product never loses a required shape", stays_whole)
    proved require kept_stays_whole

    // This also refuses to remove a release.
    was_draft = releases.all_changes(before.releases, (product, _, new) => {
      after.went_back(before, product)
        or (new is some(release)
          and before.drafts.get(product) is some(draft)
          and release.id == draft.id
          and release.set == draft.set
          and after.is_up_to_date(product, release.set))
    })

    kept_was_draft =
      tx.keeps_rule("a release gives way only to a whole, current draft, or an undo", was_draft)
    proved require kept_was_draft

    // This isn't a claim on CropSet, since a saved release that broke it would stop being served.
    sizes_agree = releases.all_changes(before.releases, (_, _, new) => {
      if new is some(release) { have_one_size_per_image(release.set.colorways) } else { true }
    })

    kept_sizes_agree = tx.keeps_rule("a release gives each image one size", sizes_agree)
    proved require kept_sizes_agree

    // The first part covers a change to what's served, and the second one to what's kept.
    is_one_step = releases.all_changes(before.releases, (product, was, new) => {
      served = was else return true
      if after.went_back(before, product) { return true }
      if new is some(release) and look_alike(served.set, release.set) {
        kept.get(product)?.release == before.kept.get(product)?.release
      } else {
        kept.get(product)?.release == served
      }
    })
      and kept.all_changes(before.kept, (product, was, new) => {
        was?.release == new?.release
          or after.went_back(before, product)
          or (before.releases.get(product) is some(served) and releases.get(product) != served)
      })

    kept_is_one_step = tx.keeps_rule("just the release before the last change is kept", is_one_step)
    proved require kept_is_one_step
  }
}

// Whether the product now serves the very release that was kept for it, and keeps none.
fn State.went_back(self, before: State, product: Str) -> Bool {
  not @kept.has(product)
    and before.kept.get(product) is some(kept)
    and @releases.get(product) == kept.release
}

fn State.has_required_shape(self) -> Bool { @shapes.any(shape => not @optional.has(shape.name)) }

fn State.has_each_optional_shape(self) -> Bool {
  @optional.all(name => @shapes.any(shape => shape.name == name))
}

pub proof fn new_state_is_valid() {
  claim have_distinct_names(State {}.shapes)
  claim State {}.has_required_shape() and State {}.has_each_optional_shape()
}
