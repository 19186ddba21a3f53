// The rules that every change to the data has to follow.
part of state

pub State is saved_state.Stored {
  fn rules(before: State, after: State, edit tx: Tx) {
    // A new table won't compile until it's listed here.
    State { shapes, optional, products, drafts, releases, kept } = after
    is_director = tx.role >= director_role

    may_reshape = is_director or (shapes == before.shapes and optional == before.optional)
    kept_may_reshape = tx.keeps_rule("only an art director changes the shapes", may_reshape)
    proved require kept_may_reshape

    // A proof starts from any stored shapes, so `new_state_is_valid` completes the next three.
    stay_distinct = have_distinct_names(shapes) or not have_distinct_names(before.shapes)
    kept_stay_distinct = tx.keeps_rule("no two shapes have the same name", stay_distinct)
    proved require kept_stay_distinct

    one_required = after.has_required_shape() or not before.has_required_shape()
    kept_one_required = tx.keeps_rule("at least one shape is required", one_required)
    proved require kept_one_required

    // So a shape that's added is required, even if an optional one once had its name.
    forgets = after.has_each_optional_shape() or not before.has_each_optional_shape()
    kept_forgets = tx.keeps_rule("only a current shape is optional", forgets)
    proved require kept_forgets

    // This isn't a claim on Shape, since a saved one that broke it would stop the data from
    // opening.
    are_usable = shapes.all(shape => {
      ratio = shape.layout.ratio
      ratio.width <= max_shorter_term
        or ratio.height <= max_shorter_term
        or before.shapes.has(shape)
    })

    kept_are_usable = tx.keeps_rule("no new shape's ratio is too fine", are_usable)
    proved require kept_are_usable

    voids_draft = products.all_changes(before.products, (product, _, _) => not drafts.has(product))
    kept_voids_draft = tx.keeps_rule("a change of photos voids the draft", voids_draft)
    proved require kept_voids_draft

    is_fresh = drafts.all_changes(before.drafts, (product, _, new) => {
      if new is some(draft) { after.is_up_to_date(product, draft.set) } else { true }
    })

    kept_is_fresh = tx.keeps_rule("a draft is made from the current photos and shapes", is_fresh)
    proved require kept_is_fresh

    by_director = releases.all_changes(before.releases, (_, _, _) => is_director)
    kept_by_director = tx.keeps_rule("only an art director changes what's served", by_director)
    proved require kept_by_director

    is_complete = releases.all_changes(before.releases, (product, _, new) => {
      if new is some(release) and not after.went_back(before, product) {
        shapes.all(shape => optional.has(shape.name) or release.set.shapes.has(shape))
      } else {
        true
      }
    })

    kept_is_complete = tx.keeps_rule("a release has every required shape", is_complete)
    proved require kept_is_complete

    // This goes by name, since an undo may bring back an older layout.
    stays_whole = releases.all_changes(before.releases, (_, was, new) => {
      if was is some(served) and new is some(release) {
        shapes.all(shape => {
          optional.has(shape.name)
            or release.set.has_shape(shape.name)
            or not served.set.has_shape(shape.name)
        })
      } else {
        true
      }
    })

    kept_stays_whole = tx.keeps_rule("a live product never loses a required shape", stays_whole)
    proved require kept_stays_whole

    // This also refuses to remove a release.
    was_draft = releases.all_changes(before.releases, (product, _, new) => {
      after.went_back(before, product)
        or (new is some(release)
          and before.drafts.get(product) is some(draft)
          and release.id == draft.id
          and release.set == draft.set
          and after.is_up_to_date(product, release.set))
    })

    kept_was_draft =
      tx.keeps_rule("a release gives way only to a whole, current draft, or an undo", was_draft)
    proved require kept_was_draft

    // This isn't a claim on CropSet, since a saved release that broke it would stop being served.
    sizes_agree = releases.all_changes(before.releases, (_, _, new) => {
      if new is some(release) { have_one_size_per_image(release.set.colorways) } else { true }
    })

    kept_sizes_agree = tx.keeps_rule("a release gives each image one size", sizes_agree)
    proved require kept_sizes_agree

    // The first part covers a change to what's served, and the second one to what's kept.
    is_one_step = releases.all_changes(before.releases, (product, was, new) => {
      served = was else return true
      if after.went_back(before, product) { return true }
      if new is some(release) and look_alike(served.set, release.set) {
        kept.get(product)?.release == before.kept.get(product)?.release
      } else {
        kept.get(product)?.release == served
      }
    })
      and kept.all_changes(before.kept, (product, was, new) => {
        was?.release == new?.release
          or after.went_back(before, product)
          or (before.releases.get(product) is some(served) and releases.get(product) != served)
      })

    kept_is_one_step = tx.keeps_rule("just the release before the last change is kept", is_one_step)
    proved require kept_is_one_step
  }
}

// Whether the product now serves the very release that was kept for it, and keeps none.
fn State.went_back(self, before: State, product: Str) -> Bool {
  not @kept.has(product)
    and before.kept.get(product) is some(kept)
    and @releases.get(product) == kept.release
}

fn State.has_required_shape(self) -> Bool { @shapes.any(shape => not @optional.has(shape.name)) }

fn State.has_each_optional_shape(self) -> Bool {
  @optional.all(name => @shapes.any(shape => shape.name == name))
}

pub proof fn new_state_is_valid() {
  claim have_distinct_names(State {}.shapes)
  claim State {}.has_required_shape() and State {}.has_each_optional_shape()
}
