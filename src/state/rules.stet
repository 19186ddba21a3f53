// The rules that every change to the data has to follow. Each is checked as the server runs, and is
// proved of every route.
part of state

pub State is saved_state.Stored {
  fn rules(before: State, after: State, edit tx: Tx) {
    // A new table won't compile until it's listed here.
    State { shapes: _, optional: _, products: _, drafts: _, releases: _, kept: _ } = after

    var holds = only_director_reshapes(before, after, tx.role)
    var held = tx.keeps_rule("only an art director changes the shapes", holds)
    proved require held

    holds = shape_names_stay_distinct(before, after)
    held = tx.keeps_rule("no two shapes have the same name", holds)
    proved require held

    holds = one_shape_stays_required(before, after)
    held = tx.keeps_rule("at least one shape is required", holds)
    proved require held

    holds = optional_shapes_exist(before, after)
    held = tx.keeps_rule("only a current shape is optional", holds)
    proved require held

    holds = new_ratios_are_allowed(before, after)
    held = tx.keeps_rule("no new shape's ratio is too fine", holds)
    proved require held

    holds = new_photos_void_draft(before, after)
    held = tx.keeps_rule("a change of photos voids the draft", holds)
    proved require held

    holds = new_draft_is_current(before, after)
    held = tx.keeps_rule("a draft is made from the current photos and shapes", holds)
    proved require held

    holds = only_director_changes_release(before, after, tx.role)
    held = tx.keeps_rule("only an art director changes what's served", holds)
    proved require held

    holds = new_release_has_required_shapes(before, after)
    held = tx.keeps_rule("a release has every required shape", holds)
    proved require held

    holds = required_shapes_stay_served(before, after)
    held = tx.keeps_rule("a live product never loses a required shape", holds)
    proved require held

    holds = release_was_draft_or_kept(before, after)
    held = tx.keeps_rule("a release gives way only to a whole, current draft, or an undo", holds)
    proved require held

    holds = release_has_one_size_per_image(before, after)
    held = tx.keeps_rule("a release gives each image one size", holds)
    proved require held

    holds = replaced_release_is_kept(before, after)
    held = tx.keeps_rule("just the release before the last change is kept", holds)
    proved require held

    holds = kept_changes_only_with_release(before, after)
    held = tx.keeps_rule("the kept release changes only with the served one", holds)
    proved require held
  }
}

fn only_director_reshapes(before: State, after: State, role: Int) -> Bool {
  is_unchanged = after.shapes == before.shapes and after.optional == before.optional
  role >= director_role or is_unchanged
}

// A proof starts from any stored shapes, so `new_state_is_valid` completes this rule and the next
// two.
fn shape_names_stay_distinct(before: State, after: State) -> Bool {
  have_distinct_names(after.shapes) or not have_distinct_names(before.shapes)
}

fn one_shape_stays_required(before: State, after: State) -> Bool {
  after.has_required_shape() or not before.has_required_shape()
}

// So a shape that's added is required, even if an optional one once had its name.
fn optional_shapes_exist(before: State, after: State) -> Bool {
  after.has_each_optional_shape() or not before.has_each_optional_shape()
}

// This isn't a claim on Shape, since a saved one that broke it would stop the data from opening.
fn new_ratios_are_allowed(before: State, after: State) -> Bool {
  after.shapes.all(shape => {
    ratio = shape.layout.ratio
    ratio.width <= max_shorter_term or ratio.height <= max_shorter_term or before.shapes.has(shape)
  })
}

fn new_photos_void_draft(before: State, after: State) -> Bool {
  after.products.all_changes(before.products, (product, _, _) => not after.drafts.has(product))
}

fn new_draft_is_current(before: State, after: State) -> Bool {
  after.drafts.all_changes(before.drafts, (product, _, new) => {
    if new is some(draft) { after.is_up_to_date(product, draft.set) } else { true }
  })
}

fn only_director_changes_release(before: State, after: State, role: Int) -> Bool {
  after.releases.all_changes(before.releases, (_, _, _) => role >= director_role)
}

fn new_release_has_required_shapes(before: State, after: State) -> Bool {
  after.releases.all_changes(before.releases, (product, _, new) => {
    if new is some(release) and not after.went_back(before, product) {
      after.shapes.all(shape => after.optional.has(shape.name) or release.set.shapes.has(shape))
    } else {
      true
    }
  })
}

// This goes by name, since an undo may bring back an older layout.
fn required_shapes_stay_served(before: State, after: State) -> Bool {
  after.releases.all_changes(before.releases, (_, was, new) => {
    if was is some(served) and new is some(release) {
      after.shapes.all(shape => {
        after.optional.has(shape.name)
          or release.set.has_shape(shape.name)
          or not served.set.has_shape(shape.name)
      })
    } else {
      true
    }
  })
}

// This also refuses to remove a release.
fn release_was_draft_or_kept(before: State, after: State) -> Bool {
  after.releases.all_changes(before.releases, (product, _, new) => {
    after.went_back(before, product)
      or (new is some(release)
        and before.drafts.get(product) is some(draft)
        and release.id == draft.id
        and release.set == draft.set
        and after.is_up_to_date(product, release.set))
  })
}

// This isn't a claim on CropSet, since a saved release that broke it would stop being served.
fn release_has_one_size_per_image(before: State, after: State) -> Bool {
  after.releases.all_changes(before.releases, (_, _, new) => {
    if new is some(release) { have_one_size_per_image(release.set.colorways) } else { true }
  })
}

// If the storefront can't tell the two apart, what was kept stays instead.
fn replaced_release_is_kept(before: State, after: State) -> Bool {
  after.releases.all_changes(before.releases, (product, was, new) => {
    served = was else return true
    if after.went_back(before, product) { return true }
    if new is some(release) and look_alike(served.set, release.set) {
      after.kept.get(product)?.release == before.kept.get(product)?.release
    } else {
      after.kept.get(product)?.release == served
    }
  })
}

fn kept_changes_only_with_release(before: State, after: State) -> Bool {
  after.kept.all_changes(before.kept, (product, was, new) => {
    was?.release == new?.release
      or after.went_back(before, product)
      or (before.releases.get(product) is some(served) and after.releases.get(product) != served)
  })
}

// Whether the product now serves the very release that was kept for it, and keeps none.
fn State.went_back(self, before: State, product: Str) -> Bool {
  not @kept.has(product)
    and before.kept.get(product) is some(kept)
    and @releases.get(product) == kept.release
}

fn State.has_required_shape(self) -> Bool { @shapes.any(shape => not @optional.has(shape.name)) }

fn State.has_each_optional_shape(self) -> Bool {
  @optional.all(name => @shapes.any(shape => shape.name == name))
}

pub proof fn new_state_is_valid() {
  claim have_distinct_names(State {}.shapes)
  claim State {}.has_required_shape() and State {}.has_each_optional_shape()
}
