// Making a draft, and telling whether one still stands.
part of state

// A refusal's shortfall goes by the required shapes, and its list by the optional ones.
pub type Drafting = made(Draft) | refused(Shortfall, List<LeftOut>)

pub fn State.make_draft(edit self, edit tx: Tx, product: Name) -> Drafting {
  spec photos = (old self).colorways_of(product)
  spec required = (old @shapes).filter(shape => not (old @optional).has(shape.name))
  spec optional = (old @shapes).filter(shape => (old @optional).has(shape.name))
  claim fails == (photos.is_empty() or not have_one_size_per_image(photos))
  claim if succeeds {
    match result {
      :made(draft) =>
        @drafts.row(product) == draft and draft.set.is_tightest() and draft.set.has_all_it_could()
      :refused(shortfall, left_out) =>
        shortfall.explains(required, photos) and explains_each(left_out, optional, photos)
    }
  }

  claim if succeeds and result is not :made(_) { identical(self, old self) }

  // A release names its draft by this id, so using one again would release crops that nobody saw.
  claim if succeeds and result is :made(draft) {
    any Tx.new_id(_) returned id { id == draft.id }
  }

  colorways = error.found(@products.get(product)).colorways
  if colorways.is_empty() {
    fail error.conflict("the product has no photos", code: "no_photos")
  }

  check_image_sizes(colorways)
  set = crop_set.derive(@shapes, colorways, @optional) else {
    shortfall = shortfall_in(@required_shapes(), colorways) else panic("a required shape is short")
    return :refused(shortfall, explain_each(@optional_shapes(), colorways))
  }

  draft = Draft { id: tx.new_id(), set, made_by: tx.user_id, made_at: tx.now }
  @drafts.put(product, draft)
  :made(draft)
}

// A change of shapes affects every product, so the drafts that it voids are passed over here and
// not removed.
pub fn State.current_draft(self, product: Str) -> Draft? {
  draft = try @drafts.get(product)
  if @is_up_to_date(product, draft.set) { draft } else { none }
}

// Whether the set was made from the product's photos and the shapes as they are now, and has each
// one that's required.
pub fn State.is_up_to_date(self, product: Str, set: CropSet) -> Bool {
  // The rules rest on this function, so a slip here would loosen them unnoticed.
  claim result == @is_current(product, set)

  set.tried_shapes() == @shapes
    and set.left_out().all(shape => @is_optional(shape))
    and @products.get(product) is some(row)
    and set.colorways == row.colorways
}

// Colors are submitted one at a time, so they're free to disagree until they're drafted.
fn check_image_sizes(colorways: [Colorway]) {
  claim succeeds == have_one_size_per_image(colorways)

  if colorways.any(one => colorways.any(other => one.photo.contradicts(other.photo))) {
    fail error.conflict("two colors give the same image different sizes", code: "mixed_image_sizes")
  }
}

spec fn State.is_current(self, product: Str, set: CropSet) -> Bool {
  set.tried_shapes() == @shapes
    and every shape in @shapes { set.shapes.has(shape) or @optional.has(shape.name) }
    and @products.row(product) is some(row)
    and set.colorways == row.colorways
}
