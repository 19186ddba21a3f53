// Releasing a draft.
part of state

// Puts that draft in place of the product's release, which is kept for an undo unless the two look
// alike. Asking again for the one that's being served changes nothing.
pub fn State.release(
  edit self,
  tx: Tx,
  product: Name,
  draft_id: Str,
  droppable: Droppable = Droppable {},
) -> Release {
  claim if succeeds {
    result.id == draft_id and @releases.row(product) == some(result)
  }

  claim succeeds
    == (tx.role >= director_role and (old self).can_release(product, draft_id, droppable))
  claim if fails { identical(self, old self) }
  claim @loses_only_named_shapes(old self, product, droppable)
  claim @loses_only_named_colors(old self, product, droppable)
  claim @releases.differs_only_at(old @releases, product) or identical(@releases, old @releases)
  claim @kept.differs_only_at(old @kept, product) or identical(@kept, old @kept)
  claim if succeeds and (old @releases).row(product) is some(was) {
    if was.id == draft_id {
      identical(self, old self)
    } else if look_alike(was.set, result.set) {
      identical(@kept, old @kept)
    } else {
      @kept.row(product) == Kept { release: was }
    }
  }

  check_director(tx)
  if @releases.get(product) is some(serving) and serving.id == draft_id { return serving }
  if not @products.has(product) { fail error.not_found() }
  draft = @current_draft(product) else fail void_draft()
  if draft.id != draft_id { fail void_draft() }
  check_image_sizes(draft.set.colorways)  // A saved draft may be older than this rule.

  if @releases.get(product) is some(serving) {
    @check_losses(serving.set, draft.set, droppable)
    if not look_alike(serving.set, draft.set) { @kept.put(product, Kept { release: serving }) }
  }

  release = Release { id: draft.id, set: draft.set, released_by: tx.user_id, released_at: tx.now }
  @releases.put(product, release)
  @drafts.remove(product)
  release
}

fn void_draft() -> error.Error {
  error.conflict("that isn't the product's current draft", code: "void_draft")
}

// It's the draft that's being served, or a current one that gives each image one size and loses no
// more than it may.
spec fn State.can_release(self, product: Str, draft_id: Str, droppable: Droppable) -> Bool {
  if @releases.row(product)?.id == draft_id { return true }
  draft = @drafts.row(product) else return false
  draft.id == draft_id
    and @is_current(product, draft.set)
    and have_one_size_per_image(draft.set.colorways)
    and if @releases.row(product) is some(serving) {
      @may_replace(serving.set, draft.set, droppable)
    }
}
