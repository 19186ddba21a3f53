// Going back to the kept release.
part of state

// Serves the kept release in place of the one that's named, and returns it.
pub fn State.undo(
  edit self,
  tx: Tx,
  product: Name,
  release_id: Str,
  droppable: Droppable = Droppable {},
) -> Release {
  claim succeeds
    == (tx.role >= director_role and (old self).can_undo(product, release_id, droppable))
  claim if fails { identical(self, old self) }
  claim if succeeds {
    (old @kept).row(product)?.release == result
      and @releases.row(product) == result
      and @kept.row(product) is none
      and @releases.differs_only_at(old @releases, product)
      and @kept.differs_only_at(old @kept, product)
  }

  claim if (fails ImageResized { images }) {
    (old @kept).row(product) is some(kept)
      and not images.is_empty()
      and kept.lists_resized(images, (old self).colorways_of(product))
  }

  claim identical(self, State { ..old self, releases: @releases, kept: @kept })
  claim @loses_only_named_shapes(old self, product, droppable)
  claim @loses_only_named_colors(old self, product, droppable)

  check_director(tx)
  serving = error.found(@releases.get(product))
  if serving.id != release_id {
    fail error.conflict("that isn't the release that's being served", code: "not_serving")
  }

  kept = @kept.get(product)
    else fail error.conflict("there's no earlier release to go back to", code: "nothing_to_undo")

  release = kept.release
  check_image_sizes(release.set.colorways)  // A saved release may be older than this rule.
  images = kept.images_to_put_back(@products.get(product)?.colorways else [])
  if not images.is_empty() { fail ImageResized { images } }

  @check_losses(serving.set, release.set, droppable)
  @releases.put(product, release)
  @kept.remove(product)
  release
}

spec fn State.can_undo(self, product: Str, release_id: Str, droppable: Droppable) -> Bool {
  serving = @releases.row(product) else return false
  kept = @kept.row(product) else return false
  serving.id == release_id
    and have_one_size_per_image(kept.release.set.colorways)
    and every known in kept.release.set.colorways { not kept.resized.has(known.photo.image) }
    and every current in @colorways_of(product) {
      every known in kept.release.set.colorways {
        known.photo.image != current.photo.image
          or (known.photo.width, known.photo.height) == (current.photo.width, current.photo.height)
      }
    }
    and @may_replace(serving.set, kept.release.set, droppable)
}
