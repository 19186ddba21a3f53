// The images of the kept release that have since been submitted at another size, which stop an
// undo.
part of state

// Records whether the photo resizes an image of the kept release, or puts one back.
fn State.note_size(edit self, product: Name, photo: Photo) {
  is_resized = @kept.read(product, kept => kept.release.set.contradicts(photo)) else return
  if @kept.read(product, kept => kept.resized.has(photo.image)) == is_resized { return }
  _ = @kept.update(product, kept => {
    if is_resized {
      kept.resized.push(photo.image)
    } else {
      kept.resized.retain(image => image != photo.image)
    }
  })
}

pub data ImageSize { image: ImageRef, width: Length, height: Length }

pub data ImageResized { images: List<ImageSize> }

// Returns the images that stop an undo, each at the size that this release has it.
fn Kept.images_to_put_back(self, current: [Colorway]) -> List<ImageSize> {
  claim @lists_resized(result, current)
  claim result.is_empty() == every known in @release.set.colorways {
    not @resized.has(known.photo.image)
      and every other in current { not other.photo.contradicts(known.photo) }
  }

  var images = List<ImageSize>()
  for Colorway { photo, .. } in @release.set.colorways {
    if @resized.has(photo.image) or current.any(other => other.photo.contradicts(photo)) {
      images.push_unique(ImageSize { image: photo.image, width: photo.width, height: photo.height })
    }
  }

  images
}

// The photo's image is listed just if it's at another size, and the other images are as they were.
spec fn Kept.has_noted(self, was: Kept, photo: Photo) -> Bool {
  @resized.has(photo.image) == @release.set.contradicts(photo) and every other: ImageRef {
    other == photo.image or @resized.has(other) == was.resized.has(other)
  }
}

// It has each of the release's images that's remembered as resized, or that a current photo gives
// another size, and no others.
spec fn Kept.lists_resized(self, images: [ImageSize], current: [Colorway]) -> Bool {
  every entry: ImageSize {
    is_kept = any known in @release.set.colorways {
      (known.photo.image, known.photo.width, known.photo.height)
        == (entry.image, entry.width, entry.height)
    }

    is_disputed = any other in current {
      other.photo.image == entry.image
        and (other.photo.width, other.photo.height) != (entry.width, entry.height)
    }

    images.has(entry) == (is_kept and (@resized.has(entry.image) or is_disputed))
  }
}
