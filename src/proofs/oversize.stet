// Why the size of the image is the only limit that can stop a photo from being mended.
part of oversize

// Retouching just the listed parts can leave more excluded areas than a photo may have. Retouching
// the whole of each area that they reach never does.
proof fn whole_areas_are_enough(need: ColorNeed, photo: Photo) {
  require need.extend.only_adds(),
    need.extend.left + photo.width + need.extend.right <= max_image_side,
    need.extend.top + photo.height + need.extend.bottom <= max_image_side
  claim can_be_met(need, photo)

  spec extend = need.extend
  spec untouched = photo.exclude.filter(area => not is_reached(area, need))
  spec mended = Photo {
    image: photo.image,
    width: extend.left + photo.width + extend.right,
    height: extend.top + photo.height + extend.bottom,
    product: moved(photo.product, extend.left, extend.top),
    baseline: moved(photo.baseline, extend.left, extend.top),
    exclude: untouched.map(area => moved(area, extend.left, extend.top)),
  }

  prove is_mended(photo, mended) and is_met(need, photo, mended)
}

spec fn is_reached(area: Rect, need: ColorNeed) -> Bool {
  any one in need.shapes {
    any part in one.retouch { part.overlaps(area) }
  }
}

spec fn moved(area: Rect, across: Int, down: Int) -> Rect {
  require 0 <= area.x + across <= max_image_side, 0 <= area.y + down <= max_image_side

  Rect { ..area, x: area.x + across, y: area.y + down }
}
