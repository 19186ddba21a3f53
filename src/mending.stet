// What it means to do as a list of needs asks. Only claims use this.
import ./background { ColorNeed, Extension }
import ./geometry { Rect }
import ./photo { Colorway, Photo }

// How far the product has moved, which is what was added on the left and at the top.
spec fn moved_across(photo: Photo, mended: Photo) -> Int { mended.product.x - photo.product.x }
spec fn moved_down(photo: Photo, mended: Photo) -> Int { mended.product.y - photo.product.y }

// `mended` is the same picture on a canvas that's no smaller, and nothing more is excluded in it.
// It may be unchanged.
pub spec fn is_mended(photo: Photo, mended: Photo) -> Bool {
  (across, down) = (moved_across(photo, mended), moved_down(photo, mended))
  is_extended(photo, mended, Extension {})
    and (mended.product.width, mended.product.height) == (photo.product.width, photo.product.height)
    and mended.baseline.y + mended.baseline.height
      == photo.baseline.y + photo.baseline.height + down
    and every area in mended.exclude {
      any was in photo.exclude {
        was.x + across <= area.x
          and area.x + area.width <= was.x + was.width + across
          and was.y + down <= area.y
          and area.y + area.height <= was.y + was.height + down
      }
    }
}

pub spec fn are_mended(colorways: [Colorway], mended: [Colorway]) -> Bool {
  mended.size == colorways.size and every at in 0..colorways.size {
    mended[at].color == colorways[at].color and is_mended(colorways[at].photo, mended[at].photo)
  }
}

// At least that much was added on each side.
pub spec fn is_extended(photo: Photo, mended: Photo, by: Extension) -> Bool {
  (across, down) = (moved_across(photo, mended), moved_down(photo, mended))
  across >= by.left
    and down >= by.top
    and mended.width - photo.width - across >= by.right
    and mended.height - photo.height - down >= by.bottom
}

// No pixel of those parts of `photo` is still excluded.
pub spec fn is_retouched(photo: Photo, mended: Photo, parts: [Rect]) -> Bool {
  (across, down) = (moved_across(photo, mended), moved_down(photo, mended))
  every part in parts {
    every area in mended.exclude {
      area.x >= part.x + part.width + across
        or area.x + area.width <= part.x + across
        or area.y >= part.y + part.height + down
        or area.y + area.height <= part.y + down
    }
  }
}

// The color's own `extend` was added, and all of its shapes' parts were retouched.
pub spec fn is_met(need: ColorNeed, photo: Photo, mended: Photo) -> Bool {
  is_extended(photo, mended, need.extend)
    and every one in need.shapes { is_retouched(photo, mended, one.retouch) }
}

pub spec fn are_met(asked: [ColorNeed], colorways: [Colorway], mended: [Colorway]) -> Bool {
  mended.size == colorways.size and every need in asked {
    every at, colorway in colorways {
      if colorway.color == need.color { is_met(need, colorway.photo, mended[at].photo) }
    }
  }
}

// Some photo that could be submitted, and so is within all of the limits, does as the need asks.
pub spec fn can_be_met(need: ColorNeed, photo: Photo) -> Bool {
  any mended: Photo { is_mended(photo, mended) and is_met(need, photo, mended) }
}

pub spec fn can_all_be_met(asked: [ColorNeed], colorways: [Colorway]) -> Bool {
  every need in asked {
    every colorway in colorways {
      if colorway.color == need.color { can_be_met(need, colorway.photo) }
    }
  }
}
