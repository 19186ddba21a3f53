// Finding the images that would be too large to submit once they had the background that they lack.
part proofs/oversize

import json { Json }
import ./background { ColorNeed, ShapeNeed }
import ./geometry { Rect, max_image_side }
import ./mending { can_all_be_met, can_be_met, is_mended, is_met }
import ./names { Name }
import ./photo { Colorway, ImageRef, Photo, have_distinct_colors }

// The size that a color's image would have to grow to, and what each shape asks of it.
pub data Oversize { color: Name, image: ImageRef, width: Int, height: Int, shapes: List<ShapeNeed> }
pub Oversize is Json

// Lists the colors whose needs can't be met, in the order of `asked`.
pub fn oversized(asked: [ColorNeed], colorways: [Colorway]) -> List<Oversize> {
  proved require have_distinct_colors(colorways)
  proved require every need in asked {
    need.extend.only_adds() and any colorway in colorways { colorway.color == need.color }
  }

  claim result.is_empty() == can_all_be_met(asked, colorways)
  claim lists_unmet(result, asked, colorways)

  asked.filter_map(need => {
    colorway = colorways.first_where(one => one.color == need.color) else panic("no such color")
    oversize_of(need, colorway.photo)
  })
}

// It has an entry for each need that can't be met, and no others.
pub spec fn lists_unmet(listed: [Oversize], asked: [ColorNeed], colorways: [Colorway]) -> Bool {
  every entry: Oversize {
    listed.has(entry) == any need in asked {
      any colorway in colorways {
        colorway.color == need.color
          and not can_be_met(need, colorway.photo)
          and entry.describes(need, colorway.photo)
      }
    }
  }
}

spec fn Oversize.describes(self, need: ColorNeed, photo: Photo) -> Bool {
  (@color, @image) == (need.color, need.image)
    and @shapes == need.shapes
    and @width == need.extend.left + photo.width + need.extend.right
    and @height == need.extend.top + photo.height + need.extend.bottom
}

fn oversize_of(need: ColorNeed, photo: Photo) -> Oversize? {
  proved require need.extend.only_adds()
  claim (result is none) == can_be_met(need, photo)
  claim if result is some(entry) { entry.describes(need, photo) }

  width = photo.width + need.extend.left + need.extend.right
  height = photo.height + need.extend.top + need.extend.bottom
  if width > max_image_side or height > max_image_side {
    return Oversize { color: need.color, image: need.image, width, height, shapes: need.shapes }
  }

  proof whole_areas_are_enough(need, photo)
  none
}
