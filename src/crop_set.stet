// The crops of one product: one for each color in each shape. Only `derive` makes a set, and a
// saved one is tested against the claims below as it's read.
part proofs/crop_set

import server/store
import ./framing {
  Frame, Steps, covers_product, fits_at, frame_at, frames_nest, is_in_position, no_frame_is_missed,
}
import ./geometry { Rect }
import ./names { Name }
import ./photo { Colorway, Photo, have_distinct_colors }
import ./scale {
  are_acceptable, are_tightest, looks_no_larger, matches_in_any_unit, matching_steps,
}
import ./shape { Area, Layout, Shape, have_distinct_names }

// It keeps the photos and the shapes that it was made from, so it stays true when they're replaced.
pub type CropSet {
  pub readonly shapes: List<Shape>,
  pub readonly colorways: List<Colorway>,
  pub readonly crops: List<List<Rect>>,  // By shape and then by color, in the order of those lists.
  // All of the shapes that it was made from, in their order. It's none if none was left out, as in
  // every set that was saved before shapes could be optional. Read it through `tried_shapes`.
  tried: List<Shape>? = none,
}
  claim @crops.size == @shapes.size
    and every at in 0..@shapes.size { are_sound(@shapes[at].layout, @colorways, @crops[at]) }
  // allow(slow-guard): there are at most 20 shapes and 100 colors.
  claim have_distinct_names(@shapes) and have_distinct_colors(@colorways)

pub CropSet is Equal, store.Row

// The shapes that it was made from, including any that it left out.
pub fn CropSet.tried_shapes(self) -> [Shape] { @tried else @shapes }

pub fn CropSet.has_shape(self, name: Str) -> Bool { @shapes.any(shape => shape.name == name) }
pub fn CropSet.has_color(self, color: Str) -> Bool { @colorways.any(known => known.color == color) }

pub fn CropSet.left_out(self) -> List<Shape> {
  @tried_shapes().filter(shape => not @shapes.has(shape))
}

// Whether the photo names one of this set's images, but at another size. If the file had been
// replaced like that, the set's crops would be cut from the wrong pixels.
pub fn CropSet.contradicts(self, photo: Photo) -> Bool {
  @colorways.any(known => known.photo.contradicts(photo))
}

// Each color has a sound crop, and their scales match.
spec fn are_sound(layout: Layout, colorways: [Colorway], crops: [Rect]) -> Bool {
  crops.size == colorways.size
    and every i in 0..crops.size { is_sound(layout, colorways[i].photo, crops[i]) }
    and every i in 0..crops.size {
      every j in 0..crops.size {
        looks_no_larger(colorways[i].photo, crops[i].height, colorways[j].photo, crops[j].height)
      }
    }
}

spec fn frame_of(crop: Rect) -> Frame {
  Frame { x: crop.x, y: crop.y, width: crop.width, height: crop.height }
}

spec fn is_sound(layout: Layout, photo: Photo, crop: Rect) -> Bool {
  frame = frame_of(crop)
  has_background_for(photo, frame)
    and is_in_position(layout, photo, frame)
    and covers_product(layout.product_area, frame, photo.product)
    and shows_whole(crop, photo.product)
    and every label in layout.labels { is_clear_of(label, crop, photo.product) }
}

// The frame is inside the image, and takes in no part of an excluded area.
pub spec fn has_background_for(photo: Photo, frame: Frame) -> Bool {
  (right, bottom) = (frame.x + frame.width, frame.y + frame.height)
  frame.x >= 0
    and frame.y >= 0
    and right <= photo.width
    and bottom <= photo.height
    and every area in photo.exclude {
      area.x >= right
        or area.x + area.width <= frame.x
        or area.y >= bottom
        or area.y + area.height <= frame.y
    }
}

spec fn shows_whole(crop: Rect, product: Rect) -> Bool {
  crop.x <= product.x
    and product.x + product.width <= crop.x + crop.width
    and crop.y <= product.y
    and product.y + product.height <= crop.y + crop.height
}

// The label, drawn on this crop without rounding, covers none of the product.
spec fn is_clear_of(label: Area, crop: Rect, product: Rect) -> Bool {
  (left, top) = (product.x - crop.x, product.y - crop.y)
  label.right * crop.width <= 1000 * left
    or label.left * crop.width >= 1000 * (left + product.width)
    or label.bottom * crop.height <= 1000 * top
    or label.top * crop.height >= 1000 * (top + product.height)
}

// A shape that any photo has too little background for is left out if it's optional. Otherwise this
// returns none.
pub fn derive(shapes: [Shape], colorways: [Colorway], optional: [Name] = []) -> CropSet? {
  require have_distinct_names(shapes)  // `State.rules` keeps this true of the stored shapes.
  proved require have_distinct_colors(colorways)
  claim if result is some(set) {
    set.tried_shapes() == shapes
      and set.colorways == colorways
      and set.is_tightest()
      and set.has_all_it_could()
  }

  claim (result is none) == any shape in shapes {
    not optional.has(shape.name) and is_impossible(shape.layout, colorways)
  }

  claim if result is none {
    any shape in shapes {
      not optional.has(shape.name) and has_no_sound_crops(shape.layout, colorways)
    }
  }

  var made = List<Shape>(), crops = List<List<Rect>>()
  for shape in shapes {
    if crops_in(shape.layout, colorways) is some(found) {
      made.push(shape)
      crops.push(found)
    } else if not optional.has(shape.name) {
      return none
    }
  }

  CropSet { shapes: made, colorways, crops, tried: if made == shapes { none } else { shapes } }
}

// It has just the shapes that can be made, in their order, and no crops at all would do for the
// rest.
pub spec fn CropSet.has_all_it_could(self) -> Bool {
  @shapes == @tried_shapes().filter(shape => not is_impossible(shape.layout, @colorways))
    and every shape in @tried_shapes() {
      @shapes.has(shape) or has_no_sound_crops(shape.layout, @colorways)
    }
}

pub fn can_be_made(shape: Shape, colorways: [Colorway]) -> Bool {
  claim result == not is_impossible(shape.layout, colorways)

  crops_in(shape.layout, colorways) is not none
}

// This can't be a claim on the type, since there's no testing it as a saved set is read.
pub spec fn CropSet.is_tightest(self) -> Bool {
  every at in 0..@shapes.size { are_smallest(@shapes[at].layout, @colorways, @crops[at]) }
}

// No sound crops, however they were found, show any color's product larger than these do.
spec fn are_smallest(layout: Layout, colorways: [Colorway], crops: [Rect]) -> Bool {
  crops.size == colorways.size and every other: List<Rect> {
    if are_sound(layout, colorways, other) {
      every i in 0..crops.size { crops[i].height <= other[i].height }
    }
  }
}

spec fn has_no_sound_crops(layout: Layout, colorways: [Colorway]) -> Bool {
  every crops: List<Rect> { not are_sound(layout, colorways, crops) }
}

// Every acceptable choice of sizes takes some color's crop off its image or onto an excluded area.
pub spec fn is_impossible(layout: Layout, colorways: [Colorway]) -> Bool {
  every steps: List<Steps> {
    if are_acceptable(layout, colorways, steps) { not have_background_at(layout, colorways, steps) }
  }
}

pub spec fn have_background_at(layout: Layout, colorways: [Colorway], steps: [Steps]) -> Bool {
  steps.size == colorways.size and every i in 0..steps.size {
    has_background_for(colorways[i].photo, frame_at(layout, colorways[i].photo, steps[i]))
  }
}

fn crops_in(layout: Layout, colorways: [Colorway]) -> List<Rect>? {
  proved require layout.ratio.is_in_lowest_terms()
  claim if result is some(crops) {
    are_sound(layout, colorways, crops) and are_smallest(layout, colorways, crops)
  }

  claim (result is none) == is_impossible(layout, colorways)
  claim if result is none { has_no_sound_crops(layout, colorways) }

  prove every other: List<Rect> {
    if is_impossible(layout, colorways) { not are_sound(layout, colorways, other) }
  } by {
    impossible_has_no_crops(layout, colorways, other)
  }

  steps = matching_steps(layout, colorways)
  var crops = List<Rect>()
  for at, colorway in colorways {
    invariant crops.size == at
    invariant every done in 0..at { crops[done].height == steps[done] * layout.ratio.height }

    crops.push(try crop_at(layout, colorway.photo, steps[at]))
  }

  prove every i in 0..crops.size {
    every j in 0..crops.size {
      looks_no_larger(colorways[i].photo, crops[i].height, colorways[j].photo, crops[j].height)
    }
  } by {
    matches_in_any_unit(
      colorways[i].photo,
      steps[i],
      colorways[j].photo,
      steps[j],
      layout.ratio.height,
    )
  }

  prove every other: List<Rect> {
    if are_sound(layout, colorways, other) {
      every i in 0..crops.size { crops[i].height <= other[i].height }
    }
  } by {
    tightest_is_smallest(layout, colorways, steps, other)
  }

  crops
}

fn crop_at(layout: Layout, photo: Photo, steps: Steps) -> Rect? {
  proved require fits_at(layout, photo, steps)
  claim if result is some(crop) {
    is_sound(layout, photo, crop) and crop.height == steps * layout.ratio.height
  }

  claim if result is none {
    every more: Steps {
      if more >= steps { not has_background_for(photo, frame_at(layout, photo, more)) }
    }
  }

  prove every more: Steps {
    if more >= steps {
      frame_at(layout, photo, more).encloses(frame_at(layout, photo, steps))
    }
  } by {
    frames_nest(layout, photo, steps, more)
  }

  Frame { x, y, width, height } = frame_at(layout, photo, steps)
  if x < 0 or y < 0 or x + width > photo.width or y + height > photo.height { return none }
  crop = Rect { x, y, width, height }
  if photo.exclude.any(area => area.overlaps(crop)) { return none }
  prove every label in layout.labels { is_clear_of(label, crop, photo.product) } by {
    scaling_keeps_apart(label, layout.product_area, crop)
  }

  crop
}

proof fn scaling_keeps_apart(label: Area, area: Area, crop: Rect) {
  claim if label.right <= area.left { label.right * crop.width <= crop.width * area.left }
  claim if label.left >= area.right { label.left * crop.width >= crop.width * area.right }
  claim if label.bottom <= area.top { label.bottom * crop.height <= crop.height * area.top }
  claim if label.top >= area.bottom { label.top * crop.height >= crop.height * area.bottom }
}
