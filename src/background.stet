// Explaining how much background a product's photos lack.
part proofs/background

import json { Json }
import ./crop_set { has_background_for, have_background_at, is_impossible }
import ./framing { Frame, Steps, frame_at, frames_nest }
import ./geometry { Rect }
import ./mending { are_mended, are_met, is_extended, is_mended, is_met, is_retouched }
import ./names { Name }
import ./photo { Colorway, ImageRef, Photo, have_distinct_colors }
import ./scale { are_acceptable, are_tightest, matching_steps, scale_setter, steps_alone }
import ./shape { Layout, Shape }

// Pixels to add on each side of an image.
pub data Extension { left: Int = 0, top: Int = 0, right: Int = 0, bottom: Int = 0 }

pub spec fn Extension.only_adds(self) -> Bool {
  @left >= 0 and @top >= 0 and @right >= 0 and @bottom >= 0
}

// What one photo lacks for one shape.
pub data ShapeNeed {
  shape: Name,
  extend: Extension,
  retouch: List<Rect>,     // The parts of excluded areas that have to become background.
  widened_to_match: Bool,  // This color would take a smaller crop if it weren't for the others.
  matched_to: Name?,       // If so, the color that set the scale, unless that's this one.
}

pub ShapeNeed is Json { writes_null = true }

spec fn ShapeNeed.points_to(self, setter: Name?, own_color: Name) -> Bool {
  if @widened_to_match and setter != own_color {
    @matched_to == setter
  } else {
    @matched_to is none
  }
}

// What one photo lacks. Its `extend` is enough for all of the shapes.
pub data ColorNeed { color: Name, image: ImageRef, extend: Extension, shapes: List<ShapeNeed> }
pub ColorNeed is Json

// Lists only the colors, and the shapes, that lack something.
pub fn needs(shapes: [Shape], colorways: [Colorway]) -> List<ColorNeed> {
  proved require have_distinct_colors(colorways)
  claim result.is_empty() == can_all_be_made(shapes, colorways)
  claim every at, colorway in colorways {
    (any need in result { need.color == colorway.color })
      == any shape in shapes { is_short(shape.layout, colorways, at) }
  }

  claim every need in result {
    any colorway in colorways {
      need.color == colorway.color and need.image == colorway.photo.image
    }
  }

  claim every need in result { need.extend.only_adds() }
  claim every need in result {
    every one in need.shapes {
      any shape in shapes {
        one.shape == shape.name and one.points_to(scale_setter(shape.layout, colorways), need.color)
      }
    }
  }

  // Doing all that's asked is enough, and doing any less isn't.
  claim every mended: List<Colorway> {
    if are_mended(colorways, mended) {
      can_all_be_made(shapes, mended) == are_met(result, colorways, mended)
    }
  }

  scales = shapes.map(shape => scale_in(shape, colorways))
  colors = List.filled_by(colorways.size, at => color_need(scales, colorways[at], at))
  proof short_colors_have_needs(shapes, colorways, scales, colors)
  proof needs_are_exact(shapes, colorways, scales, colors)
  colors.filter(color => not color.shapes.is_empty())
}

// None of these shapes lacks background. `derive` only needs that of the required ones.
spec fn can_all_be_made(shapes: [Shape], colorways: [Colorway]) -> Bool {
  every shape in shapes { not is_impossible(shape.layout, colorways) }
}

// That color's photo lacks background at every size that fits the layout and matches the others.
spec fn is_short(layout: Layout, colorways: [Colorway], at: Int) -> Bool {
  0 <= at < colorways.size and every steps: List<Steps> {
    if are_acceptable(layout, colorways, steps) {
      not has_background_at(layout, colorways[at].photo, steps[at])
    }
  }
}

spec fn has_background_at(layout: Layout, photo: Photo, steps: Steps) -> Bool {
  has_background_for(photo, frame_at(layout, photo, steps))
}

// The size of each color's crop in one shape, and the color that the others were widened to match.
data ShapeScale { shape: read Shape, steps: List<Steps>, setter: Name? }

fn scale_in(shape: Shape, colorways: [Colorway]) -> ShapeScale {
  steps = matching_steps(shape.layout, colorways)
  ShapeScale { shape, steps, setter: scale_setter(shape.layout, colorways) }
}

// The photo has the background for that color's crop in every shape.
spec fn has_room(scales: [ShapeScale], color_at: Int, photo: Photo) -> Bool {
  every scale in scales { scale.has_room(color_at, photo) }
}

spec fn ShapeScale.has_room(self, color_at: Int, photo: Photo) -> Bool {
  0 <= color_at < @steps.size and has_background_at(@shape.layout, photo, @steps[color_at])
}

// `color_at` is the color's position in the product.
fn color_need(scales: [ShapeScale], colorway: Colorway, color_at: Size) -> ColorNeed {
  require scales.all(scale => color_at < scale.steps.size)
  claim result.color == colorway.color and result.image == colorway.photo.image
  claim result.shapes.is_empty() == has_room(scales, color_at, colorway.photo)
  claim result.extend.only_adds()
  claim if result.shapes.is_empty() { result.extend == Extension {} }
  claim every one in result.shapes {
    any scale in scales {
      one.shape == scale.shape.name and one.points_to(scale.setter, colorway.color)
    }
  }

  claim every mended: Photo {
    if is_mended(colorway.photo, mended) {
      is_met(result, colorway.photo, mended) == has_room(scales, color_at, mended)
    }
  }

  Colorway { color, photo } = colorway
  var need = ColorNeed { color, image: photo.image, extend: Extension {}, shapes: [] }
  for scale in scales {
    one = shape_need(scale, colorway, color_at) else continue
    need.extend = need.extend.covering(one.extend)
    need.shapes.push(one)
  }

  need
}

// Returns none if the photo has all that its crop in this shape needs.
fn shape_need(scale: ShapeScale, colorway: Colorway, color_at: Size) -> ShapeNeed? {
  require color_at < scale.steps.size
  claim (result is none) == scale.has_room(color_at, colorway.photo)
  claim if result is some(need) {
    need.shape == scale.shape.name and need.points_to(scale.setter, colorway.color)
  }

  claim every mended: Photo {
    if is_mended(colorway.photo, mended) {
      scale.has_room(color_at, mended) == match result {
        none => true
        some(need) => is_extended(colorway.photo, mended, need.extend)
          and is_retouched(colorway.photo, mended, need.retouch)
      }
    }
  }

  Colorway { color, photo } = colorway
  ShapeScale { shape, steps, setter } = scale
  frame = frame_at(shape.layout, photo, steps[color_at])
  extend = overhang(photo, frame)
  retouch = photo.exclude.filter_map(area => part_in_frame(area, frame))
  if extend == Extension {} and retouch.is_empty() { return none }
  widened_to_match = steps[color_at] > steps_alone(shape.layout, photo)
  matched_to = if widened_to_match and setter != color { setter } else { none }
  ShapeNeed { shape: shape.name, extend, retouch, widened_to_match, matched_to }
}

fn overhang(photo: Photo, frame: Frame) -> Extension {
  Extension {
    left: max(-frame.x, 0),
    top: max(-frame.y, 0),
    right: max(frame.x + frame.width - photo.width, 0),
    bottom: max(frame.y + frame.height - photo.height, 0),
  }
}

fn part_in_frame(area: Rect, frame: Frame) -> Rect? {
  claim every x: Int {
    every y: Int {
      (result is some(part) and part.has_pixel(x, y))
        == (area.has_pixel(x, y)
          and frame.x <= x < frame.x + frame.width
          and frame.y <= y < frame.y + frame.height)
    }
  }

  (left, top) = (max(area.x, frame.x), max(area.y, frame.y))
  right = min(area.right(), frame.x + frame.width)
  bottom = min(area.bottom(), frame.y + frame.height)
  if left >= right or top >= bottom { return none }
  Rect { x: left, y: top, width: right - left, height: bottom - top }
}

fn Extension.covering(self, other: Extension) -> Extension {
  Extension {
    left: max(@left, other.left),
    top: max(@top, other.top),
    right: max(@right, other.right),
    bottom: max(@bottom, other.bottom),
  }
}
