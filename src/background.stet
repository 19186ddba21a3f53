// Explaining how much background a product's photos lack.
import json { Json }
import ./crop_set { has_background_for }
import ./framing { Frame, frame_at, tightest_fit }
import ./geometry { Rect }
import ./names { Name }
import ./photo { Colorway, ImageRef, Photo }
import ./scale { matching_steps }
import ./shape { Shape }

// Pixels to add on each side of an image.
pub data Extension { left: Int = 0, top: Int = 0, right: Int = 0, bottom: Int = 0 }

// What one photo lacks for one shape.
pub data ShapeNeed {
  shape: Name,
  extend: Extension,
  retouch: List<Rect>,     // The parts of excluded areas that have to become background.
  widened_to_match: Bool,  // This color would take a smaller crop if it weren't for the others.
}

// What one photo lacks. Its `extend` is enough for all of the shapes.
pub data ColorNeed { color: Name, image: ImageRef, extend: Extension, shapes: List<ShapeNeed> }
pub ColorNeed is Json

// Lists only the colors, and the shapes, that lack something.
pub fn needs(shapes: [Shape], colorways: [Colorway]) -> List<ColorNeed> {
  var colors = colorways.map((Colorway { color, photo }) => {
    ColorNeed { color, image: photo.image, extend: Extension {}, shapes: [] }
  })

  for shape in shapes {
    for at, steps in matching_steps(shape.layout, colorways) {
      photo = colorways[at].photo
      frame = frame_at(shape.layout, photo, steps)
      (extend, retouch) = lack(photo, frame) else continue
      widened_to_match = steps > tightest_fit(shape.layout, photo, 1)
      colors[at].extend = colors[at].extend.covering(extend)
      colors[at].shapes.push(ShapeNeed { shape: shape.name, extend, retouch, widened_to_match })
    }
  }

  colors.retain(color => not color.shapes.is_empty())
  colors
}

// Returns what to add to the photo and what to retouch in it, or none if it has all that this frame
// needs.
fn lack(photo: Photo, frame: Frame) -> (Extension, List<Rect>)? {
  require frame.width > 0, frame.height > 0
  claim (result is none) == has_background_for(photo, frame)

  extend = overhang(photo, frame)
  retouch = photo.exclude.filter_map(area => part_in_frame(area, frame))
  if extend == Extension {} and retouch.is_empty() { return none }
  (extend, retouch)
}

fn overhang(photo: Photo, frame: Frame) -> Extension {
  Extension {
    left: max(-frame.x, 0),
    top: max(-frame.y, 0),
    right: max(frame.x + frame.width - photo.width, 0),
    bottom: max(frame.y + frame.height - photo.height, 0),
  }
}

fn part_in_frame(area: Rect, frame: Frame) -> Rect? {
  claim every x: Int {
    every y: Int {
      (result is some(part) and part.has_pixel(x, y))
        == (area.has_pixel(x, y)
          and frame.x <= x < frame.x + frame.width
          and frame.y <= y < frame.y + frame.height)
    }
  }

  (left, top) = (max(area.x, frame.x), max(area.y, frame.y))
  right = min(area.right(), frame.x + frame.width)
  bottom = min(area.bottom(), frame.y + frame.height)
  if left >= right or top >= bottom { return none }
  Rect { x: left, y: top, width: right - left, height: bottom - top }
}

fn Extension.covering(self, other: Extension) -> Extension {
  Extension {
    left: max(@left, other.left),
    top: max(@top, other.top),
    right: max(@right, other.right),
    bottom: max(@bottom, other.bottom),
  }
}
