// How a set of crops is shown. The art director and the storefront get it in the same form, so what
// was reviewed is what's served.
import ./crop_set { CropSet }
import ./geometry { Length, Rect }
import ./names { Name }
import ./photo { Colorway, ImageRef }

pub data ColorCrops {
  color: Name,
  image: ImageRef,
  width: Length,
  height: Length,
  crops: Map<Text, Rect>,  // By the name of the shape.
}

// Each of the set's colors is there once, with its own image, and with its own crop under each
// shape's name and no other.
pub spec fn shows_set(colors: [ColorCrops], set: CropSet) -> Bool {
  colors.size == set.colorways.size
    and every color_at in 0..colors.size { shows_color(colors[color_at], set, color_at) }
}

spec fn shows_color(shown: ColorCrops, set: CropSet, color_at: Int) -> Bool {
  Colorway { color, photo } = set.colorways.get(color_at) else return false
  shown.color == color
    and (shown.image, shown.width, shown.height) == (photo.image, photo.width, photo.height)
    and shown.crops.size == set.shapes.size
    and every shape_at, shape in set.shapes {
      shown.crops.get(shape.name) == set.crops[shape_at][color_at]
    }
}

// Whether the two are shown in just the same way, though their markings or the shapes that they
// left out may differ.
pub fn look_alike(first: CropSet, second: CropSet) -> Bool {
  first.shapes == second.shapes and crops_by_color(first) == crops_by_color(second)
}

pub fn crops_by_color(set: CropSet) -> List<ColorCrops> {
  claim shows_set(result, set)

  List.filled_by(set.colorways.size, color_at => crops_of_color(set, color_at))
}

fn crops_of_color(set: CropSet, color_at: Size) -> ColorCrops {
  require color_at < set.colorways.size
  claim shows_color(result, set, color_at)

  var crops = Map<Text, Rect>()
  for shape_at, shape in set.shapes {
    invariant every left in shape_at..set.shapes.size { not crops.has(set.shapes[left].name) }

    crops[shape.name] = set.crops[shape_at][color_at]
  }

  Colorway { color, photo } = set.colorways[color_at]
  ColorCrops { color, image: photo.image, width: photo.width, height: photo.height, crops }
}
