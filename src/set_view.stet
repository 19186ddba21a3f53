// How a set of crops is shown. The art director and the storefront get it in the same form, so what
// was reviewed is what's served.
import ./crop_set { CropSet }
import ./geometry { Length, Rect }
import ./names { Name }
import ./photo { ImageRef }

pub data ColorCrops {
  color: Name,
  image: ImageRef,
  width: Length,
  height: Length,
  crops: Map<Text, Rect>,  // By the name of the shape.
}

pub fn crops_by_color(set: CropSet) -> List<ColorCrops> {
  List.filled_by(set.colorways.size, color_at => {
    var crops = Map<Text, Rect>()
    for shape_at, shape in set.shapes { crops[shape.name] = set.crops[shape_at][color_at] }

    (color, photo) = (set.colorways[color_at].color, set.colorways[color_at].photo)
    ColorCrops { color, image: photo.image, width: photo.width, height: photo.height, crops }
  })
}
