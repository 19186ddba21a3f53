// Values that the tests of several modules use.
import ./geometry { Coordinate, Length, Rect }
import ./photo { Colorway, Photo }
import ./shape { Area, Layout, Ratio, starting_shapes }

pub fn rect(x: Coordinate, y: Coordinate, width: Length, height: Length) -> Rect {
  Rect { x, y, width, height }
}

// A photo of a product that stands on its own lowest row.
pub fn photo_of(width: Length, height: Length, product: Rect, image: Str = "a.jpg") -> Photo {
  baseline = Rect { ..product, y: product.bottom() - 1, height: 1 }
  Photo { image, width, height, product, baseline }
}

// It has plenty of background on every side.
pub fn roomy_photo(image: Str = "a.jpg") -> Photo {
  photo_of(4000, 3000, rect(1700, 1000, 600, 750), image)
}

pub fn square() -> Layout { starting_shapes[0].layout }
pub fn tall() -> Layout { starting_shapes[1].layout }
pub fn banner() -> Layout { starting_shapes[2].layout }

// The product area is as small as one can be.
pub fn cramped() -> Layout {
  product_area = Area { left: 0, top: 0, right: 1, bottom: 2 }
  Layout { ratio: Ratio { width: 1, height: 1 }, product_area, baseline: 1 }
}

pub fn colorways_of(photos: [Photo]) -> List<Colorway> {
  List.filled_by(photos.size, i => Colorway { color: "c{i}", photo: photos[i] })
}
