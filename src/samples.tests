// Values that the tests of several modules use.
import ./geometry { Coordinate, Length, Rect }
import ./photo { Colorway, Photo }
import ./shape { Area, Layout, Ratio, starting_shapes }

pub fn rect(x: Coordinate, y: Coordinate, width: Length, height: Length) -> Rect {
  Rect { x, y, width, height }
}

// The baseline is the product's bottom 10 pixels, or all of a product that's shorter.
pub fn photo_of(width: Length, height: Length, product: Rect, image: Str = "a.jpg") -> Photo {
  rows = min(product.height, 10)
  baseline = Rect { ..product, y: product.bottom() - rows, height: rows }
  Photo { image, width, height, product, baseline }
}

// The usual photo, with its product's top left corner at that place.
fn photo_at(x: Coordinate, y: Coordinate, image: Str) -> Photo {
  photo_of(4000, 3000, rect(x, y, 600, 800), image)
}

// These are named for what they lack in the starting shapes. A roomy photo lacks nothing.
pub fn roomy_photo(image: Str = "a.jpg") -> Photo { photo_at(1700, 1000, image) }
pub fn short_for_banner(image: Str = "a.jpg") -> Photo { photo_at(600, 1000, image) }
pub fn short_for_tall_and_banner(image: Str) -> Photo { photo_at(600, 150, image) }

pub fn too_large_for_banner(image: Str) -> Photo {
  photo_of(60_000, 60_000, rect(20_000, 15_000, 20_000, 30_000), image)
}

// These are all roomy, and differ in their crops as well as in their images.
pub const one_jpg = photo_at(1700, 1000, "one.jpg")
pub const two_jpg = photo_at(1800, 1000, "two.jpg")
pub const three_jpg = photo_at(1900, 1000, "three.jpg")

// This is one.jpg, cut down so that the banner that was released for it would run off it.
pub const narrowed_one_jpg = Photo { ..one_jpg, width: 3000 }

// With so few colors, generated steps often name the same one.
pub type Hue = red | blue | green

pub fn square() -> Layout { starting_shapes[0].layout }
pub fn tall() -> Layout { starting_shapes[1].layout }
pub fn banner() -> Layout { starting_shapes[2].layout }

// The product area is as small as one can be.
pub fn cramped() -> Layout {
  product_area = Area { left: 0, top: 0, right: 1, bottom: 2 }
  Layout { ratio: Ratio { width: 1, height: 1 }, product_area, baseline: 1 }
}

pub fn colorways_of(photos: [Photo]) -> List<Colorway> {
  List.filled_by(photos.size, i => Colorway { color: "c{i}", photo: photos[i] })
}
