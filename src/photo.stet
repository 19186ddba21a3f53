// What a retoucher submits. The service never sees the pixels.
import json { Json }
import ./geometry { Length, Rect }
import ./names { Name }

pub const max_colors = 100
pub const max_exclusions = 50

// The retailer's own reference to one version of an image file, such as its URL.
pub type ImageRef = Text where 1 <= it.size <= 1_000
pub type Exclusions = List<Rect> where it.size <= max_exclusions

pub data Photo {
  image: ImageRef,
  width: Length,
  height: Length,
  product: Rect,
  baseline: Rect,  // The part of the product that it stands on. Its lower edge is the line.
  exclude: Exclusions = [],
}
  where product.is_within(width, height), "the product must be inside the image",
    product.contains(baseline), "the baseline must be inside the product",
    exclude.all(area => area.is_within(width, height)), "an excluded area must be inside the image",
    exclude.all(area => not area.overlaps(product)), "an excluded area can't overlap the product"

pub Photo is Json

// The product's longer side, since a pixel's slip in the marking matters least there.
pub fn Photo.product_size(self) -> Length { max(@product.width, @product.height) }

// Whether the two name the same image, but at different sizes.
pub fn Photo.contradicts(self, other: Photo) -> Bool {
  (@width, @height) != (other.width, other.height) and @image == other.image
}

// One color of a product.
pub data Colorway { color: Name, photo: Photo }
pub Colorway is Json

// Requests and replies pick a color by its name.
pub spec fn have_distinct_colors(colorways: [Colorway]) -> Bool {
  every i in 0..colorways.size {
    every j in 0..i { colorways[i].color != colorways[j].color }
  }
}

// Colors may share an image. But a file has one size, so if they disagree about that, some of their
// crops would be cut from the wrong pixels.
pub fn have_one_size_per_image(colorways: [Colorway]) -> Bool {
  colorways.all(one => {
    colorways.all(other => {
      (one.photo.width == other.photo.width and one.photo.height == other.photo.height)
        or one.photo.image != other.photo.image
    })
  })
}
