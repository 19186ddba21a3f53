// The shapes that the storefront shows a photo in. Positions are in thousandths of the crop's width
// or height, so that they hold at any size.
import json { Json }
import ./names { Name }

pub const max_shapes = 20
pub const max_labels = 10

pub type Thousandths = Int where 0 <= it <= 1000
pub type RatioTerm = Int where 1 <= it <= 10_000

pub data Ratio { width: RatioTerm, height: RatioTerm }

// A crop's sides are whole multiples of its ratio's terms, so lowest terms allow the most sizes.
pub fn Ratio.in_lowest_terms(self) -> Ratio {
  claim result.width * @height == result.height * @width

  divisor = @width.gcd(@height)
  Ratio { width: @width / divisor, height: @height / divisor }
}

pub data Area { left: Thousandths, top: Thousandths, right: Thousandths, bottom: Thousandths }
  where left < right and top < bottom, "an area must have left < right and top < bottom"

fn Area.overlaps(self, other: Area) -> Bool {
  @left < other.right and other.left < @right and @top < other.bottom and other.top < @bottom
}

pub type Labels = List<Area> where it.size <= max_labels

pub data Layout {
  ratio: Ratio,
  product_area: Area,     // The product is centered between its sides, and never leaves it.
  baseline: Thousandths,  // How far down the product's baseline goes.
  labels: Labels = [],
}
  where product_area.top < baseline < product_area.bottom,
    "the baseline must be between the top and the bottom of the product area",
    labels.all(label => not label.overlaps(product_area)), "a label can't overlap the product area"

pub Layout is Json

pub data Shape { name: Name, layout: Layout }
pub Shape is Json

// A new store begins with these. Changing them would change the shapes of any store that hasn't
// saved its own.
pub const starting_shapes: List<Shape> = [
  Shape {
    name: "square",
    layout: Layout {
      ratio: Ratio { width: 1, height: 1 },
      product_area: Area { left: 100, top: 100, right: 900, bottom: 950 },
      baseline: 900,
    },
  },
  Shape {
    name: "tall",
    layout: Layout {
      ratio: Ratio { width: 2, height: 3 },
      product_area: Area { left: 100, top: 150, right: 900, bottom: 950 },
      baseline: 900,
      labels: [Area { left: 600, top: 30, right: 950, bottom: 120 }],
    },
  },
  Shape {
    name: "banner",
    layout: Layout {
      ratio: Ratio { width: 3, height: 1 },
      product_area: Area { left: 250, top: 100, right: 750, bottom: 950 },
      baseline: 900,
      labels: [Area { left: 780, top: 100, right: 970, bottom: 350 }],
    },
  },
]

expect Ratio { width: 1920, height: 1080 }.in_lowest_terms() == Ratio { width: 16, height: 9 }
