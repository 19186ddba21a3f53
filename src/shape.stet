// The shapes that the storefront shows a photo in. Positions are in thousandths of the crop's width
// or height, so that they hold at any size.
part proofs/shape

import json { Json }
import server/store
import ./names { Name }

pub const max_shapes = 20
pub const max_labels = 10
pub const max_shorter_term = 25

pub type Thousandths = Int where 0 <= it <= 1000
pub type RatioTerm = Int where 1 <= it <= 10_000

pub data Ratio { width: RatioTerm, height: RatioTerm }

pub spec fn Ratio.is_in_lowest_terms(self) -> Bool { @width.gcd(@height) == 1 }

// A crop's sides are whole multiples of its ratio's terms, so lowest terms allow the most sizes.
pub fn Ratio.in_lowest_terms(self) -> Ratio {
  claim result.width * @height == result.height * @width
  claim result.is_in_lowest_terms()

  divisor = @width.gcd(@height)
  lowest = Ratio { width: @width / divisor, height: @height / divisor }

  // Any factor that's left would make a greater common divisor than the greatest.
  spec common = lowest.width.gcd(lowest.height)
  prove divisor % (common * divisor) == 0
  lowest
}

// So counting a crop's size in multiples of its ratio misses no size that has exact proportions.
pub proof fn exact_sizes_are_multiples(ratio: Ratio, width: Int, height: Int) {
  require ratio.is_in_lowest_terms(), width * ratio.height == height * ratio.width
  claim width == width / ratio.width * ratio.width
  claim height == width / ratio.width * ratio.height

  spec steps = common_multiplier(ratio.width, ratio.height, width, height)
}

// Finds it by Euclid's algorithm.
spec fn common_multiplier(a: RatioTerm, b: RatioTerm, width: Int, height: Int) -> Int {
  require a.gcd(b) == 1, width * b == height * a
  claim width == result * a and height == result * b
  decreases a + b

  if a == b { return width }
  if a < b { return common_multiplier(a, b - a, width, height - width) }
  common_multiplier(a - b, b, width - height, height)
}

pub fn Ratio.shorter(self) -> RatioTerm { min(@width, @height) }
pub fn Ratio.longer(self) -> RatioTerm { max(@width, @height) }

// Large terms leave so few sizes of crop that colors only match once their crops are huge.
pub fn Ratio.is_too_fine(self) -> Bool {
  proved require @is_in_lowest_terms()

  @shorter() > max_shorter_term
}

// Returns the closest ratio that isn't too fine, going by the longer side over the shorter.
pub fn Ratio.nearest_allowed(self) -> Ratio {
  proved require @shorter() > max_shorter_term
  claim result.is_in_lowest_terms() and not result.is_too_fine()
  claim if @width >= @height {
    result.width >= result.height
  } else {
    result.width <= result.height
  }

  claim every other: Ratio {
    if other.width <= max_shorter_term or other.height <= max_shorter_term {
      is_preferred(self, result, other)
    }
  }

  var nearest = @rounded_to(1)
  for shorter in 2..max_shorter_term + 1 {
    invariant nearest.shorter() < shorter and nearest == @rounded_to(nearest.shorter())
    invariant every other: Ratio {
      if other.shorter() < shorter { is_preferred(self, nearest, other) }
    }

    candidate = @rounded_to(shorter)
    proof preference_is_transitive(self, candidate, nearest)
    proof preference_is_transitive(self, nearest, candidate)
    if @miss(candidate) * nearest.shorter() < @miss(nearest) * shorter { nearest = candidate }
  }

  proof lowest_terms_are_preferred(self, nearest)
  nearest
}

// The closest ratio with that shorter term, turned the same way. A half is rounded down.
fn Ratio.rounded_to(self, shorter: RatioTerm) -> Ratio {
  proved require shorter <= @shorter()
  claim result.shorter() == shorter
  claim every other: Ratio {
    if other.shorter() == shorter { is_preferred(self, result, other) }
  }

  longer = (2 * @longer() * shorter + @shorter() - 1) / (2 * @shorter())
  if @width >= @height {
    Ratio { width: longer, height: shorter }
  } else {
    Ratio { width: shorter, height: longer }
  }
}

// How far apart the two are, times both of their shorter terms.
fn Ratio.miss(self, other: Ratio) -> Int {
  (@longer() * other.shorter() - other.longer() * @shorter()).abs()
}

// `first` is closer than `second` to what was asked for, or is as close and has no larger terms.
spec fn is_preferred(asked: Ratio, first: Ratio, second: Ratio) -> Bool {
  (long, short) = (max(asked.width, asked.height), min(asked.width, asked.height))
  (first_long, first_short) = (max(first.width, first.height), min(first.width, first.height))
  (second_long, second_short) = (max(second.width, second.height), min(second.width, second.height))
  first_off = (long * first_short - first_long * short).abs() * second_short
  second_off = (long * second_short - second_long * short).abs() * first_short
  (first_off, first_short, first_long) <= (second_off, second_short, second_long)
}

pub data Area { left: Thousandths, top: Thousandths, right: Thousandths, bottom: Thousandths }
  where left < right and top < bottom, "an area must have left < right and top < bottom"

fn Area.overlaps(self, other: Area) -> Bool {
  @left < other.right and other.left < @right and @top < other.bottom and other.top < @bottom
}

pub type Labels = List<Area> where it.size <= max_labels

pub data Layout {
  ratio: Ratio,
  product_area: Area,     // The product is centered between its sides, and never leaves it.
  baseline: Thousandths,  // How far down the product's baseline goes.
  labels: Labels = [],
}
  where product_area.top < baseline < product_area.bottom,
    "the baseline must be between the top and the bottom of the product area",
    labels.all(label => not label.overlaps(product_area)), "a label can't overlap the product area"

pub Layout is Json

pub type Shape { pub readonly name: Name, pub readonly layout: Layout }
  claim @layout.ratio.is_in_lowest_terms()

pub Shape is Equal, Json, store.Row

pub fn Shape.new(name: Name, layout: Layout) -> Shape {
  claim result.name == name and result.layout == Layout { ..layout, ratio: result.layout.ratio }
  claim result.layout.ratio.width * layout.ratio.height
    == result.layout.ratio.height * layout.ratio.width

  Shape { name, layout: Layout { ..layout, ratio: layout.ratio.in_lowest_terms() } }
}

// Requests and replies pick a shape by its name.
pub fn have_distinct_names(shapes: [Shape]) -> Bool {
  every i in 0..shapes.size {
    every j in 0..i { shapes[i].name != shapes[j].name }
  }
}

// A new store begins with these. Changing them would change the shapes of any store that hasn't
// saved its own.
pub const starting_shapes: List<Shape> = [
  Shape {
    name: "square",
    layout: Layout {
      ratio: Ratio { width: 1, height: 1 },
      product_area: Area { left: 100, top: 100, right: 900, bottom: 950 },
      baseline: 900,
    },
  },
  Shape {
    name: "tall",
    layout: Layout {
      ratio: Ratio { width: 2, height: 3 },
      product_area: Area { left: 100, top: 150, right: 900, bottom: 950 },
      baseline: 900,
      labels: [Area { left: 600, top: 30, right: 950, bottom: 120 }],
    },
  },
  Shape {
    name: "banner",
    layout: Layout {
      ratio: Ratio { width: 3, height: 1 },
      product_area: Area { left: 250, top: 100, right: 750, bottom: 950 },
      baseline: 900,
      labels: [Area { left: 780, top: 100, right: 970, bottom: 350 }],
    },
  },
]

expect Ratio { width: 1920, height: 1080 }.in_lowest_terms() == Ratio { width: 16, height: 9 }

test "a shape is made in lowest terms, and can't be read in any others" {
  shape =
    Shape("wide", Layout { ..starting_shapes[0].layout, ratio: Ratio { width: 10, height: 4 } })
  text = json.encode(shape)
  expect text.contains(`"ratio":{"width":5,"height":2}`) and json.try_decode<Shape>(text) == shape
  expect json.try_decode<Shape>(text.replace(`"height":2`, `"height":10`)) is none
}
