// Where a crop goes around one product. A crop's size is counted in steps: one of n steps is n
// times its ratio's width by n times its ratio's height, so its proportions are always exact.
import ./geometry { Rect, max_image_side }
import ./photo { Photo }
import ./shape { Area, Layout, RatioTerm, exact_sizes_are_multiples }

// Any product fits any layout at this many steps for each pixel of its longer side: the narrowest
// product area is one thousandth of the crop, and rounding can take up one more pixel.
const ample_steps_per_pixel = 2000
pub const max_steps = ample_steps_per_pixel * max_image_side

pub type Steps = Int where 1 <= it <= max_steps

pub spec fn ample_steps(photo: Photo) -> Int { ample_steps_per_pixel * photo.product_size() }

// A crop that may reach past the edges of its image.
pub data Frame { x: Int, y: Int, width: Int, height: Int }

pub spec fn Frame.encloses(self, other: Frame) -> Bool {
  @x <= other.x
    and other.x + other.width <= @x + @width
    and @y <= other.y
    and other.y + other.height <= @y + @height
}

// The frame has the layout's proportions. The middle of the product is as near as it can be to the
// middle of the product area, or to its right in a tie, and its baseline is less than a pixel above
// the layout's. So each size of frame has just one position.
pub spec fn is_in_position(layout: Layout, photo: Photo, frame: Frame) -> Bool {
  (area, product) = (layout.product_area, photo.product)
  off_center =
    1000 * (2 * (product.x - frame.x) + product.width) - frame.width * (area.left + area.right)
  off_baseline =
    frame.height * layout.baseline - 1000 * (photo.baseline.y + photo.baseline.height - frame.y)
  frame.width * layout.ratio.height == frame.height * layout.ratio.width
    and -1000 < off_center <= 1000
    and 0 <= off_baseline < 1000
}

pub fn frame_at(layout: Layout, photo: Photo, steps: Steps) -> Frame {
  claim is_in_position(layout, photo, result)

  (width, height) = (steps * layout.ratio.width, steps * layout.ratio.height)
  area = layout.product_area
  left_of_product =
    (width * (area.left + area.right) - 1000 * (photo.product.width - 1)).floor_div(2000)
  above_baseline = height * layout.baseline / 1000
  Frame {
    x: photo.product.x - left_of_product,
    y: photo.baseline.bottom() - above_baseline,
    width,
    height,
  }
}

// How many steps a frame has, if it has the layout's proportions.
pub spec fn Frame.steps(self, layout: Layout) -> Int { @width / layout.ratio.width }

// So trying each number of steps tries every crop that's in position.
pub proof fn no_frame_is_missed(layout: Layout, photo: Photo, frame: Frame) {
  require layout.ratio.is_in_lowest_terms(), is_in_position(layout, photo, frame)
  require 1 <= frame.width <= max_image_side
  claim 1 <= frame.steps(layout) <= max_steps
  claim frame.height == frame.steps(layout) * layout.ratio.height
  claim frame == frame_at(layout, photo, frame.steps(layout))

  exact_sizes_are_multiples(layout.ratio, frame.width, frame.height)
}

// The pixel in that column and row of the image is wholly inside that area of the frame.
spec fn covers_pixel(area: Area, frame: Frame, x: Int, y: Int) -> Bool {
  (column, row) = (x - frame.x, y - frame.y)
  area.left * frame.width <= 1000 * column
    and 1000 * (column + 1) <= area.right * frame.width
    and area.top * frame.height <= 1000 * row
    and 1000 * (row + 1) <= area.bottom * frame.height
}

// An area is a rectangle, so it covers the product if it covers two opposite corners.
pub spec fn covers_product(area: Area, frame: Frame, product: Rect) -> Bool {
  covers_pixel(area, frame, product.x, product.y)
    and covers_pixel(area, frame, product.x + product.width - 1, product.y + product.height - 1)
}

pub fn fits_at(layout: Layout, photo: Photo, steps: Steps) -> Bool {
  claim result == covers_product(layout.product_area, frame_at(layout, photo, steps), photo.product)

  frame = frame_at(layout, photo, steps)
  (area, product) = (layout.product_area, photo.product)
  frame.width * area.left <= 1000 * (product.x - frame.x)
    and 1000 * (product.right() - frame.x) <= frame.width * area.right
    and frame.height * area.top <= 1000 * (product.y - frame.y)
    and 1000 * (product.bottom() - frame.y) <= frame.height * area.bottom
}

// Returns the fewest steps, from `at_least` up, at which the product fits. With rounding, it can
// fit at one size and not at the next, so this tries each size that isn't plainly too small.
pub fn tightest_fit(layout: Layout, photo: Photo, at_least: Steps) -> Steps {
  proved require at_least <= ample_steps(photo)
  claim at_least <= result <= ample_steps(photo) and fits_at(layout, photo, result)
  claim every steps: Steps {
    if at_least <= steps < result { not fits_at(layout, photo, steps) }
  }

  proof always_fits(layout, photo, ample_steps(photo))
  var steps = max(at_least, fewest_possible_steps(layout, photo))
  while not fits_at(layout, photo, steps) {
    invariant at_least <= steps <= ample_steps(photo)
    decreases ample_steps(photo) - steps

    steps += 1
  }

  steps
}

fn fewest_possible_steps(layout: Layout, photo: Photo) -> Int {
  claim every steps: Steps {
    if fits_at(layout, photo, steps) { result <= steps }
  }

  (area, ratio, product) = (layout.product_area, layout.ratio, photo.product)
  above = photo.baseline.bottom() - product.y
  below = product.bottom() - photo.baseline.bottom() - 1  // Rounding can lift it by up to a pixel.
  for_width = steps_to_span(product.width, ratio.width, area.right - area.left)
  for_above = steps_to_span(above, ratio.height, layout.baseline - area.top)
  for_below = steps_to_span(below, ratio.height, area.bottom - layout.baseline)
  max(for_width, max(for_above, for_below))
}

// How many steps a crop needs for that many thousandths of one side to span `pixels`.
fn steps_to_span(pixels: Int, pixels_per_step: RatioTerm, thousandths: Int) -> Int {
  require thousandths > 0
  claim every steps: Steps {
    if 1000 * pixels <= steps * pixels_per_step * thousandths { result <= steps }
  }

  (1000 * pixels).ceil_div(pixels_per_step * thousandths)
}

// A frame of more steps takes in all that one of fewer does.
pub proof fn frames_nest(layout: Layout, photo: Photo, fewer: Steps, more: Steps) {
  require fewer <= more
  claim frame_at(layout, photo, more).encloses(frame_at(layout, photo, fewer))

  across = layout.product_area.left + layout.product_area.right
  mul_monotonic(fewer * layout.ratio.width, more * layout.ratio.width, 2000 - across)
  mul_monotonic(fewer * layout.ratio.height, more * layout.ratio.height, 1000 - layout.baseline)
}

proof fn always_fits(layout: Layout, photo: Photo, steps: Steps) {
  require steps == ample_steps(photo)
  claim fits_at(layout, photo, steps)
}
