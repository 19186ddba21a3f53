// Choosing crop sizes that show every color of a product at a matching scale. The photos may differ
// in resolution and in how close the camera was.
import ./framing { Steps, ample_steps, fits_at, max_steps, tightest_fit }
import ./names { Name }
import ./photo { Colorway, Photo }
import ./shape { Layout }

// The first product's share of its crop is at most 1% more than the second's. The two crops can be
// measured in any one unit.
pub spec fn looks_no_larger(
  first: Photo,
  first_crop: Int,
  second: Photo,
  second_crop: Int,
) -> Bool {
  100 * max(first.product.width, first.product.height) * second_crop
    <= 101 * max(second.product.width, second.product.height) * first_crop
}

pub proof fn matches_in_any_unit(
  first: Photo,
  first_crop: Int,
  second: Photo,
  second_crop: Int,
  unit: Int,
) {
  require unit > 0
  claim looks_no_larger(first, first_crop * unit, second, second_crop * unit)
    == looks_no_larger(first, first_crop, second, second_crop)
}

// With these sizes of crop, each color fits the layout, and they all match.
pub spec fn are_acceptable(layout: Layout, colorways: [Colorway], steps: [Steps]) -> Bool {
  steps.size == colorways.size
    and every i in 0..steps.size { fits_at(layout, colorways[i].photo, steps[i]) }
    and every i in 0..steps.size {
      every j in 0..steps.size {
        looks_no_larger(colorways[i].photo, steps[i], colorways[j].photo, steps[j])
      }
    }
}

// No acceptable choice has a smaller crop for any color.
pub spec fn are_tightest(layout: Layout, colorways: [Colorway], steps: [Steps]) -> Bool {
  steps.size == colorways.size and every other: List<Steps> {
    if are_acceptable(layout, colorways, other) {
      every i in 0..steps.size { steps[i] <= other[i] }
    }
  }
}

// The size of crop that a color would get if there were no others to match.
pub fn steps_alone(layout: Layout, photo: Photo) -> Steps { tightest_fit(layout, photo, 1) }

// Returns the size of each color's crop. Each starts as tight as it can be, and only widens as far
// as another color forces it to. Widening one may overshoot, since steps are whole, so this repeats
// until none has to.
pub fn matching_steps(layout: Layout, colorways: [Colorway]) -> List<Steps> {
  claim are_acceptable(layout, colorways, result)
  claim are_tightest(layout, colorways, result)
  claim terminates
  claim never panics

  var steps: List<Steps> = colorways.map(colorway => steps_alone(layout, colorway.photo))
  loop {
    invariant are_tightest(layout, colorways, steps)
    invariant every i in 0..steps.size { steps[i] <= ample_steps(colorways[i].photo) }
    decreases steps.sum(one => max_steps - one)

    smallest = find_smallest_looking(colorways, steps) else return steps
    (smallest_photo, smallest_steps) = (colorways[smallest].photo, steps[smallest])
    widened: List<Steps> = List.filled_by(steps.size, i => {
      photo = colorways[i].photo
      tightest_fit(
        layout,
        photo,
        max(steps[i], steps_to_match(photo, smallest_photo, smallest_steps)),
      )
    })

    if widened == steps { return steps }
    proof room_shrinks(steps, widened)
    steps = widened
  }
}

proof fn room_shrinks(before: [Steps], after: [Steps]) {
  require before.size == after.size, every i in 0..before.size { before[i] <= after[i] }
  claim before == after
    or 0 <= after.sum(one => max_steps - one) < before.sum(one => max_steps - one)

  if before.size > 0 { room_shrinks(before[1..], after[1..]) }
}

// Returns the color that the others are widened to match, or none if there are no colors.
pub fn scale_setter(layout: Layout, colorways: [Colorway]) -> Name? {
  claim (result is none) == colorways.is_empty()
  claim if result is some(color) {
    any at, colorway in colorways {
      colorway.color == color and sets_scale(layout, colorways, at)
    }
  }

  alone: List<Steps> = colorways.map(colorway => steps_alone(layout, colorway.photo))
  colorways[try find_smallest_looking(colorways, alone)].color
}

// That color's product fills the smallest share of the crop that it would get alone, and no earlier
// color's ties with it.
spec fn sets_scale(layout: Layout, colorways: [Colorway], at: Int) -> Bool {
  photo = colorways.get(at)?.photo else return false
  every other_at, other in colorways {
    share = max(photo.product.width, photo.product.height) * tightest_fit(layout, other.photo, 1)
    other_share =
      max(other.photo.product.width, other.photo.product.height) * tightest_fit(layout, photo, 1)
    if other_at < at { share < other_share } else { share <= other_share }
  }
}

// Returns the position of the first color whose product looks smallest in its crop.
fn find_smallest_looking(colorways: [Colorway], steps: [Steps]) -> Size? {
  require steps.size == colorways.size
  claim (result is none) == steps.is_empty()
  claim if result is some(smallest) {
    smallest < steps.size and every i in 0..steps.size {
      steps[i] * colorways[smallest].photo.product_size()
        <= steps[smallest] * colorways[i].photo.product_size()
    }
  }

  claim if result is some(smallest) {
    every i in 0..smallest {
      steps[i] * colorways[smallest].photo.product_size()
        < steps[smallest] * colorways[i].photo.product_size()
    }
  }

  if steps.is_empty() { return none }
  var smallest = 0
  for at in 1..steps.size {
    invariant every i in 0..at {
      steps[i] * colorways[smallest].photo.product_size()
        <= steps[smallest] * colorways[i].photo.product_size()
    }

    if steps[at] * colorways[smallest].photo.product_size()
        > steps[smallest] * colorways[at].photo.product_size() {
      smallest = at
    }
  }

  smallest
}

// The fewest steps at which `photo`'s product looks no more than 1% larger than the other's.
fn steps_to_match(photo: Photo, other: Photo, other_steps: Steps) -> Int {
  claim every steps: Steps {
    looks_no_larger(photo, steps, other, other_steps) == (result <= steps)
  }

  claim if other_steps <= ample_steps(other) { result <= ample_steps(photo) }

  (100 * photo.product_size() * other_steps).ceil_div(101 * other.product_size())
}
