import ./geometry { Length }
import ./samples { colorways_of, cramped, photo_of, rect, square }
import ./shape { Ratio }

fn steps_for(layout: Layout, product_sizes: [(Length, Length)]) -> List<Steps> {
  photos =
    product_sizes.map(((width, height)) => photo_of(width, height, rect(0, 0, width, height)))
  matching_steps(layout, colorways_of(photos))
}

test "a photo with twice the resolution gets twice the crop" {
  expect steps_for(square(), [(600, 800), (1200, 1600)]) == [1000, 2000]
}

test "the color that needs the most room sets the scale, whatever the order" {
  layout = Layout { ..square(), baseline: 500 }  // The product gets 80% across and 40% down.
  expect steps_for(layout, [(800, 400), (800, 600)]) == [1486, 1500]
  expect steps_for(layout, [(800, 600), (800, 400)]) == [1500, 1486]
}

test "coarse steps widen the crops only until they match" {
  layout = Layout { ..square(), ratio: Ratio { width: 191, height: 100 } }
  expect steps_for(layout, [(600, 795), (600, 800)]) == [10, 10]
  expect steps_for(layout, [(600, 800), (600, 840)]) == [17, 18]
}

test "an allowed ratio can still widen small products" {
  sizes: List<(Length, Length)> = [(600, 790), (600, 793), (600, 796), (600, 799), (600, 843)]
  layout = Layout { ..square(), ratio: Ratio { width: 26, height: 25 } }
  expect steps_for(layout, sizes).max() == 1950 / 25
  expect steps_for(square(), sizes).max() == 1055
}

test "small products can be widened to over twice their crop's height at 21:11" {
  sizes: List<(Length, Length)> = [(200, 255), (200, 258), (200, 261), (200, 264), (200, 305)]
  layout = Layout { ..square(), ratio: Ratio { width: 21, height: 11 } }
  alone = sizes.flat_map(size => steps_for(layout, [size]))
  expect (alone.min(), alone.max()) == (some(319 / 11), some(385 / 11))

  together = steps_for(layout, sizes)
  expect (together.min(), together.max()) == (some(726 / 11), some(869 / 11))
}

test "the most unequal photos match in the smallest area" {
  expect steps_for(cramped(), [(1, 1), (100_000, 100_000)]) == [1000, 100_000_000]
}

test "no colors need no crops" { expect steps_for(square(), []).is_empty() }
