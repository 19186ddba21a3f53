// Why looking at the tightest crops alone tells what a photo lacks.
part of background

proof fn tightest_decides(layout: Layout, colorways: [Colorway], steps: List<Steps>) {
  require are_acceptable(layout, colorways, steps), are_tightest(layout, colorways, steps)
  claim every at in 0..colorways.size {
    is_short(layout, colorways, at) == not has_background_at(layout, colorways[at].photo, steps[at])
  }

  claim is_impossible(layout, colorways) == not have_background_at(layout, colorways, steps)

  prove every at in 0..colorways.size {
    every more: Steps {
      if steps[at] <= more and has_background_at(layout, colorways[at].photo, more) {
        has_background_at(layout, colorways[at].photo, steps[at])
      }
    }
  } by {
    fewer_steps_need_less(layout, colorways[at].photo, steps[at])
  }
}

proof fn fewer_steps_need_less(layout: Layout, photo: Photo, steps: Steps) {
  claim every more: Steps {
    if steps <= more and has_background_at(layout, photo, more) {
      has_background_at(layout, photo, steps)
    }
  } by {
    frames_nest(layout, photo, steps, more)
  }
}

spec fn are_all_tightest(
  shapes: [Shape],
  colorways: [Colorway],
  steps_by_shape: [List<Steps>],
) -> Bool {
  steps_by_shape.size == shapes.size and every at, shape in shapes {
    are_acceptable(shape.layout, colorways, steps_by_shape[at])
      and are_tightest(shape.layout, colorways, steps_by_shape[at])
  }
}

// The photo has the background for that color's crop in every shape.
spec fn has_room(
  shapes: [Shape],
  steps_by_shape: [List<Steps>],
  color_at: Int,
  photo: Photo,
) -> Bool {
  steps_by_shape.size == shapes.size and every at, shape in shapes {
    0 <= color_at < steps_by_shape[at].size
      and has_background_at(shape.layout, photo, steps_by_shape[at][color_at])
  }
}

proof fn room_is_by_color(shapes: [Shape], steps_by_shape: [List<Steps>], color_at: Int) {
  require steps_by_shape.size == shapes.size
  require every steps in steps_by_shape { 0 <= color_at < steps.size }
  claim every photo: Photo {
    has_room(shapes, steps_by_shape, color_at, photo)
      == has_background_in_all(shapes, photo, steps_by_shape.map(steps => steps[color_at]))
  }
}

// Sizes depend only on the products, so they're still the tightest once the photos are mended.
proof fn mending_keeps_sizes(
  layout: Layout,
  colorways: [Colorway],
  steps: List<Steps>,
  mended: [Colorway],
) {
  require are_mended(colorways, mended),
    are_acceptable(layout, colorways, steps),
    are_tightest(layout, colorways, steps)
  claim are_acceptable(layout, mended, steps) and are_tightest(layout, mended, steps)

  prove every other: List<Steps> {
    are_acceptable(layout, mended, other) == are_acceptable(layout, colorways, other)
  }
}

proof fn tightest_decide_all(
  shapes: [Shape],
  colorways: [Colorway],
  steps_by_shape: [List<Steps>],
  mended: [Colorway],
) {
  require are_all_tightest(shapes, colorways, steps_by_shape), are_mended(colorways, mended)
  claim can_be_cropped(shapes, mended)
    == every at, colorway in mended { has_room(shapes, steps_by_shape, at, colorway.photo) }

  prove every at, shape in shapes {
    is_impossible(shape.layout, mended)
      == not have_background_at(shape.layout, mended, steps_by_shape[at])
  } by {
    mending_keeps_sizes(shape.layout, colorways, steps_by_shape[at], mended)
    tightest_decides(shape.layout, mended, steps_by_shape[at])
  }
}

proof fn only_listed_needs_count(colorways: [Colorway], colors: [ColorNeed], mended: [Colorway]) {
  require have_distinct_colors(colorways),
    are_mended(colorways, mended),
    colors.size == colorways.size
  require every at, need in colors {
    need.color == colorways[at].color and if need.shapes.is_empty() { need.extend == Extension {} }
  }

  claim are_met(colors.filter(color => not color.shapes.is_empty()), colorways, mended)
    == every at, colorway in colorways { is_met(colors[at], colorway.photo, mended[at].photo) }
}
