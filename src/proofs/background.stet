// Why looking at the tightest crops alone tells what a photo lacks.
part of background

proof fn short_colors_have_needs(
  shapes: [Shape],
  colorways: [Colorway],
  scales: [ShapeScale],
  colors: [ColorNeed],
) {
  require are_all_tightest(shapes, colorways, scales), colors.size == colorways.size
  require every at, colorway in colorways {
    colors[at].shapes.is_empty() == has_room(scales, at, colorway.photo)
  }

  claim can_all_be_made(shapes, colorways) == every need in colors { need.shapes.is_empty() }
  claim every at in 0..colors.size {
    colors[at].shapes.is_empty()
      == every shape in shapes { not is_short(shape.layout, colorways, at) }
  }

  prove every shape_at, shape in shapes {
    every at, colorway in colorways {
      is_short(shape.layout, colorways, at) == not scales[shape_at].has_room(at, colorway.photo)
    }
  } by {
    tightest_decides(shape.layout, colorways, scales[shape_at].steps)
  }

  tightest_decide_all(shapes, colorways, scales, colorways)
}

proof fn needs_are_exact(
  shapes: [Shape],
  colorways: [Colorway],
  scales: [ShapeScale],
  colors: [ColorNeed],
) {
  require are_all_tightest(shapes, colorways, scales), are_by_color(colors, colorways)
  require every at, colorway in colorways {
    every mended: Photo {
      if is_mended(colorway.photo, mended) {
        is_met(colors[at], colorway.photo, mended) == has_room(scales, at, mended)
      }
    }
  }

  claim every mended: List<Colorway> {
    if are_mended(colorways, mended) {
      can_all_be_made(shapes, mended)
        == are_met(colors.filter(color => not color.shapes.is_empty()), colorways, mended)
    }
  } by {
    tightest_decide_all(shapes, colorways, scales, mended)

    // So the set can be made just when every color's need is met, listed or not.
    prove can_all_be_made(shapes, mended)
      == every at, colorway in colorways { is_met(colors[at], colorway.photo, mended[at].photo) }
  }
}

proof fn tightest_decides(layout: Layout, colorways: [Colorway], steps: List<Steps>) {
  require are_acceptable(layout, colorways, steps), are_tightest(layout, colorways, steps)
  claim every at in 0..colorways.size {
    is_short(layout, colorways, at) == not has_background_at(layout, colorways[at].photo, steps[at])
  }

  claim is_impossible(layout, colorways) == not have_background_at(layout, colorways, steps)

  prove every at in 0..colorways.size {
    every more: Steps {
      if steps[at] <= more and has_background_at(layout, colorways[at].photo, more) {
        has_background_at(layout, colorways[at].photo, steps[at])
      }
    }
  } by {
    fewer_steps_need_less(layout, colorways[at].photo, steps[at])
  }
}

proof fn fewer_steps_need_less(layout: Layout, photo: Photo, steps: Steps) {
  claim every more: Steps {
    if steps <= more and has_background_at(layout, photo, more) {
      has_background_at(layout, photo, steps)
    }
  } by {
    frames_nest(layout, photo, steps, more)
  }
}

spec fn are_all_tightest(shapes: [Shape], colorways: [Colorway], scales: [ShapeScale]) -> Bool {
  scales.size == shapes.size and every at, shape in shapes {
    scales[at].shape == shape
      and are_acceptable(shape.layout, colorways, scales[at].steps)
      and are_tightest(shape.layout, colorways, scales[at].steps)
  }
}

// Sizes depend only on the products, so they're still the tightest once the photos are mended.
proof fn mending_keeps_sizes(
  layout: Layout,
  colorways: [Colorway],
  steps: List<Steps>,
  mended: [Colorway],
) {
  require are_mended(colorways, mended),
    are_acceptable(layout, colorways, steps),
    are_tightest(layout, colorways, steps)
  claim are_acceptable(layout, mended, steps) and are_tightest(layout, mended, steps)

  prove every other: List<Steps> {
    are_acceptable(layout, mended, other) == are_acceptable(layout, colorways, other)
  }
}

proof fn tightest_decide_all(
  shapes: [Shape],
  colorways: [Colorway],
  scales: [ShapeScale],
  mended: [Colorway],
) {
  require are_all_tightest(shapes, colorways, scales), are_mended(colorways, mended)
  claim can_all_be_made(shapes, mended)
    == every at, colorway in mended { has_room(scales, at, colorway.photo) }

  prove every at, shape in shapes {
    is_impossible(shape.layout, mended)
      == not have_background_at(shape.layout, mended, scales[at].steps)
  } by {
    mending_keeps_sizes(shape.layout, colorways, scales[at].steps, mended)
    tightest_decides(shape.layout, mended, scales[at].steps)
  }
}

// Each color has a need, in order, and one that lists no shapes asks for nothing.
spec fn are_by_color(colors: [ColorNeed], colorways: [Colorway]) -> Bool {
  have_distinct_colors(colorways) and colors.size == colorways.size and every at, need in colors {
    need.color == colorways[at].color and if need.shapes.is_empty() { need.extend == Extension {} }
  }
}
