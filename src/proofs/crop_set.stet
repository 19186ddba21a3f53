// Why a search over numbers of steps speaks for every rectangle that could be a crop.
part of crop_set

// The number of steps in each of some sound crops.
spec fn steps_of(layout: Layout, colorways: [Colorway], crops: [Rect]) -> List<Steps> {
  require layout.ratio.is_in_lowest_terms(), are_sound(layout, colorways, crops)
  claim are_acceptable(layout, colorways, result) and have_background_at(layout, colorways, result)
  claim every i in 0..crops.size { crops[i].height == result[i] * layout.ratio.height }

  steps = crops.map(crop => steps_in(layout, crop))
  prove every i in 0..crops.size {
    frame_of(crops[i]) == frame_at(layout, colorways[i].photo, steps[i])
      and crops[i].height == steps[i] * layout.ratio.height
  } by {
    no_frame_is_missed(layout, colorways[i].photo, frame_of(crops[i]))
  }

  prove every i in 0..crops.size {
    every j in 0..crops.size {
      looks_no_larger(colorways[i].photo, steps[i], colorways[j].photo, steps[j])
    }
  } by {
    matches_in_any_unit(
      colorways[i].photo,
      steps[i],
      colorways[j].photo,
      steps[j],
      layout.ratio.height,
    )
  }

  steps
}

spec fn steps_in(layout: Layout, crop: Rect) -> Steps { max(crop.width / layout.ratio.width, 1) }

proof fn impossible_has_no_crops(layout: Layout, colorways: [Colorway], crops: List<Rect>) {
  require layout.ratio.is_in_lowest_terms(), is_impossible(layout, colorways)
  claim not are_sound(layout, colorways, crops)

  if are_sound(layout, colorways, crops) {
    prove are_acceptable(layout, colorways, steps_of(layout, colorways, crops))
  }
}

proof fn tightest_is_smallest(
  layout: Layout,
  colorways: [Colorway],
  steps: [Steps],
  crops: List<Rect>,
) {
  require layout.ratio.is_in_lowest_terms(),
    are_tightest(layout, colorways, steps),
    are_sound(layout, colorways, crops)
  claim every i in 0..steps.size { steps[i] * layout.ratio.height <= crops[i].height }

  spec other = steps_of(layout, colorways, crops)
  prove every i in 0..steps.size { steps[i] <= other[i] }
}
