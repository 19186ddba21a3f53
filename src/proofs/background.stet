// Why looking at the tightest crops alone tells what a photo lacks.
part of background

proof fn tightest_decides(layout: Layout, colorways: [Colorway], steps: List<Steps>) {
  require are_acceptable(layout, colorways, steps), are_tightest(layout, colorways, steps)
  claim every at in 0..colorways.size {
    is_short(layout, colorways, at) == not has_background_at(layout, colorways[at].photo, steps[at])
  }

  claim is_impossible(layout, colorways) == not have_background_at(layout, colorways, steps)

  prove every at in 0..colorways.size {
    every more: Steps {
      if steps[at] <= more and has_background_at(layout, colorways[at].photo, more) {
        has_background_at(layout, colorways[at].photo, steps[at])
      }
    }
  } by {
    fewer_steps_need_less(layout, colorways[at].photo, steps[at])
  }
}

proof fn fewer_steps_need_less(layout: Layout, photo: Photo, steps: Steps) {
  claim every more: Steps {
    if steps <= more and has_background_at(layout, photo, more) {
      has_background_at(layout, photo, steps)
    }
  } by {
    frames_nest(layout, photo, steps, more)
  }
}
