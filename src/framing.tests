import ./samples { banner, cramped, photo_of, rect, roomy_photo, square, tall }

fn tightest_frame(layout: Layout, photo: Photo) -> Frame {
  frame_at(layout, photo, tightest_fit(layout, photo, 1))
}

test "a product fills its area, centered and standing on the baseline" {
  photo = roomy_photo()
  expect tightest_frame(square(), photo) == Frame { x: 1500, y: 900, width: 1000, height: 1000 }
  expect tightest_frame(tall(), photo) == Frame { x: 1625, y: 788, width: 750, height: 1125 }
  expect tightest_frame(banner(), photo) == Frame { x: 500, y: 900, width: 3000, height: 1000 }
}

test "what hangs below the baseline has to fit too" {
  photo = Photo { ..roomy_photo(), baseline: rect(1700, 1699, 600, 1) }
  frame = tightest_frame(square(), photo)
  expect frame.height == 1991 and frame.y == 1700 - 1791  // The 100 rows below it get 5% of that.
}

test "a frame may reach past its image" {
  photo = photo_of(800, 800, rect(0, 0, 800, 800))
  expect tightest_frame(square(), photo) == Frame { x: -100, y: -100, width: 1000, height: 1000 }
}

test "the largest product fits the smallest area" {
  photo = photo_of(100_000, 100_000, rect(0, 0, 100_000, 100_000))
  expect tightest_fit(cramped(), photo, 1) == 100_000_000
}
