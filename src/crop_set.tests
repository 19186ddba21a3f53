import ./samples { colorways_of, photo_of, rect, roomy_photo }
import ./shape { starting_shapes }

fn square_crop(photo: Photo) -> Rect? {
  set = try derive(starting_shapes[..1], colorways_of([photo]))
  set.crops[0][0]
}

test "colors that were shot differently get the same framing" {
  near = photo_of(8000, 3000, rect(3000, 500, 1200, 1600))
  far = roomy_photo()
  set = derive(starting_shapes, colorways_of([near, far])) else panic("there's room")
  expect set.crops[0] == [rect(2600, 300, 2000, 2000), rect(1500, 900, 1000, 1000)]
  expect set.crops[1] == [rect(2850, 75, 1500, 2250), rect(1625, 788, 750, 1125)]
  expect set.crops[2] == [rect(600, 300, 6000, 2000), rect(500, 900, 3000, 1000)]
}

test "a crop may use the whole image, and not a pixel more" {
  expect square_crop(photo_of(1000, 1000, rect(200, 100, 600, 800))) == rect(0, 0, 1000, 1000)
  (x, y) = each((199, 100), (201, 100), (200, 99), (200, 101))
  expect square_crop(photo_of(1000, 1000, rect(x, y, 600, 800))) is none
}

test "a product that can't be exactly centered goes half a pixel to the right, never the left" {
  expect square_crop(photo_of(1000, 1000, rect(200, 100, 601, 800))) == rect(0, 0, 1000, 1000)
  expect square_crop(photo_of(1000, 1000, rect(199, 100, 601, 800))) is none
}

test "a crop may touch an excluded area, and not enter it" {
  photo = roomy_photo()
  expect square_crop(Photo { ..photo, exclude: [rect(0, 0, 1500, 3000)] }) is not none
  expect square_crop(Photo { ..photo, exclude: [rect(0, 0, 1501, 901)] }) is none
}

test "an excluded area binds only its own color, even on a shared image" {
  prop = rect(4000, 1200, 100, 100)
  red = Photo { ..photo_of(6000, 3000, rect(1700, 1000, 600, 800)), exclude: [prop] }
  blue = photo_of(6000, 3000, rect(2700, 1000, 600, 800))
  set = derive(starting_shapes, colorways_of([red, blue])) else panic("red's crops miss the prop")
  expect set.crops[2][1].contains(prop)
}

test "an optional shape that one color is short in is left out for all of them" {
  low = photo_of(4000, 1000, rect(1700, 100, 600, 800))
  colorways = colorways_of([roomy_photo(), low])
  set = derive(starting_shapes, colorways, ["tall", "banner"]) else panic("the square fits")
  expect set.left_out() == [starting_shapes[1]] and set.tried_shapes() == starting_shapes

  rest = derive([starting_shapes[0], starting_shapes[2]], colorways) else panic("those fit")
  expect set.shapes == rest.shapes and set.crops == rest.crops
  expect derive(starting_shapes, colorways, ["square", "banner"]) is none
}

test "one color that's short in one shape stops the whole set" {
  narrow = photo_of(2000, 3000, rect(700, 1000, 600, 800))
  expect derive(starting_shapes[..2], colorways_of([roomy_photo(), narrow])) is not none
  expect derive(starting_shapes, colorways_of([roomy_photo(), narrow])) is none
}
