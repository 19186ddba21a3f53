import ./crop_set { derive }
import ./framing { fits_at }
import ./geometry { max_image_side }
import ./samples { colorways_of, photo_of, rect, roomy_photo }
import ./shape { Area, Layout, Ratio, starting_shapes }
import ./shortfall { shortfall_in }

test "each short side is given for each shape, and for all of them together" {
  tight = photo_of(1000, 1000, rect(150, 100, 600, 800))
  [need] = needs(starting_shapes, colorways_of([roomy_photo(), tight])) else panic("one is short")
  expect need.color == "c1"
  expect need.extend == Extension { left: 1050, top: 112, right: 950, bottom: 13 }
  expect need.shapes.map(one => (one.shape, one.extend)) == [
    ("square", Extension { left: 50 }),
    ("tall", Extension { top: 112, bottom: 13 }),
    ("banner", Extension { left: 1050, right: 950 }),
  ]
}

test "colors that are short in different shapes are both listed, and a roomy one isn't" {
  narrow = photo_of(2000, 3000, rect(700, 1000, 600, 800))
  low = photo_of(4000, 1000, rect(1700, 100, 600, 800))
  asked = needs(starting_shapes, colorways_of([narrow, roomy_photo(), low]))
  expect asked.map(need => (need.color, need.shapes.map(one => one.shape)))
    == [("c0", ["banner"]), ("c2", ["tall"])]
}

test "only the part of an excluded area that a crop reaches has to be retouched" {
  exclude = [rect(0, 0, 520, 3000), rect(3500, 0, 500, 3000)]
  photo = Photo { ..roomy_photo(), exclude }
  [need] = needs(starting_shapes, colorways_of([photo])) else panic("one is short")
  expect need.extend == Extension {} and need.shapes.size == 1
  expect need.shapes[0].shape == "banner" and need.shapes[0].retouch == [rect(500, 900, 20, 1000)]
}

test "a color is told when it's short only because it has to match another" {
  snug = photo_of(1000, 1000, rect(200, 100, 600, 800))
  trailing = Photo { ..roomy_photo(), baseline: rect(1700, 1699, 600, 1) }
  expect needs(starting_shapes[..1], colorways_of([snug])).is_empty()
  expect needs(starting_shapes[..1], colorways_of([snug, trailing]))[0].shapes[0].widened_to_match
  expect not needs(starting_shapes, colorways_of([snug]))[0].shapes[0].widened_to_match
}

test "the most colors are matched at the finest ratios, which older data may have" {
  shapes = List.filled_by(20, i => {
    ratio = Ratio { width: 10_000 - i, height: 9_999 - i }
    Shape("s{i}", Layout { ..starting_shapes[0].layout, ratio })
  })

  photos = List.filled_by(100, i => photo_of(9000, 9000, rect(3000, 3000, 2000, 2000 + 20 * i)))
  expect needs(shapes, colorways_of(photos)).size == 100
}

// These keep every generated photo and shape valid, and each extended image under its size limit.
type Gap = Int where 0 <= it <= 300
type Side = Int where 20 <= it <= 200
type Term = Int where 1 <= it <= 4
type Inset = Int where 0 <= it <= 300

data Shot { gaps: [Gap; 4], width: Side, height: Side, hangs: Gap, has_prop: Bool }
data Design { terms: [Term; 2], insets: [Inset; 4], baseline_rise: Inset }

fn Shot.photo(self) -> Photo {
  product = rect(@gaps[0], @gaps[1], @width, @height)
  plain = photo_of(product.right() + @gaps[2], product.bottom() + @gaps[3], product)
  baseline = Rect { ..plain.baseline, y: plain.baseline.y - @hangs % (@height / 2) }
  exclude: List<Rect> = if @has_prop and product.x > 1 {
    [rect(0, 0, product.x / 2, plain.height)]
  } else {
    []
  }

  Photo { ..plain, baseline, exclude }
}

fn Design.shape(self, name: Name) -> Shape {
  [left, top, right, bottom] = @insets
  product_area = Area { left, top, right: 1000 - right, bottom: 1000 - bottom }
  ratio = Ratio { width: @terms[0], height: @terms[1] }
  baseline = product_area.bottom - 50 - @baseline_rise
  Shape(name, Layout { ratio, product_area, baseline })
}

// Does as a retoucher would: grows the canvas, and paints background over what's listed.
fn mended(photo: Photo, extend: Extension, retouch: [Rect]) -> Photo {
  var exclude = List<Rect>()
  for area in photo.exclude {
    exclude.extend(remains(area, retouch).map(part => moved(part, extend)))
  }

  Photo {
    image: "mended.jpg",
    width: photo.width + extend.left + extend.right,
    height: photo.height + extend.top + extend.bottom,
    product: moved(photo.product, extend),
    baseline: moved(photo.baseline, extend),
    exclude,
  }
}

fn moved(area: Rect, by: Extension) -> Rect {
  Rect { ..area, x: area.x + by.left, y: area.y + by.top }
}

// Returns rectangles that cover what's left of `area` without the holes.
fn remains(area: Rect, holes: [Rect]) -> List<Rect> {
  hole = holes.first() else return [area]
  if not hole.overlaps(area) { return remains(area, holes[1..]) }
  var parts = List<Rect>()
  if area.x < hole.x { parts.push(Rect { ..area, width: hole.x - area.x }) }
  if area.y < hole.y { parts.push(Rect { ..area, height: hole.y - area.y }) }
  if hole.right() < area.right() {
    parts.push(Rect { ..area, x: hole.right(), width: area.right() - hole.right() })
  }

  if hole.bottom() < area.bottom() {
    parts.push(Rect { ..area, y: hole.bottom(), height: area.bottom() - hole.bottom() })
  }

  parts.flat_map(part => remains(part, holes[1..]))
}

fn one_pixel_less(extend: Extension) -> List<Extension> {
  options: List<Extension> = [
    Extension { ..extend, left: extend.left - 1 },
    Extension { ..extend, top: extend.top - 1 },
    Extension { ..extend, right: extend.right - 1 },
    Extension { ..extend, bottom: extend.bottom - 1 },
  ]

  options.filter(less => min(min(less.left, less.top), min(less.right, less.bottom)) >= 0)
}

test "the background that's asked for is enough, and a pixel less isn't" (
  shots: [Shot; 3],
  designs: [Design; 2],
) {
  shapes = [designs[0].shape("first"), designs[1].shape("second")]
  submitted = colorways_of(shots.map(shot => shot.photo()))
  asked = needs(shapes, submitted)
  expect asked.is_empty() == (derive(shapes, submitted) is not none)

  var resubmitted = copy submitted
  for need in asked {
    at = submitted.find_where(colorway => colorway.color == need.color) else panic("no such color")
    resubmitted[at].photo =
      mended(submitted[at].photo, need.extend, need.shapes.flat_map(one => one.retouch))
  }

  expect derive(shapes, resubmitted) is not none
  for need in asked {
    at = submitted.find_where(colorway => colorway.color == need.color) else panic("no such color")
    for less in one_pixel_less(need.extend) {
      var skimped = copy resubmitted
      skimped[at].photo =
        mended(submitted[at].photo, less, need.shapes.flat_map(one => one.retouch))
      expect derive(shapes, skimped) is none
    }
  }
}

test "each shape's part of a need is what that shape alone would ask for" (
  shots: [Shot; 3],
  designs: [Design; 2],
) {
  shapes = [designs[0].shape("first"), designs[1].shape("second")]
  submitted = colorways_of(shots.map(shot => shot.photo()))
  asked = needs(shapes, submitted)
  for shape in shapes {
    parts = asked.filter_map(need => {
      one = try need.shapes.first_where(one => one.shape == shape.name)
      ColorNeed { ..need, extend: one.extend, shapes: [one] }
    })

    expect parts == needs([shape], submitted)
  }
}

// The size of the crop that the photo would get alone, found by trying each in turn.
fn lone_steps(layout: Layout, photo: Photo) -> Steps {
  var steps: Steps = 1
  while not fits_at(layout, photo, steps) { steps += 1 }
  steps
}

// The first color whose product's longer side fills no more of its lone crop than any other's.
fn least_filling(layout: Layout, colorways: [Colorway]) -> Name {
  shares = colorways.map((Colorway { color, photo }) => {
    (color, max(photo.product.width, photo.product.height), lone_steps(layout, photo))
  })

  least = shares.first_where(((_, side, steps)) => {
    shares.all(((_, other_side, other_steps)) => side * other_steps <= other_side * steps)
  })

  least?.0 else panic("there's a color")
}

// Four colors pick from three shots, so at least two of them tie.
type Pick = Int where 0 <= it <= 2

test "every refusal lists each color's short shapes, and whom it was widened to match" (
  shots: [Shot; 3],
  picks: [Pick; 4],
  designs: [Design; 2],
) {
  is_at_limit = each(false, true)  // Any more width then makes the refusal a too_large.
  shapes = [designs[0].shape("first"), designs[1].shape("second")]
  submitted = colorways_of(picks.map(pick => {
    photo = shots[pick].photo()
    if is_at_limit { Photo { ..photo, width: max_image_side } } else { photo }
  }))

  asked = needs(shapes, submitted)
  sent = json.encode(shortfall_in(shapes, submitted) else return)
  refusal = json.parse(sent)
  for listed in refusal.at("colors").items() {
    color = listed.at("color").text()
    need = asked.first_where(need => need.color == color) else panic("it isn't short")
    as_needed = json.parse(json.encode(need))
    expect listed.at("shapes").json() == as_needed.at("shapes").json()

    at = submitted.find_where(colorway => colorway.color == color) else panic("no such color")
    for entry in listed.at("shapes").items() {
      layout = shapes[if entry.at("shape").text() == "first" { 0 } else { 1 }].layout
      is_widened = matching_steps(layout, submitted)[at] > lone_steps(layout, submitted[at].photo)
      setter = least_filling(layout, submitted)
      expect entry.at("widened_to_match").bool() == is_widened
      expect entry.at("matched_to").json()
        == if is_widened and setter != color { json.quote(setter) } else { "null" }
    }
  }
}

test "an excluded area that's retouched all but a pixel still stops the set" {
  photo = Photo { ..roomy_photo(), exclude: [rect(0, 0, 520, 3000)] }

  [need] = needs(starting_shapes, colorways_of([photo])) else panic("one is short")
  [part] = need.shapes[0].retouch else panic("one area is reached")
  done = mended(photo, need.extend, [part])
  expect derive(starting_shapes, colorways_of([done])) is not none

  (x, y) = (each(part.x, part.right() - 1), each(part.y, part.bottom() - 1))
  skimped = Photo { ..done, exclude: done.exclude + [rect(x, y, 1, 1)] }
  expect derive(starting_shapes, colorways_of([skimped])) is none
}
