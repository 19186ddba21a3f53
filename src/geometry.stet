// Rectangles of pixels. The origin is an image's top left corner, and y grows downward.
import json { Json }

pub const max_image_side = 100_000

pub type Coordinate = Int where 0 <= it <= max_image_side
pub type Length = Int where 1 <= it <= max_image_side

// It has the columns from x up to, but not including, x + width, and likewise for rows.
pub data Rect { x: Coordinate, y: Coordinate, width: Length, height: Length }
pub Rect is Json

pub fn Rect.right(self) -> Int { @x + @width }
pub fn Rect.bottom(self) -> Int { @y + @height }

pub fn Rect.has_pixel(self, x: Int, y: Int) -> Bool { @x <= x < @right() and @y <= y < @bottom() }

pub fn Rect.is_within(self, width: Length, height: Length) -> Bool {
  @right() <= width and @bottom() <= height
}

pub fn Rect.contains(self, other: Rect) -> Bool {
  @x <= other.x and other.right() <= @right() and @y <= other.y and other.bottom() <= @bottom()
}

// Rectangles that only touch don't overlap.
pub fn Rect.overlaps(self, other: Rect) -> Bool {
  @x < other.right() and other.x < @right() and @y < other.bottom() and other.y < @bottom()
}

type Small = Int where 1 <= it <= 4

test "containing and overlapping agree with the pixels" (a: [Small; 4], b: [Small; 4]) {
  first = Rect { x: a[0], y: a[1], width: a[2], height: a[3] }
  second = Rect { x: b[0], y: b[1], width: b[2], height: b[3] }
  var in_both = 0
  for x in 0..8 {
    for y in 0..8 {
      if first.has_pixel(x, y) and second.has_pixel(x, y) { in_both += 1 }
    }
  }

  expect first.overlaps(second) == (in_both > 0)
  expect first.contains(second) == (in_both == second.width * second.height)
}
