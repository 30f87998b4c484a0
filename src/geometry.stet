// Rectangles of whole pixels. The image's top left corner is at 0, 0, and y grows downward.

pub const max_side = 1_000_000

pub type Side = Int where 1 <= it <= max_side

// A padded frame reaches outside the image, and can be far larger than it.
pub const max_coordinate = 100_000_000_000_000

pub type Coordinate = Int where -max_coordinate <= it <= max_coordinate

// `right` and `bottom` are the first column and row that aren't in it.
pub data Rect { left: Coordinate, top: Coordinate, right: Coordinate, bottom: Coordinate }

pub fn Rect.at(x: Int, y: Int, width: Int, height: Int) -> Rect {
  Rect { left: x, top: y, right: x + width, bottom: y + height }
}

pub fn Rect.width(self) -> Int { @right - @left }
pub fn Rect.height(self) -> Int { @bottom - @top }

pub fn Rect.contains(self, other: Rect) -> Bool {
  @left <= other.left and other.right <= @right and @top <= other.top and other.bottom <= @bottom
}

// Rectangles that only meet at an edge don't overlap.
pub fn Rect.overlaps(self, other: Rect) -> Bool {
  @left < other.right and other.left < @right and @top < other.bottom and other.top < @bottom
}

test "a rectangle contains what reaches its edges, and no more" {
  rect = Rect.at(10, 20, 30, 40)
  expect rect.contains(rect)
  expect not rect.contains(
    each(Rect.at(9, 20, 5, 5), Rect.at(10, 19, 5, 5), Rect.at(36, 20, 5, 5), Rect.at(10, 56, 5, 5))
  )
}

test "rectangles overlap only if they share a pixel" {
  rect = Rect.at(0, 0, 2, 2)
  x = each(-2..=3)
  y = each(-2..=3)
  expect rect.overlaps(Rect.at(x, y, 1, 1)) == (x is 0 | 1 and y is 0 | 1)
}
