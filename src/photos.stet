// A photo, and what has been marked in it.
import ./geometry { Rect, Side, max_coordinate, max_side }
import ./promises { distance_from_centre, pull }

pub type Kind = required | optional | blemish

const max_weight = 1_000_000

pub type Weight = Int where 0 <= it <= max_weight

// An optional subject's weight is what keeping it earns, and a blemish's is what showing it costs.
// A required subject's is how hard it pulls the crop's centre toward itself.
pub data Mark { name: Text, kind: Kind, rect: Rect, weight: Weight = 1 }
  where rect.left < rect.right and rect.top < rect.bottom

pub data Photo { width: Side, height: Side, marks: List<Mark> }
  where every mark in marks { is_in_image(mark.rect, width, height) }

pub fn is_in_image(rect: Rect, width: Side, height: Side) -> Bool {
  0 <= rect.left < rect.right <= width and 0 <= rect.top < rect.bottom <= height
}

pub fn Photo.image(self) -> Rect { Rect.at(0, 0, @width, @height) }

// A point in half pixels, since a centre may fall in the middle of one.
pub data Centre { x: HalfPixels, y: HalfPixels }
pub type HalfPixels = Int where -2 * max_coordinate <= it <= 2 * max_coordinate

pub fn centre_of(rect: Rect) -> Centre {
  Centre { x: rect.left + rect.right, y: rect.top + rect.bottom }
}

// The point that crops are centred on. It's at x / weight and y / weight in half pixels, and is
// kept as a fraction because any rounding could make the further of two crops seem as near.
pub data Focus { x: i128, y: i128, weight: TotalWeight }
  where 0 <= x <= 2 * max_side * weight and 0 <= y <= 2 * max_side * weight

// No list has more than 2^56 items, so this doesn't limit the number of marks.
pub type TotalWeight = i128 where 1 <= it <= i128(max_weight) * (1 << 56)

// This is across plus down, in half pixels times the weight.
pub fn Focus.distance_to(self, centre: Centre) -> i128 {
  claim never panics

  (@weight * centre.x - @x).abs() + (@weight * centre.y - @y).abs()
}

// This rounds to half pixels.
pub fn Focus.rounded_up(self) -> Centre {
  Centre { x: Int(-(-@x).floor_div(@weight)), y: Int(-(-@y).floor_div(@weight)) }
}

// The weighted centre of the required subjects, or the middle of the image if they weigh nothing.
pub fn Photo.focus(self) -> Focus {
  claim never panics
  claim every point: Centre {
    result.distance_to(point) == distance_from_centre(self, point.x, point.y)
  }

  var weight: i128 = 0, x: i128 = 0, y: i128 = 0
  for index, mark in @marks {
    invariant weight == @marks[..index].sum(each => pull(each))
    invariant x == @marks[..index].sum(each => pull(each) * (each.rect.left + each.rect.right))
    invariant y == @marks[..index].sum(each => pull(each) * (each.rect.top + each.rect.bottom))

    // So the sums can't overflow.
    invariant 0 <= weight <= max_weight * index

    // A mean of points in the image is in the image.
    invariant 0 <= x <= 2 * max_side * weight and 0 <= y <= 2 * max_side * weight

    if mark.kind is not :required { continue }
    centre = centre_of(mark.rect)
    weight += mark.weight
    x += mark.weight * centre.x
    y += mark.weight * centre.y
  }

  if weight == 0 { return Focus { x: @width, y: @height, weight: 1 } }
  Focus { x, y, weight }
}

test "the focus is the weighted centre of the required subjects" {
  ann = Mark { name: "Ann", kind: :required, rect: Rect.at(0, 0, 10, 10), weight: 3 }
  bob = Mark { name: "Bob", kind: :required, rect: Rect.at(40, 20, 10, 10) }
  dog = Mark { name: "dog", kind: :optional, rect: Rect.at(90, 0, 10, 10), weight: 9 }
  expect Photo { width: 100, height: 51, marks: [ann, bob, dog] }.focus()
    == Focus { x: 4 * 30, y: 4 * 20, weight: 4 }
  expect Photo { width: 100, height: 51, marks: [dog, Mark { ..ann, weight: 0 }] }.focus()
    == Focus { x: 100, y: 51, weight: 1 }
}
