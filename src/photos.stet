// A photo, and what has been marked in it.
import ./geometry { Rect, Side, max_coordinate }

pub type Kind = required | optional | blemish
pub type Weight = Int where 0 <= it <= 1_000_000

// An optional subject's weight is what keeping it earns, and a blemish's is what showing it costs.
// A required subject's is how hard it pulls the crop's centre toward itself.
pub data Mark { name: Text, kind: Kind, rect: Rect, weight: Weight = 1 }

pub data Photo { width: Side, height: Side, marks: List<Mark> }
  where every mark in marks { is_in_image(mark.rect, width, height) }

pub fn is_in_image(rect: Rect, width: Side, height: Side) -> Bool {
  0 <= rect.left < rect.right <= width and 0 <= rect.top < rect.bottom <= height
}

pub fn Photo.image(self) -> Rect { Rect.at(0, 0, @width, @height) }

// A point in half pixels, since a centre may fall in the middle of one.
pub data Centre { x: HalfPixels, y: HalfPixels }
pub type HalfPixels = Int where -2 * max_coordinate <= it <= 2 * max_coordinate

pub fn centre_of(rect: Rect) -> Centre {
  Centre { x: rect.left + rect.right, y: rect.top + rect.bottom }
}

// The point that crops are centred on: the weighted centre of the required subjects, or the middle
// of the image if they weigh nothing.
pub fn Photo.focus(self) -> Centre {
  var weight: i128 = 0, x: i128 = 0, y: i128 = 0
  for mark in @marks {
    if mark.kind is not :required { continue }
    centre = centre_of(mark.rect)
    weight += mark.weight
    x += mark.weight * centre.x
    y += mark.weight * centre.y
  }

  if weight == 0 { return centre_of(@image()) }
  Centre { x: Int(x / weight), y: Int(y / weight) }
}

test "the focus is the weighted centre of the required subjects" {
  ann = Mark { name: "Ann", kind: :required, rect: Rect.at(0, 0, 10, 10), weight: 3 }
  bob = Mark { name: "Bob", kind: :required, rect: Rect.at(40, 20, 10, 10) }
  dog = Mark { name: "dog", kind: :optional, rect: Rect.at(90, 0, 10, 10), weight: 9 }
  expect Photo { width: 100, height: 51, marks: [ann, bob, dog] }.focus() == Centre { x: 30, y: 20 }
  expect Photo { width: 100, height: 51, marks: [dog, Mark { ..ann, weight: 0 }] }.focus()
    == Centre { x: 100, y: 51 }
}
