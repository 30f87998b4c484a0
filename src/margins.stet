// The room that's left around a subject.
part proofs/margins

import ./geometry { Rect }
import ./photos { Mark }

pub type MarginPercent = Int where 0 <= it <= 100

// A share of each subject's own size. No room is needed beyond the image.
pub data Margin { percent: MarginPercent, image: Rect }

// This rounds up, so that a subject never gets less room than was asked for.
pub fn Margin.surround(self, mark: Mark) -> Rect {
  rect = mark.rect
  if @percent == 0 { return rect }  // This is only for speed.
  across = (rect.width() * @percent).ceil_div(100)
  down = (rect.height() * @percent).ceil_div(100)
  Rect {
    left: max(rect.left - across, @image.left),
    top: max(rect.top - down, @image.top),
    right: min(rect.right + across, @image.right),
    bottom: min(rect.bottom + down, @image.bottom),
  }
}

test "a surround is rounded up to whole pixels, and cut back to the image" {
  image = Rect.at(0, 0, 100, 80)
  ann = Mark { name: "Ann", kind: :required, rect: Rect.at(30, 20, 41, 40) }
  expect Margin { percent: 0, image }.surround(ann) == ann.rect
  expect Margin { percent: 10, image }.surround(ann) == Rect.at(25, 16, 51, 48)
  expect Margin { percent: 100, image }.surround(ann) == image
}
