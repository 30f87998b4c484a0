import ./shapes { Ratio }

const image = Rect.at(0, 0, 100, 100)
const square = Shape { ratio: Ratio(1, 1), caption_percent: 10 }

fn region(scales: (Int, Int), xs: (Int, Int), ys: (Int, Int)) -> Region {
  Region {
    first: Placement { scale: scales.0, x: xs.0, y: ys.0 },
    last: Placement { scale: scales.1, x: xs.1, y: ys.1 },
  }
}

// Splits as far as the search would, and lists the ranges of x in which the mark is unharmed.
fn safe_ranges(within: Region, mark: Mark) -> List<(Int, Int)> {
  bounds = within.bounds(square)
  if bounds.always_harms(mark) { return [] }
  if keeps(bounds.inner, mark) or not shows(bounds.outer, mark) {
    return [(within.first.x, within.last.x)]
  }

  (before, after) = within.split(square, image, [mark]) else panic("one crop is never in doubt")
  safe_ranges(before, mark) + safe_ranges(after, mark)
}

test "one size splits into the ranges where a subject is wholly out, in and out again" {
  dog = Mark { name: "dog", kind: :optional, rect: Rect.at(40, 5, 10, 10) }
  expect safe_ranges(region((30, 30), (0, 70), (0, 0)), dog) == [(0, 10), (20, 40), (50, 70)]
}

test "the bounds take in the caption of the smallest and the largest crop" {
  bounds = region((20, 40), (0, 5), (1, 3)).bounds(square)
  expect bounds.outer.clear == Rect { left: 0, top: 1, right: 45, bottom: 39 }
  expect bounds.inner.clear == Rect { left: 5, top: 3, right: 20, bottom: 19 }
}

test "sizes are halved when no position is in doubt" {
  expect region((10, 19), (0, 50), (0, 50)).split(square, image, [])
    == (region((10, 14), (0, 50), (0, 50)), region((15, 19), (0, 50), (0, 50)))
}

test "a single crop can't be split" {
  expect region((10, 10), (5, 5), (5, 5)).split(square, image, []) is none
}
