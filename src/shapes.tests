test "a ratio is put in its lowest terms" {
  expect Ratio(1920, 1080) == Ratio { width: 16, height: 9 }
  expect Ratio(7, 7) == Ratio { width: 1, height: 1 }
}

test "the caption's strip is rounded up to a whole pixel" {
  shape = Shape { ratio: Ratio(3, 1), caption_percent: 15 }
  expect shape.crop(Placement { scale: 10, x: 5, y: -2 }) == Crop {
    frame: Rect.at(5, -2, 30, 10),
    caption: Rect.at(5, 6, 30, 2),
    clear: Rect.at(5, -2, 30, 8),
  }
}

test "the caption can be at the top" {
  shape = Shape { ratio: Ratio(2, 3), caption_percent: 10, caption_edge: :top }
  expect shape.crop(Placement { scale: 10, x: 0, y: 0 }) == Crop {
    frame: Rect.at(0, 0, 20, 30),
    caption: Rect.at(0, 0, 20, 3),
    clear: Rect.at(0, 3, 20, 27),
  }
}

test "scale_to_hold is the first scale that holds the image" (
  shape: Shape,
  width: Side,
  height: Side,
) {
  scale = shape.scale_to_hold(width, height)
  for tried in max(scale - 1, 1)..=scale {
    clear = shape.crop(Placement { scale: tried, x: 0, y: 0 }).clear
    holds = clear.width() >= max(width, shape.min_width) and clear.height() >= height
    expect holds == (tried == scale)
  }
}
