// What follows from the promises alone. Nothing here refers to the search.
part of promises

pub spec fn has_pixels(rect: Rect) -> Bool { rect.left < rect.right and rect.top < rect.bottom }

// Comparing edges gives the same answer as looking at every pixel.
pub proof fn edges_decide(frame: Frame, rect: Rect) {
  require has_pixels(rect)

  claim frame.has_all_of(rect)
    == (frame.has_pixel(rect.left, rect.top) and frame.has_pixel(rect.right - 1, rect.bottom - 1))

  spec x = max(frame.x, rect.left)
  spec y = max(frame.y, rect.top)
  claim frame.has_some_of(rect) == (x < rect.right and y < rect.bottom and frame.has_pixel(x, y))
}

pub spec fn is_least_padded(photo: Photo, shape: Shape, marks: [Mark], frame: Frame) -> Bool {
  is_allowed(photo, shape, marks, frame) and every other: Frame {
    if is_allowed(photo, shape, marks, other) {
      not has_smaller_share_of_padding(photo, other, frame)
    }
  }
}

// If a has no less padding than b, and b no less than c, then a has no less than c.
pub proof fn paddings_are_ordered(photo: Photo, a: Frame, b: Frame, c: Frame) {
  require a.pixels() > 0, b.pixels() > 0, c.pixels() > 0

  claim if has_smaller_share_of_padding(photo, a, c) {
    has_smaller_share_of_padding(photo, a, b) or has_smaller_share_of_padding(photo, b, c)
  }
}

pub proof fn padding_is_outside(photo: Photo, frame: Frame) {
  require frame.width > 0, frame.height > 0

  claim padding_pixels(photo, frame) >= 0 and frame.pixels() > 0
  claim (padding_pixels(photo, frame) == 0) == is_inside(photo, frame)
}

// The least padded frame shows whether some marks need padding.
pub proof fn least_padding_decides(photo: Photo, shape: Shape, marks: [Mark], least: Frame) {
  require is_least_padded(photo, shape, marks, least)

  claim needs_padding(photo, shape, marks) == not is_inside(photo, least)

  padding_is_outside(photo, least)
  prove every frame: Frame {
    if would_do(photo, shape, marks, frame) { is_inside(photo, least) }
  } by {
    padding_is_outside(photo, frame)
  }
}

// The best frame's own padding shows whether any is needed, and whether the marks force it.
pub proof fn best_decides_padding(photo: Photo, shape: Shape, wish: Int, best: Frame) {
  require is_best(photo, shape, wish, best)

  claim needs_padding(photo, shape, photo.marks) == not is_inside(photo, best)
  claim forces_padding(photo, shape, photo.marks) == has_extra_padding(photo, shape, best)
  claim if is_inside(photo, best) {
    not has_extra_padding(photo, shape, best) and not needs_padding(photo, shape, [])
  }

  // Padding is the first thing that frames are compared by.
  prove is_least_padded(photo, shape, photo.marks, best)

  // So it's inside the image if any allowed frame is.
  least_padding_decides(photo, shape, photo.marks, best)

  padding_is_outside(photo, best)
  prove every other: Frame {
    if is_allowed(photo, shape, [], other) and has_smaller_share_of_padding(photo, other, best) {
      forces_padding(photo, shape, photo.marks) and not is_inside(photo, best)
    }
  } by {
    padding_is_outside(photo, other)
    prove every frame: Frame {
      if is_allowed(photo, shape, photo.marks, frame) {
        has_smaller_share_of_padding(photo, other, frame)
      }
    } by {
      // What has less padding than the best has less than any that's allowed.
      paddings_are_ordered(photo, other, frame, best)
    }
  }
}

// A wish only decides between frames that have the same padding, score and size.
pub proof fn best_frames_are_level(
  photo: Photo,
  shape: Shape,
  wish_a: Int,
  a: Frame,
  wish_b: Int,
  b: Frame,
) {
  require is_best(photo, shape, wish_a, a), is_best(photo, shape, wish_b, b)

  claim a.width == b.width and a.height == b.height
  claim score_of(photo.marks, shape, a) == score_of(photo.marks, shape, b)
  claim padding_pixels(photo, a) == padding_pixels(photo, b)

  if a != b {
    prove is_better(photo, shape, wish_a, a, b) and is_better(photo, shape, wish_b, b, a)
    padding_is_outside(photo, a)
  }
}

// A chosen frame that's within the limit is itself the one which shows that some frame can be.
pub proof fn limit_is_kept_if_possible(photo: Photo, shape: Shape, chosen: Frame) {
  require is_allowed(photo, shape_in_force(photo, shape), photo.marks, chosen)

  claim is_within_max_width(shape, chosen.width)
    == any frame: Frame { is_allowed(photo, shape, photo.marks, frame) }
}

// A `max_width` only changes which frames are allowed, and not which of two is the better.
pub proof fn limited_best_agrees(
  photo: Photo,
  shape: Shape,
  wish: Int,
  free: Frame,
  limited: Frame,
) {
  spec unlimited = Shape { ..shape, max_width: none }
  spec in_force = shape_in_force(photo, shape)

  require is_best(photo, shape_in_force(photo, unlimited), wish, free),
    is_best(photo, in_force, wish, limited)

  claim if is_within_max_width(shape, free.width) { limited == free }

  prove is_allowed(photo, unlimited, photo.marks, limited)
  if limited != free and is_allowed(photo, in_force, photo.marks, free) {
    // Each would be better than the other, by the same measures.
    prove is_better(photo, unlimited, wish, free, limited)
      and is_better(photo, in_force, wish, limited, free)
    measures_ignore_max_width(photo, in_force, wish, free)
    measures_ignore_max_width(photo, in_force, wish, limited)
  }
}

pub proof fn measures_ignore_max_width(photo: Photo, shape: Shape, wish: Int, frame: Frame) {
  spec unlimited = Shape { ..shape, max_width: none }
  claim score_of(photo.marks, shape, frame) == score_of(photo.marks, unlimited, frame)
  claim margin_of(photo, shape, frame, wish) == margin_of(photo, unlimited, frame, wish)
}

// Raising a limit a pixel at a time stops at the narrowest width.
pub proof fn raising_stops_at(photo: Photo, shape: Shape, widest: Width, narrowest: Width) {
  spec raised = Shape { ..shape, max_width: narrowest }

  require widest <= narrowest, allows_none_narrower(photo, shape, narrowest)
  require any frame: Frame { is_allowed(photo, raised, photo.marks, frame) }
  decreases narrowest - widest

  claim shape_in_force(photo, Shape { ..shape, max_width: widest }) == raised

  if widest < narrowest { raising_stops_at(photo, shape, widest + 1, narrowest) }
}
