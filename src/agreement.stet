// Proofs that the rules which the search goes by mean just what promises.stet says.
import ./geometry { Rect }
import ./margins { Margin, MarginPercent }
import ./photos { Mark, Photo, is_in_image }
import ./promises {
  Frame, forces_padding, has_extra_padding, has_margin, has_shape, has_smaller_share_of_padding,
  is_allowed, is_best, is_better, is_inside, is_kept, is_left_out, is_tight, is_visible_blemish,
  is_within_max_width, margin_of, names_of, needs_all_padding, needs_padding, off_centre,
  padding_pixels, score_of, shape_in_force, shows_image, would_do,
}
import ./rules {
  Fill, Job, gives_room, is_ahead_of, is_fuller, keeps, none_is_fuller, outranks, shows,
  ties_are_level,
}
import ./search { whole_image }
import ./shapes { Placement, Shape, max_scale, only_multiples_match }
import ./wishes { is_roomiest }

pub spec fn frame_at(shape: Shape, at: Placement) -> Frame {
  Frame {
    x: at.x,
    y: at.y,
    width: shape.ratio.width * at.scale,
    height: shape.ratio.height * at.scale,
  }
}

spec fn as_frame(rect: Rect) -> Frame {
  Frame { x: rect.left, y: rect.top, width: rect.right - rect.left, height: rect.bottom - rect.top }
}

spec fn has_pixels(rect: Rect) -> Bool { rect.left < rect.right and rect.top < rect.bottom }

proof fn crops_agree(shape: Shape, at: Placement) {
  claim as_frame(shape.crop(at).frame) == frame_at(shape, at)
  claim as_frame(shape.crop(at).clear) == frame_at(shape, at).clear_part(shape)
}

// Comparing edges gives the same answer as looking at every pixel.
proof fn edges_decide(frame: Frame, rect: Rect) {
  require has_pixels(rect)

  claim frame.has_all_of(rect)
    == (frame.has_pixel(rect.left, rect.top) and frame.has_pixel(rect.right - 1, rect.bottom - 1))

  spec x = max(frame.x, rect.left)
  spec y = max(frame.y, rect.top)
  claim frame.has_some_of(rect) == (x < rect.right and y < rect.bottom and frame.has_pixel(x, y))
}

spec fn is_seen_alike(shape: Shape, at: Placement, mark: Mark) -> Bool {
  frame = frame_at(shape, at)
  frame.clear_part(shape).has_all_of(mark.rect) == keeps(shape.crop(at), mark)
    and frame.has_some_of(mark.rect) == shows(shape.crop(at), mark)
}

proof fn mark_agrees(shape: Shape, at: Placement, mark: Mark) {
  require has_pixels(mark.rect)

  claim is_seen_alike(shape, at, mark)

  edges_decide(frame_at(shape, at), mark.rect)                    // This decides what's shown.
  edges_decide(frame_at(shape, at).clear_part(shape), mark.rect)  // This decides what's kept.
}

proof fn marks_agree(job: Job, at: Placement) {
  claim every mark in job.photo.marks { is_seen_alike(job.shape, at, mark) } by {
    mark_agrees(job.shape, at, mark)
  }
}

proof fn room_agrees(job: Job, at: Placement, mark: Mark, percent: MarginPercent) {
  require is_in_image(mark.rect, job.photo.width, job.photo.height)

  spec clear = frame_at(job.shape, at).clear_part(job.shape)
  spec margin = Margin { percent, image: job.photo.image() }
  claim gives_room(job.shape.crop(at), mark, margin)
    == clear.has_surround_of(job.photo, mark.rect, percent)
  claim margin.surround(mark).contains(mark.rect)

  edges_decide(clear, margin.surround(mark))
}

spec fn is_tight_alike(job: Job, at: Placement, mark: Mark, percent: MarginPercent) -> Bool {
  crop = job.shape.crop(at)
  margin = Margin { percent, image: job.photo.image() }
  margin.surround(mark).contains(mark.rect)
    and is_tight(job.photo, job.shape, frame_at(job.shape, at), mark, percent)
      == (mark.kind is not :blemish and keeps(crop, mark) and not gives_room(crop, mark, margin))
}

proof fn tightness_agrees(job: Job, at: Placement, percent: MarginPercent) {
  claim every mark in job.photo.marks { is_tight_alike(job, at, mark, percent) } by {
    mark_agrees(job.shape, at, mark)
    room_agrees(job, at, mark, percent)
  }
}

pub proof fn tight_lists_agree(job: Job, at: Placement, margin: Margin) {
  require margin.image == job.photo.image()

  spec marks = job.photo.marks
  spec crop = job.shape.crop(at)
  spec frame = frame_at(job.shape, at)
  claim names_of(marks.filter(mark => is_tight(job.photo, job.shape, frame, mark, margin.percent)))
    == names_of(
      marks.filter(
        mark => mark.kind is not :blemish
          and keeps(crop, mark)
          and not gives_room(crop, mark, margin)
      )
    )

  tightness_agrees(job, at, margin.percent)
  filter_same(
    marks,
    mark => is_tight(job.photo, job.shape, frame, mark, margin.percent),
    mark => mark.kind is not :blemish and keeps(crop, mark) and not gives_room(crop, mark, margin),
  )
}

// An allowed crop has a margin just if it would still be allowed with that as the minimum.
proof fn insisting_agrees(job: Job, at: Placement, percent: MarginPercent) {
  require job.allows(at)

  claim job.insisting_on(percent).allows(at)
    == has_margin(job.photo, job.shape, frame_at(job.shape, at), percent)

  tightness_agrees(job, at, percent)
}

pub proof fn scores_agree(job: Job, at: Placement) {
  spec frame = frame_at(job.shape, at)
  claim job.score(at) == score_of(job.photo.marks, job.shape, frame)

  marks_agree(job, at)
}

pub proof fn lists_agree(job: Job, at: Placement, frame: Frame) {
  require frame == frame_at(job.shape, at)

  spec marks = job.photo.marks
  spec crop = job.shape.crop(at)
  claim names_of(marks.filter(mark => is_kept(job.shape, frame, mark)))
    == names_of(marks.filter(mark => mark.kind is not :blemish and keeps(crop, mark)))
  claim names_of(marks.filter(mark => is_left_out(frame, mark)))
    == names_of(marks.filter(mark => mark.kind is :optional and not shows(crop, mark)))
  claim names_of(marks.filter(mark => is_visible_blemish(frame, mark)))
    == names_of(marks.filter(mark => mark.kind is :blemish and shows(crop, mark)))

  marks_agree(job, at)
  filter_same(
    marks,
    mark => is_kept(job.shape, frame, mark),
    mark => mark.kind is not :blemish and keeps(crop, mark),
  )
  filter_same(
    marks,
    mark => is_left_out(frame, mark),
    mark => mark.kind is :optional and not shows(crop, mark),
  )
  filter_same(
    marks,
    mark => is_visible_blemish(frame, mark),
    mark => mark.kind is :blemish and shows(crop, mark),
  )
}

proof fn usable_agrees(job: Job, at: Placement) {
  spec frame = frame_at(job.shape, at)
  claim job.is_usable(at)
    == (has_shape(job.shape, frame) and shows_image(job.photo, job.shape, frame))

  crops_agree(job.shape, at)
  edges_decide(frame.clear_part(job.shape), job.photo.image())
}

pub proof fn allowed_agrees(job: Job, at: Placement) {
  claim job.allows(at) == is_allowed(job.photo, job.shape, job.photo.marks, frame_at(job.shape, at))

  marks_agree(job, at)
  tightness_agrees(job, at, job.shape.min_margin_percent)
  usable_agrees(job, at)
}

proof fn fitting_agrees(job: Job, marks: [Mark], at: Placement) {
  require job.has_a_size(), every mark in marks { job.photo.marks.has(mark) }

  spec frame = frame_at(job.shape, at)
  claim job.fits(:no_extra_padding, marks, at)
    == (is_allowed(job.photo, job.shape, marks, frame)
      and not has_extra_padding(job.photo, job.shape, frame))

  marks_agree(job, at)
  tightness_agrees(job, at, job.shape.min_margin_percent)
  usable_agrees(job, at)
  extra_padding_agrees(job, frame)
  shares_agree(job, job.fullest(), at)
}

// Whether the search can describe this frame, whose numbers may be too large for it.
spec fn is_in_reach(job: Job, frame: Frame) -> Bool {
  has_shape(job.shape, frame)
    and frame.width <= job.shape.ratio.width * max_scale
    and -frame.width < frame.x < job.photo.width
    and -frame.height < frame.y < job.photo.height
}

spec fn placement_of(job: Job, frame: Frame) -> Placement {
  require is_in_reach(job, frame)
  claim frame_at(job.shape, result) == frame

  proof only_multiples_match(job.shape.ratio, frame.width, frame.height)

  Placement { scale: frame.width / job.shape.ratio.width, x: frame.x, y: frame.y }
}

// If the search allows no crop, then no frame is allowed at all.
pub proof fn nothing_allowed_agrees(job: Job) {
  require every at: Placement { not job.allows(at) }

  claim every frame: Frame { not is_allowed(job.photo, job.shape, job.photo.marks, frame) } by {
    prove not job.allows(whole_image(job))
    if is_in_reach(job, frame) { allowed_agrees(job, placement_of(job, frame)) }
  }
}

pub proof fn forcing_agrees(job: Job, marks: [Mark]) {
  require job.has_a_size(), every mark in marks { job.photo.marks.has(mark) }

  claim job.forces_padding(marks) == forces_padding(job.photo, job.shape, marks)

  prove every at: Placement {
    if job.fits(:no_extra_padding, marks, at) { not forces_padding(job.photo, job.shape, marks) }
  } by {
    fitting_agrees(job, marks, at)
  }

  prove every frame: Frame {
    if job.forces_padding(marks) and is_allowed(job.photo, job.shape, marks, frame) {
      has_extra_padding(job.photo, job.shape, frame)
    }
  } by {
    if is_in_reach(job, frame) {
      fitting_agrees(job, marks, placement_of(job, frame))
    } else {
      none_is_fuller(job, whole_image(job))
      huge_frames_lose(job, job.fullest(), frame)
    }
  }
}

pub spec fn has_fill(photo: Photo, frame: Frame, fill: Fill) -> Bool {
  fill.frame_pixels == frame.pixels()
    and fill.image_pixels == frame.pixels() - padding_pixels(photo, frame)
}

proof fn fuller_agrees(job: Job, marks: [Mark], frame: Frame, fill: Fill, at: Placement) {
  require has_fill(job.photo, frame, fill), every mark in marks { job.photo.marks.has(mark) }

  spec other = frame_at(job.shape, at)
  claim job.fits(:fuller_than(fill), marks, at)
    == (is_allowed(job.photo, job.shape, marks, other)
      and has_smaller_share_of_padding(job.photo, other, frame))

  marks_agree(job, at)
  tightness_agrees(job, at, job.shape.min_margin_percent)
  usable_agrees(job, at)
  fill_agrees(job, at)
}

pub proof fn needing_all_agrees(job: Job, marks: [Mark], frame: Frame, fill: Fill) {
  require has_fill(job.photo, frame, fill), every mark in marks { job.photo.marks.has(mark) }

  claim job.rules_out(:fuller_than(fill), marks)
    == needs_all_padding(job.photo, job.shape, marks, frame)

  prove every other: Frame {
    if job.rules_out(:fuller_than(fill), marks) and is_allowed(job.photo, job.shape, marks, other) {
      not has_smaller_share_of_padding(job.photo, other, frame)
    }
  } by {
    if is_in_reach(job, other) {
      fuller_agrees(job, marks, frame, fill, placement_of(job, other))
    } else {
      fuller_agrees(job, marks, frame, fill, whole_image(job))
      whole_image_does_better(job, other, frame)
    }
  }
}

// If a frame is too large for the search, the whole image is allowed, and has less padding.
proof fn whole_image_does_better(job: Job, huge: Frame, frame: Frame) {
  require has_shape(job.shape, huge), huge.width > job.shape.ratio.width * max_scale
  require frame.pixels() > 0

  spec whole = frame_at(job.shape, whole_image(job))
  claim is_allowed(job.photo, job.shape, job.photo.marks, whole)
  claim if has_smaller_share_of_padding(job.photo, huge, frame) {
    has_smaller_share_of_padding(job.photo, whole, frame)
  }

  allowed_agrees(job, whole_image(job))
  huge_frames_lose(job, whole_image(job), huge)
  padding_is_outside(job.photo, huge)
  padding_is_outside(job.photo, whole)

  // So whatever the huge frame beats, the whole image beats too.
  paddings_are_ordered(job.photo, huge, whole, frame)
}

spec fn is_least_padded(photo: Photo, shape: Shape, marks: [Mark], frame: Frame) -> Bool {
  is_allowed(photo, shape, marks, frame) and every other: Frame {
    if is_allowed(photo, shape, marks, other) {
      not has_smaller_share_of_padding(photo, other, frame)
    }
  }
}

proof fn fullest_agrees(job: Job) {
  require job.has_a_size()

  spec frame = frame_at(job.shape, job.fullest())
  claim is_least_padded(job.photo, job.shape, [], frame)

  prove every other: Frame {
    if is_allowed(job.photo, job.shape, [], other) {
      not has_smaller_share_of_padding(job.photo, other, frame)
    }
  } by {
    if is_in_reach(job, other) {
      usable_agrees(job, placement_of(job, other))
      none_is_fuller(job, placement_of(job, other))
      shares_agree(job, placement_of(job, other), job.fullest())
    } else {
      none_is_fuller(job, whole_image(job))  // The next step needs this.
      huge_frames_lose(job, job.fullest(), other)
    }
  }
}

proof fn extra_padding_agrees(job: Job, frame: Frame) {
  require job.has_a_size(), frame.pixels() > 0

  spec least = frame_at(job.shape, job.fullest())
  claim has_extra_padding(job.photo, job.shape, frame)
    == has_smaller_share_of_padding(job.photo, least, frame)

  fullest_agrees(job)
  prove every other: Frame {
    if is_allowed(job.photo, job.shape, [], other)
        and has_smaller_share_of_padding(job.photo, other, frame) {
      has_smaller_share_of_padding(job.photo, least, frame)
    }
  } by {
    paddings_are_ordered(job.photo, other, least, frame)
  }
}

// If a has no less padding than b, and b no less than c, then a has no less than c.
proof fn paddings_are_ordered(photo: Photo, a: Frame, b: Frame, c: Frame) {
  require a.pixels() > 0, b.pixels() > 0, c.pixels() > 0

  claim if has_smaller_share_of_padding(photo, a, c) {
    has_smaller_share_of_padding(photo, a, b) or has_smaller_share_of_padding(photo, b, c)
  }
}

proof fn padding_is_outside(photo: Photo, frame: Frame) {
  require frame.width > 0, frame.height > 0

  claim padding_pixels(photo, frame) >= 0 and frame.pixels() > 0
  claim (padding_pixels(photo, frame) == 0) == is_inside(photo, frame)
}

// The least padded frame shows whether some marks need padding.
proof fn least_padding_decides(photo: Photo, shape: Shape, marks: [Mark], least: Frame) {
  require is_least_padded(photo, shape, marks, least)

  claim needs_padding(photo, shape, marks) == not is_inside(photo, least)

  padding_is_outside(photo, least)
  prove every frame: Frame {
    if would_do(photo, shape, marks, frame) { is_inside(photo, least) }
  } by {
    padding_is_outside(photo, frame)
  }
}

pub proof fn too_small_agrees(job: Job) {
  require job.has_a_size()

  claim job.is_too_small() == needs_padding(job.photo, job.shape, [])

  fullest_agrees(job)
  least_padding_decides(job.photo, job.shape, [], frame_at(job.shape, job.fullest()))
}

// The best frame's own padding shows whether any is needed, and whether the marks force it.
pub proof fn best_decides_padding(photo: Photo, shape: Shape, wish: Int, best: Frame) {
  require is_best(photo, shape, wish, best)

  claim needs_padding(photo, shape, photo.marks) == not is_inside(photo, best)
  claim forces_padding(photo, shape, photo.marks) == has_extra_padding(photo, shape, best)
  claim if is_inside(photo, best) {
    not has_extra_padding(photo, shape, best) and not needs_padding(photo, shape, [])
  }

  // Padding is the first thing that frames are compared by.
  prove is_least_padded(photo, shape, photo.marks, best)

  // So it's inside the image if any allowed frame is.
  least_padding_decides(photo, shape, photo.marks, best)

  padding_is_outside(photo, best)
  prove every other: Frame {
    if is_allowed(photo, shape, [], other) and has_smaller_share_of_padding(photo, other, best) {
      forces_padding(photo, shape, photo.marks) and not is_inside(photo, best)
    }
  } by {
    padding_is_outside(photo, other)
    prove every frame: Frame {
      if is_allowed(photo, shape, photo.marks, frame) {
        has_smaller_share_of_padding(photo, other, frame)
      }
    } by {
      // What has less padding than the best has less than any that's allowed.
      paddings_are_ordered(photo, other, frame, best)
    }
  }
}

// A wish only decides between frames that have the same padding, score and size.
pub proof fn best_frames_are_level(
  photo: Photo,
  shape: Shape,
  wish_a: Int,
  a: Frame,
  wish_b: Int,
  b: Frame,
) {
  require is_best(photo, shape, wish_a, a), is_best(photo, shape, wish_b, b)

  claim a.width == b.width and a.height == b.height
  claim score_of(photo.marks, shape, a) == score_of(photo.marks, shape, b)
  claim padding_pixels(photo, a) == padding_pixels(photo, b)

  if a != b {
    prove is_better(photo, shape, wish_a, a, b) and is_better(photo, shape, wish_b, b, a)
    padding_is_outside(photo, a)
  }
}

// A chosen frame that's within the limit is itself the one which shows that some frame can be.
pub proof fn limit_is_kept_if_possible(photo: Photo, shape: Shape, chosen: Frame) {
  require is_allowed(photo, shape_in_force(photo, shape), photo.marks, chosen)

  claim is_within_max_width(shape, chosen.width)
    == any frame: Frame { is_allowed(photo, shape, photo.marks, frame) }
}

// A `max_width` only changes which frames are allowed, and not which of two is the better.
pub proof fn limited_best_agrees(
  photo: Photo,
  shape: Shape,
  wish: Int,
  free: Frame,
  limited: Frame,
) {
  spec unlimited = Shape { ..shape, max_width: none }
  spec in_force = shape_in_force(photo, shape)

  require is_best(photo, shape_in_force(photo, unlimited), wish, free),
    is_best(photo, in_force, wish, limited)

  claim if is_within_max_width(shape, free.width) { limited == free }

  prove is_allowed(photo, unlimited, photo.marks, limited)
  if limited != free and is_allowed(photo, in_force, photo.marks, free) {
    // Each would be better than the other, by the same measures.
    prove is_better(photo, unlimited, wish, free, limited)
      and is_better(photo, in_force, wish, limited, free)
    measures_ignore_max_width(photo, in_force, wish, free)
    measures_ignore_max_width(photo, in_force, wish, limited)
  }
}

pub proof fn measures_ignore_max_width(photo: Photo, shape: Shape, wish: Int, frame: Frame) {
  spec unlimited = Shape { ..shape, max_width: none }
  claim score_of(photo.marks, shape, frame) == score_of(photo.marks, unlimited, frame)
  claim margin_of(photo, shape, frame, wish) == margin_of(photo, unlimited, frame, wish)
}

pub proof fn fill_agrees(job: Job, at: Placement) {
  claim has_fill(job.photo, frame_at(job.shape, at), job.fill(at))
}

proof fn shares_agree(job: Job, a: Placement, b: Placement) {
  claim is_fuller(job.fill(a), job.fill(b))
    == has_smaller_share_of_padding(job.photo, frame_at(job.shape, a), frame_at(job.shape, b))

  fill_agrees(job, a)
  fill_agrees(job, b)
}

proof fn centring_agrees(job: Job, at: Placement) {
  require job.focus == job.photo.focus()

  claim job.off_centre(at) == off_centre(job.photo, job.shape, frame_at(job.shape, at))
}

spec fn margin_at(job: Job, at: Placement, wish: Int) -> Int {
  margin_of(job.photo, job.shape, frame_at(job.shape, at), wish)
}

// A crop that's level with the roomiest has no more margin, and if it has as much it's no better.
proof fn margins_agree(
  job: Job,
  wish: MarginPercent,
  best: Placement,
  margin: MarginPercent,
  other: Placement,
) {
  require is_roomiest(job, wish, best, margin), job.allows(other)
  require job.rank(other).is_level_with(job.rank(best))

  claim margin_at(job, other, wish) <= margin
  claim (margin_at(job, other, wish) == margin) == job.insisting_on(margin).allows(other)

  insisting_agrees(job, other, margin)

  // It would be allowed with its own margin as the minimum, so that can't be the greater.
  insisting_agrees(job, other, margin_at(job, other, wish))
}

proof fn order_agrees(job: Job, wish: Int, a: Placement, b: Placement) {
  require job.focus == job.photo.focus(), a != b, not is_ahead_of(job.rank(b), job.rank(a))
  require is_ahead_of(job.rank(a), job.rank(b))
    or margin_at(job, a, wish) > margin_at(job, b, wish)
    or (margin_at(job, a, wish) == margin_at(job, b, wish)
      and not outranks(job.rank(b), job.rank(a)))

  claim is_better(job.photo, job.shape, wish, frame_at(job.shape, a), frame_at(job.shape, b))

  shares_agree(job, a, b)
  shares_agree(job, b, a)
  scores_agree(job, a)
  centring_agrees(job, a)

  // The other crop is measured alike too.
  scores_agree(job, b)
  centring_agrees(job, b)  // So the two orders compare the same numbers.
}

// A frame that's too large for the search shows no more of the image than `whole_image` does.
proof fn huge_frames_lose(job: Job, best: Placement, huge: Frame) {
  require if job.allows(whole_image(job)) {
    not is_fuller(job.fill(whole_image(job)), job.fill(best))
  }

  require has_shape(job.shape, huge), huge.width > job.shape.ratio.width * max_scale

  claim has_smaller_share_of_padding(job.photo, frame_at(job.shape, best), huge)

  whole = whole_image(job)
  small = frame_at(job.shape, whole)
  image = job.photo.width * job.photo.height
  only_multiples_match(job.shape.ratio, huge.width, huge.height)
  fill_agrees(job, best)
  fill_agrees(job, whole)
  prove job.fill(whole).image_pixels == image
  product_grows(small.width + 1, small.height, huge.width, huge.height)
  prove small.pixels() < huge.pixels()
  prove huge.pixels() - padding_pixels(job.photo, huge) <= image
  shares_are_ordered(
    job.fill(best).image_pixels,
    job.fill(best).frame_pixels,
    image,
    small.pixels(),
    huge.pixels() - padding_pixels(job.photo, huge),
    huge.pixels(),
  )
}

// a / whole_a is at least b / whole_b, and c is no more than b, out of a larger whole.
proof fn shares_are_ordered(a: Int, whole_a: Int, b: Int, whole_b: Int, c: Int, whole_c: Int) {
  require 0 < whole_a, 0 < whole_b < whole_c, 0 < b, c <= b, b * whole_a <= a * whole_b

  claim (whole_a - a) * whole_c < (whole_c - c) * whole_a
}

pub proof fn best_agrees(job: Job, wish: MarginPercent, best: Placement, margin: MarginPercent) {
  require job.focus == job.photo.focus(), is_roomiest(job, wish, best, margin)

  spec frame = frame_at(job.shape, best)
  claim is_best(job.photo, job.shape, wish, frame)
  claim margin == margin_of(job.photo, job.shape, frame, wish)
  claim has_margin(job.photo, job.shape, frame, margin)

  allowed_agrees(job, best)
  insisting_agrees(job, best, margin)
  prove every other: Frame {
    if is_allowed(job.photo, job.shape, job.photo.marks, other) and other != frame {
      is_better(job.photo, job.shape, wish, frame, other)
    }
  } by {
    if is_in_reach(job, other) {
      at = placement_of(job, other)

      // The search allows this frame too, so it's behind the best or level with it.
      allowed_agrees(job, at)
      ties_are_level(job, at, best)
      if not is_ahead_of(job.rank(best), job.rank(at)) {
        margins_agree(job, wish, best, margin, at)
      }

      order_agrees(job, wish, best, at)
    } else {
      huge_frames_lose(job, best, other)
    }
  }
}
