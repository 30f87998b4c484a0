// A frame's numbers have no limit, and a placement's do. The frames that are out of the search's
// reach don't matter.
part of agreement

// Whether the search can describe this frame, whose numbers may be too large for it.
spec fn is_in_reach(job: Job, frame: Frame) -> Bool {
  has_shape(job.shape, frame)
    and frame.width <= job.shape.ratio.width * max_scale
    and -frame.width < frame.x < job.photo.width
    and -frame.height < frame.y < job.photo.height
}

spec fn placement_of(job: Job, frame: Frame) -> Placement {
  require is_in_reach(job, frame)
  claim frame_at(job.shape, result) == frame

  proof only_multiples_match(job.shape.ratio, frame.width, frame.height)

  Placement { scale: frame.width / job.shape.ratio.width, x: frame.x, y: frame.y }
}

// If the search allows no crop, then no frame is allowed at all.
pub proof fn nothing_allowed_agrees(job: Job) {
  require every at: Placement { not job.allows(at) }

  claim every frame: Frame { not is_allowed(job.photo, job.shape, job.photo.marks, frame) } by {
    prove not job.allows(whole_image(job))
    if is_in_reach(job, frame) { allowed_agrees(job, placement_of(job, frame)) }
  }
}

// A frame that's too large for the search shows no more of the image than `whole_image` does.
proof fn huge_frames_lose(job: Job, best: Placement, huge: Frame) {
  require if job.allows(whole_image(job)) {
    not is_fuller(job.fill(whole_image(job)), job.fill(best))
  }

  require has_shape(job.shape, huge), huge.width > job.shape.ratio.width * max_scale

  claim has_smaller_share_of_padding(job.photo, frame_at(job.shape, best), huge)

  whole = whole_image(job)
  small = frame_at(job.shape, whole)
  image = job.photo.width * job.photo.height
  only_multiples_match(job.shape.ratio, huge.width, huge.height)
  fill_agrees(job, best)
  fill_agrees(job, whole)
  prove job.fill(whole).image_pixels == image
  product_grows(small.width + 1, small.height, huge.width, huge.height)
  prove small.pixels() < huge.pixels()
  prove huge.pixels() - padding_pixels(job.photo, huge) <= image
  shares_are_ordered(
    job.fill(best).image_pixels,
    job.fill(best).frame_pixels,
    image,
    small.pixels(),
    huge.pixels() - padding_pixels(job.photo, huge),
    huge.pixels(),
  )
}

// a / whole_a is at least b / whole_b, and c is no more than b, out of a larger whole.
proof fn shares_are_ordered(a: Int, whole_a: Int, b: Int, whole_b: Int, c: Int, whole_c: Int) {
  require 0 < whole_a, 0 < whole_b < whole_c, 0 < b, c <= b, b * whole_a <= a * whole_b

  claim (whole_a - a) * whole_c < (whole_c - c) * whole_a
}

// If a frame is too large for the search, the whole image is allowed, and has less padding.
proof fn whole_image_does_better(job: Job, huge: Frame, frame: Frame) {
  require has_shape(job.shape, huge), huge.width > job.shape.ratio.width * max_scale
  require frame.pixels() > 0

  spec whole = frame_at(job.shape, whole_image(job))
  claim is_allowed(job.photo, job.shape, job.photo.marks, whole)
  claim if has_smaller_share_of_padding(job.photo, huge, frame) {
    has_smaller_share_of_padding(job.photo, whole, frame)
  }

  allowed_agrees(job, whole_image(job))
  huge_frames_lose(job, whole_image(job), huge)
  padding_is_outside(job.photo, huge)
  padding_is_outside(job.photo, whole)

  // So whatever the huge frame beats, the whole image beats too.
  paddings_are_ordered(job.photo, huge, whole, frame)
}
