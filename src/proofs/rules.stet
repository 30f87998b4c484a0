part of rules

pub proof fn fuller_meets_goal(job: Job, goal: Goal, less: Fill, more: Fill) {
  require job.meets(goal, less), not is_fuller(less, more)

  claim job.meets(goal, more)
}

// If a is no better than b, and b is no better than c, then a is no better than c.
pub proof fn ranks_are_ordered(a: Rank, b: Rank, c: Rank) {
  claim if not outranks(a, b) and not outranks(b, c) { not outranks(a, c) }
}

pub proof fn fill_has_limits(job: Job, at: Placement) {
  claim job.fill(at).image_pixels <= job.fill(at).frame_pixels
  claim (job.fill(at).image_pixels < job.fill(at).frame_pixels) == job.is_padded(at)
  claim job.fill(at).image_pixels <= job.photo.width * job.photo.height

  // The image only fills the frame if it fills both its width and its height.
  frame = job.shape.crop(at).frame
  equal_products(
    length_inside(frame.left, frame.right, job.photo.width),
    length_inside(frame.top, frame.bottom, job.photo.height),
    frame.width(),
    frame.height(),
  )
}

pub proof fn none_is_fuller(job: Job, at: Placement) {
  require job.shape.least_scale() <= at.scale

  claim not is_fuller(job.fill(at), job.fill(job.fullest()))

  small = job.shape.crop(job.fullest()).frame
  frame = job.shape.crop(at).frame
  prove small.width() <= frame.width() and small.height() <= frame.height()

  // The share of the frame is the share of a row times the share of a column.
  shorter_is_fuller(small.left, small.right, frame.left, frame.right, job.photo.width)
  shorter_is_fuller(small.top, small.bottom, frame.top, frame.bottom, job.photo.height)
  product_grows(
    length_inside(frame.left, frame.right, job.photo.width) * small.width(),
    length_inside(frame.top, frame.bottom, job.photo.height) * small.height(),
    length_inside(small.left, small.right, job.photo.width) * frame.width(),
    length_inside(small.top, small.bottom, job.photo.height) * frame.height(),
  )
}

// A side of the image fills at least as great a share of a..b, which is flush with one of its ends,
// as of any c..d that's no shorter.
proof fn shorter_is_fuller(a: Coordinate, b: Coordinate, c: Coordinate, d: Coordinate, side: Side) {
  require a == 0 or b == side, 0 < b - a <= d - c

  claim length_inside(c, d, side) * (b - a) <= length_inside(a, b, side) * (d - c)
}

pub proof fn equal_products(a: Int, b: Int, most_a: Int, most_b: Int) {
  require 0 <= a <= most_a, 0 <= b <= most_b

  claim a * b <= most_a * most_b
  claim if a * b == most_a * most_b > 0 { a == most_a > 0 and b == most_b > 0 }
}

pub proof fn frames_grow(job: Job, small: Placement, large: Placement) {
  require small.scale <= large.scale

  claim job.fill(small).frame_pixels <= job.fill(large).frame_pixels
  claim if small.scale < large.scale { job.fill(small).frame_pixels < job.fill(large).frame_pixels }

  if small.scale < large.scale {
    product_grows(
      job.shape.width(small.scale) + 1,
      job.shape.height(small.scale),
      job.shape.width(large.scale),
      job.shape.height(large.scale),
    )
  }
}

// Crops of one size have frames of as many pixels, so equal shares are equal fills.
pub proof fn ties_are_level(job: Job, a: Placement, b: Placement) {
  claim job.rank(a).is_level_with(job.rank(b))
    == (not is_ahead_of(job.rank(a), job.rank(b)) and not is_ahead_of(job.rank(b), job.rank(a)))

  if a.scale == b.scale {
    frames_grow(job, a, b)
    frames_grow(job, b, a)
  }
}
