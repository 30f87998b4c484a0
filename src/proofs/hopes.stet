part of hopes

// The columns and the rows of the image that a crop shows.
spec fn columns_shown(job: Job, at: Placement) -> Int {
  length_inside(job.shape.crop(at).frame.left, job.shape.crop(at).frame.right, job.photo.width)
}

spec fn rows_shown(job: Job, at: Placement) -> Int {
  length_inside(job.shape.crop(at).frame.top, job.shape.crop(at).frame.bottom, job.photo.height)
}

// Along each axis, the favourite covers the most of the image, and of the positions that cover as
// much it's the first that's nearest the focus.
proof fn favourite_is_best(job: Job, region: Region, other: Placement) {
  require region.has(other), other.scale == region.last.scale

  spec at = favourite(job, region)
  claim job.fill(other).image_pixels <= job.fill(at).image_pixels
  claim if job.fill(other).image_pixels == job.fill(at).image_pixels > 0 {
    (job.off_centre(at), at.y, at.x) <= (job.off_centre(other), other.y, other.x)
  }

  // Each axis is best by itself, so an equal area means that both are equal.
  prove columns_shown(job, other) <= columns_shown(job, at)
    and rows_shown(job, other) <= rows_shown(job, at)
  equal_products(
    columns_shown(job, other),
    rows_shown(job, other),
    columns_shown(job, at),
    rows_shown(job, at),
  )

  spec aim = job.focus.rounded_up()
  spec ours = centre_of(job.shape.crop(at).clear)
  spec theirs = centre_of(job.shape.crop(other).clear)
  rounding_up_keeps_order(job.focus.x, job.focus.weight, aim.x, ours.x, theirs.x)
  rounding_up_keeps_order(job.focus.y, job.focus.weight, aim.y, ours.y, theirs.y)
}

// `a` and `b` are whole pixels apart, and `aim` is sum / weight rounded up. Whichever of them is
// the first that's nearest the aim is also the first that's nearest the exact point.
proof fn rounding_up_keeps_order(sum: Int, weight: Int, aim: Int, a: Int, b: Int) {
  require weight > 0, weight * (aim - 1) < sum <= weight * aim, (a - b) % 2 == 0

  claim if ((a - aim).abs(), a) <= ((b - aim).abs(), b) {
    ((weight * a - sum).abs(), a) <= ((weight * b - sum).abs(), b)
  }
}

proof fn larger_shows_more(job: Job, small: Placement, large: Placement) {
  require small.x == large.x, small.y == large.y, small.scale <= large.scale

  claim job.fill(small).image_pixels <= job.fill(large).image_pixels

  product_grows(
    columns_shown(job, small),
    rows_shown(job, small),
    columns_shown(job, large),
    rows_shown(job, large),
  )
}

spec fn hoped_fill(job: Job, region: Region) -> Fill {
  most_shown = job.fill(favourite(job, region)).image_pixels
  Fill {
    image_pixels: most_shown,
    frame_pixels: max(job.fill(region.first).frame_pixels, most_shown),
  }
}

spec fn is_within_limits(job: Job, region: Region, other: Placement) -> Bool {
  bounds = region.bounds(job.shape)
  at = favourite(job, region)
  not job.photo.marks.any(mark => bounds.always_harms(mark))
    and job.fill(at).image_pixels > 0
    and job.score(other) <= job.photo.marks.sum(mark => i128(bounds.best_worth(mark)))
    and not is_fuller(job.fill(other), hoped_fill(job, region))
    and (is_fuller(hoped_fill(job, region), job.fill(other))
      or other.scale < at.scale
      or (job.off_centre(at), at.y, at.x) <= (job.off_centre(other), other.y, other.x))
}

proof fn limits_hold(job: Job, region: Region, other: Placement) {
  require region.has(other), job.allows(other)

  claim is_within_limits(job, region, other)

  bounds = region.bounds(job.shape)
  crop = job.shape.crop(other)
  bounds_hold(region, job.shape, other)
  sum_le(job.photo.marks, mark => worth(crop, mark), mark => bounds.best_worth(mark))
  enlarged = Placement { ..other, scale: region.last.scale }
  larger_shows_more(job, other, enlarged)
  favourite_is_best(job, region, enlarged)
  at = favourite(job, region)
  frames_grow(job, region.first, other)
  fill_has_limits(job, other)
  fill_has_limits(job, at)
  shares_compare(job.fill(other), hoped_fill(job, region), job.fill(region.first).frame_pixels)
}

proof fn shares_compare(actual: Fill, hoped: Fill, least_frame: Int) {
  require actual.image_pixels <= hoped.image_pixels, actual.image_pixels <= actual.frame_pixels
  require least_frame <= actual.frame_pixels,
    hoped.frame_pixels == max(least_frame, hoped.image_pixels)

  claim not is_fuller(actual, hoped)
  claim if hoped.image_pixels <= actual.frame_pixels and actual.image_pixels < hoped.image_pixels {
    is_fuller(hoped, actual)
  }
}

// A crop that keeps a mark shows no more rows than its clear part and those beyond the mark.
proof fn caption_limits_fill(job: Job, region: Region, at: Placement, room: Int) {
  require region.has(at), job.allows(at)
  require any mark in job.photo.marks {
    region.bounds(job.shape).has_to_keep(mark) and rows_beyond(job, mark) == room
  }

  spec least = job.shape.height(region.first.scale)
  spec clear_percent = 100 - job.shape.caption_percent
  claim job.fill(at).image_pixels * (100 * least)
    <= (clear_percent * least + 100 * room) * job.fill(at).frame_pixels

  frame = job.shape.crop(at).frame
  prove room >= 0 and least <= frame.height()
  prove 100 * rows_shown(job, at) <= clear_percent * frame.height() + 100 * room
  prove rows_shown(job, at) * (100 * least) <= (clear_percent * least + 100 * room) * frame.height()
  product_grows(
    columns_shown(job, at),
    rows_shown(job, at) * (100 * least),
    frame.width(),
    (clear_percent * least + 100 * room) * frame.height(),
  )
}
