part of hopes

// The columns and the rows of the image that a crop shows.
spec fn columns_shown(job: Job, at: Placement) -> Int {
  length_inside(job.shape.crop(at).frame.left, job.shape.crop(at).frame.right, job.photo.width)
}

spec fn rows_shown(job: Job, at: Placement) -> Int {
  length_inside(job.shape.crop(at).frame.top, job.shape.crop(at).frame.bottom, job.photo.height)
}

// Along each axis, the favourite covers the most of the image, and of the positions that cover as
// much it's the first that's nearest the focus.
proof fn favourite_is_best(job: Job, zone: Zone, other: Placement) {
  require zone.is_in_range(other), other.scale == zone.scale.last

  spec at = favourite(job, zone)
  claim job.fill(other).image_pixels <= job.fill(at).image_pixels
  claim if job.fill(other).image_pixels == job.fill(at).image_pixels > 0 {
    (job.off_centre(at), at.y, at.x) <= (job.off_centre(other), other.y, other.x)
  }

  // Each axis is best by itself, so an equal area means that both are equal.
  prove columns_shown(job, other) <= columns_shown(job, at)
    and rows_shown(job, other) <= rows_shown(job, at)
  equal_products(
    columns_shown(job, other),
    rows_shown(job, other),
    columns_shown(job, at),
    rows_shown(job, at),
  )

  spec aim = job.focus.rounded_up()
  spec ours = centre_of(job.shape.crop(at).clear)
  spec theirs = centre_of(job.shape.crop(other).clear)
  rounding_up_keeps_order(job.focus.x, job.focus.weight, aim.x, ours.x, theirs.x)
  rounding_up_keeps_order(job.focus.y, job.focus.weight, aim.y, ours.y, theirs.y)
}

// `a` and `b` are whole pixels apart, and `aim` is sum / weight rounded up. Whichever of them is
// the first that's nearest the aim is also the first that's nearest the exact point.
proof fn rounding_up_keeps_order(sum: Int, weight: Int, aim: Int, a: Int, b: Int) {
  require weight > 0, weight * (aim - 1) < sum <= weight * aim, (a - b) % 2 == 0

  claim if ((a - aim).abs(), a) <= ((b - aim).abs(), b) {
    ((weight * a - sum).abs(), a) <= ((weight * b - sum).abs(), b)
  }
}

// The share of a row of the frame that the image fills, and the share of a column.
spec fn row_fill(job: Job, at: Placement) -> Fill {
  Fill { image_pixels: columns_shown(job, at), frame_pixels: job.shape.width(at.scale) }
}

spec fn column_fill(job: Job, at: Placement) -> Fill {
  Fill { image_pixels: rows_shown(job, at), frame_pixels: job.shape.height(at.scale) }
}

proof fn share_holds(axis: Axis, best_start: Offset, start: Coordinate, end: Coordinate) {
  require axis.start.has(start), axis.end.has(end), axis.length.has(end - start)

  spec shown = length_inside(start, end, axis.side)

  require 0 < shown <= length_inside(best_start, best_start + axis.length.last, axis.side)

  spec share = axis.best_share(best_start)
  claim shown * share.frame_pixels <= share.image_pixels * (end - start)

  padding = end - start - shown

  // The share counts at least as much of the image as this frame shows, and no more padding.
  prove shown <= share.image_pixels
  prove share.frame_pixels <= share.image_pixels + padding
}

proof fn favourite_shows_most(job: Job, zone: Zone, other: Placement) {
  require zone.is_in_range(other)

  spec at = favourite(job, zone)
  claim at.scale == zone.scale.last
  claim columns_shown(job, other) <= columns_shown(job, at)
  claim rows_shown(job, other) <= rows_shown(job, at)
}

proof fn row_share_holds(job: Job, zone: Zone, at: Placement, other: Placement) {
  require zone.has(job.shape, other), job.allows(other)
  require at.scale == zone.scale.last, columns_shown(job, other) <= columns_shown(job, at)

  claim not is_fuller(row_fill(job, other), columns_of(job, zone).best_share(at.x))

  frame = job.shape.crop(other).frame
  share_holds(columns_of(job, zone), at.x, frame.left, frame.right)
}

proof fn column_share_holds(job: Job, zone: Zone, at: Placement, other: Placement) {
  require zone.has(job.shape, other), job.allows(other)
  require at.scale == zone.scale.last, rows_shown(job, other) <= rows_shown(job, at)

  claim not is_fuller(column_fill(job, other), rows_of(job, zone).best_share(at.y))

  frame = job.shape.crop(other).frame
  share_holds(rows_of(job, zone), at.y, frame.top, frame.bottom)
}

proof fn fills_multiply(job: Job, at: Placement, across: Fill, down: Fill, product: Fill) {
  require not is_fuller(row_fill(job, at), across), not is_fuller(column_fill(job, at), down)
  require product.image_pixels == across.image_pixels * down.image_pixels
  require product.frame_pixels == across.frame_pixels * down.frame_pixels

  claim not is_fuller(job.fill(at), product)

  product_grows(
    columns_shown(job, at) * across.frame_pixels,
    rows_shown(job, at) * down.frame_pixels,
    across.image_pixels * job.shape.width(at.scale),
    down.image_pixels * job.shape.height(at.scale),
  )
}

// A column's fill is either in pixels, or in hundredths of them for a frame that isn't very tall.
spec fn is_small_column(job: Job, scale: Scale, down: Fill) -> Bool {
  down.image_pixels <= 100 * max_side
    and down.frame_pixels <= max(job.shape.height(scale), 1000 * max_side)
}

proof fn product_is_comparable(job: Job, scale: Scale, across: Fill, down: Fill) {
  require job.shape.has_short_side(scale), is_small_column(job, scale, down)
  require across.image_pixels <= max_side, across.frame_pixels <= job.shape.width(scale)

  claim across.image_pixels * down.image_pixels <= max_image_pixels
  claim across.frame_pixels * down.frame_pixels <= max_frame_pixels
}

proof fn hope_holds(job: Job, zone: Zone, hope: Rank, other: Placement) {
  require zone.is_in_range(other), hope.at == favourite(job, zone), hope.fill.image_pixels > 0
  require not is_fuller(job.fill(other), hope.fill), job.score(other) <= hope.score
  require hope.off_centre
    == if is_fuller(job.fill(hope.at), hope.fill) { -1 } else { job.off_centre(hope.at) }

  claim not outranks(job.rank(other), hope)

  if other.scale == zone.scale.last {
    favourite_is_best(job, zone, other)
    same_frames_compare(job.fill(other), job.fill(hope.at), hope.fill)
  }
}

// If `a` is as full as the limit, and `b` is no fuller than that, then `b` shows no more than `a`.
proof fn same_frames_compare(a: Fill, b: Fill, limit: Fill) {
  require a.frame_pixels == b.frame_pixels

  claim if not is_fuller(limit, a) and not is_fuller(b, limit) { b.image_pixels <= a.image_pixels }
  claim if not is_fuller(limit, a) and limit.image_pixels > 0 { a.image_pixels > 0 }
}

spec fn limits_caption(job: Job, zone: Zone, rows: Int) -> Bool {
  rows == rows_beyond_line(job, zone) or any mark in job.photo.marks {
    zone.bounds(job.shape).has_to_keep(mark) and rows_beyond(job, mark) == rows
  }
}

// A crop shows no more rows than its clear part and those that its caption can cover.
proof fn caption_limits_fill(job: Job, zone: Zone, at: Placement, room: Int) {
  require zone.has(job.shape, at), job.allows(at), limits_caption(job, zone, room)

  spec least = job.shape.height(zone.scale.first)
  spec height = job.shape.height(at.scale)
  spec clear_percent = 100 - job.shape.caption_percent
  claim rows_shown(job, at) * (100 * least) <= (clear_percent * least + 100 * room) * height

  prove room >= 0 and least <= height
  prove 100 * rows_shown(job, at) <= clear_percent * height + 100 * room
}
