// The best that can be hoped for from a zone, without looking at each of its crops.
part proofs/hopes

import ./geometry { Coordinate, Side, max_side }
import ./photos { Mark, centre_of }
import ./rules {
  Fill, Job, Rank, equal_products, is_fuller, length_inside, max_frame_pixels, max_image_pixels,
  outranks, worth,
}
import ./shapes { Offset, Placement, Scale }
import ./zones { Span, Zone }

pub spec fn is_unbeaten_in(job: Job, zone: Zone, rank: Rank) -> Bool {
  every at: Placement {
    if zone.has(job.shape, at) and job.allows(at) { not outranks(job.rank(at), rank) }
  }
}

spec fn allows_nothing_in(job: Job, zone: Zone) -> Bool {
  every at: Placement { not (zone.has(job.shape, at) and job.allows(at)) }
}

spec fn is_hope_for(job: Job, zone: Zone, hope: Rank) -> Bool {
  zone.is_in_range(hope.at) and hope.fill.is_comparable() and is_unbeaten_in(job, zone, hope)
}

// A zone that's been narrowed, and a rank that no allowed crop in it beats.
pub data Prospect { zone: Zone, hope: Rank }

pub spec fn is_prospect_for(job: Job, zone: Zone, prospect: Prospect?) -> Bool {
  some(Prospect { zone: narrow, hope }) = prospect else return allows_nothing_in(job, zone)
  narrow.extent() <= zone.extent()
    and narrow.scale.last <= zone.scale.last
    and is_hope_for(job, narrow, hope)
    and every at: Placement { zone.has(job.shape, at) == narrow.has(job.shape, at) }
}

// Returns none if it's plain that the zone has no allowed crop.
pub fn prospect_for(job: Job, zone: Zone) -> Prospect? {
  proved require job.shape.has_short_side(zone.scale.last)
  claim is_prospect_for(job, zone, result)

  narrow = try zone.narrowed(job.shape)
  Prospect { zone: narrow, hope: try best_hope(job, narrow) }
}

fn best_hope(job: Job, zone: Zone) -> Rank? {
  proved require job.shape.has_short_side(zone.scale.last)
  claim if result is some(hope) {
    is_hope_for(job, zone, hope)
  } else {
    allows_nothing_in(job, zone)
  }

  bounds = zone.bounds(job.shape)
  margin = job.min_margin()
  if job.photo.marks.any(mark => bounds.always_harms(mark, margin)) { return none }

  at = favourite(job, zone)
  fill = best_fill(job, zone, at)
  if fill.image_pixels == 0 {
    prove every other: Placement {
      if job.allows(other) { job.fill(other).image_pixels > 0 }
    }

    return none
  }

  score = job.photo.marks.sum(mark => i128(bounds.best_worth(mark, margin)))

  // If the favourite is too full to be allowed, the best crop may be anywhere. So this then claims
  // better centring than any crop has.
  off_centre = if job.fill(at).exceeds(fill) { -1 } else { job.off_centre(at) }
  hope = Rank { fill, score, off_centre, at }
  prove every other: Placement {
    if zone.has(job.shape, other) and job.allows(other) { not outranks(job.rank(other), hope) }
  } by {
    sum_le(
      job.photo.marks,
      mark => worth(job.shape.crop(other), mark),
      mark => bounds.best_worth(mark, margin),
    )
    hope_holds(job, zone, hope, other)
  }

  hope
}

// No allowed crop in the zone is fuller than this. It's the greatest share of a row that the image
// can fill, times the greatest share of a column. `at` is the zone's favourite.
fn best_fill(job: Job, zone: Zone, at: Placement) -> Fill {
  proved require job.shape.has_short_side(zone.scale.last) and at == favourite(job, zone)
  claim result.is_comparable()
  claim every other: Placement {
    if zone.has(job.shape, other) and job.allows(other) { not is_fuller(job.fill(other), result) }
  }

  across = columns_of(job, zone).best_share(at.x)
  down = best_column_fill(job, zone, at)
  proof product_is_comparable(job, zone.scale.last, across, down)
  fill = Fill {
    image_pixels: across.image_pixels * down.image_pixels,
    frame_pixels: across.frame_pixels * down.frame_pixels,
  }

  prove every other: Placement {
    if zone.has(job.shape, other) and job.allows(other) { not is_fuller(job.fill(other), fill) }
  } by {
    favourite_shows_most(job, zone, other)
    row_share_holds(job, zone, at, other)
    fills_multiply(job, other, across, down, fill)
  }

  fill
}

fn best_column_fill(job: Job, zone: Zone, at: Placement) -> Fill {
  proved require at == favourite(job, zone)
  claim is_small_column(job, zone.scale.last, result)
  claim every other: Placement {
    if zone.has(job.shape, other) and job.allows(other) {
      not is_fuller(column_fill(job, other), result)
    }
  }

  share = rows_of(job, zone).best_share(at.y)
  less = share_with_caption(job, zone)
  if share.exceeds(less) {
    proof product_grows(
      less.image_pixels,
      job.shape.height(zone.scale.first),
      less.image_pixels,
      share.frame_pixels,
    )
    return less
  }

  prove every other: Placement {
    if zone.has(job.shape, other) and job.allows(other) {
      not is_fuller(column_fill(job, other), share)
    }
  } by {
    favourite_shows_most(job, zone, other)
    column_share_holds(job, zone, at, other)
  }

  share
}

// A zone's frames along one side of the image: where they start and end, and how long they are.
data Axis { side: Side, start: Span, end: Span, length: Span } where length.first > 0

fn columns_of(job: Job, zone: Zone) -> Axis {
  length = Span { first: job.shape.width(zone.scale.first), last: job.shape.width(zone.scale.last) }
  Axis { side: job.photo.width, start: zone.left, end: zone.right, length }
}

fn rows_of(job: Job, zone: Zone) -> Axis {
  length = Span {
    first: job.shape.height(zone.scale.first),
    last: job.shape.height(zone.scale.last),
  }

  Axis { side: job.photo.height, start: zone.top, end: zone.bottom, length }
}

// The most of the image that a frame shows, out of the least that it takes to show that much. The
// longest frame shows the most if it starts at `best_start`.
fn Axis.best_share(self, best_start: Offset) -> Fill {
  claim result.image_pixels <= @side and @length.has(result.frame_pixels)

  shown = min(
    length_inside(best_start, best_start + @length.last, @side),
    length_inside(@start.first, @end.last, @side),
  )

  padding = max(-@start.last, 0) + max(@end.first - @side, 0)
  Fill { image_pixels: shown, frame_pixels: (shown + padding).clamp(@length.first, @length.last) }
}

// A subject near the caption's edge of the image pushes the caption out into padding, by much the
// same share at every size. Without this limit on a column's fill, each size would be tried by
// itself.
fn share_with_caption(job: Job, zone: Zone) -> Fill {
  claim result.is_comparable()
  claim result.frame_pixels == 100 * job.shape.height(zone.scale.first) <= 10 * result.image_pixels
  claim every at: Placement {
    if zone.has(job.shape, at) and job.allows(at) { not is_fuller(column_fill(job, at), result) }
  }

  bounds = zone.bounds(job.shape)
  var rows = rows_beyond_line(job, zone)
  for mark in job.photo.marks {
    invariant limits_caption(job, zone, rows)

    if bounds.has_to_keep(mark) { rows = min(rows, rows_beyond(job, mark)) }
  }

  height = job.shape.height(zone.scale.first)
  share = Fill {
    image_pixels: (100 - job.shape.caption_percent) * height + 100 * rows,
    frame_pixels: 100 * height,
  }

  prove every at: Placement {
    if zone.has(job.shape, at) and job.allows(at) { not is_fuller(column_fill(job, at), share) }
  } by {
    caption_limits_fill(job, zone, at, rows)
  }

  share
}

// The rows of the image that the zone's captions can cover. The search for blame has no marks in
// its job, so it goes by this alone.
fn rows_beyond_line(job: Job, zone: Zone) -> Int {
  rows = match job.shape.caption_edge {
    :top => zone.line.last
    :bottom => job.photo.height - zone.line.first
  }

  rows.clamp(0, job.photo.height)
}

// The rows of the image that the caption can cover without reaching this mark's surround.
fn rows_beyond(job: Job, mark: Mark) -> Int {
  surround = job.min_margin().surround(mark)
  match job.shape.caption_edge {
    :top => surround.top
    :bottom => job.photo.height - surround.bottom
  }
}

// The crop of the zone's largest size that would be best if there were no marks.
fn favourite(job: Job, zone: Zone) -> Placement {
  // The point midway between two crops is a whole number of half pixels, and the later crop only
  // wins if the focus is past it. Rounding up never changes whether it is.
  aim = job.focus.rounded_up()
  scale = zone.scale.last
  crop = job.shape.crop(Placement { scale, x: 0, y: 0 })
  centre = centre_of(crop.clear)
  x = least_padded((aim.x - centre.x).floor_div(2), crop.frame.width(), job.photo.width)
  y = least_padded((aim.y - centre.y).floor_div(2), crop.frame.height(), job.photo.height)
  Placement {
    scale,
    x: x.clamp(zone.left.first, zone.left.last),
    y: y.clamp(zone.top.first, zone.top.last),
  }
}

// The position nearest to `wanted` at which a frame of this length covers the most of a side.
fn least_padded(wanted: Int, length: Int, side: Side) -> Offset {
  wanted.clamp(min(side - length, 0), max(side - length, 0))
}
