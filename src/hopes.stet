// The best that can be hoped for from a region, without looking at each of its crops.
part proofs/hopes

import ./geometry { Side }
import ./photos { Centre, Mark, centre_of }
import ./regions { Bounds, Region, bounds_hold }
import ./rules {
  Fill, Job, Rank, equal_products, fill_has_limits, frames_grow, is_fuller, length_inside, outranks,
  worth,
}
import ./shapes { Offset, Placement }

pub spec fn is_unbeaten_in(job: Job, region: Region, rank: Rank) -> Bool {
  every at: Placement {
    if region.has(at) and job.allows(at) { not outranks(job.rank(at), rank) }
  }
}

pub spec fn is_hope_for(job: Job, region: Region, hope: Rank?) -> Bool {
  match hope {
    some(limit) =>
      region.has(limit.at) and limit.fill.is_modest() and is_unbeaten_in(job, region, limit)
    none => every at: Placement { not (region.has(at) and job.allows(at)) }
  }
}

// A rank that no allowed crop in the region beats, or none if it's plain that none is allowed.
pub fn best_hope(job: Job, region: Region) -> Rank? {
  proved require job.shape.is_modest(region.last.scale)
  claim is_hope_for(job, region, result)

  bounds = region.bounds(job.shape)
  prove every other: Placement {
    if region.has(other) and job.allows(other) { is_within_limits(job, region, other) }
  } by {
    limits_hold(job, region, other)
  }

  if job.photo.marks.any(mark => bounds.always_harms(mark)) { return none }

  at = favourite(job, region)
  most_shown = job.fill(at).image_pixels
  if most_shown == 0 { return none }

  least_frame = job.fill(region.first).frame_pixels
  fill = Fill { image_pixels: most_shown, frame_pixels: max(least_frame, most_shown) }
  score = job.photo.marks.sum(mark => i128(bounds.best_worth(mark)))
  if fill_with_caption(job, region, bounds) is some(less) and fill.exceeds(less) {
    // The best crop may be anywhere, so this claims better centring than any crop has.
    return Rank { fill: less, score, off_centre: -1, at }
  }

  Rank { fill, score, off_centre: job.off_centre(at), at }
}

// A subject near the caption's edge of the image pushes the caption out into padding, by much the
// same share at every size. Without this limit on the fill, each size would be tried by itself.
fn fill_with_caption(job: Job, region: Region, bounds: Bounds) -> Fill? {
  proved require bounds == region.bounds(job.shape)
  claim if result is some(fill) { fill.is_modest() }
  claim if result is some(fill) {
    every at: Placement {
      if region.has(at) and job.allows(at) { not is_fuller(job.fill(at), fill) }
    }
  }

  var room: Int? = none
  for mark in job.photo.marks {
    invariant if room is some(least) {
      any each in job.photo.marks { bounds.has_to_keep(each) and rows_beyond(job, each) == least }
    }

    if not bounds.has_to_keep(mark) { continue }
    beyond = rows_beyond(job, mark)
    if room is some(least) and least <= beyond { continue }
    room = beyond
  }

  rows = try room
  height = job.shape.height(region.first.scale)
  fill = Fill {
    image_pixels: (100 - job.shape.caption_percent) * height + 100 * rows,
    frame_pixels: 100 * height,
  }

  prove every at: Placement {
    if region.has(at) and job.allows(at) { not is_fuller(job.fill(at), fill) }
  } by {
    caption_limits_fill(job, region, at, rows)
  }

  fill
}

// The rows of the image that the caption can cover without reaching this mark.
fn rows_beyond(job: Job, mark: Mark) -> Int {
  match job.shape.caption_edge {
    :top => mark.rect.top
    :bottom => job.photo.height - mark.rect.bottom
  }
}

// The crop of the region's largest size that would be best if there were no marks.
fn favourite(job: Job, region: Region) -> Placement {
  // The point midway between two crops is a whole number of half pixels, and the later crop only
  // wins if the focus is past it. Rounding up never changes whether it is.
  aimed_at(job.focus.rounded_up(), job, region)
}

// Of the least padded crops of the region's largest size, the first that's nearest to `aim`.
pub fn aimed_at(aim: Centre, job: Job, region: Region) -> Placement {
  Region { first, last } = region
  crop = job.shape.crop(Placement { scale: last.scale, x: 0, y: 0 })
  centre = centre_of(crop.clear)
  x = least_padded((aim.x - centre.x).floor_div(2), crop.frame.width(), job.photo.width)
  y = least_padded((aim.y - centre.y).floor_div(2), crop.frame.height(), job.photo.height)
  Placement { scale: last.scale, x: x.clamp(first.x, last.x), y: y.clamp(first.y, last.y) }
}

// The position nearest to `wanted` at which a frame of this length covers the most of a side.
fn least_padded(wanted: Int, length: Int, side: Side) -> Offset {
  wanted.clamp(min(side - length, 0), max(side - length, 0))
}
