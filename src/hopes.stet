// The best that can be hoped for from a region, without looking at each of its crops.
import ./geometry { Side }
import ./photos { Mark, centre_of }
import ./regions { Bounds, Region }
import ./rules { Fill, Job, Rank }
import ./shapes { Offset, Placement }

// A rank that no allowed crop in the region beats, or none if it's plain that none is allowed.
pub fn best_hope(job: Job, region: Region) -> Rank? {
  bounds = region.bounds(job.shape)
  if job.photo.marks.any(mark => bounds.always_harms(mark)) { return none }

  at = favourite(job, region)
  most_shown = job.fill(at).image_pixels
  if most_shown == 0 { return none }

  least_frame = job.fill(region.first).frame_pixels
  fill = Fill { image_pixels: most_shown, frame_pixels: max(least_frame, most_shown) }
  score = job.photo.marks.sum(mark => bounds.best_worth(mark))
  if fill_with_caption(job, region, bounds) is some(less) and fill.exceeds(less) {
    // The best crop may be anywhere, so this claims better centring than any crop has.
    return Rank { fill: less, score, off_centre: -1, at }
  }

  Rank { fill, score, off_centre: job.off_centre(at), at }
}

// A subject near the caption's edge of the image pushes the caption out into padding, by much the
// same share at every size. Without this limit on the fill, each size would be tried by itself.
fn fill_with_caption(job: Job, region: Region, bounds: Bounds) -> Fill? {
  var room: Int? = none
  for mark in job.photo.marks {
    if not bounds.has_to_keep(mark) { continue }
    beyond = rows_beyond(job, mark)
    if room is some(least) and least <= beyond { continue }
    room = beyond
  }

  height = job.shape.height(region.first.scale)
  Fill {
    image_pixels: (100 - job.shape.caption_percent) * height + 100 * try room,
    frame_pixels: 100 * height,
  }
}

// The rows of the image that the caption can cover without reaching this mark.
fn rows_beyond(job: Job, mark: Mark) -> Int {
  match job.shape.caption_edge {
    :top => mark.rect.top
    :bottom => job.photo.height - mark.rect.bottom
  }
}

// The crop of the region's largest size that would be best if there were no marks.
pub fn favourite(job: Job, region: Region) -> Placement {
  Region { first, last } = region
  crop = job.shape.crop(Placement { scale: last.scale, x: 0, y: 0 })
  centre = centre_of(crop.clear)
  x = least_padded((job.focus.x - centre.x).floor_div(2), crop.frame.width(), job.photo.width)
  y = least_padded((job.focus.y - centre.y).floor_div(2), crop.frame.height(), job.photo.height)
  Placement { scale: last.scale, x: x.clamp(first.x, last.x), y: y.clamp(first.y, last.y) }
}

// The position nearest to `wanted` at which a frame of this length covers the most of a side.
fn least_padded(wanted: Int, length: Int, side: Side) -> Offset {
  wanted.clamp(min(side - length, 0), max(side - length, 0))
}
