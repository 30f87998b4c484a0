// Finds the best crop within `max_width`, and raises one that can't be met by as little as will do.
part proofs/limits

import ./margins { MarginPercent }
import ./photos { Photo }
import ./promises { Frame, allows_none_narrower, is_allowed, raising_stops_at, shape_in_force }
import ./proofs/agreement { allowed_agrees, nothing_allowed_agrees }
import ./rules { Job }
import ./search { find_fitting, whole_image }
import ./shapes { Placement, Scale, Shape, Width, only_multiples_match }
import ./wishes { is_roomiest, roomiest_crop }

// The best crop and its margin, and the job that they're for, whose `max_width` may be raised.
pub data CropInForce { job: Job, at: Placement, margin: MarginPercent }

// If no crop within `max_width` is allowed, this raises it, since the other rules matter more.
pub fn crop_in_force(photo: Photo, shape: Shape, wish: MarginPercent) -> CropInForce {
  proved require shape.min_margin_percent <= wish
  claim result.job == Job(photo, shape_in_force(photo, shape)) and result.job.has_a_size()
  claim is_roomiest(result.job, wish, result.at, result.margin)
  claim result.job.allows_none_fuller(result.job.fill(result.at))
  claim result.job.shape == shape
    or allows_none_narrower(photo, shape, shape.width(result.at.scale))

  job = Job(photo, shape)
  if roomiest_crop(job, wish) is some((at, margin)) {
    proof allowed_agrees(job, at)
    return CropInForce { job, at, margin }
  }

  raised = with_raised_limit(job)
  (at, margin) = roomiest_crop(raised, wish) else panic("the raised limit allows a crop")
  CropInForce { job: raised, at, margin }
}

// How far a crop is over the `max_width` that was asked for, if it is.
pub fn excess_width(shape: Shape, at: Placement) -> Int? {
  excess = shape.width(at.scale) - try shape.max_width
  if excess > 0 { excess } else { none }
}

// The job that crops and blame go by, in place of one that allows no crop.
fn with_raised_limit(job: Job) -> Job {
  proved require every at: Placement { not job.allows(at) }
  claim result == Job { ..job, shape: shape_in_force(job.photo, job.shape) }
  claim any at: Placement { result.allows(at) }
  claim result.shape.max_width is some(width) and allows_none_narrower(job.photo, job.shape, width)

  width = narrowest_width(job)
  proof raising_agrees(job, width)
  job.with_max_width(width)
}

// The width of the narrowest crop that would be allowed without `max_width`, padded or not.
fn narrowest_width(job: Job) -> Width {
  claim any at: Placement { job.with_max_width(result).allows(at) }
  claim allows_none_narrower(job.photo, job.shape, result)

  // A greater limit never allows less, so the least that will do is found by halving.
  var too_small = 0, enough = whole_image(job).scale
  prove within_scale(job, enough).allows(whole_image(within_scale(job, enough)))
  while too_small + 1 < enough {
    decreases enough - too_small

    // Some crop is allowed at a scale of `enough` or less.
    invariant any at: Placement { within_scale(job, enough).allows(at) }

    // No crop is allowed at a scale of `too_small` or less.
    invariant allows_none_narrower(job.photo, job.shape, job.shape.ratio.width * too_small + 1)

    tried = (too_small + enough) / 2
    if find_fitting(within_scale(job, tried), :any_padding, job.photo.marks) is some(at) {
      prove within_scale(job, at.scale).allows(at)
      enough = at.scale
    } else {
      proof none_is_within(job, tried)
      too_small = tried
    }
  }

  proof no_size_is_between(job, enough)
  job.shape.width(enough)
}

fn within_scale(job: Job, scale: Scale) -> Job { job.with_max_width(job.shape.width(scale)) }
