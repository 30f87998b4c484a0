// Gives a crop as much of the margin that's wished for as costs no padding, score or size.
//
// The wish isn't part of a Shape or a Job, so it can't affect what's allowed or who is blamed.
part proofs/wishes

import ./margins { MarginPercent, surrounds_grow }
import ./rules { Job, harms, is_ahead_of, outranks, ties_are_level }
import ./search { best_crop, best_of_size, whole_image }
import ./shapes { Placement }

// Returns the best crop and its margin, or none if no crop is allowed.
pub fn roomiest_crop(job: Job, wish: MarginPercent) -> (Placement, MarginPercent)? {
  proved require job.shape.min_margin_percent <= wish
  claim if result is some((best, margin)) {
    is_roomiest(job, wish, best, margin) and job.allows_none_fuller(job.fill(best))
  } else {
    every at: Placement { not job.allows(at) }
  }

  // The crops that have some margin are those that would be allowed if it were the minimum. A
  // greater minimum never allows more, so the greatest that costs nothing is found by halving.
  var best = try best_crop(job), margin = job.shape.min_margin_percent, most = wish
  while margin < most {
    decreases most - margin
    invariant job.shape.min_margin_percent <= margin <= most <= wish  // The answer is in here.
    invariant best.scale <= whole_image(job).scale
    invariant is_best_with(job, margin, best)
    invariant has_no_more_than(job, wish, most, best)

    tried = (margin + most + 1) / 2
    found = best_of_size(job.insisting_on(tried), best.scale)
    proof trying_decides(job, wish, margin, best, tried, found)
    if found is some(at) and job.rank(at).is_level_with(job.rank(best)) {
      best = at
      margin = tried
    } else {
      most = tried - 1
    }
  }

  (best, margin)
}

pub spec fn is_roomiest(
  job: Job,
  wish: MarginPercent,
  best: Placement,
  margin: MarginPercent,
) -> Bool {
  job.shape.min_margin_percent <= margin <= wish
    and is_best_with(job, margin, best)
    and has_no_more_than(job, wish, margin, best)
}

// No allowed crop is ahead of this one, and it's the best of those that have this margin.
spec fn is_best_with(job: Job, margin: MarginPercent, best: Placement) -> Bool {
  job.allows(best) and job.insisting_on(margin).allows(best) and every at: Placement {
    if job.allows(at) {
      not is_ahead_of(job.rank(at), job.rank(best))
        and not (job.insisting_on(margin).allows(at) and outranks(job.rank(at), job.rank(best)))
    }
  }
}

// No crop that's level with the best has a greater margin than `most`.
spec fn has_no_more_than(job: Job, wish: MarginPercent, most: Int, best: Placement) -> Bool {
  every at: Placement, percent: MarginPercent {
    if most < percent <= wish and job.insisting_on(percent).allows(at) {
      not job.rank(at).is_level_with(job.rank(best))
    }
  }
}
