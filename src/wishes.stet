// Gives a crop as much of the margin that's wished for as costs no padding, score or size.
//
// The wish isn't part of a Shape or a Job, so it can't affect what's allowed or who is blamed.
import ./margins { MarginPercent }
import ./rules { Job }
import ./search { best_crop, best_of_size }
import ./shapes { Placement }

// Returns the best crop and its margin.
pub fn roomiest_crop(job: Job, wish: MarginPercent) -> (Placement, MarginPercent) {
  proved require job.shape.min_margin_percent <= wish

  // The crops that have some margin are those that would be allowed if it were the minimum. A
  // greater minimum never allows more, so the greatest that costs nothing is found by halving.
  var best = best_crop(job), margin = job.shape.min_margin_percent, most = wish
  while margin < most {
    tried = (margin + most + 1) / 2
    at = best_of_size(job.insisting_on(tried), best.scale)
    if job.rank(at).is_level_with(job.rank(best)) {
      best = at
      margin = tried
    } else {
      most = tried - 1
    }
  }

  (best, margin)
}
