part of search

proof fn unpadded_is_better(job: Job, unpadded: Placement, other: Placement) {
  claim if not job.is_padded(unpadded) and job.is_padded(other) {
    is_fuller(job.fill(unpadded), job.fill(other))
      and not outranks(job.rank(other), job.rank(unpadded))
  }

  fill_has_limits(job, unpadded)
  fill_has_limits(job, other)
}

// An allowed crop that isn't in `everywhere` is larger than `whole_image`, and shows no more.
proof fn nothing_better_elsewhere(job: Job, best: Rank, at: Placement) {
  require is_unbeaten_in(job, everywhere(job), best), job.allows(at)

  claim not outranks(job.rank(at), best)

  whole = whole_image(job)
  prove everywhere(job).has(job.shape, whole)
  if at.scale <= whole.scale {
    prove everywhere(job).has(job.shape, at)
  } else {
    fill_has_limits(job, at)
    frames_grow(job, whole, at)
    prove job.fill(at).image_pixels <= job.fill(whole).image_pixels

    // This crop shows no more of the image, in a larger frame.
    prove is_fuller(job.fill(whole), job.fill(at))

    // The whole image beats this crop, and doesn't beat the best.
    ranks_are_ordered(job.rank(at), job.rank(whole), best)
  }
}
