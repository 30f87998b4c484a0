part of search

// This crop shows no more of the image than `whole_image` does, in a larger frame.
proof fn larger_is_emptier(job: Job, at: Placement) {
  spec whole = whole_image(job)

  require at.scale > whole.scale

  claim is_fuller(job.fill(whole), job.fill(at))

  fill_has_limits(job, at)
  frames_grow(job, whole, at)
  prove job.fill(whole).image_pixels == job.photo.width * job.photo.height
}

proof fn fitting_is_no_larger(job: Job, marks: [Mark], at: Placement) {
  require job.fits(marks, at)

  spec whole = whole_image(job)
  claim at.scale <= whole.scale

  if at.scale > whole.scale {
    larger_is_emptier(job, at)
    none_is_fuller(job, whole)

    // So the fullest crop would be fuller than this one, which then wouldn't fit.
    fills_are_ordered(job.fill(whole), job.fill(job.fullest()), job.fill(at))
  }
}

// An allowed crop that isn't in `everywhere` is larger than `whole_image`, and shows no more.
proof fn nothing_better_elsewhere(job: Job, best: Rank, at: Placement) {
  require everywhere(job) is some(zone) and is_unbeaten_in(job, zone, best), job.allows(at)

  claim not outranks(job.rank(at), best)

  whole = whole_image(job)
  if at.scale > whole.scale {
    larger_is_emptier(job, at)

    // The whole image beats this crop, and doesn't beat the best.
    ranks_are_ordered(job.rank(at), job.rank(whole), best)
  }
}
