part of search

// This crop shows no more of the image than `whole_image` does, in a larger frame.
proof fn larger_is_emptier(job: Job, at: Placement) {
  spec whole = whole_image(job)

  require at.scale > whole.scale

  claim is_fuller(job.fill(whole), job.fill(at))

  fill_has_limits(job, at)
  frames_grow(job, whole, at)
  prove job.fill(whole).image_pixels == job.photo.width * job.photo.height
}

// `whole_image` harms nobody, and is fuller than any larger crop.
proof fn whole_image_fits_too(job: Job, goal: Goal, marks: [Mark], at: Placement) {
  spec whole = whole_image(job)

  require job.fits(goal, marks, at), at.scale > whole.scale
  require every mark in marks { job.photo.marks.has(mark) }

  claim job.fits(goal, marks, whole)

  larger_is_emptier(job, at)
}

// An allowed crop that isn't in `everywhere` is larger than `whole_image`, and shows no more.
proof fn nothing_better_elsewhere(job: Job, best: Rank, at: Placement) {
  require everywhere(job) is some(zone) and is_unbeaten_in(job, zone, best), job.allows(at)

  claim not outranks(job.rank(at), best)

  whole = whole_image(job)
  if at.scale > whole.scale {
    larger_is_emptier(job, at)

    // The whole image beats this crop, and doesn't beat the best.
    ranks_are_ordered(job.rank(at), job.rank(whole), best)
  }
}
