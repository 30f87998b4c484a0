part of wishes

// The best crop of this size with the tried margin is either the new best, or shows that the margin
// can't be had for nothing.
proof fn trying_decides(
  job: Job,
  wish: MarginPercent,
  margin: MarginPercent,
  best: Placement,
  tried: MarginPercent,
  found: Placement?,
) {
  spec stricter = job.insisting_on(tried)

  require job.shape.min_margin_percent <= tried, is_best_with(job, margin, best)
  require if found is some(crop) { stricter.allows(crop) }
  require every at: Placement {
    if stricter.allows(at) and at.scale == best.scale {
      found is some(crop) and not outranks(stricter.rank(at), stricter.rank(crop))
    }
  }

  claim if found is some(crop) and job.rank(crop).is_level_with(job.rank(best)) {
    is_best_with(job, tried, crop)
  } else {
    has_no_more_than(job, wish, tried - 1, best)
  }

  if found is some(crop) {
    less_margin_allows_more(job, crop, job.shape.min_margin_percent, tried)
    ties_are_level(job, crop, best)
  }

  prove every at: Placement, percent: MarginPercent {
    if tried <= percent and job.insisting_on(percent).allows(at) { stricter.allows(at) }
  } by {
    // So a margin that fails rules out every greater one.
    less_margin_allows_more(job, at, tried, percent)
  }
}

proof fn less_margin_allows_more(
  job: Job,
  at: Placement,
  less: MarginPercent,
  more: MarginPercent,
) {
  require less <= more, job.insisting_on(more).allows(at)

  claim job.insisting_on(less).allows(at)

  prove every mark in job.photo.marks {
    not harms(job.shape.crop(at), mark, job.insisting_on(less).min_margin())
  } by {
    surrounds_grow(job.insisting_on(less).min_margin(), job.insisting_on(more).min_margin(), mark)
  }
}
