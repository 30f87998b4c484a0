part of wishes

// The best crop of this size with the tried margin is either the new best, or shows that the margin
// can't be had for nothing.
proof fn trying_decides(
  job: Job,
  wish: MarginPercent,
  margin: MarginPercent,
  best: Placement,
  tried: MarginPercent,
  found: Placement,
) {
  spec stricter = job.insisting_on(tried)

  require job.shape.min_margin_percent <= tried, is_best_with(job, margin, best)
  require stricter.allows(found)
  require every at: Placement {
    if stricter.allows(at) and at.scale == best.scale {
      not outranks(stricter.rank(at), stricter.rank(found))
    }
  }

  claim if job.rank(found).is_level_with(job.rank(best)) {
    is_best_with(job, tried, found)
  } else {
    has_no_more_than(job, wish, tried - 1, best)
  }

  less_margin_allows_more(job, found, job.shape.min_margin_percent, tried)
  ties_are_level(job, found, best)

  prove every at: Placement, percent: MarginPercent {
    if tried <= percent and job.insisting_on(percent).allows(at) { stricter.allows(at) }
  } by {
    // So a margin that fails rules out every greater one.
    less_margin_allows_more(job, at, tried, percent)
  }
}

proof fn less_margin_allows_more(
  job: Job,
  at: Placement,
  less: MarginPercent,
  more: MarginPercent,
) {
  require less <= more, job.insisting_on(more).allows(at)

  claim job.insisting_on(less).allows(at)

  prove every mark in job.photo.marks {
    not harms(job.shape.crop(at), mark, job.insisting_on(less).min_margin())
  } by {
    surrounds_grow(job.insisting_on(less).min_margin(), job.insisting_on(more).min_margin(), mark)
  }
}
