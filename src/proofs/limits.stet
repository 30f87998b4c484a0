part of limits

proof fn none_is_within(job: Job, scale: Scale) {
  spec limited = within_scale(job, scale)

  require limited.rules_out(:any_padding, job.photo.marks)

  claim allows_none_narrower(job.photo, job.shape, job.shape.width(scale) + 1)

  nothing_allowed_agrees(limited)
}

// No frame in these proportions has a width between those of two scales.
proof fn no_size_is_between(job: Job, scale: Scale) {
  require allows_none_narrower(job.photo, job.shape, job.shape.ratio.width * (scale - 1) + 1)

  claim allows_none_narrower(job.photo, job.shape, job.shape.width(scale))

  prove every frame: Frame {
    if is_allowed(job.photo, Shape { ..job.shape, max_width: none }, job.photo.marks, frame) {
      frame.width >= job.shape.width(scale)
    }
  } by {
    only_multiples_match(job.shape.ratio, frame.width, frame.height)
  }
}

proof fn raising_agrees(job: Job, narrowest: Width) {
  spec raised = job.with_max_width(narrowest)

  require every at: Placement { not job.allows(at) }
  require any at: Placement { raised.allows(at) }
  require allows_none_narrower(job.photo, job.shape, narrowest)

  claim shape_in_force(job.photo, job.shape) == raised.shape

  prove every at: Placement {
    if raised.allows(at) { shape_in_force(job.photo, job.shape) == raised.shape }
  } by {
    allowed_agrees(raised, at)
    if job.shape.max_width is some(widest) {
      raising_stops_at(job.photo, job.shape, widest, narrowest)
    }
  }
}
