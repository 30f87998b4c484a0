// Marks that rule out a search's goal are just those that force padding, or that need all of it.
part of agreement

proof fn fitting_agrees(job: Job, marks: [Mark], at: Placement) {
  require job.has_a_size(), every mark in marks { job.photo.marks.has(mark) }

  spec frame = frame_at(job.shape, at)
  claim job.fits(:no_extra_padding, marks, at)
    == (is_allowed(job.photo, job.shape, marks, frame)
      and not has_extra_padding(job.photo, job.shape, frame))

  marks_agree(job, at)
  tightness_agrees(job, at, job.shape.min_margin_percent)
  usable_agrees(job, at)
  extra_padding_agrees(job, frame)
  shares_agree(job, job.fullest(), at)
}

pub proof fn forcing_agrees(job: Job, marks: [Mark]) {
  require job.has_a_size(), every mark in marks { job.photo.marks.has(mark) }

  claim job.forces_padding(marks) == forces_padding(job.photo, job.shape, marks)

  prove every at: Placement {
    if job.fits(:no_extra_padding, marks, at) { not forces_padding(job.photo, job.shape, marks) }
  } by {
    fitting_agrees(job, marks, at)
  }

  prove every frame: Frame {
    if job.forces_padding(marks) and is_allowed(job.photo, job.shape, marks, frame) {
      has_extra_padding(job.photo, job.shape, frame)
    }
  } by {
    if is_in_reach(job, frame) {
      fitting_agrees(job, marks, placement_of(job, frame))
    } else {
      none_is_fuller(job, whole_image(job))
      huge_frames_lose(job, job.fullest(), frame)
    }
  }
}

proof fn fuller_agrees(job: Job, marks: [Mark], frame: Frame, fill: Fill, at: Placement) {
  require has_fill(job.photo, frame, fill), every mark in marks { job.photo.marks.has(mark) }

  spec other = frame_at(job.shape, at)
  claim job.fits(:fuller_than(fill), marks, at)
    == (is_allowed(job.photo, job.shape, marks, other)
      and has_smaller_share_of_padding(job.photo, other, frame))

  marks_agree(job, at)
  tightness_agrees(job, at, job.shape.min_margin_percent)
  usable_agrees(job, at)
  fill_agrees(job, at)
}

pub proof fn needing_all_agrees(job: Job, marks: [Mark], frame: Frame, fill: Fill) {
  require has_fill(job.photo, frame, fill), every mark in marks { job.photo.marks.has(mark) }

  claim job.rules_out(:fuller_than(fill), marks)
    == needs_all_padding(job.photo, job.shape, marks, frame)

  prove every other: Frame {
    if job.rules_out(:fuller_than(fill), marks) and is_allowed(job.photo, job.shape, marks, other) {
      not has_smaller_share_of_padding(job.photo, other, frame)
    }
  } by {
    if is_in_reach(job, other) {
      fuller_agrees(job, marks, frame, fill, placement_of(job, other))
    } else {
      fuller_agrees(job, marks, frame, fill, whole_image(job))
      whole_image_does_better(job, other, frame)
    }
  }
}
