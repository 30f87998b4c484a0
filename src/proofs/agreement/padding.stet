// A crop's fill gives its share of padding, and the fullest crop has the least that the unmarked
// image needs.
part of agreement

pub proof fn fill_agrees(job: Job, at: Placement) {
  claim has_fill(job.photo, frame_at(job.shape, at), job.fill(at))
}

proof fn shares_agree(job: Job, a: Placement, b: Placement) {
  claim is_fuller(job.fill(a), job.fill(b))
    == has_smaller_share_of_padding(job.photo, frame_at(job.shape, a), frame_at(job.shape, b))

  fill_agrees(job, a)
  fill_agrees(job, b)
}

proof fn fullest_agrees(job: Job) {
  require job.has_a_size()

  spec frame = frame_at(job.shape, job.fullest())
  claim is_least_padded(job.photo, job.shape, [], frame)

  prove every other: Frame {
    if is_allowed(job.photo, job.shape, [], other) {
      not has_smaller_share_of_padding(job.photo, other, frame)
    }
  } by {
    if is_in_reach(job, other) {
      usable_agrees(job, placement_of(job, other))
      none_is_fuller(job, placement_of(job, other))
      shares_agree(job, placement_of(job, other), job.fullest())
    } else {
      none_is_fuller(job, whole_image(job))  // The next step needs this.
      huge_frames_lose(job, job.fullest(), other)
    }
  }
}

proof fn extra_padding_agrees(job: Job, frame: Frame) {
  require job.has_a_size(), frame.pixels() > 0

  spec least = frame_at(job.shape, job.fullest())
  claim has_extra_padding(job.photo, job.shape, frame)
    == has_smaller_share_of_padding(job.photo, least, frame)

  fullest_agrees(job)
  prove every other: Frame {
    if is_allowed(job.photo, job.shape, [], other)
        and has_smaller_share_of_padding(job.photo, other, frame) {
      has_smaller_share_of_padding(job.photo, least, frame)
    }
  } by {
    paddings_are_ordered(job.photo, other, least, frame)
  }
}

pub proof fn too_small_agrees(job: Job) {
  require job.has_a_size()

  claim job.is_too_small() == needs_padding(job.photo, job.shape, [])

  fullest_agrees(job)
  least_padding_decides(job.photo, job.shape, [], frame_at(job.shape, job.fullest()))
}
