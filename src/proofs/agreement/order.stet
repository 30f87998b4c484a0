// The crop that the search ranks first is the best frame.
part of agreement

proof fn centring_agrees(job: Job, at: Placement) {
  require job.focus == job.photo.focus()

  claim job.off_centre(at) == off_centre(job.photo, job.shape, frame_at(job.shape, at))
}

spec fn margin_at(job: Job, at: Placement, wish: Int) -> Int {
  margin_of(job.photo, job.shape, frame_at(job.shape, at), wish)
}

// A crop that's level with the roomiest has no more margin, and if it has as much it's no better.
proof fn margins_agree(
  job: Job,
  wish: MarginPercent,
  best: Placement,
  margin: MarginPercent,
  other: Placement,
) {
  require is_roomiest(job, wish, best, margin), job.allows(other)
  require job.rank(other).is_level_with(job.rank(best))

  claim margin_at(job, other, wish) <= margin
  claim (margin_at(job, other, wish) == margin) == job.insisting_on(margin).allows(other)

  insisting_agrees(job, other, margin)

  // It would be allowed with its own margin as the minimum, so that can't be the greater.
  insisting_agrees(job, other, margin_at(job, other, wish))
}

proof fn order_agrees(job: Job, wish: Int, a: Placement, b: Placement) {
  require job.focus == job.photo.focus(), a != b, not is_ahead_of(job.rank(b), job.rank(a))
  require is_ahead_of(job.rank(a), job.rank(b))
    or margin_at(job, a, wish) > margin_at(job, b, wish)
    or (margin_at(job, a, wish) == margin_at(job, b, wish)
      and not outranks(job.rank(b), job.rank(a)))

  claim is_better(job.photo, job.shape, wish, frame_at(job.shape, a), frame_at(job.shape, b))

  shares_agree(job, a, b)
  shares_agree(job, b, a)
  scores_agree(job, a)
  centring_agrees(job, a)

  // The other crop is measured alike too.
  scores_agree(job, b)
  centring_agrees(job, b)  // So the two orders compare the same numbers.
}

pub proof fn best_agrees(job: Job, wish: MarginPercent, best: Placement, margin: MarginPercent) {
  require job.focus == job.photo.focus(), is_roomiest(job, wish, best, margin)

  spec frame = frame_at(job.shape, best)
  claim is_best(job.photo, job.shape, wish, frame)
  claim margin == margin_of(job.photo, job.shape, frame, wish)
  claim has_margin(job.photo, job.shape, frame, margin)

  allowed_agrees(job, best)
  insisting_agrees(job, best, margin)
  prove every other: Frame {
    if is_allowed(job.photo, job.shape, job.photo.marks, other) and other != frame {
      is_better(job.photo, job.shape, wish, frame, other)
    }
  } by {
    if is_in_reach(job, other) {
      at = placement_of(job, other)

      // The search allows this frame too, so it's behind the best or level with it.
      allowed_agrees(job, at)
      ties_are_level(job, at, best)
      if not is_ahead_of(job.rank(best), job.rank(at)) {
        margins_agree(job, wish, best, margin, at)
      }

      order_agrees(job, wish, best, at)
    } else {
      huge_frames_lose(job, best, other)
    }
  }
}
