// Both wordings see one crop alike: what it keeps and shows, its margin and score, and whether
// it's allowed.
part of agreement

spec fn as_frame(rect: Rect) -> Frame {
  Frame { x: rect.left, y: rect.top, width: rect.right - rect.left, height: rect.bottom - rect.top }
}

proof fn crops_agree(shape: Shape, at: Placement) {
  claim as_frame(shape.crop(at).frame) == frame_at(shape, at)
  claim as_frame(shape.crop(at).clear) == frame_at(shape, at).clear_part(shape)
}

spec fn is_seen_alike(shape: Shape, at: Placement, mark: Mark) -> Bool {
  frame = frame_at(shape, at)
  frame.clear_part(shape).has_all_of(mark.rect) == keeps(shape.crop(at), mark)
    and frame.has_some_of(mark.rect) == shows(shape.crop(at), mark)
}

proof fn mark_agrees(shape: Shape, at: Placement, mark: Mark) {
  require has_pixels(mark.rect)

  claim is_seen_alike(shape, at, mark)

  edges_decide(frame_at(shape, at), mark.rect)                    // This decides what's shown.
  edges_decide(frame_at(shape, at).clear_part(shape), mark.rect)  // This decides what's kept.
}

proof fn marks_agree(job: Job, at: Placement) {
  claim every mark in job.photo.marks { is_seen_alike(job.shape, at, mark) } by {
    mark_agrees(job.shape, at, mark)
  }
}

proof fn room_agrees(job: Job, at: Placement, mark: Mark, percent: MarginPercent) {
  require is_in_image(mark.rect, job.photo.width, job.photo.height)

  spec clear = frame_at(job.shape, at).clear_part(job.shape)
  spec margin = Margin { percent, image: job.photo.image() }
  claim gives_room(job.shape.crop(at), mark, margin)
    == clear.has_surround_of(job.photo, mark.rect, percent)
  claim margin.surround(mark).contains(mark.rect)

  edges_decide(clear, margin.surround(mark))
}

spec fn is_tight_alike(job: Job, at: Placement, mark: Mark, percent: MarginPercent) -> Bool {
  crop = job.shape.crop(at)
  margin = Margin { percent, image: job.photo.image() }
  margin.surround(mark).contains(mark.rect)
    and is_tight(job.photo, job.shape, frame_at(job.shape, at), mark, percent)
      == (mark.kind is not :blemish and keeps(crop, mark) and not gives_room(crop, mark, margin))
}

proof fn tightness_agrees(job: Job, at: Placement, percent: MarginPercent) {
  claim every mark in job.photo.marks { is_tight_alike(job, at, mark, percent) } by {
    mark_agrees(job.shape, at, mark)
    room_agrees(job, at, mark, percent)
  }
}

pub proof fn tight_lists_agree(job: Job, at: Placement, margin: Margin) {
  require margin.image == job.photo.image()

  spec marks = job.photo.marks
  spec crop = job.shape.crop(at)
  spec frame = frame_at(job.shape, at)
  claim names_of(marks.filter(mark => is_tight(job.photo, job.shape, frame, mark, margin.percent)))
    == names_of(
      marks.filter(
        mark => mark.kind is not :blemish
          and keeps(crop, mark)
          and not gives_room(crop, mark, margin)
      )
    )

  tightness_agrees(job, at, margin.percent)
  filter_same(
    marks,
    mark => is_tight(job.photo, job.shape, frame, mark, margin.percent),
    mark => mark.kind is not :blemish and keeps(crop, mark) and not gives_room(crop, mark, margin),
  )
}

// An allowed crop has a margin just if it would still be allowed with that as the minimum.
proof fn insisting_agrees(job: Job, at: Placement, percent: MarginPercent) {
  require job.allows(at)

  claim job.insisting_on(percent).allows(at)
    == has_margin(job.photo, job.shape, frame_at(job.shape, at), percent)

  tightness_agrees(job, at, percent)
}

pub proof fn scores_agree(job: Job, at: Placement) {
  spec frame = frame_at(job.shape, at)
  claim job.score(at) == score_of(job.photo.marks, job.shape, frame)

  marks_agree(job, at)
}

pub proof fn lists_agree(job: Job, at: Placement, frame: Frame) {
  require frame == frame_at(job.shape, at)

  spec marks = job.photo.marks
  spec crop = job.shape.crop(at)
  claim names_of(marks.filter(mark => is_kept(job.shape, frame, mark)))
    == names_of(marks.filter(mark => mark.kind is not :blemish and keeps(crop, mark)))
  claim names_of(marks.filter(mark => is_left_out(frame, mark)))
    == names_of(marks.filter(mark => mark.kind is :optional and not shows(crop, mark)))
  claim names_of(marks.filter(mark => is_visible_blemish(frame, mark)))
    == names_of(marks.filter(mark => mark.kind is :blemish and shows(crop, mark)))

  marks_agree(job, at)
  filter_same(
    marks,
    mark => is_kept(job.shape, frame, mark),
    mark => mark.kind is not :blemish and keeps(crop, mark),
  )
  filter_same(
    marks,
    mark => is_left_out(frame, mark),
    mark => mark.kind is :optional and not shows(crop, mark),
  )
  filter_same(
    marks,
    mark => is_visible_blemish(frame, mark),
    mark => mark.kind is :blemish and shows(crop, mark),
  )
}

proof fn usable_agrees(job: Job, at: Placement) {
  spec frame = frame_at(job.shape, at)
  claim job.is_usable(at)
    == (has_shape(job.shape, frame) and shows_image(job.photo, job.shape, frame))

  crops_agree(job.shape, at)
  edges_decide(frame.clear_part(job.shape), job.photo.image())
}

pub proof fn allowed_agrees(job: Job, at: Placement) {
  claim job.allows(at) == is_allowed(job.photo, job.shape, job.photo.marks, frame_at(job.shape, at))

  marks_agree(job, at)
  tightness_agrees(job, at, job.shape.min_margin_percent)
  usable_agrees(job, at)
}
