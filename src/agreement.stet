// Proofs that the rules which the search goes by mean just what promises.stet says.
import ./geometry { Rect }
import ./photos { Mark }
import ./promises {
  Frame, is_kept, is_left_out, is_visible_blemish, names_of, points_for, score_of,
}
import ./rules { Job, keeps, shows, worth }
import ./shapes { Placement, Shape }

pub spec fn frame_at(shape: Shape, at: Placement) -> Frame {
  Frame {
    x: at.x,
    y: at.y,
    width: shape.ratio.width * at.scale,
    height: shape.ratio.height * at.scale,
  }
}

spec fn as_frame(rect: Rect) -> Frame {
  Frame { x: rect.left, y: rect.top, width: rect.right - rect.left, height: rect.bottom - rect.top }
}

spec fn has_pixels(rect: Rect) -> Bool { rect.left < rect.right and rect.top < rect.bottom }

proof fn crops_agree(shape: Shape, at: Placement) {
  claim as_frame(shape.crop(at).frame) == frame_at(shape, at)
  claim as_frame(shape.crop(at).clear) == frame_at(shape, at).clear_part(shape)
}

// Comparing edges gives the same answer as looking at every pixel.
proof fn edges_decide(frame: Frame, rect: Rect) {
  require has_pixels(rect)

  claim frame.has_all_of(rect)
    == (frame.has_pixel(rect.left, rect.top) and frame.has_pixel(rect.right - 1, rect.bottom - 1))

  spec x = max(frame.x, rect.left)
  spec y = max(frame.y, rect.top)
  claim frame.has_some_of(rect) == (x < rect.right and y < rect.bottom and frame.has_pixel(x, y))
}

spec fn is_seen_alike(shape: Shape, at: Placement, mark: Mark) -> Bool {
  frame = frame_at(shape, at)
  frame.clear_part(shape).has_all_of(mark.rect) == keeps(shape.crop(at), mark)
    and frame.has_some_of(mark.rect) == shows(shape.crop(at), mark)
}

proof fn mark_agrees(shape: Shape, at: Placement, mark: Mark) {
  require has_pixels(mark.rect)

  claim is_seen_alike(shape, at, mark)

  crops_agree(shape, at)
  edges_decide(frame_at(shape, at), mark.rect)
  edges_decide(frame_at(shape, at).clear_part(shape), mark.rect)
}

proof fn marks_agree(job: Job, at: Placement) {
  claim every mark in job.photo.marks { is_seen_alike(job.shape, at, mark) } by {
    mark_agrees(job.shape, at, mark)
  }
}

pub proof fn scores_agree(job: Job, at: Placement) {
  spec frame = frame_at(job.shape, at)
  claim job.score(at) == score_of(job.photo.marks, job.shape, frame)

  crop = job.shape.crop(at)
  marks_agree(job, at)
  sum_same(job.photo.marks, mark => points_for(job.shape, frame, mark), mark => worth(crop, mark))
}

pub proof fn lists_agree(job: Job, at: Placement, frame: Frame) {
  require frame == frame_at(job.shape, at)

  spec marks = job.photo.marks
  spec crop = job.shape.crop(at)
  claim names_of(marks.filter(mark => is_kept(job.shape, frame, mark)))
    == names_of(marks.filter(mark => mark.kind is not :blemish and keeps(crop, mark)))
  claim names_of(marks.filter(mark => is_left_out(frame, mark)))
    == names_of(marks.filter(mark => mark.kind is :optional and not shows(crop, mark)))
  claim names_of(marks.filter(mark => is_visible_blemish(frame, mark)))
    == names_of(marks.filter(mark => mark.kind is :blemish and shows(crop, mark)))

  marks_agree(job, at)
  filter_same(
    marks,
    mark => is_kept(job.shape, frame, mark),
    mark => mark.kind is not :blemish and keeps(crop, mark),
  )
  filter_same(
    marks,
    mark => is_left_out(frame, mark),
    mark => mark.kind is :optional and not shows(crop, mark),
  )
  filter_same(
    marks,
    mark => is_visible_blemish(frame, mark),
    mark => mark.kind is :blemish and shows(crop, mark),
  )
}
