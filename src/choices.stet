// Chooses the answer for one shape. The claims here are what README.md says is proved of it.
part proofs/choices

import ./answer_promises {
  blame_in, has_caption_strip, has_exact_padding, is_all_outside, is_all_visible, is_described,
  is_partly_visible, marks_named, tight_names,
}
import ./answers { Area, Blame, Choice, Padding, Room }
import ./causes { find_blame }
import ./geometry { Rect }
import ./limits { CropInForce, crop_in_force, excess_width }
import ./margins { Margin, MarginPercent }
import ./photos { Mark, Photo }
import ./promises {
  Frame, allows_none_narrower, best_decides_padding, best_frames_are_level, has_extra_padding,
  has_margin, is_allowed, is_best, is_fair_blame, is_whole_blame, is_within_max_width,
  limit_is_kept_if_possible, limited_best_agrees, margin_of, measures_ignore_max_width, names_of,
  needs_all_padding, needs_padding, padding_pixels, shape_in_force,
}
import ./proofs/agreement {
  best_agrees, fill_agrees, frame_at, has_fill, lists_agree, scores_agree, tight_lists_agree,
  too_small_agrees,
}
import ./rules { Fill, Job, gives_room, keeps, shows }
import ./shapes { Placement, Shape }

// `wish` is the margin to give if it costs nothing.
pub fn choose(photo: Photo, name: Str, shape: Shape, wish: MarginPercent) -> Choice {
  proved require shape.min_margin_percent <= wish

  // These are worded by pixels, and use none of the rules that the search goes by.
  claim every mark in photo.marks {
    match mark.kind {
      :required => is_all_visible(result, mark.rect)
      :optional => is_all_visible(result, mark.rect) or is_all_outside(result, mark.rect)
      :blemish => true
    }
  }

  claim is_partly_visible(result, Rect {
    left: 0,
    top: 0,
    right: photo.width,
    bottom: photo.height,
  })

  claim result.crop.width * shape.ratio.height == result.crop.height * shape.ratio.width
  claim result.crop.width >= shape.min_width
  claim has_caption_strip(result, shape)

  // It's only wider than `max_width` if no crop within that is allowed.
  claim is_within_max_width(shape, result.crop.width)
    == any frame: Frame { is_allowed(photo, shape, photo.marks, frame) }

  // If it is wider, no crop that's narrower is allowed, and the answer says how far over it is.
  claim is_within_max_width(shape, result.crop.width)
    or allows_none_narrower(photo, shape, result.crop.width)
  claim if result.over_max_width is some(excess) {
    excess > 0 and shape.max_width is some(widest) and result.crop.width == widest + excess
  } else {
    is_within_max_width(shape, result.crop.width)
  }

  // Padding, blame and the best crop go by the crops within `max_width`, raised if it has to be.
  spec in_force = shape_in_force(photo, shape)

  // The padding is just what the crop reaches beyond the image, and there's none unless it's
  // needed. Those who are named for it are its cause.
  claim has_exact_padding(result, photo)
  claim (result.padding is not none) == needs_padding(photo, in_force, photo.marks)
  claim (result.padding is some(padding) and padding.too_small)
    == needs_padding(photo, in_force, [])
  claim if result.padding is some(padding) { is_fair_blame(photo, in_force, padding.forced_by) }

  // Somebody is named just when the image's size alone would have needed less padding than this.
  claim (result.padding is some(padding) and not padding.forced_by.is_empty())
    == has_extra_padding(photo, in_force, result.crop.frame())

  // Those who are named need all of this crop's padding by themselves, and nobody is said to worsen
  // it needlessly.
  claim if result.padding is some(padding) {
    needs_all_padding(photo, in_force, marks_named(padding, photo), result.crop.frame())
  }

  claim if result.padding is some(padding) {
    is_whole_blame(photo, in_force, result.crop.frame(), padding.forced_by, padding.worsened_by)
  }

  // Who is named depends on the amount of padding, and not on the wish. `wishing_is_free` builds on
  // this.
  claim any fill: Fill {
    has_fill(photo, result.crop.frame(), fill)
      and Job(photo, in_force).allows_none_fuller(fill)
      and if result.padding is not none {
        blame_in(result) == find_blame(Job(photo, in_force), fill)
      }
  }

  // It's allowed, and is better than any other crop that is.
  claim is_best(photo, in_force, wish, result.crop.frame())

  // The margin is given just if one is wished for. Every kept subject has it, and it's no less than
  // the minimum.
  claim (result.margin is not none) == (wish > 0)
  claim if result.margin is some(room) {
    room.percent >= shape.min_margin_percent
      and has_margin(photo, shape, result.crop.frame(), room.percent)
      and room.percent == margin_of(photo, shape, result.crop.frame(), wish)
      and room.tight == tight_names(photo, shape, result.crop.frame(), wish)
  }

  claim result.shape == name
  claim is_described(result, photo.marks, shape)

  claim terminates
  claim never panics except ["deep recursion", narrowed]

  CropInForce { job, at, margin } = crop_in_force(photo, shape, wish)
  proof best_agrees(job, wish, at, margin)
  proof best_decides_padding(photo, job.shape, wish, frame_at(shape, at))
  proof too_small_agrees(job)
  proof fill_agrees(job, at)
  proof limit_is_kept_if_possible(photo, shape, frame_at(shape, at))
  proof measures_ignore_max_width(photo, shape, wish, frame_at(shape, at))
  proof measures_ignore_max_width(photo, job.shape, wish, frame_at(shape, at))

  blame = if job.is_padded(at) { some(find_blame(job, job.fill(at))) } else { none }
  padding = blame.map(names => padding_for(job, at, names))
  room = if wish > 0 { some(room_for(job, at, margin, wish)) } else { none }
  choice = describe(job, name, at, padding, room, excess_width(shape, at))
  proof clear_part_is_visible(choice, shape, photo.image())
  proof if choice.padding is some(added) {
    names_find_the_blamed(photo, job.shape, frame_at(shape, at), added)
  }

  choice
}

// Wishing for more than the minimum margin costs no padding, score or size, and blames nobody else.
pub proof fn wishing_is_free(photo: Photo, name: Str, shape: Shape, wish: MarginPercent) {
  require shape.min_margin_percent <= wish
  require choose(photo, name, shape, shape.min_margin_percent) returns _
  require choose(photo, name, shape, wish) returns _

  spec plain = choose(photo, name, shape, shape.min_margin_percent)
  spec wished = choose(photo, name, shape, wish)
  claim padding_pixels(photo, wished.crop.frame()) == padding_pixels(photo, plain.crop.frame())
  claim wished.score == plain.score
  claim wished.crop.width == plain.crop.width and wished.crop.height == plain.crop.height
  claim blame_in(wished) == blame_in(plain)

  best_frames_are_level(
    photo,
    shape_in_force(photo, shape),
    shape.min_margin_percent,
    plain.crop.frame(),
    wish,
    wished.crop.frame(),
  )
}

// A crop that's already within a `max_width` is still the one that's chosen with it.
pub proof fn max_width_spares_narrow_crops(
  photo: Photo,
  name: Str,
  shape: Shape,
  wish: MarginPercent,
) {
  require shape.min_margin_percent <= wish

  spec unlimited = Shape { ..shape, max_width: none }

  require choose(photo, name, unlimited, wish) returns _
  require choose(photo, name, shape, wish) returns _

  spec free = choose(photo, name, unlimited, wish)
  spec limited = choose(photo, name, shape, wish)
  claim if is_within_max_width(shape, free.crop.width) { limited.crop == free.crop }

  limited_best_agrees(photo, shape, wish, free.crop.frame(), limited.crop.frame())
}

// Puts a crop in the answer's terms. It searches for nothing.
fn describe(
  job: Job,
  name: Str,
  at: Placement,
  take padding: Padding?,
  take margin: Room?,
  over_max_width: Int?,
) -> Choice {
  claim result.crop.frame() == frame_at(job.shape, at)
  claim result.shape == name and result.padding == old padding and result.margin == old margin
  claim result.over_max_width == over_max_width
  claim has_caption_strip(result, job.shape)
  claim is_described(result, job.photo.marks, job.shape)

  Job { photo, shape, .. } = job
  crop = shape.crop(at)
  proof lists_agree(job, at, area_of(crop.frame).frame())
  proof scores_agree(job, at)
  Choice {
    shape: name,
    crop: area_of(crop.frame),
    caption: if shape.caption_percent > 0 { area_of(crop.caption) } else { none },
    score: narrowed(job.score(at)),
    kept: names_where(photo.marks, mark => mark.kind is not :blemish and keeps(crop, mark)),
    left_out: names_where(photo.marks, mark => mark.kind is :optional and not shows(crop, mark)),
    blemishes: names_where(photo.marks, mark => mark.kind is :blemish and shows(crop, mark)),
    padding,
    margin,
    over_max_width,
  }
}

fn padding_for(job: Job, at: Placement, take blame: Blame) -> Padding {
  frame = job.shape.crop(at).frame
  Blame { forced_by, worsened_by } = take blame
  Padding {
    left: max(-frame.left, 0),
    top: max(-frame.top, 0),
    right: max(frame.right - job.photo.width, 0),
    bottom: max(frame.bottom - job.photo.height, 0),
    forced_by,
    worsened_by,
    too_small: job.is_too_small(),
  }
}

fn room_for(job: Job, at: Placement, percent: MarginPercent, wish: MarginPercent) -> Room {
  claim result.percent == percent
  claim result.tight == tight_names(job.photo, job.shape, frame_at(job.shape, at), wish)

  crop = job.shape.crop(at)
  wished = Margin { percent: wish, image: job.photo.image() }
  proof tight_lists_agree(job, at, wished)
  tight = names_where(
    job.photo.marks,
    mark => mark.kind is not :blemish and keeps(crop, mark) and not gives_room(crop, mark, wished),
  )

  Room { percent, tight }
}

// It would take trillions of marks for a score not to fit.
fn narrowed(score: i128) -> Int { Int(score) }

fn area_of(rect: Rect) -> Area {
  claim result.x == rect.left and result.x + result.width == rect.right
  claim result.y == rect.top and result.y + result.height == rect.bottom

  Area { x: rect.left, y: rect.top, width: rect.width(), height: rect.height() }
}

fn names_where(marks: [Mark], is_wanted: fn(Mark) -> Bool) -> List<Text> {
  claim result == names_of(marks.filter(is_wanted))

  marks.filter(is_wanted).map(mark => mark.name)
}
