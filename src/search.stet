// Finds the best crop by branch and bound. A range of sizes and positions is dropped as a whole if
// it always harms a subject or can't beat the best crop so far, and is otherwise split.
part proofs/search

import ./hopes { Prospect, is_prospect_for, is_unbeaten_in, prospect_for }
import ./photos { Mark, Photo }
import ./rules {
  Goal, Job, Rank, fill_has_limits, frames_grow, fuller_meets_goal, harms, is_fuller, outranks,
  ranks_are_ordered,
}
import ./shapes { Placement, Scale }
import ./zones { Span, Zone }

// Returns none if no crop is allowed, which only `max_width` can bring about.
pub fn best_crop(job: Job) -> Placement? {
  claim if result is some(best) { job.allows(best) and best.scale <= whole_image(job).scale }
  claim every at: Placement {
    if job.allows(at) {
      result is some(best) and not outranks(job.rank(at), job.rank(best))
    }
  }

  zone = try everywhere(job)

  // Starting from a crop that fits, if there is one, saves looking at any with more padding.
  fitting = find_fitting(job, :no_extra_padding, job.photo.marks)
  var best = (fitting else last_resort(job)).map(at => job.rank(at))
  improve(job, zone, prospect_for(job, zone), edit best)
  found = try best
  prove every at: Placement {
    if job.allows(at) { not outranks(job.rank(at), found) }
  } by {
    nothing_better_elsewhere(job, found, at)
  }

  proof if found.at.scale > whole_image(job).scale { larger_is_emptier(job, found.at) }
  found.at
}

// An allowed crop that none of this size beats. It's only of another size if it beats them all, and
// there's only none if no crop of this size is allowed.
pub fn best_of_size(job: Job, scale: Scale) -> Placement? {
  proved require job.shape.least_scale() <= scale <= whole_image(job).scale
  claim if result is some(best) { job.allows(best) }
  claim every at: Placement {
    if job.allows(at) and at.scale == scale {
      result is some(best) and not outranks(job.rank(at), job.rank(best))
    }
  }

  var best = last_resort(job).map(at => job.rank(at))
  zone = Zone { ..try everywhere(job), scale: Span { first: scale, last: scale } }
  improve(job, zone, prospect_for(job, zone), edit best)
  best?.at
}

// Finds any crop that meets the goal and harms none of these marks, in place of all the photo's.
pub fn find_fitting(job: Job, goal: Goal, marks: [Mark]) -> Placement? {
  proved require goal.has_comparable_fill() and every mark in marks { job.photo.marks.has(mark) }
  claim if result is some(at) {
    job.fits(goal, marks, at) and job.shape.has_short_side(at.scale)
  } else {
    job.rules_out(goal, marks)
  }

  prove every at: Placement {
    if job.fits(goal, marks, at) and at.scale > whole_image(job).scale {
      job.fits(goal, marks, whole_image(job))
    }
  } by {
    whole_image_fits_too(job, goal, marks, at)
  }

  unmarked = Job { ..job, photo: Photo { ..job.photo, marks: [] } }
  find_fitting_in(unmarked, goal, marks, try everywhere(job))
}

// A crop with the whole image in its clear part, which harms nobody.
pub fn whole_image(job: Job) -> Placement {
  claim job.shape.crop(result).clear.contains(job.photo.image())
  claim job.allows(result) == (result.scale <= job.shape.greatest_scale())

  scale = job.shape.scale_to_hold(job.photo.width, job.photo.height)
  Placement { scale, x: 0, y: -job.shape.crop(Placement { scale, x: 0, y: 0 }).clear.top }
}

// The whole image, unless that's too wide.
fn last_resort(job: Job) -> Placement? {
  whole = whole_image(job)
  if job.is_usable(whole) { whole } else { none }
}

// The crops that are worth trying. Any that's larger than `whole_image` has more padding. Returns
// none if even the smallest is too wide.
fn everywhere(job: Job) -> Zone? {
  claim if result is some(zone) { job.shape.has_short_side(zone.scale.last) }
  claim every at: Placement {
    if job.is_usable(at) and at.scale <= whole_image(job).scale {
      result is some(zone) and zone.has(job.shape, at)
    }
  }

  scale = min(whole_image(job).scale, job.shape.greatest_scale())
  if scale < job.shape.least_scale() { return none }
  first = Placement {
    scale: job.shape.least_scale(),
    x: 1 - job.shape.width(scale),
    y: 1 - job.shape.height(scale),
  }

  last = Placement { scale, x: job.photo.width - 1, y: job.photo.height - 1 }
  zone = Zone(first, last, job.shape)

  // The clear part has to reach the image.
  line = match job.shape.caption_edge {
    :top => Span { ..zone.line, last: job.photo.height - 1 }
    :bottom => Span { ..zone.line, first: 1 }
  }

  Zone { ..zone, line }
}

// The job has no marks of its own, so a zone's hope limits the fill of all its usable crops.
fn find_fitting_in(job: Job, goal: Goal, marks: [Mark], zone: Zone) -> Placement? {
  proved require job.photo.marks.is_empty() and job.shape.has_short_side(zone.scale.last)
  proved require goal.has_comparable_fill()
  decreases zone.extent()
  claim if result is some(at) { zone.has(job.shape, at) and job.fits(goal, marks, at) }
  claim if result is none {
    every at: Placement {
      if zone.has(job.shape, at) { not job.fits(goal, marks, at) }
    }
  }

  Prospect { zone: narrow, hope } = try prospect_for(job, zone)
  prove every at: Placement {
    if narrow.has(job.shape, at) and job.fits(goal, marks, at) { job.meets(goal, hope.fill) }
  } by {
    prove job.allows(at)
    fuller_meets_goal(job, goal, job.fill(at), hope.fill)  // The hope is at least as full.
  }

  bounds = narrow.bounds(job.shape)
  margin = job.min_margin()
  if not job.accepts(goal, hope.fill) or marks.any(mark => bounds.always_harms(mark, margin)) {
    return none
  }

  // The hope's crop may be outside the zone, where it could harm marks that aren't at risk inside.
  at_risk = marks.filter(mark => bounds.may_harm(mark, margin))
  at = hope.at
  if narrow.has(job.shape, at) and job.is_usable(at) and job.accepts(goal, job.fill(at)) {
    crop = job.shape.crop(at)
    if not at_risk.any(mark => harms(crop, mark, margin)) { return at }
  }

  (before, after) = try narrow.split(job.shape, job.photo.image(), at_risk, goal)
  find_fitting_in(job, goal, at_risk, before) else find_fitting_in(job, goal, at_risk, after)
}

// Replaces `best` with the zone's best crop, if that's better. It's none until a crop is found.
fn improve(job: Job, zone: Zone, prospect: Prospect?, edit best: Rank?) {
  proved require is_prospect_for(job, zone, prospect) and job.shape.has_short_side(zone.scale.last)
  proved require if best is some(rank) { is_allowed_rank(job, rank) }
  decreases zone.extent()
  claim if best is some(rank) { is_allowed_rank(job, rank) }
  claim if old best is some(earlier) { is_no_worse(best, earlier) }
  claim every at: Placement {
    if zone.has(job.shape, at) and job.allows(at) { is_no_worse(best, job.rank(at)) }
  }

  // `best` only gets better, so what couldn't beat it earlier can't beat it later.
  prove every a: Rank, b: Rank, c: Rank {
    if not outranks(a, b) and not outranks(b, c) { not outranks(a, c) }
  }

  some(Prospect { zone: narrow, hope }) = prospect else return
  if not improves_on(hope, best) { return }
  if job.allows(hope.at) {
    rank = job.rank(hope.at)
    if improves_on(rank, best) { best = rank }
    if not improves_on(hope, best) { return }
  }

  goal = goal_after(job, best)
  (before, after) = narrow.split(job.shape, job.photo.image(), job.photo.marks, goal) else return

  // The more promising part goes first, since what it finds may rule out the other.
  prospect_before = prospect_for(job, before)
  prospect_after = prospect_for(job, after)
  if prospect_before is some(a) and prospect_after is some(b) and b.hope.beats(a.hope) {
    improve(job, after, prospect_after, edit best)
    improve(job, before, prospect_before, edit best)
  } else {
    improve(job, before, prospect_before, edit best)
    improve(job, after, prospect_after, edit best)
  }
}

// How much padding is still of use. Only a crop with none can beat a crop that has none.
fn goal_after(job: Job, best: Rank?) -> Goal {
  if best is some(rank) and not job.is_padded(rank.at) { :no_extra_padding } else { :any_padding }
}

fn improves_on(rank: Rank, best: Rank?) -> Bool {
  proved require rank.fill.is_comparable() and if best is some(other) { other.fill.is_comparable() }

  rank.beats(best else return true)
}

spec fn is_no_worse(best: Rank?, other: Rank) -> Bool {
  best is some(rank) and not outranks(other, rank)
}

spec fn is_allowed_rank(job: Job, rank: Rank) -> Bool {
  job.allows(rank.at) and rank == job.rank(rank.at) and rank.fill.is_comparable()
}
