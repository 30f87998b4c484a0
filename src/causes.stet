// Works out who is blamed for padding: the subjects that force a photo to have more than its size
// alone calls for, and the others that worsen it.
part proofs/causes

import ./answers { Blame }
import ./geometry { Rect }
import ./photos { Mark }
import ./promises {
  Frame, are_all_to_blame, are_separate, forces_padding, is_conflict, is_fair_blame, is_whole_blame,
  needs_all_padding, required_of, worsen_padding,
}
import ./proofs/agreement { forcing_agrees, has_fill, needing_all_agrees }
import ./rules { Fill, Goal, Job, harms }
import ./search { find_fitting }

// `fill` is the best crop's. This runs many searches, so it can take far longer than finding that
// crop did.
pub fn find_blame(job: Job, fill: Fill) -> Blame {
  proved require job.has_a_size() and job.allows_none_fuller(fill)
  claim is_fair_blame(job.photo, job.shape, result.forced_by)
  claim result.forced_by.is_empty() == not forces_padding(job.photo, job.shape, job.photo.marks)
  claim every frame: Frame {
    if has_fill(job.photo, frame, fill) {
      is_whole_blame(job.photo, job.shape, frame, result.forced_by, result.worsened_by)
    }
  }

  proof forcing_agrees(job, job.photo.marks)
  blamed = cause_of_padding(job) else []
  proof forcing_agrees(job, blamed)
  proof forcing_agrees(job, job.photo.marks.filter(mark => not blamed.has(mark)))
  proof forcing_agrees(job, required_of(blamed))
  others = worsening_subjects(job, blamed, fill)
  Blame { forced_by: blamed.map(mark => mark.name), worsened_by: others.map(mark => mark.name) }
}

// These subjects force padding, and the rest of the photo's marks don't. Returns none if the marks
// force nothing.
fn cause_of_padding(job: Job) -> List<Mark>? {
  proved require job.has_a_size()
  claim (result is not none) == job.forces_padding(job.photo.marks)
  claim if result is some(blamed) {
    blamed.all(mark => job.photo.marks.has(mark))
      and job.forces_padding(blamed)
      and not job.forces_padding(job.photo.marks.filter(mark => not blamed.has(mark)))
  }

  claim if result is some(blamed) { are_all_to_blame(job.photo, job.shape, blamed) }
  claim if result is some(blamed) and job.forces_padding(required_of(job.photo.marks)) {
    job.forces_padding(required_of(blamed))
  }

  prove job.fits(:no_extra_padding, [], job.fullest())
  found = conflicts(job)
  if found.is_empty() { return none }
  blamed = job.photo.marks.filter(mark => found.any(conflict => conflict.has(mark)))
  proof more_marks_never_help(job, :no_extra_padding, found[0], blamed)
  proof more_marks_never_help(
    job,
    :no_extra_padding,
    job.photo.marks.filter(mark => not blamed.has(mark)),
    job.photo.marks.filter(mark => not found.any(conflict => conflict.has(mark))),
  )

  prove if job.forces_padding(required_of(job.photo.marks)) {
    job.forces_padding(required_of(blamed))
  } by {
    more_marks_never_help(job, :no_extra_padding, found[0], required_of(blamed))
  }

  blamed
}

// The other subjects that it takes, beside the blamed ones, to leave no crop fuller than `fill`.
fn worsening_subjects(job: Job, blamed: [Mark], fill: Fill) -> List<Mark> {
  proved require job.allows_none_fuller(fill) and every mark in blamed { job.photo.marks.has(mark) }
  claim every frame: Frame {
    if has_fill(job.photo, frame, fill) {
      worsen_padding(job.photo, job.shape, frame, blamed, result)
    }
  }

  group = find_obstacles(job, :fuller_than(fill), blamed, job.photo.marks)
    else panic("no allowed crop is fuller")
  others = job.photo.marks.filter(mark => group.has(mark) and not blamed.has(mark))
  proof filter_same(
    job.photo.marks,
    mark => group.has(mark) and not blamed.has(mark),
    mark => others.has(mark) and not blamed.has(mark),
  )

  prove every frame: Frame {
    if has_fill(job.photo, frame, fill) {
      worsen_padding(job.photo, job.shape, frame, blamed, others)
    }
  } by {
    worsening_agrees(job, frame, fill, blamed, group, others)
  }

  others
}

spec fn is_conflict_in(job: Job, marks: [Mark], conflict: [Mark]) -> Bool {
  job.forces_padding(conflict)
    and is_conflict(job.photo, job.shape, conflict)
    and every mark in conflict { marks.has(mark) }
}

spec fn prefers_required(job: Job, marks: [Mark], chosen: [Mark]) -> Bool {
  not job.forces_padding(required_of(marks)) or every mark in chosen { mark.kind is :required }
}

// There may be several separate conflicts, and settling only one of them wouldn't help.
fn conflicts(job: Job) -> List<List<Mark>> {
  proved require job.has_a_size() and not job.forces_padding([])
  claim every conflict in result { is_conflict_in(job, job.photo.marks, conflict) }
  claim are_separate(result)
  claim if not result.is_empty() { prefers_required(job, job.photo.marks, result[0]) }
  claim not job.forces_padding(
    job.photo.marks.filter(mark => not result.any(conflict => conflict.has(mark)))
  )

  var found = List<List<Mark>>(), rest = job.photo.marks
  while find_conflict(job, rest) is some(conflict) {
    decreases rest.size
    invariant if found.is_empty() {
      rest == job.photo.marks
    } else {
      prefers_required(job, job.photo.marks, found[0])
    }

    invariant every mark in job.photo.marks { rest.has(mark) or found.any(each => each.has(mark)) }
    invariant every each in found {
      every mark in rest { not each.has(mark) }
    }

    // Nothing is forced without marks, so each conflict takes some mark away.
    prove not conflict.is_empty() and rest.has(conflict[0])
    rest.retain(mark => not conflict.has(mark))
    found.push(conflict)
  }

  found
}

// Finds some of these marks that force padding together, but wouldn't without any one of them.
fn find_conflict(job: Job, marks: [Mark]) -> List<Mark>? {
  proved require job.has_a_size() and every mark in marks { job.photo.marks.has(mark) }
  claim if result is some(conflict) {
    is_conflict_in(job, marks, conflict) and prefers_required(job, marks, conflict)
  } else {
    not job.forces_padding(marks)
  }

  conflict = try find_obstacles(job, :no_extra_padding, [], marks)
  proof conflict_agrees(job, conflict)
  conflict
}

// Adds some of `marks` to those that are given, so that together they rule out the goal, but
// wouldn't without any one that was added.
fn find_obstacles(job: Job, goal: Goal, given: [Mark], marks: [Mark]) -> List<Mark>? {
  proved require goal.has_comparable_fill() and every mark in marks { job.photo.marks.has(mark) }
  proved require every mark in given { marks.has(mark) }
  claim if result is some(group) {
    has_no_bystanders(job, goal, given, group) and every mark in group { marks.has(mark) }
  } else {
    not job.rules_out(goal, marks)
  }

  claim if result is some(group) and job.rules_out(goal, required_of(marks)) {
    adds_only_required(given, group)
  }

  margin = job.min_margin()

  // Crop for the suspects alone, and add a subject that this harms, until no crop is left. Taking
  // required subjects first leaves optional ones out of it unless they matter.
  var suspects = copy given
  while find_fitting(job, goal, suspects) is some(at) {
    decreases marks.count(mark => not suspects.has(mark))

    // If the required subjects are enough, every crop harms one of them, so no other is taken.
    invariant if job.rules_out(goal, required_of(marks)) { adds_only_required(given, suspects) }

    crop = job.shape.crop(at)
    harmed = marks.filter(mark => harms(crop, mark, margin))
    prove job.fits(goal, required_of(marks), at) or harmed.any(mark => mark.kind is :required)
    suspects.push(
      try harmed.max_by(
        mark => (mark.kind is :required, overhang(crop.clear, margin.surround(mark)))
      )
    )
  }

  without_bystanders(job, goal, given, suspects)
}

spec fn adds_only_required(given: [Mark], group: [Mark]) -> Bool {
  every mark in group { given.has(mark) or mark.kind is :required }
}

// How far a surround sticks out. Going by this blames the people at the ends of a row first.
fn overhang(clear: Rect, surround: Rect) -> Int {
  across = max(clear.left - surround.left, surround.right - clear.right)
  down = max(clear.top - surround.top, surround.bottom - clear.bottom)
  max(across, down)
}

// Drops each suspect that the others rule out the goal without, unless it's given.
fn without_bystanders(job: Job, goal: Goal, given: [Mark], suspects: [Mark]) -> List<Mark> {
  proved require goal.has_comparable_fill() and job.rules_out(goal, suspects)
  proved require every mark in given { suspects.has(mark) }
  proved require every mark in suspects { job.photo.marks.has(mark) }
  claim has_no_bystanders(job, goal, given, result)
  claim every mark in result { suspects.has(mark) }

  var group = copy suspects, index = 0
  while index < group.size {
    decreases group.size - index
    invariant every mark in group { suspects.has(mark) }  // Suspects are only ever dropped.
    invariant every i in 0..index { given.has(group[i]) or is_needed(job, goal, group, group[i]) }

    if given.has(group[index]) {
      index += 1
      continue
    }

    var others = group
    _ = others.remove(index)
    prove every mark in group {
      if is_needed(job, goal, group, mark) { is_needed(job, goal, others, mark) }
    } by {
      more_marks_never_help(
        job,
        goal,
        others.filter(each => each != mark),
        group.filter(each => each != mark),
      )
    }

    proof more_marks_never_help(job, goal, group.filter(each => each != group[index]), others)
    if find_fitting(job, goal, others) is none { group = others } else { index += 1 }
  }

  group
}

spec fn has_no_bystanders(job: Job, goal: Goal, given: [Mark], group: [Mark]) -> Bool {
  job.rules_out(goal, group)
    and given.all(mark => group.has(mark))
    and every mark in group { given.has(mark) or is_needed(job, goal, group, mark) }
}

spec fn is_needed(job: Job, goal: Goal, group: [Mark], mark: Mark) -> Bool {
  not job.rules_out(goal, group.filter(each => each != mark))
}
