// Works out which subjects force a photo to be padded.
import ./agreement { forcing_agrees }
import ./geometry { Rect }
import ./photos { Mark }
import ./promises { are_all_to_blame, are_separate, forces_padding, is_conflict }
import ./rules { Job, harms }
import ./search { find_unpadded }

pub type Cause =
  | image_too_small       // Not even an unmarked photo of this size could be cropped.
  | subjects(List<Mark>)  // These force padding, and the rest of the photo's marks don't.

// Returns none if the photo needs no padding.
pub fn cause_of_padding(job: Job) -> Cause? {
  claim (result is not none) == job.needs_padding(job.photo.marks)
  claim (result is some(:image_too_small)) == job.needs_padding([])
  claim if result is some(:subjects(blamed)) {
    blamed.all(mark => job.photo.marks.has(mark))
      and job.needs_padding(blamed)
      and not job.needs_padding(job.photo.marks.filter(mark => not blamed.has(mark)))
  }

  claim if result is some(:subjects(blamed)) { are_all_to_blame(job.photo, job.shape, blamed) }

  if find_unpadded(job, []) is none { return :image_too_small }

  found = conflicts(job)
  if found.is_empty() { return none }
  blamed = job.photo.marks.filter(mark => found.any(conflict => conflict.has(mark)))
  proof more_marks_never_help(job, found[0], blamed)
  proof more_marks_never_help(
    job,
    job.photo.marks.filter(mark => not blamed.has(mark)),
    job.photo.marks.filter(mark => not found.any(conflict => conflict.has(mark))),
  )

  :subjects(blamed)
}

spec fn is_conflict_in(job: Job, marks: [Mark], conflict: [Mark]) -> Bool {
  job.needs_padding(conflict)
    and is_conflict(job.photo, job.shape, conflict)
    and every mark in conflict { marks.has(mark) }
}

// There may be several separate conflicts, and settling only one of them wouldn't help.
fn conflicts(job: Job) -> List<List<Mark>> {
  proved require not job.needs_padding([])
  claim every conflict in result { is_conflict_in(job, job.photo.marks, conflict) }
  claim are_separate(result)
  claim not job.needs_padding(
    job.photo.marks.filter(mark => not result.any(conflict => conflict.has(mark)))
  )

  var found = List<List<Mark>>(), rest = job.photo.marks
  while find_conflict(job, rest) is some(conflict) {
    decreases rest.size
    invariant every mark in job.photo.marks { rest.has(mark) or found.any(each => each.has(mark)) }
    invariant every each in found {
      every mark in rest { not each.has(mark) }
    }

    // A conflict is only empty if the image is too small, so each one takes some mark away.
    prove not conflict.is_empty() and rest.has(conflict[0])
    rest.retain(mark => not conflict.has(mark))
    found.push(conflict)
  }

  found
}

// Finds some of these marks that force padding together, but wouldn't without any one of them.
fn find_conflict(job: Job, marks: [Mark]) -> List<Mark>? {
  proved require every mark in marks { job.photo.marks.has(mark) }
  claim if result is some(conflict) {
    is_conflict_in(job, marks, conflict)
  } else {
    not job.needs_padding(marks)
  }

  // Crop for the suspects alone, and add a subject that this harms, until no crop is left. Taking
  // required subjects first leaves optional ones out of it unless they matter.
  var suspects = List<Mark>()
  while find_unpadded(job, suspects) is some(at) {
    decreases marks.count(mark => not suspects.has(mark))

    crop = job.shape.crop(at)
    harmed = marks.filter(mark => harms(crop, mark))
    suspects.push(
      try harmed.max_by(mark => (mark.kind is :required, overhang(crop.clear, mark.rect)))
    )
  }

  without_bystanders(job, suspects)
}

// How far a subject sticks out. Going by this blames the people at the ends of a row first.
fn overhang(clear: Rect, subject: Rect) -> Int {
  across = max(clear.left - subject.left, subject.right - clear.right)
  down = max(clear.top - subject.top, subject.bottom - clear.bottom)
  max(across, down)
}

// Drops each suspect that the others force padding without.
fn without_bystanders(job: Job, suspects: [Mark]) -> List<Mark> {
  proved require job.needs_padding(suspects)
  proved require every mark in suspects { job.photo.marks.has(mark) }
  claim is_conflict_in(job, suspects, result)

  var conflict = copy suspects, index = 0
  while index < conflict.size {
    decreases conflict.size - index
    invariant every mark in conflict { suspects.has(mark) }
    invariant every i in 0..index { is_needed(job, conflict, conflict[i]) }

    var others = conflict
    _ = others.remove(index)
    prove every mark in conflict {
      if is_needed(job, conflict, mark) { is_needed(job, others, mark) }
    } by {
      more_marks_never_help(
        job,
        others.filter(each => each != mark),
        conflict.filter(each => each != mark),
      )
    }

    proof more_marks_never_help(job, conflict.filter(each => each != conflict[index]), others)
    if find_unpadded(job, others) is none { conflict = others } else { index += 1 }
  }

  proof conflict_agrees(job, conflict)
  conflict
}

spec fn is_needed(job: Job, group: [Mark], mark: Mark) -> Bool {
  not job.needs_padding(group.filter(each => each != mark))
}

proof fn conflict_agrees(job: Job, group: [Mark]) {
  require job.needs_padding(group)
  require every mark in group { job.photo.marks.has(mark) and is_needed(job, group, mark) }

  claim is_conflict(job.photo, job.shape, group)

  prove every spared in group {
    not forces_padding(job.photo, job.shape, group.filter(mark => mark != spared))
  } by {
    forcing_agrees(job, group.filter(mark => mark != spared))
  }
}

proof fn more_marks_never_help(job: Job, few: [Mark], many: [Mark]) {
  require every mark in few { many.has(mark) }

  claim if job.needs_padding(few) { job.needs_padding(many) }
}
