part of causes

proof fn conflict_agrees(job: Job, group: [Mark]) {
  require job.has_a_size(), job.forces_padding(group)
  require every mark in group {
    job.photo.marks.has(mark) and is_needed(job, :no_extra_padding, group, mark)
  }

  claim is_conflict(job.photo, job.shape, group)

  prove every spared in group {
    not forces_padding(job.photo, job.shape, group.filter(mark => mark != spared))
  } by {
    forcing_agrees(job, group.filter(mark => mark != spared))
  }
}

proof fn worsening_agrees(
  job: Job,
  frame: Frame,
  fill: Fill,
  blamed: [Mark],
  group: [Mark],
  others: [Mark],
) {
  spec goal = Goal.fuller_than(fill)

  require has_fill(job.photo, frame, fill), has_no_bystanders(job, goal, blamed, group)
  require every mark in group {
    job.photo.marks.has(mark) and (blamed.has(mark) or others.has(mark))
  }

  require every mark in others { group.has(mark) and not blamed.has(mark) }
  require others == job.photo.marks.filter(mark => others.has(mark) and not blamed.has(mark))

  claim worsen_padding(job.photo, job.shape, frame, blamed, others)

  // This is the group, in the order of the input.
  spec named = job.photo.marks.filter(mark => blamed.has(mark) or others.has(mark))
  more_marks_never_help(job, goal, group, named)
  needing_all_agrees(job, named, frame, fill)
  prove every spared in others {
    not needs_all_padding(job.photo, job.shape, named.filter(mark => mark != spared), frame)
  } by {
    more_marks_never_help(
      job,
      goal,
      named.filter(mark => mark != spared),
      group.filter(mark => mark != spared),
    )
    needing_all_agrees(job, named.filter(mark => mark != spared), frame, fill)
  }
}

proof fn more_marks_never_help(job: Job, goal: Goal, few: [Mark], many: [Mark]) {
  require every mark in few { many.has(mark) }

  claim if job.rules_out(goal, few) { job.rules_out(goal, many) }
}
