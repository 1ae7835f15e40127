// Why the count of lent people is exact, though milestones keep only enough of their lenders.
part of loans

spec fn people_of(tasks: [Task], slots: [Slot], handover: Handover, id: TaskId) -> Int {
  if id < tasks.size {
    people_at(tasks[id], slots.get(id), handover.crew, handover.moment)
  } else {
    0
  }
}

spec fn total(tasks: [Task], slots: [Slot], handover: Handover, ids: Set<TaskId>) -> Int {
  range_list(0, tasks.size)
    .sum(at => if ids.has(at) { people_of(tasks, slots, handover, at) } else { 0 })
}

spec fn are_next(tasks: [Task], slots: [Slot], next: [List<TaskId>]) -> Bool {
  next.size == tasks.size and every earlier, ids in next {
    every id: TaskId {
      ids.has(id) == (id < tasks.size and took_no_time(slots, id) and tasks[id].after.has(earlier))
    }
  }
}

// Whether these are all lenders that the task follows, and their people are counted right.
spec fn Lenders.are_behind(
  self,
  tasks: [Task],
  slots: [Slot],
  handover: Handover,
  id: TaskId,
) -> Bool {
  @people == total(tasks, slots, handover, @tasks) and every lender in @tasks {
    people_of(tasks, slots, handover, lender) > 0 and follows(tasks, slots, id, lender)
  }
}

// Whether these include the task, if it's a lender, and those that are known to be behind it.
spec fn Lenders.has_all_via(
  self,
  tasks: [Task],
  slots: [Slot],
  handover: Handover,
  behind: Behind,
  id: TaskId,
) -> Bool {
  (people_of(tasks, slots, handover, id) == 0 or @tasks.has(id))
    and every lender: TaskId { not is_behind(behind, id, lender) or @tasks.has(lender) }
}

spec fn is_behind(behind: Behind, id: TaskId, lender: TaskId) -> Bool {
  behind.get(id) is some(lenders) and lenders.tasks.has(lender)
}

spec fn people_behind(behind: Behind, id: TaskId) -> Int { behind.get(id)?.people else 0 }

spec fn are_true_lenders(tasks: [Task], slots: [Slot], handover: Handover, behind: Behind) -> Bool {
  every id, lenders in behind {
    took_no_time(slots, id) and lenders.are_behind(tasks, slots, handover, id)
  }
}

spec fn has_all(
  tasks: [Task],
  slots: [Slot],
  handover: Handover,
  behind: Behind,
  id: TaskId,
) -> Bool {
  every lender: TaskId {
    if people_of(tasks, slots, handover, lender) > 0 and follows(tasks, slots, id, lender) {
      is_behind(behind, id, lender)
    }
  }
}

// Whether no task that started at the end of the handover was short of more people than this.
spec fn is_enough(tasks: [Task], slots: [Slot], handover: Handover, people: Int) -> Bool {
  tasks.size == slots.size and every id, slot in slots {
    if handover.until == slot.start < slot.finish
        and tasks[id].needs.get(handover.crew) is some(needed) {
      needed - handover.free <= people
    }
  }
}

spec fn is_complete(tasks: [Task], slots: [Slot], handover: Handover, behind: Behind) -> Bool {
  are_true_lenders(tasks, slots, handover, behind) and every id, slot in slots {
    if slot.start == slot.finish <= handover.until {
      is_enough(tasks, slots, handover, people_behind(behind, id))
        or has_all(tasks, slots, handover, behind, id)
    }
  }
}

// Whether the only change is that some milestones have gained this lender.
spec fn only_gains(before: Behind, after: Behind, lender: TaskId) -> Bool {
  every id: TaskId {
    people_behind(before, id) <= people_behind(after, id)
      and (not is_behind(before, id, lender) or is_behind(after, id, lender))
      and every other: TaskId {
        other == lender or is_behind(before, id, other) == is_behind(after, id, other)
      }
  }
}

// Whether the milestone has the lender, or has no use for it.
spec fn has_reached(
  slots: [Slot],
  handover: Handover,
  behind: Behind,
  enough: Int,
  lender: TaskId,
  id: TaskId,
) -> Bool {
  id >= slots.size
    or slots[id].start > handover.until
    or is_behind(behind, id, lender)
    or people_behind(behind, id) >= enough
}

// Whether the lender has reached each milestone that comes right after `earlier`.
spec fn has_reached_next(
  tasks: [Task],
  slots: [Slot],
  handover: Handover,
  behind: Behind,
  enough: Int,
  lender: TaskId,
  earlier: TaskId,
) -> Bool {
  every id, task in tasks {
    if took_no_time(slots, id) and task.after.has(earlier) {
      has_reached(slots, handover, behind, enough, lender, id)
    }
  }
}

spec fn is_handed_in(
  tasks: [Task],
  slots: [Slot],
  handover: Handover,
  behind: Behind,
  enough: Int,
  lender: TaskId,
) -> Bool {
  has_reached_next(tasks, slots, handover, behind, enough, lender, lender)
}

spec fn is_passed_on(
  tasks: [Task],
  slots: [Slot],
  handover: Handover,
  behind: Behind,
  enough: Int,
  lender: TaskId,
) -> Bool {
  every id: TaskId {
    if is_behind(behind, id, lender) {
      has_reached_next(tasks, slots, handover, behind, enough, lender, id)
    }
  }
}

proof fn more_lenders_have_more(
  tasks: [Task],
  slots: [Slot],
  handover: Handover,
  few: Set<TaskId>,
  many: Set<TaskId>,
) {
  claim total(tasks, slots, handover, many) >= 0
  claim if (every id in few { many.has(id) }) {
    total(tasks, slots, handover, few) <= total(tasks, slots, handover, many)
  }
}

// Either some milestone alone has enough behind it, or every lender has been found.
proof fn all_or_enough(
  tasks: [Task],
  slots: [Slot],
  handover: Handover,
  behind: Behind,
  found: Lenders,
  id: TaskId,
  wanted: Int,
) {
  require is_in_order(tasks, slots)
    and id < tasks.size
    and are_true_lenders(tasks, slots, handover, behind)
  require found.are_behind(tasks, slots, handover, id)
  require every direct in tasks[id].after {
    found.has_all_via(tasks, slots, handover, behind, direct)
  }

  require every direct in tasks[id].after {
    if took_no_time(slots, direct) and handover.moment < slots[direct].start {
      people_behind(behind, direct) >= wanted or has_all(tasks, slots, handover, behind, direct)
    }
  }

  claim found.people >= wanted
    or found.people == lent(tasks, slots, id, handover.crew, handover.moment)

  prove every direct in tasks[id].after { people_behind(behind, direct) <= found.people } by {
    more_lenders_have_more(tasks, slots, handover, found.tasks, found.tasks)
    if behind.get(direct) is some(lenders) {
      more_lenders_have_more(tasks, slots, handover, lenders.tasks, found.tasks)
    }
  }

  if found.people < wanted {
    prove every lender in 0..tasks.size {
      if people_of(tasks, slots, handover, lender) > 0 and follows(tasks, slots, id, lender) {
        found.tasks.has(lender)
      }
    } by {
      predecessors.follows_by_one_step(tasks, slots, id, lender)
      prove every direct in tasks[id].after {
        if follows(tasks, slots, direct, lender) { handover.moment < slots[direct].start }
      } by {
        predecessors.follows_in_time(tasks, slots, direct, lender)
      }
    }
  }
}

proof fn passing_on_is_complete(
  tasks: [Task],
  slots: [Slot],
  handover: Handover,
  behind: Behind,
  enough: Int,
) {
  require is_in_order(tasks, slots) and are_true_lenders(tasks, slots, handover, behind)
  require is_enough(tasks, slots, handover, enough)
  require every lender: TaskId { is_passed_on(tasks, slots, handover, behind, enough, lender) }
  require every lender in 0..tasks.size {
    if people_of(tasks, slots, handover, lender) > 0 and slots[lender].finish <= handover.until {
      is_handed_in(tasks, slots, handover, behind, enough, lender)
    }
  }

  claim is_complete(tasks, slots, handover, behind)

  prove every id, slot in slots {
    every lender: TaskId {
      every steps: Steps {
        if slot.start == slot.finish
            and people_of(tasks, slots, handover, lender) > 0
            and follows_within(tasks, slots, id, lender, steps.count) {
          has_reached(slots, handover, behind, enough, lender, id)
        }
      }
    }
  } by {
    reaches_within(tasks, slots, handover, behind, enough, lender, id, steps.count)
  }
}

proof fn reaches_within(
  tasks: [Task],
  slots: [Slot],
  handover: Handover,
  behind: Behind,
  enough: Int,
  lender: TaskId,
  id: TaskId,
  steps: Int,
) {
  require is_in_order(tasks, slots) and are_true_lenders(tasks, slots, handover, behind)
  require every other: TaskId { is_passed_on(tasks, slots, handover, behind, enough, other) }
  require lender < tasks.size
    and (slots[lender].finish > handover.until
      or is_handed_in(tasks, slots, handover, behind, enough, lender))
  require took_no_time(slots, id) and follows_within(tasks, slots, id, lender, steps)
  decreases steps
  claim has_reached(slots, handover, behind, enough, lender, id)

  prove every direct in tasks[id].after {
    if took_no_time(slots, direct) and follows_within(tasks, slots, direct, lender, steps - 1) {
      has_reached(slots, handover, behind, enough, lender, id)
    }
  } by {
    reaches_within(tasks, slots, handover, behind, enough, lender, direct, steps - 1)
    few = behind.get(direct) else Lenders {}
    many = behind.get(id) else Lenders {}
    more_lenders_have_more(tasks, slots, handover, few.tasks, many.tasks)
  }
}
