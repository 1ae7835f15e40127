// Why the count of lent people is exact, though milestones keep only enough of their lenders.
part of loans

spec fn people_of(tasks: [Task], spans: [Span], handover: Handover, id: TaskId) -> Int {
  if id < tasks.size {
    people_at(tasks[id], spans.get(id), handover.crew, handover.moment)
  } else {
    0
  }
}

spec fn total(tasks: [Task], spans: [Span], handover: Handover, ids: Set<TaskId>) -> Int {
  range_list(0, tasks.size)
    .sum(at => if ids.has(at) { people_of(tasks, spans, handover, at) } else { 0 })
}

spec fn are_next(tasks: [Task], spans: [Span], next: [List<TaskId>]) -> Bool {
  next.size == tasks.size and every earlier, ids in next {
    every id: TaskId {
      ids.has(id) == (id < tasks.size and took_no_time(spans, id) and tasks[id].after.has(earlier))
    }
  }
}

// Whether these are all lenders that the task follows, and their people are counted right.
spec fn Lenders.are_behind(
  self,
  tasks: [Task],
  spans: [Span],
  handover: Handover,
  id: TaskId,
) -> Bool {
  @people == total(tasks, spans, handover, @tasks) and every lender in @tasks {
    people_of(tasks, spans, handover, lender) > 0 and follows(tasks, spans, id, lender)
  }
}

// Whether these include the task, if it's a lender, and those that are known to be behind it.
spec fn Lenders.has_all_via(
  self,
  tasks: [Task],
  spans: [Span],
  handover: Handover,
  behind: Behind,
  id: TaskId,
) -> Bool {
  (people_of(tasks, spans, handover, id) == 0 or @tasks.has(id))
    and every lender: TaskId { not is_behind(behind, id, lender) or @tasks.has(lender) }
}

spec fn is_behind(behind: Behind, id: TaskId, lender: TaskId) -> Bool {
  behind.get(id) is some(lenders) and lenders.tasks.has(lender)
}

spec fn people_behind(behind: Behind, id: TaskId) -> Int { behind.get(id)?.people else 0 }

spec fn are_true_lenders(tasks: [Task], spans: [Span], handover: Handover, behind: Behind) -> Bool {
  every id, lenders in behind {
    took_no_time(spans, id) and lenders.are_behind(tasks, spans, handover, id)
  }
}

spec fn has_all(
  tasks: [Task],
  spans: [Span],
  handover: Handover,
  behind: Behind,
  id: TaskId,
) -> Bool {
  every lender: TaskId {
    if people_of(tasks, spans, handover, lender) > 0 and follows(tasks, spans, id, lender) {
      is_behind(behind, id, lender)
    }
  }
}

// Whether no task that started at the end of the handover was short of more people than this.
spec fn is_enough(tasks: [Task], spans: [Span], handover: Handover, people: Int) -> Bool {
  tasks.size == spans.size and every id, span in spans {
    if handover.until == span.start < span.finish
        and tasks[id].needs.get(handover.crew) is some(needed) {
      needed - handover.free <= people
    }
  }
}

spec fn is_complete(tasks: [Task], spans: [Span], handover: Handover, behind: Behind) -> Bool {
  are_true_lenders(tasks, spans, handover, behind) and every id, span in spans {
    if span.start == span.finish <= handover.until {
      is_enough(tasks, spans, handover, people_behind(behind, id))
        or has_all(tasks, spans, handover, behind, id)
    }
  }
}

// Whether the only change is that some milestones have gained this lender.
spec fn only_gains(before: Behind, after: Behind, lender: TaskId) -> Bool {
  every id: TaskId {
    people_behind(before, id) <= people_behind(after, id)
      and (not is_behind(before, id, lender) or is_behind(after, id, lender))
      and every other: TaskId {
        other == lender or is_behind(before, id, other) == is_behind(after, id, other)
      }
  }
}

// Whether the milestone has the lender, or has no use for it.
spec fn has_reached(
  spans: [Span],
  handover: Handover,
  behind: Behind,
  enough: Int,
  lender: TaskId,
  id: TaskId,
) -> Bool {
  id >= spans.size
    or spans[id].start > handover.until
    or is_behind(behind, id, lender)
    or people_behind(behind, id) >= enough
}

// Whether the lender has reached each milestone that comes right after `earlier`.
spec fn has_reached_next(
  tasks: [Task],
  spans: [Span],
  handover: Handover,
  behind: Behind,
  enough: Int,
  lender: TaskId,
  earlier: TaskId,
) -> Bool {
  every id, task in tasks {
    if took_no_time(spans, id) and task.after.has(earlier) {
      has_reached(spans, handover, behind, enough, lender, id)
    }
  }
}

spec fn is_handed_in(
  tasks: [Task],
  spans: [Span],
  handover: Handover,
  behind: Behind,
  enough: Int,
  lender: TaskId,
) -> Bool {
  has_reached_next(tasks, spans, handover, behind, enough, lender, lender)
}

spec fn is_passed_on(
  tasks: [Task],
  spans: [Span],
  handover: Handover,
  behind: Behind,
  enough: Int,
  lender: TaskId,
) -> Bool {
  every id: TaskId {
    if is_behind(behind, id, lender) {
      has_reached_next(tasks, spans, handover, behind, enough, lender, id)
    }
  }
}

// A task that starts at the end of the handover has a change in it, for all the people that it
// takes.
proof fn most_taken_is_enough(
  tasks: [Task],
  spans: [Span],
  handover: Handover,
  changes: [Change],
  enough: Int,
) {
  require tasks.size == spans.size and every id, span in spans {
    if handover.until == span.start < span.finish
        and tasks[id].needs.get(handover.crew) is some(people) {
      changes.has(Change { tick: span.start, task: id, people })
    }
  }

  require every change in changes { change.people - handover.free <= enough }
  claim is_enough(tasks, spans, handover, enough)
}

proof fn more_lenders_have_more(
  tasks: [Task],
  spans: [Span],
  handover: Handover,
  few: Set<TaskId>,
  many: Set<TaskId>,
) {
  claim total(tasks, spans, handover, many) >= 0
  claim if (every id in few { many.has(id) }) {
    total(tasks, spans, handover, few) <= total(tasks, spans, handover, many)
  }
}

// Either some milestone alone has enough behind it, or every lender has been found.
proof fn all_or_enough(
  tasks: [Task],
  spans: [Span],
  handover: Handover,
  behind: Behind,
  found: Lenders,
  id: TaskId,
  wanted: Int,
) {
  require is_in_order(tasks, spans)
    and id < tasks.size
    and are_true_lenders(tasks, spans, handover, behind)
  require found.are_behind(tasks, spans, handover, id)
  require every direct in tasks[id].after {
    found.has_all_via(tasks, spans, handover, behind, direct)
  }

  require every direct in tasks[id].after {
    if took_no_time(spans, direct) and handover.moment < spans[direct].start {
      people_behind(behind, direct) >= wanted or has_all(tasks, spans, handover, behind, direct)
    }
  }

  claim found.people >= wanted
    or found.people == lent(tasks, spans, id, handover.crew, handover.moment)

  prove every direct in tasks[id].after { people_behind(behind, direct) <= found.people } by {
    more_lenders_have_more(tasks, spans, handover, found.tasks, found.tasks)
    if behind.get(direct) is some(lenders) {
      more_lenders_have_more(tasks, spans, handover, lenders.tasks, found.tasks)
    }
  }

  if found.people < wanted {
    prove every lender in 0..tasks.size {
      if people_of(tasks, spans, handover, lender) > 0 and follows(tasks, spans, id, lender) {
        found.tasks.has(lender)
      }
    } by {
      predecessors.follows_by_one_step(tasks, spans, id, lender)
      prove every direct in tasks[id].after {
        if follows(tasks, spans, direct, lender) { handover.moment < spans[direct].start }
      } by {
        predecessors.follows_in_time(tasks, spans, direct, lender)
      }
    }
  }
}

proof fn passing_on_is_complete(
  tasks: [Task],
  spans: [Span],
  handover: Handover,
  behind: Behind,
  enough: Int,
) {
  require is_in_order(tasks, spans) and are_true_lenders(tasks, spans, handover, behind)
  require is_enough(tasks, spans, handover, enough)
  require every lender: TaskId { is_passed_on(tasks, spans, handover, behind, enough, lender) }
  require every lender in 0..tasks.size {
    if people_of(tasks, spans, handover, lender) > 0 and spans[lender].finish <= handover.until {
      is_handed_in(tasks, spans, handover, behind, enough, lender)
    }
  }

  claim is_complete(tasks, spans, handover, behind)

  prove every id, span in spans {
    every lender: TaskId {
      every steps: Steps {
        if span.start == span.finish
            and people_of(tasks, spans, handover, lender) > 0
            and follows_within(tasks, spans, id, lender, steps.count) {
          has_reached(spans, handover, behind, enough, lender, id)
        }
      }
    }
  } by {
    reaches_within(tasks, spans, handover, behind, enough, lender, id, steps.count)
  }
}

proof fn reaches_within(
  tasks: [Task],
  spans: [Span],
  handover: Handover,
  behind: Behind,
  enough: Int,
  lender: TaskId,
  id: TaskId,
  steps: Int,
) {
  require is_in_order(tasks, spans) and are_true_lenders(tasks, spans, handover, behind)
  require every other: TaskId { is_passed_on(tasks, spans, handover, behind, enough, other) }
  require lender < tasks.size
    and (spans[lender].finish > handover.until
      or is_handed_in(tasks, spans, handover, behind, enough, lender))
  require took_no_time(spans, id) and follows_within(tasks, spans, id, lender, steps)
  decreases steps
  claim has_reached(spans, handover, behind, enough, lender, id)

  prove every direct in tasks[id].after {
    if took_no_time(spans, direct) and follows_within(tasks, spans, direct, lender, steps - 1) {
      has_reached(spans, handover, behind, enough, lender, id)
    }
  } by {
    reaches_within(tasks, spans, handover, behind, enough, lender, direct, steps - 1)
    few = behind.get(direct) else Lenders {}
    many = behind.get(id) else Lenders {}
    more_lenders_have_more(tasks, spans, handover, few.tasks, many.tasks)
  }
}
