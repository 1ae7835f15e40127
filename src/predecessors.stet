// What blame counts as a task's predecessors: those that it comes after, and those that it follows
// through tasks that took no time. This is only for claims.
import ./plan { Task, TaskId }
import ./timeline { Slot }

pub spec fn follows(tasks: [Task], slots: [Slot], later: TaskId, earlier: TaskId) -> Bool {
  opaque

  any steps: Steps { follows_within(tasks, slots, later, earlier, steps.count) }
}

pub spec data Steps { count: Int }

pub spec fn follows_within(
  tasks: [Task],
  slots: [Slot],
  later: TaskId,
  earlier: TaskId,
  steps: Int,
) -> Bool {
  decreases steps

  steps > 0 and later < tasks.size and any direct in tasks[later].after {
    direct == earlier
      or (took_no_time(slots, direct) and follows_within(tasks, slots, direct, earlier, steps - 1))
  }
}

pub spec fn took_no_time(slots: [Slot], id: TaskId) -> Bool {
  id < slots.size and slots[id].start == slots[id].finish
}

// Whether each task starts no later than it finishes, and not before those that it comes after.
pub spec fn is_in_order(tasks: [Task], slots: [Slot]) -> Bool {
  slots.size == tasks.size
    and (every slot in slots { slot.start <= slot.finish })
    and every id, task in tasks {
      every earlier in task.after {
        earlier < slots.size and slots[earlier].finish <= slots[id].start
      }
    }
}

pub proof fn follows_by_one_step(tasks: [Task], slots: [Slot], later: TaskId, earlier: TaskId) {
  require later < tasks.size
  claim follows(tasks, slots, later, earlier) == any direct in tasks[later].after {
    direct == earlier or (took_no_time(slots, direct) and follows(tasks, slots, direct, earlier))
  }

  prove if tasks[later].after.has(earlier) { follows(tasks, slots, later, earlier) } by {
    follows_by_steps(tasks, slots, later, earlier, Steps { count: 1 })
  }

  prove every direct in tasks[later].after {
    every steps: Steps {
      if took_no_time(slots, direct)
          and follows_within(tasks, slots, direct, earlier, steps.count) {
        follows(tasks, slots, later, earlier)
      }
    }
  } by {
    follows_by_steps(tasks, slots, later, earlier, Steps { count: steps.count + 1 })
  }

  prove every direct in tasks[later].after {
    every steps: Steps {
      if follows_within(tasks, slots, direct, earlier, steps.count - 1) {
        follows(tasks, slots, direct, earlier)
      }
    }
  } by {
    follows_by_steps(tasks, slots, direct, earlier, Steps { count: steps.count - 1 })
  }
}

proof fn follows_by_steps(
  tasks: [Task],
  slots: [Slot],
  later: TaskId,
  earlier: TaskId,
  steps: Steps,
) {
  claim if follows_within(tasks, slots, later, earlier, steps.count) {
    follows(tasks, slots, later, earlier)
  }
}

// What a task follows had finished by the time that it started.
pub proof fn follows_in_time(tasks: [Task], slots: [Slot], later: TaskId, earlier: TaskId) {
  require is_in_order(tasks, slots)
  claim if follows(tasks, slots, later, earlier) {
    later < slots.size and earlier < slots.size and slots[earlier].finish <= slots[later].start
  }

  prove every steps: Steps {
    if follows_within(tasks, slots, later, earlier, steps.count) {
      later < slots.size and earlier < slots.size and slots[earlier].finish <= slots[later].start
    }
  } by {
    in_time_within(tasks, slots, later, earlier, steps.count)
  }
}

pub proof fn in_time_within(
  tasks: [Task],
  slots: [Slot],
  later: TaskId,
  earlier: TaskId,
  steps: Int,
) {
  require is_in_order(tasks, slots)
  decreases steps
  claim if follows_within(tasks, slots, later, earlier, steps) {
    later < slots.size and earlier < slots.size and slots[earlier].finish <= slots[later].start
  }

  if steps > 0 and later < tasks.size {
    prove every direct in tasks[later].after {
      if follows_within(tasks, slots, direct, earlier, steps - 1) {
        earlier < slots.size and slots[earlier].finish <= slots[direct].start
      }
    } by {
      in_time_within(tasks, slots, direct, earlier, steps - 1)
    }
  }
}

// A task follows whatever a milestone that it follows comes after.
pub proof fn follows_further(
  tasks: [Task],
  slots: [Slot],
  later: TaskId,
  middle: TaskId,
  earlier: TaskId,
) {
  require middle < tasks.size and tasks[middle].after.has(earlier)
  require middle == later or (took_no_time(slots, middle) and follows(tasks, slots, later, middle))
  claim follows(tasks, slots, later, earlier)

  follows_by_one_step(tasks, slots, middle, earlier)
  prove every steps: Steps {
    if took_no_time(slots, middle) and follows_within(tasks, slots, later, middle, steps.count) {
      follows(tasks, slots, later, earlier)
    }
  } by {
    further_within(tasks, slots, later, middle, earlier, steps.count)
  }
}

proof fn further_within(
  tasks: [Task],
  slots: [Slot],
  later: TaskId,
  middle: TaskId,
  earlier: TaskId,
  steps: Int,
) {
  require took_no_time(slots, middle) and follows(tasks, slots, middle, earlier)
  require follows_within(tasks, slots, later, middle, steps)
  decreases steps
  claim follows(tasks, slots, later, earlier)

  follows_by_one_step(tasks, slots, later, earlier)
  prove every direct in tasks[later].after {
    if follows_within(tasks, slots, direct, middle, steps - 1) {
      follows(tasks, slots, direct, earlier)
    }
  } by {
    further_within(tasks, slots, direct, middle, earlier, steps - 1)
  }
}
