// What blame counts as a task's predecessors: those that it comes after, and those that it follows
// through tasks that took no time. This is only for claims.
import ./plan { Task, TaskId }
import ./timeline { Span }

pub spec fn follows(tasks: [Task], spans: [Span], later: TaskId, earlier: TaskId) -> Bool {
  opaque

  any steps: Steps { follows_within(tasks, spans, later, earlier, steps.count) }
}

pub spec data Steps { count: Int }

pub spec fn follows_within(
  tasks: [Task],
  spans: [Span],
  later: TaskId,
  earlier: TaskId,
  steps: Int,
) -> Bool {
  decreases steps

  steps > 0 and later < tasks.size and any direct in tasks[later].after {
    direct == earlier
      or (took_no_time(spans, direct) and follows_within(tasks, spans, direct, earlier, steps - 1))
  }
}

pub spec fn took_no_time(spans: [Span], id: TaskId) -> Bool {
  id < spans.size and spans[id].start == spans[id].finish
}

// Whether each task starts no later than it finishes, and not before those that it comes after.
pub spec fn is_in_order(tasks: [Task], spans: [Span]) -> Bool {
  spans.size == tasks.size
    and (every span in spans { span.start <= span.finish })
    and every id, task in tasks {
      every earlier in task.after {
        earlier < spans.size and spans[earlier].finish <= spans[id].start
      }
    }
}

pub proof fn follows_by_one_step(tasks: [Task], spans: [Span], later: TaskId, earlier: TaskId) {
  require later < tasks.size
  claim follows(tasks, spans, later, earlier) == any direct in tasks[later].after {
    direct == earlier or (took_no_time(spans, direct) and follows(tasks, spans, direct, earlier))
  }

  prove if tasks[later].after.has(earlier) { follows(tasks, spans, later, earlier) } by {
    follows_by_steps(tasks, spans, later, earlier, Steps { count: 1 })
  }

  prove every direct in tasks[later].after {
    every steps: Steps {
      if took_no_time(spans, direct)
          and follows_within(tasks, spans, direct, earlier, steps.count) {
        follows(tasks, spans, later, earlier)
      }
    }
  } by {
    follows_by_steps(tasks, spans, later, earlier, Steps { count: steps.count + 1 })
  }

  prove every direct in tasks[later].after {
    every steps: Steps {
      if follows_within(tasks, spans, direct, earlier, steps.count - 1) {
        follows(tasks, spans, direct, earlier)
      }
    }
  } by {
    follows_by_steps(tasks, spans, direct, earlier, Steps { count: steps.count - 1 })
  }
}

proof fn follows_by_steps(
  tasks: [Task],
  spans: [Span],
  later: TaskId,
  earlier: TaskId,
  steps: Steps,
) {
  claim if follows_within(tasks, spans, later, earlier, steps.count) {
    follows(tasks, spans, later, earlier)
  }
}

// What a task follows had finished by the time that it started.
pub proof fn follows_in_time(tasks: [Task], spans: [Span], later: TaskId, earlier: TaskId) {
  require is_in_order(tasks, spans)
  claim if follows(tasks, spans, later, earlier) {
    later < spans.size and earlier < spans.size and spans[earlier].finish <= spans[later].start
  }

  prove every steps: Steps {
    if follows_within(tasks, spans, later, earlier, steps.count) {
      later < spans.size and earlier < spans.size and spans[earlier].finish <= spans[later].start
    }
  } by {
    in_time_within(tasks, spans, later, earlier, steps.count)
  }
}

pub proof fn in_time_within(
  tasks: [Task],
  spans: [Span],
  later: TaskId,
  earlier: TaskId,
  steps: Int,
) {
  require is_in_order(tasks, spans)
  decreases steps
  claim if follows_within(tasks, spans, later, earlier, steps) {
    later < spans.size and earlier < spans.size and spans[earlier].finish <= spans[later].start
  }

  if steps > 0 and later < tasks.size {
    prove every direct in tasks[later].after {
      if follows_within(tasks, spans, direct, earlier, steps - 1) {
        earlier < spans.size and spans[earlier].finish <= spans[direct].start
      }
    } by {
      in_time_within(tasks, spans, direct, earlier, steps - 1)
    }
  }
}

// A task follows whatever a milestone that it follows comes after.
pub proof fn follows_further(
  tasks: [Task],
  spans: [Span],
  later: TaskId,
  middle: TaskId,
  earlier: TaskId,
) {
  require middle < tasks.size and tasks[middle].after.has(earlier)
  require middle == later or (took_no_time(spans, middle) and follows(tasks, spans, later, middle))
  claim follows(tasks, spans, later, earlier)

  follows_by_one_step(tasks, spans, middle, earlier)
  prove every steps: Steps {
    if took_no_time(spans, middle) and follows_within(tasks, spans, later, middle, steps.count) {
      follows(tasks, spans, later, earlier)
    }
  } by {
    further_within(tasks, spans, later, middle, earlier, steps.count)
  }
}

proof fn further_within(
  tasks: [Task],
  spans: [Span],
  later: TaskId,
  middle: TaskId,
  earlier: TaskId,
  steps: Int,
) {
  require took_no_time(spans, middle) and follows(tasks, spans, middle, earlier)
  require follows_within(tasks, spans, later, middle, steps)
  decreases steps
  claim follows(tasks, spans, later, earlier)

  follows_by_one_step(tasks, spans, later, earlier)
  prove every direct in tasks[later].after {
    if follows_within(tasks, spans, direct, middle, steps - 1) {
      follows(tasks, spans, direct, earlier)
    }
  } by {
    further_within(tasks, spans, direct, middle, earlier, steps - 1)
  }
}
