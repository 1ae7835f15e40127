// Why the search for drivers misses none, though it skips what it has been through.
part of drivers

// Whether each task's search got to its predecessors, and went on through those that took no time,
// unless they're still to be searched from `moment`.
spec fn is_searched(
  tasks: [Task],
  slots: [Span],
  searched_from: [Int],
  chain: Chain,
  moment: Int,
  pending: [TaskId],
) -> Bool {
  searched_from.size == tasks.size
    and slots.size == tasks.size
    and every id, from in searched_from {
      every earlier in tasks[id].after {
        if earlier < slots.size and slots[earlier].finish > from {
          chain.has(earlier)
            and (not took_no_time(slots, earlier)
              or searched_from[earlier] <= from
              or (moment <= from and pending.has(earlier)))
        }
      }
    }
}

// Whether, of the changes that are cleared from each one on, those of tasks that had started before
// it are all of tasks on the chain.
spec fn is_cleared(spans: [Span], used: Usage, cleared: [Size], chain: Chain) -> Bool {
  cleared.size == used.changes.size + 1 and every first, count in cleared {
    every at in first..min(first + count, used.changes.size) {
      id = used.changes[at].task
      id >= spans.size or spans[id].start >= used.changes[first].tick or chain.has(id)
    }
  }
}

proof fn search_reaches(
  tasks: [Task],
  slots: [Span],
  searched_from: [Int],
  chain: Chain,
  id: TaskId,
  other: TaskId,
  steps: Int,
) {
  require is_in_order(tasks, slots) and is_searched(tasks, slots, searched_from, chain, 0, [])
  require id < slots.size and other < slots.size and slots[other].finish > searched_from[id]
  require follows_within(tasks, slots, id, other, steps)
  decreases steps
  claim chain.has(other)

  prove every direct in tasks[id].after {
    if took_no_time(slots, direct) and follows_within(tasks, slots, direct, other, steps - 1) {
      chain.has(other)
    }
  } by {
    predecessors.in_time_within(tasks, slots, direct, other, steps - 1)
    search_reaches(tasks, slots, searched_from, chain, direct, other, steps - 1)
  }
}
