// Why the search misses no predecessor, though it skips what it has been through.
part of predecessor_search

// Whether each task's search got to its predecessors, and went on through those that took no time,
// unless they're still to be searched from `moment`.
spec fn PredecessorSearch.is_searched(self, chain: Chain, moment: Int, pending: [TaskId]) -> Bool {
  @searched_from.size == @tasks.size
    and @slots.size == @tasks.size
    and every id, from in @searched_from {
      every earlier in @tasks[id].after {
        if earlier < @slots.size and @slots[earlier].finish > from {
          chain.has(earlier)
            and (not took_no_time(@slots, earlier)
              or @searched_from[earlier] <= from
              or (moment <= from and pending.has(earlier)))
        }
      }
    }
}

proof fn search_reaches(
  search: PredecessorSearch,
  chain: Chain,
  id: TaskId,
  other: TaskId,
  steps: Int,
) {
  spec (tasks, slots) = (search.tasks, search.slots)

  require search.agrees_with(chain) and id < slots.size and other < slots.size
  require slots[other].finish > search.searched_from[id]
  require follows_within(tasks, slots, id, other, steps)
  decreases steps

  claim chain.has(other)

  prove every direct in tasks[id].after {
    if took_no_time(slots, direct) and follows_within(tasks, slots, direct, other, steps - 1) {
      chain.has(other)
    }
  } by {
    predecessors.in_time_within(tasks, slots, direct, other, steps - 1)
    search_reaches(search, chain, direct, other, steps - 1)
  }
}
