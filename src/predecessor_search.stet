// Finds the predecessors that a task was waiting for, including those behind milestones.
part proofs/predecessor_search

import ./blame { was_unfinished }
import ./chain { Chain }
import ./plan { Task, TaskId }
import ./predecessors { Steps, follows, follows_within, is_in_order, took_no_time }
import ./timeline { Span }

// Many tasks can follow one milestone. Once its predecessors have been searched from some moment,
// a search from that moment or a later one would find none that's new, so it's skipped.
pub type PredecessorSearch {
  pub readonly tasks: [Task],
  pub readonly slots: [Span],
  // For each task, a moment such that its predecessors that finished later are all on the chain.
  searched_from: List<Int>,
}
  claim is_in_order(@tasks, @slots)

pub fn PredecessorSearch.new(tasks: [Task], slots: [Span]) -> PredecessorSearch {
  proved require is_in_order(tasks, slots)
  claim identical(result.tasks, tasks) and result.slots == slots
  claim every chain: Chain { result.agrees_with(chain) }

  PredecessorSearch { tasks, slots, searched_from: List.filled(slots.size, timeline.end_of_time) }
}

// Adds the task's predecessors that hadn't finished by `moment`.
pub fn PredecessorSearch.add_unfinished(edit self, id: TaskId, moment: Int, edit chain: Chain) {
  proved require @agrees_with(chain) and id < @slots.size
  claim @agrees_with(chain) and chain.grew_from(old chain)
  claim identical(@tasks, old @tasks) and @slots == old @slots
  claim every other: TaskId {
    chain.has(other)
      == ((old chain).has(other) or was_unfinished(@tasks, @slots, id, moment, other))
  }

  var pending: List<TaskId> = [id]
  while pending.pop() is some(later) {
    invariant chain.grew_from(old chain) and @is_searched(chain, moment, pending)
    invariant @searched_from[id] <= moment or pending.has(id)
    invariant every other in pending {
      other < @slots.size
        and (other == id or (took_no_time(@slots, other) and follows(@tasks, @slots, id, other)))
    }

    invariant every other: TaskId {
      if chain.has(other) {
        (old chain).has(other) or was_unfinished(@tasks, @slots, id, moment, other)
      }
    }

    if @searched_from[later] <= moment { continue }
    @searched_from[later] = moment
    spec before = chain
    spec waiting = pending
    for at, earlier in @tasks[later].after {
      invariant every other: TaskId {
        chain.has(other)
          == (before.has(other)
            or (@tasks[later].after[..at].has(other) and @slots[other].finish > moment))
      }

      invariant every other: TaskId {
        pending.has(other)
          == (waiting.has(other)
            or (@tasks[later].after[..at].has(other)
              and @slots[other].finish > moment
              and took_no_time(@slots, other)))
      }

      if @slots[earlier].finish <= moment { continue }
      chain.add(earlier)
      if @slots[earlier].start == @slots[earlier].finish { pending.push(earlier) }
    }

    prove every earlier in @tasks[later].after { follows(@tasks, @slots, id, earlier) } by {
      predecessors.follows_further(@tasks, @slots, id, later, earlier)
    }
  }

  prove every other in 0..@slots.size {
    every steps: Steps {
      if follows_within(@tasks, @slots, id, other, steps.count) and @slots[other].finish > moment {
        chain.has(other)
      }
    }
  } by {
    search_reaches(self, chain, id, other, steps.count)
  }
}

// Whether all that the search will skip is on the chain already.
pub spec fn PredecessorSearch.agrees_with(self, chain: Chain) -> Bool { @is_searched(chain, 0, []) }
