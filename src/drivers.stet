// Finds the tasks that held up the end of a trial, by going back from the last to finish and asking
// of each task what it was waiting for. blame.stet has the rule that this follows.
import ./blame { are_drivers, is_blamed, is_chain, is_last, lists_chain, was_waiting_for }
import ./chain { Chain }
import ./holder_search { HolderSearch }
import ./plan { Plan, TaskId }
import ./predecessor_search { PredecessorSearch }
import ./predecessors { is_in_order }
import ./schedule { Schedule }
import ./timeline

// Where there's a tie, all the tied tasks count. A task that took no time passes the blame along,
// but isn't counted itself.
pub fn find(project: Plan, played: Schedule) -> List<TaskId> {
  proved require is_traceable(project, played)
  claim are_drivers(project, played, result)

  slots = played.slots
  on_chain = trace_back(project, played)
  var found = List<TaskId>()
  for id, slot in slots {
    invariant lists_chain(slots, on_chain, id, found)

    if on_chain[id] and slot.start < slot.finish { found.push(id) }
  }

  found
}

// Marks the tasks that finished last, those that they were waiting for, and so on.
fn trace_back(project: Plan, played: Schedule) -> List<Bool> {
  proved require is_traceable(project, played)
  claim is_chain(project, played, result)

  slots = played.slots
  var trace = Trace {
    project,
    played,
    chain: last_to_finish(played),
    predecessor_search: PredecessorSearch.new(project.tasks, slots),
    for_unbooked: HolderSearch.new(project, played.holds),
    for_booked: HolderSearch.new(project, slots),
  }

  while trace.chain.pending.pop() is some(id) {
    invariant identical(trace.project, project) and identical(trace.played, played)
    invariant every other in trace.chain.pending { trace.chain.has(other) }
    invariant every other, is_on in trace.chain.is_on {
      if is_on {
        is_blamed(project, played, trace.chain.is_on, other)
      } else {
        not is_last(slots, other)
      }
    }

    invariant every later, is_on in trace.chain.is_on {
      if is_on and not trace.chain.pending.has(later) {
        every other: TaskId {
          not was_waiting_for(project, played, later, other) or trace.chain.has(other)
        }
      }
    }

    trace.pass_blame_on(id)
  }

  trace.chain.is_on
}

// Returns the chain as it begins.
fn last_to_finish(played: Schedule) -> Chain {
  claim result.is_on.size == played.slots.size and every id: TaskId {
    result.has(id) == is_last(played.slots, id) and result.pending.has(id) == result.has(id)
  }

  end = played.finish()
  var chain = Chain { is_on: List.filled(played.slots.size, false), pending: [] }
  for id, slot in played.slots {
    if slot.finish == end { chain.add(id) }
  }

  chain
}

// The chain so far, and the searches that add to it.
type Trace {
  project: read Plan,
  played: read Schedule,
  chain: Chain,
  predecessor_search: PredecessorSearch,
  // Each of these costs next to nothing until it's used, so a plan with no bookings pays for one.
  for_unbooked: HolderSearch,  // To these tasks, one that's due already has its people.
  for_booked: HolderSearch,    // These ignore reservations.
}
  claim is_traceable(@project, @played) and @chain.is_on.size == @played.slots.size
  claim identical(@predecessor_search.tasks, @project.tasks)
    and @predecessor_search.slots == @played.slots
    and @predecessor_search.agrees_with(@chain)
  claim identical(@for_unbooked.project, @project)
    and @for_unbooked.spans == @played.holds
    and @for_unbooked.agrees_with(@chain)
  claim identical(@for_booked.project, @project)
    and @for_booked.spans == @played.slots
    and @for_booked.agrees_with(@chain)

// Adds the tasks that this one was waiting for. It's inline only for speed, to save a call for each
// task on the chain.
inline fn Trace.pass_blame_on(edit self, id: TaskId) {
  proved require id < @played.slots.size
  claim identical(@project, old @project)
    and identical(@played, old @played)
    and @chain.grew_from(old @chain)
  claim every other: TaskId {
    @chain.has(other) == ((old @chain).has(other) or was_waiting_for(@project, @played, id, other))
  }

  slot = @played.slots[id]
  if slot.start == slot.finish {
    return @predecessor_search.add_unfinished(id, slot.start - 1, edit @chain)
  }

  task = @project.tasks[id]
  moment = task.calendar.last_working(timeline.start_of(@project.first_day), slot.start)
  @predecessor_search.add_unfinished(id, moment, edit @chain)
  if task.is_booked() {
    @for_booked.add_holders(id, moment, edit @chain)
  } else {
    @for_unbooked.add_holders(id, moment, edit @chain)
  }
}

// What the search relies on. It's true of every schedule that was played.
pub spec fn is_traceable(project: Plan, played: Schedule) -> Bool {
  is_in_order(project.tasks, played.slots)
    and is_in_order(project.tasks, played.holds)
    and (every slot in played.slots { slot.start >= timeline.start_of(project.first_day) })
    and every id, task in project.tasks { task.is_booked() or played.holds[id] == played.slots[id] }
}
