// Finds the tasks that held up the end of a trial, by going back from the last to finish and asking
// of each task what it was waiting for. blame.stet has the rule that this follows.
part proofs/drivers

import ./blame {
  are_drivers, is_blamed, is_chain, is_last, left_it_short, lists_chain, seen_by, was_waiting_for,
}
import ./chain { Chain }
import ./loans { Handover, Loans }
import ./plan { CrewId, Plan, Task, TaskId }
import ./predecessor_search { PredecessorSearch }
import ./predecessors { is_in_order }
import ./rules { people_busy }
import ./schedule { Schedule }
import ./timeline { Span }
import ./usage { Usage }

// Where there's a tie, all the tied tasks count. A task that took no time passes the blame along,
// but isn't counted itself.
pub fn find(project: Plan, played: Schedule) -> List<TaskId> {
  proved require is_traceable(project, played)
  claim are_drivers(project, played, result)

  slots = played.slots
  on_chain = trace_back(project, played)
  var found = List<TaskId>()
  for id, slot in slots {
    invariant lists_chain(slots, on_chain, id, found)

    if on_chain[id] and slot.start < slot.finish { found.push(id) }
  }

  found
}

// Marks the tasks that finished last, those that they were waiting for, and so on.
fn trace_back(project: Plan, played: Schedule) -> List<Bool> {
  proved require is_traceable(project, played)
  claim is_chain(project, played, result)

  slots = played.slots
  end = played.finish()
  ids = List.filled_by(slots.size, id => TaskId(id))
  var trace = Trace {
    project,
    played,
    chain: Chain {
      is_on: slots.map(slot => slot.finish == end),
      pending: ids.filter(id => slots[id].finish == end),
    },
    predecessor_search: PredecessorSearch.new(project.tasks, slots),
    for_unbooked: Holders.new(project, played.holds),
    for_booked: if project.bookings.is_empty() { none } else { Holders.new(project, slots) },
  }

  while trace.chain.pending.pop() is some(id) {
    invariant identical(trace.project, project) and identical(trace.played, played)
    invariant every other in trace.chain.pending { trace.chain.has(other) }
    invariant every other, is_on in trace.chain.is_on {
      if is_on {
        is_blamed(project, played, trace.chain.is_on, other)
      } else {
        not is_last(slots, other)
      }
    }

    invariant every later, is_on in trace.chain.is_on {
      if is_on and not trace.chain.pending.has(later) {
        every other: TaskId {
          not was_waiting_for(project, played, later, other) or trace.chain.has(other)
        }
      }
    }

    trace.blame_awaited(id)
  }

  trace.chain.is_on
}

// Many tasks can blame the same many others, so this notes what needn't be gone through again.
type Trace {
  project: read Plan,
  played: read Schedule,
  chain: Chain,
  predecessor_search: PredecessorSearch,
  for_unbooked: Holders,  // To these tasks, one that's due already has its people.
  for_booked: Holders?,   // These ignore reservations. It's left out if there are none.
}
  claim is_traceable(@project, @played) and @chain.is_on.size == @played.slots.size
  claim identical(@predecessor_search.tasks, @project.tasks)
    and @predecessor_search.slots == @played.slots
    and @predecessor_search.agrees_with(@chain)
  claim @for_unbooked.describes(@project, @played.holds, @chain)
  claim if @for_booked is some(holders) {
    holders.describes(@project, @played.slots, @chain)
  } else {
    @project.bookings.is_empty()
  }

// Adds the tasks that this one was waiting for.
inline fn Trace.blame_awaited(edit self, id: TaskId) {
  proved require id < @played.slots.size
  claim identical(@project, old @project)
    and identical(@played, old @played)
    and @chain.grew_from(old @chain)
  claim every other: TaskId {
    @chain.has(other) == ((old @chain).has(other) or was_waiting_for(@project, @played, id, other))
  }

  slot = @played.slots[id]
  if slot.start == slot.finish {
    return @predecessor_search.blame_unfinished(id, slot.start - 1, edit @chain)
  }

  task = @project.tasks[id]
  moment = task.calendar.last_working(timeline.start_of(@project.first_day), slot.start)
  @predecessor_search.blame_unfinished(id, moment, edit @chain)
  spec before = @chain
  for crew, _ in task.needs {
    invariant identical(@project, old @project)
      and identical(@played, old @played)
      and @chain.grew_from(before)
    invariant every other: TaskId {
      @chain.has(other)
        == (before.has(other) or any done, _ in task.needs {
          not _rest.has(done)
            and left_it_short(@project, seen_by(task, @played), id, done, moment, other)
        })
    }

    @blame_holders(id, crew, moment)
  }
}

inline fn Trace.blame_holders(edit self, id: TaskId, crew: CrewId, moment: Int) {
  proved require id < @played.slots.size
    and moment < @played.slots[id].start < @played.slots[id].finish
    and @project.tasks[id].needs.has(crew)
  claim identical(@project, old @project)
    and identical(@played, old @played)
    and @chain.grew_from(old @chain)
  claim every other: TaskId {
    @chain.has(other)
      == ((old @chain).has(other)
        or left_it_short(@project, seen_by(@project.tasks[id], @played), id, crew, moment, other))
  }

  if @project.tasks[id].is_booked() {
    edit holders = @for_booked else panic("the plan has a booking")
    holders.blame(@project, @played.slots, id, crew, moment, edit @chain)
  } else {
    @for_unbooked.blame(@project, @played.holds, id, crew, moment, edit @chain)
  }
}

// Who had each crew's people, going by a trial's slots or by its holds.
type Holders {
  usages: List<Usage>,  // For each crew.
  // For each crew, at each of its changes, how many from there on have nobody left to blame.
  cleared: List<List<Size>>,
  lent: Loans,
}

fn Holders.new(project: Plan, spans: [Span]) -> Holders {
  proved require is_in_order(project.tasks, spans)
  claim every chain: Chain { result.describes(project, spans, chain) }

  usages = usage.of_crews(project, spans)
  cleared = usages.map(used => List.filled(used.busy.size, Size(0)))
  Holders { usages, cleared, lent: Loans.new(project, spans) }
}

spec fn Holders.describes(self, project: Plan, spans: [Span], chain: Chain) -> Bool {
  identical(@lent.project, project)
    and @lent.spans == spans
    and @usages.size == project.crews.size
    and @cleared.size == @usages.size
    and (every crew, used in @usages { used.describes(project.tasks, spans, crew) })
    and every crew, used in @usages { is_cleared(spans, used, @cleared[crew], chain) }
}

// Adds the tasks that had people of the crew at `moment` and let them go by the time that this one
// started, if too few were free for it.
inline fn Holders.blame(
  edit self,
  project: Plan,
  spans: [Span],
  id: TaskId,
  crew: CrewId,
  moment: Int,
  edit chain: Chain,
) {
  proved require @describes(project, spans, chain) and chain.is_on.size == spans.size
  proved require id < spans.size
    and moment < spans[id].start < spans[id].finish
    and project.tasks[id].needs.has(crew)
  claim @describes(project, spans, chain) and chain.grew_from(old chain)
  claim every other: TaskId {
    chain.has(other)
      == ((old chain).has(other) or left_it_short(project, spans, id, crew, moment, other))
  }

  used = @usages[crew]
  first = used.count_by(moment)
  prove used.busy[first] == people_busy(project.tasks, spans, crew, moment)
  free = project.crews[crew].people - used.busy[first]
  lacking = project.tasks[id].needs[crew] - free
  if lacking <= 0 { return }

  handover = Handover { crew, moment, until: spans[id].start, free }

  // Predecessors' people cost the most to count, so that's only done if it could add to the chain.
  if next_holder(project.tasks, spans, used, handover, first, chain, edit @cleared[crew]) is none {
    return
  }

  if @lent.cover(id, handover, used, lacking) { return }
  add_holders(project.tasks, spans, used, handover, first, edit chain, edit @cleared[crew])
}

fn add_holders(
  tasks: [Task],
  spans: [Span],
  used: Usage,
  handover: Handover,
  first: Size,
  edit chain: Chain,
  edit cleared: [Size],
) {
  proved require used.describes(tasks, spans, handover.crew)
    and is_cleared(spans, used, cleared, chain)
  proved require first <= used.changes.size
    and every at, change in used.changes { (at < first) == (change.tick <= handover.moment) }
  claim chain.grew_from(old chain) and is_cleared(spans, used, cleared, chain)
  claim every other: TaskId {
    chain.has(other) == ((old chain).has(other) or let_go(tasks, spans, handover, other))
  }

  while next_holder(tasks, spans, used, handover, first, chain, edit cleared) is some(holder) {
    invariant every other: TaskId {
      if chain.has(other) {
        (old chain).has(other) or let_go(tasks, spans, handover, other)
      }
    }

    chain.add(holder)
  }
}

// Returns a task that let people go in the handover and isn't on the chain, if there is one.
// `first` is the crew's first change after the handover's moment.
fn next_holder(
  tasks: [Task],
  spans: [Span],
  used: Usage,
  handover: Handover,
  first: Size,
  chain: Chain,
  edit cleared: [Size],
) -> TaskId? {
  proved require used.describes(tasks, spans, handover.crew)
    and is_cleared(spans, used, cleared, chain)
  proved require first <= used.changes.size
    and every at, change in used.changes { (at < first) == (change.tick <= handover.moment) }
  claim is_cleared(spans, used, cleared, chain)
  claim if result is some(id) {
    let_go(tasks, spans, handover, id)
  } else {
    every id: TaskId { not let_go(tasks, spans, handover, id) or chain.has(id) }
  }

  while used.changes.get(first + cleared[first]) is some(change) and change.tick <= handover.until {
    if spans[change.task].start <= handover.moment and not chain.is_on[change.task] {
      return change.task
    }

    cleared[first] += 1
  }

  none
}

// What the search relies on. It's true of every schedule that was played.
pub spec fn is_traceable(project: Plan, played: Schedule) -> Bool {
  is_in_order(project.tasks, played.slots)
    and is_in_order(project.tasks, played.holds)
    and (every slot in played.slots { slot.start >= timeline.start_of(project.first_day) })
    and every id, task in project.tasks { task.is_booked() or played.holds[id] == played.slots[id] }
}

spec fn let_go(tasks: [Task], spans: [Span], handover: Handover, id: TaskId) -> Bool {
  id < min(tasks.size, spans.size)
    and tasks[id].needs.has(handover.crew)
    and spans[id].start <= handover.moment < spans[id].finish <= handover.until
}
