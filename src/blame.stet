// The rule for which tasks held up the end of a trial. This is only for claims, and drivers.stet
// has the search that's proved to follow it.
//
// The tasks that finished last are on the *chain*, and so is any task that one on the chain was
// waiting for: a predecessor, or a task that had its people. Those of them that took some time held
// up the end.
import ./plan { CrewId, Plan, Task, TaskId }
import ./predecessors { follows }
import ./rules { people_at, people_busy }
import ./schedule { Schedule }
import ./timeline { Span }

// Whether these are just the tasks that held up the end.
pub spec fn are_drivers(project: Plan, played: Schedule, ids: [TaskId]) -> Bool {
  any on_chain: List<Bool> {
    is_chain(project, played, on_chain)
      and lists_chain(played.slots, on_chain, played.slots.size, ids)
  }
}

// Whether the list has each of the first `count` tasks that's on the chain and took some time,
// once, and has no others.
pub spec fn lists_chain(slots: [Span], on_chain: [Bool], count: Int, ids: [TaskId]) -> Bool {
  count <= slots.size and on_chain.size == slots.size and every id: TaskId {
    ids.count_of(id) == if id < count and on_chain[id] and took_time(slots[id]) { 1 } else { 0 }
  }
}

// A task is on the chain just if it finished last, or one that's on the chain was waiting for it.
pub spec fn is_chain(project: Plan, played: Schedule, on_chain: [Bool]) -> Bool {
  on_chain.size == played.slots.size
    and every id, is_on in on_chain { is_on == is_blamed(project, played, on_chain, id) }
}

pub spec fn is_blamed(project: Plan, played: Schedule, on_chain: [Bool], id: TaskId) -> Bool {
  is_last(played.slots, id)
    or any later, is_on in on_chain { is_on and was_waiting_for(project, played, later, id) }
}

pub spec fn is_last(slots: [Span], id: TaskId) -> Bool {
  id < slots.size and every slot in slots { slot.finish <= slots[id].finish }
}

// A task that took time goes by its last working tick before it started. If it had none, that's the
// tick before the project's first, when no predecessor had finished and nobody was at work. A
// milestone has no days off and needs nobody.
pub spec fn was_waiting_for(
  project: Plan,
  played: Schedule,
  later: TaskId,
  earlier: TaskId,
) -> Bool {
  opaque

  slots = played.slots
  if later >= min(project.tasks.size, slots.size) { return false }
  (task, slot) = (project.tasks[later], slots[later])
  if not took_time(slot) {
    return was_unfinished(project.tasks, slots, later, slot.start - 1, earlier)
  }

  moment = task.calendar.last_tick(timeline.start_of(project.first_day), slot.start)
  was_unfinished(project.tasks, slots, later, moment, earlier) or any crew, _ in task.needs {
    left_it_short(project, seen_by(task, played), later, crew, moment, earlier)
  }
}

spec fn took_time(slot: Span) -> Bool { slot.start < slot.finish }

// Whether `earlier` is a predecessor of `later`, and hadn't finished by that moment.
pub spec fn was_unfinished(
  tasks: [Task],
  slots: [Span],
  later: TaskId,
  moment: Int,
  earlier: TaskId,
) -> Bool {
  earlier < slots.size and slots[earlier].finish > moment and follows(tasks, slots, later, earlier)
}

// When each task had its people, as this one sees it. To a task that isn't booked, one that's due
// counts as already having them. A parameter called `spans` can be given either list.
pub spec fn seen_by(task: Task, played: Schedule) -> [Span] {
  if task.is_booked() { played.slots } else { played.holds }
}

// Whether `earlier` had people of a crew that had too few free for `later`, and let them go by the
// time that it started. Those on its own predecessors count as free.
pub spec fn left_it_short(
  project: Plan,
  spans: [Span],
  later: TaskId,
  crew: CrewId,
  moment: Int,
  earlier: TaskId,
) -> Bool {
  tasks = project.tasks
  later < min(tasks.size, spans.size)
    and crew < project.crews.size
    and earlier < min(tasks.size, spans.size)
    and people_at(tasks[earlier], spans[earlier], crew, moment) > 0
    and spans[earlier].finish <= spans[later].start
    and project.crews[crew].people
        - people_busy(tasks, spans, crew, moment)
        + lent(tasks, spans, later, crew, moment)
      < (tasks[later].needs.get(crew) else 0)
}

// How many of the crew were on the task's predecessors at that moment.
pub spec fn lent(tasks: [Task], spans: [Span], id: TaskId, crew: CrewId, moment: Int) -> Int {
  range_list(0, tasks.size).sum(other => {
    if follows(tasks, spans, id, other) {
      people_at(tasks[other], spans.get(other), crew, moment)
    } else {
      0
    }
  })
}
