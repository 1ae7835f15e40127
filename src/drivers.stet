// Finds the tasks that held up the end of a trial, by going back from the last to finish and asking
// of each task what it was waiting for.
import ./board { Slot }
import ./calendar { Calendar }
import ./plan { CrewId, Plan, TaskId }
import ./schedule { Schedule }

// Where there's a tie, all the tied tasks count. A task that took no time passes the blame along,
// but isn't counted itself.
pub fn find(project: Plan, played: Schedule) -> List<TaskId> {
  proved require is_traceable(project, played)
  claim if succeeds { are_drivers(project, played, result) }

  slots = played.slots
  on_chain = trace_back(project, played)
  var found = List<TaskId>()
  for id, slot in slots {
    invariant lists_chain(slots, on_chain, id, found)

    if on_chain[id] and slot.start < slot.finish { found.push(id) }
  }

  found
}

// Marks the tasks that finished last, those that they were waiting for, and so on.
fn trace_back(project: Plan, played: Schedule) -> List<Bool> {
  proved require is_traceable(project, played)
  claim if succeeds { is_chain(project, played, result) }

  slots = played.slots
  ids = List.filled_by(slots.size, id => TaskId(id))
  by_finish = ids.sorted_by(id => slots[id].finish)
  end = played.finish()

  var on_chain = List.filled(slots.size, false), pending = ids.filter(id => slots[id].finish == end)
  while pending.pop() is some(id) {
    invariant on_chain.size == slots.size
    invariant every other in pending { other < slots.size }
    invariant every other, is_on in on_chain {
      (is_on or pending.has(other)) == is_blamed(project, played, on_chain, other)
    }

    if on_chain[id] { continue }
    on_chain[id] = true
    pending.append(awaited(project, played, by_finish, id))
  }

  on_chain
}

// Returns the tasks that this one was waiting for.
fn awaited(project: Plan, played: Schedule, by_finish: [TaskId], id: TaskId) -> List<TaskId> {
  proved require is_traceable(project, played) and is_by_finish(played.slots, by_finish)
  claim if succeeds {
    every other: TaskId {
      result.has(other) == was_waiting_for(project, played, id, other)
    }
  }

  match played.waited_for[id] {
    some(crew) => last_holders(project, played, by_finish, id, crew)
    none => project.tasks[id].after.filter(other => follows_at_once(project, played, other, id))
  }
}

// Returns the tasks that had some of the crew while this one waited, and let them go just before it
// started.
fn last_holders(
  project: Plan,
  played: Schedule,
  by_finish: [TaskId],
  id: TaskId,
  crew: CrewId,
) -> List<TaskId> {
  proved require is_traceable(project, played) and is_by_finish(played.slots, by_finish)
  proved require id < played.slots.size and played.waited_for[id] == crew
  claim if succeeds {
    every other: TaskId {
      result.has(other) == was_waiting_for(project, played, id, other)
    }
  }

  start = played.slots[id].start
  finished_count = by_finish.partition_point(other => played.slots[other].finish <= start)
  var holders = List<TaskId>()
  for at, other in reverse by_finish[..finished_count] {
    invariant every holder in holders { was_waiting_for(project, played, id, holder) }
    invariant every seen in at..by_finish.size {
      if was_waiting_for(project, played, id, by_finish[seen]) { holders.has(by_finish[seen]) }
    }

    if not follows_at_once(project, played, other, id) { break }

    // One that ran wholly in this task's days off didn't keep it waiting.
    was_in_the_way = project.tasks[id].calendar.next_opening(played.slots[other].start) < start
    if was_in_the_way and project.tasks[other].needs.has(crew) { holders.push(other) }
  }

  holders
}

// Whether `later` started at its first chance after `earlier` finished.
fn follows_at_once(project: Plan, played: Schedule, earlier: TaskId, later: TaskId) -> Bool {
  proved require is_traceable(project, played)
  claim if succeeds {
    result == is_next_chance(
      project.tasks[later].calendar,
      played.slots[earlier].finish,
      played.slots[later],
    )
  }

  finish = played.slots[earlier].finish
  slot = played.slots[later]
  if slot.start == slot.finish { return finish == slot.start }
  project.tasks[later].calendar.next_opening(finish) == slot.start
}

// Whether these are just the tasks that held up the end, given the crew that each task waited for.
pub spec fn are_drivers(project: Plan, played: Schedule, ids: [TaskId]) -> Bool {
  any on_chain: List<Bool> {
    is_chain(project, played, on_chain)
      and lists_chain(played.slots, on_chain, played.slots.size, ids)
  }
}

// Whether the list has each of the first `count` tasks that's on the chain and took some time,
// once, and has no others.
spec fn lists_chain(slots: [Slot], on_chain: [Bool], count: Int, ids: [TaskId]) -> Bool {
  count <= slots.size and on_chain.size == slots.size and every id: TaskId {
    ids.count_of(id) == if id < count and on_chain[id] and took_time(slots[id]) { 1 } else { 0 }
  }
}

spec fn took_time(slot: Slot) -> Bool { slot.start < slot.finish }

// A task is on the chain just if it finished last, or one that's on the chain was waiting for it.
spec fn is_chain(project: Plan, played: Schedule, on_chain: [Bool]) -> Bool {
  on_chain.size == played.slots.size
    and every id, is_on in on_chain { is_on == is_blamed(project, played, on_chain, id) }
}

spec fn is_blamed(project: Plan, played: Schedule, on_chain: [Bool], id: TaskId) -> Bool {
  id < played.slots.size
    and ((every slot in played.slots { slot.finish <= played.slots[id].finish })
      or any later, is_on in on_chain { is_on and was_waiting_for(project, played, later, id) })
}

// Whether `later` started at its first chance after `earlier` finished, and either lacked people
// that `earlier` had, or lacked none and comes after it.
spec fn was_waiting_for(project: Plan, played: Schedule, later: TaskId, earlier: TaskId) -> Bool {
  count = min(project.tasks.size, min(played.slots.size, played.waited_for.size))
  if later >= count or earlier >= count { return false }
  task = project.tasks[later]
  (first, second) = (played.slots[earlier], played.slots[later])
  is_next_chance(task.calendar, first.finish, second) and match played.waited_for[later] {
    some(crew) => project.tasks[earlier].needs.has(crew)
      and not is_off(task.calendar, first.start, second.start)
    none => task.after.has(earlier)
  }
}

spec fn is_next_chance(days: Calendar, tick: Int, slot: Slot) -> Bool {
  tick == slot.start or (took_time(slot) and tick < slot.start and is_off(days, tick, slot.start))
}

spec fn is_off(days: Calendar, from: Int, to: Int) -> Bool {
  every tick in from..to { not days.works_at(tick) }
}

// What the search relies on. It's true of every schedule that was played.
pub spec fn is_traceable(project: Plan, played: Schedule) -> Bool {
  played.slots.size == project.tasks.size
    and played.waited_for.size == project.tasks.size
    and every id, slot in played.slots {
      slot.start == slot.finish
        or (took_time(slot) and project.tasks[id].calendar.works_at(slot.start))
    }
}

spec fn is_by_finish(slots: [Slot], ids: [TaskId]) -> Bool {
  (every id in ids { id < slots.size })
    and (every id in 0..slots.size { ids.has(id) })
    and every later in 0..ids.size {
      every earlier in 0..later { slots[ids[earlier]].finish <= slots[ids[later]].finish }
    }
}
