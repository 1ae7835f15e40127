// Finds the tasks that held up the end of a trial, by going back from the last to finish and asking
// of each task what it was waiting for.
import ./plan { CrewId, Plan, TaskId }
import ./schedule { Schedule }

// Where there's a tie, all the tied tasks count. A task that took no time passes the blame along,
// but isn't counted itself.
pub fn find(project: Plan, played: Schedule) -> List<TaskId> {
  claim if succeeds {
    every id: TaskId { result.count_of(id) <= 1 }
  }

  slots = played.slots
  ids = List.filled_by(slots.size, id => TaskId(id))
  by_finish = ids.sorted_by(id => slots[id].finish)
  end = played.finish()

  var on_chain = List.filled(slots.size, false), pending = ids.filter(id => slots[id].finish == end)
  while pending.pop() is some(id) {
    if on_chain[id] { continue }
    on_chain[id] = true
    pending.append(match played.waited_for[id] {
      some(crew) => last_holders(project, played, by_finish, id, crew)
      none => project.tasks[id].after.filter(other => follows_at_once(project, played, other, id))
    })
  }

  ids.filter(id => on_chain[id] and slots[id].start < slots[id].finish)
}

// Returns the tasks that had some of the crew while this one waited, and let them go just before it
// started.
fn last_holders(
  project: Plan,
  played: Schedule,
  by_finish: [TaskId],
  id: TaskId,
  crew: CrewId,
) -> List<TaskId> {
  start = played.slots[id].start
  finished_count = by_finish.partition_point(other => played.slots[other].finish <= start)
  var holders = List<TaskId>()
  for other in reverse by_finish[..finished_count] {
    if not follows_at_once(project, played, other, id) { break }

    // One that ran wholly in this task's days off didn't keep it waiting.
    was_in_the_way = project.tasks[id].calendar.next_opening(played.slots[other].start) < start
    if was_in_the_way and project.tasks[other].needs.has(crew) { holders.push(other) }
  }

  holders
}

// Whether `later` started at its first chance after `earlier` finished.
fn follows_at_once(project: Plan, played: Schedule, earlier: TaskId, later: TaskId) -> Bool {
  finish = played.slots[earlier].finish
  slot = played.slots[later]
  if slot.start == slot.finish { return finish == slot.start }
  project.tasks[later].calendar.next_opening(finish) == slot.start
}
