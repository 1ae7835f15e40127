// The terms that the board's claims are written in. None of this runs.
part of board

pub spec fn Progress.slot(self) -> Span? {
  match self {
    :waiting => none
    :running(slot) | :done(slot) => slot
  }
}

pub spec fn are_done_by(progress: [Progress], ids: [TaskId], tick: Int) -> Bool {
  every id in ids {
    id < progress.size and progress[id] is :done(slot) and slot.finish <= tick
  }
}

pub spec fn is_one_done_at(progress: [Progress], ids: [TaskId], tick: Int) -> Bool {
  any id in ids {
    id < progress.size and progress[id] is :done(slot) and slot.finish == tick
  }
}

// Whether no running task finishes before this moment.
pub spec fn all_run_until(progress: [Progress], tick: Int) -> Bool {
  every state in progress {
    if state is :running(slot) { tick <= slot.finish }
  }
}

// Whether the task is waiting, and its predecessors are done.
pub spec fn Board.is_ready(self, id: TaskId) -> Bool {
  id < @progress.size
    and @progress[id] is :waiting
    and are_done_by(@progress, @project.tasks[id].after, @now)
}

// Whether the first `count` predecessors that the task lists are done.
pub spec fn Board.are_first_done(self, id: Int, count: Int) -> Bool {
  task = @project.tasks.get(id) else return false
  count <= task.after.size
    and every at in 0..count { @progress.get(task.after[at]) is some(:done(_)) }
}

// Whether the plan has only just begun, or one of the task's predecessors has only just finished.
pub spec fn Board.is_first_chance(self, id: TaskId) -> Bool {
  id < @project.tasks.size
    and (@now == timeline.start_of(@project.first_day)
      or is_one_done_at(@progress, @project.tasks[id].after, @now))
}

pub spec fn Board.has_people_for(self, id: TaskId) -> Bool {
  id < @project.tasks.size and every crew, people in @project.tasks[id].needs {
    crew < @free.size
      and people + (if @project.tasks[id].is_booked() { 0 } else { @reserved[crew] }) <= @free[crew]
  }
}

pub spec fn Board.is_open_to(self, id: TaskId) -> Bool {
  @has_people_for(id) and @project.tasks[id].calendar.works_at(@now)
}

// Whether the task lacks people, is booked for `until` or later, or has no working time before
// then.
pub spec fn Board.must_wait(self, id: TaskId, until: Int) -> Bool {
  id < @progress.size
    and (not @has_people_for(id)
      or @project.tasks[id].is_early(until - 1)
      or every tick in @now..until { not @project.tasks[id].calendar.works_at(tick) })
}

// Whether no task that isn't booked has been handed people yet at this moment.
pub spec fn Board.is_before_handout(self) -> Bool {
  every id, task in @project.tasks {
    if task.stage is :not_started and task.booked is none and @progress[id] is :running(slot) {
      slot.start < @now
    }
  }
}

// Whether one task's progress, and who is free, are all that has changed since `before`.
pub spec fn Board.has_moved(self, before: Board, id: TaskId, next: Progress) -> Bool {
  id < before.progress.size
    and @progress == before.progress.with_item_at(id, next)
    and identical(@project, before.project)
    and @work == before.work
    and identical(@due_since, before.due_since)
    and @now == before.now
}

// Whether every task is done, and these are their slots.
pub spec fn Board.is_done_in(self, slots: [Span]) -> Bool {
  slots.size == @progress.size and every id, slot in slots { @progress[id] == :done(slot) }
}

// Whether the task, if it's one that isn't booked, started without the people who were reserved.
spec fn has_left_enough(
  project: Plan,
  progress: [Progress],
  due_since: DueSince,
  id: TaskId,
) -> Bool {
  task = project.tasks.get(id) else return false
  if task.stage is :not_started
      and task.booked is none
      and progress.get(id)?.slot() is some(slot)
      and slot.start < slot.finish {
    every crew, _ in task.needs {
      crew < project.crews.size
        and busy_at(project.tasks, progress, crew, slot.start)
            + reserved_at(project.tasks, progress, due_since, crew, slot.start)
          <= project.crews[crew].people
    }
  } else {
    true
  }
}

// Whether the task lacked a working day, its date, a predecessor or people at that moment.
spec fn had_to_wait(
  project: Plan,
  progress: [Progress],
  due_since: DueSince,
  id: TaskId,
  tick: Int,
) -> Bool {
  task = project.tasks.get(id) else return false
  not task.calendar.works_at(tick)
    or task.is_early(tick)
    or not are_done_by(progress, task.after, tick)
    or any crew, people in task.needs {
      crew < project.crews.size
        and busy_at(project.tasks, progress, crew, tick)
            + (if task.is_booked() {
              0
            } else {
              reserved_at(project.tasks, progress, due_since, crew, tick)
            })
            + people
          > project.crews[crew].people
    }
}

// How many of a crew are on the running tasks.
spec fn busy_now(tasks: [Task], progress: [Progress], crew: CrewId) -> Int {
  range_list(0, min(tasks.size, progress.size))
    .sum(id => people_if_running(tasks[id], progress[id], crew))
}

spec fn people_if_running(task: Task, state: Progress, crew: CrewId) -> Int {
  if state is :running(_) { task.needs.get(crew) else 0 } else { 0 }
}

// How many of a crew are busy at some time, on the tasks that have started so far.
spec fn busy_at(tasks: [Task], progress: [Progress], crew: CrewId, tick: Int) -> Int {
  range_list(0, min(tasks.size, progress.size))
    .sum(id => people_at(tasks[id], progress[id].slot(), crew, tick))
}

// How many of a crew are reserved at some time, for the tasks that have fallen due so far.
spec fn reserved_at(
  tasks: [Task],
  progress: [Progress],
  due_since: DueSince,
  crew: CrewId,
  tick: Int,
) -> Int {
  range_list(0, min(tasks.size, progress.size))
    .sum(id => people_reserved_for(tasks[id], progress[id].slot(), due_since.get(id), crew, tick))
}

// How many of a crew are reserved for a task at some time.
spec fn people_reserved_for(task: Task, slot: Span?, since: Tick?, crew: CrewId, tick: Int) -> Int {
  if since is some(from) and from <= tick and not (slot is some(known) and known.start <= tick) {
    task.needs.get(crew) else 0
  } else {
    0
  }
}
