// Plays one trial: walks the calendar, and hands free people to ready tasks by priority.
import ./board {
  Board, Slot, are_done_by, idle_means_finished, is_nothing_overdue, is_prompt, is_sound,
}
import ./calendar { OutOfDates }
import ./plan { CrewId, Plan, Task, TaskId }
import ./timeline { Day, Tick, ticks_per_day }

pub data Schedule {
  slots: List<Slot>,          // For each task.
  waited_for: List<CrewId?>,  // For each task, the last crew that it had to wait for, if any.
}

pub fn Schedule.finish(self) -> Tick { @slots.map(slot => slot.finish).max() else 0 }

// `work` has the working time that each task takes in this trial.
pub fn play(project: Plan, work: [Size]) -> Schedule {
  claim if succeeds {
    is_sound(project, work, result.slots) and is_prompt(project, work, result.slots)
  }

  claim if succeeds { result.waited_for.size == work.size }

  var walk = Walk { state: Board.new(project, work), waited_for: List.filled(work.size, none) }
  for id, task in project.tasks {
    if task.after.is_empty() { walk.unblocked.push(id) }
  }

  loop {
    invariant walk.has_every_ready_task()

    walk.finish_due_tasks()
    walk.queue_unblocked_tasks()
    retry_at = walk.start_ready_tasks()
    next = earlier_of(retry_at, walk.next_finish()) else break
    walk.state.advance_to(next)
  }

  proof idle_means_finished(walk.state)
  Schedule { slots: walk.state.slots(), waited_for: walk.waited_for }
}

// A task moves from `unblocked` to `ready`, and from there to `running`.
type Walk {
  state: Board,
  waited_for: List<CrewId?>,
  unblocked: List<TaskId> = [],
  ready: List<TaskId> = [],     // In order of priority.
  running: Heap<Due> = Heap(),  // With the next to finish on top.
}
  claim @waited_for.size == @state.work.size
  claim every id in @unblocked { can_follow(@state, id) and @state.is_first_chance(id) }
  claim every id in @ready { can_follow(@state, id) and @state.work[id] > 0 }

  // The heap has each running task once, with its finish, and has no others.
  claim is_heap(@running.items(), is_sooner)
  claim every due in @running.items() {
    due.id < @state.progress.size
      and @state.progress[due.id] is :running(slot)
      and slot.finish == due.finish
  }
  claim every id, progress in @state.progress {
    if progress is :running(slot) {
      @running.items().count_of(Due { finish: slot.finish, id }) == 1
    }
  }

data Due { finish: Tick, id: TaskId }

fn is_sooner(a: Due, b: Due) -> Bool { a.finish < b.finish }

spec fn can_follow(state: Board, id: TaskId) -> Bool {
  id < state.progress.size and are_done_by(state.progress, state.project.tasks[id].after, state.now)
}

spec fn Walk.has_queued(self, id: TaskId) -> Bool { @unblocked.has(id) or @ready.has(id) }

// Whether no task has been forgotten.
spec fn Walk.has_every_ready_task(self) -> Bool {
  every id in 0..@state.progress.size {
    if @state.is_ready(id) { @has_queued(id) }
  }
}

fn Walk.next_finish(self) -> Tick? {
  claim if result is none {
    every progress in @state.progress { progress is not :running(_) }
  }

  claim is_nothing_overdue(@state.progress, result else timeline.end_of_time)

  @running.peek()?.finish
}

fn Walk.finish_due_tasks(edit self) {
  proved require @has_every_ready_task()
  claim @has_every_ready_task()

  while @next_finish() == @state.now {
    invariant @has_every_ready_task()

    due = @running.pop(is_sooner) else panic("a task is due")
    @state.finish(due.id)
    @unblock_successors(due.id)
  }
}

fn Walk.unblock_successors(edit self, finished: TaskId) {
  proved require finished < @state.progress.size
    and @state.progress[finished] is :done(slot)
    and slot.finish == @state.now
  proved require every id in 0..@state.progress.size {
    if @state.is_ready(id) {
      @has_queued(id) or @state.project.tasks[id].after.has(finished)
    }
  }

  claim @has_every_ready_task() and identical(@state, old @state)

  for id in @state.project.successors[finished] {
    if @state.is_unblocked(id) { @unblocked.push(id) }
  }
}

// Milestones are passed before any people are handed out, so that a task doesn't lose its turn by
// coming after one.
fn Walk.queue_unblocked_tasks(edit self) {
  proved require @has_every_ready_task()
  claim @has_every_ready_task() and @unblocked.is_empty()

  while @unblocked.pop() is some(id) {
    invariant @has_every_ready_task()

    if @state.work[id] == 0 {
      @state.pass_milestone(id)
      @unblock_successors(id)
    } else {
      place = @ready.partition_point(other => goes_first(@state.project.tasks, other, id))
      @ready.insert(place, id)
    }
  }
}

// Starts every ready task that can start now. If some can't because it's their day off, returns
// the start of tomorrow, when they should be tried again.
fn Walk.start_ready_tasks(edit self) -> Tick? {
  proved require @has_every_ready_task() and @unblocked.is_empty()
  claim @unblocked.is_empty()
  claim if succeeds { @has_every_ready_task() }
  claim if succeeds {
    every id in @ready { is_stuck(@state, id, result) }
  }

  if @ready.is_empty() { return none }
  today = Day.of(@state.now / ticks_per_day) else fail OutOfDates {}

  var passed_over = List<TaskId>(), retry_at: Tick? = none, overtaken_count = 0
  queued = replace(edit @ready, [])
  for at, id in queued {
    invariant every other in queued { can_follow(@state, other) and @state.work[other] > 0 }
    invariant retry_at is none or retry_at == (today + 1) * ticks_per_day
    invariant every other in passed_over {
      other < @state.progress.size
        and (not @state.has_people_for(other)
          or (retry_at is not none and not @state.project.tasks[other].calendar.works_on(today)))
    }

    invariant every other in 0..@state.progress.size {
      if @state.is_ready(other) { passed_over.has(other) or queued[at..].has(other) }
    }

    if not @state.project.tasks[id].calendar.works_on(today) {
      retry_at = (today + 1) * ticks_per_day
      passed_over.push(id)
    } else if @state.short_crew(id) is some(crew) {
      @waited_for[id] = crew
      passed_over.push(id)
    } else {
      finish = @state.start(id)
      @running.push(Due { finish, id }, is_sooner)
      overtaken_count = passed_over.size
    }
  }

  // A task that overtook another may have left it short of a crew that it lists earlier.
  for id in passed_over[..overtaken_count] {
    if @state.project.tasks[id].calendar.works_on(today) { @waited_for[id] = @state.short_crew(id) }
  }

  @ready = passed_over
  retry_at
}

// Whether the task lacks people, or else has no working time before it's tried again.
spec fn is_stuck(state: Board, id: TaskId, retry_at: Tick?) -> Bool {
  if retry_at is some(tick) { state.must_wait(id, tick) } else { not state.has_people_for(id) }
}

// The lowest priority number goes first, and no number goes last. A tie goes by the plan's order.
fn goes_first(tasks: [Task], a: TaskId, b: TaskId) -> Bool {
  match (tasks[a].priority, tasks[b].priority) {
    (some(first), some(second)) => (first, a) < (second, b)
    (some(_), none) => true
    (none, some(_)) => false
    (none, none) => a < b
  }
}

fn earlier_of(a: Tick?, b: Tick?) -> Tick? {
  if a is some(first) and b is some(second) { min(first, second) } else { a else b }
}
