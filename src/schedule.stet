// Plays one trial: walks the calendar, and hands free people to ready tasks by priority.
import ./board { Board, Progress, Slot, are_done_by, is_sound }
import ./calendar { OutOfDates }
import ./plan { CrewId, Plan, Task, TaskId }
import ./timeline { Day, Tick, ticks_per_day }

pub data Schedule {
  slots: List<Slot>,          // For each task.
  waited_for: List<CrewId?>,  // For each task, the last crew that it had to wait for, if any.
}

pub fn Schedule.finish(self) -> Tick { @slots.map(slot => slot.finish).max() else 0 }

// `work` has the working time that each task takes in this trial.
pub fn play(project: Plan, work: [Size]) -> Schedule {
  claim if succeeds { is_sound(project, work, result.slots) }

  var walk = Walk { state: Board.new(project, work), waited_for: List.filled(work.size, none) }
  for id, task in project.tasks {
    if task.after.is_empty() { walk.unblocked.push(id) }
  }

  loop {
    walk.finish_due_tasks()
    walk.queue_unblocked_tasks()
    retry_at = walk.start_ready_tasks()
    next = earlier_of(retry_at, walk.next_finish()) else break
    walk.state.advance_to(next)
  }

  Schedule { slots: walk.state.slots(), waited_for: walk.waited_for }
}

// A task moves from `unblocked` to `ready`, and from there to `running`.
type Walk {
  state: Board,
  waited_for: List<CrewId?>,
  unblocked: List<TaskId> = [],
  ready: List<TaskId> = [],        // In order of priority.
  running: Heap<TaskId> = Heap(),  // With the next to finish on top.
}
  claim every id in @unblocked { can_follow(@state, id) }
  claim every id in @ready { can_follow(@state, id) and @state.work[id] > 0 }

spec fn can_follow(state: Board, id: TaskId) -> Bool {
  id < state.progress.size and are_done_by(state.progress, state.project.tasks[id].after, state.now)
}

fn Walk.next_finish(self) -> Tick? { due(@state.progress[try @running.peek()]) }

fn Walk.finish_due_tasks(edit self) {
  while @running.peek() is some(id) and due(@state.progress[id]) <= @state.now {
    @running.pop((a, b) => finishes_sooner(@state, a, b))
    @state.finish(id)
    @unblock_successors(id)
  }
}

fn Walk.unblock_successors(edit self, finished: TaskId) {
  for id in @state.project.successors[finished] {
    if @state.is_unblocked(id) { @unblocked.push(id) }
  }
}

// Milestones are passed before any people are handed out, so that a task doesn't lose its turn by
// coming after one.
fn Walk.queue_unblocked_tasks(edit self) {
  while @unblocked.pop() is some(id) {
    if @state.work[id] == 0 {
      @state.pass_milestone(id)
      @unblock_successors(id)
    } else {
      place = @ready.partition_point(other => goes_first(@state.project.tasks, other, id))
      @ready.insert(place, id)
    }
  }
}

// Starts every ready task that can start now. If some can't because it's their day off, returns
// the start of tomorrow, when they should be tried again.
fn Walk.start_ready_tasks(edit self) -> Tick? {
  if @ready.is_empty() { return none }
  today = Day.of(@state.now / ticks_per_day) else fail OutOfDates {}

  var passed_over = List<TaskId>(), retry_at: Tick? = none, overtaken_count = 0
  for id in replace(edit @ready, []) {
    if not @state.project.tasks[id].calendar.works_on(today) {
      retry_at = (today + 1) * ticks_per_day
      passed_over.push(id)
    } else if @state.short_crew(id) is some(crew) {
      @waited_for[id] = crew
      passed_over.push(id)
    } else {
      @state.start(id)
      @running.push(id, (a, b) => finishes_sooner(@state, a, b))
      overtaken_count = passed_over.size
    }
  }

  // A task that overtook another may have left it short of a crew that it lists earlier.
  for id in passed_over[..overtaken_count] {
    if @state.project.tasks[id].calendar.works_on(today) { @waited_for[id] = @state.short_crew(id) }
  }

  @ready = passed_over
  retry_at
}

// The lowest priority number goes first, and no number goes last. A tie goes by the plan's order.
fn goes_first(tasks: [Task], a: TaskId, b: TaskId) -> Bool {
  match (tasks[a].priority, tasks[b].priority) {
    (some(first), some(second)) => (first, a) < (second, b)
    (some(_), none) => true
    (none, some(_)) => false
    (none, none) => a < b
  }
}

fn finishes_sooner(state: Board, a: TaskId, b: TaskId) -> Bool {
  due(state.progress[a]) < due(state.progress[b])
}

fn due(progress: Progress) -> Tick {
  :running(slot) = progress else panic("the heap only holds running tasks")
  slot.finish
}

fn earlier_of(a: Tick?, b: Tick?) -> Tick? {
  if a is some(first) and b is some(second) { min(first, second) } else { a else b }
}
