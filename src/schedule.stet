// Plays one trial: walks the calendar, and hands free people to ready tasks. Booked tasks go first,
// and then the rest, each by priority.
import ./backlog { Backlog }
import ./board { Board, all_run_until, are_done_by, idle_means_finished }
import ./calendar { OutOfDates }
import ./diary { Diary }
import ./plan { CrewId, Kind, Plan, TaskId }
import ./rules { are_holds, is_prompt, is_sound, keeps_reservations }
import ./timeline { Day, Span, Tick, ticks_per_day }

pub data Schedule {
  slots: List<Span>,          // For each task.
  holds: List<Span>,          // For each task, when it had its people or they were reserved for it.
  waited_for: List<CrewId?>,  // For each task, the last crew that it had to wait for, if any.
}

pub fn Schedule.finish(self) -> Tick { @slots.max_by(slot => slot.finish)?.finish else 0 }

// `work` has the working time that each task takes in this trial.
pub fn play(project: Plan, work: [Size]) -> Schedule {
  proved require project.allows(work)
  claim if succeeds {
    is_sound(project, work, result.slots) and is_prompt(project, work, result.slots)
  }

  claim if succeeds {
    keeps_reservations(project, result.slots)
      and are_holds(project.tasks, result.slots, result.holds)
  }

  claim if succeeds { result.waited_for.size == work.size }

  var walk = Walk.new(project, work), next_up = Heap<TaskId>()
  loop {
    // This is why, once no queued task can start and none is running, all are done.
    invariant walk.has_every_ready_task()

    // And this is why tasks fall due before any others can take their people.
    invariant walk.state.is_before_handout()

    walk.finish_ending_tasks()
    walk.queue_unblocked_tasks()
    walk.keep_bookings()
    walk.start_ready_tasks(edit next_up)
    retry_at = walk.note_waits()
    next =
      earlier_of(retry_at, earlier_of(walk.next_finish(), walk.diary.next_morning())) else break
    walk.state.advance_to(next)
  }

  proof idle_means_finished(walk.state)
  slots = walk.state.slots()
  holds = walk.state.holds(slots)
  Schedule { slots, holds, waited_for: walk.waits.waited_for }
}

// A task moves from `unblocked` to `ready`, and from there to `running`. One that's booked waits
// for its date in `diary` first.
type Walk {
  state: Board,
  waits: Waits,
  checked: List<Size>,  // For each task, how many of its predecessors needn't be looked at again.
  unblocked: List<TaskId>,
  diary: Diary,
  ready: Backlog,
  running: Heap<Ending>,  // With the next to finish on top.
}
  claim @waits.waited_for.size == @state.work.size and identical(@ready.project, @state.project)
  claim @checked.size == @state.work.size
  claim every id, count in @checked { @state.are_first_done(id, count) }
  claim every id in @unblocked { can_follow(@state, id) and @state.is_first_chance(id) }
  claim every id in 0..@state.work.size {
    if @ready.has(id) { may_start(@state, id) }
  }

  claim identical(@diary.project, @state.project)
  claim every id: TaskId {
    if @diary.has(id) { can_follow(@state, id) and @state.work[id] > 0 }
  }

  // The heap has each running task once, with its finish, and has no others.
  claim is_heap(@running.items(), is_sooner)
  claim every ending in @running.items() {
    ending.id < @state.progress.size
      and @state.progress[ending.id] is :running(slot)
      and slot.finish == ending.finish
  }
  claim every id, progress in @state.progress {
    if progress is :running(slot) {
      @running.items().count_of(Ending { finish: slot.finish, id }) == 1
    }
  }

fn Walk.new(project: Plan, work: [Size]) -> Walk {
  proved require project.allows(work)
  claim if succeeds {
    identical(result.state.project, project)
      and result.state.work == work
      and result.has_every_ready_task()
      and result.state.is_before_handout()
  }

  state = Board.new(project, work)
  var checked = List.filled(work.size, Size(0))
  var unblocked = List<TaskId>()
  var running = Heap<Ending>()
  for id, progress in state.progress {
    invariant every ending in running.items() {
      ending.id < id
        and state.progress[ending.id] is :running(slot)
        and slot.finish == ending.finish
    }

    invariant every other in 0..id {
      if state.progress[other] is :running(slot) {
        running.items().count_of(Ending { finish: slot.finish, id: other }) == 1
      }
    }

    match progress {
      :waiting => if state.is_unblocked(id, edit checked[id]) { unblocked.push(id) }
      :running(slot) => running.push(Ending { finish: slot.finish, id }, is_sooner)
      :done(_) => {}
    }
  }

  Walk {
    state,
    waits: Waits.new(work.size),
    checked,
    unblocked,
    diary: Diary.new(project),
    ready: Backlog.new(project),
    running,
  }
}

// When a running task will finish.
data Ending { finish: Tick, id: TaskId }

fn is_sooner(a: Ending, b: Ending) -> Bool { a.finish < b.finish }

spec fn can_follow(state: Board, id: TaskId) -> Bool {
  id < state.progress.size and are_done_by(state.progress, state.project.tasks[id].after, state.now)
}

// Whether the task has work to do, and needs only its people and a working day. If it's booked,
// they've been reserved.
spec fn may_start(state: Board, id: TaskId) -> Bool {
  can_follow(state, id)
    and state.work[id] > 0
    and not state.project.tasks[id].is_early(state.now)
    and (state.due_since.has(id) or not state.project.tasks[id].is_booked())
}

spec fn Walk.has_queued(self, id: TaskId) -> Bool {
  @unblocked.has(id) or @diary.has(id) or @ready.has(id)
}

// Whether no task has been forgotten.
spec fn Walk.has_every_ready_task(self) -> Bool {
  every id in 0..@state.progress.size {
    if @state.is_ready(id) { @has_queued(id) }
  }
}

fn Walk.next_finish(self) -> Tick? {
  claim if result is none {
    every progress in @state.progress { progress is not :running(_) }
  }

  claim all_run_until(@state.progress, result else timeline.end_of_time)

  @running.peek()?.finish
}

fn Walk.finish_ending_tasks(edit self) {
  proved require @has_every_ready_task() and @state.is_before_handout()
  claim @has_every_ready_task() and @state.is_before_handout()

  while @next_finish() == @state.now {
    invariant @has_every_ready_task() and @state.is_before_handout()

    ending = @running.pop(is_sooner) else panic("a task is running")
    @state.finish(ending.id)
    @unblock_successors(ending.id)
  }
}

fn Walk.unblock_successors(edit self, finished: TaskId) {
  proved require finished < @state.progress.size
    and @state.progress[finished] is :done(slot)
    and slot.finish == @state.now
  proved require every id in 0..@state.progress.size {
    if @state.is_ready(id) {
      @has_queued(id) or @state.project.tasks[id].after.has(finished)
    }
  }

  claim @has_every_ready_task() and identical(@state, old @state)

  successors = @state.project.successors[finished]
  for id in successors {
    invariant identical(@state, old @state)
      and identical(@ready, old @ready)
      and identical(@diary, old @diary)
    invariant every other in 0..@state.progress.size {
      if @state.is_ready(other) { @has_queued(other) or _rest.has(other) }
    }

    if @state.is_unblocked(id, edit @checked[id]) { @unblocked.push(id) }
  }
}

// Milestones are passed before any people are handed out, so that a task doesn't lose its turn by
// coming after one.
fn Walk.queue_unblocked_tasks(edit self) {
  proved require @has_every_ready_task() and @state.is_before_handout()
  claim @has_every_ready_task() and @unblocked.is_empty() and @state.is_before_handout()

  while @unblocked.pop() is some(id) {
    invariant @has_every_ready_task() and @state.is_before_handout()

    if @state.work[id] == 0 {
      @state.pass_milestone(id)
      @unblock_successors(id)
    } else if @state.project.tasks[id].booking() is some(day) {
      if @state.now <= timeline.start_of(day) {
        @diary.add(id, day)
      } else {
        @state.reserve(id)
        @queue(id)
      }
    } else {
      @queue(id)
    }
  }
}

fn Walk.queue(edit self, id: TaskId) {
  proved require may_start(@state, id)

  @ready.add(id)
  @waits.ready_at[id] = @state.now
}

// The tasks that are booked for this morning go first, even ahead of those that have missed their
// dates. One that lacks people has to queue for them.
fn Walk.keep_bookings(edit self) {
  proved require @has_every_ready_task() and @unblocked.is_empty() and @state.is_before_handout()
  claim if succeeds { @has_every_ready_task() and @unblocked.is_empty() }

  while @diary.take_due(@state.now) is some(id) {
    invariant @has_every_ready_task() and @unblocked.is_empty() and @state.is_before_handout()

    @state.reserve(id)
    if @state.can_start(id) { @start(id) } else { @queue(id) }
  }
}

// It's inline only for speed, to save a call for each task.
inline fn Walk.start(edit self, id: TaskId) {
  proved require may_start(@state, id) and @state.is_open_to(id)

  finish = @state.start(id)
  @running.push(Ending { finish, id }, is_sooner)
}

// Starts every ready task that can start now, each in its turn. `next_up` is room for the first
// task of each queue that may yet start. It's left empty, and only kept to save allocating it
// again.
fn Walk.start_ready_tasks(edit self, edit next_up: Heap<TaskId>) {
  proved require @has_every_ready_task() and @unblocked.is_empty()
  claim @unblocked.is_empty()
  claim if succeeds { @has_every_ready_task() and @has_started_all() }

  for at, kind in @ready.kinds {
    invariant every seen in @ready.kinds[..at] { @has_offered(seen, next_up.items()) }

    @offer(kind, edit next_up)
  }

  while next_up.pop((a, b) => @state.project.goes_first(a, b)) is some(first) {
    invariant @has_every_ready_task() and @unblocked.is_empty()
    invariant every kind in 0..@state.work.size { @has_offered(kind, next_up.items()) }

    kind = @state.project.kind_of[first]
    if @state.can_start(kind) {
      @start_first(kind)
      @offer(kind, edit next_up)
    }
  }

  proof board.kinds_wait_together(@state)
  prove @has_started_all()
  @ready.tidy()
}

fn Walk.offer(self, kind: Kind, edit next_up: Heap<TaskId>) {
  claim @has_offered(kind, next_up.items())
  claim every id in (old next_up).items() { next_up.items().has(id) }

  if @state.can_start(kind) and @ready.first(kind) is some(id) {
    next_up.push(id, (a, b) => @state.project.goes_first(a, b))
  }
}

fn Walk.start_first(edit self, kind: Kind) {
  proved require @has_every_ready_task() and @unblocked.is_empty() and @state.is_open_to(kind)
  claim @unblocked.is_empty() and identical(@state.project, old @state.project)
  claim if succeeds { @has_every_ready_task() }
  claim every id: TaskId {
    if @ready.has(id) { (old @ready).has(id) }
  }

  claim every id: TaskId {
    if @state.is_open_to(id) { (old @state).is_open_to(id) }
  }

  id = @ready.take_first(kind)
  @start(id)
  @waits.end(id, kind)
}

// Whether a task of this kind is next up, if one is ready and could start.
spec fn Walk.has_offered(self, kind: Int, next_up: [TaskId]) -> Bool {
  kind_of = @state.project.kind_of
  not @state.is_open_to(kind)
    or (every id in 0..kind_of.size { not (@ready.has(id) and kind_of[id] == kind) })
    or any id in next_up { kind_of.get(id) == kind }
}

spec fn Walk.has_started_all(self) -> Bool {
  every id in 0..@state.work.size { not (@ready.has(id) and @state.is_open_to(id)) }
}

// Notes why each queue has to wait. If for some it's a day off, returns the start of tomorrow, when
// they should be tried again.
fn Walk.note_waits(edit self) -> Tick? {
  proved require @has_started_all()
  claim identical(self, Walk { ..old self, waits: @waits })
  claim if succeeds {
    every id in 0..@state.work.size {
      if @ready.has(id) { is_stuck(@state, id, result) }
    }
  }

  if @ready.kinds.is_empty() { return none }
  today = Day.of(@state.now / ticks_per_day) else fail OutOfDates {}

  var retry_at: Tick? = none
  for at, kind in @ready.kinds {
    invariant retry_at is none or retry_at == (today + 1) * ticks_per_day
    invariant every seen in @ready.kinds[..at] {
      retry_at is not none or @state.project.tasks[seen].calendar.works_on(today)
    }

    if not @state.project.tasks[kind].calendar.works_on(today) {
      retry_at = (today + 1) * ticks_per_day
    } else if @state.short_crew(kind) is some(crew) {
      @waits.last_short[kind] = Shortage { crew, at: @state.now }
    }
  }

  retry_at
}

// Whether the task lacks people, or else has no working time before it's tried again.
spec fn is_stuck(state: Board, id: TaskId, retry_at: Tick?) -> Bool {
  if retry_at is some(tick) { state.must_wait(id, tick) } else { not state.has_people_for(id) }
}

data Shortage { crew: CrewId, at: Tick }

// A shortage is noted once for a whole queue, and counts for the tasks that were in it then.
data Waits {
  last_short: List<Shortage?>,  // At each kind's position.
  ready_at: List<Tick>,         // For each task.
  waited_for: List<CrewId?>,    // For each task that has started.
}

fn Waits.new(task_count: Size) -> Waits {
  Waits {
    last_short: List.filled(task_count, none),
    ready_at: List.filled(task_count, 0),
    waited_for: List.filled(task_count, none),
  }
}

fn Waits.end(edit self, id: TaskId, kind: Kind) {
  if @last_short[kind] is some(shortage) and @ready_at[id] <= shortage.at {
    @waited_for[id] = shortage.crew
  }
}

fn earlier_of(a: Tick?, b: Tick?) -> Tick? {
  if a is some(first) and b is some(second) { min(first, second) } else { a else b }
}
