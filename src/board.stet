// The state of one trial: what has started, what's done and who is free. The rules that every
// schedule must keep are claims of this type, so they hold whichever tasks the scheduler picks.
// rules.stet says what they come to once every task is done.
part board_terms, proofs/board

import ./plan { CrewId, People, Plan, Task, TaskId, is_loop }
import ./rules {
  are_holds, fits_work, is_prompt, is_sound, keeps_reservations, people_at, people_busy,
  people_reserved, was_due,
}
import ./timeline { Day, Span, Tick, ticks_per_day }

pub type Progress = waiting | running(Span) | done(Span)

// When each booked task fell due, if it has. It stays here once it has started.
pub type DueSince = Map<TaskId, Tick>

pub type Board {
  pub readonly project: read Plan,
  pub readonly work: [Size],              // For each task.
  pub readonly progress: List<Progress>,  // For each task.
  pub readonly free: List<Int>,           // For each crew.
  pub readonly due_since: DueSince,
  pub readonly reserved: List<i128>,  // For each crew. It can be more than the crew has.
  pub readonly now: Tick,
}
  claim @project.allows(@work) and @progress.size == @project.tasks.size
  claim @free.size == @project.crews.size and @reserved.size == @free.size
  claim @now >= timeline.start_of(@project.first_day)
  claim every state in @progress {
    if state is :done(slot) { slot.finish <= @now }
  }

  claim all_run_until(@progress, @now)
  claim every state in @progress {
    if state.slot() is some(slot) { slot.start <= @now }
  }

  // No task starts before the plan does.
  claim every state in @progress {
    if state.slot() is some(slot) { slot.start >= timeline.start_of(@project.first_day) }
  }

  // What was begun before the plan's first morning doesn't wait for anything.
  claim every id, task in @project.tasks {
    task.stage is :not_started
      or @progress[id].slot()?.start == timeline.start_of(@project.first_day)
  }

  // No task starts before its predecessors finish.
  claim every id, task in @project.tasks {
    if @progress[id].slot() is some(slot) { are_done_by(@progress, task.after, slot.start) }
  }

  // Nor before the date that it's booked for.
  claim every id, task in @project.tasks {
    if @progress[id].slot() is some(slot) { not task.is_early(slot.start) }
  }

  // A task that has no work is passed as soon as its predecessors are done.
  claim every id, task in @project.tasks {
    if @work[id] == 0 and @progress[id].slot() is some(slot) {
      slot.start == timeline.start_of(@project.first_day)
        or is_one_done_at(@progress, task.after, slot.start)
    }
  }

  // A task gets just the working time that it needs.
  claim every id, task in @project.tasks {
    if @progress[id].slot() is some(slot) { fits_work(task, slot, @work[id]) }
  }

  // Everyone is either free or on a running task.
  claim every crew in 0..@free.size {
    @free[crew] >= 0
      and @free[crew] + busy_now(@project.tasks, @progress, crew) == @project.crews[crew].people
  }

  // At no time, past or future, are more of a crew busy than it has.
  claim every crew in 0..@free.size {
    every tick: Int {
      busy_at(@project.tasks, @progress, crew, tick) <= @project.crews[crew].people
    }
  }

  // A booked task falls due as soon as its date has come and its predecessors are done.
  claim every id, since in @due_since {
    id < @progress.size
      and @project.tasks[id].is_booked()
      and not @project.tasks[id].is_early(since)
      and are_done_by(@progress, @project.tasks[id].after, since)
      and since <= (@progress[id].slot()?.start else @now)
  }

  claim every id, task in @project.tasks {
    if task.is_booked() {
      (@due_since.has(id) or @progress[id] is :waiting)
        and every tick in 0..(@due_since.get(id) else @now) {
          task.is_early(tick) or not are_done_by(@progress, task.after, tick)
        }
    }
  }

  // People are reserved for just the tasks that are due.
  claim every crew in 0..@free.size {
    @reserved[crew] >= 0
      and @reserved[crew] == reserved_at(@project.tasks, @progress, @due_since, crew, @now)
  }

  // No task that isn't booked has started with people whom a due task needed.
  claim every id in 0..@progress.size { has_left_enough(@project, @progress, @due_since, id) }

  // No task has ever been kept waiting when it could have started.
  claim every id in 0..@progress.size {
    every tick in timeline.start_of(@project.first_day)..(@progress[id].slot()?.start else @now) {
      @work[id] == 0 or had_to_wait(@project, @progress, @due_since, id, tick)
    }
  }

// Returns the board on the first morning. Finished tasks are done by then, having taken no time,
// and those under way have their people before any are handed out, even on a day off.
pub fn Board.new(project: Plan, work: [Size]) -> Board {
  proved require project.allows(work)
  claim if succeeds {
    identical(result.project, project)
      and result.work == work
      and result.now == timeline.start_of(project.first_day)
      and result.is_before_handout()
  }

  now = timeline.start_of(project.first_day)
  var progress = List.filled(project.tasks.size, Progress.waiting)
  var free = project.crews.map(crew => Int(crew.people))
  for id, task in project.tasks {
    invariant progress.size == work.size and free.size == project.crews.size
    invariant every at, state in progress {
      if at < id { is_first_state(project, work, at, state) } else { state is :waiting }
    }

    invariant every crew in 0..free.size {
      free[crew] + busy_now(project.tasks, progress, crew) == project.crews[crew].people
    }

    if task.stage is :not_started { continue }
    slot = Span { start: now, finish: task.calendar.finish(now, work[id]) }
    state: Progress = if work[id] == 0 { :done(slot) } else { :running(slot) }
    proof changing_one_task(project.tasks, progress, id, state)
    if state is :running(_) { add_people(edit free, task, people => -people) }
    progress[id] = state
  }

  proof first_states_fit_crews(project, work, progress)
  reserved = List.filled(free.size, i128(0))
  Board { project, work, progress, free, due_since: Map(), reserved, now }
}

// Moves `checked` past the task's predecessors that are done, and returns whether they all are.
pub fn Board.is_unblocked(self, id: TaskId, edit checked: Size) -> Bool {
  proved require @are_first_done(id, checked)
  claim @are_first_done(id, checked)
  claim result == are_done_by(@progress, @project.tasks[id].after, @now)

  after = @project.tasks[id].after
  while checked < after.size and @progress[after[checked]] is :done(_) { checked += 1 }

  checked == after.size
}

// Returns the first of the task's crews that has too few people free, if any has. Only a booked
// task may take those who are reserved. This and `can_start` are inline only for speed: as calls,
// they add up to a quarter to the work of a plan that has many queues.
pub inline fn Board.short_crew(self, id: TaskId) -> CrewId? {
  claim (result is none) == @has_people_for(id)

  proof reserved_is_for_due_tasks(self)
  task = @project.tasks[id]

  // This is the walk's inner loop, so a plan with no bookings never looks at `reserved`.
  if @due_since.is_empty() or task.is_booked() {
    for crew, people in task.needs {
      if people > @free[crew] { return crew }
    }
  } else {
    for crew, people in task.needs {
      if people + @reserved[crew] > @free[crew] { return crew }
    }
  }

  none
}

// Whether it's one of the task's working days, and its people are free.
pub inline fn Board.can_start(self, id: TaskId) -> Bool {
  claim result == @is_open_to(id)

  @short_crew(id) is none
    and Day.of(@now / ticks_per_day) is some(today)
    and @project.tasks[id].calendar.works_on(today)
}

// Reserves the people that a booked task needs, from now until it starts.
pub fn Board.reserve(edit self, id: TaskId) {
  require not @due_since.has(id)
  proved require id < @progress.size and @project.tasks[id].is_booked()
  proved require are_done_by(@progress, @project.tasks[id].after, @now)
  proved require not @project.tasks[id].is_early(@now) and @is_before_handout()
  claim identical(self, Board { ..old self, due_since: @due_since, reserved: @reserved })
  claim every other: TaskId {
    @due_since.has(other) == ((old @due_since).has(other) or other == id)
  }

  spec before = @due_since
  add_people(edit @reserved, @project.tasks[id], people => i128(people))
  @due_since[id] = @now
  proof falling_due(@project.tasks, @progress, before, @due_since, id, @now)
}

// Hands a task its people, and returns when it will finish.
pub fn Board.start(edit self, id: TaskId) -> Tick {
  require id < @progress.size and @progress[id] is :waiting
  proved require are_done_by(@progress, @project.tasks[id].after, @now) and @has_people_for(id)
  proved require @work[id] > 0 and @project.tasks[id].calendar.works_at(@now)
  proved require not @project.tasks[id].is_early(@now)
  proved require @due_since.has(id) or not @project.tasks[id].is_booked()
  claim if succeeds {
    @has_moved(old self, id, :running(Span { start: @now, finish: result }))
  }

  claim if fails { identical(self, old self) }
  claim every crew, people in @free {
    people <= (old @free)[crew]
      and people - @reserved[crew] <= (old @free)[crew] - (old @reserved)[crew]
  }

  task = @project.tasks[id]
  slot = Span { start: @now, finish: task.calendar.finish(@now, @work[id]) }
  proof changing_one_task(@project.tasks, @progress, id, :running(slot))
  proof changing_one_reservation(@project.tasks, @progress, @due_since, id, :running(slot))
  proof only_running_tasks_remain(@project.tasks, @progress, @now)
  add_people(edit @free, task, people => -people)
  if task.is_booked() { add_people(edit @reserved, task, people => -i128(people)) }
  @progress[id] = :running(slot)
  slot.finish
}

// Takes back a task's people.
pub fn Board.finish(edit self, id: TaskId) {
  proved require id < @progress.size
    and @progress[id] is :running(current)
    and current.finish <= @now
  claim (old @progress)[id] is :running(ended) and @has_moved(old self, id, :done(ended))

  :running(slot) = @progress[id] else panic("only a running task can finish")
  proof changing_one_task(@project.tasks, @progress, id, :done(slot))
  proof changing_one_reservation(@project.tasks, @progress, @due_since, id, :done(slot))
  add_people(edit @free, @project.tasks[id], people => Int(people))
  @progress[id] = :done(slot)
}

// Marks a task that has no work as done. It needs neither people nor a working day.
pub fn Board.pass_milestone(edit self, id: TaskId) {
  require id < @progress.size and @progress[id] is :waiting
  proved require are_done_by(@progress, @project.tasks[id].after, @now) and @work[id] == 0
  proved require @is_first_chance(id)
  claim @has_moved(old self, id, :done(Span { start: @now, finish: @now }))

  slot = Span { start: @now, finish: @now }
  proof changing_one_task(@project.tasks, @progress, id, :done(slot))
  proof changing_one_reservation(@project.tasks, @progress, @due_since, id, :done(slot))
  prove not @due_since.has(id)
  @progress[id] = :done(slot)
}

pub fn Board.advance_to(edit self, tick: Tick) {
  require tick > @now
  proved require all_run_until(@progress, tick)
  proved require every id in 0..@progress.size {
    if @is_ready(id) { @must_wait(id, tick) }
  }

  proved require every id, task in @project.tasks {
    if @is_ready(id) and task.is_booked() { @due_since.has(id) or task.is_early(tick - 1) }
  }

  // Only a finish can make a task ready, and time alone can't.
  claim every id: TaskId { @is_ready(id) == (old self).is_ready(id) }
  claim identical(self, Board { ..old self, now: tick }) and @is_before_handout()

  proof running_tasks_stay(@project.tasks, @progress, @now, tick)
  proof reservations_stay(self)
  @now = tick
}

// Returns when each task ran, once all of them are done.
pub fn Board.slots(self) -> List<Span> {
  proved require every state in @progress { state is :done(_) }
  claim is_sound(@project, @work, result) and is_prompt(@project, @work, result)
  claim keeps_reservations(@project, result) and @is_done_in(result)

  var slots = List<Span>()
  slots.reserve(@progress.size)
  for at, state in @progress {
    invariant slots.size == at and every id in 0..at { @progress[id] == :done(slots[id]) }

    :done(slot) = state else panic("every task of a plan that was accepted gets its turn")
    slots.push(slot)
  }

  proof counts_match_slots(self, slots)
  slots
}

// Returns the same slots, but with each booked task's from when it fell due.
pub fn Board.holds(self, slots: [Span]) -> List<Span> {
  proved require @is_done_in(slots)
  claim are_holds(@project.tasks, slots, result)

  proof due_since_is_exact(self, slots)
  var holds = copy slots
  for id, since in @due_since {
    invariant holds.size == slots.size and every other, hold in holds {
      hold.finish == slots[other].finish
        and hold.start
          == if _rest.has(other) {
            slots[other].start
          } else {
            @due_since.get(other) else slots[other].start
          }
    }

    holds[id].start = since
  }

  holds
}

// Adds `change(people)` to the count of each crew that the task needs. Only the count of reserved
// people needs an i128, and the walk is up to a fifth slower if that of free people has one too.
fn add_people<N: Addable>(edit counts: [N], task: Task, change: fn(People) -> N) {
  claim every crew in 0..counts.size {
    counts[crew] == (old counts)[crew] + (task.needs.get(crew).map(change) else 0)
  }

  for needed, people in task.needs {
    invariant every crew in 0..counts.size {
      counts[crew]
        == (old counts)[crew]
          + if _rest.has(crew) { 0 } else { task.needs.get(crew).map(change) else 0 }
    }

    counts[needed] += change(people)
  }
}
