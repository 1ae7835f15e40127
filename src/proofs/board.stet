// Why the board's counts of busy and reserved people are right at every moment, and why a finished
// board keeps the rules of a schedule.
part of board

// Whether this is the task's state on the first morning.
spec fn is_first_state(project: Plan, work: [Size], id: Int, state: Progress) -> Bool {
  task = project.tasks.get(id) else return false
  amount = work.get(id) else return false
  morning = timeline.start_of(project.first_day)
  match state {
    :waiting => task.stage is :not_started
    :running(slot) =>
      task.is_under_way() and amount > 0 and slot.start == morning and fits_work(task, slot, amount)
    :done(slot) =>
      task.stage is not :not_started and amount == 0 and slot.start == slot.finish == morning
  }
}

// Only the tasks under way have people at first, and the plan has enough for those.
proof fn first_states_fit_crews(project: Plan, work: [Size], progress: [Progress]) {
  require progress.size == project.tasks.size
  require every id, state in progress { is_first_state(project, work, id, state) }
  claim every id, crew in project.crews { busy_now(project.tasks, progress, id) <= crew.people }

  claim every crew: CrewId {
    every tick: Int {
      busy_at(project.tasks, progress, crew, tick) <= busy_now(project.tasks, progress, crew)
    }
  }
}

// Changing one task's progress changes each total by that task's share.
proof fn changing_one_task(tasks: [Task], progress: [Progress], id: TaskId, next: Progress) {
  require id < tasks.size and tasks.size == progress.size

  spec changed = progress.with_item_at(id, next)
  claim every crew: CrewId {
    busy_now(tasks, changed, crew) - people_if_running(tasks[id], next, crew)
      == busy_now(tasks, progress, crew) - people_if_running(tasks[id], progress[id], crew)
  } by {
    sum_differs_at(
      range_list(0, tasks.size),
      id,
      at => people_if_running(tasks[at], changed[at], crew),
      at => people_if_running(tasks[at], progress[at], crew),
    )
  }

  claim every crew: CrewId {
    every tick: Int {
      busy_at(tasks, changed, crew, tick) - people_at(tasks[id], next.slot(), crew, tick)
        == busy_at(tasks, progress, crew, tick)
          - people_at(tasks[id], progress[id].slot(), crew, tick)
    }
  }
}

// From now on, nobody is busy apart from those on the running tasks.
proof fn only_running_tasks_remain(tasks: [Task], progress: [Progress], now: Int) {
  require tasks.size == progress.size
  require every state in progress {
    if state is :done(slot) { slot.finish <= now }
  }

  claim every crew: CrewId {
    every tick: Int {
      if tick >= now {
        busy_at(tasks, progress, crew, tick) <= busy_now(tasks, progress, crew)
      }
    }
  }
}

// Until the next finish, everyone on a running task stays busy.
proof fn running_tasks_stay(tasks: [Task], progress: [Progress], now: Int, until: Int) {
  require tasks.size == progress.size and all_run_until(progress, until)
  require every state in progress {
    if state is :running(slot) { slot.start <= now }
  }

  claim every crew: CrewId {
    every tick in now..until {
      busy_at(tasks, progress, crew, tick) >= busy_now(tasks, progress, crew)
    }
  }
}

// Changing one task's progress changes the total by that task's share.
proof fn changing_one_reservation(
  tasks: [Task],
  progress: [Progress],
  due_since: DueSince,
  id: TaskId,
  next: Progress,
) {
  require id < tasks.size and tasks.size == progress.size

  spec changed = progress.with_item_at(id, next)
  claim every crew: CrewId {
    every tick: Int {
      reserved_at(tasks, changed, due_since, crew, tick)
          - people_reserved_for(tasks[id], next.slot(), due_since.get(id), crew, tick)
        == reserved_at(tasks, progress, due_since, crew, tick)
          - people_reserved_for(tasks[id], progress[id].slot(), due_since.get(id), crew, tick)
    }
  } by {
    sum_differs_at(
      range_list(0, tasks.size),
      id,
      at => people_reserved_for(tasks[at], changed[at].slot(), due_since.get(at), crew, tick),
      at => people_reserved_for(tasks[at], progress[at].slot(), due_since.get(at), crew, tick),
    )
  }
}

// A task that falls due adds its people from then on, and changes nothing before.
proof fn falling_due(
  tasks: [Task],
  progress: [Progress],
  before: DueSince,
  after: DueSince,
  id: TaskId,
  now: Tick,
) {
  require id < tasks.size and tasks.size == progress.size and progress[id] is :waiting
  require not before.has(id) and after.get(id) == now
  require every other: TaskId { other == id or after.get(other) == before.get(other) }
  claim every crew: CrewId {
    every tick: Int {
      reserved_at(tasks, progress, after, crew, tick)
        == reserved_at(tasks, progress, before, crew, tick)
          + if tick >= now { tasks[id].needs.get(crew) else 0 } else { 0 }
    }
  } by {
    sum_differs_at(
      range_list(0, tasks.size),
      id,
      at => people_reserved_for(tasks[at], progress[at].slot(), after.get(at), crew, tick),
      at => people_reserved_for(tasks[at], progress[at].slot(), before.get(at), crew, tick),
    )
  }
}

// Time alone changes no reservation.
proof fn reservations_stay(state: Board) {
  claim every crew in 0..state.free.size {
    every tick: Int {
      if tick >= state.now {
        reserved_at(state.project.tasks, state.progress, state.due_since, crew, tick)
          == state.reserved[crew]
      }
    }
  } by {
    sum_same(
      range_list(0, state.progress.size),
      id => people_reserved_for(
        state.project.tasks[id],
        state.progress[id].slot(),
        state.due_since.get(id),
        crew,
        tick,
      ),
      id => people_reserved_for(
        state.project.tasks[id],
        state.progress[id].slot(),
        state.due_since.get(id),
        crew,
        state.now,
      ),
    )
  }
}

// Nobody is reserved unless some task that has fallen due is still waiting.
proof fn reserved_is_for_due_tasks(state: Board) {
  claim if (every id, _ in state.due_since { state.progress[id] is not :waiting }) {
    every people in state.reserved { people == 0 }
  }
}

// Once all are done, the times that the board noted agree with what it means to be due.
proof fn due_since_is_exact(state: Board, slots: [Span]) {
  require state.is_done_in(slots)
  claim every id, slot in slots {
    every tick: Int {
      was_due(state.project.tasks, slots, id, tick)
        == (state.due_since.get(id) is some(since) and since <= tick < slot.start)
    }
  }
}

// The board's counts of busy and reserved people are also those of its slots.
proof fn counts_match_slots(state: Board, slots: [Span]) {
  require state.is_done_in(slots)

  spec tasks = state.project.tasks
  claim every crew in 0..state.free.size {
    every tick: Int {
      people_busy(tasks, slots, crew, tick) == busy_at(tasks, state.progress, crew, tick)
    }
  } by {
    sum_same(
      range_list(0, slots.size),
      id => people_at(tasks[id], slots.get(id), crew, tick),
      id => people_at(tasks[id], state.progress[id].slot(), crew, tick),
    )
  }

  claim every crew in 0..state.free.size {
    every tick: Int {
      people_reserved(tasks, slots, crew, tick)
        == reserved_at(tasks, state.progress, state.due_since, crew, tick)
    }
  } by {
    due_since_is_exact(state, slots)
    sum_same(
      range_list(0, slots.size),
      id => if was_due(tasks, slots, id, tick) { tasks[id].needs.get(crew) else 0 } else { 0 },
      id => people_reserved_for(
        tasks[id],
        state.progress[id].slot(),
        state.due_since.get(id),
        crew,
        tick,
      ),
    )
  }
}

// With nobody at work, any task can have its people. So if none is ready, any that were still
// waiting would each be waiting for another, and that would be a loop.
pub proof fn idle_means_finished(state: Board) {
  require every progress in state.progress { progress is not :running(_) }
  require every id in 0..state.progress.size {
    not (state.is_ready(id) and state.has_people_for(id))
  }

  claim every progress in state.progress { progress is :done(_) }

  prove every crew in 0..state.free.size {
    busy_now(state.project.tasks, state.progress, crew) == 0
  }

  prove every id, _ in state.due_since { state.has_people_for(id) }

  reserved_is_for_due_tasks(state)
  prove every id, progress in state.progress {
    progress is not :waiting or state.has_people_for(id)
  }

  spec ids = List
    .filled_by(state.progress.size, id => TaskId(id))
    .filter(id => state.progress[id] is :waiting)
  prove every id in 0..state.progress.size { ids.has(id) == (state.progress[id] is :waiting) }
  prove not is_loop(state.project.tasks, ids)
}

// What makes one task wait makes all of its kind wait.
pub proof fn kinds_wait_together(state: Board) {
  claim every id, kind in state.project.kind_of {
    state.has_people_for(id) == state.has_people_for(kind)
      and state.is_open_to(id) == state.is_open_to(kind)
  } by {
    prove plan.are_alike(state.project.tasks[id], state.project.tasks[kind])
    prove state.has_people_for(id) == state.has_people_for(kind)
  }
}
