// Why the board's count of reserved people is that of the tasks that are due, at every moment.
part of board

// Changing one task's progress changes the total by that task's share.
proof fn changing_one_reservation(
  tasks: [Task],
  progress: [Progress],
  due_since: DueSince,
  id: TaskId,
  next: Progress,
) {
  require id < tasks.size and tasks.size == progress.size

  spec changed = progress.with_item_at(id, next)
  claim every crew: CrewId {
    every tick: Int {
      reserved_at(tasks, changed, due_since, crew, tick)
          - people_reserved_for(tasks[id], next.slot(), due_since.get(id), crew, tick)
        == reserved_at(tasks, progress, due_since, crew, tick)
          - people_reserved_for(tasks[id], progress[id].slot(), due_since.get(id), crew, tick)
    }
  } by {
    sum_differs_at(
      range_list(0, tasks.size),
      id,
      at => people_reserved_for(tasks[at], changed[at].slot(), due_since.get(at), crew, tick),
      at => people_reserved_for(tasks[at], progress[at].slot(), due_since.get(at), crew, tick),
    )
  }
}

// A task that falls due adds its people from then on, and changes nothing before.
proof fn falling_due(
  tasks: [Task],
  progress: [Progress],
  before: DueSince,
  after: DueSince,
  id: TaskId,
  now: Tick,
) {
  require id < tasks.size and tasks.size == progress.size and progress[id] is :waiting
  require not before.has(id) and after.get(id) == now
  require every other: TaskId { other == id or after.get(other) == before.get(other) }
  claim every crew: CrewId {
    every tick: Int {
      reserved_at(tasks, progress, after, crew, tick)
        == reserved_at(tasks, progress, before, crew, tick)
          + if tick >= now { tasks[id].needs.get(crew) else 0 } else { 0 }
    }
  } by {
    sum_differs_at(
      range_list(0, tasks.size),
      id,
      at => people_reserved_for(tasks[at], progress[at].slot(), after.get(at), crew, tick),
      at => people_reserved_for(tasks[at], progress[at].slot(), before.get(at), crew, tick),
    )
  }
}

// Time alone changes no reservation.
proof fn reservations_stay(state: Board) {
  claim every crew in 0..state.free.size {
    every tick: Int {
      if tick >= state.now {
        reserved_at(state.project.tasks, state.progress, state.due_since, crew, tick)
          == state.reserved[crew]
      }
    }
  } by {
    sum_same(
      range_list(0, state.progress.size),
      id => people_reserved_for(
        state.project.tasks[id],
        state.progress[id].slot(),
        state.due_since.get(id),
        crew,
        tick,
      ),
      id => people_reserved_for(
        state.project.tasks[id],
        state.progress[id].slot(),
        state.due_since.get(id),
        crew,
        state.now,
      ),
    )
  }
}

// Nobody is reserved unless some task that has fallen due is still waiting.
proof fn reserved_is_for_due_tasks(state: Board) {
  claim if (every id, _ in state.due_since { state.progress[id] is not :waiting }) {
    every people in state.reserved { people == 0 }
  }
}

// Once all are done, the times that the board noted agree with what it means to be due.
proof fn due_since_is_exact(state: Board, slots: [Slot]) {
  require slots.size == state.progress.size
  require every id, slot in slots { state.progress[id] == :done(slot) }
  claim every id, slot in slots {
    every tick: Int {
      was_due(state.project.tasks, slots, id, tick)
        == (state.due_since.get(id) is some(since) and since <= tick < slot.start)
    }
  }
}
