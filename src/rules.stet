// The rules that a finished schedule keeps. They see only its slots, and not how it was played.
// This is only for claims.
//
// People are *busy* on a task during its *slot*, from its start to its finish. They're *reserved*
// for a booked task while it's *due*. A task's *hold* covers both.
import ./plan { CrewId, Plan, Task, TaskId, is_loop }
import ./timeline { Span }

// Whether each task starts no sooner than it may and gets just its work, and no crew ever has more
// people busy than it has.
pub spec fn is_sound(project: Plan, work: [Size], slots: [Span]) -> Bool {
  slots.size == project.tasks.size
    and work.size == project.tasks.size
    and (every slot in slots { slot.start >= timeline.start_of(project.first_day) })
    and (every id, task in project.tasks {
      every earlier in task.after {
        earlier < slots.size and slots[earlier].finish <= slots[id].start
      }
    })
    and (every id, task in project.tasks {
      task.stage is :not_started or slots[id].start == timeline.start_of(project.first_day)
    })
    and (every id, task in project.tasks { not task.is_early(slots[id].start) })
    and (every id, task in project.tasks { fits_work(task, slots[id], work[id]) })
    and (every id, task in project.tasks {
      if work[id] == 0 and slots[id].start > timeline.start_of(project.first_day) {
        any earlier in task.after { slots.get(earlier)?.finish == slots[id].start }
      }
    })
    and every id, crew in project.crews {
      every tick: Int { people_busy(project.tasks, slots, id, tick) <= crew.people }
    }
}

// Whether the slot has just this much working time, and no days off at either end. Only a task
// that's under way may have its people before its first working day.
pub spec fn fits_work(task: Task, slot: Span, work: Int) -> Bool {
  if work == 0 { return slot.start == slot.finish }
  slot.start < slot.finish
    and task.calendar.work_between(slot.start, slot.finish) == work
    and (task.is_under_way() or task.calendar.works_at(slot.start))
    and task.calendar.works_at(slot.finish - 1)
}

// Whether a task only ever waits for a working day, its booked date, a predecessor or people. To
// one that isn't booked, those whom the due tasks need aren't free.
pub spec fn is_prompt(project: Plan, work: [Size], slots: [Span]) -> Bool {
  slots.size == project.tasks.size and work.size == slots.size and every id, task in project.tasks {
    every tick in timeline.start_of(project.first_day)..slots[id].start {
      work[id] == 0
        or not task.calendar.works_at(tick)
        or task.is_early(tick)
        or (any earlier in task.after { earlier < slots.size and slots[earlier].finish > tick })
        or any crew, people in task.needs {
          crew < project.crews.size
            and people_busy(project.tasks, slots, crew, tick)
                + (if task.is_booked() {
                  0
                } else {
                  people_reserved(project.tasks, slots, crew, tick)
                })
                + people
              > project.crews[crew].people
        }
    }
  }
}

// Whether each task that isn't booked left enough of its crews for all the tasks that were due.
pub spec fn keeps_reservations(project: Plan, slots: [Span]) -> Bool {
  slots.size == project.tasks.size and every id, task in project.tasks {
    if task.stage is :not_started and task.booked is none and slots[id].start < slots[id].finish {
      every crew, _ in task.needs {
        crew < project.crews.size
          and people_busy(project.tasks, slots, crew, slots[id].start)
              + people_reserved(project.tasks, slots, crew, slots[id].start)
            <= project.crews[crew].people
      }
    }
  }
}

// A booked task is due from the morning of its date, or from when its predecessors finish if that's
// later, until it starts.
pub spec fn was_due(tasks: [Task], slots: [Span], id: Int, tick: Int) -> Bool {
  0 <= id < min(tasks.size, slots.size)
    and tasks[id].stage is :not_started
    and tasks[id].booked is some(day)
    and timeline.start_of(day) <= tick < slots[id].start
    and every earlier in tasks[id].after { earlier < slots.size and slots[earlier].finish <= tick }
}

// Whether each hold is the task's slot, together with just the time before it that the task was
// due.
pub spec fn are_holds(tasks: [Task], slots: [Span], holds: [Span]) -> Bool {
  holds.size == slots.size and every id, hold in holds {
    hold.start <= slots[id].start and hold.finish == slots[id].finish and every tick: Int {
      (hold.start <= tick < slots[id].start) == was_due(tasks, slots, id, tick)
    }
  }
}

pub spec fn people_reserved(tasks: [Task], slots: [Span], crew: CrewId, tick: Int) -> Int {
  range_list(0, tasks.size)
    .sum(id => if was_due(tasks, slots, id, tick) { tasks[id].needs.get(crew) else 0 } else { 0 })
}

// How many of a crew the tasks have at some time. If the spans are holds and not slots, those who
// are reserved count as busy.
pub spec fn people_busy(tasks: [Task], spans: [Span], crew: CrewId, tick: Int) -> Int {
  range_list(0, tasks.size).sum(id => people_at(tasks[id], spans.get(id), crew, tick))
}

// How many of a crew a task has at some time, if it has them during this span.
pub spec fn people_at(task: Task, span: Span?, crew: CrewId, tick: Int) -> Int {
  if span is some(known) and known.start <= tick < known.finish {
    task.needs.get(crew) else 0
  } else {
    0
  }
}

// If only milestones finished at some time after the start, each would be after another of them.
pub proof fn milestones_follow_work(project: Plan, work: [Size], slots: [Span], tick: Int) {
  require is_sound(project, work, slots)
  claim if tick > timeline.start_of(project.first_day)
      and (any slot in slots { slot.finish == tick }) {
    any slot in slots { slot.start < slot.finish and slot.finish == tick }
  }

  spec ids = List.filled_by(slots.size, id => TaskId(id)).filter(id => slots[id].finish == tick)
  prove every id in 0..slots.size { ids.has(id) == (slots[id].finish == tick) }
  prove not is_loop(project.tasks, ids)
}

// A hold is just the task's slot, or else the task was due when it began.
pub proof fn holds_begin_when_due(tasks: [Task], slots: [Span], holds: [Span]) {
  require slots.size == tasks.size and are_holds(tasks, slots, holds)
  claim every id, hold in holds { hold == slots[id] or was_due(tasks, slots, id, hold.start) }
}
