// One whole trial: its draws, its schedule, its last day and the tasks that held it up.
import ./blame
import ./drivers
import ./luck { Luck }
import ./plan { Plan, Task, TaskId }
import ./rules
import ./schedule { Schedule }
import ./timeline { Day, Span, ticks_per_day }

// A count of trials, or the number of one of them.
pub type Trials = Int where it >= 1

pub data Trial { drawn: Luck, played: Schedule, driving: List<TaskId>, last_day: Day }

pub fn play_trial(project: Plan, seed: Int, number: Trials) -> Trial {
  claim if succeeds { result.drawn == luck.draw(project, seed, number) }
  claim if succeeds { result.keeps_rules(project) }
  claim if succeeds { result.follows_progress(project) }
  claim if succeeds { result.follows_bookings(project) }
  claim if succeeds { result.has_right_last_day(project) }
  claim if succeeds { result.has_right_drivers(project) }

  drawn = luck.draw(project, seed, number)
  played = schedule.play(project, drawn.work)
  proof rules.milestones_follow_work(project, drawn.work, played.slots, played.finish())
  proof rules.holds_begin_when_due(project.tasks, played.slots, played.holds)
  driving = drivers.find(project, played)
  last_day = project.last_day(played.finish())
  Trial { drawn, played, driving, last_day }
}

// Whether each task got just its work, within its crews, and never waited for no reason.
pub spec fn Trial.keeps_rules(self, project: Plan) -> Bool {
  rules.is_sound(project, @drawn.work, @played.slots)
    and rules.is_prompt(project, @drawn.work, @played.slots)
}

// Whether each task was played from as far as it had got.
pub spec fn Trial.follows_progress(self, project: Plan) -> Bool {
  morning = timeline.start_of(project.first_day)
  @played.slots.size == project.tasks.size
    and @drawn.work.size == project.tasks.size
    and every id, task in project.tasks {
      (slot, work) = (@played.slots[id], @drawn.work[id])
      match task.stage {
        // Finished work stays finished: it gets no time, no delay and no blame, and so has nobody.
        :finished(_) => work == 0 and slot.start == slot.finish == morning and not @driving.has(id)

        // A task under way has its people from the first morning, and works on every one of its
        // working days from then until it's done.
        :under_way(left) => slot.start == morning
          and task.calendar.work_between(slot.start, slot.finish) == work
          and (left.high == 0 or work > 0)

        // Of the rest, only a milestone can be done without its people and one of its working days.
        :not_started => task.estimate.high == 0
          or (slot.start < slot.finish and task.calendar.works_at(slot.start))
      }
    }
}

// A booked task that hasn't started never starts before its date. It starts that very morning,
// unless a predecessor isn't done or too few people are left for it. And no task that isn't booked
// starts with people whom a due task needs.
pub spec fn Trial.follows_bookings(self, project: Plan) -> Bool {
  slots = @played.slots
  slots.size == project.tasks.size
    and rules.keeps_reservations(project, slots)
    and every id, task in project.tasks {
      if task.stage is :not_started and task.booked is some(day) {
        morning = day * ticks_per_day
        slots[id].start >= morning
          and (slots[id].start == morning or was_blocked(project, slots, task, morning))
      }
    }
}

// Whether a predecessor was unfinished at that moment, or other tasks left it too few of a crew.
spec fn was_blocked(project: Plan, slots: [Span], task: Task, tick: Int) -> Bool {
  (any earlier in task.after { earlier < slots.size and slots[earlier].finish > tick })
    or any crew, people in task.needs {
      crew < project.crews.size
        and rules.people_busy(project.tasks, slots, crew, tick) + people
          > project.crews[crew].people
    }
}

// If every task is finished, so is the plan, on the latest of their dates. Otherwise, no work is
// left over after the last day. And that day is no later than it has to be: it's the plan's first,
// or some task works on it.
pub spec fn Trial.has_right_last_day(self, project: Plan) -> Bool {
  if project.is_finished() { return project.is_latest_finish(@last_day) }
  @last_day >= project.first_day
    and (every slot in @played.slots { slot.finish <= (@last_day + 1) * ticks_per_day })
    and (@last_day == project.first_day or any id, slot in @played.slots {
      slot.start < slot.finish
        and (slot.finish - 1) / ticks_per_day == @last_day
        and id < project.tasks.size
        and project.tasks[id].calendar.works_on(@last_day)
    })
}

// Blame follows its rule, and goes by holds in which a task has its people from when it fell due.
pub spec fn Trial.has_right_drivers(self, project: Plan) -> Bool {
  rules.are_holds(project.tasks, @played.slots, @played.holds)
    and blame.are_drivers(project, @played, @driving)
}
