// Plays a plan many times, and counts what happened.
import parallel
import ./drivers
import ./finishes { Finishes }
import ./luck { Luck }
import ./plan { Plan, TaskId }
import ./schedule { Schedule }
import ./timeline { Day, finish_day }
import ./board

// A count of trials, or the number of one of them.
pub type Trials = Int where it >= 1

pub data Trial { drawn: Luck, played: Schedule, driving: List<TaskId>, last_day: Day }

pub fn play_trial(project: Plan, seed: Int, number: Trials) -> Trial {
  claim if succeeds {
    board.is_sound(project, result.drawn.work, result.played.slots)
  }

  claim if succeeds { result.drawn == luck.draw(project, seed, number) }

  // No work is left over after the day that a trial is said to finish.
  claim if succeeds {
    every slot in result.played.slots {
      slot.finish <= (result.last_day + 1) * timeline.ticks_per_day
    }
  }

  // And that day is no later than it has to be: it's the plan's first, or some task works on it.
  claim if succeeds {
    result.last_day == project.first_day or any id, slot in result.played.slots {
      slot.start < slot.finish
        and (slot.finish - 1) / timeline.ticks_per_day == result.last_day
        and project.tasks[id].calendar.works_on(result.last_day)
    }
  }

  claim if succeeds { result.last_day >= project.first_day }

  drawn = luck.draw(project, seed, number)
  played = schedule.play(project, drawn.work)
  proof board.milestones_follow_work(project, drawn.work, played.slots, played.finish())
  driving = drivers.find(project, played)
  last_day = finish_day(played.finish(), project.first_day)
  Trial { drawn, played, driving, last_day }
}

// In how many trials a risk struck, and in how many of those it hit a task that held up the end.
pub data Strikes { struck: Int = 0, held_up: Int = 0 }

pub data Forecast {
  seed: Int,
  finishes: Finishes,
  likely_day: Day,         // The finish if every task takes its likely time, and no risk strikes.
  held_up: List<Int>,      // For each task, in how many trials it held up the end.
  strikes: List<Strikes>,  // For each risk.
}

pub fn Forecast.trials(self) -> Size { @finishes.days.size }

// The trials are shared among the cores in this many batches.
const batch_count = 64

pub fn run(project: Plan, seed: Int, trials: Trials) -> Forecast {
  empty = Tally {
    held_up: List.filled(project.tasks.size, 0),
    strikes: List.filled(project.risks.size, Strikes {}),
  }

  total = parallel.fold(
    trials,
    batch_count,
    empty,
    (edit tally, index) => tally.count(project, play_trial(project, seed, index + 1)),
    (edit tally, take later) => tally.merge(later),
  )
  likely = schedule.play(project, project.likely_work())
  Forecast {
    seed,
    finishes: Finishes.of(total.last_days),
    likely_day: finish_day(likely.finish(), project.first_day),
    held_up: total.held_up,
    strikes: total.strikes,
  }
}

type Tally { last_days: List<Day> = [], held_up: List<Int>, strikes: List<Strikes> }

fn Tally.count(edit self, project: Plan, trial: Trial) {
  @last_days.push(trial.last_day)
  for id in trial.driving { @held_up[id] += 1 }
  for at, risk in project.risks {
    delay = trial.drawn.delays[at] else continue
    @strikes[at].struck += 1
    if delay > 0 and trial.driving.any(id => risk.hits.has(id)) { @strikes[at].held_up += 1 }
  }
}

fn Tally.merge(edit self, later: Tally) {
  @last_days.extend(later.last_days)
  for id, count in later.held_up { @held_up[id] += count }
  for at, more in later.strikes {
    @strikes[at].struck += more.struck
    @strikes[at].held_up += more.held_up
  }
}
