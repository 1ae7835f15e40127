// Plays a plan many times, and counts what happened.
import bitset { BitSet }
import parallel
import ./finishes { Finishes }
import ./plan { Plan, Risk, Task, TaskId }
import ./schedule
import ./timeline { Day }
import ./trial { Trial, Trials, play_trial }

// In how many trials a risk struck, and in how many of those it hit a task that held up the end.
pub data Strikes { struck: Int = 0, held_up: Int = 0 }

// How often each thing happened, over some trials.
pub data Counts {
  held_up: List<Int>,      // For each task, in how many trials it held up the end.
  on_time: List<Int>,      // For each task, in how many trials it started on its booked morning.
  strikes: List<Strikes>,  // For each risk.
}

pub data Forecast {
  seed: Int,
  finishes: Finishes,
  likely_day: Day,  // The finish if every task takes its likely time, and no risk strikes.
  counts: Counts,
}

pub fn Forecast.trials(self) -> Size { @finishes.days.size }

// The trials are shared among the cores in this many batches.
const batch_count = 64

pub fn run(project: Plan, seed: Int, trials: Trials) -> Forecast {
  // Every trial is counted once, and nothing else is.
  claim if succeeds {
    (every index in 0..trials { trial_at(project, seed, index) is not none })
      and is_permutation(result.finishes.days, last_days(project, seed, 0, trials))
      and are_counts_right(project, seed, 0, trials, result.counts)
  }

  batches = parallel.filled_by(
    batch_count,
    batch => Tally.of(
      project,
      seed,
      trials_before(batch, trials),
      trials_before(batch + 1, trials),
    ),
  )
  prove every batch, tally in batches {
    tally.covers(project, seed, trials_before(batch, trials), trials_before(batch + 1, trials))
  }

  var total = Tally { counts: Counts.empty(project) }
  for batch, tally in batches {
    invariant total.covers(project, seed, 0, trials_before(batch, trials))

    spec (from, to) = (trials_before(batch, trials), trials_before(batch + 1, trials))
    prove range_list(0, to) == range_list(0, from) + range_list(from, to)
    prove last_days(project, seed, 0, to)
      == last_days(project, seed, 0, from) + last_days(project, seed, from, to)
    total.last_days.extend(tally.last_days)
    total.counts.add_all(tally.counts)
  }

  likely = schedule.play(project, project.likely_work())
  Forecast {
    seed,
    finishes: Finishes.of(total.last_days),
    likely_day: project.last_day(likely.finish()),
    counts: total.counts,
  }
}

// Returns how many of the trials are in the batches before this one.
fn trials_before(batch: Size, trials: Trials) -> Int {
  trials / batch_count * batch + min(batch, trials % batch_count)
}

// What a run of trials adds up to.
type Tally { last_days: List<Day> = [], counts: Counts }

fn Tally.of(project: Plan, seed: Int, from: Int, to: Int) -> Tally {
  require 0 <= from <= to
  claim if succeeds { result.covers(project, seed, from, to) }

  var tally = Tally { counts: Counts.empty(project) }
  for index in from..to {
    invariant tally.covers(project, seed, from, index)

    trial = play_trial(project, seed, index + 1)
    prove trial_at(project, seed, index) is some(same) and identical(same, trial)
    tally.last_days.push(trial.last_day)
    tally.counts.add_trial(project, trial)
  }

  tally
}

fn Counts.empty(project: Plan) -> Counts {
  Counts {
    held_up: List.filled(project.tasks.size, 0),
    on_time: List.filled(project.tasks.size, 0),
    strikes: List.filled(project.risks.size, Strikes {}),
  }
}

fn Counts.add_trial(edit self, project: Plan, trial: Trial) {
  require @strikes.size == project.risks.size and @on_time.size == project.tasks.size
  claim @held_up.size == old @held_up.size
    and @on_time.size == old @on_time.size
    and @strikes.size == old @strikes.size
  claim every id, count in @held_up { count == (old @held_up)[id] + trial.driving.count_of(id) }
  claim every id, task in project.tasks {
    @on_time[id] == (old @on_time)[id] + if was_on_time(trial, id, task) { 1 } else { 0 }
  }

  claim every at, risk in project.risks {
    @strikes[at].struck == (old @strikes)[at].struck + (if was_struck(trial, at) { 1 } else { 0 })
      and @strikes[at].held_up
        == (old @strikes)[at].held_up + if was_held_up_by(trial, at, risk) { 1 } else { 0 }
  }

  for id in trial.driving { @held_up[id] += 1 }
  for id, day in project.bookings {
    invariant @on_time.size == project.tasks.size and every other, task in project.tasks {
      @on_time[other]
        == (old @on_time)[other]
          + if was_on_time(trial, other, task) and not _rest.has(other) { 1 } else { 0 }
    }

    if trial.played.slots[id].start == timeline.start_of(day) { @on_time[id] += 1 }
  }

  driving = BitSet.of(trial.driving)
  for at, risk in project.risks {
    delay = trial.drawn.delays[at] else continue
    @strikes[at].struck += 1
    if delay > 0 and risk.hits.any(id => driving.has(id)) { @strikes[at].held_up += 1 }
  }
}

fn Counts.add_all(edit self, later: Counts) {
  require later.held_up.size == @held_up.size and later.strikes.size == @strikes.size
  require later.on_time.size == @on_time.size
  claim @held_up.size == old @held_up.size
    and @on_time.size == old @on_time.size
    and @strikes.size == old @strikes.size
  claim every id, count in @held_up { count == (old @held_up)[id] + later.held_up[id] }
  claim every id, count in @on_time { count == (old @on_time)[id] + later.on_time[id] }
  claim every at, sum in @strikes {
    sum.struck == (old @strikes)[at].struck + later.strikes[at].struck
      and sum.held_up == (old @strikes)[at].held_up + later.strikes[at].held_up
  }

  for id, count in later.held_up { @held_up[id] += count }
  for id, count in later.on_time { @on_time[id] += count }
  for at, more in later.strikes {
    @strikes[at].struck += more.struck
    @strikes[at].held_up += more.held_up
  }
}

// Whether this is what just the trials at these indexes add up to.
spec fn Tally.covers(self, project: Plan, seed: Int, from: Int, to: Int) -> Bool {
  @last_days == last_days(project, seed, from, to)
    and (every index in from..to { trial_at(project, seed, index) is not none })
    and are_counts_right(project, seed, from, to, @counts)
}

// What the trial at this index comes to when it's played alone, as by --show-trial.
spec fn trial_at(project: Plan, seed: Int, index: Int) -> Trial? {
  if 0 <= index < Int.max_value() and play_trial(project, seed, index + 1) returns trial {
    trial
  } else {
    none
  }
}

spec fn last_days(project: Plan, seed: Int, from: Int, to: Int) -> [Day] {
  range_list(from, to).map(index => trial_at(project, seed, index)?.last_day else 0)
}

spec fn are_counts_right(project: Plan, seed: Int, from: Int, to: Int, counts: Counts) -> Bool {
  indexes = range_list(from, to)
  counts.fit(project)
    and (every id, task in project.tasks {
      counts.held_up[id] == indexes.count(index => was_driver(trial_at(project, seed, index), id))
        and counts.on_time[id]
          == indexes.count(index => was_on_time(trial_at(project, seed, index), id, task))
    })
    and every at, risk in project.risks {
      counts.strikes[at].struck
          == indexes.count(index => was_struck(trial_at(project, seed, index), at))
        and counts.strikes[at].held_up
          == indexes.count(index => was_held_up_by(trial_at(project, seed, index), at, risk))
    }
}

spec fn Counts.fit(self, project: Plan) -> Bool {
  @held_up.size == project.tasks.size
    and @on_time.size == project.tasks.size
    and @strikes.size == project.risks.size
}

spec fn was_driver(played: Trial?, id: TaskId) -> Bool {
  played is some(trial) and trial.driving.has(id)
}

// Whether the task had yet to start, and did so at the very beginning of its booked date.
spec fn was_on_time(played: Trial?, id: TaskId, task: Task) -> Bool {
  played is some(trial)
    and task.stage is :not_started
    and task.booked is some(day)
    and trial.played.slots.get(id)?.start == day * timeline.ticks_per_day
}

spec fn was_struck(played: Trial?, at: Int) -> Bool {
  played is some(trial) and trial.drawn.delays.get(at) is some(some(_))
}

// Whether the risk really delayed a task that held up the end.
spec fn was_held_up_by(played: Trial?, at: Int, risk: Risk) -> Bool {
  played is some(trial)
    and trial.drawn.delays.get(at) is some(some(delay))
    and delay > 0
    and any id in trial.driving { risk.hits.has(id) }
}
