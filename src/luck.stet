// All that's left to chance in one trial: how long each task takes, and which risks strike.
import random { Rng }
import ./plan { Estimate, Plan, Risk, Task, TaskId, certain }
import ./timeline { Work }

pub data Luck {
  own_work: List<Work>,  // For each task, what was drawn from its remaining work.
  delays: List<Work?>,   // For each risk, the delay that it caused, or none if it didn't strike.
  work: List<Size>,      // For each task, its own work and its delays together.
}

// Each trial has its own stream of numbers, so it comes out the same whichever others are played.
pub fn draw(project: Plan, seed: Int, trial: Int) -> Luck {
  claim result.work.size == project.tasks.size and result.own_work.size == project.tasks.size
  claim result.delays.size == project.risks.size
  claim every id, task in project.tasks {
    match task.stage {
      :not_started => is_own_work(task.estimate, result.own_work[id])
      :under_way(left) => is_own_work(left, result.own_work[id])
      :finished(_) => result.own_work[id] == 0
    }
  }

  claim every at, risk in project.risks { is_possible(risk, result.delays[at]) }

  // A risk has one outcome, which is added to every unfinished task that it hits, and to no other.
  claim every id, task in project.tasks {
    result.work[id]
      == if task.is_finished() {
        0
      } else {
        result.own_work[id] + total_delay(project.risks, result.delays, id, project.risks.size)
      }
  }

  // Finished tasks and their risks are drawn too, so that recording progress leaves other draws
  // alone.
  var rng = random.stream(seed, trial), own_work = List<Work>(), delays = List<Work?>()
  for task in project.tasks { own_work.push(draw_own_work(edit rng, task.remaining())) }
  for risk in project.risks { delays.push(draw_delay(edit rng, risk)) }

  work = add_delays(project.tasks, own_work, project.risks, delays)
  Luck { own_work, delays, work }
}

// A task's own work is within its estimate, and is only none if the high is.
pub spec fn is_own_work(estimate: Estimate, work: Work) -> Bool {
  estimate.low <= work <= estimate.high and (estimate.high == 0 or work > 0)
}

// A risk at 0% never strikes, one at 100% always does, and a delay is within its estimate.
pub spec fn is_possible(risk: Risk, outcome: Work?) -> Bool {
  match outcome {
    none => risk.chance < 100
    some(delay) => risk.chance > 0 and risk.delay.low <= delay <= risk.delay.high
  }
}

// What the first `count` risks add to a task.
pub spec fn total_delay(risks: [Risk], delays: [Work?], id: TaskId, count: Int) -> Int {
  if not (0 < count <= min(risks.size, delays.size)) { return 0 }
  added = if risks[count - 1].hits.has(id) { delays[count - 1] else 0 } else { 0 }
  total_delay(risks, delays, id, count - 1) + added
}

fn add_delays(tasks: [Task], own_work: [Work], risks: [Risk], delays: [Work?]) -> List<Size> {
  require own_work.size == tasks.size and delays.size == risks.size
  claim result.size == own_work.size
  claim every id, task in tasks {
    result[id]
      == own_work[id]
        + if task.is_finished() { 0 } else { total_delay(risks, delays, id, risks.size) }
  }

  var work = own_work.map(amount => Size(amount))
  for at, risk in risks {
    if delays[at] is some(delay) { strike(tasks, edit work, risk.hits, delay) }
  }

  work
}

fn strike(tasks: [Task], edit work: [Size], hits: Set<TaskId>, delay: Work) {
  require work.size == tasks.size
  claim every id, task in tasks {
    work[id] == (old work)[id] + if hits.has(id) and not task.is_finished() { delay } else { 0 }
  }

  for hit in hits {
    invariant every id, task in tasks {
      work[id]
        == (old work)[id]
          + if hits.has(id) and not task.is_finished() and not _rest.has(id) { delay } else { 0 }
    }

    if not tasks[hit].is_finished() { work[hit] += delay }
  }
}

// Only a milestone may take no time, since a task that takes none doesn't wait for its people.
fn draw_own_work(edit rng: Rng, estimate: Estimate) -> Work {
  drawn = draw_work(edit rng, estimate)
  if drawn == 0 and estimate.high > 0 { 1 } else { drawn }
}

fn draw_delay(edit rng: Rng, risk: Risk) -> Work? {
  claim is_possible(risk, result)

  // The delay is drawn either way, so that changing one risk's chance leaves other draws alone.
  drawn = draw_work(edit rng, risk.delay)
  if rng.below(certain) < risk.chance.units { drawn } else { none }
}

// A uniform draw is a fraction with this denominator.
const fraction_scale = 1 << 30

// Draws from the estimate's triangular distribution, by Stein and Keblis's method of weighting the
// larger and the smaller of two uniform draws. It needs no floats, so every machine agrees.
fn draw_work(edit rng: Rng, estimate: Estimate) -> Work {
  claim estimate.low <= result <= estimate.high

  first = rng.below(fraction_scale)
  second = rng.below(fraction_scale)
  rise = (estimate.likely - estimate.low) * max(first, second)
  fall = (estimate.high - estimate.likely) * min(first, second)
  estimate.low + (rise + fall + fraction_scale / 2) / fraction_scale
}
