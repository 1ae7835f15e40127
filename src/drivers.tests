import ./calendar { Calendar }
import ./plan { Task }
import ./samples { Sketch, plan_of, sketched, task }

fn drivers_of(project: Plan) -> List<TaskId> {
  find(project, schedule.play(project, project.likely_work()))
}

fn every_day(original: Task) -> Task {
  Task { ..original, calendar: Frozen.of(Calendar { weekdays: [true; 7] }) }
}

test "the longer branch holds up the end, even across a weekend" {
  expect drivers_of(plan_of([task(2), task(5), task(1, [0, 1]), task(3)])) == [1, 2]
}

test "tied branches and tied ends all count" {
  expect drivers_of(plan_of([task(2), task(2), task(1, [0, 1]), task(3)])) == [0, 1, 2, 3]
}

test "a milestone passes the blame along" {
  expect drivers_of(plan_of([task(5), task(1), task(0, [0, 1]), task(1, [2])])) == [0, 3]
}

test "a wait for people is blamed on the task that had them, and not on a predecessor" {
  tasks = [task(3, people: 1), task(1), task(1, [1], people: 1), task(3)]
  expect drivers_of(plan_of(tasks)) == [0, 2]
}

test "borrowing people over a weekend only holds a task up if they're back late" {
  first = task(5, people: 1)
  last = task(1, people: 1)
  expect drivers_of(plan_of([first, last, every_day(task(2, people: 1))])) == [0, 1]
  expect drivers_of(plan_of([first, last, every_day(task(3, people: 1))])) == [0, 1, 2]
}

test "the drivers make an unbroken chain back to the first day" (sketches: List<Sketch>) {
  project = sketched(sketches)
  played = schedule.play(project, project.likely_work())
  found = find(project, played)
  expect found.any(id => played.slots[id].finish == played.finish())
    == sketches.any(sketch => sketch.half_days > 0)
  for id in found {
    var idle_since = Int(played.slots[id].start)
    while idle_since > 200 and not project.tasks[id].calendar.works_on((idle_since - 1) / 100) {
      idle_since -= 1
    }

    expect idle_since == 200
      or found.any(other => idle_since <= played.slots[other].finish <= played.slots[id].start)
  }
}

test "with no crews or days off, a task drives the end just if more work on it would move the end" (
  sketches: List<Sketch>,
) {
  project = sketched(sketches.map(sketch => Sketch { ..sketch, people: [0, 0], week: 1 }))
  end = schedule.play(project, project.likely_work()).finish()
  found = drivers_of(project)
  for id, sketch in sketches {
    var work = project.likely_work()
    work[id] += 1
    expect found.has(id) == (sketch.half_days > 0 and schedule.play(project, work).finish() > end)
  }
}
