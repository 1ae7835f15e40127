import random
import ./luck
import ./plan { Crew, CrewId, Task }
import ./samples {
  Extra, Shape, Sketch, booked, crowd, every_day, for_each_plan, monday, plan_of, sketched, task,
  ties,
}
import ./timeline { Span }

fn drivers_of(project: Plan) -> List<TaskId> {
  find(project, schedule.play(project, project.likely_work()))
}

test "the longer branch holds up the end, even across a weekend" {
  expect drivers_of(plan_of([task(2), task(5), task(1, [0, 1]), task(3)])) == [1, 2]
}

test "tied branches and tied ends all count" {
  expect drivers_of(plan_of([task(2), task(2), task(1, [0, 1]), task(3)])) == [0, 1, 2, 3]
}

test "a milestone passes the blame along" {
  expect drivers_of(plan_of([task(5), task(1), task(0, [0, 1]), task(1, [2])])) == [0, 3]
}

test "a wait for people is blamed on the task that had them, and not on a predecessor" {
  tasks = [task(3, people: 1), task(1), task(1, [1], people: 1), task(3)]
  expect drivers_of(plan_of(tasks)) == [0, 2]
}

test "borrowing people over a weekend only holds a task up if they're back late" {
  first = task(5, people: 1)
  last = task(1, people: 1)
  expect drivers_of(plan_of([first, last, every_day(task(2, people: 1))])) == [0, 1]
  expect drivers_of(plan_of([first, last, every_day(task(3, people: 1))])) == [0, 1, 2]
}

test "the largest crew can change hands without a count overflowing" {
  most = Int.max_value()
  tasks = [task(1, people: most - 1), task(1, people: 1), task(0, [0]), task(1, [2], people: most)]
  expect drivers_of(plan_of(tasks + [task(1, people: most)], most)) == [0, 1, 3, 4]
}

test "a predecessor's people count once, however many ways a task follows it" {
  before = [task(1, people: 1), task(1, people: 2), task(0, [0]), task(0, [0, 2])]
  expect drivers_of(plan_of(before + [task(1, [0, 0, 2, 3], people: 1)], 3)) == [0, 4]
  expect drivers_of(plan_of(before + [task(1, [0, 0, 2, 3], people: 2)], 3)) == [0, 1, 4]
}

test "work before a booking only holds up the end if it has no time to spare" {
  days = each(4, 5, 6)
  expected: List<TaskId> = if days == 4 { [1] } else { [0, 1] }
  expect drivers_of(plan_of([task(days), booked(task(1, [0]), 7)])) == expected
  expect drivers_of(plan_of([task(days, people: 1), booked(task(1, people: 1), 7)])) == expected
}

test "a booked task has only waited for a crew if it was short of it on its date" {
  days = each(5, 6)
  project = plan_of([task(days, people: 1), booked(task(1, people: 1), 7), task(1, people: 1)])
  expect schedule.play(project, project.likely_work()).waited_for[1]
    == if days == 6 { some(0) } else { none }
}

// The lift waits for the other crew until Friday, and the last task starts on Wednesday either way.
test "a due task counts as having its people, except to a task that's booked too" {
  crews = [Crew { name: "a", people: 2 }, Crew { name: "b", people: 1 }]
  before = [needing(2, [0]), needing(4, [1]), booked(needing(1, [0, 1]), 1), task(2)]
  last = task(9, [3], people: 1)
  expect drivers_of(Plan.new(monday, crews, before + [last], [])) == [0, 3, 4]
  expect drivers_of(Plan.new(monday, crews, before + [booked(last, 1)], [])) == [3, 4]
}

// Both lifts are due on Friday, and are done by Monday.
test "people who were reserved for a task's own predecessors count as free, however many" {
  most = each(2, Int.max_value())
  lift = every_day(booked(task(1, people: most), 4))
  tasks = [task(5, people: 1), lift, lift, task(0, [1, 2]), task(1, [3], people: 1)]
  project = plan_of(tasks, most)
  played = schedule.play(project, project.likely_work())
  expect played.holds[1..3] == [Span { start: 600, finish: 800 }, Span { start: 600, finish: 900 }]
  expect played.slots[4].start == 900 and drivers_of(project) == [0, 1, 2, 4]
}

fn needing(days: Int, crews: [CrewId]) -> Task {
  Task { ..task(days), needs: Map.of(crews, crew => (crew, 1)) }
}

fn with_two_crews(tasks: [Task]) -> Plan {
  Plan.new(monday, [Crew { name: "a", people: 1 }, Crew { name: "b", people: 1 }], tasks, [])
}

test "a task of another crew isn't blamed for finishing at the same time" {
  expect drivers_of(with_two_crews([needing(2, [0]), needing(2, [1]), needing(1, [0])])) == [0, 2]
}

// Crew 0 is still free when task 1 is first tried, and then task 2 takes it.
test "a task that's short of two crews blames both, and is said to wait for the first that it lists" {
  (first, third, unrelated) = (needing(2, [1]), needing(2, [0]), task(each(0, 1)))
  listed = each(0, 1)
  project = with_two_crews([first, needing(1, [listed, 1 - listed]), third, unrelated])
  expect drivers_of(project) == [0, 1, 2]
  expect schedule.play(project, project.likely_work()).waited_for[1] == listed
}

// The last moment when a task could have been working but hadn't started. It's 199, just before the
// project begins, if there was none.
fn model_moment(project: Plan, slots: [Span], id: TaskId) -> Int {
  var moment = slots[id].start - 1
  while moment >= 200 and not project.tasks[id].calendar.works_on(moment / 100) { moment -= 1 }

  moment
}

// The tasks that had people of the crew at that moment. Unless this one is booked, those that were
// due count too.
fn model_holders(
  project: Plan,
  slots: [Span],
  id: TaskId,
  crew: CrewId,
  moment: Int,
) -> List<TaskId> {
  List.filled_by(slots.size, other => TaskId(other)).filter(other => {
    project.tasks[other].needs.has(crew)
      and (slots[other].start <= moment < slots[other].finish
        or (project.tasks[id].booked is none and model_is_due(project, slots, other, moment)))
  })
}

fn model_is_due(project: Plan, slots: [Span], id: TaskId, moment: Int) -> Bool {
  project.tasks[id].booked is some(day)
    and day * 100 <= moment < slots[id].start
    and project.tasks[id].after.all(earlier => slots[earlier].finish <= moment)
}

fn model_is_short(project: Plan, id: TaskId, crew: CrewId, holders: [TaskId]) -> Bool {
  busy = holders.sum(other => Int(project.tasks[other].needs[crew]))
  busy + project.tasks[id].needs[crew] > project.crews[crew].people
}

// The "Waited for" column: the first crew that a task lacked at that moment, if it was ready.
fn model_waited_for(project: Plan, slots: [Span], id: TaskId) -> CrewId? {
  waiter = project.tasks[id]
  moment = model_moment(project, slots, id)
  if slots[id].start == slots[id].finish or moment < 200 { return none }
  if waiter.after.any(other => slots[other].finish > moment) { return none }
  if waiter.booked is some(day) and moment < day * 100 { return none }
  waiter.needs.keys().first_where(
    crew => model_is_short(project, id, crew, model_holders(project, slots, id, crew, moment))
  ) else panic("task {id} waited for no reason")
}

// Returns the tasks that this one blames. It only sees the slots.
fn model_blame(project: Plan, slots: [Span], id: TaskId) -> List<TaskId> {
  waiter = project.tasks[id]
  start = slots[id].start
  if start == slots[id].finish {
    return waiter.after.filter(other => slots[other].finish == start)
  }

  // A sketch's predecessors come before it, so one pass follows a chain of milestones.
  var own = Set.of(waiter.after)
  for other in reverse 0..id {
    if own.has(other) and slots[other].start == slots[other].finish {
      own.extend(project.tasks[other].after)
    }
  }

  moment = model_moment(project, slots, id)
  if moment < 200 { return own.keys() }

  var blamed = own.keys().filter(other => slots[other].finish > moment)
  for crew, _ in waiter.needs {
    holders = model_holders(project, slots, id, crew, moment)
    if model_is_short(project, id, crew, holders.filter(other => not own.has(other))) {
      blamed.append(holders.filter(other => slots[other].finish <= start))
    }
  }

  blamed
}

fn expect_model_blame(project: Plan, work: [Size]) {
  played = schedule.play(project, work)
  slots = played.slots
  ids = List.filled_by(slots.size, id => TaskId(id))
  expect played.waited_for == ids.map(id => model_waited_for(project, slots, id))

  blames = ids.map(id => model_blame(project, slots, id))
  var blamed = Set.of(ids.filter(id => slots.all(other => other.finish <= slots[id].finish)))
  for _ in ids {
    for id in blamed.keys() { blamed.extend(blames[id]) }
  }

  expect find(project, played) == ids.filter(id => blamed.has(id) and work[id] > 0)
}

test "with crews and calendars, just the tasks that a model blames held up the end" (
  sketches: List<Sketch>,
  seed: Int,
) {
  project = sketched(sketches)
  expect_model_blame(project, project.likely_work())
  expect_model_blame(project, luck.draw(project, seed, 1).work)
}

test "in every family of plans, just the tasks that a model blames held up the end" {
  for_each_plan(each(Shape.all), each(Extra.all), (project, seed) => {
    expect_model_blame(project, project.likely_work())
    expect_model_blame(project, luck.draw(project, seed, 1).work)
  })
}

test "the order of a task's needs never changes which tasks held up the end" {
  for seed in 0..1000 {
    var rng = random.new(seed)
    for sketches in [crowd(seed), ties(seed)] {
      reordered =
        sketches.map(sketch => Sketch { ..sketch, is_second_crew_first: rng.below(2) == 0 })
      expect drivers_of(sketched(reordered)) == drivers_of(sketched(sketches))
    }
  }
}

// A slip can also change who goes first, and then it can move the end any distance either way.
test "where tasks take whole crews, one whose slip just pushes the end back is always blamed" {
  for seed in 0..1000 {
    project = sketched(ties(seed).map(sketch => {
      Sketch {
        ..sketch,
        people: [min(sketch.people[0] * 3, 3), min(sketch.people[1] * 3, 3)],
        week: 1,
      }
    }))

    played = schedule.play(project, project.likely_work())
    found = find(project, played)
    for id in 0..project.tasks.size {
      var work = project.likely_work()
      if work[id] == 0 { continue }
      work[id] += 1
      slipped = schedule.play(project, work)
      moves =
        List.filled_by(work.size, other => slipped.slots[other].start - played.slots[other].start)
      if slipped.finish() > played.finish() and moves.all(move => 0 <= move <= 1) {
        expect found.has(id)
      }
    }
  }
}

test "the drivers make an unbroken chain back to the first day" (sketches: List<Sketch>) {
  project = sketched(sketches)
  played = schedule.play(project, project.likely_work())
  found = find(project, played)
  expect found.any(id => played.slots[id].finish == played.finish())
    == sketches.any(sketch => sketch.half_days > 0)
  for id in found {
    var idle_since = Int(played.slots[id].start)
    while idle_since > 200 and not project.tasks[id].calendar.works_on((idle_since - 1) / 100) {
      idle_since -= 1
    }

    expect idle_since == 200
      or found.any(other => idle_since <= played.slots[other].finish <= played.slots[id].start)
  }
}

test "with no crews or days off, a task drives the end just if more work on it would move the end" (
  sketches: List<Sketch>,
) {
  project = sketched(sketches.map(sketch => Sketch { ..sketch, people: [0, 0], week: 1 }))
  end = schedule.play(project, project.likely_work()).finish()
  found = drivers_of(project)
  for id, sketch in sketches {
    var work = project.likely_work()
    work[id] += 1
    expect found.has(id) == (sketch.half_days > 0 and schedule.play(project, work).finish() > end)
  }
}

// README.md gives this as a limit of the rule.
test "where calendars differ, a task whose slip would move the end can go unblamed" {
  project = plan_of([task(5), each(every_day(booked(task(1, [0]), 7)), every_day(task(7)))])
  expect drivers_of(project) == [1]

  var work = project.likely_work()
  end = schedule.play(project, work).finish()
  work[0] += 1
  expect schedule.play(project, work).finish() > end
}

// README.md gives this limit too.
test "where tasks start together, one whose slip would leave them short can go unblamed" {
  project =
    plan_of([task(2, people: 1), task(2), task(1, [1], people: 1), task(5, [1], people: 1)], 2)
  expect drivers_of(project) == [1, 3]

  var work = project.likely_work()
  end = schedule.play(project, work).finish()
  work[0] += 1
  expect schedule.play(project, work).finish() > end
}
