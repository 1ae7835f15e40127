import ./calendar { Calendar }
import ./plan { Crew, Task }
import ./samples {
  Extra, Shape, Sketch, booked, every_day, exactly, for_each_plan, monday, plan_of, queues,
  sketched, task, with_bookings,
}

fn starts(project: Plan) -> List<Int> {
  play(project, project.likely_work()).slots.map(slot => Int(slot.start))
}

test "a task waits for its last predecessor, and then for a working day" {
  expect starts(plan_of([task(2), task(5), task(1, [0, 1, 1])])) == [200, 200, 900]
}

test "people go to the lowest priority number, and then by the plan's order" {
  tasks = [
    task(1, people: 1),
    task(1, people: 1, priority: 2),
    task(1, people: 1, priority: 1),
    task(1, people: 1, priority: 2),
  ]

  expect starts(plan_of(tasks)) == [500, 300, 200, 400]
}

test "any priority number, however large or negative, goes before none" {
  priorities: List<Int?> = [none, Int.max_value(), 0, -1, Int.min_value()]
  tasks = priorities.map(priority => task(1, people: 1, priority: priority))
  expect starts(plan_of(tasks)) == [600, 500, 400, 300, 200]
}

test "a small task passes a larger one that doesn't fit yet" {
  expect starts(plan_of([task(1, people: 2), task(1, people: 2), task(1, people: 1)], 3))
    == [200, 300, 200]
}

test "a task doesn't lose its turn by coming after a milestone" {
  tasks = [task(1, people: 1), task(0), task(0, [1]), task(1, [2], people: 1, priority: 1)]
  expect starts(plan_of(tasks)) == [300, 200, 200, 200]
}

test "a milestone can follow the last date's work, but more work can't" {
  last_day = timeline.end_of_time / 100 - 1
  expect starts(Plan.new(last_day, [], [task(1), task(0, [0])], []))[1] == timeline.end_of_time
  expect starts(Plan.new(last_day, [], [task(1), task(1, [0])], [])) fails OutOfDates {}
}

test "a task under way keeps its people from one of higher priority, even on its day off" {
  from_tuesday = Frozen.of(Calendar { weekdays: [false, true, true, true, true, false, false] })
  begun = Task { ..task(9, people: 1), calendar: from_tuesday, stage: :under_way(exactly(2)) }
  expect starts(plan_of([task(1, people: 1, priority: 1), begun])) == [500, 200]
}

test "a booked task waits for the morning of its date, however far off that is" {
  days = each(2, 14, 7 * 400_000)
  expect starts(plan_of([task(2), booked(task(1, [0]), days)])) == [200, 200 + days * 100]
}

test "until a booked task's date, its people are free for other work" {
  expect starts(plan_of([booked(task(1, people: 1, priority: 1), 3), task(2, people: 1)]))
    == [500, 200]
}

test "a booking doesn't start a task before its predecessors finish, or its people are free" {
  expect starts(plan_of([task(5), booked(task(1, [0]), 2)])) == [200, 900]
  expect starts(plan_of([task(3, people: 1), booked(task(1, people: 1), 2)])) == [200, 500]
}

test "a booking can be for the first day, but no earlier" {
  expect starts(Plan.new(monday + 3, [], [booked(task(1), 3)], [])) == [500]
  expect Plan.new(monday + 3, [], [booked(task(1), 2)], []) fails :bad_booking(0, :too_early)
}

test "a booking has no effect on a task that's under way or finished" {
  begun = Task { ..booked(task(9), 8), stage: each(:under_way(exactly(2)), :finished(monday - 1)) }
  expect starts(plan_of([begun, task(1, [0])]))
    == [200, if begun.is_finished() { 200 } else { 400 }]
}

test "a booked task gets people ahead of one that isn't, on its date or once it's late" {
  first = task(2, people: 1, priority: 1)
  urgent = task(1, people: 1, priority: 2)
  expect starts(plan_of([first, urgent, booked(task(1, people: 1), each(1, 2))])) == [200, 500, 400]
}

test "tasks that are booked for one morning go by priority, and then by the plan's order" {
  priorities: List<Int?> = [none, 2, 1, 2]
  tasks = priorities.map(priority => booked(task(1, people: 1, priority: priority), 1))
  expect starts(plan_of(tasks)) == [600, 400, 300, 500]
}

test "a task that has missed its date doesn't go ahead of one that can still keep its own" {
  late = booked(task(1, [0], people: 1, priority: 1), 1)
  expect starts(plan_of([task(2), late, booked(task(1, people: 1), 2)])) == [200, 500, 400]
}

test "a due task's people are reserved over its days off, but only in the crews that it needs" {
  weekend = every_day(task(1, [0]))
  tasks = [
    task(5),
    booked(task(1, [0], people: 1), 1),
    Task { ..weekend, needs: Map.of_pairs([(0, 1)]) },
    Task { ..weekend, needs: Map.of_pairs([(1, 1)]) },
  ]

  crews = [Crew { name: "a", people: 1 }, Crew { name: "b", people: 1 }]
  expect starts(Plan.new(monday, crews, tasks, [])) == [200, 900, 1000, 700]
}

test "several due tasks can each reserve the whole of the largest crew" {
  most = Int.max_value()
  lift = booked(task(1, people: most), 1)
  expect starts(plan_of([task(2, people: 1), lift, lift, lift, task(1, [0], people: 1)], most))
    == [200, 400, 500, 600, 900]
}

// Those booked for this morning, then the other booked tasks, and then the rest.
fn model_turn(one: Task, now: Int) -> (Int, Int) {
  group = match one.booked {
    some(day) => if day * 100 == now { 0 } else { 1 }
    none => 2
  }

  (group, one.priority else 99)
}

// Tries every task at every half day, and keeps no queue and no count of who is free.
fn model(project: Plan) -> List<(Int?, Int?)> {
  tasks = project.tasks
  ids = List.filled_by(tasks.size, id => id)
  var left = tasks.map(one => Int(one.estimate.likely)), now = 200
  var began: List<Int?> = List.filled(tasks.size, none)
  var ended: List<Int?> = List.filled(tasks.size, none)
  for id in ids {
    if tasks[id].stage is :finished(_) {
      began[id] = now
      ended[id] = now
    } else if tasks[id].stage is :under_way(to_go) {
      began[id] = now
      left[id] = to_go.likely
    }
  }

  while ended.has(none) {
    // A sketch's predecessors come before it, so one pass follows a chain of milestones.
    for id in ids {
      if ended[id] is none
          and left[id] == 0
          and tasks[id].after.all(other => ended[other] is not none) {
        began[id] = began[id] else now
        ended[id] = now
      }
    }

    for id in ids.sorted_by(id => model_turn(tasks[id], now)) {
      if ended[id] is not none or tasks[id].after.any(other => ended[other] is none) { continue }
      week = tasks[id].calendar
      if not week.weekdays[(now / 100 - 2) % 7] or week.days_off.has(now / 100) { continue }
      busy = ids.filter(other => began[other] is not none and ended[other] is none)
      due = ids.filter(other => {
        tasks[other].booked is some(day)
          and day * 100 <= now
          and began[other] is none
          and tasks[other].after.all(earlier => ended[earlier] is not none)
      })

      ahead = if tasks[id].booked is none { busy + due } else { busy }
      fits = tasks[id].needs.all(
        (crew, people) => people + ahead.sum(other => Int(tasks[other].needs.get(crew) else 0)) <= 3
      )
      if began[id] is none and fits and now / 100 >= (tasks[id].booked else 0) { began[id] = now }
      if began[id] is not none { left[id] -= 50 }
    }

    now += 50
  }

  ids.map(id => (began[id], ended[id]))
}

fn expect_model_schedule(project: Plan) {
  expected = model(project)
  for id, slot in play(project, project.likely_work()).slots {
    expect expected[id].0 == slot.start and expected[id].1 == slot.finish
  }
}

test "a schedule matches a walk through every half day" (sketches: List<Sketch>) {
  expect_model_schedule(sketched(sketches))
}

test "in every family of plans, a schedule matches a walk through every half day" {
  for_each_plan(each(Shape.all), each(Extra.all), (project, _) => expect_model_schedule(project))
}

test "a plan's one booked task starts as soon as the work that began before it was due allows" {
  for seed in 0..1000 {
    whole = with_bookings(sketched(queues(seed)), seed)
    id = whole.tasks.find_last_where(one => one.booked is not none) else continue
    var tasks = whole.tasks.map(one => Task { ..one, booked: none })
    tasks[id] = whole.tasks[id]
    project = Plan.new(monday, whole.crews, tasks, [])
    slots = play(project, project.likely_work()).slots

    waiter = tasks[id]
    morning = (waiter.booked else panic("it's booked")) * 100
    due = max(morning, waiter.after.map(other => slots[other].finish).max() else 0)
    begun = List.filled_by(slots.size, other => other).filter(other => slots[other].start < due)
    for tick in due..slots[id].start by 50 {
      busy = begun.filter(other => slots[other].finish > tick)
      expect not waiter.calendar.works_on(tick / 100)
        or waiter.needs.any(
          (crew, people) => people + busy.sum(other => Int(tasks[other].needs.get(crew) else 0)) > 3
        )
    }
  }
}
