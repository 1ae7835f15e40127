import bitset { BitSet }
import random
import ./samples { booked, every_day, plan_of, task }

test "a loop is shown without the tasks that only lead to it" {
  tasks = [task(1, [1]), task(1, [2]), task(1, [3]), task(1, [1])]
  expect plan_of(tasks) fails :circular([1, 2, 3])
  expect plan_of([task(1, [0])]) fails :circular([0])
}

test "a task can need a whole crew, but no more" {
  expect plan_of([task(1, people: 3)], 3).tasks.size == 1
  expect plan_of([task(1), task(1, people: 4)], 3) fails :crew_too_small(1, 0)
}

test "a task needs some day to work on" {
  idle = Task { ..task(1), calendar: Frozen.of(Calendar { weekdays: [false; 7] }) }
  expect plan_of([idle]) fails :no_working_day(0)
}

test "tasks are of one kind if they need the same people on the same days, and are booked alike" {
  holiday = Frozen.of(Calendar { ..calendar.monday_to_friday(), days_off: BitSet.of([3]) })
  tasks = [
    task(1, people: 1),
    task(1, people: 2),
    task(5, [1], people: 1, priority: 1),
    Task { ..task(1, people: 1), calendar: holiday },
    every_day(task(1, people: 1)),
    Task { ..task(2, people: 1), calendar: holiday },
    booked(task(1, people: 1), 1),
    booked(task(1, people: 1), 2),
  ]

  expect plan_of(tasks, 2).kind_of == [0, 1, 0, 3, 4, 3, 6, 6]
}

fn can_all_finish(tasks: [Task]) -> Bool {
  var done = Set<TaskId>()
  for _ in tasks {
    for id, candidate in tasks {
      if candidate.after.all(earlier => done.has(earlier)) { done.add(id) }
    }
  }

  done.size == tasks.size
}

fn expect_refused_just_if_circular(tasks: [Task]) {
  _ = plan_of(tasks) catch refusal {
    :circular(shown) = refusal else panic("nothing else is wrong with these tasks")
    expect not can_all_finish(tasks)
    expect shown.size > 0 and Set.of(shown).size == shown.size
    for at, id in shown { expect tasks[id].after.has(shown[(at + 1) % shown.size]) }
    return
  }

  expect can_all_finish(tasks)
}

test "of all ways to link four tasks, just the circular ones are refused, each with a real loop" {
  ids: List<TaskId> = [0, 1, 2, 3]
  for bits in 0..1 << 16 {
    expect_refused_just_if_circular(
      ids.map(id => task(1, ids.filter(other => (bits >> (id * 4 + other)) & 1 == 1)))
    )
  }
}

// With about one link for each task, many of these have a loop and many don't.
test "of random ways to link up to 40 tasks, just the circular ones are refused, with a real loop" {
  var rng = random.new(1), circular_count = 0
  for _ in 0..2000 {
    count = 5 + rng.below(36)
    var tasks = List.filled(count, task(1))
    for _ in 0..count { tasks[rng.below(count)].after.push(rng.below(count)) }
    expect_refused_just_if_circular(tasks)
    if not can_all_finish(tasks) { circular_count += 1 }
  }

  expect 200 <= circular_count <= 1800
}
