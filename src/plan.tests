import ./samples { plan_of, task }

test "a loop is shown without the tasks that only lead to it" {
  tasks = [task(1, [1]), task(1, [2]), task(1, [3]), task(1, [1])]
  expect plan_of(tasks) fails :circular([1, 2, 3])
  expect plan_of([task(1, [0])]) fails :circular([0])
}

test "a task can need a whole crew, but no more" {
  expect plan_of([task(1, people: 3)], 3).tasks.size == 1
  expect plan_of([task(1), task(1, people: 4)], 3) fails :crew_too_small(1, 0)
}

test "a task needs some day to work on" {
  idle = Task { ..task(1), calendar: Frozen.of(Calendar { weekdays: [false; 7] }) }
  expect plan_of([idle]) fails :no_working_day(0)
}

fn can_all_finish(tasks: [Task]) -> Bool {
  var done = Set<TaskId>()
  for _ in tasks {
    for id, candidate in tasks {
      if candidate.after.all(earlier => done.has(earlier)) { done.add(id) }
    }
  }

  done.size == tasks.size
}

test "of all ways to link four tasks, just the circular ones are refused, each with a real loop" {
  ids: List<TaskId> = [0, 1, 2, 3]
  for bits in 0..1 << 16 {
    tasks = ids.map(id => task(1, ids.filter(other => (bits >> (id * 4 + other)) & 1 == 1)))
    found = find_loop(tasks)
    expect (found is none) == can_all_finish(tasks)
    if found is some(shown) {
      expect shown.size > 0 and Set.of(shown).size == shown.size
      for at, id in shown { expect tasks[id].after.has(shown[(at + 1) % shown.size]) }
    }
  }
}
