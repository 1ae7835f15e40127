// Who had a crew's people at any moment of a trial that has been played. It goes by `spans`, which
// are the tasks' slots or their holds. Holds count those who were reserved, so they can add up to
// many more than the crew has.
import ./plan { CrewId, Plan, Task, TaskId }
import ./rules { people_at }
import ./timeline { Span, Tick }

// A task takes some of the crew, or lets them go if `people` is negative.
pub data Change { tick: Tick, task: TaskId, people: Int }

pub type Usage {
  pub readonly changes: List<Change>,  // In order of time.
  pub readonly busy: List<i128>,       // How many were taken before each change, and at the end.
}
  claim every later in 0..@changes.size {
    every earlier in 0..later { @changes[earlier].tick <= @changes[later].tick }
  }

  claim @busy.size == @changes.size + 1
  claim every at, people in @busy { people == @changes[..at].sum(change => change.people) }

pub fn of_crews(project: Plan, spans: [Span]) -> List<Usage> {
  proved require spans.size == project.tasks.size
  claim result.size == project.crews.size
  claim every crew, used in result { used.describes(project.tasks, spans, crew) }

  var changes = List.filled(project.crews.size, List<Change>())
  for id in 0..spans.size {
    invariant every crew, listed in changes { are_changes(listed, project.tasks, spans, crew, id) }

    spec before = changes
    add_changes(edit changes, id, project.tasks[id], spans[id])
    prove every crew, listed in changes {
      are_changes(listed, project.tasks, spans, crew, id + 1)
    } by {
      one_more_task(before[crew], project.tasks, spans, crew, id)
    }
  }

  var usages = List<Usage>()
  for at, listed in take changes {
    invariant usages.size == at

    spec unsorted = listed
    used = Usage.of(listed)
    proof order_is_ignored(unsorted, used.changes, project.tasks, spans, at)
    usages.push(used)
  }

  usages
}

fn add_changes(edit changes: [List<Change>], id: TaskId, task: Task, span: Span) {
  claim every crew, listed in changes {
    listed == (old changes)[crew] + changes_of(id, task, span, crew)
  }

  if span.start >= span.finish { return }
  for needed, people in task.needs {
    invariant every crew, listed in changes {
      listed
        == if _rest.has(crew) {
          (old changes)[crew][..]
        } else {
          (old changes)[crew] + changes_of(id, task, span, crew)
        }
    }

    changes[needed].push(Change { tick: span.start, task: id, people })
    changes[needed].push(Change { tick: span.finish, task: id, people: -people })
  }
}

fn Usage.of(take changes: List<Change>) -> Usage {
  claim is_permutation(result.changes, old changes)

  changes.sort_by_int(change => change.tick)
  var busy = List.filled(changes.size + 1, i128(0))
  for at, change in changes { busy[at + 1] = busy[at] + change.people }

  Usage { changes, busy }
}

// Returns how many changes had been made by `moment`.
pub fn Usage.count_by(self, moment: Int) -> Size {
  claim result <= @changes.size
  claim every at, change in @changes { (at < result) == (change.tick <= moment) }
  claim @busy[result] == taken_by(@changes, moment)

  count = @changes.partition_point(change => change.tick <= moment)
  count
}

// Returns the changes that came after `moment`, up to and including `until`.
pub fn Usage.between(self, moment: Int, until: Tick) -> [Change] {
  claim every change in @changes {
    if moment < change.tick <= until { result.has(change) }
  }

  @changes[@count_by(moment)..@count_by(until)]
}

pub spec fn Usage.describes(self, tasks: [Task], spans: [Span], crew: CrewId) -> Bool {
  are_changes(@changes, tasks, spans, crew, tasks.size)
}

// Whether these are the changes that the first `count` tasks made to the crew.
pub spec fn are_changes(
  changes: [Change],
  tasks: [Task],
  spans: [Span],
  crew: CrewId,
  count: Int,
) -> Bool {
  0 <= count <= tasks.size
    and tasks.size == spans.size
    and (every change in changes {
      change.task < count
        and tasks[change.task].needs.has(crew)
        and spans[change.task].start < spans[change.task].finish
        and (change.tick == spans[change.task].start or change.tick == spans[change.task].finish)
    })
    and (every id in 0..count {
      if spans[id].start < spans[id].finish and tasks[id].needs.get(crew) is some(people) {
        changes.has(Change { tick: spans[id].start, task: id, people })
          and changes.has(Change { tick: spans[id].finish, task: id, people: -people })
      }
    })
    and every moment: Int {
      taken_by(changes, moment)
        == range_list(0, count).sum(id => people_at(tasks[id], spans.get(id), crew, moment))
    }
}

spec fn changes_of(id: TaskId, task: Task, span: Span, crew: CrewId) -> [Change] {
  if span.start < span.finish and task.needs.get(crew) is some(people) {
    [
      Change { tick: span.start, task: id, people },
      Change { tick: span.finish, task: id, people: -people },
    ]
  } else {
    []
  }
}

pub spec fn taken_by(changes: [Change], moment: Int) -> Int {
  changes.sum(change => if change.tick <= moment { change.people } else { 0 })
}

proof fn one_more_task(changes: [Change], tasks: [Task], spans: [Span], crew: CrewId, id: TaskId) {
  require id < tasks.size and are_changes(changes, tasks, spans, crew, id)
  claim are_changes(
    changes + changes_of(id, tasks[id], spans[id], crew),
    tasks,
    spans,
    crew,
    id + 1,
  )

  spec added = changes_of(id, tasks[id], spans[id], crew)
  prove every moment: Int {
    taken_by(added, moment) == people_at(tasks[id], spans.get(id), crew, moment)
  }
}

proof fn order_is_ignored(a: [Change], b: [Change], tasks: [Task], spans: [Span], crew: CrewId) {
  require is_permutation(b, a) and are_changes(a, tasks, spans, crew, tasks.size)
  claim are_changes(b, tasks, spans, crew, tasks.size)
}
