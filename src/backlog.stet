// The tasks that are ready but haven't started, with a queue for each kind of task. If the first in
// a queue can't start then none of it can, so only the first has to be looked at.
import ./plan { Kind, Plan, TaskId }

pub type Backlog {
  pub readonly project: read Plan,
  queues: List<Heap<TaskId>>,      // At each kind's position, with the next in turn on top.
  pub readonly kinds: List<Kind>,  // Those whose queues have tasks, or had at the last `tidy`.
}
  claim @queues.size == @project.tasks.size
  claim every kind in @kinds { kind < @queues.size }
  claim every kind, queue in @queues {
    every id in queue.items() {
      id < @project.tasks.size and @project.kind_of[id] == kind and @kinds.has(kind)
    }
  }

pub fn Backlog.new(project: Plan) -> Backlog {
  claim identical(result.project, project) and every id: TaskId { not result.has(id) }

  Backlog { project, queues: List.filled(project.tasks.size, Heap()), kinds: [] }
}

pub spec fn Backlog.has(self, id: TaskId) -> Bool {
  id < @project.tasks.size and @queues[@project.kind_of[id]].items().has(id)
}

pub fn Backlog.add(edit self, id: TaskId) {
  claim identical(@project, old @project)
  claim every other: TaskId { @has(other) == ((old self).has(other) or other == id) }

  kind = @project.kind_of[id]
  if @queues[kind].is_empty() { @kinds.push(kind) }
  @queues[kind].push(id, (a, b) => @project.goes_first(a, b))
}

pub fn Backlog.first(self, kind: Kind) -> TaskId? {
  claim if result is some(id) {
    @has(id) and @project.kind_of[id] == kind
  } else {
    every id in 0..@project.tasks.size { not (@has(id) and @project.kind_of[id] == kind) }
  }

  @queues[kind].peek()
}

pub fn Backlog.take_first(edit self, kind: Kind) -> TaskId {
  claim identical(@project, old @project)
  claim (old self).has(result) and @project.kind_of[result] == kind
  claim every other: TaskId { other == result or @has(other) == (old self).has(other) }

  @queues[kind].pop((a, b) => @project.goes_first(a, b)) else panic("the queue has a task")
}

// Drops the kinds whose queues have emptied.
pub fn Backlog.tidy(edit self) {
  claim identical(@project, old @project)
  claim every id: TaskId { @has(id) == (old self).has(id) }
  claim every kind in @kinds { @queues[kind].size > 0 }

  @kinds.retain(kind => not @queues[kind].is_empty())
}
