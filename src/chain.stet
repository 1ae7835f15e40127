// What the searches for blame add their findings to.
import ./plan { TaskId }

// The tasks that have been blamed so far. Those in `pending` have yet to pass the blame on.
pub data Chain { is_on: List<Bool>, pending: List<TaskId> }

pub fn Chain.add(edit self, id: TaskId) {
  claim @grew_from(old self)
  claim every other: TaskId { @has(other) == ((old self).has(other) or other == id) }

  if @is_on[id] { return }
  @is_on[id] = true
  @pending.push(id)
}

pub spec fn Chain.has(self, id: TaskId) -> Bool { id < @is_on.size and @is_on[id] }

// Whether tasks have only been added since `before`, and those are all pending.
pub spec fn Chain.grew_from(self, before: Chain) -> Bool {
  @is_on.size == before.is_on.size and every id: TaskId {
    (@has(id) or not before.has(id))
      and @pending.has(id) == (before.pending.has(id) or (@has(id) and not before.has(id)))
  }
}
