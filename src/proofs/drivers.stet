// Why the search for drivers misses none, though it skips what it has been through.
part of drivers

// Whether, of the changes that are cleared from each one on, those of tasks that had started before
// it are all of tasks on the chain.
spec fn is_cleared(spans: [Span], used: Usage, cleared: [Size], chain: Chain) -> Bool {
  cleared.size == used.changes.size + 1 and every first, count in cleared {
    every at in first..min(first + count, used.changes.size) {
      id = used.changes[at].task
      id >= spans.size or spans[id].start >= used.changes[first].tick or chain.has(id)
    }
  }
}
