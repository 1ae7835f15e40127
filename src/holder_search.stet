// Finds the tasks that had the people whom another was waiting for. It goes by `spans`, which are a
// trial's slots or its holds.
import ./blame { left_it_short }
import ./chain { Chain }
import ./loans { Handover, Loans }
import ./plan { CrewId, Plan, TaskId }
import ./predecessors { is_in_order }
import ./rules { people_busy }
import ./timeline { Span }
import ./usage { Usage }

// A search goes through a crew's changes, from the first after its moment. Thousands of searches
// can have the same first change, so `cleared` counts how many from there on they can all skip.
//
// A change is cleared if its task is on the chain already, which stays true, since nothing leaves
// the chain. It's also cleared if its task hadn't started at the search's moment. That's then true
// for all of those searches, since no task took people of the crew between their moments.
pub type HolderSearch {
  pub readonly project: read Plan,
  pub readonly spans: [Span],
  usages: List<Usage> = [],        // For each crew. It's empty until some task asks.
  cleared: List<List<Size>> = [],  // For each usage, at each of its changes.
  loans: Loans,
}
  claim is_in_order(@project.tasks, @spans)
  claim identical(@loans.project, @project) and @loans.spans == @spans
  claim @usages.is_empty() or @usages.size == @project.crews.size
  claim every crew, used in @usages { used.describes(@project.tasks, @spans, crew) }

pub fn HolderSearch.new(project: Plan, spans: [Span]) -> HolderSearch {
  proved require is_in_order(project.tasks, spans)
  claim identical(result.project, project) and result.spans == spans
  claim every chain: Chain { result.agrees_with(chain) }

  HolderSearch { project, spans, loans: Loans.new(project, spans) }
}

// For each crew that had too few free for the task at `moment`, adds the tasks that had its people
// then, and let them go by the time that this one started.
pub fn HolderSearch.add_holders(edit self, id: TaskId, moment: Int, edit chain: Chain) {
  proved require @agrees_with(chain) and chain.is_on.size == @spans.size
  proved require id < @spans.size and moment < @spans[id].start < @spans[id].finish
  claim @agrees_with(chain) and chain.grew_from(old chain) and @has_trial_of(old self)
  claim every other: TaskId {
    chain.has(other)
      == ((old chain).has(other) or any crew, _ in @project.tasks[id].needs {
        left_it_short(@project, @spans, id, crew, moment, other)
      })
  }

  task = @project.tasks[id]
  if task.needs.is_empty() { return }
  if @usages.is_empty() { @list_changes() }
  for crew, _ in task.needs {
    invariant @agrees_with(chain) and chain.grew_from(old chain) and @has_trial_of(old self)
    invariant every other: TaskId {
      chain.has(other)
        == ((old chain).has(other) or any done, _ in task.needs {
          not _rest.has(done) and left_it_short(@project, @spans, id, done, moment, other)
        })
    }

    @search_crew(id, crew, moment, edit chain)
  }
}

fn HolderSearch.list_changes(edit self) {
  claim @usages.size == @project.crews.size and @has_trial_of(old self)
  claim every chain: Chain { @agrees_with(chain) }

  @usages = usage.of_crews(@project, @spans)
  @cleared = @usages.map(used => List.filled(used.busy.size, Size(0)))
}

// Does that for one crew. It's inline only for speed, since it runs for every crew of every task on
// the chain, and often returns early.
inline fn HolderSearch.search_crew(
  edit self,
  id: TaskId,
  crew: CrewId,
  moment: Int,
  edit chain: Chain,
) {
  proved require @agrees_with(chain) and chain.is_on.size == @spans.size and crew < @usages.size
  proved require id < @spans.size and moment < @spans[id].start < @spans[id].finish
  proved require @project.tasks[id].needs.has(crew)
  claim @agrees_with(chain) and chain.grew_from(old chain) and @has_trial_of(old self)
  claim every other: TaskId {
    chain.has(other)
      == ((old chain).has(other) or left_it_short(@project, @spans, id, crew, moment, other))
  }

  used = @usages[crew]
  first = used.count_by(moment)
  prove used.busy[first] == people_busy(@project.tasks, @spans, crew, moment)
  free = @project.crews[crew].people - used.busy[first]
  lacking = @project.tasks[id].needs[crew] - free
  if lacking <= 0 { return }

  handover = Handover { crew, moment, until: @spans[id].start, free }

  // Predecessors' people cost the most to count, so that's only done if it could add to the chain.
  if @next_holder(handover, first, chain) is none { return }
  if @loans.cover(id, handover, @usages[crew], lacking) { return }

  while @next_holder(handover, first, chain) is some(holder) {
    invariant every other: TaskId {
      if chain.has(other) { (old chain).has(other) or @let_go(handover, other) }
    }

    chain.add(holder)
  }
}

// Returns a task that let people go in the handover and isn't on the chain, if there is one.
// `first` is the crew's first change after the handover's moment.
fn HolderSearch.next_holder(edit self, handover: Handover, first: Size, chain: Chain) -> TaskId? {
  proved require @agrees_with(chain) and handover.crew < @usages.size
  proved require first <= @usages[handover.crew].changes.size
    and every at, change in @usages[handover.crew].changes {
      (at < first) == (change.tick <= handover.moment)
    }

  claim @agrees_with(chain) and identical(self, HolderSearch { ..old self, cleared: @cleared })
  claim if result is some(id) {
    @let_go(handover, id)
  } else {
    every id: TaskId { not @let_go(handover, id) or chain.has(id) }
  }

  changes = @usages[handover.crew].changes
  edit cleared = @cleared[handover.crew][first]
  while changes.get(first + cleared) is some(change) and change.tick <= handover.until {
    if @spans[change.task].start <= handover.moment and not chain.is_on[change.task] {
      return change.task
    }

    cleared += 1
  }

  none
}

// Whether the task had people of the crew at the handover's moment, and let them go by its end.
spec fn HolderSearch.let_go(self, handover: Handover, id: TaskId) -> Bool {
  id < min(@project.tasks.size, @spans.size)
    and @project.tasks[id].needs.has(handover.crew)
    and @spans[id].start <= handover.moment < @spans[id].finish <= handover.until
}

spec fn HolderSearch.has_trial_of(self, before: HolderSearch) -> Bool {
  identical(@project, before.project) and @spans == before.spans
}

// Whether all that the search will skip is on the chain already, or can't be blamed.
pub spec fn HolderSearch.agrees_with(self, chain: Chain) -> Bool {
  @cleared.size == @usages.size
    and every crew, used in @usages { is_cleared(@spans, used, @cleared[crew], chain) }
}

// Whether, of the changes that are cleared from each one on, those of tasks that had started before
// it are all of tasks on the chain.
spec fn is_cleared(spans: [Span], used: Usage, cleared: [Size], chain: Chain) -> Bool {
  cleared.size == used.changes.size + 1 and every first, count in cleared {
    every at in first..min(first + count, used.changes.size) {
      id = used.changes[at].task
      id >= spans.size or spans[id].start >= used.changes[first].tick or chain.has(id)
    }
  }
}
