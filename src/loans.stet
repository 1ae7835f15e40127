// Counts the people of a crew who were on a task's own predecessors at some moment. Blame counts
// them as free, as if they were only on loan, so such a predecessor is called a *lender*.
//
// Those that a task comes right after are easy to count. The rest are *behind* a milestone that it
// follows, and most of this module is there to find them quickly. It all goes by `spans`, which are
// a trial's slots or its holds.
part proofs/loans

import ./blame { lent }
import ./plan { CrewId, Plan, Task, TaskId }
import ./predecessors { Steps, follows, follows_within, is_in_order, took_no_time }
import ./rules { people_at }
import ./timeline { Span, Tick }
import ./usage { Change, Usage }

// The tasks that start at `until` may take people of the crew whom others had at `moment`, when
// `free` were free. That's negative if more were reserved than there were.
pub data Handover { crew: CrewId, moment: Int, until: Tick, free: i128 }

// Some tasks that had people of the crew at that moment, and how many they had in all.
data Lenders { tasks: Set<TaskId> = Set(), people: i128 = 0 }

// For each milestone, the lenders that it follows, or else enough of them for any task.
type Behind = Map<TaskId, Lenders>

// Many tasks can follow one milestone, so what's behind it is only worked out once. Few trials ask,
// so that waits until one does.
pub type Loans {
  pub readonly project: read Plan,
  pub readonly spans: [Span],
  next_milestones: List<List<TaskId>> = [],  // For each task, those that come right after it.
  behind: Map<Handover, Behind> = Map(),
}
  claim is_in_order(@project.tasks, @spans)
  claim @next_milestones.is_empty() or are_next(@project.tasks, @spans, @next_milestones)
  claim every handover, behind in @behind { is_complete(@project.tasks, @spans, handover, behind) }

pub fn Loans.new(project: Plan, spans: [Span]) -> Loans {
  proved require is_in_order(project.tasks, spans)
  claim identical(result.project, project) and result.spans == spans

  Loans { project, spans }
}

// Whether the task's predecessors had at least `wanted` of the crew.
pub fn Loans.cover(edit self, id: TaskId, handover: Handover, used: Usage, wanted: i128) -> Bool {
  proved require used.describes(@project.tasks, @spans, handover.crew)
    and handover.moment < handover.until
  proved require id < @spans.size and handover.until == @spans[id].start < @spans[id].finish
  proved require @project.tasks[id].needs.get(handover.crew) is some(people)
    and wanted <= people - handover.free
  claim identical(@project, old @project) and @spans == old @spans
  claim result == (lent(@project.tasks, @spans, id, handover.crew, handover.moment) >= wanted)

  (tasks, spans) = (@project.tasks, @spans)
  is_after_milestone =
    tasks[id].after.any(earlier => handover.moment < spans[earlier].start == spans[earlier].finish)
  if not is_after_milestone { return @has_lent(id, handover, Map(), wanted) }

  if @next_milestones.is_empty() { @next_milestones = next_milestones(@project, spans) }
  if not @behind.has(handover) { @behind[handover] = @find_behind(handover, used) }

  @has_lent(id, handover, @behind[handover], wanted)
}

// Adds up the task's own lenders, and those behind the milestones that it comes right after. One
// that it follows in several ways only counts once.
fn Loans.has_lent(self, id: TaskId, handover: Handover, behind: Behind, wanted: i128) -> Bool {
  proved require id < @project.tasks.size
    and are_true_lenders(@project.tasks, @spans, handover, behind)
  proved require every direct in @project.tasks[id].after {
    if took_no_time(@spans, direct) and handover.moment < @spans[direct].start {
      people_behind(behind, direct) >= wanted
        or has_all(@project.tasks, @spans, handover, behind, direct)
    }
  }

  claim result == (lent(@project.tasks, @spans, id, handover.crew, handover.moment) >= wanted)

  (tasks, spans) = (@project.tasks, @spans)
  var found = Lenders {}
  for at, direct in tasks[id].after {
    invariant found.are_behind(tasks, spans, handover, id)
    invariant every seen in tasks[id].after[..at] {
      found.has_all_via(tasks, spans, handover, behind, seen)
    }

    proof predecessors.follows_by_one_step(tasks, spans, id, direct)
    found.add(tasks, spans, handover, direct)
    lenders = behind.get(direct) else continue

    // Where many people are reserved, many tasks can each want thousands, so this saves listing
    // them.
    if lenders.people >= wanted {
      prove every lender in lenders.tasks { follows(tasks, spans, id, lender) } by {
        predecessors.follows_by_one_step(tasks, spans, id, lender)
      }

      prove lenders.people <= lent(tasks, spans, id, handover.crew, handover.moment)
      return true
    }

    spec before = found
    for lender in lenders.tasks {
      invariant found.are_behind(tasks, spans, handover, id)
      invariant every other in before.tasks { found.tasks.has(other) }
      invariant every other in lenders.tasks { _rest.has(other) or found.tasks.has(other) }

      if found.people >= wanted { return true }

      proof predecessors.follows_by_one_step(tasks, spans, id, lender)
      found.add(tasks, spans, handover, lender)
    }
  }

  proof all_or_enough(tasks, spans, handover, behind, found, id, wanted)
  found.people >= wanted
}

fn next_milestones(project: Plan, spans: [Span]) -> List<List<TaskId>> {
  proved require spans.size == project.tasks.size
  claim are_next(project.tasks, spans, result)

  project.successors.map(laters => laters.keys().filter(id => spans[id].start == spans[id].finish))
}

// Passes each task that let people go in the handover on to the milestones that follow it.
fn Loans.find_behind(self, handover: Handover, used: Usage) -> Behind {
  proved require are_next(@project.tasks, @spans, @next_milestones)
  proved require used.describes(@project.tasks, @spans, handover.crew)
    and handover.moment < handover.until
  claim is_complete(@project.tasks, @spans, handover, result)

  (tasks, spans) = (@project.tasks, @spans)

  // No task wants more people than it takes, less those who were free.
  changes = used.between(handover.moment, handover.until)
  enough = (changes.map(change => change.people).max() else 0) - handover.free
  proof most_taken_is_enough(tasks, spans, handover, changes, enough)

  var behind = Map<TaskId, Lenders>()
  for at, change in changes {
    invariant are_true_lenders(tasks, spans, handover, behind)
    invariant every lender: TaskId { is_passed_on(tasks, spans, handover, behind, enough, lender) }
    invariant every seen in changes[..at] {
      people_of(tasks, spans, handover, seen.task) == 0
        or is_handed_in(tasks, spans, handover, behind, enough, seen.task)
    }

    if spans[change.task].start <= handover.moment {
      @pass_on(handover, enough, change.task, edit behind)
    }
  }

  proof passing_on_is_complete(tasks, spans, handover, behind, enough)
  behind
}

// Adds a lender to each milestone that follows it. It stops at one that has `enough` people behind
// it already, or else every lender would go through every milestone.
fn Loans.pass_on(self, handover: Handover, enough: i128, lender: TaskId, edit behind: Behind) {
  proved require are_next(@project.tasks, @spans, @next_milestones)
  proved require people_of(@project.tasks, @spans, handover, lender) > 0
    and are_true_lenders(@project.tasks, @spans, handover, behind)
  proved require is_passed_on(@project.tasks, @spans, handover, behind, enough, lender)
  claim are_true_lenders(@project.tasks, @spans, handover, behind)
    and only_gains(old behind, behind, lender)
  claim is_passed_on(@project.tasks, @spans, handover, behind, enough, lender)
  claim is_handed_in(@project.tasks, @spans, handover, behind, enough, lender)

  (tasks, spans) = (@project.tasks, @spans)
  var pending: List<TaskId> = [lender]
  while pending.pop() is some(earlier) {
    invariant are_true_lenders(tasks, spans, handover, behind)
      and only_gains(old behind, behind, lender)
    invariant every id in pending { id == lender or is_behind(behind, id, lender) }
    invariant every id: TaskId {
      if (id == lender or is_behind(behind, id, lender)) and not pending.has(id) {
        has_reached_next(tasks, spans, handover, behind, enough, lender, id)
      }
    }

    spec before = behind
    spec waiting = pending
    for at, id in @next_milestones[earlier] {
      invariant are_true_lenders(tasks, spans, handover, behind)
        and only_gains(before, behind, lender)
      invariant every other: TaskId {
        pending.has(other)
          == (waiting.has(other)
            or (is_behind(behind, other, lender) and not is_behind(before, other, lender)))
      }

      invariant every seen in @next_milestones[earlier][..at] {
        has_reached(spans, handover, behind, enough, lender, seen)
      }

      proof predecessors.follows_by_one_step(tasks, spans, id, lender)
      if spans[id].start <= handover.until
          and @add_behind(handover, enough, lender, id, edit behind) {
        pending.push(id)
      }
    }
  }
}

// Adds a lender to one milestone. Returns false if it has that lender already, or has enough.
fn Loans.add_behind(
  self,
  handover: Handover,
  enough: i128,
  lender: TaskId,
  id: TaskId,
  edit behind: Behind,
) -> Bool {
  proved require are_true_lenders(@project.tasks, @spans, handover, behind)
  proved require people_of(@project.tasks, @spans, handover, lender) > 0
  proved require took_no_time(@spans, id) and follows(@project.tasks, @spans, id, lender)
  claim are_true_lenders(@project.tasks, @spans, handover, behind)
    and only_gains(old behind, behind, lender)
  claim is_behind(behind, id, lender) or people_behind(behind, id) >= enough
  claim every other: TaskId {
    (is_behind(behind, other, lender) and not is_behind(old behind, other, lender))
      == (result and other == id)
  }

  edit lenders = behind.get_or_insert(id, Lenders {})
  if lenders.people >= enough or lenders.tasks.has(lender) { return false }
  lenders.add(@project.tasks, @spans, handover, lender)
  true
}

// Adds the task, if it had any of the crew.
fn Lenders.add(edit self, tasks: [Task], spans: [Span], handover: Handover, id: TaskId) {
  proved require id < tasks.size
    and spans.size == tasks.size
    and @people == total(tasks, spans, handover, @tasks)
  claim @people == total(tasks, spans, handover, @tasks) and @people >= old @people
  claim every other: TaskId {
    @tasks.has(other)
      == ((old @tasks).has(other) or (other == id and people_of(tasks, spans, handover, id) > 0))
  }

  people = tasks[id].needs.get(handover.crew) else return
  if spans[id].start <= handover.moment < spans[id].finish and @tasks.add(id) {
    @people += people
    proof sum_differs_at(
      range_list(0, tasks.size),
      id,
      at => if @tasks.has(at) { people_of(tasks, spans, handover, at) } else { 0 },
      at => if (old @tasks).has(at) { people_of(tasks, spans, handover, at) } else { 0 },
    )
  }
}
