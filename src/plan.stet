// A project plan, and the checks that make sure that it can be played to its end.
import graph
import ./calendar { Calendar }
import ./timeline { Day, Tick, Work }

// Positions in a plan's lists of tasks and of crews.
pub type TaskId = Size
pub type CrewId = Size

// Tasks are of one kind if they need the same people on the same days, and are all booked or all
// not. The first of them stands for the kind.
pub type Kind = TaskId

pub type People = Int where it >= 1

pub type Hundredths = Decimal(2)
pub type Percent = Hundredths where 0 <= it <= 100

// 100%, in the units of a Percent.
pub const certain = 10_000

pub data Estimate { low: Work, likely: Work, high: Work } where low <= likely <= high

pub data Crew { name: Text, people: People }

// How far a task had got by the plan's first day.
pub type Stage = not_started | under_way(left: Estimate) | finished(Day)

pub data Task {
  name: Text,
  estimate: Estimate,
  calendar: Frozen<Calendar>,  // The days on which the task and all of its crews can work.
  after: List<TaskId> = [],
  needs: Map<CrewId, People> = Map(),
  priority: Int? = none,  // The lowest goes first, and none goes last.
  stage: Stage = :not_started,
  booked: Day? = none,
}

// The date that the task is booked for, unless it has started, when that no longer counts.
pub fn Task.booking(self) -> Day? {
  if @stage is :not_started { @booked } else { none }
}

pub fn Task.is_booked(self) -> Bool { @booking() is not none }

// Whether the task hasn't started, and is booked for a later date than this moment's.
pub spec fn Task.is_early(self, tick: Int) -> Bool {
  @stage is :not_started and @booked is some(day) and tick < timeline.start_of(day)
}

pub fn Task.is_finished(self) -> Bool { @stage is :finished(_) }

pub fn Task.is_under_way(self) -> Bool { @stage is :under_way(_) }

// The work that's still to be played.
pub fn Task.remaining(self) -> Estimate {
  match @stage {
    :not_started => @estimate
    :under_way(left) => left
    :finished(_) => Estimate { low: 0, likely: 0, high: 0 }
  }
}

pub data Risk { name: Text, chance: Percent, delay: Estimate, hits: Set<TaskId> }

pub type Plan {
  pub readonly first_day: Day,  // Work is played from its morning. It's the status date, if any.
  pub readonly crews: List<Crew>,
  pub readonly tasks: List<Task>,
  pub readonly risks: List<Risk>,
  pub readonly successors: List<Set<TaskId>>,  // For each task, those that come right after it.
  pub readonly kind_of: List<Kind>,            // For each task.
  pub readonly turn_of: List<Size>,            // For each task, its place in the line for people.
  pub readonly bookings: Map<TaskId, Day>,     // For each booked task that hasn't started.
}
  // No plan has a circular dependency.
  claim every ids: List<TaskId> { not is_loop(@tasks, ids) }

  // No unfinished task needs more people than its crew has.
  claim every task in @tasks {
    every crew, people in task.needs {
      crew < @crews.size and (task.is_finished() or people <= @crews[crew].people)
    }
  }

  // Nor do the tasks under way, taken together.
  claim every id, crew in @crews { people_under_way(@tasks, id, @tasks.size) <= crew.people }

  claim every task in @tasks { can_be_booked(task) }

  // No task is waiting for a date that has already passed.
  claim every task in @tasks {
    if task.stage is :not_started and task.booked is some(day) { day >= @first_day }
  }

  // No task comes after one that isn't there, or has got ahead of one.
  claim every task in @tasks {
    every earlier in task.after { earlier < @tasks.size and is_in_turn(task, @tasks[earlier]) }
  }

  claim @successors.size == @tasks.size
  claim every earlier, laters in @successors {
    every later: TaskId { laters.has(later) == comes_after(@tasks, later, earlier) }
  }

  claim every id: TaskId { @bookings.get(id) == booking_at(@tasks, id) }

  claim @kind_of.size == @tasks.size
  claim every id, kind in @kind_of { kind < @tasks.size and are_alike(@tasks[id], @tasks[kind]) }

// Why a plan could never finish, or can't have got as far as it says.
pub type Refusal =
  | circular(List<TaskId>)  // Each task comes after the next, and the last comes after the first.
  | crew_too_small(task: TaskId, crew: CrewId)
  | no_working_day(TaskId)
  | bad_booking(task: TaskId, fault: BookingFault)
  | predecessor_unfinished(task: TaskId, earlier: TaskId)
  | predecessor_finished_later(task: TaskId, earlier: TaskId)
  | too_many_under_way(under_way: List<TaskId>, crew: CrewId)

pub fn Plan.new(
  first_day: Day,
  take crews: List<Crew>,
  take tasks: List<Task>,
  take risks: List<Risk>,
) -> Plan {
  // The plan is the one that was given, with no dependency or need left out.
  claim if succeeds {
    result.first_day == first_day
      and identical(result.crews, old crews)
      and identical(result.tasks, old tasks)
      and identical(result.risks, old risks)
  }

  // A task is only said to lack people or working days if it does.
  claim if fails :crew_too_small(id, crew) {
    (old tasks)[id].needs.get(crew) is some(people) and people > (old crews)[crew].people
  }

  claim if fails :no_working_day(id) {
    every day: Day { not (old tasks)[id].calendar.works_on(day) }
  }

  if find_loop(tasks) is some(ids) { fail Refusal.circular(ids) }
  for id, task in tasks {
    if not task.calendar.weekdays.has(true) { fail Refusal.no_working_day(id) }
    for crew, people in task.needs {
      if people > crews[crew].people and not task.is_finished() {
        fail Refusal.crew_too_small(id, crew)
      }
    }

    if task.booking_fault(first_day) is some(fault) { fail Refusal.bad_booking(id, fault) }
    check_predecessors(tasks, id)
  }

  check_under_way(crews, tasks)
  successors = successors_of(tasks)
  kind_of = kinds_of(tasks)
  turn_of = turns_of(tasks)
  bookings = bookings_of(tasks)
  Plan { first_day, crews, tasks, risks, successors, kind_of, turn_of, bookings }
}

spec fn booking_at(tasks: [Task], id: TaskId) -> Day? {
  if id < tasks.size { tasks[id].booking() } else { none }
}

fn bookings_of(tasks: [Task]) -> Map<TaskId, Day> {
  claim every id: TaskId { result.get(id) == booking_at(tasks, id) }

  var bookings = Map<TaskId, Day>()
  for id, task in tasks {
    if task.booking() is some(day) { bookings[id] = day }
  }

  bookings
}

// Whether the task's booking, if it counts, is for one of its working days and some likely work.
pub spec fn can_be_booked(task: Task) -> Bool {
  if task.stage is :not_started and task.booked is some(day) {
    task.calendar.works_on(day) and task.estimate.likely > 0
  } else {
    true
  }
}

pub type BookingFault = too_early | day_off | no_likely_work

// Returns the first thing that's wrong with the task's booking, if anything is.
pub fn Task.booking_fault(self, first_day: Day) -> BookingFault? {
  claim (result is none) == (can_be_booked(self) and (@booking() else first_day) >= first_day)

  day = try @booking()
  if day < first_day { return :too_early }
  if not @calendar.works_on(day) { return :day_off }
  if @estimate.likely == 0 { return :no_likely_work }
  none
}

// Whether the task's progress is possible, given that of one of its predecessors.
pub spec fn is_in_turn(task: Task, earlier: Task) -> Bool {
  match task.stage {
    :not_started => true
    :under_way(_) => earlier.is_finished()
    :finished(day) => earlier.stage is :finished(before) and before <= day
  }
}

fn check_predecessors(tasks: [Task], id: TaskId) {
  claim succeeds == every earlier in tasks[id].after {
    if earlier < tasks.size { is_in_turn(tasks[id], tasks[earlier]) }
  }

  claim succeeds or fails :predecessor_unfinished(_, _) or fails :predecessor_finished_later(_, _)

  if tasks[id].stage is :not_started { return }
  for earlier in tasks[id].after {
    :finished(before) = tasks[earlier].stage else fail Refusal.predecessor_unfinished(id, earlier)
    if tasks[id].stage is :finished(day) and day < before {
      fail Refusal.predecessor_finished_later(id, earlier)
    }
  }
}

// How many of a crew are on those of the first `count` tasks that are under way.
pub spec fn people_under_way(tasks: [Task], crew: CrewId, count: Int) -> Int {
  range_list(0, min(count, tasks.size)).sum(id => people_if_under_way(tasks[id], crew))
}

pub spec fn people_if_under_way(task: Task, crew: CrewId) -> Int {
  if task.is_under_way() { task.needs.get(crew) else 0 } else { 0 }
}

fn check_under_way(crews: [Crew], tasks: [Task]) {
  claim succeeds
    == every id, crew in crews { people_under_way(tasks, id, tasks.size) <= crew.people }
  claim succeeds or fails :too_many_under_way(_, _)

  var free = crews.map(crew => Int(crew.people))
  for id, task in tasks {
    invariant free.size == crews.size and every crew, spare in free {
      spare >= 0 and spare + people_under_way(tasks, crew, id) == crews[crew].people
    }

    if not task.is_under_way() { continue }
    for crew, people in task.needs {
      invariant free.size == crews.size and every other, spare in free {
        spare >= 0
          and spare
              + people_under_way(tasks, other, id)
              + (if _rest.has(other) { 0 } else { people_if_under_way(task, other) })
            == crews[other].people
      }

      prove people_under_way(tasks, crew, id + 1) <= people_under_way(tasks, crew, tasks.size)
      if people > free[crew] {
        fail Refusal.too_many_under_way(under_way_with(tasks, crew), crew)
      }

      free[crew] -= people
    }
  }
}

fn under_way_with(tasks: [Task], crew: CrewId) -> List<TaskId> {
  List
    .filled_by(tasks.size, id => TaskId(id))
    .filter(id => tasks[id].is_under_way() and tasks[id].needs.has(crew))
}

pub spec fn are_alike(a: Task, b: Task) -> Bool {
  a.needs == b.needs
    and a.is_booked() == b.is_booked()
    and every day: Day { a.calendar.works_on(day) == b.calendar.works_on(day) }
}

// The order of a task's needs counts too, since it decides which crew it's said to wait for.
data Demand { needs: List<MapEntry<CrewId, People>>, weekdays: [Bool; 7], is_booked: Bool }

fn kinds_of(tasks: [Task]) -> List<Kind> {
  claim result.size == tasks.size
  claim every id, kind in result { kind < tasks.size and are_alike(tasks[id], tasks[kind]) }

  // A set of days off is large, so it has a map of its own, which copies each set just once.
  var by_days_off = Map<List<u64>, Map<Demand, Kind>>(), kinds = List<Kind>()
  for id, task in tasks {
    invariant kinds.size == id
    invariant every at, first in kinds { first < id and are_alike(tasks[at], tasks[first]) }
    invariant every days_off, firsts in by_days_off {
      every key, kind in firsts {
        kind < id
          and tasks[kind].calendar.days_off.key() == days_off
          and tasks[kind].calendar.weekdays == key.weekdays
          and tasks[kind].needs.entry_list() == key.needs
          and tasks[kind].is_booked() == key.is_booked
      }
    }

    edit by_demand = by_days_off.get_or_insert(task.calendar.days_off.key(), Map())
    demand = Demand {
      needs: task.needs.entry_list(),
      weekdays: task.calendar.weekdays,
      is_booked: task.is_booked(),
    }

    kind = Kind(by_demand.get_or_insert(demand, id))
    proof calendar.same_days_work_alike(task.calendar, tasks[kind].calendar)
    prove are_alike(task, tasks[kind])
    kinds.push(kind)
  }

  kinds
}

// Booked tasks go ahead of the rest. Then the lowest priority number goes first, and no number goes
// last. A tie goes by the plan's order.
fn turns_of(tasks: [Task]) -> List<Size> {
  in_turn = List.filled_by(tasks.size, id => TaskId(id)).sorted_by(id => {
    task = tasks[id]
    (not task.is_booked(), task.priority is none, task.priority else 0)
  })

  var turns = List.filled(tasks.size, Size(0))
  for turn, id in in_turn { turns[id] = turn }

  turns
}

// Whether `a` gets people ahead of `b`.
pub fn Plan.goes_first(self, a: TaskId, b: TaskId) -> Bool { @turn_of[a] < @turn_of[b] }

fn successors_of(tasks: [Task]) -> List<Set<TaskId>> {
  claim result.size == tasks.size
  claim every earlier, laters in result {
    every later: TaskId { laters.has(later) == comes_after(tasks, later, earlier) }
  }

  var successors = List.filled(tasks.size, Set<TaskId>())
  for id, task in tasks {
    invariant every earlier, laters in successors {
      every later: TaskId {
        laters.has(later) == (later < id and comes_after(tasks, later, earlier))
      }
    }

    for at, before in task.after {
      invariant every earlier, laters in successors {
        every later: TaskId {
          laters.has(later)
            == if later == id {
              task.after[..at].has(earlier)
            } else {
              later < id and comes_after(tasks, later, earlier)
            }
        }
      }

      successors[before].add(id)
    }
  }

  successors
}

pub fn Plan.likely_work(self) -> List<Size> { @tasks.map(task => Size(task.remaining().likely)) }

// Returns the day on which the plan is done, if the last of its remaining work ends at `finish`.
pub fn Plan.last_day(self, finish: Tick) -> Day {
  @finished_on() else timeline.finish_day(finish, @first_day)
}

// Returns the latest date on which a task finished, if they all have.
fn Plan.finished_on(self) -> Day? {
  claim (result is not none) == @is_finished()
  claim if result is some(day) { @is_latest_finish(day) }

  var latest: Day? = none
  for task in @tasks {
    :finished(day) = task.stage else return none
    latest = max(day, latest else day)
  }

  latest
}

pub spec fn Plan.is_finished(self) -> Bool {
  @tasks.size > 0 and every task in @tasks { task.is_finished() }
}

pub spec fn Plan.is_latest_finish(self, day: Day) -> Bool {
  (any task in @tasks { task.stage == :finished(day) })
    and every task in @tasks { task.stage is :finished(other) and other <= day }
}

// Whether there's an amount of work for each task: none for those that are finished, and some for
// those that are booked.
pub spec fn Plan.allows(self, work: [Size]) -> Bool {
  work.size == @tasks.size and every id, task in @tasks {
    (not task.is_finished() or work[id] == 0) and (task.booking() is none or work[id] > 0)
  }
}

spec fn comes_after(tasks: [Task], later: Int, earlier: TaskId) -> Bool {
  0 <= later < tasks.size and tasks[later].after.has(earlier)
}

// Whether each of these tasks waits for one of them, so that none of them could ever start.
pub spec fn is_loop(tasks: [Task], ids: [TaskId]) -> Bool {
  ids.size > 0 and every id in ids {
    any other in ids { comes_after(tasks, id, other) }
  }
}

fn find_loop(tasks: [Task]) -> List<TaskId>? {
  claim if result is none {
    every ids: List<TaskId> { not is_loop(tasks, ids) }
  }

  dependencies = graph.Graph.from_edges(tasks.size, links(tasks))
    else panic("every predecessor is one of the tasks")
  order = dependencies.reverse_toposort() catch cycle {
    return cycle.nodes.map(node => TaskId(node))
  }

  prove every ids: List<TaskId> { not is_loop(tasks, ids) } by {
    order_has_no_loop(tasks, order, ids)
  }

  none
}

// Returns a pair of a task and its predecessor for each dependency.
fn links(tasks: [Task]) -> List<(Int, Int)> {
  claim every id, task in tasks {
    every earlier in task.after { result.has((id, earlier)) }
  }

  var pairs = List<(Int, Int)>()
  for id, task in tasks {
    for earlier in task.after { pairs.push((id, earlier)) }
  }

  pairs
}

// By induction along the order, no task is in a loop, as none of its predecessors is.
proof fn order_has_no_loop(tasks: [Task], order: [u32], ids: [TaskId]) {
  require every id in 0..tasks.size {
    any at in 0..order.size { order[at] == id }
  }

  require every at in 0..order.size {
    order[at] < tasks.size and every earlier in tasks[order[at]].after {
      any before in 0..at { order[before] == earlier }
    }
  }

  claim not is_loop(tasks, ids)

  if is_loop(tasks, ids) {
    prove every at in 0..order.size { not ids.has(order[at]) }
    prove ids.has(ids[0])
  }
}
