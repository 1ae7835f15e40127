// The booked tasks whose predecessors are done, while they wait for their dates.
import ./plan { Plan, TaskId }
import ./timeline { Day, Tick }

// `turn` is the task's place in the line for people.
data Booking { day: Day, turn: Size, id: TaskId }

pub type Diary {
  pub readonly project: read Plan,
  bookings: Heap<Booking>,  // With the soonest on top.
}
  claim is_heap(@bookings.items(), is_sooner)
  claim every booking in @bookings.items() {
    booking.id < @project.tasks.size and @project.tasks[booking.id].booking() == booking.day
  }

fn is_sooner(a: Booking, b: Booking) -> Bool { (a.day, a.turn) < (b.day, b.turn) }

pub fn Diary.new(project: Plan) -> Diary {
  claim identical(result.project, project) and every id: TaskId { not result.has(id) }

  Diary { project, bookings: Heap() }
}

pub spec fn Diary.has(self, id: TaskId) -> Bool {
  any booking in @bookings.items() { booking.id == id }
}

pub fn Diary.add(edit self, id: TaskId, day: Day) {
  proved require id < @project.tasks.size and @project.tasks[id].booking() == day
  claim identical(@project, old @project)
  claim every other: TaskId { @has(other) == ((old self).has(other) or other == id) }

  @bookings.push(Booking { day, turn: @project.turn_of[id], id }, is_sooner)
}

pub fn Diary.next_morning(self) -> Tick? {
  claim every id, task in @project.tasks {
    if @has(id) { result is some(morning) and task.is_early(morning - 1) }
  }

  timeline.start_of((try @bookings.peek()).day)
}

// Removes and returns the first task whose date has come, if any has.
pub fn Diary.take_due(edit self, now: Tick) -> TaskId? {
  claim identical(@project, old @project)
  claim if result is some(id) { (old self).has(id) and not @project.tasks[id].is_early(now) }
  claim every other: TaskId { result == other or @has(other) == (old self).has(other) }

  if (try @next_morning()) > now { return none }
  @bookings.pop(is_sooner)?.id
}
