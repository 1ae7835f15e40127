// The booked tasks whose predecessors are done, while they wait for their dates.
import ./plan { TaskId }
import ./timeline { Tick }

// `turn` is the task's place in the line for people.
pub data Booking { morning: Tick, turn: Size, id: TaskId }

pub type Diary { bookings: Heap<Booking> }  // With the soonest on top.
  claim is_heap(@bookings.items(), is_sooner)

fn is_sooner(a: Booking, b: Booking) -> Bool { (a.morning, a.turn) < (b.morning, b.turn) }

pub fn Diary.new() -> Diary { Diary { bookings: Heap() } }

pub fn Diary.add(edit self, booking: Booking) { @bookings.push(booking, is_sooner) }

pub fn Diary.next_morning(self) -> Tick? { @bookings.peek()?.morning }

// Removes and returns the first task whose date has come, if any has.
pub fn Diary.take_due(edit self, now: Tick) -> TaskId? {
  if (try @next_morning()) > now { return none }
  @bookings.pop(is_sooner)?.id
}
