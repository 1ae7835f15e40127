// The booked tasks whose predecessors are done, while they wait for their dates.
import ./plan { TaskId }
import ./timeline { Tick }

pub data Booking { morning: Tick, id: TaskId }

pub type Diary { bookings: Heap<Booking> }  // With the soonest on top.
  claim is_heap(@bookings.items(), is_sooner)

fn is_sooner(a: Booking, b: Booking) -> Bool { a.morning < b.morning }

pub fn Diary.new() -> Diary { Diary { bookings: Heap() } }

pub fn Diary.add(edit self, booking: Booking) { @bookings.push(booking, is_sooner) }

pub fn Diary.next_morning(self) -> Tick? { @bookings.peek()?.morning }

// Removes and returns the tasks whose dates have come.
pub fn Diary.take_due(edit self, now: Tick) -> List<TaskId> {
  var due = List<TaskId>()
  while @next_morning() is some(morning) and morning <= now {
    booking = @bookings.pop(is_sooner) else panic("a booking is due")
    due.push(booking.id)
  }

  due
}
