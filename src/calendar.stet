// Working calendars: which days count, and when work that begins at some time is done.
import bitset { BitSet }
import ./timeline { Day, Tick, Weekday, day_of_week, end_of_time, ticks_per_day }

// `weekdays` says which days of the week are worked, from Monday.
pub data Calendar { weekdays: [Bool; 7], days_off: BitSet = BitSet.new() }

// The work would run past the last date that can be written.
pub data OutOfDates {}

pub fn monday_to_friday() -> Calendar {
  Calendar { weekdays: [true, true, true, true, true, false, false] }
}

pub fn Calendar.works_on(self, day: Day) -> Bool {
  @weekdays[day_of_week(day)] and not @days_off.has(day)
}

pub proof fn same_days_work_alike(a: Calendar, b: Calendar) {
  require a.weekdays == b.weekdays and a.days_off.key() == b.days_off.key()
  claim every day: Day { a.works_on(day) == b.works_on(day) }
}

// Keeps only the days that `other` works too.
pub fn Calendar.restrict_to(edit self, other: Calendar) {
  claim every day: Day {
    @works_on(day) == ((old self).works_on(day) and other.works_on(day))
  }

  for index in 0..7 {
    @weekdays[index] = @weekdays[index] and other.weekdays[index]
  }

  @days_off.add_all(other.days_off)
}

pub spec fn Calendar.works_at(self, tick: Int) -> Bool {
  0 <= tick < end_of_time and @works_on(tick / ticks_per_day)
}

// The number of working ticks in `from..to`.
pub spec fn Calendar.work_between(self, from: Int, to: Int) -> Int {
  decreases to - from

  if to <= from { return 0 }
  @work_between(from, to - 1) + if @works_at(to - 1) { 1 } else { 0 }
}

// Returns the first working tick at or after `from`.
pub fn Calendar.next_opening(self, from: Tick) -> Tick {
  claim if succeeds { from <= result and @works_at(result) }
  claim if succeeds {
    every tick in from..result { not @works_at(tick) }
  }

  var at = from
  while at < end_of_time {
    if @works_on(at / ticks_per_day) { return at }
    at += rest_of_day(at)
  }

  fail OutOfDates {}
}

// Returns when `work` ticks of work are done, if they begin at `start`.
pub fn Calendar.finish(self, start: Tick, work: Size) -> Tick {
  claim if succeeds { start <= result and @work_between(start, result) == work }
  claim if succeeds {
    if work == 0 { result == start } else { @works_at(result - 1) }
  }

  var at = start, left = work
  while left > 0 {
    invariant start <= at and @work_between(start, at) + left == work

    if at == end_of_time { fail OutOfDates {} }
    is_working = @works_on(at / ticks_per_day)
    step = if is_working { min(left, rest_of_day(at)) } else { rest_of_day(at) }
    prove every tick in at..at + step + 1 {
      @work_between(start, tick)
        == @work_between(start, at) + if is_working { tick - at } else { 0 }
    }

    if is_working { left -= step }
    at += step
  }

  at
}

fn rest_of_day(at: Tick) -> Int { ticks_per_day - at % ticks_per_day }
