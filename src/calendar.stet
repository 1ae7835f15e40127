// Working calendars: which days count, and when work that begins at some time is done.
import bitset { BitSet }
import ./timeline { Day, Tick, Weekday, day_of_week, end_of_time, ticks_per_day }

// `weekdays` says which days of the week are worked, from Monday.
pub data Calendar { weekdays: [Bool; 7], days_off: BitSet = BitSet.new() }

// The work would run past the last date that can be written.
pub data OutOfDates {}

pub fn monday_to_friday() -> Calendar {
  Calendar { weekdays: [true, true, true, true, true, false, false] }
}

pub fn Calendar.works_on(self, day: Day) -> Bool {
  @weekdays[day_of_week(day)] and not @days_off.has(day)
}

pub proof fn same_days_work_alike(a: Calendar, b: Calendar) {
  require a.weekdays == b.weekdays and a.days_off.key() == b.days_off.key()
  claim every day: Day { a.works_on(day) == b.works_on(day) }
}

// Keeps only the days that `other` works too.
pub fn Calendar.restrict_to(edit self, other: Calendar) {
  claim every day: Day {
    @works_on(day) == ((old self).works_on(day) and other.works_on(day))
  }

  for index in 0..7 {
    @weekdays[index] = @weekdays[index] and other.weekdays[index]
  }

  @days_off.add_all(other.days_off)
}

pub spec fn Calendar.works_at(self, tick: Int) -> Bool {
  0 <= tick < end_of_time and @works_on(tick / ticks_per_day)
}

// The number of working ticks in `from..to`.
pub spec fn Calendar.work_between(self, from: Int, to: Int) -> Int {
  decreases to - from

  if to <= from { return 0 }
  @work_between(from, to - 1) + if @works_at(to - 1) { 1 } else { 0 }
}

// The last working tick in `from..to`, or the tick before `from` if there's none.
pub spec fn Calendar.last_tick(self, from: Int, to: Int) -> Int {
  decreases to - from

  if to <= from { from - 1 } else if @works_at(to - 1) { to - 1 } else { @last_tick(from, to - 1) }
}

pub fn Calendar.last_working(self, from: Tick, to: Tick) -> Int {
  claim result == @last_tick(from, to) and result < max(from, to)

  var at = to
  while at > from {
    day = (at - 1) / ticks_per_day
    if @works_on(day) { return at - 1 }
    morning = day * ticks_per_day
    prove every tick in morning..at + 1 { @last_tick(from, tick) == @last_tick(from, morning) }
    at = morning
  }

  from - 1
}

// Returns when `work` ticks of work are done, if they begin at `start`.
pub fn Calendar.finish(self, start: Tick, work: Size) -> Tick {
  claim if succeeds { start <= result and @work_between(start, result) == work }
  claim if succeeds {
    if work == 0 { result == start } else { @works_at(result - 1) }
  }

  var at = start, left = work
  while left > 0 {
    invariant start <= at and @work_between(start, at) + left == work

    if at == end_of_time { fail OutOfDates {} }
    is_working = @works_on(at / ticks_per_day)
    step = if is_working { min(left, rest_of_day(at)) } else { rest_of_day(at) }
    prove every tick in at..at + step + 1 {
      @work_between(start, tick)
        == @work_between(start, at) + if is_working { tick - at } else { 0 }
    }

    if is_working { left -= step }
    at += step
  }

  at
}

fn rest_of_day(at: Tick) -> Int { ticks_per_day - at % ticks_per_day }
