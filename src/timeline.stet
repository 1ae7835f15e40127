// Time as a trial counts it. A day has 100 ticks, so that short tasks aren't rounded to whole days,
// and people who finish one task at noon can begin the next that afternoon.
import time { Date }

pub const ticks_per_day = 100

// Dates run from 0000-01-01 to 9999-12-31, which is this many days.
const day_count = 3_652_425
const days_before_1970 = 719_528
pub const end_of_time = day_count * ticks_per_day

// Days and ticks are both counted from the start of 0000-01-01.
pub type Day = Int where 0 <= it < day_count
pub type Tick = Int where 0 <= it <= end_of_time

// An amount of working time, in ticks.
pub type Work = Int where 0 <= it <= end_of_time

// The time from `start` up to `finish`, including any days off in between. A task's slot is one,
// and so is its hold.
pub data Span { start: Tick, finish: Tick }

pub table Weekday | label: Str {
  monday          | "Mon"
  tuesday         | "Tue"
  wednesday       | "Wed"
  thursday        | "Thu"
  friday          | "Fri"
  saturday        | "Sat"
  sunday          | "Sun"
}

// Returns the day's position in its week, with 0 for Monday. Day 0 was a Saturday.
pub fn day_of_week(day: Day) -> Int { (day + 5) % 7 }

pub fn day_of(date: Date) -> Day { date.day_number() + days_before_1970 }

pub fn date_of(day: Day) -> Date { Date.from_day_number(day - days_before_1970) }

pub fn start_of(day: Day) -> Tick { day * ticks_per_day }

// Returns the day on which something that ends at `finish` is done. What ends with Friday is done
// on Friday, and nothing is done before the project's first day.
pub fn finish_day(finish: Tick, first_day: Day) -> Day {
  max(first_day, finish.ceil_div(ticks_per_day) - 1)
}

test "a date keeps its identity and its weekday" (date: Date) {
  expect date_of(day_of(date)) == date
  expect day_of_week(day_of(date)) + 1 == date.weekday()
}

expect "{date_of(0)} {date_of(day_count - 1)}" == "0000-01-01 9999-12-31"
expect [700, 701, 800, 801].map(finish => finish_day(finish, 7)) == [7, 7, 7, 8]
