// The days on which the trials finished, and the odds that follow from them.
import ./plan { Hundredths, certain }
import ./timeline { Day }

// A confidence level, in percent.
pub type Level = Hundredths where 0 < it <= 100, "must be above 0 and at most 100"

pub type Finishes { pub readonly days: List<Day> }
  claim @days.size > 0
  claim every later in 0..@days.size {
    every earlier in 0..later { @days[earlier] <= @days[later] }
  }

pub fn Finishes.of(days: [Day]) -> Finishes {
  require days.size > 0
  claim is_permutation(result.days, days)

  Finishes { days: days.sorted() }
}

// Returns how many trials finished on or before this day.
pub fn Finishes.count_by(self, day: Day) -> Size {
  claim result == @days.size - @days.count(finish => finish > day)

  @days.count(finish => finish <= day)
}

// Returns the first day by which at least this share of the trials had finished.
pub fn Finishes.day_at(self, level: Level) -> Day {
  // The date doesn't promise more than the trials showed, and no earlier date would do.
  claim @days.count(finish => finish <= result) * certain >= level.units * @days.size
  claim @days.count(finish => finish < result) * certain < level.units * @days.size

  needed = (level.units * @days.size).ceil_div(certain)
  @days[needed - 1]
}

pub proof fn higher_confidence_is_never_earlier(finishes: Finishes, lower: Level, higher: Level) {
  require lower <= higher
  claim finishes.day_at(lower) <= finishes.day_at(higher)
}

// A sponsor who is given a level's date, and asks for the chance of meeting it, hears no less.
pub proof fn chance_agrees_with_level(finishes: Finishes, level: Level) {
  claim finishes.count_by(finishes.day_at(level)) * certain >= level.units * finishes.days.size
}

test "a level gets the first day that enough trials met" {
  finishes = Finishes.of([40, 10, 20, 20])
  levels: List<Level> = [0.01, 25, 25.01, 75, 75.01, 100]
  expect levels.map(level => finishes.day_at(level)) == [10, 10, 20, 20, 40, 40]
  expect [9, 10, 20, 39, 40].map(day => finishes.count_by(day)) == [0, 1, 3, 3, 4]
}

test "one trial answers every level" (level: Level) { expect Finishes.of([7]).day_at(level) == 7 }
