// Reads the values on a plan file's lines. Their ranges are checked here, as they come in.
import time { Date }
import ./outline { Line }
import ./plan { Estimate, Hundredths }
import ./timeline { Day, Work }

pub fn day(line: Line) -> Day {
  timeline.day_of(Date.parse(line.value) else fail expected(line, "a date such as 2027-02-01"))
}

// Reads low, likely and high, or one number that stands for all three.
pub fn estimate(line: Line) -> Estimate {
  match line.value.words().map(word => work(Line { ..line, value: word })) {
    [only] => Estimate { low: only, likely: only, high: only }
    [low, likely, high] if low <= likely <= high => Estimate { low, likely, high }
    else => fail expected(line, "low, likely and high in that order, or just one number")
  }
}

fn work(line: Line) -> Work {
  days = Hundredths.read(line.value)
    else fail expected(line, "a number of days with at most two decimals")
  if days < 0 { fail line.mistake("a number of days can't be negative") }

  // A tick is a hundredth of a day.
  Work.of(days.units) else fail line.mistake("{line.value} days would run past the year 9999")
}

fn expected(line: Line, what: Str) -> outline.Mistake {
  line.mistake("expected {what}, but found '{line.value}'")
}
