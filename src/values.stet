// Reads the values on a plan file's lines. Their ranges are checked here, as they come in.
import time { Date }
import ./outline { Line }
import ./plan { Estimate, Hundredths, People, Percent }
import ./timeline { Day, Weekday, Work }

pub fn day(line: Line) -> Day {
  timeline.day_of(Date.parse(line.value) else fail expected(line, "a date such as 2027-02-01"))
}

// Reads a date, or a range such as `2027-12-24 to 2028-01-02`, as its first and last days.
pub fn day_range(line: Line) -> (Day, Day) {
  (from, to) = range_ends(line)
  (first, last) = (day(from), day(to))
  if last < first { fail line.mistake("'{line.value}' ends before it begins") }
  (first, last)
}

// Reads days and ranges such as `mon to fri`. A range may run over the weekend, as `sun to thu`
// does.
pub fn weekdays(items: [Line]) -> [Bool; 7] {
  var is_worked = [false; 7]
  for item in items {
    (from, to) = range_ends(item)
    first = weekday(from)
    for step in 0..=(weekday(to) - first).floor_mod(7) { is_worked[(first + step) % 7] = true }
  }

  is_worked
}

fn weekday(line: Line) -> Int {
  word = line.value.lower_ascii()
  Weekday.all.find_where(one => word == one.name or word == one.label.lower_ascii())
    else fail expected(line, "weekdays such as 'sat' or 'mon to fri'")
}

fn range_ends(line: Line) -> (Line, Line) {
  (first, last) = line.value.cut_text(" to ")
  (Line { ..line, value: first }, Line { ..line, value: last else first })
}

pub fn priority(line: Line) -> Int {
  line.value.to_int() else fail expected(line, "a whole number")
}

pub fn people(line: Line) -> People {
  if line.value.to_int() is some(count) and count >= 1 { return count }
  fail expected(line, "a whole number of people, at least 1")
}

// Reads `2 Electricians` as a number of people and a crew's name.
pub fn need(line: Line) -> (People, Line) {
  (count, some(name)) =
    line.value.cut(' ') else fail expected(line, "a number of people and a crew")
  (people(Line { ..line, value: count }), Line { ..line, value: name })
}

// The percent sign is required, since 0.2 could mean 20% or 0.2%.
pub fn chance(line: Line) -> Percent {
  percent(line.value)
    else fail expected(line, "a chance from 0% to 100%, with its % sign and at most two decimals")
}

fn percent(text: Str) -> Percent? {
  Percent.of(try Hundredths.read((try text.strip_suffix("%")).trim()))
}

// Reads low, likely and high, or one number that stands for all three.
pub fn estimate(line: Line) -> Estimate {
  match line.value.words().map(word => work(Line { ..line, value: word })) {
    [only] => Estimate { low: only, likely: only, high: only }
    [low, likely, high] if low <= likely <= high => Estimate { low, likely, high }
    else => fail expected(line, "low, likely and high in that order, or just one number")
  }
}

fn work(line: Line) -> Work {
  days = Hundredths.read(line.value)
    else fail expected(line, "a number of days with at most two decimals")
  if days < 0 { fail line.mistake("a number of days can't be negative") }

  // A tick is a hundredth of a day.
  Work.of(days.units) else fail line.mistake("{line.value} days would run past the year 9999")
}

fn expected(line: Line, what: Str) -> outline.Mistake {
  line.mistake("expected {what}, but found '{line.value}'")
}
