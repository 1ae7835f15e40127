import ./plan { Estimate }

const opening = "start 2027-02-01\n"

// The text begins on line 2, after a start date.
fn mistake_in(text: Str) -> Text {
  _ = read(opening + text) catch mistake { return "{mistake.line else 0}: {mistake.message}" }
  "none"
}

test "a task has an estimate, and may come after one that's written later" {
  file = read(opening + "project Shed\ntask Roof\ndays 0.5 1.25 3\nafter walls\ntask Walls\ndays 2")
  expect file.title == "Shed" and file.project.tasks[0].after == [1]
  expect file.project.tasks.map(task => task.estimate)
    == [Estimate { low: 50, likely: 125, high: 300 }, Estimate { low: 200, likely: 200, high: 200 }]
}

test "a plan needs one real start date, and a task" {
  expect read("") fails Mistake {
    line: none,
    message: "the plan needs a line such as 'start 2027-02-01'",
  }

  expect read("start 2027-02-29") fails Mistake { line: 1, .. }
  expect mistake_in(opening) == "2: 'start' was already given on line 1"
  expect mistake_in("") == "0: the plan has no tasks"
}

test "an estimate is one number, or three in order" {
  days = each("1 2", "1 2 3 4", "2 1 3", "1 3 2")
  expect mistake_in("task a\ndays {days}")
    == "3: expected low, likely and high in that order, or just one number, but found '{days}'"
}

test "a number of days is never rounded or clamped" {
  expect mistake_in("task a\ndays 0.125")
    == "3: expected a number of days with at most two decimals, but found '0.125'"
  expect mistake_in("task a\ndays -1") == "3: a number of days can't be negative"
  expect mistake_in("task a\ndays 9999999") == "3: 9999999 days would run past the year 9999"
}

test "a dependency has to exist, and a loop is shown" {
  expect mistake_in("task a\ndays 1\nafter b") == "4: there's no task called 'b'"
  expect mistake_in("task a\ndays 1\nafter a") == "2: circular dependency: 'a' is after 'a'"
  expect mistake_in("task a\ndays 1\nafter c\ntask b\ndays 1\nafter a\ntask c\ndays 1\nafter b")
    == "2: circular dependency: 'a' is after 'c', which is after 'b', which is after 'a'"
}
