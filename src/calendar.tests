// Day 2 is a Monday, so that week's work runs from tick 200 to tick 700.
test "work stops for the weekend" {
  week = monday_to_friday()
  expect week.finish(200, 500) == 700
  expect week.finish(200, 501) == 901
  expect week.finish(650, 100) == 950
  expect week.last_working(200, 901) == 900
  expect week.last_working(200, 900) == 699
  expect week.last_working(700, 900) == 699 and week.last_working(800, 900) == 799
}

test "no work takes no time, even on a day off" { expect monday_to_friday().finish(750, 0) == 750 }

test "a combined calendar has the days off of both" {
  var combined = monday_to_friday()
  combined.restrict_to(Calendar {
    weekdays: [false, true, true, true, true, true, true],
    days_off: BitSet.of([4]),
  })

  expect [2, 3, 4, 5, 6, 7, 8].filter(day => combined.works_on(day)) == [3, 5, 6]
  expect combined.finish(200, 200) == 600
}

test "work can end on the last date, but not after it" {
  week = monday_to_friday()
  expect week.finish(end_of_time - 100, 100) == end_of_time
  expect week.finish(end_of_time - 100, 101) fails OutOfDates {}
  expect week.last_working(0, end_of_time) == end_of_time - 1 and week.last_working(0, 200) == -1
}
