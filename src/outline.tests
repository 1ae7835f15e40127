test "comments, spacing, capitals and Windows line ends make no difference" {
  [section] =
    read("\u{feff}# note\r\n\r\nTask  Pour\t#2 \r\n\tafter a ,b\r\nAFTER c") else panic("one task")
  expect section.heading == Line { number: 3, value: "Pour #2" }
  expect section.items(:after).map(line => "{line.number}{line.value}") == ["4a", "4b", "5c"]
  expect section.required(:days) fails Mistake {
    line: 3,
    message: "task 'Pour #2' has no 'days' line",
  }
}

fn mistake_in(text: Str) -> Text {
  _ = Names.of(:task, read(text)) catch mistake {
    return "{mistake.line else 0}: {mistake.message}"
  }

  "none"
}

test "a line that's out of shape is refused" {
  expect mistake_in("tsak a").starts_with("1: a line can't begin with 'tsak', only with: project,")
  expect mistake_in("task") == "1: nothing follows 'task'"
  expect mistake_in("calendar a\nfollows b") == "2: 'follows' belongs under a crew or a task"
  expect mistake_in("days 1") == "1: 'days' belongs under a task"
  expect mistake_in("task a\nproject b\ndays 1") == "3: 'days' belongs under a task"
  expect mistake_in("task a\ndays 1\ndays 2") == "3: 'days' was already given on line 2"
  expect mistake_in("task a\nafter b,") == "2: 'after' has an empty item"
}

// One that was let through anywhere else would be ignored, and its writer wouldn't know.
test "a detail is only accepted under the headings that use it" {
  accepted = Heading.all.map(kind => {
    details = Detail.all.filter(detail => mistake_in("{kind.name} a\n{detail.name} 1") == "none")
    "{kind.name}:{details.map(detail => " {detail.name}").join("")}"
  })

  expect accepted == [
    "project:",
    "start:",
    "status:",
    "calendar: works off",
    "crew: people follows",
    "task: follows days after needs priority booked finished left",
    "risk: chance delay hits",
  ]
}

test "a name has to be unique, and fit in a list" {
  expect mistake_in("task Été\ntask été") == "2: task 'été' is already on line 1"
  expect mistake_in("task a, b") == "1: a name can't have a comma in it"
}
