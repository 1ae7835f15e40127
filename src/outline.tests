import random { Rng }

test "comments, spacing, capitals and Windows line ends make no difference" {
  [section] =
    read("\u{feff}# note\r\n\r\nTask  Pour\t#2 \r\n\tafter a ,b\r\nAFTER c") else panic("one task")
  expect section.heading == Line { number: 3, value: "Pour #2" }
  expect section.items(:after).map(line => "{line.number}{line.value}") == ["4a", "4b", "5c"]
  expect section.required(:days) fails Mistake {
    line: 3,
    message: "task 'Pour #2' has no 'days' line",
  }
}

fn mistake_in(text: Str) -> Text {
  _ = Names.of(:task, read(text)) catch mistake {
    return "{mistake.line else 0}: {mistake.message}"
  }

  "none"
}

test "a line that's out of shape is refused" {
  expect mistake_in("tsak a").starts_with("1: a line can't begin with 'tsak', only with: project,")
  expect mistake_in("task") == "1: nothing follows 'task'"
  expect mistake_in("calendar a\nfollows b") == "2: 'follows' belongs under a crew or a task"
  expect mistake_in("days 1") == "1: 'days' belongs under a task"
  expect mistake_in("task a\nproject b\ndays 1") == "3: 'days' belongs under a task"
  expect mistake_in("task a\ndays 1\ndays 2") == "3: 'days' was already given on line 2"
  expect mistake_in("task a\nafter b,") == "2: 'after' has an empty item"
}

// One that was let through anywhere else would be ignored, and its writer wouldn't know.
test "a detail is only accepted under the headings that use it" {
  accepted = Heading.all.map(kind => {
    details = Detail.all.filter(detail => mistake_in("{kind.name} a\n{detail.name} 1") == "none")
    "{kind.name}:{details.map(detail => " {detail.name}").join("")}"
  })

  expect accepted == [
    "project:",
    "start:",
    "status:",
    "calendar: works off",
    "crew: people follows",
    "task: follows days after needs priority booked finished left",
    "risk: chance delay hits",
  ]
}

test "a name has to be unique, and fit in a list" {
  expect mistake_in("task Été\ntask été") == "2: task 'été' is already on line 1"
  expect mistake_in("task a, b") == "1: a name can't have a comma in it"
}

// Returns white space that an editor may show as the end of a line. Most have a line feed.
fn any_line_end(edit rng: Rng) -> Text {
  breaks: List<Text> = ["\r", "\u{b}", "\u{c}", "\u{85}", "\u{2028}", "\u{2029}"]
  spaces = breaks + [" ", "\t", "\u{a0}", "\u{3000}"]
  var parts = List.filled_by(rng.below(4), _ => spaces[rng.below(spaces.size)])
  parts.push(if rng.below(8) == 0 { breaks[rng.below(breaks.size)] } else { "\n" })
  rng.shuffle(edit parts)
  parts.join("")
}

fn lines_read(text: Str) -> List<Text> {
  var found = List<Text>()
  for section in read(text) {
    found.push("{section.kind.name} {section.heading.value}")
    for (detail, line) in section.details { found.push("{detail.name} {line.value}") }
  }

  found
}

test "the lines that an editor shows are all read, or else the first with a stray break is refused" {
  shown: List<Text> = ["project P", "# ours", "task Été", "days 5", "#", "after A", "task A"]
  for seed in 0..3000 {
    var rng = random.new(seed), joined_at: Int? = none
    var text = any_line_end(edit rng)
    for at, line in shown {
      ending = any_line_end(edit rng)
      if not ending.has('\n') and at < shown.size - 1 {
        joined_at = joined_at else (text.count("\n") + 1)
      }

      text.add("{line}{ending}")
    }

    if joined_at is some(number) {
      expect mistake_in(text) == "{number}: this line has a stray line break in it, so retype it"
    } else {
      expect lines_read(text) == shown.filter(line => not line.starts_with("#"))
    }
  }
}
