// The plans that the command refuses, and what it says of each.
import server/scenarios { CommandResult, run_command, write_file }
import ../main { shed, with_tool }

fn expect_refused(plan: Str, line: Int?, reason: Str) {
  place = line.map(number => ":{number}") else ""
  expect run_command("-", input: plan)
    == CommandResult { exit_code: 1, stderr: "odds: standard input{place}: {reason}\n" }
}

test "a plan that's refused exits with 1, and says where and why" with scenarios {
  with_tool(() => {
    write_file("loop.plan", shed.replace("days 5", "days 5\nafter Roof"))
    expect run_command("loop.plan") == CommandResult {
      exit_code: 1,
      stderr: "odds: loop.plan:3: circular dependency: 'Walls' is after 'Roof', which is after 'Walls'\n",
    }

    expect_refused("start 2027-02-01", none, "the plan has no tasks")
  })
}

test "a line that pasted text has hidden is refused, and not lost" with scenarios {
  (last_task, line) =
    each(("task B\ndays 5\n# needs A first\rafter A\n", 6), ("task B\u{2028}after A\ndays 5\n", 4))
  plan = "start 2027-02-01\ntask A\ndays 5\n{last_task}"
  with_tool(
    () => expect_refused(plan, line, "this line has a stray line break in it, so retype it")
  )
}

const out_of_dates = "the work can run past the year 9999"

test "a plan is refused if any trial runs past the last date" with scenarios {
  with_tool(() => {
    // Its likely estimates fit, but some of its trials don't, and they mustn't just be left out.
    expect_refused("start 9999-12-27\ntask Late\ndays 1 1 5.5", none, out_of_dates)
    expect_refused(shed.replace("2027-02-01", "9999-12-30"), none, out_of_dates)
  })
}

test "a booking for the last date can be kept, but its work can't run past it" with scenarios {
  plan = "start 2027-02-01\ntask Last\nbooked 9999-12-31\ndays "
  with_tool(() => {
    expect run_command("- -c 100", input: plan + "1").stdout.contains("100%  Fri 9999-12-31\n")
    expect_refused(plan + "1.01", none, out_of_dates)
  })
}

test "holidays under a calendar that nothing follows are refused, and not lost" with scenarios {
  name = each("Holidays", "Standard # ours")
  plan = "start 2027-02-01\ncalendar {name}\noff 2027-02-03 to 2027-02-12\ntask Build\ndays 5\n"
  with_tool(() => expect_refused(plan, 2, "no crew or task follows calendar '{name}'"))
}

test "Standard needs no follower, and a crew that no task needs counts as one" with scenarios {
  plan = """
    start 2027-02-01
    calendar Standard
      off 2027-02-02
    calendar Away
      off 2027-02-03
    calendar Every day
      works mon to sun
    crew Spare
      people 1
      follows away
    task Cure
      days 6
      follows Every day
    """

  with_tool(() => {
    expect run_command("- -c 80", input: plan).stdout.contains("80%  Sat 2027-02-06\n")
  })
}

test "progress that can't be right is refused, with a line and the names" with scenarios {
  dates = "start 2027-02-01\nstatus 2027-02-08\n"
  with_tool(() => {
    expect_refused(
      "{dates}task Design\ndays 2\nfinished 2027-02-02\n"
        + "task Approval\ndays 0\nafter Design\n"
        + "task Build\ndays 5\nafter Approval\nleft 3",
      9,
      "'Build' has started, but is after 'Approval', which isn't marked finished",
    )
    expect_refused(
      "{dates}crew Electricians\npeople 2\n"
        + "task Wiring\ndays 8\nneeds 2 Electricians\nleft 3\n"
        + "task Alarm\ndays 6\nneeds 1 Electricians\nleft 2",
      5,
      "the tasks under way need more people than the 2 in 'Electricians': 'Wiring', 'Alarm'",
    )
    expect_refused(
      "{dates}task Survey\ndays 5\nfinished 2027-02-08\n" + "task Build\ndays 5\nafter Survey",
      5,
      "'Survey' has to have finished before the status date",
    )
  })
}

test "a booking that can't be right is refused, with a line and the name" with scenarios {
  with_tool(() => {
    expect_refused(
      "start 2027-02-01\ncalendar Standard\nworks mon, tue, wed, thu, fri\noff 2027-02-15\n"
        + "task Build\ndays 3\ntask Inspection\ndays 1\nafter Build\nbooked 2027-02-15\n",
      10,
      "'Inspection' is booked for a date that isn't one of its working days",
    )
    expect_refused(
      "start 2027-02-08\n" + "task Survey\ndays 1\nbooked 2027-02-05\n",
      4,
      "'Survey' is booked for a date before the start",
    )
    expect_refused(
      "start 2027-02-01\n"
        + "task Build\ndays 3\ntask Handover\ndays 0\nafter Build\nbooked 2027-02-15\n",
      7,
      "'Handover' can't be booked, since its likely 'days' is 0",
    )
  })
}

test "a booking that has lapsed is refused, with a line, the name and what to do" with scenarios {
  with_tool(() => {
    expect_refused(
      "start 2027-02-01\nstatus 2027-02-08\n"
        + "task Build\ndays 3\nfinished 2027-02-03\n"
        + "task Inspection\ndays 1\nafter Build\nbooked 2027-02-05\n",
      9,
      "'Inspection' is booked for a date before the status date, so rebook it or remove the line",
    )
  })
}

test "a booking before the start is reported ahead of a loop, unless there's a status date"
    with scenarios {
  tasks = "task Walls\ndays 5\nafter Roof\ntask Roof\ndays 2\nafter Walls\n"
    + "task Survey\ndays 1\nbooked 2027-01-29\n"
  with_tool(() => {
    expect_refused(
      "start 2027-02-01\n{tasks}",
      10,
      "'Survey' is booked for a date before the start",
    )
    expect_refused(
      "start 2027-02-01\nstatus 2027-02-08\n{tasks}",
      3,
      "circular dependency: 'Walls' is after 'Roof', which is after 'Walls'",
    )
  })
}
