// When booked tasks start, and what the report says of them.
import server/scenarios { CommandResult, run_command }
import ../main { with_tool }

test "a booked inspection sets the date, and work with time to spare isn't blamed" with scenarios {
  plan = """
    start 2027-02-01
    task Build
      days 3
    task Inspection
      days 1
      after Build
      booked 2027-02-15
    task Snags
      days 2
      after Inspection
    """

  expected = """
    Starts Mon 2027-02-01. 3 tasks, 10,000 trials, seed 1.

    Confidence  Finish by
           80%  Wed 2027-02-17

    On likely estimates alone, the plan finishes Wed 2027-02-17.
    Chance of finishing by then: 100.0%
    Chance of finishing by Tue 2027-02-16: 0.0%
    Chance of finishing by Wed 2027-02-17: 100.0%

    Booked task  Date            On time
    Inspection   Mon 2027-02-15   100.0%

    Task        Held up the end
    Inspection           100.0%  ####################
    Snags                100.0%  ####################
    Build                  0.0%

    """

  with_tool(() => {
    expect run_command("- -c 80 --by 2027-02-16 --by 2027-02-17", input: plan)
      == CommandResult { stdout: expected }
  })
}

test "a booked task's people work until its date, and then it goes first" with scenarios {
  plan = """
    start 2027-02-01
    crew Fitters
      people 1
    task Hang doors
      days 2
      needs 1 Fitters
      booked 2027-02-08
    task Frames
      days 5
      needs 1 Fitters
    task Skirting
      days 1.50
      after Frames
      needs 1 Fitters
      priority 1
    """

  expected = """
    Starts Mon 2027-02-01. 3 tasks, trial 1, seed 1.
    Finishes Thu 2027-02-11.

    Task        Start           Finish          Days  Held up the end  Waited for
    Frames      Mon 2027-02-01  Fri 2027-02-05  5.00  yes
    Hang doors  Mon 2027-02-08  Tue 2027-02-09  2.00  yes
    Skirting    Wed 2027-02-10  Thu 2027-02-11  1.50  yes              Fitters

    """

  with_tool(() => {
    expect run_command("- --show-trial 1", input: plan) == CommandResult { stdout: expected }
  })
}

test "a risk adds to a booked task, and one before it can be absorbed" with scenarios {
  plan = """
    start 2027-02-01
    task Base
      days 2 3 6
    task Lift
      days 2
      after Base
      booked 2027-02-15
    task Roof
      days 3
      after Lift
    risk Frost
      chance 100%
      delay 1
      hits Base
    risk Wind
      chance 100%
      delay 2
      hits Lift
    """

  expected = """
    Starts Mon 2027-02-01. 3 tasks, 10,000 trials, seed 1.

    Confidence  Finish by
           80%  Tue 2027-02-23

    On likely estimates alone, the plan finishes Fri 2027-02-19.
    Chance of finishing by then: 0.0%

    Booked task  Date            On time
    Lift         Mon 2027-02-15   100.0%

    Task  Held up the end
    Lift           100.0%  ####################
    Roof           100.0%  ####################
    Base             0.0%

    Risk   Struck  Held up the end
    Wind   100.0%           100.0%
    Frost  100.0%             0.0%

    """

  with_tool(() => {
    expect run_command("- -c 80", input: plan) == CommandResult { stdout: expected }
  })
}

test "waiting for a date puts nothing under 'Waited for'" with scenarios {
  plan = """
    start 2027-02-01
    task Survey
      days 0.50
      booked 2027-02-01
    task Drains
      days 2
      after Survey
      booked 2027-02-04
    task Gate
      days 1
      booked 2027-02-03
    task Fence
      days 2
    """

  expected = """
    Starts Mon 2027-02-01. 4 tasks, trial 1, seed 1.
    Finishes Fri 2027-02-05.

    Task    Start           Finish          Days  Held up the end  Waited for
    Survey  Mon 2027-02-01  Mon 2027-02-01  0.50
    Fence   Mon 2027-02-01  Tue 2027-02-02  2.00
    Gate    Wed 2027-02-03  Wed 2027-02-03  1.00
    Drains  Thu 2027-02-04  Fri 2027-02-05  2.00  yes

    """

  with_tool(() => {
    expect run_command("- --show-trial 1", input: plan) == CommandResult { stdout: expected }
  })
}

test "a booking that can't be kept is played as soon after its date as it can be" with scenarios {
  plan = """
    start 2027-02-01
    status 2027-02-08
    crew Riggers
      people 1
    task Survey
      days 1
      booked 2027-02-08
    task Base
      days 2.50
      needs 1 Riggers
    task Hoist
      days 1
      needs 1 Riggers
      booked 2027-02-09
    task Inspect
      days 1
      after Hoist
      booked 2027-02-10
    """

  expected = """
    Starts Mon 2027-02-01. 4 tasks, trial 1, seed 1.
    Status Mon 2027-02-08. 0 finished, 0 under way, 4 not started.
    Finishes Fri 2027-02-12.

    Task     Start           Finish          Days  Held up the end  Waited for
    Survey   Mon 2027-02-08  Mon 2027-02-08  1.00
    Base     Mon 2027-02-08  Wed 2027-02-10  2.50  yes
    Hoist    Wed 2027-02-10  Thu 2027-02-11  1.00  yes              Riggers
    Inspect  Thu 2027-02-11  Fri 2027-02-12  1.00  yes

    """

  with_tool(() => {
    expect run_command("- --show-trial 1", input: plan) == CommandResult { stdout: expected }
  })
}

test "a task that's booked for this morning goes ahead of a late one of higher priority"
    with scenarios {
  plan = """
    start 2027-02-01
    crew Fitters
      people 1
    task Base
      days 2
    task Hoist
      days 1
      after Base
      needs 1 Fitters
      priority 1
      booked 2027-02-02
    task Meter
      days 1
      needs 1 Fitters
      booked 2027-02-03
    """

  expected = """
    Starts Mon 2027-02-01. 3 tasks, trial 1, seed 1.
    Finishes Thu 2027-02-04.

    Task   Start           Finish          Days  Held up the end  Waited for
    Base   Mon 2027-02-01  Tue 2027-02-02  2.00
    Meter  Wed 2027-02-03  Wed 2027-02-03  1.00  yes
    Hoist  Thu 2027-02-04  Thu 2027-02-04  1.00  yes              Fitters

    """

  with_tool(() => {
    expect run_command("- --show-trial 1", input: plan) == CommandResult { stdout: expected }
  })
}

test "a booking has no effect once its task is finished or under way" with scenarios {
  plan = """
    start 2027-02-01
    status 2027-02-08
    calendar Six days
      works mon, tue, wed, thu, fri, sat
    task Survey
      days 1
      booked 2027-02-02
      finished 2027-02-02
    task Dig
      days 5
      after Survey
      booked 2027-02-10
      left 2
    task Pour
      days 1.50
      after Dig
      follows Six days
      booked 2027-02-20
    task Poured
      days 0
      after Pour
    """

  expected = """
    Starts Mon 2027-02-01. 4 tasks, trial 1, seed 1.
    Status Mon 2027-02-08. 1 finished, 1 under way, 2 not started.
    Finishes Mon 2027-02-22.

    Task    Start           Finish          Days  Held up the end  Waited for
    Dig     under way       Tue 2027-02-09  2.00
    Pour    Sat 2027-02-20  Mon 2027-02-22  1.50  yes
    Poured  Mon 2027-02-22  Mon 2027-02-22  0.00

    """

  with_tool(() => {
    expect run_command("- --show-trial 1", input: plan) == CommandResult { stdout: expected }
  })
}

// Build fits in its five days 55% of the time.
test "the report says how often a booking was kept" with scenarios {
  plan = """
    start 2027-02-01
    task Build
      days 3 4 8
    task Inspection
      days 1
      after Build
      booked 2027-02-08
    """

  with_tool(() => {
    expect run_command("-", input: plan).stdout.contains(
      "%\n\nBooked task  Date            On time\nInspection   Mon 2027-02-08    54.7%\n\nTask "
    )
  })
}

test "bookings are listed by date and then the file's order, and noon is too late" with scenarios {
  plan = """
    start 2027-02-01
    crew Fitters
      people 1
    task Inspection
      days 1
      after Build
      booked 2027-02-10
    task Lift
      days 1
      needs 1 Fitters
      priority 1
      booked 2027-02-02
    task Paint
      days 20
      needs 1 Fitters
    task Roof
      days 20
      after Lift
    task Build
      days 7.50
    task Survey
      days 1
      booked 2027-02-10
    risk Frost
      chance 100%
      delay 1
      hits Survey
    """

  expected = """
    Starts Mon 2027-02-01. 6 tasks, 10,000 trials, seed 1.

    Confidence  Finish by
           80%  Mon 2027-03-29

    On likely estimates alone, the plan finishes Mon 2027-03-29.
    Chance of finishing by then: 100.0%
    Chance of finishing by Fri 2027-03-26: 0.0%

    Booked task  Date            On time
    Lift         Tue 2027-02-02     0.0%
    Inspection   Wed 2027-02-10     0.0%
    Survey       Wed 2027-02-10   100.0%

    Task        Held up the end
    Lift                 100.0%  ####################
    Paint                100.0%  ####################
    Roof                 100.0%  ####################
    Inspection             0.0%
    Build                  0.0%
    Survey                 0.0%

    Risk   Struck  Held up the end
    Frost  100.0%             0.0%

    """

  with_tool(() => {
    expect run_command("- -c 80 --by 2027-03-26", input: plan) == CommandResult { stdout: expected }
  })
}

test "only a booking that's still to be kept is listed, in a file from Windows too" with scenarios {
  plan = """
    # From Windows
    start 2027-02-01
    status 2027-02-08
    task Survey
      days 1
      booked 2027-02-02
      finished 2027-02-02
    task Dig
      days 5
      after Survey
      booked 2027-02-03
      left 2
    task Crane
      days 1
      after Survey
      booked 2027-02-08
    """

  expected = """
    Starts Mon 2027-02-01. 3 tasks, 10,000 trials, seed 1.
    Status Mon 2027-02-08. 1 finished, 1 under way, 1 not started.

    Confidence  Finish by
           80%  Tue 2027-02-09

    On likely estimates alone, the plan finishes Tue 2027-02-09.
    Chance of finishing by then: 100.0%

    Booked task  Date            On time
    Crane        Mon 2027-02-08   100.0%

    Task   Held up the end
    Dig             100.0%  ####################
    Crane             0.0%

    """

  with_tool(() => {
    expect run_command("- -c 80", input: plan.replace("\n", "\r\n"))
      == CommandResult { stdout: expected }
  })
}
