// The people who are reserved for a booked task while it's due.
import server/scenarios { CommandResult, run_command }
import ../main { row_of, with_tool }

test "work that isn't booked doesn't take the people whom a late booked task is waiting for"
    with scenarios {
  plan = """
    start 2027-02-01
    crew Fitters
      people 2
    task Lift
      days 1
      needs 2 Fitters
      booked 2027-02-03
    task Roof
      days 5
      after Lift
    task Room 1
      days 3
      needs 1 Fitters
    task Room 2
      days 2
      needs 1 Fitters
    task Room 3
      days 2
      needs 1 Fitters
    task Room 4
      days 2.50
      needs 1 Fitters
    """

  expected = """
    Starts Mon 2027-02-01. 6 tasks, trial 1, seed 1.
    Finishes Thu 2027-02-11.

    Task    Start           Finish          Days  Held up the end  Waited for
    Room 2  Mon 2027-02-01  Tue 2027-02-02  2.00
    Room 1  Mon 2027-02-01  Wed 2027-02-03  3.00  yes
    Lift    Thu 2027-02-04  Thu 2027-02-04  1.00  yes              Fitters
    Room 3  Fri 2027-02-05  Mon 2027-02-08  2.00                   Fitters
    Room 4  Fri 2027-02-05  Tue 2027-02-09  2.50                   Fitters
    Roof    Fri 2027-02-05  Thu 2027-02-11  5.00  yes

    """

  with_tool(() => {
    expect run_command("- --show-trial 1", input: plan) == CommandResult { stdout: expected }
  })
}

test "people are reserved for a due task while it waits for another crew" with scenarios {
  plan = """
    start 2027-02-01
    crew Fitters
      people 3
    crew Crane
      people 1
    task Unload
      days 4
      needs 1 Crane
    task Lift
      days 1
      needs 2 Fitters, 1 Crane
      booked 2027-02-02
    task Doors
      days 2
      needs 1 Fitters
    task Order
      days 1
    task Paint
      days 6
      after Order
      needs 1 Fitters
    """

  expected = """
    Starts Mon 2027-02-01. 5 tasks, trial 1, seed 1.
    Finishes Wed 2027-02-10.

    Task    Start           Finish          Days  Held up the end  Waited for
    Order   Mon 2027-02-01  Mon 2027-02-01  1.00
    Doors   Mon 2027-02-01  Tue 2027-02-02  2.00  yes
    Unload  Mon 2027-02-01  Thu 2027-02-04  4.00
    Paint   Wed 2027-02-03  Wed 2027-02-10  6.00  yes              Fitters
    Lift    Fri 2027-02-05  Fri 2027-02-05  1.00                   Crane

    """

  with_tool(() => {
    expect run_command("- --show-trial 1", input: plan) == CommandResult { stdout: expected }
  })
}

test "people stay reserved for a due task over its days off" with scenarios {
  plan = """
    start 2027-02-01
    calendar Every day
      works mon, tue, wed, thu, fri, sat, sun
    crew Fitters
      people 1
      follows Every day
    task Base
      days 5
    task Lift
      days 1
      after Base
      needs 1 Fitters
      follows Standard
      booked 2027-02-03
    task Paint
      days 1
      after Base
      needs 1 Fitters
    """

  expected = """
    Starts Mon 2027-02-01. 3 tasks, trial 1, seed 1.
    Finishes Tue 2027-02-09.

    Task   Start           Finish          Days  Held up the end  Waited for
    Base   Mon 2027-02-01  Fri 2027-02-05  5.00  yes
    Lift   Mon 2027-02-08  Mon 2027-02-08  1.00  yes
    Paint  Tue 2027-02-09  Tue 2027-02-09  1.00  yes              Fitters

    """

  with_tool(() => {
    expect run_command("- --show-trial 1", input: plan) == CommandResult { stdout: expected }
  })
}

test "nobody is reserved before a task is due, and booked tasks ignore reservations"
    with scenarios {
  plan = """
    start 2027-02-01
    crew Fitters
      people 2
    task Base
      days 2
    task Lift
      days 1
      after Base
      needs 2 Fitters
      booked 2027-02-02
    task Drains
      days 4
      needs 1 Fitters
    task Order
      days 1
    task Gate
      days 1
      after Order
      needs 1 Fitters
    task Fence
      days 1.50
      after Gate
      needs 1 Fitters
    task Meter
      days 1
      needs 1 Fitters
      booked 2027-02-04
    """

  expected = """
    Starts Mon 2027-02-01. 7 tasks, trial 1, seed 1.
    Finishes Tue 2027-02-09.

    Task    Start           Finish          Days  Held up the end  Waited for
    Order   Mon 2027-02-01  Mon 2027-02-01  1.00
    Base    Mon 2027-02-01  Tue 2027-02-02  2.00
    Drains  Mon 2027-02-01  Thu 2027-02-04  4.00  yes
    Gate    Tue 2027-02-02  Tue 2027-02-02  1.00
    Meter   Thu 2027-02-04  Thu 2027-02-04  1.00  yes
    Lift    Fri 2027-02-05  Fri 2027-02-05  1.00  yes              Fitters
    Fence   Mon 2027-02-08  Tue 2027-02-09  1.50  yes              Fitters

    """

  with_tool(() => {
    expect run_command("- --show-trial 1", input: plan) == CommandResult { stdout: expected }
  })
}

// No room takes over four days, so those that began before the date are done by the Thursday.
test "a stream of small tasks can't keep a booked one waiting" with scenarios {
  rooms = List.filled_by(40, number => "task Room {number}\ndays 1 2 4\nneeds 1 Fitters\n").join("")
  plan = "start 2027-02-01\ncrew Fitters\npeople 2\n{rooms}"
    + "task Lift\ndays 1\nneeds 2 Fitters\nbooked 2027-02-08\n"
  with_tool(() => {
    for number in 1..=20 {
      row = row_of("Lift", run_command("- --show-trial {number}", input: plan).stdout)
      expect "2027-02-08" <= row.words().list()[2] <= "2027-02-12"
    }
  })
}
