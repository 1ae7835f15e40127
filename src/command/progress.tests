// Weekly updates: a status date, with tasks that are finished or under way.
import server/scenarios { CommandResult, run_command }
import ../main { with_tool }
import ../samples { clinic }

test "a status date gives the report of a plan that starts then, under its own start"
    with scenarios {
  options = each("-n 100 --by 2027-05-31", "--show-trial 2")
  plan = clinic.utf8_lossy()
  with_tool(() => {
    moved = run_command("- {options}", input: plan.replace("2027-02-01", "2027-03-07")).stdout
    status = "Status Sun 2027-03-07. 0 finished, 0 under way, 12 not started.\n"
    expect run_command("- {options}", input: "{plan}status 2027-03-07").stdout
      == moved
        .replace("Starts Sun 2027-03-07", "Starts Mon 2027-02-01")
        .replace("seed 1.\n", "seed 1.\n{status}")
  })
}

test "a half-done task keeps its electrician from one of higher priority" with scenarios {
  plan = """
    start 2027-02-01
    status 2027-02-15
    crew Electricians
      people 2
    task Walls
      days 5
      needs 3 Electricians
      finished 2027-02-10
    task Wiring
      days 4
      after Walls
      needs 2 Electricians
      priority 1
    task Alarm
      days 6
      after Walls
      needs 1 Electricians
      priority 2
      left 3
    task Plaster
      days 4
      after Wiring
    """

  expected = """
    Starts Mon 2027-02-01. 4 tasks, 10,000 trials, seed 1.
    Status Mon 2027-02-15. 1 finished, 1 under way, 2 not started.

    Confidence  Finish by
           80%  Mon 2027-03-01

    On likely estimates alone, the plan finishes Mon 2027-03-01.
    Chance of finishing by then: 100.0%
    Chance of finishing by Fri 2027-02-12: 0.0%
    Chance of finishing by Fri 2027-02-26: 0.0%

    Task     Held up the end
    Wiring            100.0%  ####################
    Alarm             100.0%  ####################
    Plaster           100.0%  ####################

    """

  with_tool(() => {
    expect run_command("- -c 80 --by 2027-02-12 --by 2027-02-26", input: plan)
      == CommandResult { stdout: expected }
  })
}

test "a task under way holds its people over its days off" with scenarios {
  plan = """
    start 2027-02-01
    status 2027-02-13
    calendar Every day
      works mon, tue, wed, thu, fri, sat, sun
    crew Fitters
      people 1
      follows Every day
    task Urgent
      days 1
      needs 1 Fitters
      priority 1
    task Pipes
      days 8
      needs 1 Fitters
      follows Standard
      left 1.50
    task Order
      days 2
      finished 2027-02-06
    task Ordered
      days 0
      after Order
    """

  expected = """
    Starts Mon 2027-02-01. 4 tasks, trial 1, seed 1.
    Status Sat 2027-02-13. 1 finished, 1 under way, 2 not started.
    Finishes Wed 2027-02-17.

    Task     Start           Finish          Days  Held up the end  Waited for
    Ordered  Sat 2027-02-13  Sat 2027-02-13  0.00
    Pipes    under way       Tue 2027-02-16  1.50  yes
    Urgent   Tue 2027-02-16  Wed 2027-02-17  1.00  yes              Fitters

    """

  with_tool(() => {
    expect run_command("- --show-trial 1", input: plan) == CommandResult { stdout: expected }
  })
}

test "a risk doesn't reopen a finished task" with scenarios {
  plan = """
    start 2027-02-01
    status 2027-02-08
    task Dig
      days 3
      finished 2027-02-03
    task Pour
      days 4
      after Dig
      left 2
    task Build
      days 3
      after Pour
    risk Rock
      chance 100%
      delay 10
      hits Dig
    risk Frost
      chance 100%
      delay 2
      hits Dig, Pour, Build
    """

  expected = """
    Starts Mon 2027-02-01. 3 tasks, 10,000 trials, seed 1.
    Status Mon 2027-02-08. 1 finished, 1 under way, 1 not started.

    Confidence  Finish by
           80%  Thu 2027-02-18

    On likely estimates alone, the plan finishes Fri 2027-02-12.
    Chance of finishing by then: 0.0%

    Task   Held up the end
    Pour            100.0%  ####################
    Build           100.0%  ####################

    Risk   Struck  Held up the end
    Frost  100.0%           100.0%

    """

  with_tool(() => {
    expect run_command("- -c 80", input: plan) == CommandResult { stdout: expected }
  })
}

test "a plan that's all finished gives its latest date" with scenarios {
  plan = """
    start 2027-02-01
    status 2027-02-22
    task Build
      days 4 5 9
      finished 2027-02-13
    task Handover
      days 0
      after Build
      finished 2027-02-13
    task Order
      days 2
      finished 2027-02-02
    risk Frost
      chance 100%
      delay 2
      hits Build
    """

  expected = """
    Starts Mon 2027-02-01. 3 tasks, 10,000 trials, seed 1.
    Status Mon 2027-02-22. 3 finished, 0 under way, 0 not started.

    Confidence  Finish by
           80%  Sat 2027-02-13

    On likely estimates alone, the plan finishes Sat 2027-02-13.
    Chance of finishing by then: 100.0%
    Chance of finishing by Fri 2027-02-12: 0.0%
    Chance of finishing by Sat 2027-02-13: 100.0%

    Task  Held up the end

    """

  with_tool(() => {
    expect run_command("- -c 80 --by 2027-02-12 --by 2027-02-13", input: plan)
      == CommandResult { stdout: expected }
  })
}

test "a trial with progress keeps the draws of the other tasks and risks" with scenarios {
  plan = """
    start 2027-02-01
    status 2027-02-10
    task Dig
      days 2 3 6
      finished 2027-02-04
    task Pour
      days 3 4 8
      after Dig
      left 2
    task Build
      days 5 7 12
      after Pour
    task Gate
      days 1 2 4
    risk Rock
      chance 100%
      delay 1 2 3
      hits Dig
    risk Frost
      chance 100%
      delay 1 2 5
      hits Dig, Build
    """

  expected = """
    Starts Mon 2027-02-01. 4 tasks, trial 1, seed 1.
    Status Wed 2027-02-10. 1 finished, 1 under way, 2 not started.
    Finishes Mon 2027-03-01.
    Frost struck, and added 2.46 days to each of its tasks.

    Task   Start           Finish           Days  Held up the end  Waited for
    Pour   under way       Thu 2027-02-11   2.00  yes
    Gate   Wed 2027-02-10  Thu 2027-02-11   2.00
    Build  Fri 2027-02-12  Mon 2027-03-01  11.70  yes

    """

  with_tool(() => {
    expect run_command("- --show-trial 1", input: plan) == CommandResult { stdout: expected }
  })
}
