// Which task gets people first, and what the others are said to have waited for.
import server/scenarios { CommandResult, run_command }
import ../main { with_tool }

test "one trial's schedule shows who waited for whom" with scenarios {
  plan = """
    start 2027-02-01
    crew Painters
      people 1
    task Hall
      days 1.5
      needs 1 Painters
    task Stairs
      days 2
      needs 1 Painters
      priority 1
    task Order rug
      days 1
    task Done
      days 0
      after Hall, Order rug
    risk Damp
      chance 100%
      delay 1.5
      hits Stairs
    """

  expected = """
    Starts Mon 2027-02-01. 4 tasks, trial 3, seed 1.
    Finishes Fri 2027-02-05.
    Damp struck, and added 1.50 days to each of its tasks.

    Task       Start           Finish          Days  Held up the end  Waited for
    Order rug  Mon 2027-02-01  Mon 2027-02-01  1.00
    Stairs     Mon 2027-02-01  Thu 2027-02-04  3.50  yes
    Hall       Thu 2027-02-04  Fri 2027-02-05  1.50  yes              Painters
    Done       Fri 2027-02-05  Fri 2027-02-05  0.00

    """

  with_tool(() => {
    expect run_command("- --show-trial 3", input: plan) == CommandResult { stdout: expected }
  })
}

test "a sign-off waits for its signer, except on likely estimates alone" with scenarios {
  plan = """
    start 2027-02-01
    calendar Away
      off 2027-02-01 to 2027-03-31
    crew Boss
      people 1
      follows Away
    task Sign
      days 0 0 0.1
      needs 1 Boss
    """

  with_tool(() => {
    expect run_command("- -c 80", input: plan).stdout == """
      Starts Mon 2027-02-01. 1 task, 10,000 trials, seed 1.

      Confidence  Finish by
             80%  Thu 2027-04-01

      On likely estimates alone, the plan finishes Mon 2027-02-01.
      Chance of finishing by then: 0.0%

      Task  Held up the end
      Sign           100.0%  ####################

      """
  })
}

test "priority holds through a milestone, and a small task passes one that doesn't fit"
    with scenarios {
  plan = """
    start 2027-02-01
    crew Fitters
      people 3
    task Doors
      days 2
      needs 1 Fitters
    task Signed
      days 0
    task Frame
      days 1.50
      after Signed
      needs 2 Fitters
      priority 1
    task Stairs
      days 1
      needs 2 Fitters
      priority 2
    task Shelves
      days 1
      needs 1 Fitters
    """

  expected = """
    Starts Mon 2027-02-01. 5 tasks, trial 1, seed 1.
    Finishes Wed 2027-02-03.

    Task     Start           Finish          Days  Held up the end  Waited for
    Signed   Mon 2027-02-01  Mon 2027-02-01  0.00
    Frame    Mon 2027-02-01  Tue 2027-02-02  1.50
    Doors    Mon 2027-02-01  Tue 2027-02-02  2.00  yes
    Stairs   Tue 2027-02-02  Wed 2027-02-03  1.00                   Fitters
    Shelves  Wed 2027-02-03  Wed 2027-02-03  1.00  yes              Fitters

    """

  with_tool(() => {
    expect run_command("- --show-trial 1", input: plan) == CommandResult { stdout: expected }
  })
}

test "a task that's short of two crews is said to wait for the first that it lists" with scenarios {
  plan = """
    start 2027-02-01
    crew Fitters
      people 1
    crew Crane
      people 1
    task Doors
      days 2
      needs 1 Fitters
    task Unload
      days 2
      needs 1 Crane
    task Lift
      days 1
      needs 1 Crane, 1 Fitters
    """

  expected = """
    Starts Mon 2027-02-01. 3 tasks, trial 1, seed 1.
    Finishes Wed 2027-02-03.

    Task    Start           Finish          Days  Held up the end  Waited for
    Doors   Mon 2027-02-01  Tue 2027-02-02  2.00  yes
    Unload  Mon 2027-02-01  Tue 2027-02-02  2.00  yes
    Lift    Wed 2027-02-03  Wed 2027-02-03  1.00  yes              Crane

    """

  with_tool(() => {
    expect run_command("- --show-trial 1", input: plan) == CommandResult { stdout: expected }
  })
}
