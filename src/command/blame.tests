// Which tasks the command says held up the end.
import server/scenarios { CommandResult, run_command }
import ../main { with_tool }

// Returns each task of the report's last table, with how often it held up the end.
fn blame_in(plan: Str) -> Text {
  lines = run_command("- -n 10", input: "start 2027-02-01\n{plan}").stdout.lines()
  heading = lines.find_where(line => line.starts_with("Task ")) else panic("a table of tasks")
  lines[heading + 1..].map(line => line.words().list()[..2].join(" ")).join(", ")
}

test "a task that frees people just as a predecessor finishes is blamed too" with scenarios {
  plan = """
    crew A
      people 1
    task H
      days 3
      needs 1 A
    task P
      days 3
    task X
      days 2
      after P
      needs 1 A
    """

  with_tool(() => { expect blame_in(plan) == "H 100.0%, P 100.0%, X 100.0%" })
}

test "two crews that come free together are both blamed" with scenarios {
  plan = """
    crew A
      people 1
    crew B
      people 1
    task H
      days 3
      needs 1 A
    task G
      days 3
      needs 1 B
    task X
      days 2
      needs {each("1 A, 1 B", "1 B, 1 A")}
    """

  with_tool(() => { expect blame_in(plan) == "H 100.0%, G 100.0%, X 100.0%" })
}

test "Friday and Sunday tie for a weekday task, even through a milestone" with scenarios {
  plan = """
    calendar Every day
      works mon to sun
    task F
      days 5
    task S
      days 7
      follows Every day
    task M
      days 0
      after F, S
    task X
      days 2
      after M
    """

  with_tool(() => { expect blame_in(plan) == "F 100.0%, S 100.0%, X 100.0%" })
}

test "people who were on a task's own predecessors count as free" with scenarios {
  plan = """
    crew A
      people 2
    task Side
      days 3
      needs 1 A
    task P
      days 3
      needs 1 A
    task M
      days 0
      after P
    task X
      days 10
      after M
      needs 1 A
    """

  with_tool(() => { expect blame_in(plan) == "P 100.0%, X 100.0%, Side 0.0%" })
}

// README.md gives this as a limit of the rule.
test "a weekend counts as time to spare, even for a task that can't work it" with scenarios {
  plan = """
    start 2027-02-01
    calendar Every day
      works mon, tue, wed, thu, fri, sat, sun
    task Build
      days 5
    task Lift
      days 1
      after Build
      follows Every day
      booked 2027-02-08
    """

  expected = """
    Starts Mon 2027-02-01. 2 tasks, 10,000 trials, seed 1.

    Confidence  Finish by
           80%  Mon 2027-02-08

    On likely estimates alone, the plan finishes Mon 2027-02-08.
    Chance of finishing by then: 100.0%

    Booked task  Date            On time
    Lift         Mon 2027-02-08   100.0%

    Task   Held up the end
    Lift            100.0%  ####################
    Build             0.0%

    """

  with_tool(() => {
    expect run_command("- -c 80", input: plan) == CommandResult { stdout: expected }
  })
}
