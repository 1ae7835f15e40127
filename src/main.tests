// These tests run the real main on a simulated machine. They cover the report and the options, and
// command/ has a file for each other subject.
import server/scenarios { CommandResult, run_command, write_file }
import ./samples { clinic }

pub const shed = """
  project Shed
  start 2027-02-01
  task Walls
    days 5
  task Order tiles
    days 1 2 3
  task Roof
    days 0.5 1 2
    after Walls, Order tiles
  task Done
    days 0
    after Roof
  """

pub fn with_tool(scene: fn()) {
  scenarios.run(main, autostart: false, files: [("shed.plan", shed)], scene)
}

pub fn row_of(name: Str, printed: Str) -> Text {
  printed.lines().first_where(line => line.starts_with("{name} ")) else panic("no row for {name}")
}

// The roof is done on the Monday if its draw rounds to a day or less, which has a chance of 34.0%.
test "the report has dates by confidence, and the tasks that drive them" with scenarios {
  with_tool(() => {
    expect run_command("shed.plan") == CommandResult {
      stdout: """
        Shed
        Starts Mon 2027-02-01. 4 tasks, 10,000 trials, seed 1.

        Confidence  Finish by
               10%  Mon 2027-02-08
               50%  Tue 2027-02-09
               80%  Tue 2027-02-09
               90%  Tue 2027-02-09
               95%  Tue 2027-02-09

        On likely estimates alone, the plan finishes Mon 2027-02-08.
        Chance of finishing by then: 33.9%

        Task         Held up the end
        Walls                 100.0%  ####################
        Roof                  100.0%  ####################
        Order tiles             0.0%

        """,
    }
  })
}

// Both tasks slip or neither does, so no trial ends on the Wednesday in between.
test "a shared risk moves the date by its delay to all of its tasks" with scenarios {
  plan = """
    start 2027-02-01
    task Dig
      days 1
    task Pour
      days 1
      after Dig
    risk Frost
      chance 25%
      delay 1
      hits Dig, Pour
    """

  with_tool(() => {
    printed = run_command("- -c 73 -c 77 -c 100", input: plan).stdout
    expect printed.contains(
      "73%  Tue 2027-02-02\n       77%  Thu 2027-02-04\n      100%  Thu 2027-02-04"
    )
    expect printed.lines().last()?.words().list() is some(["Frost", struck, held_up])
      and struck == held_up
  })
}

test "the seed decides the report" with scenarios {
  with_tool(() => {
    first = run_command("shed.plan -n 500 --seed 7").stdout
    expect run_command("- -n 500 --seed 7", input: shed).stdout == first
    expect run_command("shed.plan -n 500 --seed 8").stdout.replace("seed 8", "seed 7") != first
  })
}

test "a chosen seed and count of trials give the same draws as they always have" with scenarios {
  plan = """
    project Shed
    start 2027-02-01
    crew Fitters
      people 2
    task Walls
      days 3 4 8
      needs 2 Fitters
    task Order tiles
      days 2 5 9
    task Roof
      days 1 2 4
      after Walls, Order tiles
      needs 1 Fitters
    task Path
      days 1 2 6
      needs 1 Fitters
    risk Strike
      chance 40%
      delay 1 2 5
      hits Order tiles
    """

  expected = """
    Shed
    Starts Mon 2027-02-01. 4 tasks, 30 trials, seed 7.

    Confidence  Finish by
           10%  Thu 2027-02-11
           50%  Fri 2027-02-12
           80%  Mon 2027-02-15
           90%  Tue 2027-02-16
           95%  Wed 2027-02-17

    On likely estimates alone, the plan finishes Tue 2027-02-09.
    Chance of finishing by then: 6.6%

    Task         Held up the end
    Roof                   60.0%  ############
    Walls                  56.6%  ###########
    Order tiles            43.3%  ########
    Path                   40.0%  ########

    Risk    Struck  Held up the end
    Strike   36.6%            26.6%

    """

  with_tool(() => {
    expect run_command("- -n 30 --seed 7", input: plan) == CommandResult { stdout: expected }
  })
}

test "chosen levels are listed once each, from the lowest" with scenarios {
  with_tool(() => {
    expect run_command("shed.plan -n 100 -c 100 -c 2.5 -c 100").stdout
      .contains("Finish by\n      2.5%  Mon 2027-02-08\n      100%  Tue 2027-02-09\n\n")
  })
}

test "finishing on a deadline meets it" with scenarios {
  with_tool(() => {
    printed = run_command("shed.plan --by 2027-02-07 --by 2027-02-08 --by 9999-12-31").stdout
    expect printed.contains("Chance of finishing by Sun 2027-02-07: 0.0%\n")
    expect printed.contains("Chance of finishing by Mon 2027-02-08: 33.9%\n")
    expect printed.contains("Chance of finishing by Fri 9999-12-31: 100.0%\n")
  })
}

test "a report adds up the trials that --show-trial prints" with scenarios {
  with_tool(() => {
    report = run_command("- --seed 5 -n 10 -c 10 -c 70 -c 100", input: clinic).stdout
    var trials = List<Text>()
    for number in 1..=10 {
      trials.push(run_command("- --seed 5 --show-trial {number}", input: clinic).stdout)
    }

    // Each is a weekday and then a date.
    finishes = trials
      .map(trial => Text(row_of("Finishes", trial).trim_prefix("Finishes ").trim_suffix(".")))
      .sorted_by(finish => finish[4..])
    expect report.contains(
      " 10%  {finishes[0]}\n       70%  {finishes[6]}\n      100%  {finishes[9]}\n"
    )
    for task in ["Permit", "Deliver scanner", "Wiring", "Fire alarm", "Plumbing", "Inspection"] {
      count = trials.count(trial => row_of(task, trial).contains(" yes"))
      expect row_of(task, report).contains(" {count * 10}.0%")
    }

    for risk in ["Asbestos", "Port strike"] {
      count = trials.count(trial => trial.contains("{risk} struck"))
      expect row_of(risk, report).trim_prefix(risk).words().first() == "{count * 10}.0%"
    }
  })
}

test "a bad option or an unreadable file exits with 2" with scenarios {
  with_tool(() => {
    expect run_command("x")
      == CommandResult { exit_code: 2, stderr: "odds: x: no such file or folder\n" }
    write_file("binary", [u8(255)])
    expect run_command("binary")
      == CommandResult { exit_code: 2, stderr: "odds: binary: it isn't UTF-8 text\n" }
    for option in ["-n 0", "-c 0", "-c 100.01", "--seed x", "--by 2027-02-30"] {
      expect run_command("shed.plan {option}") is CommandResult { exit_code: 2, stdout: "", .. }
    }
  })
}
