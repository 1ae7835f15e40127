import time { Date }
import ./finishes { Finishes }
import ./forecast { Counts, Strikes }
import ./plan_file { Dates }
import ./samples { crowd, monday, sketched, with_bookings, with_progress }
import ./trial { play_trial }

const kitchen = """
  start 2027-02-01
  task Order
    days 0
  task Strip
    days 1
  task Fit
    days 0 0 2
  task Sign off
    days 0
  task Paint
    days 1
  risk Damp
    chance 50%
    delay 1
    hits Strip
  risk Illness
    chance 50%
    delay 1
    hits Sign off
  """

// No two of its numbers are the same, so none can stand in for another.
test "each number is printed in its own row and column" {
  file = plan_file.read(kitchen)
  first = file.project.first_day
  odds = Forecast {
    seed: 7,
    finishes: Finishes.of(List.filled_by(12, later => Day(first + later))),
    likely_day: first + 1,
    counts: Counts {
      held_up: [0, 4, 0, 5, 11],
      on_time: [0, 0, 0, 0, 0],
      strikes: [Strikes { struck: 9, held_up: 1 }, Strikes { struck: 7, held_up: 3 }],
    },
  }

  expect of_forecast(file, odds, [90, 25], [first + 9, first + 5]) == """
    Starts Mon 2027-02-01. 5 tasks, 12 trials, seed 7.

    Confidence  Finish by
           25%  Wed 2027-02-03
           90%  Thu 2027-02-11

    On likely estimates alone, the plan finishes Tue 2027-02-02.
    Chance of finishing by then: 16.6%
    Chance of finishing by Wed 2027-02-10: 83.3%
    Chance of finishing by Sat 2027-02-06: 50.0%

    Task      Held up the end
    Paint               91.6%  ##################
    Sign off            41.6%  ########
    Strip               33.3%  ######
    Fit                  0.0%

    Risk     Struck  Held up the end
    Illness   58.3%            25.0%
    Damp      75.0%             8.3%

    """
}

type SomeDays = List<Day> where it.size > 0

test "going down the printed table, levels rise, and each has the first date that met it" (
  days: SomeDays,
  levels: List<Level>,
) {
  odds = Forecast {
    seed: 1,
    finishes: Finishes.of(days),
    likely_day: monday,
    counts: Counts { held_up: [], on_time: [], strikes: [] },
  }

  var shown = List<(Hundredths, Day)>()
  for row in confidence_table(odds, levels).lines()[1..] {
    [percent, _, written] = row.words().list() else panic("a level, a weekday and a date")
    level = Hundredths.read(percent.trim_suffix("%")) else panic("a level")
    day = timeline.day_of(Date.parse(written) else panic("a date"))
    expect days.count(finish => finish <= day) * 10_000 >= level.units * days.size
    expect days.count(finish => finish < day) * 10_000 < level.units * days.size
    expect shown.all(((lower, earlier)) => lower < level and earlier <= day)
    shown.push((level, day))
  }

  expect shown.size == Set.of(levels).size
  expect levels.all(level => shown.any(row => row.0 == level))
}

test "a share is never overstated, and only never is 0%" {
  for total in [1, 3, 7, 999, 1000, 1001, 2001] {
    for count in 0..=total {
      printed = share(count, total)
      expect (printed == "0.0%") == (count == 0) and (printed == "100.0%") == (count == total)
      expect (printed == "<0.1%") == (0 < count * 1000 < total)
      if Hundredths.read(printed.trim_suffix("%")) is some(percent) {
        expect percent.units * total <= count * 10_000 < (percent.units + 10) * total
      }
    }
  }
}

test "a schedule is in order of starts, with each task's own first day and crew" {
  file = plan_file.read("""
    start 2027-02-01
    crew Joiners
      people 1
    crew Tilers
      people 1
    task Splashback
      days 1
      needs 1 Tilers
    task Floor
      days 2
      needs 1 Tilers
      priority 1
    task Units
      days 6
      needs 1 Joiners
    """)

  expect schedule_table(file.project, play_trial(file.project, 1, 1)) == """
    Task        Start           Finish          Days  Held up the end  Waited for
    Floor       Mon 2027-02-01  Tue 2027-02-02  2.00
    Units       Mon 2027-02-01  Mon 2027-02-08  6.00  yes
    Splashback  Wed 2027-02-03  Wed 2027-02-03  1.00                   Tilers

    """
}

test "a name can't send the terminal a command" {
  file = plan_file.read(
    "project P\u{1b}\nstart 2027-02-01\ncrew C\u{1b}\npeople 1\n"
      + "task A\u{1b}\ndays 1\nbooked 2027-02-01\nneeds 1 C\u{1b}\ntask B\ndays 1\nneeds 1 C\u{1b}\n"
      + "risk R\u{1b}\nchance 100%\ndelay 1\nhits B"
  )
  summary = of_forecast(file, forecast.run(file.project, 1, 1), [50], [])
  expect summary.contains("2 tasks, 1 trial, seed 1.") and not summary.has('\u{1b}')
  expect not of_trial(file, 1, 1, play_trial(file.project, 1, 1)).has('\u{1b}')
}

const partly_done = """
  start 2027-02-01
  status 2027-02-13
  risk Rock
    chance 100%
    delay 10
    hits Dig
  risk Frost
    chance 100%
    delay 2
    hits Dig, Pour
  task Dig
    days 3
    finished 2027-02-06
  task Pour
    days 0
    after Dig

  """

// Returns both the report and a trial's schedule.
fn printed_for(text: Str) -> List<Text> {
  file = plan_file.read(text)
  [
    of_forecast(file, forecast.run(file.project, 1, 10), [50], []),
    of_trial(file, 1, 1, play_trial(file.project, 1, 1)),
  ]
}

test "finished tasks are left out, and so are risks that hit no others" {
  for printed in printed_for(partly_done) {
    expect printed.contains("Pour") and printed.contains("Frost")
    expect not printed.contains("Dig") and not printed.contains("Rock")
  }
}

test "a plan with just a milestone to go finishes on the status date, even a day off" {
  [summary, trial] = printed_for(partly_done.replace("100%", "0%")) else panic("two texts")
  expect summary.contains("50%  Sat 2027-02-13\n") and summary.contains("finishes Sat 2027-02-13.")
  expect trial.contains("Finishes Sat 2027-02-13.")
}

test "once every task is finished, the latest date is given, and no tasks or risks" {
  text = partly_done + "finished 2027-02-07\ntask Order\ndays 1\nfinished 2027-02-02"
  [summary, trial] = printed_for(text) else panic("two texts")
  expect summary.contains("50%  Sun 2027-02-07\n") and summary.contains("finishes Sun 2027-02-07.")
  expect summary.ends_with("by then: 100.0%\n\nTask  Held up the end\n")
  expect trial.ends_with(
    "Finishes Sun 2027-02-07.\n\nTask  Start  Finish  Days  Held up the end  Waited for\n"
  )
}

test "a task under way is listed by what's left of it, and as starting on the status morning" {
  [summary, trial] = printed_for("""
    start 2027-02-01
    status 2027-02-13
    task Paint
      days 1
    task Snags
      days 0
      left 0.5
    task Roof
      days 2
      left 6
    """)
    else panic("two texts")

  expect summary.contains("\nSnags ")
  expect trial.ends_with("""
    Task   Start           Finish          Days  Held up the end  Waited for
    Snags  under way       Mon 2027-02-15  0.50
    Roof   under way       Mon 2027-02-22  6.00  yes
    Paint  Mon 2027-02-15  Mon 2027-02-15  1.00

    """)
}

test "every booking still to be kept is listed, with the share of trials that began it on time" {
  for seed in 0..300 {
    whole = with_bookings(sketched(crowd(seed)), seed)
    project = if seed % 2 == 0 { whole } else { with_progress(whole, seed) }
    trials = List.filled_by(20, index => play_trial(project, seed, index + 1))
    var expected: List<Text> = ["Booked task Date On time"]
    for day in monday..monday + 20 {
      for id, task in project.tasks {
        if task.booked != day or task.stage is not :not_started { continue }
        kept = trials.count(trial => trial.played.slots[id].start == day * 100)
        expected.push("{task.name} {date(day)} {kept * 5}.0%")
      }
    }

    file = PlanFile { title: none, dates: Dates { start: monday, status: none }, project }
    printed = of_forecast(file, forecast.run(project, seed, 20), [50], [])
    paragraphs = printed.split_text("\n\n").list()
    if expected.size > 1 {
      expect paragraphs[3].lines().map(row => row.words().list().join(" ")) == expected
    }

    expect paragraphs[if expected.size > 1 { 4 } else { 3 }].starts_with("Task ")
  }
}
