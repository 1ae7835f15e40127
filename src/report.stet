// Writes the results out for people to read.
import printf
import unicode
import ./finishes { Level }
import ./forecast { Forecast }
import ./plan { Hundredths, Plan, Task, TaskId }
import ./plan_file { PlanFile }
import ./timeline { Day, Weekday, finish_day, ticks_per_day }
import ./trial { Trial }

const bar_width = 20

pub fn of_forecast(file: PlanFile, odds: Forecast, levels: [Level], deadlines: [Day]) -> Text {
  project = file.project
  trials = "{odds.trials().with_commas()} {if odds.trials() == 1 { "trial" } else { "trials" }}"
  var paragraphs: List<Text> = [
    heading(file, "{trials}, seed {odds.seed}"),
    confidence_table(odds, levels),
    chances(odds, deadlines),
  ]

  if not project.bookings.is_empty() { paragraphs.push(booking_table(project, odds)) }
  paragraphs.push(driver_table(project, odds))
  if not open_risks(project).is_empty() { paragraphs.push(risk_table(project, odds)) }
  paragraphs.join("\n")
}

pub fn of_trial(file: PlanFile, seed: Int, number: Int, trial: Trial) -> Text {
  var summary = heading(file, "trial {number}, seed {seed}")
  summary.add("Finishes {date(trial.last_day)}.\n")
  for at in open_risks(file.project) {
    delay = trial.drawn.delays[at] else continue
    name = printf.replace_control_chars(file.project.risks[at].name)
    summary.add("{name} struck, and added {days(delay)} days to each of its tasks.\n")
  }

  "{summary}\n{schedule_table(file.project, trial)}"
}

fn unfinished_tasks(project: Plan) -> List<TaskId> {
  List
    .filled_by(project.tasks.size, id => TaskId(id))
    .filter(id => not project.tasks[id].is_finished())
}

// Returns the positions of the risks that can still delay a task.
fn open_risks(project: Plan) -> List<Int> {
  List
    .filled_by(project.risks.size, at => at)
    .filter(at => project.risks[at].hits.any(id => not project.tasks[id].is_finished()))
}

fn heading(file: PlanFile, played: Str) -> Text {
  title = file.title.map(name => "{printf.replace_control_chars(name)}\n") else ""
  tasks = file.project.tasks.size.with_noun("task", "tasks")
  status = file.dates.status.map(day => status_line(day, file.project.tasks)) else ""
  "{title}Starts {date(file.dates.start)}. {tasks}, {played}.\n{status}"
}

fn status_line(day: Day, tasks: [Task]) -> Text {
  finished = tasks.count(task => task.is_finished()).with_commas()
  under_way = tasks.count(task => task.is_under_way()).with_commas()
  not_started = tasks.count(task => task.stage is :not_started).with_commas()
  "Status {date(day)}. {finished} finished, {under_way} under way, {not_started} not started.\n"
}

fn confidence_table(odds: Forecast, levels: [Level]) -> Text {
  var rows: List<List<Text>> = [["Confidence", "Finish by"]]
  for level in Set.of(levels).keys().sorted() {
    rows.push(["{level.text().without_trailing_zeros()}%", date(odds.finishes.day_at(level))])
  }

  unicode.format_table(rows, [:right])
}

fn chances(odds: Forecast, deadlines: [Day]) -> Text {
  var lines = "On likely estimates alone, the plan finishes {date(odds.likely_day)}.\n"
  lines.add("Chance of finishing by then: {chance_by(odds, odds.likely_day)}\n")
  for day in deadlines {
    lines.add("Chance of finishing by {date(day)}: {chance_by(odds, day)}\n")
  }

  lines
}

fn chance_by(odds: Forecast, day: Day) -> Text { share(odds.finishes.count_by(day), odds.trials()) }

fn booking_table(project: Plan, odds: Forecast) -> Text {
  var rows: List<List<Text>> = [["Booked task", "Date", "On time"]]
  for (day, id) in project.bookings.map((id, day) => (day, id)).sorted() {
    rows.push([project.tasks[id].name, date(day), share(odds.counts.on_time[id], odds.trials())])
  }

  unicode.format_table(rows, [:left, :left, :right])
}

fn driver_table(project: Plan, odds: Forecast) -> Text {
  var rows: List<List<Text>> = [["Task", "Held up the end"]]
  for id in unfinished_tasks(project).sorted_by(id => -odds.counts.held_up[id]) {
    count = odds.counts.held_up[id]
    is_milestone = project.tasks[id].remaining().high == 0
    if is_milestone and count == 0 { continue }
    bar = "#".repeat(count * bar_width / odds.trials())
    rows.push([project.tasks[id].name, share(count, odds.trials()), bar])
  }

  unicode.format_table(rows, [:left, :right])
}

fn risk_table(project: Plan, odds: Forecast) -> Text {
  var rows: List<List<Text>> = [["Risk", "Struck", "Held up the end"]]
  for at in open_risks(project).sorted_by(at => -odds.counts.strikes[at].held_up) {
    strikes = odds.counts.strikes[at]
    rows.push([
      project.risks[at].name,
      share(strikes.struck, odds.trials()),
      share(strikes.held_up, odds.trials()),
    ])
  }

  unicode.format_table(rows, [:left, :right, :right])
}

fn schedule_table(project: Plan, trial: Trial) -> Text {
  slots = trial.played.slots
  driving = Set.of(trial.driving)
  var rows: List<List<Text>> = [
    ["Task", "Start", "Finish", "Days", "Held up the end", "Waited for"],
  ]
  for id in unfinished_tasks(project).sorted_by(id => (slots[id].start, slots[id].finish)) {
    // A milestone at the very end of a day both starts and finishes on that day.
    last_day = finish_day(slots[id].finish, project.first_day)
    first_day = min(slots[id].start / ticks_per_day, last_day)
    rows.push([
      project.tasks[id].name,
      if project.tasks[id].is_under_way() { "under way" } else { date(first_day) },
      date(last_day),
      days(trial.drawn.work[id]),
      if driving.has(id) { "yes" } else { "" },
      if trial.played.waited_for[id] is some(crew) { project.crews[crew].name } else { "" },
    ])
  }

  unicode.format_table(rows, [:left, :left, :left, :right])
}

fn days(work: Int) -> Text { Hundredths.units(work).text() }

fn date(day: Day) -> Text {
  "{Weekday.all[timeline.day_of_week(day)].label} {timeline.date_of(day)}"
}

// Rounds down, so that odds are never overstated. Only "always" is 100%, and only "never" is 0%.
fn share(count: Int, total: Int) -> Text {
  tenths = count * 1000 / total
  if tenths == 0 and count > 0 { "<0.1%" } else { "{tenths / 10}.{tenths % 10}%" }
}

expect [0, 1, 10, 9999, 10_000].map(count => share(count, 10_000))
  == ["0.0%", "<0.1%", "0.1%", "99.9%", "100.0%"]
