import random { Rng }
import time { Date }
import ./plan { Estimate, Hundredths }
import ./samples { clinic, clinic_update }
import ./timeline
import ./trial { play_trial }

const opening = "start 2027-02-01\n"

// The text begins on line 2, after a start date.
fn mistake_in(text: Str) -> Text {
  _ = read(opening + text) catch mistake { return "{mistake.line else 0}: {mistake.message}" }
  "none"
}

test "a task has an estimate, and may come after one that's written later" {
  file = read(opening + "project Shed\ntask Roof\ndays 0.5 1.25 3\nafter walls\ntask Walls\ndays 2")
  expect file.title == "Shed" and file.project.tasks[0].after == [1]
  expect file.project.tasks.map(task => task.estimate)
    == [Estimate { low: 50, likely: 125, high: 300 }, Estimate { low: 200, likely: 200, high: 200 }]
}

test "a plan needs one real start date, and a task" {
  expect read("") fails Mistake {
    line: none,
    message: "the plan needs a line such as 'start 2027-02-01'",
  }

  expect read("start 2027-02-29") fails Mistake { line: 1, .. }
  expect mistake_in(opening) == "2: 'start' was already given on line 1"
  expect mistake_in("") == "0: the plan has no tasks"
}

test "a plan is played from its one status date, which can't be before the start" {
  one_task = "task a\ndays 1\n"
  days = each(0, 1, 40)
  file = read("{opening}{one_task}status {after_start(days)}")
  expect file.project.first_day == file.dates.start + days
  expect file.dates.status == file.project.first_day

  expect mistake_in("{one_task}status 2027-01-31") == "4: the status date is before the start"
  expect mistake_in("status 2027-02-08\nstatus 2027-02-15\n{one_task}")
    == "3: 'status' was already given on line 2"
  expect mistake_in("status today\n{one_task}").starts_with("2: expected a date")
}

test "an estimate is one number, or three in order" {
  days = each("1 2", "1 2 3 4", "2 1 3", "1 3 2")
  expect mistake_in("task a\ndays {days}")
    == "3: expected low, likely and high in that order, or just one number, but found '{days}'"
}

test "a number of days is never rounded or clamped" {
  expect mistake_in("task a\ndays 0.125")
    == "3: expected a number of days with at most two decimals, but found '0.125'"
  expect mistake_in("task a\ndays -1") == "3: a number of days can't be negative"
  expect mistake_in("task a\ndays 9999999") == "3: 9999999 days would run past the year 9999"
}

test "a dependency has to exist, and a loop is shown" {
  expect mistake_in("task a\ndays 1\nafter b") == "4: there's no task called 'b'"
  expect mistake_in("task a\ndays 1\nafter a") == "2: circular dependency: 'a' is after 'a'"
  expect mistake_in("task a\ndays 1\nafter c\ntask b\ndays 1\nafter a\ntask c\ndays 1\nafter b")
    == "2: circular dependency: 'a' is after 'c', which is after 'b', which is after 'a'"
}

test "a refusal names the tasks and the crew that are at fault, and no others" {
  before =
    "crew A\npeople 5\ncrew B\npeople 2\ncalendar c\nworks sun\ntask fine\ndays 1\ntask t\ndays 1\n"
  expect mistake_in(before + "needs 3 A, 3 B") == "10: 't' needs more people than the 2 in 'B'"
  expect mistake_in(before + "needs 1 A\nfollows c")
    == "10: the calendars of 't' and its crews have no working day in common"
  expect mistake_in(before + "after fine, u\ntask u\ndays 1\nafter t")
    == "10: circular dependency: 't' is after 'u', which is after 't'"
}

test "a task can have a priority, and need people from several crews" {
  project = read(
    opening
      + "crew A\npeople 2\ncrew B team\npeople 5\ntask t\ndays 1\nneeds 4 b team, 1 a\npriority 3"
  ).project
  expect project.crews == [Crew { name: "A", people: 2 }, Crew { name: "B team", people: 5 }]
  task = project.tasks[0]
  expect task.needs.get(0) == 1 and task.needs.get(1) == 4 and task.priority == 3
}

test "a priority is a whole number" {
  expect read(opening + "task t\ndays 1\npriority -2").project.tasks[0].priority == -2
  expect mistake_in("task t\ndays 1\npriority 1.5") == "4: expected a whole number, but found '1.5'"
}

test "what a task needs has to be there" {
  before = "crew A\npeople 2\ntask t\ndays 1\nneeds "
  expect mistake_in(before + "3 A") == "4: 't' needs more people than the 2 in 'A'"
  expect mistake_in(before + "2 A, 1 a") == "6: this task already needs 'a'"
  expect mistake_in(before + "1 B") == "6: there's no crew called 'B'"
  expect mistake_in(before + "A") == "6: expected a number of people and a crew, but found 'A'"
  expect mistake_in(before + "0 A")
    == "6: expected a whole number of people, at least 1, but found '0'"
}

// Marks the days on which the first task can work, in the week from Monday 2027-02-01.
fn first_week(text: Str) -> Text {
  project = read(opening + text).project
  days = project.tasks[0].calendar
  List.filled_by(7, day => if days.works_on(project.first_day + day) { "x" } else { "." }).join("")
}

test "the standard calendar is Monday to Friday, unless the plan has its own" {
  holidays = "\ncalendar standard\noff 2027-02-01, 2027-02-03 to 2027-02-04"
  expect first_week("task t\ndays 1") == "xxxxx.."
  expect first_week("task t\ndays 1" + holidays) == ".x..x.."
  expect first_week("crew A\npeople 1\ntask t\ndays 1\nneeds 1 A" + holidays) == ".x..x.."
  expect first_week("task t\ndays 1\nfollows c\ncalendar c\nworks sun to tue, Thursday" + holidays)
    == "xx.x..x"
}

test "the standard calendar can be named, though the plan hasn't written one" {
  six_days = "calendar Six days\nworks mon to sat\ncrew A\npeople 1\nfollows Six days\n"
  expect first_week(six_days + "task t\ndays 1\nneeds 1 A\nfollows Standard") == "xxxxx.."
  expect first_week("crew A\npeople 1\nfollows standard\ntask t\ndays 1\nneeds 1 A") == "xxxxx.."
}

test "a task works only when its own calendar and its crews' all do" {
  before = """
    calendar Six days
    works mon to sat
    calendar Late week
    works thu to sun
    crew A
    people 1
    follows Six days
    crew B
    people 1
    follows Late week
    task t
    days 1
    needs 1 A
    """

  expect first_week(before) == "xxxxxx."
  expect first_week(before + ", 1 B") == "...xxx."
  expect first_week(before + "\nfollows Late week") == "...xxx."
  expect mistake_in(before + "\nfollows Sundays\ncalendar Sundays\nworks sun")
    == "12: the calendars of 't' and its crews have no working day in common"
  expect mistake_in(before + "\nfollows Mondays") == "15: there's no calendar called 'Mondays'"
}

test "a calendar's days have to make sense" {
  expect mistake_in("calendar c\nworks mon-fri\ntask t")
    == "3: expected weekdays such as 'sat' or 'mon to fri', but found 'mon-fri'"
  expect mistake_in("calendar c\noff 2027-03-02 to 2027-03-01\ntask t")
    == "3: '2027-03-02 to 2027-03-01' ends before it begins"
}

test "a plan is accepted just if every calendar but Standard is followed" {
  names: List<Text> = ["Holidays", "standard", "Standard # ours", "Six days"]
  for seed in 0..1000 {
    var rng = random.new(seed), text = "", followed = Set.of([Text("standard")])
    written = some_of(edit rng, names.size).map(at => names[at])
    for name in written { text.add("calendar {name}\noff 2027-02-03\n") }

    // No task needs the second crew.
    for section in [
      "crew a\npeople 1",
      "task t\ndays 1\nneeds 1 a",
      "crew b\npeople 1",
      "task u\ndays 0",
    ] {
      text.add("{section}\n")
      name = written.get(rng.below(6)) else continue
      text.add("follows {name.upper_ascii()}\n")
      followed.add(name)
    }

    expect mistake_in(text) == match written.find_where(name => not followed.has(name)) {
      some(at) => "{2 + 2 * at}: no crew or task follows calendar '{written[at]}'"
      none => "none"
    }
  }
}

test "any other mistake is reported ahead of a calendar that nothing follows" {
  rest = each(
    "",
    "task t\ndays 5\nfollows Sixdays",
    "crew A\npeople 1\nfollows Sixdays\ntask t\ndays 5",
    "task t\ndays 5\nrisk r\nchance 5%\ndelay 1\nhits u",
    "task t\ndays 5\nafter t",
    "crew A\npeople 1\ntask t\ndays 5\nneeds 2 A",
    "calendar c\nworks sun\ncrew A\npeople 1\ntask t\ndays 5\nneeds 1 A\nfollows c",
  )
  other = mistake_in("\n\n{rest}")
  expect other != "none" and mistake_in("calendar Six days\nworks mon to sat\n{rest}") == other
}

// With this, a plan's own text begins on line 3.
const status = "status 2027-02-08\n"

test "a task can have finished on any day from the start to the eve of the status date" {
  days = each(0..7)
  file = read("{opening}{status}task a\ndays 1\nfinished {after_start(days)}")
  expect file.project.tasks[0].stage == :finished(file.dates.start + days)
}

test "a task can't have finished before the start, from the status date on, or with no status" {
  before = "task a\ndays 1\nfinished "
  expect mistake_in("{status}{before}2027-01-31") == "5: 'a' can't have finished before the start"
  expect mistake_in("{status}{before}{each("2027-02-08", "9999-12-31")}")
    == "5: 'a' has to have finished before the status date"
  expect mistake_in("{status}{before}yes").starts_with("5: expected a date")
  expect mistake_in("{before}2027-02-02") == "4: 'a' is finished, but the plan has no 'status' date"
}

test "a finished task's predecessors, even milestones, have to have finished no later" {
  before =
    "{status}task a\ndays 1\nfinished 2027-02-01\ntask c\ndays 1\nfinished 2027-02-03\nafter a, b\n"
      + "task b\ndays {each(0, 1)}\n"
  expect mistake_in(before) == "6: 'c' has started, but is after 'b', which isn't marked finished"
  expect mistake_in(before + "finished 2027-02-04")
    == "6: 'c' is after 'b', but finished on an earlier date"
  expect mistake_in(before + "finished 2027-02-03") == "none"
}

test "a finished task may need more people than its crew now has" {
  before = "{status}crew A\npeople 2\ntask t\ndays 1\nneeds 3 A\n"
  expect mistake_in(before + "finished 2027-02-03") == "none"
  expect mistake_in(before) == "5: 't' needs more people than the 2 in 'A'"
}

test "a task under way has its days, and some work left" {
  task = read("{opening}{status}task a\ndays 5\nleft 0 0 1.5").project.tasks[0]
  expect task.stage == :under_way(Estimate { low: 0, likely: 0, high: 150 })

  expect mistake_in("{status}task a\nleft 1") == "3: task 'a' has no 'days' line"
  expect mistake_in("{status}task a\ndays 5\nleft {each("0", "0 0 0.00")}")
    == "5: 'a' has no work left, so mark it 'finished'"
  expect mistake_in("{status}task a\ndays 5\nleft 1 2")
    .starts_with("5: expected low, likely and high")
  expect mistake_in("{status}task a\ndays 5\nleft 1\nfinished 2027-02-02")
    == "5: 'a' can't be finished and have work left"
  expect mistake_in("task a\ndays 5\nleft 1")
    == "4: 'a' is under way, but the plan has no 'status' date"
}

test "the predecessors of a task under way, even milestones, have to have finished" {
  before = "{status}task b\ndays 1\nleft 1\nafter a\ntask a\ndays {each(0, 1)}\n"
  expect mistake_in(before + each("", "left 1"))
    == "3: 'b' has started, but is after 'a', which isn't marked finished"
  expect mistake_in(before + "finished 2027-02-07") == "none"
}

test "the tasks under way can have a whole crew between them, but no more" {
  people = each(2, Int.max_value())
  before = "{status}crew A\npeople 1\ncrew B\npeople {people}\n"
    + "task other\ndays 1\nleft 1\nneeds 1 A\ntask a\ndays 1\nleft 1\nneeds {people - 1} B\n"
    + "task done\ndays 1\nfinished 2027-02-02\nneeds 2 B\ntask next\ndays 1\nneeds 2 B\n"
    + "task b\ndays 1\nleft 1\nneeds "
  expect mistake_in(before + "1 B") == "none"
  expect mistake_in(before + "2 B")
    == "11: the tasks under way need more people than the {people} in 'B': 'a', 'b'"
  expect mistake_in(before + "2 B\nafter b") == "22: circular dependency: 'b' is after 'b'"
}

test "a loop is shown even among finished tasks, and ahead of progress that's out of turn" {
  progress = each("finished 2027-02-03", "finished 2027-02-04", "left 1", "")
  expect mistake_in(
    "{status}task a\ndays 1\nafter b\nfinished 2027-02-03\ntask b\ndays 1\nafter a\n{progress}"
  ) == "3: circular dependency: 'a' is after 'b', which is after 'a'"
}

test "a task can be booked once, for any of its working days from the start on" {
  days = each(0, 4, 7, 700)
  file = read("{opening}task a\ndays 0 0.01 1\nbooked {after_start(days)}")
  expect file.project.tasks[0].booking() == file.dates.start + days

  before = "task a\ndays 1\nbooked "
  expect mistake_in("{before}2027-01-29") == "4: 'a' is booked for a date before the start"
  expect mistake_in("{before}2027-02-02\nbooked 2027-02-03")
    == "5: 'booked' was already given on line 4"
  expect mistake_in("{before}2027-02-02, 2027-02-03").starts_with("4: expected a date")
}

test "a task can be booked from the status date on, and any earlier booking has lapsed" {
  days = each(-3, 0, 4, 6, 7, 8, 700)
  expect mistake_in("{status}task a\ndays 1\nbooked {after_start(days)}")
    == if days < 7 {
      "5: 'a' is booked for a date before the status date, so rebook it or remove the line"
    } else {
      "none"
    }
}

test "a task can't be booked for a day that its own calendar or a crew's has off" {
  before = "calendar Own\nworks mon to sat\noff 2027-02-02\ncalendar Theirs\nworks tue to sun\n"
    + "crew A\npeople 1\nfollows Theirs\ntask a\ndays 1\nneeds 1 A\nfollows Own\nbooked "
  expect mistake_in(before + "2027-02-06") == "none"
  expect mistake_in(before + each("2027-02-01", "2027-02-02", "2027-02-07"))
    == "14: 'a' is booked for a date that isn't one of its working days"
}

test "a task can't be booked if its likely days are 0" {
  before = "task a\ndays {each("0", "0 0 2")}\nbooked 2027-02-02"
  expect mistake_in(before) == "4: 'a' can't be booked, since its likely 'days' is 0"
  expect mistake_in(before + "\nafter a") == "2: circular dependency: 'a' is after 'a'"
}

test "a booking before the start is reported ahead of later mistakes, unless it has lapsed" {
  early = "task a\ndays 1\nbooked 2027-01-29\n"
  later = each("task b\ndays soon", "risk r", "task b\ndays 1\nafter b")
  expect mistake_in(early + later) == "4: 'a' is booked for a date before the start"
  expect mistake_in(status + early + later) == mistake_in("{status}task a\ndays 1\n\n{later}")
  expect mistake_in("task b\n{early}") == "2: task 'b' has no 'days' line"
}

test "a booking with several faults is refused for being too early, and then for a day off" {
  before = "{status}task a\ndays 0\nbooked "
  expect mistake_in("{before}2027-02-06")
    == "5: 'a' is booked for a date before the status date, so rebook it or remove the line"
  expect mistake_in("{before}2027-02-13")
    == "5: 'a' is booked for a date that isn't one of its working days"
}

test "once a task has started, its booking only has to be a date" {
  before = "{status}task a\ndays {each(0, 1)}\n{each("left 1", "finished 2027-02-02")}\nbooked "
  date = each("2027-01-29", "2027-02-06", "2027-03-01")
  expect read(opening + before + date).project.tasks[0].booking() is none
  expect mistake_in(before + "soon").starts_with("6: expected a date")
}

const two_tasks_and_risk = "task a\ndays 1\ntask b\ndays 1\nrisk r\ndelay 1 2 3\n"

test "a risk has a chance, a delay and the tasks that it hits, once each" {
  expect read("{opening}{two_tasks_and_risk}chance 12.5%\nhits b, a, B").project.risks == [
    Risk {
      name: "r",
      chance: 12.5,
      delay: Estimate { low: 100, likely: 200, high: 300 },
      hits: Set.of([0, 1]),
    },
  ]
}

test "a risk that's incomplete or repeated is refused" {
  expect mistake_in("{two_tasks_and_risk}hits a") == "6: risk 'r' has no 'chance' line"
  expect mistake_in("{two_tasks_and_risk}chance 5%") == "6: risk 'r' has no 'hits' line"
  expect mistake_in("{two_tasks_and_risk}chance 5%\nhits c") == "9: there's no task called 'c'"
  expect mistake_in("{two_tasks_and_risk}risk R") == "8: risk 'R' is already on line 6"
}

test "a chance is a percentage" {
  chance = each("0.2", "101%", "-1%", "%", "0.001%")
  expect mistake_in("{two_tasks_and_risk}chance {chance}").starts_with("8: expected a chance from")
}

// A calendar as a person would write it. Weekdays run from 1 for Monday, and days off are counted
// from the plan's start.
data Rota { weekdays: List<Int>, first_off: Int, last_off: Int }

fn after_start(days: Int) -> Date {
  Date.from_day_number((Date.parse("2027-02-01") else panic("a date")).day_number() + days)
}

fn Rota.works(self, days: Int) -> Bool {
  @weekdays.has(after_start(days).weekday()) and not (@first_off <= days <= @last_off)
}

fn Rota.written(self) -> Text {
  names = @weekdays.map(day => Text(["mon", "tue", "wed", "thu", "fri", "sat", "sun"][day - 1]))
  "works {names.join(", ")}\noff {after_start(@first_off)} to {after_start(@last_off)}"
}

// All of them work on Wednesdays, so that any of them can be combined.
fn any_rota(edit rng: Rng) -> Rota {
  first_off = rng.below(40)
  weekdays = some_of(edit rng, 7).map(day => day + 1) + [3]
  Rota { weekdays, first_off, last_off: first_off + rng.below(9) }
}

// What Standard is in a plan that doesn't write it. Its one day off is before the start.
const unwritten_standard = Rota { weekdays: [1, 2, 3, 4, 5], first_off: -1, last_off: -1 }

// Returns some of the numbers below `count`, in any order.
fn some_of(edit rng: Rng, count: Size) -> List<Size> {
  var numbers = List.filled_by(count, number => Size(number))
  rng.shuffle(edit numbers)
  numbers.truncate(rng.below(count + 1))
  numbers
}

fn any_estimate(edit rng: Rng) -> (Estimate, Text) {
  ticks = List.filled_by(3, _ => rng.below(2000)).sorted()
  written = ticks.map(amount => "{amount / 100}.{(amount % 100).zero_pad(2)}").join(" ")
  (Estimate { low: ticks[0], likely: ticks[1], high: ticks[2] }, written)
}

test "a plan that's written out at random is read as it was meant" (
  seed: Int,
  is_standard_written: Bool,
) {
  var rng = random.new(seed), text = Text(opening)
  var rotas = List.filled_by(3, _ => any_rota(edit rng))
  names = ["Early", "Standard", "Late"]
  for at, name in names {
    if name == "Standard" and not is_standard_written {
      rotas[at] = unwritten_standard
    } else {
      text.add("calendar {name}\n{rotas[at].written()}\n")
    }
  }

  // The third crew follows Standard, whether or not it says so.
  text.add("crew c0\npeople 3\nfollows Late\ncrew c1\npeople 4\nfollows Early\ncrew c2\npeople 5\n")
  if rng.below(2) == 0 { text.add("follows Standard\n") }
  crew_rotas = [2, 0, 1]

  var meant = List<(Task, List<Int>)>()
  for id in 0..8 {
    (estimate, days) = any_estimate(edit rng)
    var task = Task { name: "t{id}", estimate, calendar: Frozen.of(calendar.monday_to_friday()) }
    var followed = List<Int>()
    text.add("task t{id}\ndays {days}\n")
    task.after = some_of(edit rng, id)
    for earlier in task.after { text.add("after t{earlier}\n") }
    for crew in some_of(edit rng, 3) {
      task.needs[crew] = 1 + rng.below(3)
      followed.push(crew_rotas[crew])
      text.add("needs {task.needs[crew]} c{crew}\n")
    }

    if some_of(edit rng, 3).first() is some(own) {
      followed.push(own)
      text.add("follows {names[own]}\n")
    }

    task.priority = some_of(edit rng, 3).first()
    if task.priority is some(priority) { text.add("priority {priority}\n") }
    meant.push((task, if followed.is_empty() { [1] } else { followed }))
  }

  var risks = List<Risk>()
  for at in 0..3 {
    (delay, days) = any_estimate(edit rng)
    (chance, hits) = (Hundredths.units(rng.below(10_001)), some_of(edit rng, 8) + [at])
    text.add(
      "risk r{at}\nchance {chance}%\ndelay {days}\nhits {hits.map(id => "t{id}").join(", ")}\n"
    )
    risks.push(Risk { name: "r{at}", chance, delay, hits: Set.of(hits) })
  }

  project = read(text).project
  expect project.crews.map(crew => Int(crew.people)) == [3, 4, 5]
  expect project.risks == risks and project.tasks.size == meant.size
  for id, (task, followed) in meant {
    found = project.tasks[id]
    expect found == Task { ..task, calendar: found.calendar }
    expect found.needs.keys() == task.needs.keys()
    for days in 0..50 {
      expect found.calendar.works_on(timeline.day_of(after_start(days)))
        == followed.all(at => rotas[at].works(days))
    }
  }
}

test "a damaged plan is either refused or played to its end" (position: u16, new_byte: u8?) {
  var damaged = copy if each(false, true) { clinic_update } else { clinic }
  at = Int(position) % damaged.size
  if new_byte is some(byte) { damaged[at] = byte } else { damaged.truncate(at) }
  file = read(damaged.utf8_lossy()) catch _ { return }
  expect play_trial(file.project, 1, 1).played.slots.size == file.project.tasks.size
}
