// Turns the text of a plan file into a Plan, or fails with the first Mistake that it finds.
import ./calendar { Calendar }
import ./outline { Heading, Line, Mistake, Names, Section }
import ./plan { BookingFault, Crew, CrewId, Estimate, People, Plan, Refusal, Risk, Stage, Task }
import ./timeline { Day }
import ./values

pub data PlanFile { title: Text?, dates: Dates, project: Plan }

pub data Dates { start: Day, status: Day? }

pub fn read(text: Str) -> PlanFile {
  sections = outline.read(text)
  title = only_heading(sections, :project)?.value
  dates = read_dates(sections)

  task_sections = of_kind(sections, :task)
  if task_sections.is_empty() {
    fail Mistake { line: none, message: "the plan has no tasks" }
  }

  task_names = Names.of(:task, task_sections)
  var calendars = read_calendars(of_kind(sections, :calendar))
  crews = read_crews(of_kind(sections, :crew), calendars)
  tasks = task_sections.map(section => read_task(section, task_names, crews, dates, edit calendars))
  risks = read_risks(of_kind(sections, :risk), task_names)

  first_day = dates.status else dates.start
  project = Plan.new(first_day, crews.list, tasks, risks) catch refusal {
    fail explain(refusal, task_sections, crews.list, dates)
  }

  // This comes last, since a misspelt `follows` is the better thing to show.
  calendars.check_all_followed(sections)
  PlanFile { title, dates, project }
}

fn of_kind(sections: [Section], kind: Heading) -> List<Section> {
  sections.filter(section => section.kind == kind)
}

fn only_heading(sections: [Section], kind: Heading) -> Line? {
  match of_kind(sections, kind) {
    [] => none
    [only] => only.heading
    [first, second, ..] =>
      fail second.heading.mistake("'{kind.name}' was already given on line {first.heading.number}")
  }
}

fn read_dates(sections: [Section]) -> Dates {
  start_line = only_heading(sections, :start)
    else fail Mistake { line: none, message: "the plan needs a line such as 'start 2027-02-01'" }
  start = values.day(start_line)

  status_line = only_heading(sections, :status) else return Dates { start, status: none }
  status = values.day(status_line)
  if status < start {
    fail status_line.mistake("the status date is before the start")
  }

  Dates { start, status }
}

type Calendars {
  names: Names,
  list: List<Calendar>,
  standard: Size,                                       // The one to follow where none is named.
  combined: Map<List<Size>, Frozen<Calendar>> = Map(),  // Tasks with the same calendars share one.
}

fn read_calendars(sections: [Section]) -> Calendars {
  var names = Names.of(:calendar, sections), list = sections.map(read_calendar)
  standard = names.get_or_add("Standard")
  if standard == list.size { list.push(calendar.monday_to_friday()) }
  Calendars { names, list, standard }
}

fn read_calendar(section: Section) -> Calendar {
  var made = calendar.monday_to_friday()
  worked = section.items(:works)
  if not worked.is_empty() { made.weekdays = values.weekdays(worked) }
  for item in section.items(:off) {
    (first, last) = values.day_range(item)
    _ = made.days_off.add_range(first, last + 1)
  }

  made
}

fn Calendars.followed_by(self, section: Section) -> Size? {
  @names.find(try section.optional(:follows))
}

// The days off of a calendar that nothing follows would be left out with no warning.
fn Calendars.check_all_followed(self, sections: [Section]) {
  followed = Set.of(sections.filter_map(section => @followed_by(section)))
  for at, section in of_kind(sections, :calendar) {
    if at != @standard and not followed.has(at) {
      fail section.heading.mistake("no crew or task follows calendar '{section.heading.value}'")
    }
  }
}

// Returns the days that all of these calendars work, or the standard calendar if there are none.
fn Calendars.common_days(edit self, ids: [Size]) -> Frozen<Calendar> {
  @combined.get_or_insert_by(ids, () => {
    var common = copy @list[ids.first() else @standard]
    for id in ids { common.restrict_to(@list[id]) }
    Frozen.of(common)
  })
}

// `follows` has each crew's calendar.
type Crews { names: Names, list: List<Crew>, follows: List<Size> }

fn read_crews(sections: [Section], calendars: Calendars) -> Crews {
  Crews {
    names: Names.of(:crew, sections),
    list: sections.map(section => Crew {
      name: section.heading.value,
      people: values.people(section.required(:people)),
    }),
    follows: sections.map(section => calendars.followed_by(section) else calendars.standard),
  }
}

fn read_task(
  section: Section,
  task_names: Names,
  crews: Crews,
  dates: Dates,
  edit calendars: Calendars,
) -> Task {
  needs = read_needs(section, crews.names)
  var followed = needs.map((crew, _) => crews.follows[crew])
  if calendars.followed_by(section) is some(own) { followed.push(own) }

  task = Task {
    name: section.heading.value,
    estimate: values.estimate(section.required(:days)),
    calendar: calendars.common_days(followed),
    after: section.items(:after).map(line => task_names.find(line)),
    needs,
    priority: section.optional(:priority).map(values.priority),
    stage: read_stage(section, dates),
    booked: section.optional(:booked).map(values.day),
  }

  // Plan.new would refuse this too, but with no status it's reported ahead of later mistakes.
  if dates.status is none and task.booking_fault(dates.start) is some(:too_early) {
    fail explain_booking(:too_early, section, dates)
  }

  task
}

fn read_stage(section: Section, dates: Dates) -> Stage {
  name = section.heading.value
  match (section.optional(:finished), section.optional(:left)) {
    (none, none) => :not_started
    (some(line), none) => :finished(read_finished(name, line, dates))
    (none, some(line)) => :under_way(read_left(name, line, dates))
    (some(_), some(line)) => fail line.mistake("'{name}' can't be finished and have work left")
  }
}

fn read_finished(name: Str, line: Line, dates: Dates) -> Day {
  status =
    dates.status else fail line.mistake("'{name}' is finished, but the plan has no 'status' date")
  day = values.day(line)
  if day < dates.start {
    fail line.mistake("'{name}' can't have finished before the start")
  }

  if day >= status {
    fail line.mistake("'{name}' has to have finished before the status date")
  }

  day
}

fn read_left(name: Str, line: Line, dates: Dates) -> Estimate {
  if dates.status is none {
    fail line.mistake("'{name}' is under way, but the plan has no 'status' date")
  }

  left = values.estimate(line)
  if left.high == 0 {
    fail line.mistake("'{name}' has no work left, so mark it 'finished'")
  }

  left
}

fn read_needs(section: Section, crew_names: Names) -> Map<CrewId, People> {
  var needs = Map<CrewId, People>()
  for item in section.items(:needs) {
    (people, name) = values.need(item)
    crew = crew_names.find(name)
    if needs.has(crew) { fail item.mistake("this task already needs '{name.value}'") }
    needs[crew] = people
  }

  needs
}

fn read_risks(sections: [Section], task_names: Names) -> List<Risk> {
  _ = Names.of(:risk, sections)  // Nothing refers to a risk, but a repeated one would count twice.
  sections.map(section => Risk {
    name: section.heading.value,
    chance: values.chance(section.required(:chance)),
    delay: values.estimate(section.required(:delay)),
    hits: Set.of(section.required_items(:hits).map(line => task_names.find(line))),
  })
}

fn explain(refusal: Refusal, tasks: [Section], crews: [Crew], dates: Dates) -> Mistake {
  match refusal {
    :circular(ids) => {
      first = tasks[ids[0]].heading
      names = (ids[1..] + [ids[0]]).map(id => "'{tasks[id].heading.value}'")
      first.mistake(
        "circular dependency: '{first.value}' is after {names.join(", which is after ")}"
      )
    }
    :crew_too_small(id, crew_id) => {
      line = tasks[id].heading
      crew = crews[crew_id]
      line.mistake("'{line.value}' needs more people than the {crew.people} in '{crew.name}'")
    }
    :no_working_day(id) => {
      line = tasks[id].heading
      line.mistake("the calendars of '{line.value}' and its crews have no working day in common")
    }
    :bad_booking(id, fault) => explain_booking(fault, tasks[id], dates)
    :predecessor_unfinished(id, earlier) => {
      (line, before) = (tasks[id].heading, tasks[earlier].heading)
      line.mistake(
        "'{line.value}' has started, but is after '{before.value}', which isn't marked finished"
      )
    }
    :predecessor_finished_later(id, earlier) => {
      (line, before) = (tasks[id].heading, tasks[earlier].heading)
      line.mistake("'{line.value}' is after '{before.value}', but finished on an earlier date")
    }
    :too_many_under_way(ids, crew_id) => {
      names = ids.map(id => "'{tasks[id].heading.value}'").join(", ")
      crew = crews[crew_id]
      tasks[ids[0]].heading.mistake(
        "the tasks under way need more people than the {crew.people} in '{crew.name}': {names}"
      )
    }
  }
}

fn explain_booking(fault: BookingFault, task: Section, dates: Dates) -> Mistake {
  reason = match fault {
    :too_early if dates.status is none => "is booked for a date before the start"
    :too_early => "is booked for a date before the status date, so rebook it or remove the line"
    :day_off => "is booked for a date that isn't one of its working days"
    :no_likely_work => "can't be booked, since its likely 'days' is 0"
  }

  task.required(:booked).mistake("'{task.heading.value}' {reason}")
}
