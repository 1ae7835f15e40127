// Turns the text of a plan file into a Plan, or fails with the first Mistake that it finds.
import ./calendar
import ./outline { Heading, Line, Mistake, Names, Section }
import ./plan { Plan, Refusal, Task }
import ./values

pub data PlanFile { title: Text?, project: Plan }

pub fn read(text: Str) -> PlanFile {
  sections = outline.read(text)
  title = only_heading(sections, :project)?.value
  start = only_heading(sections, :start)
    else fail Mistake { line: none, message: "the plan needs a line such as 'start 2027-02-01'" }
  first_day = values.day(start)

  task_sections = of_kind(sections, :task)
  if task_sections.is_empty() {
    fail Mistake { line: none, message: "the plan has no tasks" }
  }

  task_names = Names.of(:task, task_sections)
  tasks = task_sections.map(section => read_task(section, task_names))

  project = Plan.new(first_day, [], tasks, []) catch refusal {
    fail explain(refusal, task_sections)
  }

  PlanFile { title, project }
}

fn of_kind(sections: [Section], kind: Heading) -> List<Section> {
  sections.filter(section => section.kind == kind)
}

fn only_heading(sections: [Section], kind: Heading) -> Line? {
  match of_kind(sections, kind) {
    [] => none
    [only] => only.heading
    [first, second, ..] =>
      fail second.heading.mistake("'{kind.name}' was already given on line {first.heading.number}")
  }
}

fn read_task(section: Section, task_names: Names) -> Task {
  Task {
    name: section.heading.value,
    estimate: values.estimate(section.required(:days)),
    calendar: Frozen.of(calendar.monday_to_friday()),
    after: section.items(:after).map(line => task_names.find(line)),
  }
}

fn explain(refusal: Refusal, tasks: [Section]) -> Mistake {
  match refusal {
    :circular(ids) => {
      first = tasks[ids[0]].heading
      names = (ids[1..] + [ids[0]]).map(id => "'{tasks[id].heading.value}'")
      first.mistake(
        "circular dependency: '{first.value}' is after {names.join(", which is after ")}"
      )
    }
    :crew_too_small(id, _) =>
      tasks[id].heading.mistake("this task needs more people than there are")
    :no_working_day(id) => {
      line = tasks[id].heading
      line.mistake("the calendars of '{line.value}' and its crews have no working day in common")
    }
  }
}
