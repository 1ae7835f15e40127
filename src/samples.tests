// Plans for the tests to share.
import ./calendar
import ./plan { Crew, Estimate, People, Plan, Risk, Task, TaskId }

// A Monday, so that the first week's work runs from tick 200 to tick 700.
pub const monday = 2

pub fn exactly(days: Int) -> Estimate {
  Estimate { low: days * 100, likely: days * 100, high: days * 100 }
}

// A Monday-to-Friday task, whose people come from the first crew.
pub fn task(days: Int, after: [TaskId] = [], people: Int = 0, priority: Int? = none) -> Task {
  var made = Task {
    name: "task",
    estimate: exactly(days),
    calendar: Frozen.of(calendar.monday_to_friday()),
    after,
    priority,
  }

  if people > 0 { made.needs[0] = people }
  made
}

// A plan that has one crew.
pub fn plan_of(tasks: [Task], people: People = 1, risks: [Risk] = []) -> Plan {
  Plan.new(monday, [Crew { name: "crew", people }], tasks, risks)
}
