// Plans for the tests to share.
import bitset { BitSet }
import random
import ./calendar { Calendar }
import ./plan { Crew, Estimate, People, Plan, Risk, Task, TaskId }

pub const clinic: [u8] = embed "../examples/clinic.plan"
pub const clinic_update: [u8] = embed "../examples/clinic-update.plan"

// A Monday, so that the first week's work runs from tick 200 to tick 700.
pub const monday = 2

pub fn exactly(days: Int) -> Estimate {
  Estimate { low: days * 100, likely: days * 100, high: days * 100 }
}

// A Monday-to-Friday task, whose people come from the first crew.
pub fn task(days: Int, after: [TaskId] = [], people: Int = 0, priority: Int? = none) -> Task {
  var made = Task {
    name: "task",
    estimate: exactly(days),
    calendar: Frozen.of(calendar.monday_to_friday()),
    after,
    priority,
  }

  if people > 0 { made.needs[0] = people }
  made
}

fn seven_days() -> Calendar { Calendar { weekdays: [true; 7] } }

// The same task, but working at weekends too.
pub fn every_day(original: Task) -> Task { Task { ..original, calendar: Frozen.of(seven_days()) } }

pub fn booked(original: Task, days_after_monday: Int) -> Task {
  Task { ..original, booked: monday + days_after_monday }
}

// A plan that has one crew.
pub fn plan_of(tasks: [Task], people: People = 1, risks: [Risk] = []) -> Plan {
  Plan.new(monday, [Crew { name: "crew", people }], tasks, risks)
}

// Generated plans draw on few values, so that tasks often compete and finish together.
pub type Few = Int where 0 <= it <= 3

pub data Sketch {
  half_days: Int where 0 <= it <= 7,
  links: (u8, u8),   // It comes after the nth task before it if both have bit n set.
  people: [Few; 2],  // From each of two crews of three.
  is_second_crew_first: Bool = false,
  week: Few,
  priority: Few?,
}

pub fn sketched(sketches: [Sketch], risks: [Risk] = []) -> Plan {
  weeks = [
    calendar.monday_to_friday(),
    seven_days(),
    Calendar { ..seven_days(), days_off: BitSet.of([2, 5, 6, 11]) },
    Calendar { weekdays: [false, true, false, false, false, true, true] },
  ]

  var tasks = List<Task>()
  for id, sketch in sketches {
    work = sketch.half_days * 50
    var made = Task {
      name: "task {id}",
      estimate: Estimate { low: work / 2, likely: work, high: work * 2 },
      calendar: Frozen.of(weeks[sketch.week]),
      priority: sketch.priority,
    }

    for back in 0..min(id, 8) {
      if ((sketch.links.0 & sketch.links.1) >> back) & 1 == 1 { made.after.push(id - 1 - back) }
    }

    for crew in if sketch.is_second_crew_first { [1, 0] } else { [0, 1] } {
      if sketch.people[crew] > 0 { made.needs[crew] = sketch.people[crew] }
    }

    tasks.push(made)
  }

  Plan.new(monday, [Crew { name: "a", people: 3 }, Crew { name: "b", people: 3 }], tasks, risks)
}

// The same plan, as it might stand once some of it has been done.
pub fn with_progress(project: Plan, seed: Int) -> Plan {
  var rng = random.new(seed), tasks = copy project.tasks
  var free = project.crews.map(crew => Int(crew.people))
  for id, original in project.tasks {
    if original.after.any(earlier => not tasks[earlier].is_finished()) { continue }
    choice = rng.below(3)
    if choice == 0 {
      tasks[id].stage = :finished(monday - 1)
    } else if choice == 1 and original.needs.all((crew, people) => people <= free[crew]) {
      likely = rng.below(6) * 50
      tasks[id].stage = :under_way(Estimate { low: likely / 2, likely, high: likely + 100 })
      for crew, people in original.needs { free[crew] -= people }
    }
  }

  Plan.new(monday, project.crews, tasks, project.risks)
}

// The same plan, with about half of its tasks booked. Many of the dates are shared, or can't be
// kept.
pub fn with_bookings(project: Plan, seed: Int) -> Plan {
  var rng = random.stream(seed, 1), tasks = copy project.tasks
  for edit one in tasks {
    day = monday + rng.below(18)
    if rng.below(3) > 0 and one.estimate.likely > 0 and one.calendar.works_on(day) {
      one.booked = day
    }
  }

  Plan.new(monday, project.crews, tasks, project.risks)
}

// Generated lists are mostly too short and plain for a three-way tie, so these are spread evenly.
pub fn crowd(seed: Int) -> List<Sketch> {
  var rng = random.new(seed)
  List.filled_by(3 + rng.below(8), _ => Sketch {
    half_days: rng.below(8),
    links: (u8(rng.below(256)), u8(rng.below(256))),
    people: [rng.below(4), rng.below(4)],
    is_second_crew_first: rng.below(2) == 0,
    week: rng.below(4),
    priority: Few.of(rng.below(6)),
  })
}

// Two crowds whose tasks have just three sets of people and days, so that many wait in the same
// queue.
pub fn queues(seed: Int) -> List<Sketch> {
  var rng = random.new(seed)
  sketches = crowd(seed) + crowd(-1 - seed)
  sketches.map(sketch => {
    like = sketches[rng.below(3)]
    Sketch { ..sketch, people: like.people, week: like.week }
  })
}

// Whole days, small needs and many milestones, so that most tasks start just as several finish. In
// half of these plans all tasks work the same days.
pub fn ties(seed: Int) -> List<Sketch> {
  var rng = random.new(seed)
  sketches = crowd(seed) + crowd(-1 - seed)
  sketches.map(sketch => Sketch {
    ..sketch,
    half_days: 2 * rng.below(3),
    people: [rng.below(3), rng.below(2)],
    week: if seed % 2 == 0 { sketch.week } else { 0 },
  })
}

// The shapes of generated plan that the slow models are run on, and how many of each.
pub table Shape | count: Int {
  crowded       | 2000
  queued        | 1000
  tied          | 5000
}

// What can be added to a plan of any shape.
pub type Extra = nothing | progress | bookings | bookings_and_progress

// Passes `check` each plan of one family, with the seed that made it.
pub fn for_each_plan<E>(shape: Shape, extra: Extra, check: fn(Plan, Int) fails E) {
  count = if extra is :nothing { shape.count } else { 1000 }
  for seed in 0..count {
    plain = sketched(match shape {
      :crowded => crowd(seed)
      :queued => queues(seed)
      :tied => ties(seed)
    })

    project = match extra {
      :nothing => plain
      :progress => with_progress(plain, seed)
      :bookings => with_bookings(plain, seed)
      :bookings_and_progress => with_progress(with_bookings(plain, seed), seed)
    }

    check(project, seed)
  }
}
