import ./plan { Percent, Task }
import ./samples { crowd, monday, plan_of, sketched, task, with_bookings, with_progress }

test "draws follow the triangular distribution" {
  var rng = random.new(1)
  estimate = Estimate { low: 200, likely: 400, high: 1200 }
  draws = List.filled_by(100_000, _ => draw_work(edit rng, estimate))
  for limit in 200..1200 by 50 {
    x = F64(limit) + 0.5
    share = if x < 400.0 {
      (x - 200.0).powi(2) / 200_000.0
    } else {
      1.0 - (1200.0 - x).powi(2) / 800_000.0
    }

    expect (F64(draws.count(work => work <= limit)) / 100_000.0 - share).abs() < 0.005
  }
}

fn risk(chance: Percent, hits: [TaskId]) -> Risk {
  Risk {
    name: "risk",
    chance,
    delay: Estimate { low: 100, likely: 200, high: 900 },
    hits: Set.of(hits),
  }
}

test "a risk strikes all its tasks alike or none of them, as often as its chance says" {
  project = plan_of([task(1), task(2), task(3)], risks: [risk(30, [0, 2])])
  var struck = 0
  for trial in 0..10_000 {
    work = draw(project, 1, trial).work
    expect work[0] - 100 == work[2] - 300 and work[1] == 200
    if work[0] > 100 { struck += 1 }
  }

  expect 2850 <= struck <= 3150
}

test "a chance of less than 1% is kept, and so is one just short of 100%" {
  project = plan_of([task(1)], risks: [risk(0.5, [0]), risk(99.5, [0])])
  outcomes = List.filled_by(20_000, trial => draw(project, 1, trial).delays)
  expect 70 <= outcomes.count(delays => delays[0] is not none) <= 130
  expect 70 <= outcomes.count(delays => delays[1] is none) <= 130
}

test "two risks on one task add up" {
  luck = draw(plan_of([task(1)], risks: [risk(100, [0]), risk(100, [0])]), 1, 1)
  expect luck.delays is [some(first), some(second)] and luck.work[0] == 100 + first + second
}

test "changing one risk's chance leaves the other risks alone" (seed: Int, trial: Size) {
  rare = draw(plan_of([task(1)], risks: [risk(0, [0]), risk(50, [0])]), seed, trial)
  common = draw(plan_of([task(1)], risks: [risk(100, [0]), risk(50, [0])]), seed, trial)
  expect rare.delays[1] == common.delays[1]
}

test "a risk delays only its unfinished tasks" {
  done = Task { ..task(5), stage: :finished(monday - 1) }
  luck = draw(plan_of([task(1), done, task(2)], risks: [risk(100, [0, 1, 2])]), 1, 1)
  expect luck.delays is [some(delay)] and luck.work == [100 + delay, 0, 200 + delay]
}

test "a task under way is drawn from what's left, as it would be from its days" (seed: Int) {
  left = Estimate { low: 0, likely: 0, high: each(2, 500) }
  risks = [risk(50, [0])]
  expect draw(plan_of([Task { ..task(9), stage: :under_way(left) }], risks: risks), seed, 1)
    == draw(plan_of([Task { ..task(9), estimate: left }], risks: risks), seed, 1)
}

test "recording progress leaves the draws of the other tasks, and of every risk, alone" {
  for seed in 0..1000 {
    project = sketched(crowd(seed), [risk(50, [0]), risk(50, [0, 1, 2])])
    updated = with_progress(project, seed)
    (before, after) = (draw(project, seed, 1), draw(updated, seed, 1))
    expect after.delays == before.delays
    for id, one in updated.tasks {
      if one.stage is :not_started { expect after.work[id] == before.work[id] }
    }
  }
}

test "a booking changes no draw" {
  for seed in 0..1000 {
    project = sketched(crowd(seed), [risk(50, [0]), risk(50, [0, 1, 2])])
    expect draw(with_bookings(project, seed), seed, 1) == draw(project, seed, 1)
  }
}

test "risks and tasks are all drawn independently" {
  uncertain = Task { ..task(1), estimate: Estimate { low: 0, likely: 500, high: 1000 } }
  project = plan_of([uncertain, uncertain], risks: [risk(50, [0]), risk(50, [0])])

  // Each of the 16 ways for these four even chances to fall should come up about 1,000 times.
  var counts = Map<List<Bool>, Int>()
  for trial in 0..16_000 {
    luck = draw(project, 1, trial)
    counts.increment(
      luck.own_work.map(work => work < 500) + luck.delays.map(delay => delay is none)
    )
  }

  expect counts.size == 16 and counts.all((_, count) => 880 <= count <= 1120)
}

test "a delay is drawn from the whole of its estimate" {
  project = plan_of([task(1)], risks: [risk(50, [0])])
  delays =
    List.filled_by(10_000, trial => draw(project, 1, trial)).filter_map(luck => luck.delays[0])

  // The triangle from 100 to 900 that peaks at 200 has a mean of 400, and an eighth below its peak.
  expect 390 <= delays.sum(delay => Int(delay)) / delays.size <= 410
  expect 110 <= delays.count(delay => delay < 200) * 1000 / delays.size <= 140
}

test "a task's draw of 0 becomes a hundredth of a day, and every other draw is left alone" {
  slight = Estimate { low: 0, likely: 0, high: 3 }
  risks = [Risk { ..risk(100, [0]), delay: slight }]
  project = plan_of([Task { ..task(0), estimate: slight }, task(0)], risks: risks)
  var zeros = 0
  for trial in 0..1000 {
    var rng = random.stream(1, trial)
    plain = [slight, samples.exactly(0), slight].map(estimate => draw_work(edit rng, estimate))
    luck = draw(project, 1, trial)
    expect luck.own_work == [max(plain[0], 1), 0] and luck.delays[0] == plain[2]
    if plain == [0, 0, 0] { zeros += 1 }
  }

  expect zeros > 0
}

test "neighboring seeds share no trials" {
  wide = Task { ..task(1), estimate: Estimate { low: 0, likely: 0, high: 1_000_000 } }
  project = plan_of([wide, wide])
  var seen = Set<List<Size>>()
  for seed in -5..5 {
    for trial in 1..=10 { seen.add(draw(project, seed, trial).work) }
  }

  expect seen.size == 100
}
