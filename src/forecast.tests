import ./plan { Estimate, Percent, Risk }
import ./samples { Sketch, exactly, monday, plan_of, sketched, task }

test "a risk that makes the short task the long one moves both the date and the blame" {
  risks = [
    Risk { name: "large", chance: 25, delay: exactly(4), hits: Set.of([0]) },
    Risk { name: "absorbed", chance: 100, delay: exactly(1), hits: Set.of([2]) },
  ]

  odds = run(plan_of([task(1), task(3), task(1)], risks: risks), 1, 4000)
  struck = odds.counts.strikes[0].struck
  expect 900 <= struck <= 1100
  expect odds.counts.strikes == [Strikes { struck, held_up: struck }, Strikes { struck: 4000 }]
  expect odds.counts.held_up == [struck, 4000 - struck, 0]
  expect odds.likely_day == monday + 2 and odds.finishes.count_by(monday + 2) == 4000 - struck
  expect odds.finishes.day_at(70) == monday + 2 and odds.finishes.day_at(80) == monday + 4
}

test "a risk that strikes with no delay doesn't hold up the end" {
  risks = [Risk { name: "harmless", chance: 100, delay: exactly(0), hits: Set.of([0]) }]
  odds = run(plan_of([task(1)], risks: risks), 1, 10)
  expect odds.counts.held_up == [10] and odds.counts.strikes == [Strikes { struck: 10, held_up: 0 }]
}

test "a risk counts once in a trial, whether one of its tasks held up the end or several did" {
  risks = [
    Risk { name: "both", chance: 100, delay: exactly(1), hits: Set.of([0, 1]) },
    Risk { name: "one of two", chance: 100, delay: exactly(1), hits: Set.of([2, 1]) },
  ]

  odds = run(plan_of([task(1), task(1, [0]), task(1)], risks: risks), 1, 10)
  expect odds.counts.strikes == List.filled(2, Strikes { struck: 10, held_up: 10 })
}

// Its delay is so short that it's often drawn as 0.
fn slight_risk(chance: Percent, hits: [TaskId]) -> Risk {
  Risk {
    name: "slight",
    chance,
    delay: Estimate { low: 0, likely: 0, high: 3 },
    hits: Set.of(hits),
  }
}

test "trials played side by side add up to the same as one at a time" (
  sketches: [Sketch; 6],
  seed: Int,
) {
  risks = [slight_risk(60, [0, 3]), slight_risk(30, [5])]
  project = sketched(sketches, risks)
  for count in [1, batch_count - 1, batch_count, batch_count + 1, 150] {
    odds = run(project, seed, count)
    trials = List.filled_by(count, index => play_trial(project, seed, index + 1))
    expect odds.finishes.days == trials.map(trial => trial.last_day).sorted()
    expect odds.counts.held_up
      == List.filled_by(6, id => trials.count(trial => trial.driving.has(id)))
    for at, risk in risks {
      struck = trials.filter(trial => trial.drawn.delays[at] is not none)
      delayed = struck.filter(trial => trial.drawn.delays[at] != 0)
      held_up = delayed.count(trial => risk.hits.any(id => trial.driving.has(id)))
      expect odds.counts.strikes[at] == Strikes { struck: struck.size, held_up }
    }
  }
}
