import ./plan { Risk }
import ./samples { Sketch, exactly, monday, plan_of, sketched, task }

test "a risk that makes the short task the long one moves both the date and the blame" {
  risks = [
    Risk { name: "large", chance: 25, delay: exactly(4), hits: Set.of([0]) },
    Risk { name: "absorbed", chance: 100, delay: exactly(1), hits: Set.of([2]) },
  ]

  odds = run(plan_of([task(1), task(3), task(1)], risks: risks), 1, 4000)
  struck = odds.strikes[0].struck
  expect 900 <= struck <= 1100
  expect odds.strikes == [Strikes { struck, held_up: struck }, Strikes { struck: 4000 }]
  expect odds.held_up == [struck, 4000 - struck, 0]
  expect odds.likely_day == monday + 2 and odds.finishes.count_by(monday + 2) == 4000 - struck
  expect odds.finishes.day_at(70) == monday + 2 and odds.finishes.day_at(80) == monday + 4
}

test "trials played side by side add up to the same as one at a time" (
  sketches: [Sketch; 6],
  seed: Int,
) {
  project = sketched(sketches)
  odds = run(project, seed, 150)
  trials = List.filled_by(150, index => play_trial(project, seed, index + 1))
  expect odds.finishes.days == trials.map(trial => trial.last_day).sorted()
  for id, count in odds.held_up { expect count == trials.count(trial => trial.driving.has(id)) }
}
