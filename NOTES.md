# Notes

## Open questions
- **Are low and high hard limits?** They're taken to be: a duration is drawn from the triangle that
  runs from low to high and peaks at likely. If people mean "one time in ten it's worse than high",
  the late dates come out too early.
- **May a small task pass a larger one of higher priority that doesn't fit yet?** It may, so nobody
  stands idle while there's work that they could do. The larger task can wait longer because of it.
- **Does a task hold up the end by keeping people busy?** It's counted as doing so, just as when
  another task depends on it.

## Rules that must always hold
1. No task starts before its predecessors finish.
2. No task uses more people than are free.
3. A task gets all the time that it needs, and only working days count toward it.
4. Circular dependencies are refused, with the loop shown.
5. A higher confidence level never gets an earlier date, and the date for 80% was met in at least
   80% of the trials.
6. A shared risk strikes all its tasks or none.
7. The same plan and seed always give the same report.
