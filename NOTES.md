# Notes

## Open questions
- **Are low and high hard limits?** They're taken to be: a duration is drawn from the triangle that
  runs from low to high and peaks at likely. If people mean "one time in ten it's worse than high",
  the late dates come out too early.
- **May a small task pass a larger one of higher priority that doesn't fit yet?** It may, so nobody
  stands idle while there's work that they could do. But a stream of small tasks can keep the
  larger one waiting for weeks, even at priority 1. The alternative is to hold people for it.
- **Does a task hold up the end by keeping people busy?** It's counted as doing so, just as when
  another task depends on it.
- **Should every kind of tie be blamed?** In three kinds only one side is, so the other can show 0.0%
  though any slip in it would move the end. It mostly matters for tasks whose `days` is one number.
  The alternative is to blame both sides, which would sometimes blame a task that could safely slip.
  - A task's predecessor finishes just as another task frees its people. The predecessor is blamed.
  - Two crews that it's short of come free together. The one that it lists first is blamed.
  - One predecessor ends on Friday and another on Sunday, and a weekday task follows them through a
    milestone. The Sunday one is blamed, though without the milestone both would be.

## Rules that must always hold
1. No task starts before the plan's start date, or before its predecessors finish.
2. No task uses more people than are free.
3. A task gets all the time that it needs, and only working days count toward it.
4. A task only waits for a predecessor, a working day or people.
5. A trial finishes on the last day that any task works, or on the start date if none does.
6. Circular dependencies are refused, with the loop shown.
7. A higher confidence level never gets an earlier date, and the date for 80% was met in at least
   80% of the trials.
8. A shared risk strikes all its tasks or none.
9. A report counts every trial once.
10. The same plan and seed always give the same report.
11. No calendar but Standard is accepted unless a crew or a task follows it.
12. In a trial, only a milestone can be done without its people and one of its working days.

## Other rules that a user would notice
- Work begins on the morning of the start date. Time is counted in hundredths of a day, so people who
  finish at noon begin their next task that afternoon.
- A task takes all its people at once, and keeps them until it's done, even over its days off. It's
  never interrupted, and spare people don't make it faster.
- A task that takes no time needs neither people nor a working day, and doesn't count as holding up
  the end. The report leaves a milestone out, unless a risk made it hold up the end.
- A task that was ready and waited for people blames those that had them, and any other task blames
  its predecessors. If it was short of several crews just before it started, it blames the first that
  it lists. Where those predecessors or those holders tie, or tasks tie for last, they all count.
- Predecessors tie if only the task's days off lie between their finishes. A milestone has no days
  off, so it blames just those that finished at the very moment that it was passed.
- A risk whose delay is drawn as 0 has struck, but hasn't held up the end.
- Tasks' durations and different risks are all drawn independently, and delays to one task add up.
- A calendar doesn't inherit Standard's days off.
- A plan is refused if a task needs more people than its crew has, if its calendars share no day of
  the week, or if any trial runs past the year 9999. Only the first mistake found is reported.
- A calendar that nothing follows is reported after any other mistake in the plan's text. If there
  are several, the first in the file is named. A crew that no task needs still follows its calendar.
- A name can't contain a comma.
- Percentages are rounded down, so 100.0% means every trial. One that's too small to show is `<0.1%`.
