# Notes

## Open questions
- **Should a task blame those who freed its people, when the only ones free before that went to
  another task?** It doesn't, since the rule looks at who was free just before it started. So a task
  can still show 0.0% though any slip in it moves the end. Crew A has two people. H takes 3 days and
  one of them, and P takes 3 days. Y (1 day) and X (2 days) come after P, and need one each. One was
  free, so H isn't blamed. But Y takes that one, and if H takes 3.01 days, the plan ends on Monday
  and not on Friday. The alternative is to count the needs of all the tasks that start together.

## Rules that must always hold
1. No task starts before the plan's start date, or before its predecessors finish.
2. No task uses more people than are free.
3. A task gets all the time that it needs, and only working days count toward it.
4. A task only waits for a predecessor, a working day or people.
5. A trial finishes on the last day that any task works, or on the start date if none does.
6. Circular dependencies are refused, with the loop shown.
7. A higher confidence level never gets an earlier date, and the date for 80% was met in at least
   80% of the trials.
8. A shared risk strikes all its tasks or none.
9. A report counts every trial once.
10. The same plan and seed always give the same report.
11. No calendar but Standard is accepted unless a crew or a task follows it.
12. In a trial, only a milestone can be done without its people and one of its working days.
13. The order of a task's `needs` never changes which tasks held up the end.

## Other rules that a user would notice
- Work begins on the morning of the start date. Time is counted in hundredths of a day, so people who
  finish at noon begin their next task that afternoon.
- A task takes all its people at once, and keeps them until it's done, even over its days off. It's
  never interrupted, and spare people don't make it faster.
- A task that takes no time needs neither people nor a working day, and doesn't count as holding up
  the end. The report leaves a milestone out, unless a risk made it hold up the end.
- Tasks that tie for last all held up the end.
- "Waited for" names a crew only if the task was ready, and short of it, just before it started. If
  it was short of several, it names the first that the task lists.
- A risk whose delay is drawn as 0 has struck, but hasn't held up the end.
- Tasks' durations and different risks are all drawn independently, and delays to one task add up.
- A plan is refused if a task needs more people than its crew has, if its calendars share no day of
  the week, or if any trial runs past the year 9999. Only the first mistake found is reported.
- A calendar that nothing follows is reported after any other mistake in the plan's text. If there
  are several, the first in the file is named. A crew that no task needs still follows its calendar.
- A name can't contain a comma.
- Percentages are rounded down, so 100.0% means every trial. One that's too small to show is `<0.1%`.
