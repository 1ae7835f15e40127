# Notes

## Open questions
None.

## Rules that must always hold
A plan's *first day* is its status date, or its start date if it has no `status`.

1. No work is played before the first day, and no task starts before its predecessors finish.
2. No task uses more people than are free, so no crew ever has more in use than it has.
3. A task gets all the time that it needs, and only working days count toward it.
4. A task only waits for a predecessor, a working day, people or its booked date. Waiting for reserved
   people is waiting for people.
5. A trial finishes on the last day that any task works, or on the first day if none does. But if
   every task is finished, it finishes on the latest `finished` date.
6. Circular dependencies are refused, with the loop shown, even among finished tasks.
7. A higher confidence level never gets an earlier date, and the date for 80% was met in at least
   80% of the trials.
8. A shared risk strikes all its unfinished tasks or none.
9. A report counts every trial once.
10. The same plan and seed always give the same report.
11. No calendar but Standard is accepted unless a crew or a task follows it.
12. In a trial, only a milestone or a finished task can be done without its people and one of its
    working days.
13. The order of a task's `needs` never changes which tasks held up the end.
14. Finished work stays finished: no trial gives it time, people, delay or blame.
15. A task under way has its people from the status morning until it's done, and is never
    interrupted.
16. For the same seed, recording one task's progress leaves the draws of every other task and every
    risk as they were.
17. No trial starts a booked task before its date, unless it's already under way or finished. One
    that isn't starts that morning, unless rule 1 or 2 stops it. A plan is refused if that date is
    before the first day.
18. For the same seed, a booking changes no draw.
19. A plan with no `booked` and no stray line break gets the same report as before there were
    bookings, as quickly.
20. No line is lost behind a stray line break: the plan is refused.
21. "On time" counts exactly the trials in which the task started on its booked morning.
22. A missed booking adds no wait for a new one.
23. No task that isn't booked starts with people whom a due task needs. A booked task is *due* from the
    morning of its date, or from when its predecessors finish if that's later, until it starts.
24. Nobody is reserved before a task is due, so work that began earlier can still make it late.

## Other rules that a user would notice
- Work begins on the morning of the first day. Time is counted in hundredths of a day, so people who
  finish at noon begin their next task that afternoon.
- A task takes all its people at once, and keeps them until it's done, even over its days off. It's
  never interrupted, and spare people don't make it faster.
- A task that takes no time needs neither people nor a working day, and doesn't count as holding up
  the end. The report leaves a milestone out, unless a risk made it hold up the end.
- Tasks that tie for last all held up the end.
- "Waited for" names a crew only if the task was ready, and short of it, just before it started. If
  it was short of several, it names the first that the task lists.
- A risk whose delay is drawn as 0 has struck, but hasn't held up the end.
- Tasks' durations and different risks are all drawn independently, and delays to one task add up.
- A plan is refused if an unfinished task needs more people than its crew has, if any task's
  calendars share no day of the week, or if any trial runs past the year 9999. Only the first mistake
  found is reported.
- A loop is reported ahead of progress that doesn't fit a task's predecessors or its crews.
- A finished task's crews still have to be in the plan, with at least one person each.
- `left` decides whether a task under way is a milestone, so one with `days 0` no longer is. On likely
  estimates alone, one whose likely `left` is 0 is done on the status morning, and holds nobody.
- A calendar that nothing follows is reported after any other mistake in the plan's text. If there
  are several, the first in the file is named. A crew that no task needs still follows its calendar.
- A booking that has lapsed, is on a day off, or is for a task whose likely `days` is 0, is reported
  after any loop, and in that order. With a `status`, one before the start counts as lapsed.
- A name can't contain a comma.
- Percentages are rounded down, so 100.0% means every trial. One that's too small to show is `<0.1%`.
