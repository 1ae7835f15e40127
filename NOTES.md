# Notes

## Open questions
None.

## Rules that must always hold
A plan's *first day* is its status date, or its start date if it has no `status`. A booked task is
*due* from the morning of its date, or from when its predecessors finish if that's later, until it
starts.

1. No work is played before the first day, and no task starts before its predecessors finish.
2. No task uses more people than are free, so no crew ever has more busy than it has.
3. A task gets all the time that it needs, and only working days count toward it. In a trial, only a
   milestone or a finished task can be done without its people and one of its working days.
4. A task only waits for a predecessor, a working day, people or its booked date. So a missed booking
   adds no wait for a new one. Waiting for reserved people is waiting for people.
5. A trial finishes on the last day that any task works, or on the first day if none does. But if
   every task is finished, it finishes on the latest `finished` date.
6. Circular dependencies are refused, with the loop shown, even among finished tasks.
7. A higher confidence level never gets an earlier date, and the date for 80% was met in at least
   80% of the trials.
8. A shared risk strikes all its unfinished tasks or none.
9. A report counts every trial once. "On time" counts exactly those in which the task started on its
   booked morning.
10. The same plan and seed always give the same report. For that seed, a booking changes no draw, and
    recording a task's progress changes no draw but its own.
11. A plan is refused if a line would be lost behind a stray line break, or if it has a calendar,
    other than Standard, that no crew or task follows.
12. The order of a task's `needs` never changes which tasks held up the end.
13. Finished work stays finished: no trial gives it time, people, delay or blame.
14. A task under way has its people from the status morning until it's done, and is never
    interrupted.
15. No trial starts a booked task before its date, unless it's already under way or finished. One
    that isn't starts that morning, unless rule 1 or 2 stops it. A plan is refused if that date is
    before the first day.
16. People are reserved for a booked task while it's due, and no sooner. No task that isn't booked
    starts with them, but work that began earlier can still make it late.

## Other rules that a user would notice
- Work begins on the morning of the first day. Time is counted in hundredths of a day, so people who
  finish at noon begin their next task that afternoon.
- A task takes all its people at once, and keeps them until it's done, even over its days off. Spare
  people don't make it faster.
- The report leaves a milestone out, unless a risk made it hold up the end.
- Tasks that tie for last all count as finishing last.
- "Waited for" names a crew only if the task was ready, and short of it, just before it started. If
  it was short of several, it names the first that the task lists.
- A risk whose delay is drawn as 0 has struck, but hasn't held up the end.
- Delays to one task add up.
- A plan is refused if any task's calendars share no day of the week, or if any trial runs past the
  year 9999.
- Only the first mistake found is reported:
  - With no `status`, a booking before the start is found as its task is read. So it comes ahead of
    mistakes in later tasks' lines and in risks, and ahead of any loop.
  - A loop comes ahead of progress that doesn't fit a task's predecessors or its crews.
  - A loop also comes ahead of a booking that has lapsed, is on a day off, or is for a task whose
    likely `days` is 0, which are looked for in that order. With a `status`, a booking before the
    start counts as lapsed.
  - A calendar that nothing follows comes after any other mistake in the plan's text. If there are
    several, the first in the file is named.
- A finished task's crews still have to be in the plan, with at least one person each.
- `left` decides whether a task under way is a milestone, so one with `days 0` no longer is. On likely
  estimates alone, one whose likely `left` is 0 is done on the status morning, and holds nobody.
- A name can't contain a comma.
- Percentages are rounded down, so 100.0% means every trial. One that's too small to show is `<0.1%`.
