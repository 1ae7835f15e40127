# Reviews

## 2027-01-07, after `booked` was added

**No bug was found.** The program does what README.md says, but some of that could hurt a user, and is
listed below.

### What was tried
- 16,000 random plans of up to 12 tasks, with crews, calendars, milestones, risks, progress and
  bookings, against a new model written from README.md and NOTES.md. Every date, blame and "Waited
  for" agreed, as did the reports' totals and the date on likely estimates alone.
- The 24 given cases, and 2,000,000 draws against the triangle's known odds.
- Names that look like keywords, odd dates and numbers, the years 0000 and 9999, the largest crew, the
  edges of the options, and a plan that's doubled, cut short, reached by a link or really a report.
- Plans of up to 20,000 tasks, with bookings, many risks, dense links and a calendar for each person.

### For the owner to decide
These were all seen, and the worst is first. Each is a gap that README.md or NOTES.md names, and not a
bug. Each plan has `start 2027-02-01`, a Monday.

1. **Work that isn't booked can take a booked task's people the day before.** Here Paint takes the
   fitter on 02-01, so Lift starts on 03-01 in every trial, and the report says 03-29 with no warning.
   The ticket has Lift start on 02-02. Keeping the fitter for it would finish the plan on 03-02, and
   with no `booked` line it finishes on 03-01. Should people be kept free for a booking?

       crew Fitters
         people 1
       task Lift
         days 1
         needs 1 Fitters
         priority 1
         booked 2027-02-02
       task Paint
         days 20
         needs 1 Fitters
       task Roof
         days 20
         after Lift

2. **A missed booking costs nothing, and isn't reported.** With Build at `days 3 4 8`, and a one-day
   Inspection after it that's booked for 02-08, about 45% of trials miss the booking. The report gives
   95% for 02-10, as if the inspector came on demand. README.md's booked clinic misses its date in 208
   of its first 2,000 trials. Should the report say how often, or add a wait for a new booking?
3. **A booking that no trial can keep is accepted with no warning.** Should these be refused?
   - With Build at `days 20`, that Inspection is done on 03-01, at 100%.
   - With `status 2027-03-08`, a task that's still booked for 02-08 starts on the status morning. One
     weekly update that forgets to rebook it is enough.
   - With two three-day tasks booked for 02-08 and one crane, the second starts on 02-11.
4. **Holidays can be left out with no warning.** A task that follows its own `works mon to sat`
   calendar works on Standard's days off. And a calendar whose only follower is a crew that no task
   needs is accepted, though it changes nothing.
5. **Blame can miss a task that can't slip.** A crew has 2 people. X takes 2 days and 1 of them, and P
   takes 2 days and nobody. After P come A, for 1 day, and then B, for 5, which need 1 each. X gets
   0.0%, but a third day for X moves the end from 02-09 to 02-10.
6. **Plans that name each person are slow.** Take 50 crews of one, each with its own holidays, and
   tasks in rows of five that need one to three of them at random. On four cores, 1,000 tasks took
   11 s, and 5,000 took 225 s and 520 MB. README.md warns of this where thousands of tasks wait at
   once, but here no more than 1,000 do.
