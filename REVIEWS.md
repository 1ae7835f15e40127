# Reviews

## 2027-01-07, after `booked` was added

**No bug was found.** The program does what README.md says, but some of that could hurt a user, and is
listed below.

### What was tried
- 16,000 random plans of up to 12 tasks, with crews, calendars, milestones, risks, progress and
  bookings, against a new model written from README.md and NOTES.md. Every date, blame and "Waited
  for" agreed, as did the reports' totals and the date on likely estimates alone.
- The 24 given cases, and 2,000,000 draws against the triangle's known odds.
- Names that look like keywords, odd dates and numbers, the years 0000 and 9999, the largest crew, the
  edges of the options, and a plan that's doubled, cut short, reached by a link or really a report.
- Plans of up to 20,000 tasks, with bookings, many risks, dense links and a calendar for each person.

### For the owner to decide
These were all seen, and the worst is first. Each is a gap that README.md or NOTES.md names, and not a
bug. Each plan has `start 2027-02-01`, a Monday.

1. **Work that isn't booked can take a booked task's people the day before.** Here Paint takes the
   fitter on 02-01, so Lift starts on 03-01 in every trial, and the report says 03-29 with no warning.
   The ticket has Lift start on 02-02. Keeping the fitter for it would finish the plan on 03-02, and
   with no `booked` line it finishes on 03-01. Should people be kept free for a booking?

       crew Fitters
         people 1
       task Lift
         days 1
         needs 1 Fitters
         priority 1
         booked 2027-02-02
       task Paint
         days 20
         needs 1 Fitters
       task Roof
         days 20
         after Lift

2. **A missed booking costs nothing, and isn't reported.** With Build at `days 3 4 8`, and a one-day
   Inspection after it that's booked for 02-08, about 45% of trials miss the booking. The report gives
   95% for 02-10, as if the inspector came on demand. README.md's booked clinic misses its date in 208
   of its first 2,000 trials. Should the report say how often, or add a wait for a new booking?
3. **A booking that no trial can keep is accepted with no warning.** Should these be refused?
   - With Build at `days 20`, that Inspection is done on 03-01, at 100%.
   - With `status 2027-03-08`, a task that's still booked for 02-08 starts on the status morning. One
     weekly update that forgets to rebook it is enough.
   - With two three-day tasks booked for 02-08 and one crane, the second starts on 02-11.
4. **Holidays can be left out with no warning.** A task that follows its own `works mon to sat`
   calendar works on Standard's days off. And a calendar whose only follower is a crew that no task
   needs is accepted, though it changes nothing.
5. **Blame can miss a task that can't slip.** A crew has 2 people. X takes 2 days and 1 of them, and P
   takes 2 days and nobody. After P come A, for 1 day, and then B, for 5, which need 1 each. X gets
   0.0%, but a third day for X moves the end from 02-09 to 02-10.
6. **Plans that name each person are slow.** Take 50 crews of one, each with its own holidays, and
   tasks in rows of five that need one to three of them at random. On four cores, 1,000 tasks took
   11 s, and 5,000 took 225 s and 520 MB. README.md warns of this where thousands of tasks wait at
   once, but here no more than 1,000 do.

## 2027-01-07, a second look at the same code

**No bug was found.** Three more things could hurt a user, and are listed below. The six above are
still open.

### What was tried
- 6,000 crowded plans of 20 to 90 tasks, with many ties and up to 70% of the tasks booked, against
  another new model. Every start, finish, blame and "Waited for" agreed.
- Each of those plans rewritten, with its headings and details reordered, list items repeated, huge
  priorities, tabs, CRLF, and `booked` lines on work that had started. Each was also moved by up to
  7,600 years. No answer changed.
- The ticket's rule that a plan with no `booked` is as it was. 2,000 such plans gave the same output as
  a build of c15cd4b, from before bookings. On six plans of 1,000 and 20,000 tasks, the times were
  about the same.
- 30,000 damaged plans, with lines lost, repeated or given extreme values. None panicked or hung.
- Odd numbers and options, neighbouring seeds, wide and control characters, UTF-16, a folder, a pipe,
  closed input and output, 20,000,000 trials, and people who are off until 2099 or 9999.

### For the owner to decide
These were all seen, and the worst is first. Each plan has `start 2027-02-01`, a Monday.

7. **A booked task that needs two people can wait two months behind work that isn't booked.** In 1
   above, the other work began before the date. Here it goes on being handed people after the date,
   since the fitters come free one at a time. Take this plan, with 40 Room tasks that are all alike:

       crew Fitters
         people 2
       task Lift
         days 1
         needs 2 Fitters
         priority 1
         booked 2027-02-08
       task Roof
         days 40
         after Lift
       task Room 1
         days 1 2 4
         needs 1 Fitters

   Lift starts on its date in 1 of the first 1,000 trials, and its median start is 04-07. The report
   gives 50% for 06-03, with no warning. The date on likely estimates alone is 04-06, which hides the
   wait. No Room takes over four days, so keeping each freed fitter would start Lift by 02-12.
   README.md allows a smaller task to pass, but the ticket says that a booked task "gets people ahead
   of any task that isn't booked". Should people be kept for a booked task once its date has come?

8. **Across two calendars, a task shows 0.0% though any slip in it moves the end.** Build takes 5
   weekdays. After it comes Lift, which takes 1 day, works `mon to sun` and is booked for 02-08. Build
   gets 0.0%, but at `days 5.01` the booking is missed, and the end moves from 02-08 to 02-09. The
   weekend counts as time to spare, though Build can't use it. No booking is needed: beside a 7-day
   Cure that works `mon to sun`, Build gets 0.0%, and at 5.01 the end moves from 02-07 to 02-08. This
   follows the rule of blame, but README.md warns of misses only where tasks compete for people, and
   these need nobody. Should the rule count it, or README.md name it?

9. **A comment can swallow the next line.** If it ends with a lone CR or with U+2028, as pasted text
   may, the next line is part of it, though some editors show two. With A and B at 5 days each, and
   `# needs A first<CR>after A` under B, the link is lost with no warning, and the plan finishes on
   02-05 in place of 02-12. A file with only CRs is refused. Should a stray one be refused too?
