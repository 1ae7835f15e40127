# odds

`odds` is a command for a project manager who is asked for a finish date, and has only a low, a likely
and a high estimate for each task. It plays the plan thousands of times, with uncertain durations,
limited crews, working calendars and shared risks. Each of those plays is a *trial*. It then reports
finish dates by confidence level, and how often each task held up the end.

## A first run

Run every command on this page from the top of the project. First run `stet build`, which writes the
program to tmp/main. Then give that a plan. This one also asks for the chance of meeting a deadline:

    $ tmp/main examples/clinic.plan --by 2027-04-30
    Clinic fit-out
    Starts Mon 2027-02-01. 12 tasks, 10,000 trials, seed 1.

    Confidence  Finish by
           10%  Thu 2027-04-01
           50%  Tue 2027-04-13
           80%  Wed 2027-04-21
           90%  Tue 2027-04-27
           95%  Tue 2027-05-04

    On likely estimates alone, the plan finishes Thu 2027-03-25.
    Chance of finishing by then: 1.9%
    Chance of finishing by Fri 2027-04-30: 94.6%

    Task             Held up the end
    Install scanner           100.0%  ####################
    Inspection                100.0%  ####################
    Partitions                 54.7%  ##########
    Deliver scanner            45.3%  #########
    Wiring                     40.3%  ########
    Permit                     38.1%  #######
    Fire alarm                 34.2%  ######
    Plaster                    20.5%  ####
    Dry out                    20.5%  ####
    Strip out                  16.6%  ###
    Plumbing                   14.3%  ##

    Risk         Struck  Held up the end
    Port strike   24.5%            24.5%
    Asbestos      15.2%            12.2%

- The date for 80% is the first by which 80% of the trials had finished.
- The date on likely estimates alone is the one that you'd get if every task took its likely time, and
  no risk struck. Here only 1.9% of the trials met it.
- A task *held up the end* of a trial if it finished last, or if a task that held up the end was
  waiting for it or for its people. [How blame is worked out](#how-blame-is-worked-out) has the exact
  rule and its limits.
- A risk held up the end if it delayed such a task.

## Options

| Option | What it does |
|-|-|
| `-n`, `--trials N` | Plays N trials, in place of 10,000. |
| `--seed N` | Chooses the random draws. It's 1 if you leave it out. |
| `-c`, `--confidence 85` | Reports this level, in place of the usual five. Can be repeated. |
| `--by DATE` | Also gives the chance of finishing on or before that date. Can be repeated. |
| `--show-trial N` | Prints trial N's schedule, task by task, in place of the report. |

Give `-` as the plan to read standard input. The exit code is 1 if the plan is refused, 2 for a bad
option or an unreadable file, and 3 if the report couldn't be written.

## Writing a plan

A plan is a text file of headings, each followed by its details. Headings can come in any order.
Indents are optional, names can be in any case, and a line that begins with `#` is a comment. This is
examples/garden-wall.plan:

    project Garden wall
    start 2027-02-01

    calendar Six days
      works mon to sat
      off 2027-02-10, 2027-02-15 to 2027-02-17

    crew Masons
      people 3
      follows Six days

    task Footings
      days 1.5 2 4
      needs 2 Masons
      priority 1

    task Brickwork
      days 5 7 12
      after Footings
      needs 3 Masons

    risk Frost
      chance 20%
      delay 1 2 5
      hits Footings, Brickwork

A plan needs a `start` and at least one task. The details in bold are required, and the items of a
list are separated by commas.

| Under | Detail | Meaning |
|-|-|-|
| `task` | **`days`** | Low, likely and high working days, or one number if it's certain. 0 makes a milestone. |
| | `after` | The tasks that have to finish first. |
| | `needs` | How many people it takes from which crews, as in `2 Masons, 1 Drivers`. |
| | `priority` | After booked tasks, the lowest number gets people first. Tasks with none go last, and ties go by the file's order. |
| | `follows` | A calendar. The task only works on days that this and all its crews' calendars do. |
| | `booked` | The date on which it's to start. See [Booking a date](#booking-a-date). |
| | `finished` | The date on which it was done. See [A weekly update](#a-weekly-update). |
| | `left` | The work to go, if it's under way, written as for `days`. |
| `crew` | **`people`** | How many it has. |
| | `follows` | Its calendar. |
| `calendar` | `works` | Days of the week, or ranges of them. It's `mon to fri` if you leave it out. |
| | `off` | Dates, or ranges of them with both ends included. |
| `risk` | **`chance`** | How often it strikes. |
| | **`delay`** | Working days, written as for `days`. One delay is drawn, and added to each task. |
| | **`hits`** | The tasks that it delays together. |

A plan is refused if its tasks come after each other in a loop, and the message shows the loop. It's
also refused if an unfinished task needs more people than its crew has.

### Estimates

Low and high are hard limits. A duration or a delay is drawn from the triangle that runs from low to
high and peaks at likely. If your high means "one time in ten it's worse", the late dates will come
out too early.

In a trial, a task whose high is above 0 takes at least 0.01 days of its own, so it waits for its
people and a working day like any other. A risk's delay can still be 0. On likely estimates alone, a
likely of 0 takes no time and waits for neither.

### Crews

Free people go to booked tasks first, and then to the other tasks by priority. They aren't reserved
for a task of higher priority that doesn't fit yet, unless it's booked. A smaller task may pass it,
and a stream of them can keep it waiting for weeks, even at priority 1.

### Calendars

A crew with no calendar follows the one called Standard, and so does a task with neither a calendar
nor a crew. That's Monday to Friday, unless you write your own `calendar Standard`. Other calendars
don't inherit Standard's days off, and nothing warns you of that, so list a holiday in each calendar
that has it.

A plan is refused if it has a calendar, other than Standard, that no crew or task follows, since its
days off would be lost. A crew that no task needs still counts as a follower, so its calendar is
accepted though it changes nothing. A `#` after a name is part of the name, so
`calendar Standard # ours` isn't Standard.

### Pasted text

Lines end with LF or CR LF. Pasted text can have other line breaks, which would hide what follows
them. So a plan is refused if a line, even a comment, has text on both sides of a carriage return,
vertical tab, form feed, U+0085, U+2028 or U+2029.

## Booking a date

If an inspection or a crane is booked ahead, give its task one `booked` date. In
examples/clinic-booked.plan, the clinic's scanner installation is booked:

    task Install scanner
      days 2 3 6
      after Deliver scanner, Dry out
      needs 2 Electricians, 1 Builders
      booked 2027-04-19

The even chance moves from 13 April to the 26th, and the earlier work seldom holds up the end.

    $ tmp/main examples/clinic-booked.plan --by 2027-04-30
    Clinic fit-out
    Starts Mon 2027-02-01. 12 tasks, 10,000 trials, seed 1.

    Confidence  Finish by
           10%  Thu 2027-04-22
           50%  Mon 2027-04-26
           80%  Tue 2027-04-27
           90%  Wed 2027-04-28
           95%  Tue 2027-05-04

    On likely estimates alone, the plan finishes Thu 2027-04-22.
    Chance of finishing by then: 10.7%
    Chance of finishing by Fri 2027-04-30: 94.6%

    Booked task      Date            On time
    Install scanner  Mon 2027-04-19    86.8%

    Task             Held up the end
    Install scanner           100.0%  ####################
    Inspection                100.0%  ####################
    Deliver scanner             7.6%  #
    Partitions                  5.6%  #
    Wiring                      5.5%  #
    Fire alarm                  5.5%  #
    Permit                      4.0%
    Strip out                   1.6%
    Plaster                     0.1%
    Dry out                     0.1%
    Plumbing                    0.1%

    Risk         Struck  Held up the end
    Port strike   24.5%            12.2%
    Asbestos      15.2%             2.2%

A booked task starts on the morning of its date, in the trials and on likely estimates alone. It never
starts earlier.

**A booking can be missed.** If a predecessor isn't done that morning, or too few of its people are
free, the task starts as soon afterward as it can. "On time" is the share of trials in which it started
at the very beginning of its date. That table has each booked task that's neither finished nor under
way, by date and then the file's order. A missed booking adds no wait for a new one, so if rebooking
would take weeks, the late dates come out too early.

A booking that no trial can keep is still accepted, and the only sign is an "On time" of 0.0%. That
happens if a predecessor always takes too long, or if two tasks are booked for the same people on the
same day.

A booked task is *due* from the morning of its date, or from when its predecessors finish if that's
later, until it starts, even over its days off.

- While it's due, the people that it needs are reserved. A task that isn't booked starts only if each
  of its crews has enough free for it and all the due tasks together, whatever its priority. So
  reserved people may stand idle, while the due task waits for the rest, or for a working day.
- Nobody is reserved before it's due, and nothing is interrupted. So work that began earlier keeps its
  people until it's done, and can still make the booked task late. To prevent that, put that work
  `after` the booked task.
- Booked tasks ignore reservations, so a smaller one may pass one that doesn't fit yet. Those whose
  morning it is go ahead of those that are late. Otherwise they go by priority, and then by the file's
  order, whatever their dates.
- A booked task's duration is drawn as usual, and risks add to it. For the same seed, a booking
  changes no draw.
- Once the task is finished or under way, its `booked` line has no effect, and only has to be a date.

A plan is refused if a booked task hasn't started, and:

- its date is before the plan's `start`;
- its date is before the status date, in which case rebook it or remove the line;
- its date isn't one of its working days;
- its likely `days` is 0, as a milestone's is.

## A weekly update

Once work has begun, leave `start` and `days` as they are. Add one `status` date, and say which tasks
had finished by that morning and which were under way. examples/clinic-update.plan is the clinic
after five weeks. Three of its tasks are finished and two are under way, as these parts of it show:

    status 2027-03-08

    task Partitions
      days 6 8 13
      after Permit, Strip out
      needs 3 Builders
      finished 2027-03-04

    task Fire alarm
      days 4 6 12
      after Partitions
      needs 1 Electricians
      priority 2
      left 3 5 10

The fire alarm keeps its electrician, so the wiring has to wait, though its priority is higher.

    $ tmp/main examples/clinic-update.plan --by 2027-04-30
    Clinic fit-out
    Starts Mon 2027-02-01. 12 tasks, 10,000 trials, seed 1.
    Status Mon 2027-03-08. 3 finished, 2 under way, 7 not started.

    Confidence  Finish by
           10%  Thu 2027-04-15
           50%  Wed 2027-04-21
           80%  Fri 2027-04-30
           90%  Fri 2027-05-07
           95%  Wed 2027-05-12

    On likely estimates alone, the plan finishes Mon 2027-04-12.
    Chance of finishing by then: 2.8%
    Chance of finishing by Fri 2027-04-30: 81.5%

    Task             Held up the end
    Install scanner           100.0%  ####################
    Inspection                100.0%  ####################
    Plaster                    97.3%  ###################
    Dry out                    97.3%  ###################
    Wiring                     94.2%  ##################
    Fire alarm                 94.2%  ##################
    Plumbing                    3.1%
    Deliver scanner             2.6%

    Risk         Struck  Held up the end
    Port strike   24.5%            24.5%
    Asbestos      15.2%            15.2%

Each week, move `status` on, revise each `left`, and replace it with `finished` once the task is done.

- All remaining work is played from the status morning, as if the project began then. That includes
  the date on likely estimates alone.
- A finished task takes no time or people, and never holds up the end. It may need more people than
  its crew now has.
- A task under way is drawn from `left`, in place of `days`. It has its people from the status morning
  until it's done, whatever the priorities, and even if that's its day off. It still works only on its
  working days. In `--show-trial`, its Start is `under way`, and its Days are what was drawn, plus
  delays.
- A risk delays only its unfinished tasks. It keeps its full chance, so lower that yourself if the
  danger has passed, or if its delay is already counted in `left`.
- The report and `--show-trial` leave out finished tasks, and risks whose tasks are all finished. The
  Status line counts every task, even a milestone.
- No trial finishes before the status date, unless every task is finished. Then every finish date
  given is the latest `finished` date.
- For the same seed, recording one task's progress leaves the draws of every other task and every risk
  as they were.

A plan is refused if:

- the status date is before the start;
- a task has `finished` or `left` with no `status`, or has both;
- the high of `left` is 0;
- a `finished` date is before the start, or isn't before the status date (a day off is fine);
- a task is finished or under way, and a predecessor, even a milestone, isn't marked finished;
- a task finished on an earlier date than a predecessor (the same date is fine);
- the tasks under way together need more people than a crew has.

## How blame is worked out

A task held up the end if it took some time, and either it finished last, or blame was passed back to
it from a task that did. Keeping people busy counts, just as being a predecessor does.

A task that took time looks at the last hundredth of a day of its working time before it started,
whether or not it was ready then. It blames:

- each predecessor that hadn't finished before that hundredth began;
- for every crew that then had too few people free for it, each task that had people of that crew
  then and let them go by the time it started. People on its own predecessors count as free.

Its predecessors include those that it follows through tasks that took no time. If it started at its
first working moment of the project, it blames them all. A milestone has no days off, so it passes
blame on to just the predecessors that finished at the very moment that it was passed.

When a task that isn't booked blames others, and in the "Waited for" column of `--show-trial`, a due
task counts as already having its people. A booked task ignores reservations in both. Otherwise the
rule is the same for it, so work that's done with some of the booked task's working time to spare
doesn't hold up the end through it. Waiting for the date puts nothing under "Waited for".

The rule will sometimes blame a task that could safely slip. It can also miss one that couldn't, in
two ways.

**Where tasks start together, they can compete for people who were free just before.** Say that Paint
has one of two fitters for two days, and that Doors and then Stairs each take a fitter when a two-day
delivery arrives. Neither waited for Paint, so it shows 0.0%. But if Paint slips, Stairs has to wait,
and that can move the end.

**Where calendars differ, a task can show 0.0% though any slip in it moves the end.** Time to spare is
counted on the calendar of the task that waits, even if the earlier task can't use it. Say that Build
takes five weekdays from a Monday, and that Lift comes after it, works `mon to sun` and is booked for
the next Monday. The weekend counts as time to spare, so Build shows 0.0%, but any slip takes it into
that Monday and delays Lift. No booking is needed for this: a task that finishes on Friday also shows
0.0% beside one that ends the plan on Sunday.

## How long it takes

On four cores, 10,000 trials of 1,000 tasks usually take about a second, and 20,000 tasks take up to a
minute. Three sorts of plan are slower, and a smaller `--trials` can make up for it.

- **Plans that name each person are slower,** since few of their tasks need the same people on the
  same days. 1,000 tasks on 50 one-person crews, each with its own holidays, took 7 seconds. 5,000
  such tasks took between one and four minutes, and over 500 MB of memory.
- **So are plans where thousands of tasks wait at once,** if most have different `needs`. 5,000 tasks
  that each need their own mix of ten crews take about two minutes.
- **So are plans where thousands of milestones are passed at the same moment,** if what follows them
  needs thousands of people, or of crews, that come free just then. With 4,000 milestones in a row
  before one task for 2,000 people, each trial can take a second. It's the same where thousands of
  people are reserved just then, and thousands of tasks each follow several such milestones.

## What's proved

`stet prove` proves each rule in this section, for every plan once it has been read, and for every
trial that reaches its end. The proofs don't cover reading the plan or printing the answers, and they
take each task's working days as given. A plan's *first day* is its status date, or else its start
date.

These rules are proved of each trial's schedule:

- No work is played before the first day, and no task starts before its predecessors finish.
- No crew ever has more people busy than it has.
- A task gets exactly the working time that was drawn for it, plus its delays. If that's any time at
  all, it finishes on one of its working days, and starts on one unless it's under way.
- A task only ever waits for a predecessor, a working day, people or its booked date. Only one that
  isn't booked waits for reserved people, and only while the tasks that need them are due. One that
  takes no time is passed as soon as its predecessors are done.
- A finished task gets no time, people, delay or blame.
- A task under way has its people from the first morning until it's done, and works on every one of
  its working days in between.
- A booked task that hasn't started never starts before its date. It starts that morning, unless a
  predecessor isn't done, or other tasks have its people.
- No task that isn't booked starts with people whom a due task needs. One that's already under way
  keeps those that it has.
- A trial finishes on the last day that any task works, or on the first day if none does. But if every
  task is finished, it finishes on the latest `finished` date.

These are proved of its draws:

- Every duration and delay that's drawn lies between its low and its high, which for a task under way
  are those of `left`.
- An unfinished task whose high is above 0 always takes some time.
- A risk adds the same delay to all its unfinished tasks or to none, and never to another task. One at
  0% never strikes, and one at 100% always does.

These are proved of the numbers behind the report:

- The tasks that held up a trial's end are just those that
  [the rule of blame](#how-blame-is-worked-out) gives.
- A report counts each trial once: its last day, the tasks that held up its end, the risks that
  struck, the risks that delayed one of those tasks, and the tasks that started on their booked
  mornings.
- A higher confidence level never gets an earlier date, and each level gets the first date that
  enough trials met. Before it's rounded, the chance of finishing by that date is at least the level.

It's also proved that a plan is never accepted if:

- it has a circular dependency;
- an unfinished task needs more people than its crew has;
- the tasks under way together need more people than a crew has;
- a task is finished or under way while a predecessor isn't finished, or it finished before one did;
- a task that hasn't started is booked for a date before the first day, for one of its days off, or
  with a likely of 0.

The proofs take the claims of Stet's libraries as given, and assume that work on several cores has a
plain loop's result. The compiler checks that making a report uses no clock, no outside randomness and
no other file.

## What's only tested

Nothing in this section is proved. `stet test --scripts` tests that:

- plans and options are read as they were meant, including each task's working days, and the status
  date as the first day;
- a good plan isn't refused, and a bad one is refused for each reason that isn't listed above, such as
  a stray line break, a calendar that nothing follows, or a `finished` date before the start;
- a loop that's shown is a real one, for every way to link four tasks, and for random ways to link up
  to 40;
- the right task gets people first, so that one that's booked for this morning goes ahead of those
  that are late, and the rest go by priority;
- draws are independent and follow the triangle, and a risk strikes as often as its chance says;
- recording a task's progress leaves the other draws as they were, and a booking changes none;
- the order of a task's `needs` doesn't change which tasks held up the end;
- the "Waited for" column and the date on likely estimates alone are right;
- the report is printed and rounded as it should be, leaves out what it should, and adds up what
  `--show-trial` prints;
- a trial does reach its end, unless it runs past the year 9999;
- the time taken grows in step with the plan, for twenty-one shapes of plan;
- the examples on this page run as they're shown.

Who gets people first, and "Waited for", are tested against slow models, on thousands of generated
plans. One more rule is checked as each trial runs, which is that no task starts or falls due twice.
