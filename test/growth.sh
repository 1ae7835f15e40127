#!/bin/sh
# Checks that a trial's time grows in step with the plan, whatever its shape. $PROGRAM plays 32 times
# the tasks for a 32nd of the trials, which should take about as long. Time that grew with the square
# of the plan would be 32 times as long.
set -eu

# Takes a count of tasks, and awk's code to print the details of task i.
plan() {
  awk -v count="$1" 'BEGIN {
    srand(1)
    print "start 2027-02-01\ncalendar Six days\nworks mon to sat"
    for (c = 0; c < 10; c++) print "crew c" c "\npeople 5" (c % 2 ? "\nfollows Six days" : "")
    for (i = 0; i < count; i++) { print "task t" i "\ndays 1 2 4"; '"$2"' }
  }'
}

# The same for a plan that's all ties. Its awk code prints the i'th pair of one-day tasks, p and x.
# Gate is a milestone after all the p's. Side has the last person of crew A on the first day.
tied_plan() {
  awk -v count="$(($1 / 2))" '
    function task(name, days, after, needs) {
      print "task " name "\ndays " days
      if (after != "") print "after " after
      if (needs != "") print "needs " needs
    }

    BEGIN {
      print "start 2027-02-01\ncrew A\npeople " count + 1
      task("Side", 1, "", "1 A")
      task("Gate", 0)
      for (i = 0; i < count; i++) print "after p" i
      for (i = 0; i < count; i++) { '"$2"' }
    }'
}

# This is the processor's time and not the clock's, so that other work on the machine doesn't count.
milliseconds_to_play() {
  ("$PROGRAM" "$1" --trials "$2" > out && times > spent) || exit 1
  awk -F '[ms]' 'NR == 2 { printf "%d", ($1 * 60 + $2) * 1000 }' spent
}

exit_code=0
check() {
  "$make_plan" 500 "$2" > small.plan
  "$make_plan" 16000 "$2" > large.plan
  small=$(milliseconds_to_play small.plan 6400)
  large=$(milliseconds_to_play large.plan 200)
  echo "$1: $small ms for the small plan, and $large ms for the large one"
  if [ "$large" -gt $((small * 4)) ]; then
    echo "  That's more than four times as long."
    exit_code=1
  fi
}

make_plan=plan
in_a_row='if (i > 0) print "after t" (i - 1)'
any_crew='print "needs " 1 + int(rand() * 4) " c" int(rand() * 10)'

check 'in a row' "$in_a_row"
check 'side by side' ''
check 'all after the first' 'if (i > 0) print "after t0"'
check 'the last after all the others' '
  if (i == count - 1) for (j = 0; j < i; j++) print "after t" j
  else '"$in_a_row"
check 'queued for one crew' 'print "needs 2 c0"'
check 'queued for two crews at once' 'print (i % 2 ? "needs 2 c0, 1 c1" : "needs 3 c1")'
check 'jobs of four steps, for ten crews' "$any_crew"'
  print "priority " int(rand() * 5)
  if (i % 4 > 0) print "after t" (i - 1)'
check 'a risk for each task' "$in_a_row"'
  print "risk r" i "\nchance 50%\ndelay 1\nhits t" i'

status='if (i == count - 1) print "status 2027-02-13"'

check 'half finished, in a row' "$in_a_row"'
  if (i < count / 2) print "finished 2027-02-05"
  '"$status"
check 'half under way, with the rest queued for their people' '
  print "needs 1 All" (i % 2 ? "\nleft 1 2 4" : "")
  if (i == count - 1) print "crew All\npeople " count / 2
  '"$status"
check 'half finished, with the rest after them and queued for one crew' '
  print "needs 2 c0"
  if (i > 0) print "after t" (i < count / 2 ? i - 1 : count / 2 - 1)
  if (i < count / 2) print "finished 2027-02-05"
  '"$status"

# This books each task for a later date than the last.
own_date='printf "booked %d-%02d-%02d\n", 2028 + i / 336, 1 + i / 28 % 12, 1 + i % 28
  print "follows Every day"
  if (i == count - 1) print "calendar Every day\nworks mon to sun"'

check 'each booked for its own date' "$own_date"
check 'all booked for one morning, and queued for one crew' 'print "needs 2 c0\nbooked 2027-03-01"'
check 'in a row, and all but the first late for their bookings' "$in_a_row"'
  print "booked 2027-03-01"'
check 'half due, with the rest queued for their people' '
  print (i % 2 ? "needs 3 c0\nbooked 2027-03-01" : "needs 1 c0")'

make_plan=tied_plan
first_day='task("p" i, 1, "", "1 A")'

check 'a large crew that changes hands' "$first_day"'
  task("x" i, 1, "Side", "1 A")'
check 'a large crew on both sides of a milestone' "$first_day"'
  task("x" i, 1, "Gate", "1 A")'
check 'a row of milestones, with a task after each' "$first_day"'
  task("m" i, 0, i ? "m" (i - 1) : "Gate")
  task("x" i, 1, "m" i, "1 A")'
check 'one task for half the crew, after a milestone' "$first_day"'
  task("x" i, 1, "Gate", i == 0 ? int(count / 2) " A" : i < count / 2 ? "1 A" : "")'
check 'many small crews on both sides of a milestone' '
  print "crew c" i "\npeople 2"
  task("p" i, 1, "", "1 c" i)
  task("side" i, 1, "", "1 c" i)
  task("x" i, 1, "Gate", "1 c" i)'
check 'half a large crew reserved, just before a milestone' '
  task("p" i, 2, "", "1 A")
  if (i % 2) task("x" i, 2, "Gate", "1 A")
  else { task("x" i, 1, "", "1 A"); print "booked 2027-02-02" }'

exit "$exit_code"
